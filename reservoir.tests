import ./src/advice { Gate }
import ./src/blend { Limits }
import ./src/input { Input }
import ./src/outflow { Release }
import ./src/river { Inflow }
import ./src/samples { band, contour, drinkable, gate, inert, inflow, mild, quality, tank, valley }
import ./src/setup { Band, Sediment }
import ./src/weather { Weather }

const clay = Sediment { settling_mm_per_day: 300, bed_oxygen_mg_per_m2_day: 1000 }

fn filled(contours: [Contour], bands: [Band], sediment: Sediment = inert) -> Reservoir {
  Reservoir(Setup { contours, bands, sediment })
}

test "a new reservoir holds its bands" {
  reservoir = filled(tank(), [band(2000, 6.0, silt: 50), band(2500, 20.0)])
  expect reservoir.surface_mm() == 2500
  expect reservoir.litres() == 2_500_000 and reservoir.silt_mg() == 100_000_000

  profile = reservoir.profile()
  expect profile.map(layer => (layer.bottom_mm, layer.top_mm, layer.depth_mm))
    == [(0, 1000, 1500), (1000, 2000, 500), (2000, 2500, 0)]
  expect profile[1].quality == quality(6.0, silt: 50) and profile[2].quality == quality(20.0)
}

test "bands that are upside down mix" {
  reservoir = filled(tank(), [band(2000, 20.0), band(4000, 10.0)])
  expect reservoir.profile().map(layer => layer.quality) == List.filled(4, quality(15.0))
}

test "very thin bands are gathered into layers" {
  reservoir = filled(tank(), List.filled_by(1000, i => band(i + 1, 10.0 + F64(i / 250))))
  expect reservoir.profile().map(layer => (layer.top_mm, layer.quality.millidegrees))
    == [(250, 10_000), (500, 11_000), (750, 12_000), (1000, 13_000)]
}

test "a basin may start dry" {
  reservoir = filled(valley(), [])
  expect reservoir.surface_mm() == 0 and reservoir.profile().is_empty()
}

test "bands that are out of order, over the crest or not water are refused" {
  expect filled(tank(), [band(5, 9.0), band(5, 9.0)]) fails Refusal {
    input: :band_top_mm,
    index: 1,
    ..,
  }

  expect filled(tank(), [band(10_001, 9.0)]) fails Refusal { input: :band_top_mm, high: 10_000, .. }
  expect filled(tank(), [band(5, -1.0)]) fails Refusal { input: :millidegrees, .. }
  expect filled(tank(), [band(5, 9.0, silt: -1)]) fails Refusal { input: :silt_ug_per_l, .. }
  expect filled(tank(), [band(5, 9.0, oxygen: 31)]) fails Refusal { input: :oxygen_ug_per_l, .. }
}

// The tank, with 4 m of cold, muddy water under 4 m that's warm and clear.
fn two_waters() -> Reservoir {
  filled(tank(), [band(4000, 8.0, silt: 90), band(8000, 20.0, silt: 2)])
}

fn release(height_mm: Int, flow_l_per_s: Int) -> Release { Release { height_mm, flow_l_per_s } }

fn releasing(seconds: Int, releases: [Release]) -> Conditions {
  Conditions { seconds, weather: mild, inflows: [], releases }
}

test "each gate delivers the water at its own height" {
  var reservoir = two_waters()
  report = reservoir.step(releasing(10, [release(1500, 300), release(6500, 200), release(8000, 9)]))
  expect report.deliveries == [
    Delivery { litres: 3000, silt_mg: 270_000, quality: quality(8.0, silt: 90) },
    Delivery { litres: 2000, silt_mg: 4000, quality: quality(20.0, silt: 2) },
    Delivery { litres: 0, silt_mg: 0, quality: none },
  ]
  expect report.budget.released_litres == 5000 and report.budget.released_silt_mg == 274_000
}

test "a low gate vents the mud, and then draws the water that has come down to it" {
  var reservoir = two_waters()
  report = reservoir.step(releasing(5, [release(0, 1_000_000)]))
  expect report.deliveries[0].silt_mg == 4_000_000 * 90 + 1_000_000 * 2
  expect reservoir.profile().all(layer => layer.quality.silt_ug_per_l <= 2000)
}

test "a gate near the top of the mud draws only the mud that's above it" {
  var reservoir = two_waters()
  report = reservoir.step(releasing(1, [release(3990, 500_000)]))
  expect report.deliveries[0].silt_mg == 10_000 * 90 + 490_000 * 2
}

test "a gate lowers the surface only as far as itself" {
  height_mm = each(0, 2500, 7999)
  var reservoir = two_waters()
  report = reservoir.step(releasing(60, [release(height_mm, 100_000_000)]))
  expect report.deliveries[0].litres == (8000 - height_mm) * 1000
  expect reservoir.surface_mm() == height_mm
}

test "a long step releases for every one of its seconds" {
  var reservoir = two_waters()
  expect reservoir.step(releasing(7201, [release(0, 10)])).deliveries[0].litres == 72_010
}

test "a step with a bad time or release is refused" {
  var reservoir = two_waters()
  expect reservoir.step(releasing(each(0, 86_401), [])) fails Refusal { input: :seconds, .. }
  expect reservoir.step(releasing(1, [release(0, 1), release(-1, 1)])) fails Refusal {
    input: :gate_height_mm,
    index: 1,
    ..,
  }

  expect reservoir.step(releasing(1, [release(0, -1)])) fails Refusal {
    input: :release_flow_l_per_s,
    ..,
  }

  expect reservoir.profile() == two_waters().profile()
}

fn waiting(seconds: Int, weather: Weather) -> Conditions {
  Conditions { ..releasing(seconds, []), weather }
}

fn Reservoir.temperatures(self) -> List<Int> { @profile().map(layer => layer.quality.millidegrees) }

test "sunshine layers the water, and a cold night mixes the top of it again" {
  var reservoir = filled(valley(), [band(40_000, 10.0)])
  _ = reservoir.step(waiting(43_200, Weather { ..mild, sunlight_w_per_m2: 600 }))
  evening = reservoir.temperatures().reversed()
  expect evening[0] > evening[1] + 1000 and evening[39] == 10_000

  _ = reservoir.step(waiting(86_400, Weather { ..mild, air_millidegrees: -5000, cloud_percent: 0 }))
  morning = reservoir.temperatures().reversed()
  expect morning[0] < evening[0] and morning[0] == morning[1]
}

test "impossible weather is refused" {
  (weather, input) = each(
    (Weather { ..mild, air_millidegrees: 60_001 }, Input.air_millidegrees),
    (Weather { ..mild, humidity_percent: 101 }, Input.humidity_percent),
    (Weather { ..mild, cloud_percent: -1 }, Input.cloud_percent),
    (Weather { ..mild, sunlight_w_per_m2: -1 }, Input.sunlight_w_per_m2),
    (Weather { ..mild, wind_mm_per_s: -1 }, Input.wind_mm_per_s),
    (Weather { ..mild, rain_um_per_hour: -1 }, Input.rain_um_per_hour),
  )
  expect refused_input(waiting(60, weather)) == input
}

fn refused_input(conditions: Conditions) -> Input? {
  var reservoir = two_waters()
  _ = reservoir.step(conditions) catch refusal { return refusal.input }
  none
}

test "rain raises the surface, and spills once the basin is full" {
  var reservoir = filled(tank(), [band(9990, 14.0, silt: 10)])
  shower = waiting(3600, Weather { ..mild, rain_um_per_hour: 6000 })
  expect reservoir.step(shower).budget.spilled_litres == 0 and reservoir.surface_mm() == 9996

  budget = reservoir.step(shower).budget
  expect budget.rain_litres == 6000 and budget.spilled_litres == 2000
  expect reservoir.surface_mm() == 10_000
}

const dry_wind = Weather {
  ..mild,
  air_millidegrees: 25_000,
  humidity_percent: 30,
  wind_mm_per_s: 4000,
}

test "a dry wind takes a few millimetres a day, and leaves the silt" {
  var reservoir = two_waters()
  budget = reservoir.step(waiting(86_400, dry_wind)).budget
  expect 3000 < budget.evaporated_litres < 6000
  expect reservoir.silt_mg() + budget.settled_silt_mg == two_waters().silt_mg()
}

test "a puddle that dries up leaves its silt on the bed" {
  var reservoir = filled(tank(), [band(1, 20.0, silt: 7)])
  budget = reservoir.step(waiting(86_400, dry_wind)).budget
  expect (budget.evaporated_litres, budget.settled_silt_mg) == (1000, 7000)
  expect reservoir.profile().is_empty()
}

fn summer_valley() -> Reservoir { filled(valley(), [band(34_000, 8.0), band(40_000, 18.0)]) }

// Returns how far down the water is as warm as at the surface.
fn Reservoir.mixed_depth_mm(self) -> Int {
  profile = @profile()
  surface = profile[profile.size - 1].quality.millidegrees
  (profile.last_where(layer => layer.quality.millidegrees < surface - 100)
    else return @surface_mm()).depth_mm
}

test "a gale deepens the warm water, where a breeze hardly does" {
  var breeze = summer_valley(), gale = summer_valley()
  _ = breeze.step(waiting(86_400, Weather { ..mild, wind_mm_per_s: 2000 }))
  _ = gale.step(waiting(86_400, Weather { ..mild, wind_mm_per_s: 15_000 }))
  expect breeze.mixed_depth_mm() < 6500

  // By hand, the gale's 1.3 GJ mix down to 16 m. Its cooling and the eddies add a few more.
  expect 16_000 < gale.mixed_depth_mm() < 21_000
}

test "over a calm month, the water clears and the deep oxygen dwindles" {
  var reservoir =
    filled(valley(), [band(14_000, 8.0, silt: 50), band(20_000, 18.0, silt: 50)], clay)
  for _ in 0..30 {
    _ = reservoir.step(waiting(86_400, Weather {
      ..mild,
      sunlight_w_per_m2: 120,
      wind_mm_per_s: 1500,
    }))
  }

  profile = reservoir.profile()
  (deep, top) = (profile[0].quality, profile[profile.size - 1].quality)
  expect top.silt_ug_per_l < 10_000 and top.silt_ug_per_l < deep.silt_ug_per_l
  expect deep.oxygen_ug_per_l < 5000 and top.oxygen_ug_per_l > 8000
}

test "impossible sediment is refused" {
  expect filled(tank(), [], Sediment { ..clay, settling_mm_per_day: -1 }) fails Refusal {
    input: :settling_mm_per_day,
    ..,
  }

  expect filled(tank(), [], Sediment { ..clay, bed_oxygen_mg_per_m2_day: -1 }) fails Refusal {
    input: :bed_oxygen_mg_per_m2_day,
    ..,
  }
}

fn flooding(seconds: Int, inflows: [Inflow]) -> Conditions {
  Conditions { ..releasing(seconds, []), inflows }
}

fn Reservoir.muddiest_layer(self) -> Layer {
  @profile().max_by(layer => layer.quality.silt_ug_per_l) else panic("the basin is dry")
}

test "a flood spreads over the top, slides in between or runs along the floor, by its density" {
  (celsius, silt, low, high) =
    each((25.0, 300, 39_000, 41_000), (12.0, 300, 32_000, 36_000), (12.0, 9000, 0, 1))
  var reservoir = summer_valley()
  budget = reservoir.step(flooding(10_800, [inflow(200, celsius, silt, distance_m: 0)])).budget
  expect budget.river_litres == 2_160_000_000 and budget.river_silt_mg == 2_160_000_000 * silt
  expect low <= reservoir.muddiest_layer().bottom_mm < high
}

test "a river fills a dry basin, and then goes over the crest" {
  var reservoir = filled(tank(), [])
  budget = reservoir.step(flooding(3600, [inflow(3, 10.0, 20)])).budget
  expect (budget.spilled_litres, budget.spilled_silt_mg) == (800_000, 16_000_000)
  expect reservoir.surface_mm() == 10_000
}

test "a distant flood raises the surface at once, but its mud takes days to reach the dam" {
  var reservoir = summer_valley()
  _ = reservoir.step(flooding(21_600, [inflow(200, 12.0, 300, distance_m: 30_000)]))
  expect reservoir.surface_mm() > 40_800

  first = reservoir.approaches()[0]
  expect 32_000 < first.height_mm < 36_000 and 2 * 86_400 < first.seconds_to_dam < 3 * 86_400

  var seconds = 0
  while reservoir.muddiest_layer().silt_mg == 0 {
    _ = reservoir.step(waiting(3600, mild))
    seconds += 3600
  }

  expect first.seconds_to_dam <= seconds < first.seconds_to_dam + 3600
  expect (reservoir.muddiest_layer().bottom_mm - first.height_mm).abs() < 1500
}

test "a distant flood lifts the deep water by as much as README.md says, until it arrives" {
  (mud_mm, lift_dm) = each((12_000, 5), (24_000, 9), (35_000, 13))
  var reservoir = filled(valley(), [band(mud_mm, 8.0, silt: 80), band(46_000, 18.0, silt: 2)])
  _ = reservoir.step(flooding(86_400, [inflow(120, 22.0, 0, distance_m: 25_000)]))
  expect (reservoir.top_of_mud_mm() - mud_mm + 50) / 100 == lift_dm

  for _ in 0..5 { _ = reservoir.step(waiting(86_400, mild)) }
  expect reservoir.top_of_mud_mm() == mud_mm
}

fn Reservoir.top_of_mud_mm(self) -> Int {
  @profile().last_where(layer => layer.quality.silt_ug_per_l > 40_000)?.top_mm else 0
}

test "a flood takes its time to the dam, even behind half a lake of slower water" {
  var reservoir = filled([contour(0, 0), contour(20_000, 2_000_000)], [band(19_000, 15.0)])
  river = inflow(20, 14.8, 0, distance_m: 25_000)
  for _ in 0..15 { _ = reservoir.step(flooding(86_400, [river])) }
  expect reservoir.approaches().sum(each => each.litres) > reservoir.litres() * 49 / 100

  _ = reservoir.step(flooding(3600, [inflow(100, 12.0, 700, distance_m: 25_000)]))
  expect reservoir.muddiest_layer().silt_mg == 0

  mud = reservoir.approaches().first_where(each => each.silt_mg > 0) else panic("no mud is coming")
  expect 2 * 86_400 < mud.seconds_to_dam < 3 * 86_400
  for _ in 0..mud.seconds_to_dam / 3600 { _ = reservoir.step(flooding(3600, [river])) }
  expect reservoir.muddiest_layer().silt_mg == 0

  _ = reservoir.step(flooding(3600, [river]))
  expect reservoir.muddiest_layer().silt_mg > 0
}

test "a creek that enters beside the dam brings nearly all of its silt" {
  fine_silt = Sediment { ..inert, settling_mm_per_day: 1000 }
  contours = [contour(0, 100_000), contour(20_000, 100_000)]
  var reservoir = filled(contours, [band(10_000, 15.0)], fine_silt)
  creek = inflow(1, 20.0, 500, distance_m: 1)
  brought = reservoir.step(flooding(3600, [creek])).budget.river_silt_mg
  _ = reservoir.step(waiting(3600, mild))
  expect reservoir.approaches().is_empty() and reservoir.silt_mg() * 100 / brought == 99
}

test "a gate can drain river water that was still on its way" {
  var reservoir = two_waters()
  _ = reservoir.step(flooding(1000, [inflow(1, 12.0, 300)]))
  expect reservoir.approaches().size == 1

  stored = reservoir.litres()
  budget = reservoir.step(releasing(1, [release(0, 100_000_000)])).budget
  expect budget.released_litres == stored - budget.evaporated_litres
}

test "a gate lowers a surface that river water holds up, without the mud or the river" {
  var reservoir = two_waters()
  _ = reservoir.step(flooding(1000, [inflow(1, 25.0, 300)]))
  delivery = reservoir.step(releasing(1, [release(7000, 100_000_000)])).deliveries[0]
  expect reservoir.surface_mm() == 7000 and reservoir.approaches().size == 1
  expect delivery.silt_mg < delivery.litres * 3
}

// A day's mean weather, in a temperate place. Day 0 is the coldest.
fn season(day: Int) -> Weather {
  summer = -(F64(day) / 365.0 * 6.2832).cos()
  Weather {
    ..mild,
    air_millidegrees: whole(12_000.0 + 9000.0 * summer),
    humidity_percent: 75,
    cloud_percent: 50,
    sunlight_w_per_m2: whole(150.0 + 100.0 * summer),
    wind_mm_per_s: 4000,
  }
}

test "the autumn overturn comes once, with days of warning, and brings oxygen to the floor" {
  var reservoir = filled(valley(), [band(18_000, 9.0, oxygen: 2), band(26_000, 18.0)], clay)
  expect reservoir.layering() == :layered

  var warned_days = 0, overturn_days = List<Int>()
  for day in 240..330 {
    if reservoir.layering() is :overturn_near { warned_days += 1 }
    if reservoir.step(waiting(86_400, season(day))).overturned { overturn_days.push(day) }
  }

  expect overturn_days.size == 1 and 3 <= warned_days <= 40
  expect reservoir.layering() == :mixed and reservoir.profile()[0].quality.oxygen_ug_per_l > 8000
}

test "a day's step is its 24 hours, and reports an overturn in any of them" {
  var daily = filled(tank(), [band(4000, 8.0), band(8000, 12.0)]), hourly = copy daily
  gale = Weather { ..mild, wind_mm_per_s: 15_000 }
  overturns = List.filled_by(24, _ => hourly.step(waiting(3600, gale)).overturned)
  expect overturns.count(is_overturn => is_overturn) == 1 and not overturns[0] and not overturns[23]
  expect daily.step(waiting(86_400, gale)).overturned and daily.profile() == hourly.profile()
}

test "draining the basin isn't an overturn" {
  var reservoir = two_waters()
  expect not reservoir.step(releasing(1, [release(0, 100_000_000)])).overturned
}

fn asking(demand_l_per_s: Int, gates: [Gate]) -> Request {
  Request { gates, demand_l_per_s, limits: drinkable }
}

test "the water at each height is that of the profile's layer there" {
  var reservoir = summer_valley()
  _ = reservoir.step(flooding(86_400, [inflow(200, 12.0, 300)]))
  expect not reservoir.approaches().is_empty()
  for layer in reservoir.profile() {
    expect reservoir.quality_at(layer.bottom_mm) == layer.quality
    expect reservoir.quality_at(layer.top_mm - 1) == layer.quality
  }
}

test "only a working gate under the surface is suggested" {
  gates = [gate(400_000, 100), gate(8000, 100), gate(1000, 100), gate(6000, 0), gate(7999, 100)]
  advice = two_waters().advise(asking(105, gates))
  expect advice.flows() == [0, 0, 5, 0, 100]
  expect advice.clearest_gate == 4 and advice.is_acceptable
}

test "a request with a bad number is refused" {
  reservoir = two_waters()
  expect reservoir.advise(asking(1, List.filled(65, gate(0)))) fails Refusal {
    input: :gate_count,
    ..,
  }

  expect reservoir.advise(asking(1, [gate(-1)])) fails Refusal { input: :gate_height_mm, .. }
  expect reservoir.advise(asking(1, [gate(0, -1)])) fails Refusal {
    input: :gate_capacity_l_per_s,
    ..,
  }

  expect reservoir.advise(asking(-1, [])) fails Refusal { input: :demand_l_per_s, .. }
}

test "limits that make no sense are refused" {
  (limits, input) = each(
    (Limits { ..drinkable, max_silt_ug_per_l: -1 }, Input.max_silt_ug_per_l),
    (Limits { ..drinkable, min_oxygen_ug_per_l: 30_001 }, Input.min_oxygen_ug_per_l),
    (Limits { ..drinkable, min_millidegrees: -1 }, Input.min_millidegrees),
    (Limits { ..drinkable, max_millidegrees: 3999 }, Input.max_millidegrees),
  )
  _ = two_waters().advise(Request { ..asking(1, []), limits }) catch refusal {
    expect refusal.input == input
    return
  }

  panic("the limits were accepted")
}

fn Reservoir.top(self) -> Quality {
  @quality_at(@surface_mm() - 1) else panic("the basin is dry")
}

test "a film of drizzle doesn't keep the lake from cooling" {
  frost = Weather { ..mild, air_millidegrees: 0, wind_mm_per_s: 3000 }
  var dry = summer_valley(), drizzly = summer_valley()
  _ = dry.step(waiting(86_400, frost))
  _ = drizzly.step(waiting(86_400, Weather { ..frost, rain_um_per_hour: 10 }))
  expect dry.top().millidegrees < 17_000
  expect (drizzly.top().millidegrees - dry.top().millidegrees).abs() < 20
}

test "short steps give much the same lake as long ones" {
  weather = Weather { ..dry_wind, sunlight_w_per_m2: 250, rain_um_per_hour: 200 }
  inflows = [inflow(100, 12.0, 300, distance_m: 3000)]
  lakes = [86_400, 120].map(seconds => {
    var reservoir = filled(valley(), [band(14_000, 8.0), band(20_000, 18.0)], clay)
    conditions = Conditions { seconds, weather, inflows, releases: [release(5000, 3000)] }
    for _ in 0..86_400 / seconds { _ = reservoir.step(conditions) }
    reservoir
  })

  (long, short) = (lakes[0], lakes[1])
  expect (long.surface_mm() - short.surface_mm()).abs() <= 1
  expect (long.top().millidegrees - short.top().millidegrees).abs() < 100
  expect (long.silt_mg() - short.silt_mg()).abs() < long.silt_mg() / 50
  expect (long.muddiest_layer().bottom_mm - short.muddiest_layer().bottom_mm).abs() <= 1000
}

// Returns the litres of rain and of evaporation in an hour of drizzle on a pond of one hectare.
fn drizzle_in_steps_of(seconds: Int) -> (Int, Int) {
  var pond = filled([contour(0, 10_000), contour(5000, 10_000)], [band(3000, 18.0)])
  drizzle = Weather {
    ..mild,
    air_millidegrees: 18_000,
    humidity_percent: 70,
    wind_mm_per_s: 3000,
    rain_um_per_hour: 100,
  }

  budgets = List.filled_by(3600 / seconds, _ => pond.step(waiting(seconds, drizzle)).budget)
  (budgets.sum(each => each.rain_litres), budgets.sum(each => each.evaporated_litres))
}

test "on a pond, steps of a second round away rain and evaporation, and those of a minute don't" {
  expect drizzle_in_steps_of(1) == (0, 0)

  (rain, vapor) = drizzle_in_steps_of(3600)
  (short_rain, short_vapor) = drizzle_in_steps_of(60)
  expect rain == 1000 and (short_rain - rain).abs() < rain / 20
  expect (short_vapor - vapor).abs() < vapor / 20
}

test "a breeze on water near 4 °C doesn't swap the floor's water for the surface's" {
  bands = [band(30_000, 4.3, oxygen: 1), band(36_000, 4.6), band(42_000, 3.3, oxygen: 12)]
  var reservoir = filled(valley(), bands)
  _ = reservoir.step(waiting(3600, Weather { ..mild, air_millidegrees: 4000, wind_mm_per_s: 4000 }))
  profile = reservoir.profile()
  expect reservoir.top().oxygen_ug_per_l >= profile[0].quality.oxygen_ug_per_l
  expect profile.all(layer => 250 <= layer.top_mm - layer.bottom_mm <= 1000)
}
