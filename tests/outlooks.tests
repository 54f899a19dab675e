// Looks ahead on a lake with straight sides, 1 km² in area, that has two bands of water.

import /reservoir { Reservoir }
import /src/advice { Gate, Request }
import /src/input { Refusal }
import /src/mixture { Misses, no_misses }
import /src/outflow { Release }
import /src/outlook { GateOutlook, Outlook }
import /src/plan { Hour, Plan, PlanRefusal, Shift }
import /src/rehearsal { HourOutlook }
import /src/river { Inflow }
import /src/samples {
  contour, cool_limits, gate, inert, quality, shift_of, square_lake, still, two_band_lake, water_of,
}
import /src/setup { Band, Setup }
import /src/weather { Weather }

fn hours_of(
  count: Size,
  weather: Weather = still,
  inflows: [Inflow] = [],
  other_releases: [Release] = [],
) -> List<Hour> {
  List.filled(count, Hour { weather, inflows, other_releases })
}

fn ahead(reservoir: Reservoir, gates: [Gate], shifts: [Shift]) -> Outlook {
  reservoir.look_ahead(Plan { gates, limits: cool_limits, shifts })
}

// Returns the hours, counted from 1, that pass a test.
fn hours_where(outlook: Outlook, is_wanted: fn(HourOutlook) -> Bool) -> List<Int> {
  from_to(1, outlook.hours.size).filter(hour => is_wanted(outlook.hours[hour - 1]))
}

fn worst_silt(outlook: Outlook) -> Int {
  outlook.hours.filter_map(hour => hour.quality?.silt_ug_per_l).max() else panic("nothing flowed")
}

fn from_to(first: Int, last: Int) -> List<Int> { List.filled_by(last - first + 1, i => first + i) }

const muddy = Misses { ..no_misses, too_muddy: true }
const short = Misses { ..no_misses, too_little_water: true }
const warm = Misses { ..no_misses, too_warm: true }

fn mud(muddy_hour: Size?, clear_hour: Size? = none) -> GateOutlook {
  GateOutlook { muddy_hour, clear_hour }
}

const flood: List<Inflow> = [
  Inflow { flow_l_per_s: 20_000, quality: quality(6.0, silt: 500), distance_m: 2000, width_m: 100 },
]

fn clear_below() -> Reservoir { two_band_lake(water_of(8, 1000), water_of(16, 3000)) }
const floor_and_middle: List<Gate> = [gate(1000), gate(15_000)]

test "an outlook shows mud reaching the operator's gate, and leaves the reservoir as it was" {
  reservoir = clear_below()
  outlook = ahead(reservoir, floor_and_middle, [shift_of(hours_of(12, inflows: flood), [3000, 0])])
  expect hours_where(outlook, hour => hour.misses == no_misses) == from_to(1, 7)
  expect hours_where(outlook, hour => hour.misses == muddy) == from_to(8, 12)
  expect outlook.gates == [mud(7), mud(none)]
  expect outlook.hours[7].quality?.silt_ug_per_l == 35_152
  expect outlook.shifts[0].misses == muddy and not outlook.shifts[0].is_acceptable
  expect reservoir.surface_mm() == 20_000 and reservoir.approaches().is_empty()
}

test "a gate that draws a river's mud as fast as it arrives is said to get muddy" {
  river = [Inflow { ..flood[0], flow_l_per_s: 2500, quality: water_of(13, 200_000) }]
  shifts = [shift_of(hours_of(96, inflows: river), [3000, 0])]
  outlook = ahead(
    two_band_lake(water_of(8, 3000), water_of(16, 5000)),
    [gate(10_000), gate(18_000)],
    shifts,
  )
  first_muddy = hours_where(outlook, hour => hour.misses.too_muddy)[0]
  expect outlook.gates[0].muddy_hour is some(hour) and (hour - first_muddy).abs() <= 1
  expect outlook.gates[1] == mud(none)
}

test "a shift moves off a gate before the mud reaches it, where ordinary advice wouldn't" {
  hours = hours_of(6, inflows: flood)
  outlook = ahead(clear_below(), floor_and_middle, [shift_of(hours), shift_of(hours)])
  expect outlook.shifts.map(shift => shift.flows_l_per_s) == [[3000, 0], [0, 3000]]
  expect outlook.shifts.all(shift => shift.is_acceptable)
  expect outlook.hours[11].surface_mm == 20_735

  var reservoir = clear_below()
  releases = [Release { height_mm: 1000, flow_l_per_s: 3000 }]
  for hour in hours { _ = reservoir.step(hour.conditions(releases)) }
  advice =
    reservoir.advise(Request { gates: floor_and_middle, demand_l_per_s: 3000, limits: cool_limits })
  expect advice.flows() == [3000, 0]
}

test "ordinary advice is kept while it's acceptable, though another gate would stay clearer" {
  reservoir = two_band_lake(water_of(8, 1000), water_of(16, 2000))
  river = [Inflow { ..flood[0], quality: quality(6.0, silt: 60) }]
  hours = hours_of(11, inflows: river)
  suggested = ahead(reservoir, floor_and_middle, [shift_of(hours)])
  expect suggested.shifts[0].flows_l_per_s == [3000, 0] and suggested.shifts[0].is_acceptable
  expect worst_silt(ahead(reservoir, floor_and_middle, [shift_of(hours, [0, 3000])]))
    < worst_silt(suggested)
}

fn clear_above() -> Reservoir { two_band_lake(water_of(8, 3000), water_of(16, 1000)) }
const deep_and_skimming: List<Gate> = [gate(5000), gate(19_950)]

test "an hour is short once the operator's gate runs dry" {
  outlook = ahead(clear_above(), deep_and_skimming, [shift_of(hours_of(8), [0, 3000])])
  expect outlook.hours.map(hour => hour.litres) == List.filled(4, 10_800_000) + [6_800_000, 0, 0, 0]
  expect hours_where(outlook, hour => hour.quality is none) == from_to(6, 8)
  expect hours_where(outlook, hour => hour.misses == no_misses) == from_to(1, 4)
  expect hours_where(outlook, hour => hour.misses == short) == from_to(5, 8)
  expect hours_where(outlook, hour => hour.at_gates[1] is none) == from_to(5, 8)
}

test "a gate that would run dry isn't relied on" {
  outlook = ahead(clear_above(), deep_and_skimming, [shift_of(hours_of(8))])
  expect outlook.shifts[0].flows_l_per_s == [3000, 0] and outlook.shifts[0].is_acceptable
}

test "water that can't last at the demand is rationed, for the sake of the worst hour" {
  // There are 50 million litres above the gate, which is 1,736 L/s for 8 hours.
  outlook = ahead(clear_above(), [gate(19_950)], [shift_of(hours_of(8))])
  expect outlook.shifts[0].flows_l_per_s == [1736]
  expect outlook.hours.all(hour => hour.litres == 1736 * 3600 and hour.misses == short)
}

test "rationing delivers far less in all while an outlet drains the lake, as README.md warns" {
  // Seven hours of the outlet take 491.4 of the 500 million litres that are above the gate.
  hours = hours_of(8, other_releases: [Release { height_mm: 0, flow_l_per_s: 19_500 }])
  rationed = ahead(clear_above(), [gate(19_500)], [shift_of(hours)])
  expect rationed.shifts[0].flows_l_per_s == [298]
  expect rationed.hours.all(hour => hour.litres == 298 * 3600)

  wide_open = ahead(clear_above(), [gate(19_500)], [shift_of(hours, [3000])])
  expect wide_open.hours.map(hour => hour.litres) == List.filled(7, 3000 * 3600) + [0]
}

test "a gate that will run dry anyway makes up the demand while it can" {
  outlook = ahead(clear_below(), [gate(5000, 2000), gate(19_950)], [shift_of(hours_of(12))])
  expect outlook.shifts[0].flows_l_per_s == [2000, 1000]
  expect hours_where(outlook, hour => hour.misses == short) == from_to(5, 12)
}

fn thinly_covered(boundary_mm: Int, upper_silt_ug_per_l: Int) -> Reservoir {
  square_lake([
    Band { top_mm: boundary_mm, quality: water_of(8, 3000) },
    Band { top_mm: 20_000, quality: water_of(16, upper_silt_ug_per_l) },
  ])
}

fn litres_in_all(outlook: Outlook) -> Int { outlook.hours.sum(hour => hour.litres) }

test "flow isn't given to a gate that delivers nothing, to keep the blend clear" {
  gates = [gate(5000, 2000), gate(19_930), gate(19_999)]
  outlook = ahead(thinly_covered(19_000, 5000), gates, [shift_of(hours_of(12))])
  expect outlook.shifts[0].flows_l_per_s == [2000, 1000, 0]
  expect litres_in_all(outlook) == 108_000_000
}

test "water isn't given up for a trace of silt while an outlet drains the lake" {
  hours = hours_of(8, other_releases: [Release { height_mm: 1000, flow_l_per_s: 20_000 }])
  reservoir = thinly_covered(19_700, each(4000, 2990))
  outlook = ahead(reservoir, [gate(19_500), gate(19_990)], [shift_of(hours)])
  expect litres_in_all(outlook) == 68_000_000
}

test "of two gates that both run dry, the one that lasts is chosen over the clearer" {
  hours = hours_of(12, other_releases: [Release { height_mm: 0, flow_l_per_s: 60_000 }])
  outlook = ahead(thinly_covered(19_000, 1000), [gate(18_000), gate(19_900)], [shift_of(hours)])
  expect outlook.shifts[0].flows_l_per_s == [3000, 0] and litres_in_all(outlook) == 97_200_000

  rationed = ahead(thinly_covered(19_000, 1000), [gate(19_950)], [shift_of(hours_of(8))])
  expect rationed.shifts[0].flows_l_per_s == [1736]
}

test "the gates aren't shut for clearness when an outlet will drain them all" {
  outlet = [Release { height_mm: 0, flow_l_per_s: 50_000 }]
  outlook = ahead(clear_above(), [gate(19_500)], [shift_of(hours_of(8, other_releases: outlet))])
  expect outlook.shifts[0].flows_l_per_s == [3000] and outlook.hours[0].misses == no_misses
}

test "a gate that's dry as the shift begins gets no flow, though the river would cover it" {
  hours = hours_of(2, inflows: flood)
  shifts = List.filled(2, shift_of(hours))
  outlook = ahead(clear_above(), [gate(20_000)], shifts)
  expect outlook.shifts.map(shift => shift.flows_l_per_s) == [[0], [3000]]
  expect outlook.shifts.map(shift => shift.misses) == [short, no_misses]
}

test "the operator's flows are used as given, at a dry gate or beyond the demand" {
  gates = [gate(5000), gate(15_000), gate(25_000)]
  outlook = ahead(clear_above(), gates, [shift_of(hours_of(1), [3000, 1000, 500])])
  expect outlook.shifts[0].flows_l_per_s == [3000, 1000, 500] and outlook.shifts[0].is_acceptable
  expect outlook.hours[0].litres == 4000 * 3600
  expect outlook.hours[0].quality == water_of(10, 2500)
}

fn warm_above() -> Reservoir { two_band_lake(water_of(8, 6000), water_of(20, 1000)) }
const deep_and_shallow: List<Gate> = [gate(5000), gate(19_000)]

const sunny = Weather {
  air_millidegrees: 28_000,
  humidity_percent: 60,
  cloud_percent: 0,
  sunlight_w_per_m2: 800,
  wind_mm_per_s: 3000,
  rain_um_per_hour: 0,
}

test "ordinary advice that's held in the sun becomes too warm" {
  advice = warm_above()
    .advise(Request { gates: deep_and_shallow, demand_l_per_s: 3000, limits: cool_limits })
  expect advice.flows() == [500, 2500]

  outlook = ahead(warm_above(), deep_and_shallow, [shift_of(hours_of(8, sunny), [500, 2500])])
  expect hours_where(outlook, hour => hour.misses == warm) == from_to(2, 8)
  expect outlook.hours[0].misses == no_misses
}

test "enough cool water is blended in for the shift's warmest hour" {
  shift = ahead(warm_above(), deep_and_shallow, [shift_of(hours_of(8, sunny))]).shifts[0]
  expect 912 <= shift.flows_l_per_s[0] <= 950 and shift.flows_l_per_s.sum() == 3000
  expect shift.is_acceptable
}

test "a gate isn't opened so far that it draws down the mud above it" {
  (reservoir, gates) =
    (two_band_lake(water_of(8, 1000), water_of(16, 14_000)), [gate(9950), gate(15_000)])
  for alone in [[3000, 0], [0, 3000]] {
    expect ahead(reservoir, gates, [shift_of(hours_of(8), alone)]).shifts[0].misses == muddy
  }

  // There's enough clear water above the lower gate for 1,736 L/s, and a little more can be
  // diluted.
  shift = ahead(reservoir, gates, [shift_of(hours_of(8))]).shifts[0]
  expect shift.is_acceptable and 1650 <= shift.flows_l_per_s[0] <= 1800
}

test "when every blend is too muddy, the other limits are kept within the allowance" {
  reservoir = two_band_lake(water_of(8, 22_000, 6000), water_of(24, 21_000, 8000))
  outlook = ahead(reservoir, [gate(5000), gate(15_000)], [shift_of(hours_of(4))])
  expect outlook.hours.all(hour => hour.misses == muddy) and worst_silt(outlook) <= 23_100
  expect not outlook.shifts[0].is_acceptable and outlook.gates == [mud(0), mud(0)]
}

test "no demand needs no water, and no gates give none" {
  hours = hours_of(2)
  idle = Shift { ..shift_of(hours), demand_l_per_s: 0 }
  expect ahead(clear_below(), floor_and_middle, [idle]).shifts[0].is_acceptable
  expect ahead(clear_below(), [], [shift_of(hours)]).shifts[0].misses == short
}

test "a bottom outlet clears a gate, and isn't part of the blend" {
  reservoir = two_band_lake(water_of(8, 30_000), water_of(16, 3000))
  gates = [gate(9500), gate(15_000)]
  outlet = [Release { height_mm: 0, flow_l_per_s: 50_000 }]
  outlook = ahead(reservoir, gates, [shift_of(hours_of(12, other_releases: outlet), [0, 3000])])
  expect outlook.gates[0] == mud(0, clear_hour: 3)
  expect outlook.hours.all(hour => hour.litres == 10_800_000) and outlook.shifts[0].is_acceptable
  expect ahead(reservoir, gates, [shift_of(hours_of(12), [0, 3000])]).gates[0] == mud(0)
}

test "an overturn is foreseen, and doesn't happen to the reservoir itself" {
  reservoir = two_band_lake(water_of(8, 1000), water_of(11, 3000))
  gale = Weather { ..still, air_millidegrees: 2000, humidity_percent: 80, wind_mm_per_s: 15_000 }
  outlook = ahead(reservoir, floor_and_middle, [shift_of(hours_of(48, gale), [3000, 0])])
  expect hours_where(outlook, hour => hour.layering is :overturn_near) == from_to(1, 7)
  expect hours_where(outlook, hour => hour.overturned) == [8]
  expect reservoir.layering() is not :mixed
}

test "a bad plan is refused, and a fortnight isn't" {
  (reservoir, gates) = (clear_below(), floor_and_middle)
  expect ahead(reservoir, gates, []) fails PlanRefusal { shift: none, hour: none, .. }
  expect ahead(reservoir, gates, [shift_of([])]) fails PlanRefusal {
    shift: some(0),
    hour: none,
    ..,
  }

  expect ahead(reservoir, gates, [
    shift_of(hours_of(336)),
    shift_of(hours_of(1)),
  ]) fails PlanRefusal { shift: none, hour: none, .. }
  expect ahead(reservoir, gates, [shift_of(hours_of(1), [3001, 0])]) fails PlanRefusal { .. }
  expect ahead(reservoir, gates, [shift_of(hours_of(1), [1000, 1000, 1000])]) fails PlanRefusal {
    ..,
  }

  expect ahead(reservoir, gates, [shift_of(hours_of(336))]).hours.size == 336

  soaked = hours_of(3) + hours_of(1, Weather { ..still, humidity_percent: 101 }) + hours_of(2)
  expect ahead(reservoir, gates, [shift_of(hours_of(6)), shift_of(soaked)]) fails PlanRefusal {
    refusal: Refusal { input: :humidity_percent, value: 101, .. },
    shift: some(1),
    hour: some(3),
  }
}

test "an hour of the greatest flow of the thickest mud is judged" {
  thickest = water_of(8, 100_000_000)
  reservoir = Reservoir(Setup {
    contours: [contour(0, 1_000_000_000), contour(30_000, 1_000_000_000)],
    bands: [Band { top_mm: 20_000, quality: thickest }],
    sediment: inert,
  })

  gates = List.filled(2, gate(0, 100_000_000))
  outlook = ahead(reservoir, gates, [shift_of(hours_of(1), List.filled(2, 100_000_000))])
  expect outlook.hours[0].quality == thickest and outlook.hours[0].misses == muddy
}
