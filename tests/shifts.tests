// Looks ahead on generated lakes, whose gates are often near a boundary or the surface.

import random { Rng }
import /reservoir { Reservoir }
import /src/advice { Gate, Misses, Request, no_misses }
import /src/blend { Limits }
import /src/lake { Band, Conditions, Sediment, Setup }
import /src/outflow { Delivery, Release }
import /src/outlook { Outlook }
import /src/plan { Hour, Plan, Shift }
import /src/river { Inflow }
import /src/samples { contour, drinkable }
import /src/water { Quality }
import /src/weather { Weather }

// A lake, its gates, and up to half a day of what's coming to it.
type Scene {
  reservoir: Reservoir,
  gates: List<Gate>,
  demand_l_per_s: Int,
  weathers: List<Weather>,  // One for each hour.
  rivers: List<Inflow>,
  outlets: List<Release>,
}

fn any_water(edit rng: Rng, millidegrees: Int, most_silt_ug_per_l: F64) -> Quality {
  silt_ug_per_l = (500.0 * (most_silt_ug_per_l / 500.0).pow(rng.float())).to_int() else never
  Quality { millidegrees, silt_ug_per_l, oxygen_ug_per_l: rng.between(2000, 11_000) }
}

// The lake is 8 m deep, and a shift can draw it down by up to 0.65 m through the gates.
fn Scene.new(edit rng: Rng, gate_count: Size) -> Scene {
  bands = List.filled_by(4, i => Band {
    top_mm: 2000 * (i + 1),
    quality: any_water(edit rng, 5000 + 4500 * i + rng.below(4000), 50_000.0),
  })

  reservoir = Reservoir(Setup {
    contours: [contour(0, 200_000), contour(10_000, 200_000)],
    bands,
    sediment: Sediment { settling_mm_per_day: 150, bed_oxygen_mg_per_m2_day: 900 },
  })

  demand_l_per_s = rng.between(300, 3000)
  gates = List.filled_by(gate_count, _ => Gate {
    height_mm: if rng.chance(0.2) { rng.between(7400, 8100) } else { rng.below(8000) },
    capacity_l_per_s: if rng.chance(0.6) { 3000 } else { rng.between(300, 3000) },
  })

  (air_millidegrees, sun, wind) = (rng.between(5000, 30_000), rng.below(900), rng.below(8000))
  weathers = List.filled_by(rng.between(1, 12), _ => Weather {
    air_millidegrees,
    humidity_percent: 70,
    cloud_percent: 50,
    sunlight_w_per_m2: rng.between(sun / 2, sun),
    wind_mm_per_s: rng.between(wind / 2, wind),
    rain_um_per_hour: 0,
  })

  rivers = List.filled_by(rng.below(2), _ => Inflow {
    flow_l_per_s: rng.between(500, 10_000),
    quality: any_water(edit rng, rng.between(5000, 22_000), 500_000.0),
    distance_m: rng.between(100, 1500),
    width_m: 50,
  })

  outlets = List.filled_by(rng.below(4) / 3, _ => Release {
    height_mm: 0,
    flow_l_per_s: rng.between(500, 5000),
  })

  Scene { reservoir, gates, demand_l_per_s, weathers, rivers, outlets }
}

fn Scene.hours(self) -> List<Hour> {
  @weathers.map(weather => Hour { weather, inflows: @rivers, other_releases: @outlets })
}

// Looks ahead through all its hours as one shift.
fn Scene.outlook(self, limits: Limits, own_flows_l_per_s: [Int]? = none) -> Outlook {
  hours = @hours()
  shifts = [Shift { demand_l_per_s: @demand_l_per_s, hours, own_flows_l_per_s }]
  @reservoir.look_ahead(Plan { gates: @gates, limits, shifts })
}

fn usable(gate: Gate, reservoir: Reservoir) -> Int {
  if gate.height_mm < reservoir.surface_mm() { gate.capacity_l_per_s } else { 0 }
}

fn any_limits(edit rng: Rng) -> Limits {
  Limits { ..drinkable, min_millidegrees: rng.between(2000, 10_000), max_millidegrees: 18_000 }
}

// Judges what the gates delivered in an hour, straight from the ticket's words.
fn misses_of(deliveries: [Delivery], demand_l_per_s: Int, limits: Limits) -> Misses {
  var litres = 0, silt = 0, oxygen = 0, warmth = 0
  for delivery in deliveries {
    water = delivery.quality else continue
    litres += delivery.litres
    silt += delivery.litres * water.silt_ug_per_l
    oxygen += delivery.litres * water.oxygen_ug_per_l
    warmth += delivery.litres * water.millidegrees
  }

  Misses {
    too_little_water: litres < demand_l_per_s * 3600,
    too_muddy: silt > limits.max_silt_ug_per_l * litres,
    too_little_oxygen: oxygen < limits.min_oxygen_ug_per_l * litres,
    too_cold: warmth < limits.min_millidegrees * litres,
    too_warm: warmth > limits.max_millidegrees * litres,
  }
}

test "stepping through the hours with an outlook's flows gives just what it said" (seed: u64) {
  set_time_limit(120s)

  var rng = random.new(seed)
  scene = Scene(edit rng, rng.below(5))
  (gates, limits, hours) = (scene.gates, any_limits(edit rng), scene.hours())
  own = gates.map(gate => rng.between(0, gate.capacity_l_per_s))
  shifts = List.filled_by(rng.between(1, 3), _ => Shift {
    demand_l_per_s: rng.between(0, 3000),
    hours: hours[rng.below(hours.size)..],
    own_flows_l_per_s: if rng.chance(0.3) { own[..] } else { none },
  })

  var reservoir = copy scene.reservoir
  outlook = reservoir.look_ahead(Plan { gates, limits, shifts })
  expect reservoir.profile() == scene.reservoir.profile() and reservoir.approaches().is_empty()
  expect outlook.shifts.size == shifts.size

  var elapsed = 0
  for s, shift in shifts {
    flows = outlook.shifts[s].flows_l_per_s
    if shift.own_flows_l_per_s is none {
      expect flows.sum() <= shift.demand_l_per_s
      for i, gate in gates { expect 0 <= flows[i] <= usable(gate, reservoir) }
    } else {
      expect flows == own
    }

    releases = List.filled_by(gates.size, i => Release {
      height_mm: gates[i].height_mm,
      flow_l_per_s: flows[i],
    }) + scene.outlets

    var is_acceptable = true
    for hour in shift.hours {
      report = reservoir.step(Conditions {
        seconds: 3600,
        weather: hour.weather,
        inflows: hour.inflows,
        releases,
      })

      (said, deliveries) = (outlook.hours[elapsed], copy report.deliveries[..gates.size])
      expect said.deliveries == deliveries and said.litres == deliveries.sum(each => each.litres)
      expect said.misses == misses_of(deliveries, shift.demand_l_per_s, limits)
      expect said.overturned == report.overturned and said.layering == reservoir.layering()
      expect said.surface_mm == reservoir.surface_mm()
      expect said.at_gates == gates.map(gate => reservoir.quality_at(gate.height_mm))
      is_acceptable = is_acceptable and said.misses == no_misses
      elapsed += 1
    }

    expect outlook.shifts[s].is_acceptable == is_acceptable
  }

  expect outlook.hours.size == elapsed
}

// Returns the tightest limits that these flows keep, eased by `room` in each unit, or none if they
// fall short.
fn Scene.limits_kept_by(self, flows: [Int], room: Int) -> Limits? {
  outlook = @outlook(drinkable, flows)
  if outlook.shifts[0].misses.too_little_water { return none }

  // A blend's temperature may have been rounded down.
  blends = outlook.hours.filter_map(hour => hour.quality)
  Limits {
    max_silt_ug_per_l: (try blends.map(blend => blend.silt_ug_per_l).max()) + room,
    min_oxygen_ug_per_l: max((try blends.map(blend => blend.oxygen_ug_per_l).min()) - room, 0),
    min_millidegrees: (try blends.map(blend => blend.millidegrees).min()) - room - 1,
    max_millidegrees: (try blends.map(blend => blend.millidegrees).max()) + room + 1,
  }
}

test "acceptable flows are found whenever one gate alone would do" (seed: u64) {
  set_time_limit(120s)

  var rng = random.new(seed)
  scene = Scene(edit rng, rng.between(1, 6))
  gate = rng.below(scene.gates.size)
  if usable(scene.gates[gate], scene.reservoir) < scene.demand_l_per_s { return }

  alone = List.filled_by(scene.gates.size, i => if i == gate { scene.demand_l_per_s } else { 0 })
  limits = scene.limits_kept_by(alone, room: 0) else return
  expect scene.outlook(limits).shifts[0].is_acceptable
}

test "ordinary advice is suggested whenever it would be acceptable" (seed: u64) {
  set_time_limit(120s)

  var rng = random.new(seed)
  scene = Scene(edit rng, rng.between(1, 4))
  limits = any_limits(edit rng)
  request = Request { gates: scene.gates, demand_l_per_s: scene.demand_l_per_s, limits }
  ordinary = scene.reservoir.advise(request).draws.map(draw => draw.flow_l_per_s)
  held = scene.outlook(limits, ordinary)
  if held.shifts[0].is_acceptable { expect scene.outlook(limits) == held }
}
