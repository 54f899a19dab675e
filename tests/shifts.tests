// Looks ahead on generated lakes, whose gates are often near a boundary or the surface.

import random { Rng }
import /reservoir { Reservoir }
import /src/advice { Gate, Request }
import /src/blend { Limits }
import /src/lake { Conditions }
import /src/mixture { Misses, no_misses }
import /src/outflow { Delivery, Release }
import /src/outlook { Outlook }
import /src/plan { Hour, Plan, Shift }
import /src/river { Inflow }
import /src/samples { contour, drinkable, fine_clay }
import /src/setup { Band, Setup }
import /src/water { Quality }
import /src/weather { Weather }

// A lake, its gates, and up to half a day of what's coming to it.
type Scene {
  reservoir: Reservoir,
  gates: List<Gate>,
  demand_l_per_s: Int,
  weathers: List<Weather>,  // One for each hour.
  rivers: List<Inflow>,
  outlets: List<Release>,
}

fn any_water(edit rng: Rng, millidegrees: Int, most_silt_ug_per_l: F64) -> Quality {
  silt_ug_per_l = (500.0 * (most_silt_ug_per_l / 500.0).pow(rng.float())).to_int() else never
  Quality { millidegrees, silt_ug_per_l, oxygen_ug_per_l: rng.between(2000, 11_000) }
}

// The lake is 8 m deep, and a shift can draw it down by up to 0.65 m through the gates.
fn Scene.new(edit rng: Rng, gate_count: Size) -> Scene {
  bands = List.filled_by(4, i => Band {
    top_mm: 2000 * (i + 1),
    quality: any_water(edit rng, 5000 + 4500 * i + rng.below(4000), 50_000.0),
  })

  reservoir = Reservoir(Setup {
    contours: [contour(0, 200_000), contour(10_000, 200_000)],
    bands,
    sediment: fine_clay,
  })

  demand_l_per_s = rng.between(300, 3000)
  gates = List.filled_by(gate_count, _ => Gate {
    height_mm: if rng.chance(0.2) { rng.between(7400, 8100) } else { rng.below(8000) },
    capacity_l_per_s: if rng.chance(0.6) { 3000 } else { rng.between(300, 3000) },
  })

  (air_millidegrees, sun, wind) = (rng.between(5000, 30_000), rng.below(900), rng.below(8000))
  weathers = List.filled_by(rng.between(1, 12), _ => Weather {
    air_millidegrees,
    humidity_percent: 70,
    cloud_percent: 50,
    sunlight_w_per_m2: rng.between(sun / 2, sun),
    wind_mm_per_s: rng.between(wind / 2, wind),
    rain_um_per_hour: 0,
  })

  rivers = List.filled_by(rng.below(2), _ => Inflow {
    flow_l_per_s: rng.between(500, 10_000),
    quality: any_water(edit rng, rng.between(5000, 22_000), 500_000.0),
    distance_m: rng.between(100, 1500),
    width_m: 50,
  })

  outlets = List.filled_by(rng.below(4) / 3, _ => Release {
    height_mm: 0,
    flow_l_per_s: rng.between(500, 5000),
  })

  Scene { reservoir, gates, demand_l_per_s, weathers, rivers, outlets }
}

fn Scene.hours(self) -> List<Hour> {
  @weathers.map(weather => Hour { weather, inflows: @rivers, other_releases: @outlets })
}

// Looks ahead through all its hours as one shift.
fn Scene.outlook(self, limits: Limits, own_flows_l_per_s: [Int]? = none) -> Outlook {
  hours = @hours()
  shifts = [Shift { demand_l_per_s: @demand_l_per_s, hours, own_flows_l_per_s }]
  @reservoir.look_ahead(Plan { gates: @gates, limits, shifts })
}

fn Scene.ordinary_flows(self, limits: Limits) -> List<Int> {
  request = Request { gates: @gates, demand_l_per_s: @demand_l_per_s, limits }
  @reservoir.advise(request).flows()
}

fn usable(gate: Gate, reservoir: Reservoir) -> Int {
  if gate.height_mm < reservoir.surface_mm() { gate.capacity_l_per_s } else { 0 }
}

fn any_limits(edit rng: Rng) -> Limits {
  Limits { ..drinkable, min_millidegrees: rng.between(2000, 10_000), max_millidegrees: 18_000 }
}

// Judges an hour's deliveries plainly, with none of the library's code. Their litres are held
// against the demand, and their mean quality against each limit.
fn misses_of(deliveries: [Delivery], demand_l_per_s: Int, limits: Limits) -> Misses {
  var litres = 0, silt = 0, oxygen = 0, warmth = 0
  for delivery in deliveries {
    water = delivery.quality else continue
    litres += delivery.litres
    silt += delivery.litres * water.silt_ug_per_l
    oxygen += delivery.litres * water.oxygen_ug_per_l
    warmth += delivery.litres * water.millidegrees
  }

  Misses {
    too_little_water: litres < demand_l_per_s * 3600,
    too_muddy: silt > limits.max_silt_ug_per_l * litres,
    too_little_oxygen: oxygen < limits.min_oxygen_ug_per_l * litres,
    too_cold: warmth < limits.min_millidegrees * litres,
    too_warm: warmth > limits.max_millidegrees * litres,
  }
}

test "stepping through the hours with an outlook's flows gives just what it said" (seed: u64) {
  set_time_limit(120s)

  var rng = random.new(seed)
  scene = Scene(edit rng, rng.below(5))
  (gates, limits, hours) = (scene.gates, any_limits(edit rng), scene.hours())
  own = gates.map(gate => rng.between(0, gate.capacity_l_per_s))
  shifts = List.filled_by(rng.between(1, 3), _ => Shift {
    demand_l_per_s: rng.between(0, 3000),
    hours: hours[rng.below(hours.size)..],
    own_flows_l_per_s: if rng.chance(0.3) { own[..] } else { none },
  })

  var reservoir = copy scene.reservoir
  outlook = reservoir.look_ahead(Plan { gates, limits, shifts })
  expect reservoir.profile() == scene.reservoir.profile() and reservoir.approaches().is_empty()
  expect outlook.shifts.size == shifts.size

  var elapsed = 0
  for s, shift in shifts {
    flows = outlook.shifts[s].flows_l_per_s
    if shift.own_flows_l_per_s is none {
      expect flows.sum() <= shift.demand_l_per_s
      for i, gate in gates { expect 0 <= flows[i] <= usable(gate, reservoir) }
    } else {
      expect flows == own
    }

    releases = List.filled_by(gates.size, i => Release {
      height_mm: gates[i].height_mm,
      flow_l_per_s: flows[i],
    }) + scene.outlets

    var is_acceptable = true
    for hour in shift.hours {
      report = reservoir.step(Conditions {
        seconds: 3600,
        weather: hour.weather,
        inflows: hour.inflows,
        releases,
      })

      (said, deliveries) = (outlook.hours[elapsed], copy report.deliveries[..gates.size])
      expect said.deliveries == deliveries and said.litres == deliveries.sum(each => each.litres)
      expect said.misses == misses_of(deliveries, shift.demand_l_per_s, limits)
      expect said.overturned == report.overturned and said.layering == reservoir.layering()
      expect said.surface_mm == reservoir.surface_mm()
      expect said.at_gates == gates.map(gate => reservoir.quality_at(gate.height_mm))
      is_acceptable = is_acceptable and said.misses == no_misses
      elapsed += 1
    }

    expect outlook.shifts[s].is_acceptable == is_acceptable
  }

  expect outlook.hours.size == elapsed
}

// Returns the tightest limits that these flows keep, eased by `room` in each unit, or none if they
// fall short.
fn Scene.limits_kept_by(self, flows: [Int], room: Int) -> Limits? {
  outlook = @outlook(drinkable, flows)
  if outlook.shifts[0].misses.too_little_water { return none }

  // A blend's temperature may have been rounded down.
  blends = outlook.hours.filter_map(hour => hour.quality)
  Limits {
    max_silt_ug_per_l: (try blends.map(blend => blend.silt_ug_per_l).max()) + room,
    min_oxygen_ug_per_l: max((try blends.map(blend => blend.oxygen_ug_per_l).min()) - room, 0),
    min_millidegrees: (try blends.map(blend => blend.millidegrees).min()) - room - 1,
    max_millidegrees: (try blends.map(blend => blend.millidegrees).max()) + room + 1,
  }
}

test "acceptable flows are found whenever one gate alone would do" (seed: u64) {
  set_time_limit(120s)

  var rng = random.new(seed)
  scene = Scene(edit rng, rng.between(1, 6))
  gate = rng.below(scene.gates.size)
  if usable(scene.gates[gate], scene.reservoir) < scene.demand_l_per_s { return }

  alone = List.filled_by(scene.gates.size, i => if i == gate { scene.demand_l_per_s } else { 0 })
  limits = scene.limits_kept_by(alone, room: 0) else return
  expect scene.outlook(limits).shifts[0].is_acceptable
}

test "ordinary advice is suggested whenever it would be acceptable" (seed: u64) {
  set_time_limit(120s)

  var rng = random.new(seed)
  scene = Scene(edit rng, rng.between(1, 4))
  limits = any_limits(edit rng)
  held = scene.outlook(limits, scene.ordinary_flows(limits))
  if held.shifts[0].is_acceptable { expect scene.outlook(limits) == held }
}

// Returns the litres that the gates deliver in their worst hour, and over the whole shift.
fn Scene.water_from(self, limits: Limits, flows: [Int]?) -> (Int, Int) {
  litres = @outlook(limits, flows).hours.map(hour => hour.litres)
  (litres.min() else panic("the shift has no hours"), litres.sum())
}

// Moves the gates up to where most will run dry, and often opens an outlet to hurry that.
fn Scene.raise_the_gates(edit self, edit rng: Rng) {
  for edit gate in @gates { gate.height_mm = 7999 - rng.below(10.pow(rng.between(1, 3))) }
  if rng.chance(0.6) {
    @outlets = [Release { height_mm: 0, flow_l_per_s: rng.below(20_000) }]
  }
}

test "neither ordinary advice nor one gate alone gives more water than is suggested" (seed: u64) {
  set_time_limit(120s)

  var rng = random.new(seed)
  var scene = Scene(edit rng, rng.between(1, 5))
  if rng.chance(0.8) { scene.raise_the_gates(edit rng) }
  (limits, demand) = (any_limits(edit rng), scene.demand_l_per_s)

  // Tuples are compared in order, so only a better worst hour can make up for less in all.
  suggested = scene.water_from(limits, none)
  expect suggested >= scene.water_from(limits, scene.ordinary_flows(limits))
  for at, gate in scene.gates {
    if usable(gate, scene.reservoir) < demand { continue }

    alone = List.filled_by(scene.gates.size, i => if i == at { demand } else { 0 })
    expect suggested >= scene.water_from(limits, alone)
  }
}

// Shares the demand at random among the gates, if they can pass it.
fn Scene.any_flows(self, edit rng: Rng) -> List<Int>? {
  var flows = List.filled(@gates.size, 0), left = @demand_l_per_s
  for _ in 0..50 {
    i = rng.below(flows.size)
    more = min(min(rng.between(1, @demand_l_per_s), left), usable(@gates[i], @reservoir) - flows[i])
    flows[i] += more
    left -= more
  }

  if left == 0 { flows } else { none }
}

// Moves most gates to just beneath a band's top, so that they could draw it down within the shift.
fn Scene.crowd_the_boundaries(edit self, edit rng: Rng) {
  drawn_mm = @demand_l_per_s * @weathers.size * 3600 / 200_000
  for edit gate in @gates {
    if rng.chance(0.6) {
      gate.height_mm = 2000 * rng.between(1, 3) - rng.below(drawn_mm)
    }
  }
}

// Sets the limits around hidden flows in this many lakes where ordinary advice won't do, and counts
// those in which no acceptable flows are found.
fn count_overlooked(lakes: Int, gate_count: Size, room: Int, is_crowded: Bool = false) -> Int {
  var rng = random.new(1), tried = 0, overlooked = 0
  while tried < lakes {
    var scene = Scene(edit rng, gate_count)
    if is_crowded { scene.crowd_the_boundaries(edit rng) }
    limits = scene.limits_kept_by(scene.any_flows(edit rng) else continue, room) else continue
    if scene.outlook(limits, scene.ordinary_flows(limits)).shifts[0].is_acceptable { continue }

    tried += 1
    if not scene.outlook(limits).shifts[0].is_acceptable { overlooked += 1 }
  }

  overlooked
}

// README.md quotes these figures. A room of 100 is 0.1 mg/L and 0.1 °C.
test "acceptable blends are seldom overlooked" {
  set_time_limit(120s)

  (gate_count, room, most) =
    each((2, 100, 0), (4, 100, 5), (8, 100, 4), (2, 0, 11), (4, 0, 56), (8, 0, 62))
  expect count_overlooked(500, gate_count, room) <= most
}

test "acceptable blends are seldom overlooked when the gates draw other water down" {
  set_time_limit(120s)

  (gate_count, most) = each((2, 13), (4, 19), (8, 10))
  expect count_overlooked(500, gate_count, room: 500, is_crowded: true) <= most
}

// The worst hour for each, in L/s, µg/L and millidegrees.
data Worst { short: Int = 0, silt: Int = 0, stale: Int = 0, out_of_range: Int = 0 }

fn Scene.worst_hours(self, limits: Limits, flows: [Int]?) -> Worst {
  var worst = Worst {}
  for hour in @outlook(limits, flows).hours {
    worst.short = max(worst.short, @demand_l_per_s - hour.litres / 3600)
    blend = hour.quality else continue
    worst.silt = max(worst.silt, blend.silt_ug_per_l)
    worst.stale = max(worst.stale, limits.min_oxygen_ug_per_l - blend.oxygen_ug_per_l)
    worst.out_of_range = max(worst.out_of_range, limits.min_millidegrees - blend.millidegrees)
    worst.out_of_range = max(worst.out_of_range, blend.millidegrees - limits.max_millidegrees)
  }

  worst
}

// Returns the ways to share a total among the gates in multiples of a step, or wide open.
fn grid(capacities: [Int], total: Int, step: Int) -> List<List<Int>> {
  if capacities.size == 1 {
    return if total <= capacities[0] { [[total]] } else { [] }
  }

  most = min(capacities[0], total)
  List
    .filled_by(most.ceil_div(step) + 1, i => min(i * step, most))
    .flat_map(flow => grid(capacities[1..], total - flow, step).map(rest => [flow] + rest))
}

// Says whether another choice is clearly better, by a fiftieth of the silt, or by 0.05 mg/L of
// oxygen or 0.05 °C. The supply comes first, then the silt limit or the allowance, then oxygen,
// then temperature, and last clearness.
fn is_beaten(found: Worst, others: [Worst], limit_ug_per_l: Int) -> Bool {
  expect others.all(other => other.short >= found.short)

  rivals = others.filter(other => other.short == found.short) + [found]
  clearest = rivals.map(each => each.silt).min() else never
  allowed = if clearest <= limit_ug_per_l { limit_ug_per_l } else { clearest + clearest / 10 }
  if found.silt > allowed {
    return clearest <= limit_ug_per_l or found.silt > allowed * 51 / 50
  }

  rivals.any(
    other => other.silt <= allowed
      and (other.stale + 50 < found.stale
        or (other.stale <= found.stale and other.out_of_range + 50 < found.out_of_range)
        or (other.stale <= found.stale
          and other.out_of_range <= found.out_of_range
          and other.silt * 51 / 50 < found.silt))
  )
}

// README.md quotes these figures too.
test "where ordinary advice won't do, a grid of flows seldom has a clearly better choice" {
  set_time_limit(120s)

  (gate_count, steps, most) = each((2, 50, 2), (4, 6, 4))
  var rng = random.new(2), tried = 0, beaten = 0
  while tried < 200 {
    (scene, limits) = (Scene(edit rng, gate_count), any_limits(edit rng))
    if scene.outlook(limits, scene.ordinary_flows(limits)).shifts[0].is_acceptable { continue }

    capacities = scene.gates.map(gate => usable(gate, scene.reservoir))
    others = grid(capacities, scene.demand_l_per_s, scene.demand_l_per_s / steps)
      .map(flows => scene.worst_hours(limits, flows))
    if others.is_empty() { continue }

    tried += 1
    if is_beaten(scene.worst_hours(limits, none), others, limits.max_silt_ug_per_l) { beaten += 1 }
  }

  expect beaten <= most
}
