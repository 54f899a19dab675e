// Runs reservoirs whose every number is drawn from anywhere in its range, and most often from its
// ends. A panic would take the trainer down, so nothing that's accepted may cause one.

import random { Rng }
import /reservoir { Report, Reservoir }
import /src/advice { Gate, Request }
import /src/basin { Contour }
import /src/blend { Limits }
import /src/input { Input }
import /src/lake { Conditions }
import /src/outflow { Release }
import /src/plan { Hour, Plan, Shift }
import /src/present { Present }
import /src/river { Inflow }
import /src/setup { Band, Sediment, Setup }
import /src/water { Quality }
import /src/weather { Weather }

fn wild_between(edit rng: Rng, low: Int, high: Int) -> Int {
  match rng.below(6) {
    0 => low
    1 => high
    2 => rng.between(low, high)
    else => low + F64(high - low + 1).pow(rng.float()).to_int_clamped(1, high - low + 1) - 1
  }
}

fn wild(edit rng: Rng, input: Input) -> Int { wild_between(edit rng, input.low, input.high) }

fn wild_quality(edit rng: Rng) -> Quality {
  Quality {
    millidegrees: wild(edit rng, :millidegrees),
    silt_ug_per_l: wild(edit rng, :silt_ug_per_l),
    oxygen_ug_per_l: wild(edit rng, :oxygen_ug_per_l),
  }
}

// Returns a reservoir and the height of its crest.
fn wild_reservoir(edit rng: Rng) -> (Reservoir, Int) {
  crest_mm = wild_between(edit rng, 2, Input.contour_height_mm.high)
  widest = min(Input.contour_area_m2.high, Input.basin_litres.high / crest_mm)
  top_m2 = wild_between(edit rng, 1, widest)
  middle_m2 = wild_between(edit rng, 1, top_m2)
  contours = [
    Contour { height_mm: 0, area_m2: wild_between(edit rng, 0, middle_m2) },
    Contour { height_mm: wild_between(edit rng, 1, crest_mm - 1), area_m2: middle_m2 },
    Contour { height_mm: crest_mm, area_m2: top_m2 },
  ]

  var bands = List<Band>(), top_mm = 0
  while top_mm < crest_mm and rng.chance(0.8) {
    top_mm = wild_between(edit rng, top_mm + 1, crest_mm)
    bands.push(Band { top_mm, quality: wild_quality(edit rng) })
  }

  sediment = Sediment {
    settling_mm_per_day: wild(edit rng, :settling_mm_per_day),
    bed_oxygen_mg_per_m2_day: wild(edit rng, :bed_oxygen_mg_per_m2_day),
  }

  (Reservoir(Setup { contours, bands, sediment }), crest_mm)
}

fn wild_weather(edit rng: Rng) -> Weather {
  Weather {
    air_millidegrees: wild(edit rng, :air_millidegrees),
    humidity_percent: wild(edit rng, :humidity_percent),
    cloud_percent: wild(edit rng, :cloud_percent),
    sunlight_w_per_m2: wild(edit rng, :sunlight_w_per_m2),
    wind_mm_per_s: wild(edit rng, :wind_mm_per_s),
    rain_um_per_hour: wild(edit rng, :rain_um_per_hour),
  }
}

fn wild_inflows(edit rng: Rng) -> List<Inflow> {
  rivers = rng.below(3)
  List.filled_by(rivers, _ => Inflow {
    flow_l_per_s: wild_between(edit rng, 0, Input.total_inflow_l_per_s.high / rivers),
    quality: wild_quality(edit rng),
    distance_m: wild(edit rng, :river_distance_m),
    width_m: wild(edit rng, :river_width_m),
  })
}

fn wild_releases(edit rng: Rng, crest_mm: Int) -> List<Release> {
  List.filled_by(rng.below(3), _ => Release {
    height_mm: wild_between(edit rng, 0, crest_mm),
    flow_l_per_s: wild(edit rng, :release_flow_l_per_s),
  })
}

fn wild_step(edit rng: Rng, edit reservoir: Reservoir, crest_mm: Int) -> Report {
  weather = wild_weather(edit rng)
  inflows = wild_inflows(edit rng)
  releases = wild_releases(edit rng, crest_mm)
  reservoir.step(Conditions { seconds: wild(edit rng, :seconds), weather, inflows, releases })
}

fn wild_gates(edit rng: Rng, reservoir: Reservoir) -> List<Gate> {
  List.filled_by(rng.below(7), _ => Gate {
    height_mm: wild_between(edit rng, 0, reservoir.surface_mm()),
    capacity_l_per_s: wild(edit rng, :gate_capacity_l_per_s),
  })
}

fn wild_limits(edit rng: Rng) -> Limits {
  coldest = wild(edit rng, :min_millidegrees)
  Limits {
    max_silt_ug_per_l: wild(edit rng, :max_silt_ug_per_l),
    min_oxygen_ug_per_l: wild(edit rng, :min_oxygen_ug_per_l),
    min_millidegrees: coldest,
    max_millidegrees: wild_between(edit rng, coldest, Input.max_millidegrees.high),
  }
}

fn ask_wildly(edit rng: Rng, reservoir: Reservoir) {
  gates = wild_gates(edit rng, reservoir)
  limits = wild_limits(edit rng)
  advice =
    reservoir.advise(Request { gates, demand_l_per_s: wild(edit rng, :demand_l_per_s), limits })
  quality = advice.quality else return
  expect advice.misses.too_muddy == (quality.silt_ug_per_l > limits.max_silt_ug_per_l)
  expect advice.misses.too_little_oxygen == (quality.oxygen_ug_per_l < limits.min_oxygen_ug_per_l)
  expect advice.misses.too_cold == (quality.millidegrees < limits.min_millidegrees)
  expect advice.misses.too_warm == (quality.millidegrees > limits.max_millidegrees)
}

fn expect_sound(reservoir: Reservoir) {
  (profile, approaches) = (reservoir.profile(), reservoir.approaches())
  expect profile.sum(layer => layer.litres) + approaches.sum(each => each.litres)
    == reservoir.litres()
  expect profile.sum(layer => layer.silt_mg) + approaches.sum(each => each.silt_mg)
    == reservoir.silt_mg()
  expect approaches.all(each => each.seconds_to_dam > 0)

  var height_mm = 0
  for layer in profile {
    expect layer.bottom_mm == height_mm and layer.top_mm >= height_mm
    height_mm = layer.top_mm
  }

  expect height_mm == reservoir.surface_mm()
}

test "any numbers that are accepted give a sound reservoir" (seed: u64) {
  set_time_limit(120s)

  var rng = random.new(seed)
  (made, crest_mm) = wild_reservoir(edit rng)
  var reservoir = made
  for _ in 0..6 {
    report = wild_step(edit rng, edit reservoir, crest_mm)
    expect report.deliveries.sum(delivery => delivery.litres) == report.budget.released_litres
    expect report.deliveries.sum(delivery => delivery.silt_mg) == report.budget.released_silt_mg
    expect_sound(reservoir)
    ask_wildly(edit rng, reservoir)
  }
}

test "any present flows that are accepted are kept, or make no difference" (seed: u64) {
  set_time_limit(120s)

  var rng = random.new(seed)
  (reservoir, _) = wild_reservoir(edit rng)
  gates = wild_gates(edit rng, reservoir)
  flows = gates.map(gate => if rng.chance(0.9) {
    wild_between(edit rng, 0, gate.capacity_l_per_s)
  } else {
    wild(edit rng, :present_flow_l_per_s)
  })

  // Flows are only ever kept for a demand that they add up to.
  demand_l_per_s = min(flows.sum(), Input.demand_l_per_s.high)
  request = Request { gates, demand_l_per_s, limits: wild_limits(edit rng) }
  present = Present { flows_l_per_s: flows, margin_ug_per_l: wild(edit rng, :margin_ug_per_l) }
  advice = reservoir.advise(Request { ..request, present })
  expect advice.is_unchanged == (advice.flows() == flows)
  expect advice.is_unchanged or advice == reservoir.advise(request)
}

test "any plan that's accepted gives an outlook, whose blends agree with their misses" (seed: u64) {
  set_time_limit(120s)

  var rng = random.new(seed)
  (reservoir, crest_mm) = wild_reservoir(edit rng)
  gates = wild_gates(edit rng, reservoir)
  limits = wild_limits(edit rng)
  inflows = wild_inflows(edit rng)
  other_releases = wild_releases(edit rng, crest_mm)
  hours = List.filled_by(rng.between(1, 3), _ => Hour {
    weather: wild_weather(edit rng),
    inflows,
    other_releases,
  })

  wide_open = gates.map(gate => gate.capacity_l_per_s)
  shifts = List.filled_by(2, _ => Shift {
    demand_l_per_s: wild(edit rng, :demand_l_per_s),
    hours,
    own_flows_l_per_s: if rng.chance(0.2) { wide_open[..] } else { none },
  })

  for hour in reservoir.look_ahead(Plan { gates, limits, shifts }).hours {
    expect (hour.quality is none) == (hour.litres == 0)
    blend = hour.quality else continue
    expect hour.misses.too_muddy == (blend.silt_ug_per_l > limits.max_silt_ug_per_l)
    expect hour.misses.too_little_oxygen == (blend.oxygen_ug_per_l < limits.min_oxygen_ug_per_l)
    expect hour.misses.too_cold == (blend.millidegrees < limits.min_millidegrees)
    expect hour.misses.too_warm == (blend.millidegrees > limits.max_millidegrees)
  }
}
