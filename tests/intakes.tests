// Compares what a gate delivers with the water that's shown at it, while rivers bring in mud.

import random { Rng }
import /reservoir { Reservoir }
import /src/advice { Gate, Request }
import /src/lake { Conditions, Setup }
import /src/outflow { Release }
import /src/plan { Hour, Plan }
import /src/river { Inflow }
import /src/samples {
  band, contour, cool_limits, fine_clay, gate, quality, shift_of, square_lake, still,
}
import /src/weather { Weather }

// Follows the advice for an hour. Says whether it was acceptable, and yet delivered too much silt.
fn is_misled(edit reservoir: Reservoir, gates: [Gate], inflows: [Inflow], seconds: Int) -> Bool {
  advice = reservoir.advise(Request { gates, demand_l_per_s: 3000, limits: cool_limits })
  releases = List.filled_by(gates.size, i => Release {
    height_mm: gates[i].height_mm,
    flow_l_per_s: advice.draws[i].flow_l_per_s,
  })

  conditions = Conditions { seconds, weather: still, inflows, releases }
  budgets = List.filled_by(3600 / seconds, _ => reservoir.step(conditions).budget)
  advice.is_acceptable
    and budgets.sum(each => each.released_silt_mg) * 1000
      > budgets.sum(each => each.released_litres) * cool_limits.max_silt_ug_per_l
}

test "acceptable advice isn't too muddy two hours running, when a river slides in at a gate" {
  set_time_limit(120s)

  (height_mm, seconds) = (each(10_000, 9900, 9000), each(3600, 1800, 600, 60))
  gates = [gate(height_mm), gate(18_000)]
  river = Inflow {
    flow_l_per_s: 2500,
    quality: quality(13.0, 200, 9),
    distance_m: 2000,
    width_m: 100,
  }

  var reservoir = square_lake([band(10_000, 8.0, 3, 9), band(20_000, 16.0, 5, 9)])
  misled = List.filled_by(96, _ => is_misled(edit reservoir, gates, [river], seconds))
  for hour in 1..96 { expect not (misled[hour - 1] and misled[hour]) }
}

// Returns a number whose order of magnitude is drawn evenly.
fn any_size(edit rng: Rng, least: F64, most: F64) -> Int {
  (least * (most / least).pow(rng.float())).to_int() else never
}

fn any_river(edit rng: Rng) -> Inflow {
  Inflow {
    flow_l_per_s: any_size(edit rng, 300.0, 30_000.0),
    quality: quality(4.0 + 18.0 * rng.float(), any_size(edit rng, 1.0, 2000.0)),
    distance_m: rng.below(4) * any_size(edit rng, 10.0, 1000.0),
    width_m: 100,
  }
}

// Most gates are at the floor or near the top of a band, where rivers arrive and waters meet.
test "no step delivers muddier water than its gate shows before or after it" (seed: u64) {
  set_time_limit(120s)

  var rng = random.new(seed)
  area_m2 = any_size(edit rng, 100_000.0, 3_000_000.0)
  var reservoir = Reservoir(Setup {
    contours: [contour(0, rng.below(2) * area_m2), contour(15_000, area_m2)],
    bands: List.filled_by(
      3,
      i => band(
        4000 * (i + 1),
        6.0 + 5.0 * F64(i) + 3.0 * rng.float(),
        any_size(edit rng, 1.0, 200.0),
      ),
    ),
    sediment: fine_clay,
  })

  inflows = List.filled_by(rng.between(1, 2), _ => any_river(edit rng))
  releases = List.filled_by(rng.between(1, 3), _ => Release {
    height_mm: max(4000 * rng.below(4) + rng.between(-300, 100), 0),
    flow_l_per_s: any_size(edit rng, 300.0, 20_000.0),
  })

  weather = Weather {
    ..still,
    air_millidegrees: rng.below(25_000),
    wind_mm_per_s: rng.below(2) * rng.below(9000),
  }

  seconds = [3600, 1800, rng.between(60, 3600)][rng.below(3)]
  for _ in 0..48 {
    before = releases.map(each => reservoir.quality_at(each.height_mm)?.silt_ug_per_l else 0)
    report = reservoir.step(Conditions { seconds, weather, inflows, releases })
    for i, release in releases {
      after = reservoir.quality_at(release.height_mm) else continue
      delivered = report.deliveries[i].quality else continue

      // README.md allows a thousandth, and splitting a layer can round its silt down.
      shown = max(before[i], after.silt_ug_per_l + 1)
      expect delivered.silt_ug_per_l <= shown + shown / 1000
    }
  }
}

test "a gate shows the mud that it has drawn down, though a distant river lifts the layers" {
  river = Inflow { ..samples.inflow(1, 20.0, 0), flow_l_per_s: each(100, 2500) }
  releases = [Release { height_mm: 9990, flow_l_per_s: 3000 }]
  var reservoir = square_lake([band(10_000, 8.0, 3), band(20_000, 16.0, 100)])
  for hour in 1..=48 {
    report =
      reservoir.step(Conditions { seconds: 3600, weather: still, inflows: [river], releases })
    if hour < 3 { continue }

    delivered = report.deliveries[0].quality?.silt_ug_per_l else 0
    expect 50_000 < delivered <= (reservoir.quality_at(9990)?.silt_ug_per_l else 0)
  }
}

test "a gate that skims mud off the surface is said to get muddy, though each hour leaves it dry" {
  hours = List.filled(3, Hour {
    weather: still,
    inflows: [samples.inflow(2, 25.0, 200, distance_m: 0)],
    other_releases: [],
  })

  outlook = square_lake([band(20_000, 16.0, 3)]).look_ahead(Plan {
    gates: [gate(20_000)],
    limits: cool_limits,
    shifts: [shift_of(hours, [3000])],
  })

  expect outlook.hours.all(hour => hour.misses.too_muddy and hour.at_gates[0] is none)
  expect outlook.gates[0].muddy_hour == 1 and outlook.gates[0].clear_hour is none
}
