// Compares what a gate delivers with the water that's shown at it, while rivers bring in mud.

import random { Rng }
import /reservoir { Reservoir }
import /src/advice { Gate, Request }
import /src/lake { Conditions }
import /src/outflow { Release }
import /src/plan { Hour, Plan }
import /src/present { Present }
import /src/river { Inflow }
import /src/samples {
  band, contour, cool_limits, fine_clay, gate, quality, shift_of, square_lake, still, two_band_lake,
  water_of,
}
import /src/setup { Setup }
import /src/weather { Weather }

// This river slides in between the lake's two bands, at about 10 m.
const sliding_mud: List<Inflow> = [
  Inflow { flow_l_per_s: 2500, quality: water_of(13, 200_000), distance_m: 2000, width_m: 100 },
]

fn clear_lake() -> Reservoir { two_band_lake(water_of(8, 3000), water_of(16, 5000)) }

fn asking(gates: [Gate], present: Present? = none) -> Request {
  Request { gates, demand_l_per_s: 3000, limits: cool_limits, present }
}

// Runs an hour of that river in steps of this length. Says whether it delivered too much silt.
fn delivers_mud(edit reservoir: Reservoir, gates: [Gate], flows: [Int], seconds: Int) -> Bool {
  releases = List.filled_by(gates.size, i => Release {
    height_mm: gates[i].height_mm,
    flow_l_per_s: flows[i],
  })

  conditions = Conditions { seconds, weather: still, inflows: sliding_mud, releases }
  budgets = List.filled_by(3600 / seconds, _ => reservoir.step(conditions).budget)
  budgets.sum(each => each.released_silt_mg) * 1000
    > budgets.sum(each => each.released_litres) * cool_limits.max_silt_ug_per_l
}

test "acceptable advice isn't too muddy two hours running, when a river slides in at a gate" {
  set_time_limit(120s)

  (height_mm, seconds) = (each(10_000, 9900, 9000), each(3600, 1800, 600, 60))
  gates = [gate(height_mm), gate(18_000)]
  var reservoir = clear_lake()
  misled = List.filled_by(96, _ => {
    advice = reservoir.advise(asking(gates))
    delivers_mud(edit reservoir, gates, advice.flows(), seconds) and advice.is_acceptable
  })

  for hour in 1..96 { expect not (misled[hour - 1] and misled[hour]) }
}

// README.md quotes the next three tests.
const under_and_over: List<Gate> = [gate(9000), gate(18_000)]

test "a gate looks clear again once it's shut, so advice is surprised in every other hour" {
  var reservoir = clear_lake(), muddy_hours = List<Int>()
  for hour in 1..=96 {
    advice = reservoir.advise(asking(under_and_over))
    if delivers_mud(edit reservoir, under_and_over, advice.flows(), 3600) {
      expect advice.is_acceptable and advice.flows() == [3000, 0]
      muddy_hours.push(hour)
    }
  }

  expect muddy_hours == [42, 44, 46, 48, 50]
}

test "present flows with a margin keep advice from going back to that gate" {
  var reservoir = clear_lake()
  var flows = reservoir.advise(asking(under_and_over)).flows()
  for _ in 0..96 {
    expect not delivers_mud(edit reservoir, under_and_over, flows, 3600)

    present = Present { flows_l_per_s: flows, margin_ug_per_l: 5000 }
    flows = reservoir.advise(asking(under_and_over, present)).flows()
  }
}

test "an outlook of one hour sees the mud that the gate would draw" {
  hours = [Hour { weather: still, inflows: sliding_mud, other_releases: [] }]
  shifts = [shift_of(hours)]
  var reservoir = clear_lake()
  for _ in 0..96 {
    outlook = reservoir.look_ahead(Plan { gates: under_and_over, limits: cool_limits, shifts })
    expect not delivers_mud(edit reservoir, under_and_over, outlook.shifts[0].flows_l_per_s, 3600)
  }
}

// Returns a number whose order of magnitude is drawn evenly.
fn any_size(edit rng: Rng, least: F64, most: F64) -> Int {
  (least * (most / least).pow(rng.float())).to_int() else never
}

fn any_river(edit rng: Rng) -> Inflow {
  Inflow {
    flow_l_per_s: any_size(edit rng, 300.0, 30_000.0),
    quality: quality(4.0 + 18.0 * rng.float(), any_size(edit rng, 1.0, 2000.0)),
    distance_m: rng.below(4) * any_size(edit rng, 10.0, 1000.0),
    width_m: 100,
  }
}

// Most gates are at the floor or near the top of a band, where rivers arrive and waters meet.
test "no step delivers muddier water than its gate shows before or after it" (seed: u64) {
  set_time_limit(120s)

  var rng = random.new(seed)
  area_m2 = any_size(edit rng, 100_000.0, 3_000_000.0)
  var reservoir = Reservoir(Setup {
    contours: [contour(0, rng.below(2) * area_m2), contour(15_000, area_m2)],
    bands: List.filled_by(
      3,
      i => band(
        4000 * (i + 1),
        6.0 + 5.0 * F64(i) + 3.0 * rng.float(),
        any_size(edit rng, 1.0, 200.0),
      ),
    ),
    sediment: fine_clay,
  })

  inflows = List.filled_by(rng.between(1, 2), _ => any_river(edit rng))
  releases = List.filled_by(rng.between(1, 3), _ => Release {
    height_mm: max(4000 * rng.below(4) + rng.between(-300, 100), 0),
    flow_l_per_s: any_size(edit rng, 300.0, 20_000.0),
  })

  weather = Weather {
    ..still,
    air_millidegrees: rng.below(25_000),
    wind_mm_per_s: rng.below(2) * rng.below(9000),
  }

  seconds = [3600, 1800, rng.between(60, 3600)][rng.below(3)]
  for _ in 0..48 {
    before = releases.map(each => reservoir.quality_at(each.height_mm)?.silt_ug_per_l else 0)
    report = reservoir.step(Conditions { seconds, weather, inflows, releases })
    for i, release in releases {
      after = reservoir.quality_at(release.height_mm) else continue
      delivered = report.deliveries[i].quality else continue

      // README.md allows a thousandth, and splitting a layer can round its silt down.
      shown = max(before[i], after.silt_ug_per_l + 1)
      expect delivered.silt_ug_per_l <= shown + shown / 1000
    }
  }
}

test "a gate shows the mud that it has drawn down, though a distant river lifts the layers" {
  river = Inflow { ..samples.inflow(1, 20.0, 0), flow_l_per_s: each(100, 2500) }
  releases = [Release { height_mm: 9990, flow_l_per_s: 3000 }]
  var reservoir = square_lake([band(10_000, 8.0, 3), band(20_000, 16.0, 100)])
  for hour in 1..=48 {
    report =
      reservoir.step(Conditions { seconds: 3600, weather: still, inflows: [river], releases })
    if hour < 3 { continue }

    delivered = report.deliveries[0].quality?.silt_ug_per_l else 0
    expect 50_000 < delivered <= (reservoir.quality_at(9990)?.silt_ug_per_l else 0)
  }
}

test "a gate that skims mud off the surface is said to get muddy, though each hour leaves it dry" {
  hours = List.filled(3, Hour {
    weather: still,
    inflows: [samples.inflow(2, 25.0, 200, distance_m: 0)],
    other_releases: [],
  })

  outlook = square_lake([band(20_000, 16.0, 3)]).look_ahead(Plan {
    gates: [gate(20_000)],
    limits: cool_limits,
    shifts: [shift_of(hours, [3000])],
  })

  expect outlook.hours.all(hour => hour.misses.too_muddy and hour.at_gates[0] is none)
  expect outlook.gates[0].muddy_hour == 1 and outlook.gates[0].clear_hour is none
}
