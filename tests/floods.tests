// Follows floods across deep lakes, where they drag along far more water than they bring.

import random
import /reservoir { Reservoir }
import /src/lake { Conditions }
import /src/outflow { Release }
import /src/samples { band, contour, fine_clay, inflow, still }
import /src/setup { Setup }
import /src/weather { Weather }

const cool = Weather { ..still, air_millidegrees: 6000 }

// Its water is at 6 °C, and comes nine tenths of the way up.
fn deep_lake(crest_mm: Int, area_m2: Int, silt: Int) -> Reservoir {
  Reservoir(Setup {
    contours: [contour(0, 0), contour(crest_mm, area_m2)],
    bands: [band(crest_mm * 9 / 10, 6.0, silt, oxygen: 9)],
    sediment: fine_clay,
  })
}

test "a small flood reaches the dam of a deep lake when it's due" {
  (crest_mm, m3_per_s, due_tenths, arrival_step) =
    each((300_000, 100, 823, 84), (200_000, 300, 571, 59))
  var reservoir = deep_lake(crest_mm, 20_000_000, silt: 2)
  inflows = [inflow(m3_per_s, 6.0, 700, distance_m: 25_000)]
  conditions = Conditions { seconds: 3600, weather: cool, inflows, releases: [] }
  _ = reservoir.step(conditions)
  expect (reservoir.approaches()[0].seconds_to_dam + 180) / 360 == due_tenths

  // The lake's own silt gathers a little as it settles.
  var steps = 1
  while reservoir.profile().all(layer => layer.quality.silt_ug_per_l < 3000) {
    _ = reservoir.step(conditions)
    steps += 1
  }

  expect steps == arrival_step
}

// One hour of a river's own water, and the seconds that it has left to go.
data Countdown { litres: Int, seconds: Int }

// The outlet can all but empty the lake, and the river can bring more than it holds.
test "river water keeps to its countdown while its own litres fit in half of the lake" (seed: u64) {
  set_time_limit(120s)

  var rng = random.new(seed)
  var reservoir = deep_lake(rng.between(20_000, 400_000), rng.between(100_000, 3_000_000), silt: 2)
  lake_per_hour = reservoir.litres() / 3600
  most_m3_per_s = lake_per_hour / 1000 / [10, 100, 1000][rng.below(3)]
  releases = [Release { height_mm: 0, flow_l_per_s: rng.below(2) * rng.below(lake_per_hour / 20) }]

  var expected = List<Countdown>()
  for _ in 0..24 {
    river = inflow(1 + rng.below(most_m3_per_s + 1), 6.0, rng.below(2000), distance_m: 25_000)
    _ = reservoir.step(Conditions { seconds: 3600, weather: cool, inflows: [river], releases })

    approaches = reservoir.approaches()
    for edit each in expected { each.seconds -= 3600 }
    expected.retain(each => each.seconds > 0)
    expected.push(Countdown {
      litres: river.flow_l_per_s * 3600,
      seconds: approaches.last()?.seconds_to_dam else 0,
    })

    while expected.sum(each => each.litres) > reservoir.litres() / 2 { expected.remove(0) }
    expect approaches.map(each => each.seconds_to_dam) == expected.map(each => each.seconds)
    expect approaches.sum(each => each.litres) <= reservoir.litres() / 2
  }
}
