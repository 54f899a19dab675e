// Follows floods across deep lakes, where they drag along far more water than they bring.

import /reservoir { Reservoir }
import /src/lake { Conditions, Setup }
import /src/samples { band, contour, fine_clay, inflow, still }
import /src/weather { Weather }

const cool = Weather { ..still, air_millidegrees: 6000 }

// Its water is at 6 °C, and comes nine tenths of the way up.
fn deep_lake(crest_mm: Int, area_m2: Int, silt: Int) -> Reservoir {
  Reservoir(Setup {
    contours: [contour(0, 0), contour(crest_mm, area_m2)],
    bands: [band(crest_mm * 9 / 10, 6.0, silt, oxygen: 9)],
    sediment: fine_clay,
  })
}

test "a small flood reaches the dam of a deep lake when it's due" {
  (crest_mm, m3_per_s, due_tenths, arrival_step) =
    each((300_000, 100, 823, 84), (200_000, 300, 571, 59))
  var reservoir = deep_lake(crest_mm, 20_000_000, silt: 2)
  inflows = [inflow(m3_per_s, 6.0, 700, distance_m: 25_000)]
  conditions = Conditions { seconds: 3600, weather: cool, inflows, releases: [] }
  _ = reservoir.step(conditions)
  expect (reservoir.approaches()[0].seconds_to_dam + 180) / 360 == due_tenths

  // The lake's own silt gathers a little as it settles.
  var steps = 1
  while reservoir.profile().all(layer => layer.quality.silt_ug_per_l < 3000) {
    _ = reservoir.step(conditions)
    steps += 1
  }

  expect steps == arrival_step
}
