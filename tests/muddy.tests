// Asks for advice when all the water is too muddy, or nearly so, as it can be after a flood.

import /reservoir { Reservoir }
import /src/advice { Advice, Gate, Misses, Request }
import /src/blend { Limits }
import /src/lake { Band, Sediment, Setup }
import /src/samples { contour, drinkable }
import /src/water { Quality }

fn water(celsius: Int, silt_ug_per_l: Int, oxygen_ug_per_l: Int) -> Quality {
  Quality { millidegrees: celsius * 1000, silt_ug_per_l, oxygen_ug_per_l }
}

// Asks for 3,000 L/s at up to 18 °C, from a reservoir with a gate in each of two waters.
fn advice_for(lower: Quality, upper: Quality, lower_capacity_l_per_s: Int = 3000) -> Advice {
  reservoir = Reservoir(Setup {
    contours: [contour(0, 1_000_000), contour(20_000, 1_000_000)],
    bands: [Band { top_mm: 10_000, quality: lower }, Band { top_mm: 20_000, quality: upper }],
    sediment: Sediment { settling_mm_per_day: 0, bed_oxygen_mg_per_m2_day: 0 },
  })

  reservoir.advise(Request {
    gates: [
      Gate { height_mm: 5000, capacity_l_per_s: lower_capacity_l_per_s },
      Gate { height_mm: 15_000, capacity_l_per_s: 3000 },
    ],
    demand_l_per_s: 3000,
    limits: Limits { ..drinkable, min_millidegrees: 2000, max_millidegrees: 18_000 },
  })
}

fn Advice.flows(self) -> List<Int> { @draws.map(draw => draw.flow_l_per_s) }

const only_muddy = Misses {
  too_little_water: false,
  too_muddy: true,
  too_little_oxygen: false,
  too_cold: false,
  too_warm: false,
}

const muddy_and_warm = Misses { ..only_muddy, too_warm: true }

test "oxygen isn't given up to save a trace of silt" {
  advice = advice_for(water(8, 49_999, 0), water(16, 50_000, 9000))
  expect advice.flows()[1] >= 1667 and advice.quality?.silt_ug_per_l == 50_000
  expect advice.misses == only_muddy and not advice.is_acceptable
  expect advice.clearest_gate == 0
}

test "just enough more silt is taken on to keep the water cool" {
  advice = advice_for(water(8, 12_000, 6000), water(24, 11_000, 8000))
  expect advice.flows() == [1125, 1875] and advice.quality == water(18, 11_375, 7250)
  expect advice.misses == only_muddy
}

test "the allowance runs out at a tenth more silt" {
  advice = advice_for(water(8, 22_000, 6000), water(24, 11_000, 8000))
  expect advice.flows() == [300, 2700] and advice.misses == muddy_and_warm
  expect advice.quality?.millidegrees == 22_400 and advice.quality?.silt_ug_per_l == 12_100
}

test "there's no allowance when the silt limit can just be kept" {
  advice = advice_for(water(8, 12_000, 6000), water(24, 10_000, 8000))
  expect advice.flows() == [0, 3000]
  expect advice.misses == Misses { ..muddy_and_warm, too_muddy: false }
}

test "the allowance goes by the clearest blend, and not by the clearest gate" {
  advice = advice_for(water(8, 20_000, 0), water(16, 26_000, 9000), lower_capacity_l_per_s: 2000)
  expect advice.flows() == [1333, 1667] and advice.misses == only_muddy
  expect advice.quality?.silt_ug_per_l == 23_334 and advice.quality?.oxygen_ug_per_l == 5001
}

test "the allowance isn't used when the clearest blend keeps the other limits" {
  advice = advice_for(water(8, 30_000, 6000), water(16, 31_000, 9000))
  expect advice.flows() == [3000, 0] and advice.misses == only_muddy
}

test "within the allowance, oxygen comes before temperature" {
  advice = advice_for(water(8, 20_000, 0), water(24, 21_000, 6000))
  expect advice.flows() == [500, 2500] and advice.misses == muddy_and_warm
  expect advice.quality?.silt_ug_per_l == 20_834 and advice.quality?.oxygen_ug_per_l == 5000
}
