// Asks for advice when all the water is too muddy, or nearly so, as it can be after a flood.

import /src/advice { Advice, Request }
import /src/mixture { Misses, no_misses }
import /src/samples { cool_limits, gate, two_band_lake, water_of }
import /src/water { Quality }

// Asks for 3,000 L/s, from a lake with a gate in each of two waters.
fn advice_for(lower: Quality, upper: Quality, lower_capacity_l_per_s: Int = 3000) -> Advice {
  gates = [gate(5000, lower_capacity_l_per_s), gate(15_000)]
  two_band_lake(lower, upper).advise(Request { gates, demand_l_per_s: 3000, limits: cool_limits })
}

const only_muddy = Misses { ..no_misses, too_muddy: true }
const muddy_and_warm = Misses { ..only_muddy, too_warm: true }

test "oxygen isn't given up to save a trace of silt" {
  advice = advice_for(water_of(8, 49_999, 0), water_of(16, 50_000, 9000))
  expect advice.flows()[1] >= 1667 and advice.quality?.silt_ug_per_l == 50_000
  expect advice.misses == only_muddy and not advice.is_acceptable
  expect advice.clearest_gate == 0
}

test "just enough more silt is taken on to keep the water cool" {
  advice = advice_for(water_of(8, 12_000, 6000), water_of(24, 11_000, 8000))
  expect advice.flows() == [1125, 1875] and advice.quality == water_of(18, 11_375, 7250)
  expect advice.misses == only_muddy
}

test "the allowance runs out at a tenth more silt" {
  advice = advice_for(water_of(8, 22_000, 6000), water_of(24, 11_000, 8000))
  expect advice.flows() == [300, 2700] and advice.misses == muddy_and_warm
  expect advice.quality?.millidegrees == 22_400 and advice.quality?.silt_ug_per_l == 12_100
}

test "there's no allowance when the silt limit can just be kept" {
  advice = advice_for(water_of(8, 12_000, 6000), water_of(24, 10_000, 8000))
  expect advice.flows() == [0, 3000]
  expect advice.misses == Misses { ..muddy_and_warm, too_muddy: false }
}

test "the allowance goes by the clearest blend, and not by the clearest gate" {
  advice =
    advice_for(water_of(8, 20_000, 0), water_of(16, 26_000, 9000), lower_capacity_l_per_s: 2000)
  expect advice.flows() == [1333, 1667] and advice.misses == only_muddy
  expect advice.quality?.silt_ug_per_l == 23_334 and advice.quality?.oxygen_ug_per_l == 5001
}

test "the allowance isn't used when the clearest blend keeps the other limits" {
  advice = advice_for(water_of(8, 30_000, 6000), water_of(16, 31_000, 9000))
  expect advice.flows() == [3000, 0] and advice.misses == only_muddy
}

test "within the allowance, oxygen comes before temperature" {
  advice = advice_for(water_of(8, 20_000, 0), water_of(24, 21_000, 6000))
  expect advice.flows() == [500, 2500] and advice.misses == muddy_and_warm
  expect advice.quality?.silt_ug_per_l == 20_834 and advice.quality?.oxygen_ug_per_l == 5000
}
