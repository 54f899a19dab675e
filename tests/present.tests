// Asks for advice with the gates already set, on a lake with a gate in each of two waters.

import /reservoir { Reservoir }
import /src/advice { Advice, Gate, Request }
import /src/blend { Limits }
import /src/input { Refusal }
import /src/mixture { Misses, no_misses }
import /src/present { Present }
import /src/samples { band, cool_limits, gate, square_lake, two_band_lake, water_of }

fn clearer_above() -> Reservoir { two_band_lake(water_of(8, 3000), water_of(16, 2600)) }

const low_and_high: List<Gate> = [gate(5000), gate(15_000)]
const widest_margin = 100_000_000

// Asks for 3,000 L/s, from gates that are set to these flows.
fn Reservoir.ask(self, flows: [Int], margin: Int, gates: [Gate] = low_and_high) -> Advice {
  present = Present { flows_l_per_s: flows, margin_ug_per_l: margin }
  @advise(Request { gates, demand_l_per_s: 3000, limits: cool_limits, present })
}

fn Advice.keeps(self, flows: [Int]) -> Bool { @flows() == flows and @is_unchanged }
fn Advice.changes_to(self, flows: [Int]) -> Bool { @flows() == flows and not @is_unchanged }

test "without present flows, advice never says that there's no change" {
  request = Request { gates: low_and_high, demand_l_per_s: 3000, limits: cool_limits }
  expect clearer_above().advise(request).changes_to([0, 3000])
  expect clearer_above().advise(Request { ..request, demand_l_per_s: 0 }).changes_to([0, 0])
}

test "flows that are already the best are no change, with any margin" {
  expect clearer_above().ask([0, 3000], margin: each(0, 5000, widest_margin)).keeps([0, 3000])
}

test "flows that don't add up to exactly the demand are changed" {
  flows = each([2999, 0], [3000, 1], [100_000_000, 100_000_000])
  expect clearer_above().ask(flows, margin: 5000).changes_to([0, 3000])
}

test "flows with at most the margin more silt are kept, and judged like any advice" {
  advice = clearer_above().ask([3000, 0], margin: 400)
  expect advice.keeps([3000, 0]) and advice.is_acceptable and advice.flow_l_per_s == 3000
  expect advice.quality == water_of(8, 3000) and advice.clearest_gate == 1
  expect clearer_above().ask([3000, 0], margin: 399).changes_to([0, 3000])
}

test "the margin goes by the silt that's shown" {
  advice = clearer_above().ask([1000, 2000], margin: 134)
  expect advice.keeps([1000, 2000]) and advice.quality?.silt_ug_per_l == 2734
  expect clearer_above().ask([1000, 2000], margin: 133).changes_to([0, 3000])

  // The best blend has 2,666.7 µg/L and this one 2,666.9, so both show 2,667.
  expect two_band_lake(water_of(8, 3000), water_of(20, 2600))
    .ask([502, 2498], margin: 0)
    .keeps([502, 2498])
}

test "flows that are too warm are changed" {
  warm_above = two_band_lake(water_of(8, 3000), water_of(20, 2600))
  advice = warm_above.ask([600, 2400], margin: 100)
  expect advice.keeps([600, 2400])
  expect advice.quality?.millidegrees == 17_600 and advice.quality?.silt_ug_per_l == 2680
  expect warm_above.ask([499, 2501], margin: 100).changes_to([500, 2500])
}

test "flows that are too cold are changed" {
  cold_above = two_band_lake(water_of(4, 2600), water_of(1, 3000))
  expect cold_above.ask([1000, 2000], margin: 1000).keeps([1000, 2000])
  expect cold_above.ask([999, 2001], margin: 1000).changes_to([3000, 0])
}

test "flows with too little oxygen are changed" {
  stale_below = two_band_lake(water_of(8, 3000, 4000), water_of(16, 2600))
  advice = stale_below.ask([2400, 600], margin: 1000)
  expect advice.keeps([2400, 600]) and advice.quality?.oxygen_ug_per_l == 5000
  expect stale_below.ask([3000, 0], margin: 1000).changes_to([0, 3000])
}

test "when every blend is too muddy, flows can still be kept, and are said to be too muddy" {
  advice = two_band_lake(water_of(8, 21_000), water_of(16, 20_500)).ask([3000, 0], margin: 500)
  expect advice.keeps([3000, 0]) and not advice.is_acceptable
  expect advice.misses == Misses { ..no_misses, too_muddy: true }
}

test "no margin keeps a flow at a dry gate" {
  gates = [gate(5000), gate(15_000), gate(each(20_000, 25_000))]
  expect clearer_above().ask([2999, 0, 1], widest_margin, gates).changes_to([0, 3000, 0])
  expect clearer_above().ask([3000, 0, 0], widest_margin, gates).keeps([3000, 0, 0])
}

test "no margin keeps a flow that's beyond its gate's capacity" {
  capacity = each(0, 2000)
  gates = [gate(5000, capacity), gate(15_000)]
  expect clearer_above()
    .ask([capacity + 1, 2999 - capacity], widest_margin, gates)
    .changes_to([0, 3000])
  expect clearer_above().ask([capacity, 3000 - capacity], widest_margin, gates).is_unchanged
}

test "no margin keeps flows over a silt limit that some blend keeps" {
  near_the_limit = two_band_lake(water_of(8, 10_001), water_of(16, 9999))
  expect near_the_limit.ask([1500, 1500], widest_margin).keeps([1500, 1500])
  expect near_the_limit.ask([1501, 1499], widest_margin).changes_to([0, 3000])
}

test "no margin keeps muddy flows that are over a tenth muddier than the clearest blend" {
  expect two_band_lake(water_of(8, 22_000), water_of(16, 20_000))
    .ask([3000, 0], widest_margin)
    .keeps([3000, 0])
  expect two_band_lake(water_of(8, 22_001), water_of(16, 20_000))
    .ask([3000, 0], widest_margin)
    .changes_to([0, 3000])
}

test "the margin isn't added to an allowance that the advice has already used" {
  // The advice takes 21,500 µg/L to keep cool, but the tenth is still over 20,000.
  warm_above = two_band_lake(water_of(8, 24_000), water_of(24, 20_000))
  expect warm_above.ask([1500, 1500], margin: 500).keeps([1500, 1500])
  expect warm_above.ask([1500, 1500], margin: 499).changes_to([1125, 1875])
  expect warm_above.ask([1501, 1499], widest_margin).changes_to([1125, 1875])
}

test "acceptable flows are kept, whatever the margin, where the advice would miss a limit" {
  reservoir = square_lake([
    band(5000, 15.0, 3, oxygen: 11),
    band(10_000, 19.0, 11, oxygen: 6),
    band(15_000, 23.0, 6, oxygen: 9),
    band(20_000, 26.0, 9, oxygen: 9),
  ])

  gates = [gate(2500), gate(7500), gate(12_500), gate(17_500)]
  exact = Limits { ..cool_limits, min_millidegrees: 19_055, max_millidegrees: 19_055 }
  tight = Limits { ..exact, max_silt_ug_per_l: 9219, min_oxygen_ug_per_l: 7302 }
  request = Request { gates, demand_l_per_s: 3000, limits: tight }
  otherwise = reservoir.advise(request)
  expect otherwise.changes_to([1479, 1, 1520, 0]) and otherwise.misses.too_cold

  flows = [565, 2074, 34, 327]
  present = Present { flows_l_per_s: flows, margin_ug_per_l: each(0, 100) }
  kept = reservoir.advise(Request { ..request, present })
  expect kept.keeps(flows) and kept.is_acceptable

  changed = reservoir.advise(Request { ..request, limits: exact, present })
  expect changed.changes_to([1480, 1, 1516, 3]) and changed.is_acceptable
}

test "flows that miss a limit are no change if they'd be suggested anyway" {
  warm = two_band_lake(water_of(22, 3000), water_of(24, 2600))
  changed = warm.ask([0, 3000], margin: 1000)
  expect changed.changes_to([3000, 0]) and changed.misses == Misses { ..no_misses, too_warm: true }
  expect warm.ask([3000, 0], margin: 1000) == Advice { ..changed, is_unchanged: true }
}

test "wide open gates that fall short are no change, and so are no gates at all" {
  advice = clearer_above().ask([1000, 0], margin: 0, gates: [gate(5000, 1000), gate(25_000)])
  expect advice.keeps([1000, 0]) and advice.misses.too_little_water
  expect clearer_above().ask([], margin: 0, gates: []).keeps([])
}

test "present flows that aren't one for each gate are refused" {
  expect clearer_above().ask(List.filled(each(0, 1, 3), 1000), margin: 0) fails Refusal {
    input: :present_flow_count,
    low: 2,
    high: 2,
    ..,
  }
}

test "a present flow that a step would refuse is refused, with its gate" {
  flow = each(-1, 100_000_001)
  expect clearer_above().ask([flow, 0], margin: 0) fails Refusal {
    input: :present_flow_l_per_s,
    index: 0,
    ..,
  }

  expect clearer_above().ask([0, flow], margin: 0) fails Refusal {
    input: :present_flow_l_per_s,
    index: 1,
    ..,
  }
}

test "a margin that's out of range is refused" {
  expect clearer_above().ask([0, 3000], margin: each(-1, 100_000_001)) fails Refusal {
    input: :margin_ug_per_l,
    ..,
  }
}
