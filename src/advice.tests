import ./samples { drinkable, gate, quality }

// Each gate can pass 100 L/s.
fn advice_for(demand_l_per_s: Int, waters: [Quality?], limits: Limits = drinkable) -> Advice {
  gates = List.filled(waters.size, gate(0, 100))
  advise_afresh(Request { gates, demand_l_per_s, limits }, waters)
}

test "the clearest gate is used first, and the next makes up the rest" {
  advice =
    advice_for(150, [quality(10.0, silt: 8), quality(12.0, silt: 90), quality(16.0, silt: 2), none])
  expect advice.flows() == [50, 0, 100, 0] and advice.clearest_gate == 2
  expect advice.is_acceptable and advice.quality == quality(14.0, silt: 4)
}

test "each limit that's missed is named" {
  (water, misses) = each(
    (quality(10.0, silt: 11), Misses { ..no_misses, too_muddy: true }),
    (quality(10.0, oxygen: 4), Misses { ..no_misses, too_little_oxygen: true }),
    (quality(3.999), Misses { ..no_misses, too_cold: true }),
    (quality(20.001), Misses { ..no_misses, too_warm: true }),
  )
  advice = advice_for(50, [water])
  expect advice.misses == misses and not advice.is_acceptable
}

test "water that's exactly at the limits meets them" {
  expect advice_for(50, [quality(each(4.0, 20.0), silt: 10, oxygen: 5)]).is_acceptable
}

test "a miss by a hair shows in the blend's quality" {
  at_limits = quality(20.0, silt: 10, oxygen: 5)
  just_over = Quality { millidegrees: 20_001, silt_ug_per_l: 10_001, oxygen_ug_per_l: 4999 }
  advice = advice_for(101, [at_limits, just_over])
  expect advice.quality == just_over and not advice.is_acceptable
}

test "a demand that the gates can't pass is short, and says so" {
  advice = advice_for(250, [quality(10.0), none, quality(10.0)])
  expect advice.flows() == [100, 0, 100]
    and advice.misses == Misses { ..no_misses, too_little_water: true }
}

test "with no gate under water, nothing is suggested" {
  advice = advice_for(1, List<Quality?>.filled(each(0, 2), none))
  expect advice.quality is none and advice.clearest_gate is none and not advice.is_acceptable
}

test "no demand needs no water, but the clearest gate is still named" {
  advice = advice_for(0, [quality(10.0, silt: 99)])
  expect advice.flows() == [0] and advice.is_acceptable and advice.clearest_gate == 0
}
