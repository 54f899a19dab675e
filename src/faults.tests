import ./samples { drinkable, quality }

test "a blend that's exactly at the limits is acceptable" {
  expect Faults(0, quality(each(4.0, 20.0), silt: 10, oxygen: 5), drinkable)
    .is_acceptable(drinkable)
}

test "any one fault makes it unacceptable" {
  (litres_short, blend) = each(
    (1, quality(10.0)),
    (0, quality(10.0, silt: 11)),
    (0, quality(10.0, oxygen: 4)),
    (0, quality(3.999)),
    (0, quality(20.001)),
  )
  expect not Faults(litres_short, blend, drinkable).is_acceptable(drinkable)
}

test "each fault is taken from its own worst hour" {
  cold_and_muddy = Faults(0, quality(1.0, silt: 30), drinkable)
  warm_and_stale = Faults(0, quality(22.0, oxygen: 4), drinkable)
  dry = Faults(500, none, drinkable)
  expect worse_of(worse_of(cold_and_muddy, warm_and_stale), dry) == Faults {
    litres_short: 500,
    silt_ug_per_l: 30_000,
    oxygen_short_ug_per_l: 1000,
    millidegrees_out: 3000,
  }
}
