import ./samples { quality }

// Watches a gate whose water has these mg/L of silt, or none while it's dry. The limit is 10.
fn watched(silts: [Int?]) -> (Size?, Size?) {
  gate = watch(silts.map(silt => silt.map(mg => quality(10.0, silt: mg))), 10_000)
  (gate.muddy_hour, gate.clear_hour)
}

test "only the first spell of mud is reported, and water at the limit is clear" {
  expect watched([10, 11, 12, 10, 11, 9]) == (1, 3)
  expect watched([10, 10]) == (none, none)
  expect watched([11]) == (0, none)
}

test "a dry gate is neither muddy nor clear" {
  expect watched([none, 11, none, 11, none, 9]) == (1, 5)
  expect watched([11, none]) == (0, none)
  expect watched([9, none, 9]) == (none, none)
}
