import ./samples { drinkable, quality }

// Each gate can pass 60 L/s, and 100 are wanted.
fn proposed(hours: [Waters]) -> List<Int> {
  sources = List.filled(hours[0].size, Source { capacity: 60, quality: quality(0.0) })
  propose(hours, sources, 100, drinkable)
}

fn silty(mg_per_l: Int) -> Quality? { quality(10.0, silt: mg_per_l) }

test "gates that are muddy in different hours share the flow" {
  expect proposed([[silty(2), silty(2)], [silty(20), silty(0)], [silty(0), silty(20)]]) == [50, 50]
}

test "the clearest gate gets all that its warmest hour allows" {
  hours = List<Waters>.filled_by(336, hour => [
    quality(if hour == 200 { 30.0 } else { 21.0 }, silt: 1),
    quality(12.0, silt: 5),
  ])
  expect proposed(hours) == [44, 56]
}

test "a gate that runs dry only gets what the others can't pass" {
  expect proposed([[silty(0), silty(50)], [none, silty(50)]]) == [40, 60]
}

test "a range of temperatures that can't be kept is missed by as little as it can be" {
  hours: List<Waters> = [[quality(0.0), quality(4.0)], [quality(20.0), quality(24.0)]]
  expect proposed(hours) == [50, 50]
}
