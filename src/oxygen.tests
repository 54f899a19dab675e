import ./basin { Basin }
import ./samples { all_of, parcel, tank }
import ./stack

// Returns the mg/L that each of two layers in the tank uses in a day, by the first minute's rate.
fn daily_use(celsius: F64, silt: Int, bed_demand: F64) -> List<F64> {
  var layers = List.filled(2, parcel(1_000_000, celsius, silt, oxygen: 10))
  consume(edit layers, stack.survey(layers, all_of(Basin(tank()))), bed_demand, 60.0)
  layers.map(layer => ((10.0 - layer.oxygen) * 1440.0 * 1000.0).round() / 1000.0)
}

test "the bed only draws on the water that touches it, and cold slows it" {
  expect daily_use(20.0, 0, 1000.0) == [0.971, 0.019]
  expect daily_use(9.0, 0, 1000.0) == [0.486, 0.01]
}

test "muddy water uses more" { expect daily_use(20.0, 1000, 0.0) == [0.495, 0.495] }

test "oxygen runs out, but doesn't go below zero" {
  var layers: List<Parcel> = [parcel(1, 30.0)]
  consume(edit layers, stack.survey(layers, all_of(Basin(tank()))), 10_000.0, 3600.0)
  expect layers[0].oxygen == 0.0
}

test "the air refills the top layer, sooner in a wind, and only to saturation" {
  (wind, expected) = each((0.0, 186), (10.0, 1093), (1000.0, 9070))
  var layers = List.filled(2, parcel(1_000_000, 20.0, oxygen: 0))
  aerate(edit layers, 1000.0, wind, 3600.0)
  expect layers.map(layer => layer.quality().oxygen_ug_per_l) == [0, expected]
}
