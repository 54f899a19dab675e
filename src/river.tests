import ./basin { Basin }
import ./samples { all_of, parcel, quality, tank }
import ./stack

// Returns what the water drags along as it plunges into 2 m at 20 °C over 2 m at 8 °C.
fn plunged(river_water: Parcel) -> Parcel? {
  var layers: List<Parcel> = [8.0, 8.0, 20.0, 20.0].map(celsius => parcel(1_000_000, celsius))
  plunge(edit layers, stack.survey(layers, all_of(Basin(tank()))), river_water)
}

test "a current drags in water only from the layers that it sinks through" {
  expect plunged(parcel(10_000, 25.0)) is none
  expect plunged(parcel(10_000, 12.0))?.litres == 404
  expect plunged(parcel(10_000, 12.0, silt: 5000))?.litres == 824
}

test "a huge flood takes half of each layer" {
  expect plunged(parcel(1_000_000_000, 4.0))?.litres == 2_000_000
}

test "rivers are refused singly, and when they add up to too much" {
  amazon = samples.inflow(60_000, 25.0, 0)
  expect check([amazon]) succeeds
  expect check([Inflow { ..amazon, distance_m: -1 }]) fails Refusal { input: :river_distance_m, .. }
  expect check([Inflow { ..amazon, width_m: 0 }]) fails Refusal { input: :river_width_m, .. }
  expect check([amazon, amazon]) fails Refusal { input: :total_inflow_l_per_s, index: 1, .. }
  expect check([Inflow { ..amazon, flow_l_per_s: -1 }]) fails Refusal { input: :inflow_l_per_s, .. }
  expect check([Inflow { ..amazon, quality: quality(41.0) }]) fails Refusal {
    input: :millidegrees,
    ..,
  }
}
