import ./basin { Basin }
import ./samples { all_of, parcel, tank, valley }
import ./stack

test "silt falls into the layer beneath, and from the lowest onto the bed" {
  var layers: List<Parcel> = [parcel(1_000_000, 8.0, silt: 10), parcel(1_000_000, 20.0, silt: 100)]
  on_bed = settle(edit layers, stack.survey(layers, all_of(Basin(tank()))), 0.01)

  // Each loses 1 - e^-0.01 of its silt.
  expect on_bed == 99_502
  expect layers.map(layer => layer.silt_mg) == [10_895_515, 99_004_983]
}

test "the sloping sides catch silt, so it doesn't pile up in the narrow depths" {
  room = all_of(Basin(valley()))
  var layers: List<Parcel> = [parcel(room.litres_below(10_000), 8.0, silt: 100)]
  stack.restack(edit layers, room)
  on_bed = settle(edit layers, stack.survey(layers, room), 0.001)

  // A millimetre's worth of the whole surface has settled.
  expect (F64(on_bed) / (600_000.0 * 100.0) - 1.0).abs() < 0.001
  expect layers.all(layer => layer.silt_mg_per_l() < 100.001)
}

test "silt that can't fit in the layer beneath goes to the bed" {
  var layers: List<Parcel> = [parcel(1, 8.0), parcel(1_000_000, 20.0, silt: 100)]
  on_bed = settle(edit layers, stack.survey(layers, all_of(Basin(tank()))), 1000.0)
  expect (layers[0].silt_mg, on_bed) == (100_000, 99_900_000)
}
