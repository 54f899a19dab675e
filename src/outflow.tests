import ./samples { parcel }

// Each layer's size, less one, and its silt in mg/L.
type Sizes = List<(u8, u8)> where it.size <= 6

// Returns the milligrams of silt in each litre, from the floor up.
fn litre_by_litre(layers: [Parcel]) -> List<Int> {
  layers.flat_map(layer => List.filled(layer.litres, layer.silt_mg / layer.litres))
}

test "a draw takes just the litres that are next above the gate" (
  sizes: Sizes,
  gate: u16,
  flow: u16,
) {
  var layers = sizes.map(((size, silt)) => parcel(1 + Int(size) % 8, 10.0, silt))
  before = litre_by_litre(layers)
  kept = Int(gate) % (before.size + 1)
  litres = Int(flow) % (before.size - kept + 1)

  drawn = draw_above(edit layers, kept, litres)
  expect (litres_of(drawn), silt_of(drawn)) == (litres, before[kept..kept + litres].sum())
  expect litre_by_litre(layers) == before[..kept] + before[kept + litres..]
}
