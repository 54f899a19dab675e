import ./src/basin { Contour }
import ./src/lake { Band }
import ./src/samples { band, quality, tank, valley }

fn filled(contours: [Contour], bands: [Band]) -> Reservoir { Reservoir(Setup { contours, bands }) }

test "a new reservoir holds its bands" {
  reservoir = filled(tank(), [band(2000, 6.0, silt: 50), band(2500, 20.0)])
  expect reservoir.surface_mm() == 2500
  expect reservoir.litres() == 2_500_000 and reservoir.silt_mg() == 100_000_000

  profile = reservoir.profile()
  expect profile.map(layer => (layer.bottom_mm, layer.top_mm, layer.depth_mm))
    == [(0, 1000, 1500), (1000, 2000, 500), (2000, 2500, 0)]
  expect profile[1].quality == quality(6.0, silt: 50) and profile[2].quality == quality(20.0)
}

test "bands that are upside down mix" {
  reservoir = filled(tank(), [band(2000, 20.0), band(4000, 10.0)])
  expect reservoir.profile().map(layer => layer.quality) == List.filled(4, quality(15.0))
}

test "a basin may start dry" {
  reservoir = filled(valley(), [])
  expect reservoir.surface_mm() == 0 and reservoir.profile().is_empty()
}

test "bands that are out of order, over the crest or not water are refused" {
  expect filled(tank(), [band(5, 9.0), band(5, 9.0)]) fails Refusal {
    input: :band_top_mm,
    index: 1,
    ..,
  }

  expect filled(tank(), [band(10_001, 9.0)]) fails Refusal { input: :band_top_mm, high: 10_000, .. }
  expect filled(tank(), [band(5, -1.0)]) fails Refusal { input: :millidegrees, .. }
  expect filled(tank(), [band(5, 9.0, silt: -1)]) fails Refusal { input: :silt_ug_per_l, .. }
  expect filled(tank(), [band(5, 9.0, oxygen: 31)]) fails Refusal { input: :oxygen_ug_per_l, .. }
}
