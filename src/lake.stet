// The water in a basin.

import ./basin { Basin, Contour }
import ./input { Input, Refusal }
import ./stack { is_stable, litres_in, silt_in }
import ./water { Parcel, Quality }

// Water of one quality, from the top of the band before it, or the floor, up to this height.
pub data Band { top_mm: Int, quality: Quality }

// How a reservoir starts.
pub data Setup {
  // The basin's shape, from its deepest point, at height 0, up to the spillway's crest.
  contours: [Contour],

  // The water, from the floor up to the surface. With no bands, the basin is dry.
  bands: [Band],
}

pub data Lake { basin: Basin, layers: List<Parcel> }

pub fn Lake.new(setup: Setup) -> Lake fails Refusal {
  claim if succeeds { is_stable(result.layers) }

  basin = Basin(setup.contours)
  var layers = fill(basin, setup.bands)
  stack.convect(edit layers)
  stack.restack(edit layers, basin)
  Lake { basin, layers }
}

fn fill(basin: Basin, bands: [Band]) -> List<Parcel> fails Refusal {
  var layers = List<Parcel>(), bottom_mm = 0
  for i, band in bands {
    Input.band_top_mm.check_between(band.top_mm, bottom_mm + 1, basin.crest_mm, i)
    band.quality.check(i)
    litres = basin.litres_below(band.top_mm) - basin.litres_below(bottom_mm)
    if litres > 0 { layers.push(Parcel(litres, band.quality)) }
    bottom_mm = band.top_mm
  }

  layers
}

pub fn Lake.litres(self) -> Int { stack.total_litres(@layers) }
pub fn Lake.silt_mg(self) -> Int { stack.total_silt(@layers) }
pub fn Lake.surface_mm(self) -> Int { @basin.height_of(@litres()) }
