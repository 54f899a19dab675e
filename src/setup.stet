// What a new reservoir is made from, and how its bands become layers.

import ./accepted
import ./basin { Basin, Contour, volume_below, volume_grows }
import ./input { Input, Refusal }
import ./stack { litres_in, silt_in }
import ./water { Parcel, Quality, seconds_per_day }

// Water of one quality, from the top of the band before it, or the floor, up to this height.
pub data Band { top_mm: Int, quality: Quality }

// The silt in these bands, each of which is rounded down to a milligram.
pub spec fn silt_in_bands(contours: [Contour], bands: [Band]) -> Int {
  band = bands.last() else return 0
  beneath = bands[..bands.size - 1]
  litres = volume_below(contours, band.top_mm) - volume_below(contours, accepted.top_of(beneath))
  silt_in_bands(contours, beneath) + litres * band.quality.silt_ug_per_l / 1000
}

// How a reservoir's silt and bed behave.
pub data Sediment {
  settling_mm_per_day: Int,       // About 100 for clay, and 1,000 for fine silt.
  bed_oxygen_mg_per_m2_day: Int,  // What the bed uses at 20 °C, which is often 500 to 2,000.
}

pub fn Sediment.fall_m(self, seconds: F64) -> F64 {
  F64(@settling_mm_per_day) / 1000.0 * seconds / seconds_per_day
}

// How a reservoir starts.
pub data Setup {
  // The basin's shape, from its deepest point, at height 0, up to the spillway's crest.
  contours: [Contour],

  // The water, from the floor up to the surface. With no bands, the basin is dry.
  bands: [Band],

  sediment: Sediment,
}

// A run of very thin bands becomes one layer here, which is far quicker than merging them later.
pub fn fill(basin: Basin, bands: [Band]) -> List<Parcel> fails Refusal {
  claim succeeds == accepted.are_bands(bands, basin.crest_mm)
  claim if fails refusal { accepted.is_fault_in_bands(refusal, bands) }
  claim if succeeds {
    litres_in(result) == volume_below(basin.contours, accepted.top_of(bands))
  }

  claim if succeeds { silt_in(result) == silt_in_bands(basin.contours, bands) }

  var layers = List<Parcel>(), band_bottom_mm = 0, layer_bottom_mm = 0
  for i, band in bands {
    invariant band_bottom_mm == accepted.top_of(bands[..i])
    invariant litres_in(layers) == volume_below(basin.contours, band_bottom_mm)
    invariant silt_in(layers) == silt_in_bands(basin.contours, bands[..i])

    Input.band_top_mm.check_between(band.top_mm, band_bottom_mm + 1, basin.crest_mm, i)
    band.quality.check(i)
    litres = basin.litres_below(band.top_mm) - basin.litres_below(band_bottom_mm)
    proof volume_grows(basin.contours, band_bottom_mm, band.top_mm)
    if litres > 0 {
      layers.push(Parcel(litres, band.quality))
      if layers.size > 1 and band.top_mm - layer_bottom_mm <= stack.min_thickness_mm {
        stack.merge_with_next(edit layers, layers.size - 2)
      } else {
        layer_bottom_mm = band_bottom_mm
      }
    }

    band_bottom_mm = band.top_mm
  }

  layers
}
