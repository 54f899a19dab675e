// Lets silt settle.

import ./stack { Slab, litres_in, silt_in }
import ./water { Parcel, share_of }

// Lets silt fall this many metres, and returns the milligrams that reached the bed.
pub fn settle(edit layers: List<Parcel>, slabs: [Slab], fall_m: F64) -> Int {
  claim litres_in(layers) == litres_in(old layers)
  claim silt_in(layers) + result == silt_in(old layers)

  // Going from the floor up, silt moves by at most one layer in a call.
  var on_bed = 0
  for i in 0..layers.size {
    // The basin narrows, so some of what falls lands on its sides and not in the layer beneath.
    slab = slabs[i]
    fallen = layers[i].drop_silt(fall_m * slab.top_m2 / layers[i].m3())
    passing = if i == 0 { 0 } else { share_of(fallen, slab.bottom_m2 / slab.top_m2) }
    on_bed += fallen - passing
    if i > 0 { on_bed += layers[i - 1].absorb(passing) }
  }

  on_bed
}
