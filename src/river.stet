// A river's water sinks down the bed until it's no heavier than the lake around it, and then slides
// toward the dam at that depth.

import ./accepted
import ./input { Input, Refusal }
import ./outflow { collect, litres_of, silt_of }
import ./stack { Slab, litres_in, silt_in }
import ./water { Parcel, Quality, merge, whole }

// What one river brings. Give each river the same position in every step's list.
pub data Inflow {
  flow_l_per_s: Int,
  quality: Quality,
  distance_m: Int,  // From where it enters the reservoir to the dam.
  width_m: Int,     // Of the drowned valley that it follows.
}

pub spec fn total_flow(inflows: [Inflow]) -> Int { inflows.sum(inflow => inflow.flow_l_per_s) }

pub spec fn silt_brought(inflows: [Inflow], seconds: Int) -> Int {
  inflows.sum(inflow => inflow.flow_l_per_s * seconds * inflow.quality.silt_ug_per_l / 1000)
}

pub fn check(inflows: [Inflow]) fails Refusal {
  claim succeeds == accepted.are_inflows(inflows)
  claim if fails refusal { accepted.is_fault_in_inflows(refusal, inflows) }

  var total = 0
  for i, inflow in inflows {
    Input.inflow_l_per_s.check(inflow.flow_l_per_s, i)
    inflow.quality.check(i)
    Input.river_distance_m.check(inflow.distance_m, i)
    Input.river_width_m.check(inflow.width_m, i)
    total += inflow.flow_l_per_s
    Input.total_inflow_l_per_s.check(total, i)
  }
}

// A sinking current grows by this share for each metre that it descends.
const entrainment_per_m = 0.02

// Sinks river water through the layers, and returns what it drags along from them.
pub fn plunge(edit layers: List<Parcel>, slabs: [Slab], river_water: Parcel) -> Parcel? {
  claim litres_in(layers) + litres_of(result) == litres_in(old layers)
  claim silt_in(layers) + silt_of(result) == silt_in(old layers)

  var current = river_water, dragged: Parcel? = none
  for i in reverse 0..layers.size {
    if current.density() <= layers[i].density() { break }

    // Even a flood that's larger than the lake leaves some of each layer.
    wanted = F64(current.litres) * entrainment_per_m * slabs[i].thickness_m
    litres = min(whole(wanted), layers[i].litres / 2)
    if litres == 0 { continue }

    (part, rest) = layers[i].split(litres)
    layers[i] = rest
    current = merge(current, part)
    collect(edit dragged, part)
  }

  dragged
}
