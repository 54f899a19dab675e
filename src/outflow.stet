// Takes water out of the stack.

import ./input { Input, Refusal }
import ./stack { litres_in, silt_in }
import ./water { Parcel, Quality, merge }

// The flow that the operator has set for the gate at this height.
pub data Release { height_mm: Int, flow_l_per_s: Int }

pub fn Release.check(self, index: Int) fails Refusal {
  Input.gate_height_mm.check(@height_mm, index)
  Input.release_flow_l_per_s.check(@flow_l_per_s, index)
}

// What came through one gate in a step. It's less than was set if the surface fell to the gate, and
// has no quality if nothing came.
pub data Delivery { litres: Int, silt_mg: Int, quality: Quality? }

pub fn delivery_of(drawn: Parcel?) -> Delivery {
  parcel = drawn else return Delivery { litres: 0, silt_mg: 0, quality: none }
  Delivery { litres: parcel.litres, silt_mg: parcel.silt_mg, quality: parcel.quality() }
}

pub fn litres_of(drawn: Parcel?) -> Int { drawn?.litres else 0 }
pub fn silt_of(drawn: Parcel?) -> Int { drawn?.silt_mg else 0 }

// Pours a parcel into what has been drawn so far.
pub fn collect(edit drawn: Parcel?, parcel: Parcel) {
  claim litres_of(drawn) == litres_of(old drawn) + parcel.litres
  claim silt_of(drawn) == silt_of(old drawn) + parcel.silt_mg

  drawn = if drawn is some(earlier) { merge(earlier, parcel) } else { parcel }
}

// Draws from the layer at a position, and then from each one that falls into its place. It stops
// early only if the stack runs out.
pub fn draw(edit layers: List<Parcel>, at: Size, litres: Int) -> Parcel? {
  claim litres_in(layers) + litres_of(result) == litres_in(old layers)
  claim silt_in(layers) + silt_of(result) == silt_in(old layers)

  var drawn: Parcel? = none
  while litres_of(drawn) < litres and not layers.is_empty() {
    source = min(at, layers.size - 1)
    wanted = litres - litres_of(drawn)
    if wanted < layers[source].litres {
      (part, rest) = layers[source].split(wanted)
      layers[source] = rest
      collect(edit drawn, part)
    } else {
      collect(edit drawn, layers.remove(source))
    }
  }

  drawn
}

pub fn draw_from_top(edit layers: List<Parcel>, litres: Int) -> Parcel? {
  draw(edit layers, layers.size, litres)
}
