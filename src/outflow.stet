// Takes water out of the stack.

import ./input { Input, Refusal }
import ./stack { litres_add_up, litres_in, silt_in }
import ./water { Parcel, Quality, is_concentration, merge }

// The flow that the operator has set for the gate at this height.
pub data Release { height_mm: Int, flow_l_per_s: Int }

pub fn Release.check(self, index: Int) fails Refusal {
  Input.gate_height_mm.check(@height_mm, index)
  Input.release_flow_l_per_s.check(@flow_l_per_s, index)
}

// What came through one gate in a step. It's less than was set if the surface fell to the gate, and
// has no quality if nothing came.
pub data Delivery { litres: Int, silt_mg: Int, quality: Quality? }

pub fn delivery_of(drawn: Parcel?) -> Delivery {
  claim result.litres == litres_of(drawn) and result.silt_mg == silt_of(drawn)
  claim (result.quality is none) == (result.litres == 0)
  claim if result.quality is some(quality) {
    is_concentration(quality.silt_ug_per_l, result.silt_mg, result.litres)
  }

  parcel = drawn else return Delivery { litres: 0, silt_mg: 0, quality: none }
  Delivery { litres: parcel.litres, silt_mg: parcel.silt_mg, quality: parcel.quality() }
}

pub fn litres_of(drawn: Parcel?) -> Int { drawn?.litres else 0 }
pub fn silt_of(drawn: Parcel?) -> Int { drawn?.silt_mg else 0 }

pub spec fn litres_drawn(drawn: [Parcel?]) -> Int { drawn.sum(each => litres_of(each)) }
pub spec fn silt_drawn(drawn: [Parcel?]) -> Int { drawn.sum(each => silt_of(each)) }

// Pours a parcel into what has been drawn so far.
pub fn collect(edit drawn: Parcel?, parcel: Parcel) {
  claim litres_of(drawn) == litres_of(old drawn) + parcel.litres
  claim silt_of(drawn) == silt_of(old drawn) + parcel.silt_mg

  drawn = if drawn is some(earlier) { merge(earlier, parcel) } else { parcel }
}

// The lowest `kept` litres are where they were. The layers that lie wholly within them are
// untouched, and one that's partly within them is still there, with at least that part.
pub spec fn keeps_lowest(layers: [Parcel], before: [Parcel], kept: Int) -> Bool {
  every i, was in before {
    within = kept - litres_in(before[..i])
    if within >= was.litres {
      i < layers.size and identical(layers[i], was)
    } else if within > 0 {
      i < layers.size
        and within <= layers[i].litres <= was.litres
        and identical((layers[i].celsius, layers[i].oxygen), (was.celsius, was.oxygen))
    } else {
      true
    }
  }
}

// Draws the water that lies on top of the stack's lowest `kept` litres, and then what comes down to
// take its place.
pub fn draw_above(edit layers: List<Parcel>, kept: Size, litres: Size) -> Parcel? {
  proved require kept + litres <= litres_in(layers)
  claim litres_of(result) == litres and keeps_lowest(layers, old layers, kept)
  claim litres_in(layers) + litres_of(result) == litres_in(old layers)
  claim silt_in(layers) + silt_of(result) == silt_in(old layers)

  if litres == 0 { return none }

  (at, staying) = stack.locate(layers, kept)
  proof litres_add_up(layers)
  if staying == 0 { return draw(edit layers, at, litres) }

  (part, rest) = layers[at].split(min(litres, layers[at].litres - staying))
  layers[at] = rest
  var drawn = draw(edit layers, at + 1, litres - part.litres)
  collect(edit drawn, part)
  drawn
}

// Draws from the layer at a position, and then from each one that falls into its place. When there
// are no more of those, it goes on downward. It stops early only if the stack runs out.
fn draw(edit layers: List<Parcel>, at: Size, litres: Int) -> Parcel? {
  claim litres_of(result) == max(min(litres, litres_in(old layers)), 0)
  claim litres_in(layers) + litres_of(result) == litres_in(old layers)
  claim silt_in(layers) + silt_of(result) == silt_in(old layers)

  spec is_enough_above = at <= (old layers).size and litres <= litres_in((old layers)[at..])
  claim if is_enough_above {
    at <= layers.size and identical(layers[..at], (old layers)[..at])
  }

  var drawn: Parcel? = none
  while litres_of(drawn) < litres and not layers.is_empty() {
    invariant litres_in(layers) + litres_of(drawn) == litres_in(old layers)
    invariant if is_enough_above {
      at <= layers.size and identical(layers[..at], (old layers)[..at])
    }

    source = min(at, layers.size - 1)
    wanted = litres - litres_of(drawn)
    if wanted < layers[source].litres {
      (part, rest) = layers[source].split(wanted)
      layers[source] = rest
      collect(edit drawn, part)
    } else {
      collect(edit drawn, layers.remove(source))
    }
  }

  drawn
}

pub fn draw_from_top(edit layers: List<Parcel>, litres: Int) -> Parcel? {
  draw(edit layers, layers.size, litres)
}
