// The stack of layers, which is a list of parcels from the floor up. Nothing here adds or removes
// any water or silt.

import ./room { Room }
import ./water { Parcel, merge }

// Layers are merged and split to keep them about this thick.
pub const min_thickness_mm = 250
pub const max_thickness_mm = 1000

pub spec fn litres_in(layers: [Parcel]) -> Int { layers.sum(layer => layer.litres) }
pub spec fn silt_in(layers: [Parcel]) -> Int { layers.sum(layer => layer.silt_mg) }

pub spec fn hold_the_same(a: [Parcel], b: [Parcel]) -> Bool {
  litres_in(a) == litres_in(b) and silt_in(a) == silt_in(b)
}

// No layer lies above a lighter one.
pub spec fn is_stable(layers: [Parcel]) -> Bool {
  every upper in 0..layers.size {
    every lower in 0..upper { layers[upper].density() <= layers[lower].density() }
  }
}

pub fn total_litres(layers: [Parcel]) -> Int {
  claim result == litres_in(layers)

  layers.sum(layer => layer.litres)
}

pub fn total_silt(layers: [Parcel]) -> Int {
  claim result == silt_in(layers)

  layers.sum(layer => layer.silt_mg)
}

// Each layer starts where the one beneath it ends.
pub proof fn litres_add_up(layers: [Parcel]) {
  claim every upper in 0..=layers.size {
    every lower in 0..upper {
      litres_in(layers[..lower]) + layers[lower].litres <= litres_in(layers[..upper])
    }
  }
}

// Finds the point that has this many litres beneath it. Returns the position of the layer that
// it's in, and how many of those litres are that layer's.
pub fn locate(layers: [Parcel], litres: Int) -> (Size, Int) {
  claim result.0 < layers.size and litres_in(layers[..result.0]) + result.1 == litres
  claim if litres >= 0 { 0 <= result.1 < layers[result.0].litres }

  var litres_left = litres
  for at, layer in layers {
    if litres_left < layer.litres { return (at, litres_left) }
    litres_left -= layer.litres
  }

  panic("the stack has no more than {litres} litres")
}

// The part of the basin that one layer fills.
pub data Slab {
  bottom_mm: Int,
  top_mm: Int,
  bottom_m2: F64,
  top_m2: F64,
  thickness_m: F64,  // This comes from the volume, so it isn't 0 even if the two heights are equal.
}

pub fn Slab.middle_m(self) -> F64 { F64(@bottom_mm + @top_mm) / 2000.0 }

// Each slab stands on the last, and comes up as far as its layer and those beneath it do.
pub spec fn are_slabs_of(slabs: [Slab], layers: [Parcel], room: Room) -> Bool {
  slabs.size <= layers.size and every i, slab in slabs {
    slab.bottom_mm == (if i == 0 { 0 } else { slabs[i - 1].top_mm })
      and room.comes_up_to(litres_in(layers[..i + 1]), slab.top_mm)
  }
}

// Returns a slab for each layer.
pub fn survey(layers: [Parcel], room: Room) -> List<Slab> {
  claim result.size == layers.size
  claim if 1 <= room.stacked <= room.stored { are_slabs_of(result, layers, room) }

  var slabs = List<Slab>(), litres = 0, bottom_mm = 0
  for i, layer in layers {
    invariant litres == litres_in(layers[..i]) and slabs.size == i
    invariant bottom_mm == if i == 0 { 0 } else { slabs[i - 1].top_mm }

    litres += layer.litres
    top_mm = room.height_of(litres)
    (bottom_m2, top_m2) = (room.area_at(bottom_mm), room.area_at(top_mm))
    thickness_m = layer.m3() / ((bottom_m2 + top_m2) / 2.0)
    slabs.push(Slab { bottom_mm, top_mm, bottom_m2, top_m2, thickness_m })
    bottom_mm = top_mm
  }

  slabs
}

// Returns the position at which this water would float, which is on top of the heavier layers.
pub fn resting_place(layers: [Parcel], water: Parcel) -> Size {
  claim result <= layers.size

  density = water.density()
  layers.find_where(layer => layer.density() <= density) else layers.size
}

// Mixes a layer with the one above it.
pub fn merge_with_next(edit layers: List<Parcel>, at: Int) {
  require 0 <= at < layers.size - 1
  claim hold_the_same(layers, old layers) and layers.size == old layers.size - 1

  upper = layers.remove(at + 1)
  layers[at] = merge(layers[at], upper)
}

// Divides a layer in two, of which the lower has this many litres.
pub fn split_layer(edit layers: List<Parcel>, at: Int, litres: Int) {
  require 0 <= at < layers.size, 1 <= litres < layers[at].litres
  claim hold_the_same(layers, old layers) and layers.size == old layers.size + 1

  (lower, upper) = layers[at].split(litres)
  layers[at] = lower
  layers.insert(at + 1, upper)
}

// Mixes each layer that's heavier than the one beneath it into that one, as sinking water does.
pub fn convect(edit layers: List<Parcel>) {
  claim hold_the_same(layers, old layers)

  var at = 1
  while at < layers.size {
    if layers[at].density() > layers[at - 1].density() {
      merge_with_next(edit layers, at - 1)
      at = max(at - 1, 1)
    } else {
      at += 1
    }
  }
}

// Splits the layers that are too thick, and leaves them all in order of density.
pub fn split_and_sort(edit layers: List<Parcel>, room: Room) {
  claim hold_the_same(layers, old layers)
  claim is_stable(layers)

  // A mixture of waters from either side of 4 °C is heavier than both, and mixes its way down.
  convect(edit layers)
  split_thick_layers(edit layers, room)

  // A split leaves an odd milligram in one part, which can make it the heavier by a hair.
  sort_by_density(edit layers)
}

fn sort_by_density(edit layers: List<Parcel>) {
  claim hold_the_same(layers, old layers)
  claim is_stable(layers)

  layers.sort_with((a, b) => a.density() > b.density())
}

// Merges each layer that's too thin with a neighbor. That can leave them out of order.
pub fn merge_thin_layers(edit layers: List<Parcel>, room: Room) {
  claim hold_the_same(layers, old layers)

  var at = 0, beneath = 0
  while at < layers.size and layers.size > 1 {
    thickness = room.height_of(beneath + layers[at].litres) - room.height_of(beneath)
    if thickness >= min_thickness_mm {
      beneath += layers[at].litres
      at += 1
      continue
    }

    if at > 0 and is_more_like_lower(layers, at) {
      at -= 1
      beneath -= layers[at].litres
    }

    merge_with_next(edit layers, at)
  }
}

// A thin layer joins the neighbor that it's most like, so that a sharp boundary stays sharp.
fn is_more_like_lower(layers: [Parcel], at: Int) -> Bool {
  upper = layers.get(at + 1) else return true
  density = layers[at].density()
  (layers[at - 1].density() - density).abs() <= (upper.density() - density).abs()
}

fn split_thick_layers(edit layers: List<Parcel>, room: Room) {
  claim hold_the_same(layers, old layers)

  var at = 0, beneath = 0
  while at < layers.size {
    bottom = room.height_of(beneath)
    thickness = room.height_of(beneath + layers[at].litres) - bottom
    if thickness > max_thickness_mm {
      pieces = thickness.ceil_div(max_thickness_mm)
      litres = room.litres_below(bottom + thickness / pieces) - beneath

      // At the tip of a very narrow basin, one litre can be thicker than the limit.
      if layers[at].litres > 1 { split_layer(edit layers, at, max(litres, 1)) }
    }

    beneath += layers[at].litres
    at += 1
  }
}
