// Keeps the mud that a gate draws in sight. The profile shows the water at a gate between steps,
// but within one a river can slide mud in, or lift it there, for the gate to draw off unseen.

import ./outflow { Release, litres_drawn, litres_of, silt_drawn }
import ./room { Room }
import ./stack { hold_the_same, litres_in, silt_in }
import ./water { Parcel, merge }

// Watches the open gates for up to an hour. Its methods are given what each gate has `released` in
// that time.
pub type MudWatch { gates: List<OpenGate> }

type OpenGate {
  release: Size,  // Its position among the releases.
  height_mm: Int,
  shown_ug_per_l: Int,  // The silt that it showed as the watch began, or 0 if it was dry.
}

pub fn MudWatch.new(layers: [Parcel], room: Room, releases: [Release]) -> MudWatch {
  var gates = List<OpenGate>()
  gates.reserve(releases.size)
  for i, release in releases {
    if release.flow_l_per_s == 0 { continue }

    place = locate(layers, room, release.height_mm)
    shown_ug_per_l = if place is some((at, _)) { shown_silt(layers[at]) } else { 0 }
    gates.push(OpenGate { release: i, height_mm: release.height_mm, shown_ug_per_l })
  }

  MudWatch { gates }
}

// After this, its other methods change nothing.
pub fn MudWatch.call_off(edit self) { @gates.clear() }

// A gate that draws water down is left where that meets the water beneath, and river water on its
// way then lifts a film of the lower over it. If that hides mud, the film joins the layer above.
pub fn MudWatch.sweep_films(self, edit layers: List<Parcel>, room: Room, released: [Parcel?]) {
  claim hold_the_same(layers, old layers)

  for gate in @gates {
    water = released[gate.release] else continue
    (at, beneath) = locate(layers, room, gate.height_mm) else continue
    is_film = at < layers.size - 1 and beneath > 0 and layers[at].litres - beneath <= water.litres
    if is_film and is_muddier(water, shown_silt(layers[at])) {
      stack.split_layer(edit layers, at, beneath)
      stack.merge_with_next(edit layers, at + 1)
    }
  }
}

// Water that's muddier than its gate showed, and than it shows now, mixes with the layer there on
// its way out, so that the gate shows what it delivered.
pub fn MudWatch.mix_unseen_mud(
  self,
  edit layers: List<Parcel>,
  room: Room,
  edit released: [Parcel?],
) {
  claim litres_in(layers) == litres_in(old layers) and have_same_litres(released, old released)
  claim silt_in(layers) + silt_drawn(released) == silt_in(old layers) + silt_drawn(old released)

  if @gates.is_empty() { return }

  loop {
    for gate in @gates {
      water = released[gate.release] else continue
      (at, _) = locate(layers, room, gate.height_mm) else continue
      if not is_muddier(water, max(gate.shown_ug_per_l, shown_silt(layers[at]))) { continue }

      (mixture, staying) = merge(layers[at], water).split(water.litres)
      layers[at] = staying
      released[gate.release] = mixture
    }

    // A layer that has become too heavy mixes its way down, which could hide the mud again.
    count = layers.size
    stack.convect(edit layers)
    if layers.size == count { return }
  }
}

pub spec fn have_same_litres(a: [Parcel?], b: [Parcel?]) -> Bool {
  a.size == b.size
    and litres_drawn(a) == litres_drawn(b)
    and every i in 0..a.size { litres_of(a[i]) == litres_of(b[i]) }
}

// Neighboring layers nearly always differ by a trace, so the first thousandth doesn't count.
fn is_muddier(water: Parcel, than_ug_per_l: Int) -> Bool {
  shown_silt(water) > than_ug_per_l + than_ug_per_l / 1000
}

fn shown_silt(water: Parcel) -> Int { water.quality().silt_ug_per_l }

// Returns the position of the layer at a gate, and how many of its litres are beneath the gate, or
// none if the gate is dry.
fn locate(layers: [Parcel], room: Room, height_mm: Int) -> (Size, Int)? {
  if height_mm >= room.basin.height_of(room.stored) { return none }
  stack.locate(layers, room.litres_below(height_mm))
}
