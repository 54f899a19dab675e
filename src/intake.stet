// Keeps the mud that a gate draws in sight. The profile shows the water at a gate between steps,
// but within one a river can slide mud in, or lift it there, for the gate to draw off unseen.

import ./outflow { Release, litres_drawn, litres_of, silt_drawn }
import ./room { Room }
import ./stack { hold_the_same, litres_in, silt_in }
import ./water { Parcel, merge }

// Returns the µg/L of silt that each gate shows, or none if it's dry or shut.
pub fn silt_at_gates(layers: [Parcel], room: Room, releases: [Release]) -> List<Int?> {
  releases.map(release => {
    if release.flow_l_per_s == 0 { return none }
    shown_silt(layers[(try locate(layers, room, release)).0])
  })
}

// A gate that draws water down is left where that meets the water beneath, and river water on its
// way then lifts a film of the lower over it. If that hides mud, the film joins the layer above.
pub fn sweep_films(edit layers: List<Parcel>, room: Room, releases: [Release], drawn: [Parcel?]) {
  claim hold_the_same(layers, old layers)

  for i, release in releases {
    water = drawn[i] else continue
    (at, beneath) = locate(layers, room, release) else continue
    is_film = at < layers.size - 1 and beneath > 0 and layers[at].litres - beneath <= water.litres
    if is_film and is_muddier(water, shown_silt(layers[at])) {
      stack.split_layer(edit layers, at, beneath)
      stack.merge_with_next(edit layers, at + 1)
    }
  }
}

// Water that's muddier than its gate showed, and than it shows now, mixes with the layer there on
// its way out, so that the gate shows what it delivered. Returns the milligrams that stay behind.
pub fn mix_unseen_mud(
  edit layers: List<Parcel>,
  room: Room,
  releases: [Release],
  shown_before: [Int?],
  edit drawn: [Parcel?],
) -> Int {
  claim litres_in(layers) == litres_in(old layers) and have_same_litres(drawn, old drawn)
  claim silt_in(layers) == silt_in(old layers) + result
  claim silt_drawn(drawn) == silt_drawn(old drawn) - result

  var left_mg = 0
  loop {
    invariant silt_in(layers) == silt_in(old layers) + left_mg

    for i, release in releases {
      invariant silt_in(layers) == silt_in(old layers) + left_mg

      water = drawn[i] else continue
      (at, _) = locate(layers, room, release) else continue
      if not is_muddier(water, max(shown_before[i] else 0, shown_silt(layers[at]))) { continue }

      (leaving, staying) = merge(layers[at], water).split(water.litres)
      left_mg += water.silt_mg - leaving.silt_mg
      layers[at] = staying
      drawn[i] = leaving
    }

    // A layer that has become too heavy mixes its way down, which could hide the mud again.
    count = layers.size
    stack.convect(edit layers)
    if layers.size == count { return left_mg }
  }
}

spec fn have_same_litres(a: [Parcel?], b: [Parcel?]) -> Bool {
  a.size == b.size
    and litres_drawn(a) == litres_drawn(b)
    and every i in 0..a.size { litres_of(a[i]) == litres_of(b[i]) }
}

// Neighboring layers nearly always differ by a trace, so the first thousandth doesn't count.
fn is_muddier(water: Parcel, than_ug_per_l: Int) -> Bool {
  shown_silt(water) > than_ug_per_l + than_ug_per_l / 1000
}

fn shown_silt(water: Parcel) -> Int { water.quality().silt_ug_per_l }

// Returns the position of the layer at a gate, and how many of its litres are beneath the gate, or
// none if the gate is dry.
fn locate(layers: [Parcel], room: Room, gate: Release) -> (Size, Int)? {
  if gate.height_mm >= room.basin.height_of(room.stored) { return none }
  stack.locate(layers, room.litres_below(gate.height_mm))
}
