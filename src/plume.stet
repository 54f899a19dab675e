// River water on its way to the dam. No gate can reach it until it arrives and joins the stack.

import ./outflow { collect, litres_drawn, litres_of, silt_drawn, silt_of }
import ./river { Inflow }
import ./stack { litres_in, silt_in }
import ./water { Parcel, gravity, merge, toward, water_kg_per_m3 }

pub data Plume {
  river: Size,       // The position of its inflow.
  own: Parcel,       // What the river brought.
  dragged: Parcel?,  // The lake water that it took along as it sank.
  thickness_m: F64,
  seconds_left: F64,
  age_seconds: Int = 0,
}

pub fn Plume.litres(self) -> Int { @own.litres + litres_of(@dragged) }
pub spec fn Plume.silt_mg(self) -> Int { @own.silt_mg + silt_of(@dragged) }

// Returns its water as it would reach the dam.
pub fn Plume.water(self) -> Parcel { diluted(@own, @dragged) }

fn diluted(own: Parcel, dragged: Parcel?) -> Parcel {
  if dragged is some(lake_water) { merge(own, lake_water) } else { own }
}

pub spec fn litres_in_plumes(plumes: [Plume]) -> Int { plumes.sum(plume => plume.litres()) }
pub spec fn silt_in_plumes(plumes: [Plume]) -> Int { plumes.sum(plume => plume.silt_mg()) }
pub spec fn own_litres_in(plumes: [Plume]) -> Int { plumes.sum(plume => plume.own.litres) }

pub fn total_litres(plumes: [Plume]) -> Int {
  claim result == litres_in_plumes(plumes)

  plumes.sum(plume => plume.litres())
}

pub fn total_silt(plumes: [Plume]) -> Int {
  claim result == silt_in_plumes(plumes)

  plumes.sum(plume => plume.own.silt_mg + silt_of(plume.dragged))
}

const froude_number = 0.75

// The lake's own currents carry along water that has no weight to drive it.
const drift_m_per_s = 0.02

// Makes a plume of what a river brought in these seconds, after it has plunged. It's driven by how
// much the river's density, in kg/m³, differs from that of the lake's surface.
pub fn Plume.new(
  river: Size,
  inflow: Inflow,
  own: Parcel,
  dragged: Parcel?,
  seconds: Int,
  contrast: F64,
) -> Plume {
  claim identical((result.own, result.dragged), (own, dragged))

  width_m = F64(inflow.width_m)
  buoyancy_flux =
    gravity * contrast.abs() / water_kg_per_m3 * F64(inflow.flow_l_per_s) / 1000.0 / width_m
  speed = max(froude_number * buoyancy_flux.cbrt(), drift_m_per_s)
  Plume {
    river,
    own,
    dragged,
    thickness_m: diluted(own, dragged).m3() / (width_m * speed * F64(seconds)),
    seconds_left: F64(inflow.distance_m) / speed,
  }
}

// A river's water is gathered into one plume for this long, so that short steps don't make
// millions.
const gathering_seconds = 3600

pub fn launch(edit plumes: List<Plume>, plume: Plume) {
  claim litres_in_plumes(plumes) == litres_in_plumes(old plumes) + plume.litres()
  claim silt_in_plumes(plumes) == silt_in_plumes(old plumes) + plume.silt_mg()
  claim own_litres_in(plumes) == own_litres_in(old plumes) + plume.own.litres

  at = plumes.find_last_where(
    other => other.river == plume.river and other.age_seconds < gathering_seconds
  ) else {
    plumes.push(plume)
    return
  }

  earlier = plumes[at]
  share = F64(plume.litres()) / F64(earlier.litres() + plume.litres())
  var dragged = earlier.dragged
  if plume.dragged is some(more) { collect(edit dragged, more) }
  plumes[at] = Plume {
    ..earlier,
    own: merge(earlier.own, plume.own),
    dragged,
    thickness_m: toward(earlier.thickness_m, plume.thickness_m, share),
    seconds_left: toward(earlier.seconds_left, plume.seconds_left, share),
  }
}

// Moves the plumes on while their silt falls this far, and returns the milligrams that they drop.
// One that reaches the dam sooner only drops silt until then.
pub fn travel(edit plumes: List<Plume>, seconds: Int, fall_m: F64) -> Int {
  claim litres_in_plumes(plumes) == litres_in_plumes(old plumes)
  claim own_litres_in(plumes) == own_litres_in(old plumes)
  claim silt_in_plumes(plumes) + result == silt_in_plumes(old plumes)

  var dropped = 0
  for i in 0..plumes.size {
    edit plume = plumes[i]
    share_on_way = min(plume.seconds_left / F64(seconds), 1.0)
    thicknesses = fall_m * share_on_way / plume.thickness_m
    dropped += plume.own.drop_silt(thicknesses)
    if edit plume.dragged is some(lake_water) { dropped += lake_water.drop_silt(thicknesses) }
    plume.age_seconds += seconds
    plume.seconds_left -= F64(seconds)
  }

  dropped
}

// Nothing that's due is held back. No other river water is hurried, if there's room upstream for it
// and for all that the rivers brought after it.
pub spec fn are_left_to_travel(plumes: [Plume], before: [Plume], room_litres: Int) -> Bool {
  plumes.all(plume => plume.seconds_left > 0.0) and every i, plume in before {
    if plume.seconds_left > 0.0 and own_litres_in(before[i..]) <= room_litres {
      plumes.any(each => is_still_coming(each, plume))
    }
  }
}

spec fn is_still_coming(plume: Plume, was: Plume) -> Bool {
  identical((plume.river, plume.own, plume.seconds_left), (was.river, was.own, was.seconds_left))
}

// Removes and returns all the water that's to join the layers, so that no more than `room_litres`
// stays on its way. It's in the order of its plumes, which decides how equally dense waters stack.
pub fn unload(edit plumes: List<Plume>, room_litres: Int) -> List<Parcel> {
  claim litres_in_plumes(plumes) + litres_in(result) == litres_in_plumes(old plumes)
  claim silt_in_plumes(plumes) + silt_in(result) == silt_in_plumes(old plumes)
  claim if (old plumes).is_empty() { plumes.is_empty() and result.is_empty() }
  claim litres_in_plumes(plumes) <= max(room_litres, 0)
  claim are_left_to_travel(plumes, old plumes, room_litres)

  // Each release asks, and there's usually nothing to do.
  if plumes.all(plume => plume.is_on_its_way()) and total_litres(plumes) <= room_litres {
    return []
  }

  spare_litres = hurry_the_oldest(edit plumes, room_litres)
  given_back = give_back_lake_water(edit plumes, spare_litres)
  joining = water_to_join(plumes, given_back)
  plumes.retain(plume => plume.is_on_its_way())
  joining
}

// Returns what each plume has given back, and all the water of each one that's at the dam.
fn water_to_join(plumes: [Plume], given_back: [Parcel?]) -> List<Parcel> {
  proved require given_back.size == plumes.size
  claim litres_in(result) == litres_drawn(given_back) + litres_at_dam(plumes)
  claim silt_in(result) == silt_drawn(given_back) + silt_at_dam(plumes)

  var joining = List<Parcel>()
  for i, plume in plumes {
    invariant litres_in(joining) == litres_drawn(given_back[..i]) + litres_at_dam(plumes[..i])
    invariant silt_in(joining) == silt_drawn(given_back[..i]) + silt_at_dam(plumes[..i])

    if given_back[i] is some(lake_water) { joining.push(lake_water) }
    if not plume.is_on_its_way() { joining.push(plume.water()) }
  }

  joining
}

fn Plume.is_on_its_way(self) -> Bool { @seconds_left > 0.0 }

fn Plume.own_litres_on_way(self) -> Int {
  if @is_on_its_way() { @own.litres } else { 0 }
}

spec fn litres_at_dam(plumes: [Plume]) -> Int {
  plumes.sum(plume => if plume.is_on_its_way() { 0 } else { plume.litres() })
}

spec fn silt_at_dam(plumes: [Plume]) -> Int {
  plumes.sum(plume => if plume.is_on_its_way() { 0 } else { plume.silt_mg() })
}

spec fn own_on_way(plumes: [Plume]) -> Int { plumes.sum(plume => plume.own_litres_on_way()) }

spec fn dragged_on_way(plumes: [Plume]) -> Int {
  plumes.sum(plume => if plume.is_on_its_way() { litres_of(plume.dragged) } else { 0 })
}

// While the rivers' own water is more than there's room for, the newer pushes the oldest to the
// dam. Returns the litres of room that it leaves over.
fn hurry_the_oldest(edit plumes: List<Plume>, room_litres: Int) -> Size {
  claim plumes.size == (old plumes).size
  claim litres_in_plumes(plumes) == litres_in_plumes(old plumes)
  claim silt_in_plumes(plumes) == silt_in_plumes(old plumes)
  claim own_on_way(plumes) + result == max(room_litres, 0)
  claim every i, was in old plumes {
    if own_litres_in((old plumes)[i..]) <= room_litres { identical(plumes[i], was) }
  }

  var own_litres = plumes.sum(plume => plume.own_litres_on_way())
  for i in 0..plumes.size {
    invariant own_litres == own_on_way(plumes) == own_on_way((old plumes)[i..])

    if own_litres <= room_litres { break }

    own_litres -= plumes[i].own_litres_on_way()
    plumes[i].seconds_left = 0.0
  }

  max(room_litres, 0) - own_litres
}

// The plumes that are on their way keep at most this much lake water in all, and the oldest have
// first call on it. Returns what each plume gives back.
fn give_back_lake_water(edit plumes: List<Plume>, most_litres: Size) -> List<Parcel?> {
  claim result.size == plumes.size == (old plumes).size
  claim litres_in_plumes(plumes) + litres_drawn(result) == litres_in_plumes(old plumes)
  claim silt_in_plumes(plumes) + silt_drawn(result) == silt_in_plumes(old plumes)
  claim own_on_way(plumes) == own_on_way(old plumes) and dragged_on_way(plumes) <= most_litres
  claim every i, was in old plumes { is_still_coming(plumes[i], was) }

  var given_back = List<Parcel?>.filled(plumes.size, none), spare_litres = most_litres
  for i in 0..plumes.size {
    invariant dragged_on_way(plumes[..i]) + spare_litres == most_litres

    if not plumes[i].is_on_its_way() { continue }

    given_back[i] = plumes[i].give_back(keeping: spare_litres)
    spare_litres -= litres_of(plumes[i].dragged)
  }

  given_back
}

// Removes and returns the lake water that it has beyond this many litres.
fn Plume.give_back(edit self, keeping: Size) -> Parcel? {
  claim is_still_coming(self, old self) and litres_of(@dragged) <= keeping
  claim @litres() + litres_of(result) == (old self).litres()
  claim @silt_mg() + silt_of(result) == (old self).silt_mg()

  dragged = try @dragged
  if dragged.litres <= keeping { return none }

  @thickness_m *= F64(@own.litres + keeping) / F64(@litres())
  if keeping == 0 { return @dragged.take() }

  (kept, rest) = dragged.split(keeping)
  @dragged = kept
  rest
}
