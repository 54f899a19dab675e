// River water on its way to the dam. No gate can reach it until it arrives and joins the stack.

import ./outflow { collect, litres_of, silt_of }
import ./river { Inflow }
import ./stack { litres_in, silt_in }
import ./water { Parcel, gravity, merge, toward, water_kg_per_m3 }

pub data Plume {
  river: Size,       // The position of its inflow.
  own: Parcel,       // What the river brought.
  dragged: Parcel?,  // The lake water that it took along as it sank.
  thickness_m: F64,
  seconds_left: F64,
  age_seconds: Int = 0,
}

pub fn Plume.litres(self) -> Int { @own.litres + litres_of(@dragged) }
pub spec fn Plume.silt_mg(self) -> Int { @own.silt_mg + silt_of(@dragged) }

// Returns its water as it would reach the dam.
pub fn Plume.water(self) -> Parcel { blend(@own, @dragged) }

fn blend(own: Parcel, dragged: Parcel?) -> Parcel {
  if dragged is some(lake_water) { merge(own, lake_water) } else { own }
}

pub spec fn litres_in_plumes(plumes: [Plume]) -> Int { plumes.sum(plume => plume.litres()) }
pub spec fn silt_in_plumes(plumes: [Plume]) -> Int { plumes.sum(plume => plume.silt_mg()) }
pub spec fn own_litres_in(plumes: [Plume]) -> Int { plumes.sum(plume => plume.own.litres) }

pub fn total_litres(plumes: [Plume]) -> Int {
  claim result == litres_in_plumes(plumes)

  plumes.sum(plume => plume.litres())
}

pub fn total_silt(plumes: [Plume]) -> Int {
  claim result == silt_in_plumes(plumes)

  plumes.sum(plume => plume.own.silt_mg + silt_of(plume.dragged))
}

const froude_number = 0.75

// The lake's own currents carry along water that has no weight to drive it.
const drift_m_per_s = 0.02

// Makes a plume of what a river brought in these seconds, after it has plunged. It's driven by how
// much the river's density, in kg/m³, differs from that of the lake's surface.
pub fn Plume.new(
  river: Size,
  inflow: Inflow,
  own: Parcel,
  seconds: Int,
  contrast: F64,
  dragged: Parcel? = none,
) -> Plume {
  claim identical((result.own, result.dragged), (own, dragged))

  width_m = F64(inflow.width_m)
  buoyancy_flux =
    gravity * contrast.abs() / water_kg_per_m3 * F64(inflow.flow_l_per_s) / 1000.0 / width_m
  speed = max(froude_number * buoyancy_flux.cbrt(), drift_m_per_s)
  Plume {
    river,
    own,
    dragged,
    thickness_m: blend(own, dragged).m3() / (width_m * speed * F64(seconds)),
    seconds_left: F64(inflow.distance_m) / speed,
  }
}

// A river's water is gathered into one plume for this long, so that short steps don't make
// millions.
const gathering_seconds = 3600

pub fn launch(edit plumes: List<Plume>, plume: Plume) {
  claim litres_in_plumes(plumes) == litres_in_plumes(old plumes) + plume.litres()
  claim silt_in_plumes(plumes) == silt_in_plumes(old plumes) + plume.silt_mg()
  claim own_litres_in(plumes) == own_litres_in(old plumes) + plume.own.litres

  at = plumes.find_last_where(
    other => other.river == plume.river and other.age_seconds < gathering_seconds
  ) else {
    plumes.push(plume)
    return
  }

  earlier = plumes[at]
  share = F64(plume.litres()) / F64(earlier.litres() + plume.litres())
  var dragged = earlier.dragged
  if plume.dragged is some(more) { collect(edit dragged, more) }
  plumes[at] = Plume {
    ..earlier,
    own: merge(earlier.own, plume.own),
    dragged,
    thickness_m: toward(earlier.thickness_m, plume.thickness_m, share),
    seconds_left: toward(earlier.seconds_left, plume.seconds_left, share),
  }
}

// Moves the plumes on while their silt falls this far, and returns the milligrams that they drop.
// One that reaches the dam sooner only drops silt until then.
pub fn travel(edit plumes: List<Plume>, seconds: Int, fall_m: F64) -> Int {
  claim litres_in_plumes(plumes) == litres_in_plumes(old plumes)
  claim own_litres_in(plumes) == own_litres_in(old plumes)
  claim silt_in_plumes(plumes) + result == silt_in_plumes(old plumes)

  var dropped = 0
  for i in 0..plumes.size {
    edit plume = plumes[i]
    share_on_way = min(plume.seconds_left / F64(seconds), 1.0)
    thicknesses = fall_m * share_on_way / plume.thickness_m
    dropped += plume.own.drop_silt(thicknesses)
    if edit plume.dragged is some(lake_water) { dropped += lake_water.drop_silt(thicknesses) }
    plume.age_seconds += seconds
    plume.seconds_left -= F64(seconds)
  }

  dropped
}

// Nothing that's due is held back. No other river water is hurried, if there's room upstream for it
// and for all that the rivers brought after it.
pub spec fn are_left_to_travel(plumes: [Plume], before: [Plume], room_litres: Int) -> Bool {
  plumes.all(plume => plume.seconds_left > 0.0) and every i, plume in before {
    if plume.seconds_left > 0.0 and own_litres_in(before[i..]) <= room_litres {
      plumes.any(each => is_still_coming(each, plume))
    }
  }
}

spec fn is_still_coming(plume: Plume, was: Plume) -> Bool {
  identical((plume.river, plume.own, plume.seconds_left), (was.river, was.own, was.seconds_left))
}

// Removes and returns the water that has reached the dam. If the rest of the rivers' own is more
// than there's room for upstream, the newer pushes the oldest there early. Lake water only gets the
// room that's left over, so the newest plumes give theirs back.
pub fn arrive(edit plumes: List<Plume>, room_litres: Int) -> List<Parcel> {
  claim litres_in_plumes(plumes) + litres_in(result) == litres_in_plumes(old plumes)
  claim silt_in_plumes(plumes) + silt_in(result) == silt_in_plumes(old plumes)
  claim if (old plumes).is_empty() { plumes.is_empty() and result.is_empty() }
  claim litres_in_plumes(plumes) <= max(room_litres, 0)
  claim are_left_to_travel(plumes, old plumes, room_litres)

  // Each release asks, and there's usually nothing to do.
  if plumes.all(plume => plume.seconds_left > 0.0) and total_litres(plumes) <= room_litres {
    return []
  }

  var arrived = List<Parcel>(), traveling = List<Plume>()

  // This has the rivers' own water, and the lake water of the plumes that are going on.
  var upstream = plumes.sum(plume => plume.own_litres_upstream())
  for at, plume in plumes {
    invariant litres_in_plumes(traveling) + litres_in(arrived) == litres_in_plumes(plumes[..at])
    invariant silt_in_plumes(traveling) + silt_in(arrived) == silt_in_plumes(plumes[..at])
    invariant upstream
      == litres_in_plumes(traveling) + plumes[at..].sum(each => each.own_litres_upstream())
    invariant upstream <= litres_in_plumes(traveling) + own_litres_in(plumes[at..])
    invariant traveling.all(each => each.seconds_left > 0.0)
    invariant traveling.is_empty() or upstream <= room_litres
    invariant every i in 0..at {
      if plumes[i].seconds_left > 0.0 and own_litres_in(plumes[i..]) <= room_litres {
        traveling.any(each => is_still_coming(each, plumes[i]))
      }
    }

    if plume.seconds_left > 0.0 and upstream <= room_litres {
      var going_on = plume
      if going_on.give_back(keeping: room_litres - upstream) is some(lake_water) {
        arrived.push(lake_water)
      }

      upstream += litres_of(going_on.dragged)
      traveling.push(going_on)
    } else {
      arrived.push(plume.water())
      upstream -= plume.own_litres_upstream()
    }
  }

  plumes = traveling
  arrived
}

fn Plume.own_litres_upstream(self) -> Int {
  if @seconds_left > 0.0 { @own.litres } else { 0 }
}

// Removes and returns the lake water that it has beyond this many litres.
fn Plume.give_back(edit self, keeping: Size) -> Parcel? {
  claim is_still_coming(self, old self) and litres_of(@dragged) <= keeping
  claim @litres() + litres_of(result) == (old self).litres()
  claim @silt_mg() + silt_of(result) == (old self).silt_mg()

  dragged = try @dragged
  if dragged.litres <= keeping { return none }

  @thickness_m *= F64(@own.litres + keeping) / F64(@litres())
  if keeping == 0 { return @dragged.take() }

  (kept, rest) = dragged.split(keeping)
  @dragged = kept
  rest
}
