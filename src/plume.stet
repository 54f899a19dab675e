// River water on its way to the dam. No gate can reach it until it arrives and joins the stack.

import ./river { Inflow }
import ./stack { litres_in, silt_in }
import ./water { Parcel, gravity, merge, toward, water_kg_per_m3 }

pub data Plume {
  river: Size,  // The position of its inflow.
  water: Parcel,
  thickness_m: F64,
  seconds_left: F64,
  age_seconds: Int = 0,
}

pub spec fn litres_in_plumes(plumes: [Plume]) -> Int { plumes.sum(plume => plume.water.litres) }
pub spec fn silt_in_plumes(plumes: [Plume]) -> Int { plumes.sum(plume => plume.water.silt_mg) }

pub fn total_litres(plumes: [Plume]) -> Int {
  claim result == litres_in_plumes(plumes)

  plumes.sum(plume => plume.water.litres)
}

pub fn total_silt(plumes: [Plume]) -> Int {
  claim result == silt_in_plumes(plumes)

  plumes.sum(plume => plume.water.silt_mg)
}

const froude_number = 0.75

// The lake's own currents carry along water that has no weight to drive it.
const drift_m_per_s = 0.02

// Makes a plume of what a river brought in these seconds, after it has plunged. It's driven by how
// much the river's density, in kg/m³, differs from that of the lake's surface.
pub fn Plume.new(river: Size, inflow: Inflow, water: Parcel, seconds: Int, contrast: F64) -> Plume {
  claim identical(result.water, water)

  width_m = F64(inflow.width_m)
  buoyancy_flux =
    gravity * contrast.abs() / water_kg_per_m3 * F64(inflow.flow_l_per_s) / 1000.0 / width_m
  speed = max(froude_number * buoyancy_flux.cbrt(), drift_m_per_s)
  Plume {
    river,
    water,
    thickness_m: water.m3() / (width_m * speed * F64(seconds)),
    seconds_left: F64(inflow.distance_m) / speed,
  }
}

// A river's water is gathered into one plume for this long, so that short steps don't make
// millions.
const gathering_seconds = 3600

pub fn launch(edit plumes: List<Plume>, plume: Plume) {
  claim litres_in_plumes(plumes) == litres_in_plumes(old plumes) + plume.water.litres
  claim silt_in_plumes(plumes) == silt_in_plumes(old plumes) + plume.water.silt_mg

  at = plumes.find_last_where(
    other => other.river == plume.river and other.age_seconds < gathering_seconds
  ) else {
    plumes.push(plume)
    return
  }

  earlier = plumes[at]
  water = merge(earlier.water, plume.water)
  share = plume.water.m3() / water.m3()
  plumes[at] = Plume {
    ..earlier,
    water,
    thickness_m: toward(earlier.thickness_m, plume.thickness_m, share),
    seconds_left: toward(earlier.seconds_left, plume.seconds_left, share),
  }
}

// Moves the plumes on while their silt falls this far, and returns the milligrams that they drop.
// One that reaches the dam sooner only drops silt until then.
pub fn travel(edit plumes: List<Plume>, seconds: Int, fall_m: F64) -> Int {
  claim litres_in_plumes(plumes) == litres_in_plumes(old plumes)
  claim silt_in_plumes(plumes) + result == silt_in_plumes(old plumes)

  var dropped = 0
  for i in 0..plumes.size {
    edit plume = plumes[i]
    share_on_way = min(plume.seconds_left / F64(seconds), 1.0)
    dropped += plume.water.drop_silt(fall_m * share_on_way / plume.thickness_m)
    plume.age_seconds += seconds
    plume.seconds_left -= F64(seconds)
  }

  dropped
}

// Nothing that's due is held back. Nothing else is hurried, if there's room upstream for it and for
// all that set out after it.
pub spec fn are_left_to_travel(plumes: [Plume], before: [Plume], room_litres: Int) -> Bool {
  plumes.all(plume => plume.seconds_left > 0.0) and every i, plume in before {
    if plume.seconds_left > 0.0 and litres_in_plumes(before[i..]) <= room_litres {
      plumes.any(each => identical(each, plume))
    }
  }
}

// Removes and returns the water that has reached the dam. If the rest is more than there's room for
// upstream, the newer water pushes the oldest there early.
pub fn arrive(edit plumes: List<Plume>, room_litres: Int) -> List<Parcel> {
  claim litres_in_plumes(plumes) + litres_in(result) == litres_in_plumes(old plumes)
  claim silt_in_plumes(plumes) + silt_in(result) == silt_in_plumes(old plumes)
  claim plumes.size + result.size == (old plumes).size
  claim litres_in_plumes(plumes) <= max(room_litres, 0)
  claim are_left_to_travel(plumes, old plumes, room_litres)

  var arrived = List<Parcel>(), traveling = List<Plume>()
  var upstream = plumes.sum(plume => plume.litres_upstream())
  for at, plume in plumes {
    invariant litres_in_plumes(traveling) + litres_in(arrived) == litres_in_plumes(plumes[..at])
    invariant silt_in_plumes(traveling) + silt_in(arrived) == silt_in_plumes(plumes[..at])
    invariant upstream
      == litres_in_plumes(traveling) + plumes[at..].sum(each => each.litres_upstream())
    invariant upstream <= litres_in_plumes(traveling) + litres_in_plumes(plumes[at..])
    invariant traveling.size + arrived.size == at
    invariant traveling.all(each => each.seconds_left > 0.0)
    invariant traveling.is_empty() or upstream <= room_litres
    invariant every i in 0..at {
      if plumes[i].seconds_left > 0.0 and litres_in_plumes(plumes[i..]) <= room_litres {
        traveling.any(each => identical(each, plumes[i]))
      }
    }

    if plume.seconds_left > 0.0 and upstream <= room_litres {
      traveling.push(plume)
    } else {
      arrived.push(plume.water)
      upstream -= plume.litres_upstream()
    }
  }

  plumes = traveling
  arrived
}

fn Plume.litres_upstream(self) -> Int {
  if @seconds_left > 0.0 { @water.litres } else { 0 }
}
