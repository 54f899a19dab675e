// Lets water out through the gates.

part of lake

// What the gates have let out in this many seconds is right for each, and adds up to the budget's.
pub spec fn are_deliveries(
  delivered: [Parcel?],
  releases: [Release],
  seconds: Int,
  account: Account,
) -> Bool {
  delivered.size == releases.size
    and litres_drawn(delivered) == account.budget.released_litres
    and silt_drawn(delivered) == account.budget.released_silt_mg
    and every i, release in releases { account.allows(release, seconds, litres_of(delivered[i])) }
}

// Adds what the gates have just released to the step's deliveries, and to its budget.
fn deliver(released: [Parcel?], edit delivered: [Parcel?], edit budget: Budget) {
  proved require delivered.size == released.size
  claim budget.released_litres == old budget.released_litres + litres_drawn(released)
  claim budget.released_silt_mg == old budget.released_silt_mg + silt_drawn(released)
  claim delivered.size == released.size
  claim litres_drawn(delivered) == litres_drawn(old delivered) + litres_drawn(released)
  claim silt_drawn(delivered) == silt_drawn(old delivered) + silt_drawn(released)
  claim every i in 0..delivered.size {
    litres_of(delivered[i]) == litres_of((old delivered)[i]) + litres_of(released[i])
  }

  for i, each in released {
    invariant litres_drawn(delivered) == litres_drawn(old delivered) + litres_drawn(released[..i])
    invariant silt_drawn(delivered) == silt_drawn(old delivered) + silt_drawn(released[..i])

    water = each else continue
    outflow.collect(edit delivered[i], water)
    budget.released_litres += water.litres
    budget.released_silt_mg += water.silt_mg
  }
}

// The gate let out no more than was set, or than was above it before the releases began. It only
// let out less than was set if they have left nothing above it.
spec fn could_let_out(
  litres: Int,
  release: Release,
  seconds: Int,
  before: Lake,
  after: Lake,
) -> Bool {
  if release.height_mm >= before.basin.crest_mm { return litres == 0 }

  set = release.flow_l_per_s * seconds
  beneath = volume_below(before.basin.contours, release.height_mm)
  0 <= litres <= min(set, max(before.stored() - beneath, 0))
    and (litres == set or after.stored() <= beneath)
}

// Returns what each gate lets out in these seconds. It isn't in the budget until it's delivered,
// since some of its silt may yet stay behind.
fn Lake.release_all(edit self, releases: [Release], seconds: Size) -> List<Parcel?> {
  claim result.size == releases.size
  claim @stored() + litres_drawn(result) == (old self).stored()
  claim @suspended() + silt_drawn(result) == (old self).suspended()
  claim every i, release in releases {
    could_let_out(litres_of(result[i]), release, seconds, old self, self)
  }

  var released = List<Parcel?>.filled(releases.size, none)
  for i, release in releases {
    released[i] = @release(release.height_mm, release.flow_l_per_s * seconds)
  }

  released
}

// A gate lets out what was set, or else all the water that's above it.
fn Lake.release(edit self, height_mm: Size, set_litres: Size) -> Parcel? {
  spec above = (old self).stored() - volume_below(old @basin.contours, height_mm)
  claim litres_of(result)
    == if height_mm < @basin.crest_mm { min(set_litres, max(above, 0)) } else { 0 }
  claim @stored() + litres_of(result) == (old self).stored()
  claim @suspended() + silt_of(result) == (old self).suspended()

  // It leaves the water beneath it where it was.
  claim if (old @plumes).is_empty() {
    keeps_lowest(@layers, old @layers, volume_below(@basin.contours, height_mm))
  }

  // With river water on its way, and none arriving, it only draws that once the layers above run
  // out.
  claim if litres_in_plumes(@plumes) == litres_in_plumes(old @plumes) {
    keeps_lowest(@layers, old @layers, min((old self).stacked_below(height_mm), litres_in(@layers)))
  }

  if height_mm >= @surface_mm() { return none }

  litres = min(set_litres, @litres() - @basin.litres_below(height_mm))
  @land_plumes(litres_leaving: litres)
  @draw_at(height_mm, litres)
}

// River water that's on its way holds up the surface, so the stack can have less above a gate than
// is leaving. The gate then goes on to take the top of the stack, which stays level with it.
fn Lake.draw_at(edit self, height_mm: Size, litres: Size) -> Parcel? {
  proved require litres <= litres_in(@layers)
  claim litres_of(result) == litres
  claim litres_in(@layers) + litres_of(result) == litres_in(old @layers)
  claim silt_in(@layers) + silt_of(result) == silt_in(old @layers)

  // What's beneath the gate stays, apart from that.
  claim keeps_lowest(
    @layers,
    old @layers,
    min((old self).stacked_below(height_mm), litres_in(@layers)),
  )

  room = @room()
  kept = min(room.litres_below(height_mm), room.stacked - litres)
  outflow.draw_above(edit @layers, kept, litres)
}
