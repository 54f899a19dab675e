// Lets water out through the gates.

part of lake

// Returns what each gate lets out in these seconds.
fn Lake.release_all(
  edit self,
  releases: [Release],
  elapsed: ProofOnly<Int>,
  seconds: Size,
  edit budget: Budget,
  drawn: ProofOnly<[Parcel?]>,
) -> List<Parcel?> {
  proved require are_deliveries(drawn, releases, elapsed, account_of(self, budget))
  proved require budget.follows(Budget {})
  claim add_up(drawn, result, budget)
  claim every i, each in releases {
    account_of(self, budget)
      .allows(each, elapsed + seconds, litres_of(drawn[i]) + litres_of(result[i]))
  }

  claim opening(self, budget) == opening(old self, old budget) and budget.follows(old budget)

  var leaving = List<Parcel?>.filled(releases.size, none)
  for i, release in releases {
    // The gates before this one have run for these seconds, and the rest haven't yet.
    invariant every j, each in releases {
      account_of(self, budget).allows(
        each,
        elapsed + if j < i { seconds } else { 0 },
        litres_of(drawn[j]) + litres_of(leaving[j]),
      )
    }

    leaving[i] = @release(release.height_mm, release.flow_l_per_s * seconds, edit budget)
  }

  leaving
}

// A gate lets out what was set, or else all the water that's above it.
fn Lake.release(edit self, height_mm: Size, litres: Size, edit budget: Budget) -> Parcel? {
  spec above = (old self).stored() - volume_below(old @basin.contours, height_mm)
  claim litres_of(result)
    == if height_mm < @basin.crest_mm { min(litres, max(above, 0)) } else { 0 }
  claim budget.released_litres == old budget.released_litres + litres_of(result)
  claim budget.released_silt_mg == old budget.released_silt_mg + silt_of(result)
  claim opening(self, budget) == opening(old self, old budget)

  // It leaves the water beneath it where it was.
  claim if (old @plumes).is_empty() {
    keeps_lowest(@layers, old @layers, volume_below(@basin.contours, height_mm))
  }

  // With river water on its way, and none arriving, it only draws that once the layers above run
  // out.
  claim if litres_in_plumes(@plumes) == litres_in_plumes(old @plumes) {
    keeps_lowest(@layers, old @layers, min((old self).stacked_below(height_mm), litres_in(@layers)))
  }

  if height_mm >= @surface_mm() { return none }

  leaving = min(litres, @litres() - @basin.litres_below(height_mm))
  @land_plumes(leaving)
  released = @draw_at(height_mm, leaving)
  budget.released_litres += litres_of(released)
  budget.released_silt_mg += silt_of(released)
  released
}

// River water that's on its way holds up the surface, so the stack can have less above a gate than
// is leaving. The gate then goes on to take the top of the stack, which stays level with it.
fn Lake.draw_at(edit self, height_mm: Size, litres: Size) -> Parcel? {
  proved require litres <= litres_in(@layers)
  claim litres_of(result) == litres
  claim litres_in(@layers) + litres_of(result) == litres_in(old @layers)
  claim silt_in(@layers) + silt_of(result) == silt_in(old @layers)

  // What's beneath the gate stays, apart from that.
  claim keeps_lowest(
    @layers,
    old @layers,
    min((old self).stacked_below(height_mm), litres_in(@layers)),
  )

  room = @room()
  kept = min(room.litres_below(height_mm), room.stacked - litres)
  outflow.draw_above(edit @layers, kept, litres)
}
