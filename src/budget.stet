// The account of a step, which the proofs show to be complete.

// All the water and silt that came and went in one step.
pub data Budget {
  river_litres: Int = 0,
  rain_litres: Int = 0,
  evaporated_litres: Int = 0,
  released_litres: Int = 0,  // Through the gates.
  spilled_litres: Int = 0,   // Over the crest.

  river_silt_mg: Int = 0,
  released_silt_mg: Int = 0,
  spilled_silt_mg: Int = 0,
  settled_silt_mg: Int = 0,  // Onto the bed, where it stays.
}

pub spec fn Budget.litres_added(self) -> Int { @river_litres + @rain_litres }

pub spec fn Budget.litres_removed(self) -> Int {
  @evaporated_litres + @released_litres + @spilled_litres
}

pub spec fn Budget.litres_gained(self) -> Int { @litres_added() - @litres_removed() }

// No flow of water has run backward since the earlier budget.
pub spec fn Budget.follows(self, earlier: Budget) -> Bool {
  @river_litres >= earlier.river_litres
    and @rain_litres >= earlier.rain_litres
    and @evaporated_litres >= earlier.evaporated_litres
    and @released_litres >= earlier.released_litres
    and @spilled_litres >= earlier.spilled_litres
}

pub spec fn Budget.silt_gained(self) -> Int {
  @river_silt_mg - @released_silt_mg - @spilled_silt_mg - @settled_silt_mg
}
