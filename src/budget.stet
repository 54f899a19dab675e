// All the water and silt that came and went in one step.
pub data Budget { released_litres: Int = 0, released_silt_mg: Int = 0 }

pub spec fn Budget.litres_gained(self) -> Int { -@released_litres }
pub spec fn Budget.silt_gained(self) -> Int { -@released_silt_mg }
