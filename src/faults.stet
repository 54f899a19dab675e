// What a shift's flows are chosen by.

import ./blend { Limits }
import ./water { Quality }

// What's wrong with an hour's blend, or with the worst hour for each. Less is better.
pub data Faults {
  litres_short: Int = 0,
  silt_ug_per_l: Int = 0,  // All of it, and not just what's over the limit.
  oxygen_short_ug_per_l: Int = 0,
  millidegrees_out: Int = 0,  // Too cold or too warm.
}

// An hour with no blend can only be short.
pub fn Faults.new(litres_short: Int, blend: Quality?, limits: Limits) -> Faults {
  water = blend else return Faults { litres_short }
  too_cold = limits.min_millidegrees - water.millidegrees
  too_warm = water.millidegrees - limits.max_millidegrees
  Faults {
    litres_short,
    silt_ug_per_l: water.silt_ug_per_l,
    oxygen_short_ug_per_l: max(limits.min_oxygen_ug_per_l - water.oxygen_ug_per_l, 0),
    millidegrees_out: max(max(too_cold, too_warm), 0),
  }
}

pub fn worse_of(a: Faults, b: Faults) -> Faults {
  Faults {
    litres_short: max(a.litres_short, b.litres_short),
    silt_ug_per_l: max(a.silt_ug_per_l, b.silt_ug_per_l),
    oxygen_short_ug_per_l: max(a.oxygen_short_ug_per_l, b.oxygen_short_ug_per_l),
    millidegrees_out: max(a.millidegrees_out, b.millidegrees_out),
  }
}

// How far the limits on silt, oxygen and temperature are missed, and then how muddy the water is.
// That's the order that advice goes by.
pub fn Faults.quality_score(self, allowed_silt_ug_per_l: Int) -> (Int, Int, Int, Int) {
  too_muddy = max(@silt_ug_per_l - allowed_silt_ug_per_l, 0)
  (too_muddy, @oxygen_short_ug_per_l, @millidegrees_out, @silt_ug_per_l)
}

pub fn Faults.is_acceptable(self, limits: Limits) -> Bool {
  @litres_short <= 0 and @quality_score(limits.max_silt_ug_per_l) is (0, 0, 0, _)
}
