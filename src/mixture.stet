// Judges a blend against the demand and the limits. It works in whole numbers, from the water
// alone, so a verdict doesn't depend on how good the search for the blend was.

import ./blend { Limits }
import ./water { Quality }

// The ways in which a blend isn't what was asked for.
pub data Misses {
  too_little_water: Bool,
  too_muddy: Bool,
  too_little_oxygen: Bool,
  too_cold: Bool,
  too_warm: Bool,
}

pub const no_misses = Misses {
  too_little_water: false,
  too_muddy: false,
  too_little_oxygen: false,
  too_cold: false,
  too_warm: false,
}

// Waters that have been poured together. Their amounts and the demand can be in any one unit, such
// as L/s or the litres of an hour. The other fields add up each amount times its water's quality.
pub data Mixture {
  amount: Int = 0,
  silt: i128 = 0,  // An hour's litres times their µg/L can be too much for an Int.
  oxygen: Int = 0,
  warmth: Int = 0,
}

pub fn Mixture.pour(edit self, amount: Int, water: Quality?) {
  @amount += amount
  quality = water else return
  @silt += i128(amount) * quality.silt_ug_per_l
  @oxygen += amount * quality.oxygen_ug_per_l
  @warmth += amount * quality.millidegrees
}

pub fn Mixture.misses(self, demand: Int, limits: Limits) -> Misses {
  Misses {
    too_little_water: @amount < demand,
    too_muddy: @silt > i128(limits.max_silt_ug_per_l) * @amount,
    too_little_oxygen: @oxygen < limits.min_oxygen_ug_per_l * @amount,
    too_cold: @warmth < limits.min_millidegrees * @amount,
    too_warm: @is_too_warm(limits),
  }
}

fn Mixture.is_too_warm(self, limits: Limits) -> Bool { @warmth > limits.max_millidegrees * @amount }

// Returns the mean of its waters, if it has any. Each part is rounded so that a blend which misses
// a limit never appears to be at it.
pub fn Mixture.quality(self, limits: Limits) -> Quality? {
  claim (result is none) == (@amount == 0)
  claim if result is some(shown) and @amount > 0 {
    0 <= shown.silt_ug_per_l * @amount - @silt < @amount
      and 0 <= @oxygen - shown.oxygen_ug_per_l * @amount < @amount
      and (shown.millidegrees * @amount - @warmth).abs() < @amount
  }

  // It's past a limit exactly when the true mean is.
  claim if result is some(shown)
      and @amount > 0
      and limits.min_millidegrees <= limits.max_millidegrees {
    (shown.silt_ug_per_l > limits.max_silt_ug_per_l) == (@silt > limits.max_silt_ug_per_l * @amount)
      and (shown.oxygen_ug_per_l < limits.min_oxygen_ug_per_l)
        == (@oxygen < limits.min_oxygen_ug_per_l * @amount)
      and (shown.millidegrees < limits.min_millidegrees)
        == (@warmth < limits.min_millidegrees * @amount)
      and (shown.millidegrees > limits.max_millidegrees)
        == (@warmth > limits.max_millidegrees * @amount)
  }

  if @amount == 0 { return none }

  Quality {
    millidegrees: if @is_too_warm(limits) {
      @warmth.ceil_div(@amount)
    } else {
      @warmth.floor_div(@amount)
    },
    silt_ug_per_l: Int((@silt + @amount - 1).floor_div(@amount)),
    oxygen_ug_per_l: @oxygen.floor_div(@amount),
  }
}
