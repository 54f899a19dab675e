// Stirs reservoirs whose water is on either side of 4 °C, where a mixture is heavier than its
// parts.

import random { Rng }
import /reservoir { Reservoir }
import /src/lake { Conditions }
import /src/samples { band, inert, mild, valley }
import /src/setup { Setup }
import /src/weather { Weather }

// The water is clear, and has more oxygen in each band than in the one beneath.
fn winter_valley(edit rng: Rng) -> Reservoir {
  var top_mm = 0, from_densest = 0.0
  bands = List.filled_by(5, i => {
    top_mm += rng.between(100, 10_000)
    from_densest += 0.6 * rng.float()
    band(
      top_mm,
      if rng.chance(0.5) { 4.0 + from_densest } else { 4.0 - from_densest },
      oxygen: 2 * i,
    )
  })

  Reservoir(Setup { contours: valley(), bands, sediment: inert })
}

test "weather never moves water past other water unmixed, or leaves a coarse profile" (seed: u32) {
  var rng = random.new(seed)
  var reservoir = winter_valley(edit rng)
  for _ in 0..12 {
    weather = Weather {
      ..mild,
      air_millidegrees: rng.between(-5000, 10_000),
      sunlight_w_per_m2: rng.below(300),
      wind_mm_per_s: rng.below(6000),
    }

    _ = reservoir.step(Conditions {
      seconds: rng.between(1, 3600),
      weather,
      inflows: [],
      releases: [],
    })

    profile = reservoir.profile()
    expect profile.all(layer => 250 <= layer.top_mm - layer.bottom_mm <= 1000)

    // Decay takes less than 5 µg/L from any layer in these hours.
    for i in 1..profile.size {
      expect profile[i].quality.oxygen_ug_per_l >= profile[i - 1].quality.oxygen_ug_per_l - 5
    }
  }
}
