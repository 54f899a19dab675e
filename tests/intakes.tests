// Compares what a gate delivers with the water that's shown at it, while rivers bring in mud.

import /reservoir { Reservoir }
import /src/advice { Gate, Request }
import /src/blend { Limits }
import /src/lake { Conditions }
import /src/outflow { Release }
import /src/river { Inflow }
import /src/samples { band, drinkable, quality, square_lake, still }

const limits = Limits { ..drinkable, min_millidegrees: 2000, max_millidegrees: 18_000 }

// Follows the advice for an hour. Says whether it was acceptable, and yet delivered too much silt.
fn is_misled(edit reservoir: Reservoir, gates: [Gate], inflows: [Inflow], seconds: Int) -> Bool {
  advice = reservoir.advise(Request { gates, demand_l_per_s: 3000, limits })
  releases = List.filled_by(gates.size, i => Release {
    height_mm: gates[i].height_mm,
    flow_l_per_s: advice.draws[i].flow_l_per_s,
  })

  conditions = Conditions { seconds, weather: still, inflows, releases }
  budgets = List.filled_by(3600 / seconds, _ => reservoir.step(conditions).budget)
  advice.is_acceptable
    and budgets.sum(each => each.released_silt_mg) * 1000
      > budgets.sum(each => each.released_litres) * limits.max_silt_ug_per_l
}

test "acceptable advice isn't too muddy two hours running, when a river slides in at a gate" {
  set_time_limit(120s)

  (height_mm, seconds) = (each(10_000, 9900, 9000), each(3600, 1800, 600, 60))
  gates = [height_mm, 18_000].map(at => Gate { height_mm: at, capacity_l_per_s: 3000 })
  river = Inflow {
    flow_l_per_s: 2500,
    quality: quality(13.0, 200, 9),
    distance_m: 2000,
    width_m: 100,
  }

  var reservoir = square_lake([band(10_000, 8.0, 3, 9), band(20_000, 16.0, 5, 9)])
  misled = List.filled_by(96, _ => is_misled(edit reservoir, gates, [river], seconds))
  for hour in 1..96 { expect not (misled[hour - 1] and misled[hour]) }
}
