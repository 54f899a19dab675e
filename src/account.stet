// What a step's budget and deliveries have to do with what the caller asked for.

import ./accepted { crest_of }
import ./basin { Contour, volume_below }
import ./budget { Budget }
import ./outflow { Release }
import ./river { Inflow, silt_brought, total_flow }

// The budget has all that the rivers brought in this many seconds. Each river's silt is rounded
// down to a milligram in each hour.
pub spec fn has_rivers(budget: Budget, inflows: [Inflow], seconds: Int) -> Bool {
  budget.river_litres == total_flow(inflows) * seconds
    and budget.river_silt_mg
      == seconds / 3600 * silt_brought(inflows, 3600) + silt_brought(inflows, seconds % 3600)
}

// A step so far, in a basin that held `opening_litres` when it began.
pub spec data Account { contours: List<Contour>, opening_litres: Int, budget: Budget }

// Says whether a gate could rightly have delivered these litres in this many seconds.
pub spec fn Account.allows(self, release: Release, seconds: Int, litres: Int) -> Bool {
  if release.height_mm >= crest_of(@contours) { return litres == 0 }

  set = release.flow_l_per_s * seconds
  opening_above = @opening_litres - volume_below(@contours, release.height_mm)

  // It's no more than was set, nor than was above the gate or came in. It's only less than was set
  // if the step took out as much as had been above the gate.
  0 <= litres <= min(set, @budget.released_litres)
    and litres <= max(opening_above + @budget.litres_added(), 0)
    and (litres == set or @budget.litres_removed() >= opening_above)
}
