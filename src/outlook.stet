// Says what a plan's shifts would deliver. Once a shift's flows are chosen, its hours are run
// afresh, so what's reported doesn't depend on how they were found.

import /reservoir { Reservoir }
import ./advice { Misses, Request, no_misses }
import ./plan { Plan }
import ./rehearsal { HourOutlook, run_hour, water_at }

// How one shift would go.
pub data ShiftOutlook {
  flows_l_per_s: List<Int>,  // One for each gate.
  misses: Misses,            // Every miss that any of its hours has.
  is_acceptable: Bool,       // It has none.
}

// What would happen if a plan were followed.
pub data Outlook {
  hours: List<HourOutlook>,  // Of all the shifts in turn. The first is hour 1.
  shifts: List<ShiftOutlook>,
}

// The plan has to have been checked.
pub fn look_ahead(now: Reservoir, plan: Plan) -> Outlook {
  var reservoir = copy now, hours = List<HourOutlook>(), shifts = List<ShiftOutlook>()
  for shift in plan.shifts {
    request = Request {
      gates: plan.gates,
      demand_l_per_s: shift.demand_l_per_s,
      limits: plan.limits,
    }

    flows = if shift.own_flows_l_per_s is some(own) {
      copy own
    } else {
      advice.advise(request, water_at(plan.gates, reservoir)).draws.map(draw => draw.flow_l_per_s)
    }

    first = hours.size
    for hour in shift.hours { hours.push(run_hour(edit reservoir, request, hour, flows)) }
    shifts.push(sum_up(flows, hours[first..]))
  }

  Outlook { hours, shifts }
}

fn sum_up(take flows_l_per_s: List<Int>, hours: [HourOutlook]) -> ShiftOutlook {
  misses = Misses {
    too_little_water: hours.any(hour => hour.misses.too_little_water),
    too_muddy: hours.any(hour => hour.misses.too_muddy),
    too_little_oxygen: hours.any(hour => hour.misses.too_little_oxygen),
    too_cold: hours.any(hour => hour.misses.too_cold),
    too_warm: hours.any(hour => hour.misses.too_warm),
  }

  ShiftOutlook { flows_l_per_s, misses, is_acceptable: misses == no_misses }
}
