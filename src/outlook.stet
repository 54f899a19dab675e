// Says what a plan's shifts would deliver. Once a shift's flows are chosen, its hours are run
// afresh, so what's reported doesn't depend on how they were found.

import /reservoir { Reservoir }
import ./accepted
import ./advice { Misses, Request, no_misses }
import ./plan { Plan }
import ./rehearsal { HourOutlook, run_hour }
import ./trials
import ./water { Quality }

// How one shift would go.
pub data ShiftOutlook {
  flows_l_per_s: List<Int>,  // One for each gate.
  misses: Misses,            // Every miss that any of its hours has.
  is_acceptable: Bool,       // It has none.
}

// When the mud would reach a gate, and leave it. Now is hour 0, and any other hour goes by the
// water as it ends. A dry gate is neither muddy nor clear.
pub data GateOutlook {
  muddy_hour: Size?,  // The first in which its water is over the silt limit.
  clear_hour: Size?,  // The first after that in which it's within the limit again.
}

// What would happen if a plan were followed.
pub data Outlook {
  hours: List<HourOutlook>,  // Of all the shifts in turn. The first is hour 1.
  shifts: List<ShiftOutlook>,
  gates: List<GateOutlook>,
}

// The plan has to have been checked.
pub fn look_ahead(now: Reservoir, plan: Plan) -> Outlook {
  proved require accepted.is_plan(plan)

  var reservoir = copy now, hours = List<HourOutlook>(), shifts = List<ShiftOutlook>()
  for shift in plan.shifts {
    request = Request {
      gates: plan.gates,
      demand_l_per_s: shift.demand_l_per_s,
      limits: plan.limits,
    }

    flows = if shift.own_flows_l_per_s is some(own) {
      copy own
    } else {
      trials.suggest(reservoir, request, shift.hours)
    }

    first = hours.size
    for hour in shift.hours { hours.push(run_hour(edit reservoir, request, hour, flows)) }
    shifts.push(sum_up(flows, hours[first..]))
  }

  gates = List.filled_by(plan.gates.size, i => {
    at_first = now.quality_at(plan.gates[i].height_mm)
    watch([at_first] + hours.map(hour => hour.at_gates[i]), plan.limits.max_silt_ug_per_l)
  })

  Outlook { hours, shifts, gates }
}

fn sum_up(take flows_l_per_s: List<Int>, hours: [HourOutlook]) -> ShiftOutlook {
  misses = Misses {
    too_little_water: hours.any(hour => hour.misses.too_little_water),
    too_muddy: hours.any(hour => hour.misses.too_muddy),
    too_little_oxygen: hours.any(hour => hour.misses.too_little_oxygen),
    too_cold: hours.any(hour => hour.misses.too_cold),
    too_warm: hours.any(hour => hour.misses.too_warm),
  }

  ShiftOutlook { flows_l_per_s, misses, is_acceptable: misses == no_misses }
}

// `waters` has the water at one gate, from hour 0 on.
fn watch(waters: [Quality?], max_silt_ug_per_l: Int) -> GateOutlook {
  var muddy_hour: Size? = none
  for hour, water in waters {
    is_muddy = (water else continue).silt_ug_per_l > max_silt_ug_per_l
    if is_muddy and muddy_hour is none { muddy_hour = hour }
    if not is_muddy and muddy_hour is not none {
      return GateOutlook { muddy_hour, clear_hour: hour }
    }
  }

  GateOutlook { muddy_hour, clear_hour: none }
}
