// Says what a plan's shifts would deliver. Once a shift's flows are chosen, its hours are run
// afresh, so what's reported doesn't depend on how they were found.

import /reservoir { Reservoir }
import ./accepted { hours_in }
import ./advice { Request }
import ./mixture { Misses, no_misses }
import ./plan { Hour, Plan }
import ./rehearsal { HourOutlook, run_hour }
import ./replay { after_hours, after_shifts, foretells_all, foretells_shift, is_still }
import ./trials
import ./water { Quality }

// How one shift would go.
pub data ShiftOutlook {
  flows_l_per_s: List<Int>,  // One for each gate.
  misses: Misses,            // Every miss that any of its hours has.
  is_acceptable: Bool,       // It has none.
}

// When the mud would reach a gate, and leave it. Now is hour 0, and any other hour goes by the
// water as it ends. A dry gate is neither muddy nor clear, unless it delivered mud in that hour.
pub data GateOutlook {
  muddy_hour: Size?,  // The first in which its water is over the silt limit.
  clear_hour: Size?,  // The first after that in which it's within the limit again.
}

// What would happen if a plan were followed.
pub data Outlook {
  hours: List<HourOutlook>,  // Of all the shifts in turn. The first is hour 1.
  shifts: List<ShiftOutlook>,
  gates: List<GateOutlook>,
}

// A shift has the misses of its hours, and is acceptable exactly when none of them has any.
spec fn sums_up(shift: ShiftOutlook, hours: [HourOutlook]) -> Bool {
  shift.is_acceptable == hours.all(hour => hour.misses == no_misses)
    and shift.misses.too_little_water == hours.any(hour => hour.misses.too_little_water)
    and shift.misses.too_muddy == hours.any(hour => hour.misses.too_muddy)
    and shift.misses.too_little_oxygen == hours.any(hour => hour.misses.too_little_oxygen)
    and shift.misses.too_cold == hours.any(hour => hour.misses.too_cold)
    and shift.misses.too_warm == hours.any(hour => hour.misses.too_warm)
}

// The shift at this position is truly judged, and has the operator's flows or ones that can be
// suggested. `surface_mm` is where the surface is now.
pub spec fn is_right_for(
  shift: ShiftOutlook,
  hours: [HourOutlook],
  plan: Plan,
  at: Int,
  surface_mm: Int,
) -> Bool {
  (first, planned) = (hours_in(plan.shifts[..at]), plan.shifts[at])
  last = first + planned.hours.size
  request = Request {
    gates: plan.gates,
    demand_l_per_s: planned.demand_l_per_s,
    limits: plan.limits,
  }

  last <= hours.size
    and sums_up(shift, hours[first..last])
    and hours[first..last].all(
      hour => rehearsal.is_honest(hour, planned.demand_l_per_s, plan.limits)
    )
    and match planned.own_flows_l_per_s {
      some(own) => shift.flows_l_per_s == own
      none => trials.can_be_suggested(
        shift.flows_l_per_s,
        request,
        if first == 0 { surface_mm } else { hours[first - 1].surface_mm },
      )
    }
}

// The plan has to have been checked.
pub fn look_ahead(now: Reservoir, plan: Plan) -> Outlook {
  proved require accepted.is_plan(plan)
  claim result.hours.size == hours_in(plan.shifts) and result.shifts.size == plan.shifts.size
  claim every s, shift in result.shifts {
    is_right_for(shift, result.hours, plan, s, now.surface_mm())
  }

  claim every s in 0..plan.shifts.size {
    foretells_shift(result.hours, result.shifts, now, plan, s)
  }

  var reservoir = copy now, hours = List<HourOutlook>(), shifts = List<ShiftOutlook>()
  for s, shift in plan.shifts {
    invariant hours.size == hours_in(plan.shifts[..s]) and shifts.size == s
    invariant reservoir.surface_mm() == (hours.last()?.surface_mm else now.surface_mm())

    // Later hours don't alter how a finished shift was judged.
    invariant every at, each in shifts { is_right_for(each, hours, plan, at, now.surface_mm()) }

    // The copy is just where a trainer's own steps would have brought the reservoir.
    invariant is_still(after_shifts(now, plan, shifts), reservoir)
    invariant every at in 0..s { foretells_shift(hours, shifts, now, plan, at) }

    request = Request {
      gates: plan.gates,
      demand_l_per_s: shift.demand_l_per_s,
      limits: plan.limits,
    }

    flows = if shift.own_flows_l_per_s is some(own) {
      copy own
    } else {
      trials.suggest(reservoir, request, shift.hours)
    }

    spec start = after_shifts(now, plan, shifts)
    its_hours = run_shift(edit reservoir, request, shift.hours, flows)
    prove foretells_all(its_hours, start, plan.gates, flows, shift.hours)
    shifts.push(sum_up(flows, its_hours))
    hours.append(its_hours)
    prove every at in 0..s { foretells_shift(hours, shifts, now, plan, at) }
  }

  gates = List.filled_by(plan.gates.size, i => {
    at_first = now.quality_at(plan.gates[i].height_mm)
    limit = plan.limits.max_silt_ug_per_l
    watch([at_first] + hours.map(hour => water_to_watch(hour, i, limit)), limit)
  })

  Outlook { hours, shifts, gates }
}

fn run_shift(
  edit reservoir: Reservoir,
  request: Request,
  hours: [Hour],
  flows: [Int],
) -> List<HourOutlook> {
  claim result.size == hours.size
  claim result.all(hour => rehearsal.is_honest(hour, request.demand_l_per_s, request.limits))
  claim if result.last() is some(last) { last.surface_mm == reservoir.surface_mm() }
  claim foretells_all(result, old reservoir, request.gates, flows, hours)
  claim is_still(after_hours(old reservoir, request.gates, flows, hours), reservoir)

  var outlooks = List<HourOutlook>()
  for h, hour in hours {
    invariant foretells_all(outlooks, old reservoir, request.gates, flows, hours[..h])
    invariant is_still(after_hours(old reservoir, request.gates, flows, hours[..h]), reservoir)

    outlooks.push(run_hour(edit reservoir, request, hour, flows))
  }

  outlooks
}

fn sum_up(take flows_l_per_s: List<Int>, hours: [HourOutlook]) -> ShiftOutlook {
  claim sums_up(result, hours) and result.flows_l_per_s == old flows_l_per_s

  misses = Misses {
    too_little_water: hours.any(hour => hour.misses.too_little_water),
    too_muddy: hours.any(hour => hour.misses.too_muddy),
    too_little_oxygen: hours.any(hour => hour.misses.too_little_oxygen),
    too_cold: hours.any(hour => hour.misses.too_cold),
    too_warm: hours.any(hour => hour.misses.too_warm),
  }

  ShiftOutlook { flows_l_per_s, misses, is_acceptable: misses == no_misses }
}

// A gate that skims a muddy river off the surface ends every hour dry.
fn water_to_watch(hour: HourOutlook, gate: Size, max_silt_ug_per_l: Int) -> Quality? {
  if hour.at_gates[gate] is some(water) { return water }

  delivered = try hour.deliveries[gate].quality
  if delivered.silt_ug_per_l > max_silt_ug_per_l { delivered } else { none }
}

// `waters` has the water at one gate, from hour 0 on.
fn watch(waters: [Quality?], max_silt_ug_per_l: Int) -> GateOutlook {
  var muddy_hour: Size? = none
  for hour, water in waters {
    is_muddy = (water else continue).silt_ug_per_l > max_silt_ug_per_l
    if is_muddy and muddy_hour is none { muddy_hour = hour }
    if not is_muddy and muddy_hour is not none {
      return GateOutlook { muddy_hour, clear_hour: hour }
    }
  }

  GateOutlook { muddy_hour, clear_hour: none }
}
