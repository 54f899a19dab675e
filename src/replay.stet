// What a trainer would see if it stepped through a plan's hours itself. Only the claims use this.

import /reservoir { Report, Reservoir }
import ./accepted
import ./advice { Gate }
import ./lake { Conditions }
import ./outlook { ShiftOutlook }
import ./plan { Hour, Plan }
import ./rehearsal { HourOutlook }

// One step, in which the gates release their flows in order, and the other releases follow. It's
// ordinary code because a claim can't edit a reservoir.
pub fn stepped(start: Reservoir, gates: [Gate], flows: [Int], hour: Hour) -> (Reservoir, Report)? {
  releases = hour.releases(gates, flows)
  var reservoir = copy start
  report = reservoir.step(Conditions {
    seconds: 3600,
    weather: hour.weather,
    inflows: hour.inflows,
    releases,
  }) catch _ {
    return none
  }

  (reservoir, report)
}

// The outlook says what the step reported, and what the reservoir then shows.
pub spec fn foretells(
  said: HourOutlook,
  start: Reservoir?,
  gates: [Gate],
  flows: [Int],
  hour: Hour,
) -> Bool {
  before = start else return true
  (reservoir, report) = stepped(before, gates, flows, hour) else return true
  said.deliveries == report.deliveries.first_items(gates.size)
    and said.overturned == report.overturned
    and said.surface_mm == reservoir.surface_mm()
    and said.layering == reservoir.layering()
    and said.at_gates.size == gates.size
    and every i, gate in gates { said.at_gates[i] == reservoir.quality_at(gate.height_mm) }
}

// A replay is none once one of its steps hasn't returned. Until then, it's this reservoir.
pub spec fn is_still(replayed: Reservoir?, reservoir: Reservoir) -> Bool {
  if replayed is some(same) { identical(same, reservoir) }
}

pub spec fn after_hour(start: Reservoir?, gates: [Gate], flows: [Int], hour: Hour) -> Reservoir? {
  before = start else return none
  (after, _) = stepped(before, gates, flows, hour) else return none
  after
}

pub spec fn after_hours(
  start: Reservoir?,
  gates: [Gate],
  flows: [Int],
  hours: [Hour],
) -> Reservoir? {
  claim if start is none { result is none }

  last = hours.last() else return start
  after_hour(after_hours(start, gates, flows, hours[..hours.size - 1]), gates, flows, last)
}

pub spec fn foretells_all(
  said: [HourOutlook],
  start: Reservoir?,
  gates: [Gate],
  flows: [Int],
  hours: [Hour],
) -> Bool {
  said.size == hours.size and every h, hour in hours {
    foretells(said[h], after_hours(start, gates, flows, hours[..h]), gates, flows, hour)
  }
}

// The reservoir after the plan's first shifts, with their outlooks' flows.
pub spec fn after_shifts(now: Reservoir, plan: Plan, shifts: [ShiftOutlook]) -> Reservoir? {
  last = shifts.last() else return now
  at = shifts.size - 1
  planned = plan.shifts.get(at) else return none
  after_hours(after_shifts(now, plan, shifts[..at]), plan.gates, last.flows_l_per_s, planned.hours)
}

// Stepping through the shift at this position, after those before it, gives what its hours say.
pub spec fn foretells_shift(
  hours: [HourOutlook],
  shifts: [ShiftOutlook],
  now: Reservoir,
  plan: Plan,
  at: Int,
) -> Bool {
  (first, planned) = (accepted.hours_in(plan.shifts[..at]), plan.shifts[at].hours)
  first + planned.size <= hours.size
    and foretells_all(
      hours[first..first + planned.size],
      after_shifts(now, plan, shifts[..at]),
      plan.gates,
      shifts[at].flows_l_per_s,
      planned,
    )
}
