// The shifts that an operator wants to look ahead through.

import ./accepted
import ./advice { Gate, Request }
import ./blend { Limits }
import ./input { Input, Refusal }
import ./lake { Conditions }
import ./outflow { Release }
import ./river { Inflow }
import ./weather { Weather }

pub const seconds_per_hour = 3600

// What's expected in one hour.
pub data Hour {
  weather: Weather,
  inflows: [Inflow],

  // Such as a bottom outlet. These follow the gates, and aren't part of the blend or the demand.
  other_releases: [Release],
}

// Some hours for which the gates are set once.
pub data Shift {
  demand_l_per_s: Int,
  hours: [Hour],
  own_flows_l_per_s: [Int]?,  // The operator's flow for each gate, or none to have them suggested.
}

// The shifts run on from now, and have 1 to 336 hours in all.
pub data Plan { gates: [Gate], limits: Limits, shifts: [Shift] }

// Says what was refused in a plan. If it's about one shift, or one of that shift's hours, these are
// their positions, from 0.
pub data PlanRefusal { refusal: Refusal, shift: Size?, hour: Size? }

PlanRefusal is Shown {
  fn text(self) -> Text {
    match (@shift, @hour) {
      (some(shift), some(hour)) => "In shifts[{shift}].hours[{hour}], {@refusal}"
      (some(shift), none) => "In shifts[{shift}], {@refusal}"
      (none, _) => "{@refusal}"
    }
  }
}

pub fn Plan.check(self) fails PlanRefusal {
  claim succeeds == accepted.is_plan(self)
  claim if fails refusal { accepted.is_fault_in_plan(refusal, self) }

  {
    Request { gates: @gates, demand_l_per_s: 0, limits: @limits }.check()
  } catch refusal {
    fail PlanRefusal { refusal, shift: none, hour: none }
  }

  for s, shift in @shifts {
    shift.check(@gates) catch refusal { fail PlanRefusal { refusal, shift: s, hour: none } }
    for h, hour in shift.hours {
      hour.check() catch refusal { fail PlanRefusal { refusal, shift: s, hour: h } }
    }
  }

  Input.total_hour_count.check(@shifts.sum(shift => shift.hours.size)) catch refusal {
    fail PlanRefusal { refusal, shift: none, hour: none }
  }
}

fn Shift.check(self, gates: [Gate]) fails Refusal {
  claim succeeds == accepted.is_shift(self, gates)
  claim if fails refusal { accepted.is_fault_in_shift(refusal, self) }

  Input.demand_l_per_s.check(@demand_l_per_s)
  Input.shift_hour_count.check(@hours.size)

  flows = @own_flows_l_per_s else return
  Input.own_flow_count.check_between(flows.size, gates.size, gates.size, 0)
  for i, flow in flows {
    Input.own_flow_l_per_s.check_between(flow, 0, gates[i].capacity_l_per_s, i)
  }
}

fn Hour.check(self) fails Refusal { @conditions(@other_releases).check() }

// Returns the step that runs this hour.
pub fn Hour.conditions(self, releases: [Release]) -> Conditions {
  Conditions { seconds: seconds_per_hour, weather: @weather, inflows: @inflows, releases }
}

// Returns each gate's release, in the order listed, and then the hour's others.
pub fn Hour.releases(self, gates: [Gate], flows: [Int]) -> List<Release> {
  claim result.size == gates.size + @other_releases.size and result[gates.size..] == @other_releases
  claim every i, gate in gates {
    result[i].height_mm == gate.height_mm and flows.get(i) == result[i].flow_l_per_s
  }

  var releases = List.filled_by(gates.size, i => Release {
    height_mm: gates[i].height_mm,
    flow_l_per_s: flows[i],
  })

  releases.extend(@other_releases)
  releases
}
