// Leaves the gates as they are, when moving them would only save a trace of silt.

import ./accepted
import ./advice {
  Advice, Draw, Request, advise_afresh, draws_of, flow_in, flows_of, holds_back_silt,
  is_alternative, is_sound, judge, may_suggest, oxygen_in, silt_in, usable, warmth_in, with_flows,
}
import ./water { Quality }

// How the gates are set now, and how much more silt the operator would put up with to leave them
// so.
pub data Present {
  flows_l_per_s: [Int],  // One for each gate.
  margin_ug_per_l: Int,
}

// This is the rule. `fresh` is the advice that would be given without the present flows.
spec fn should_keep(present: Present, fresh: Advice, request: Request) -> Bool {
  if present.flows_l_per_s == flows_of(fresh.draws) { return true }

  (draws, demand) = (with_flows(fresh.draws, present.flows_l_per_s), request.demand_l_per_s)
  best = fresh.quality else return false
  demand > 0
    and meet_all_but_silt(draws, request)
    // They're within the margin, or else they meet every limit where fresh advice misses one.
    and (silt_in(draws) <= (best.silt_ug_per_l + present.margin_ug_per_l) * demand
      or (silt_in(draws) <= request.limits.max_silt_ug_per_l * demand and not fresh.is_acceptable))
    // No margin outweighs the gates' capacities, or the rules on silt that hold of all advice.
    and is_alternative(draws, fresh.draws, request.gates)
    and holds_back_silt(draws, request)
}

// The draws are just the demand, within the limits on oxygen and temperature.
spec fn meet_all_but_silt(draws: [Draw], request: Request) -> Bool {
  (demand, limits) = (request.demand_l_per_s, request.limits)
  flow_in(draws) == demand
    and oxygen_in(draws) >= limits.min_oxygen_ug_per_l * demand
    and limits.min_millidegrees * demand <= warmth_in(draws) <= limits.max_millidegrees * demand
}

pub spec fn has_present_flows(advice: Advice, request: Request) -> Bool {
  request.present is some(present) and flows_of(advice.draws) == present.flows_l_per_s
}

// The present flows are kept exactly when they should be, and otherwise make no difference.
pub spec fn heeds_present(advice: Advice, fresh: Advice, request: Request) -> Bool {
  if request.present is some(present) and should_keep(present, fresh, request) {
    has_present_flows(advice, request) and advice.clearest_gate == fresh.clearest_gate
  } else {
    advice == fresh
  }
}

// Whatever the rule says, the operator is never told to leave acceptable flows for some that
// aren't.
pub spec fn is_no_worse_than_present(advice: Advice, request: Request) -> Bool {
  present = request.present else return true
  draws = with_flows(advice.draws, present.flows_l_per_s)
  can_pass = draws.size == request.gates.size
    and every i, draw in draws { draw.flow_l_per_s <= usable(request.gates[i], draw.quality) }

  is_clear = silt_in(draws) <= request.limits.max_silt_ug_per_l * request.demand_l_per_s
  if can_pass and is_clear and meet_all_but_silt(draws, request) { advice.is_acceptable }
}

// Returns the present flows if they should be kept, and otherwise fresh advice. `waters` has the
// water at each gate, or none if it's dry. The request has to have been checked.
pub fn advise(request: Request, waters: [Quality?]) -> Advice {
  require waters.size == request.gates.size
  proved require accepted.is_request(request)
  claim is_sound(result, request, waters)
  claim result.is_unchanged == has_present_flows(result, request)
  claim is_no_worse_than_present(result, request)
  claim if advise_afresh(Request { ..request, present: none }, waters) returns fresh {
    heeds_present(result, fresh, request) and (result.is_acceptable or not fresh.is_acceptable)
  }

  fresh = advise_afresh(Request { ..request, present: none }, waters)
  present = request.present else return fresh
  flows = present.flows_l_per_s
  held = judge(draws_of(flows, waters), request.demand_l_per_s, request.limits, fresh.clearest_gate)
  prove flows_of(held.draws) == flows
  prove with_flows(fresh.draws, flows) == held.draws
  prove if not held.misses.too_muddy { holds_back_silt(held.draws, request) }

  is_unchanged = held.draws == fresh.draws
    or (is_worth_keeping(held, fresh, request, present.margin_ug_per_l)
      and may_suggest(held.draws, request, waters))

  prove (held.draws == fresh.draws) == (flows == flows_of(fresh.draws))
  prove if held.flow_l_per_s == request.demand_l_per_s {
    is_alternative(held.draws, fresh.draws, request.gates) == every i, draw in held.draws {
      0 <= draw.flow_l_per_s <= usable(request.gates[i], waters[i])
    }
  }

  prove is_unchanged == should_keep(present, fresh, request)
  if is_unchanged { Advice { ..held, is_unchanged } } else { fresh }
}

// Says whether the held blend does its job, and a change to the fresh one would gain too little.
fn is_worth_keeping(held: Advice, fresh: Advice, request: Request, margin_ug_per_l: Int) -> Bool {
  (some(held_water), some(fresh_water)) = (held.quality, fresh.quality) else return false
  is_within_margin = held_water.silt_ug_per_l <= fresh_water.silt_ug_per_l + margin_ug_per_l

  // The search can overlook every acceptable blend, though the operator has found one.
  was_overlooked = held.is_acceptable and not fresh.is_acceptable
  held.flow_l_per_s == request.demand_l_per_s
    and not (held.misses.too_little_oxygen or held.misses.too_cold or held.misses.too_warm)
    and (is_within_margin or was_overlooked)
}
