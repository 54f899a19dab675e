// Suggests which gates to draw from, and says plainly what that would deliver. present.stet decides
// whether to leave them as they are instead.

part proofs/advice

import ./accepted
import ./blend { Limits, Source }
import ./input { Input, Refusal }
import ./mixture { Misses, Mixture, no_misses }
import ./present { Present }
import ./water { Quality }

// An intake in the dam. Give one that's out of service no capacity.
pub data Gate { height_mm: Int, capacity_l_per_s: Int }

// What the operator wants to deliver, and the gates to choose from.
pub data Request { gates: [Gate], demand_l_per_s: Int, limits: Limits, present: Present? = none }

pub fn Request.check(self) fails Refusal {
  claim succeeds == accepted.is_request(self)
  claim if fails refusal { accepted.is_fault_in_request(refusal, self) }

  Input.gate_count.check(@gates.size)
  for i, gate in @gates {
    Input.gate_height_mm.check(gate.height_mm, i)
    Input.gate_capacity_l_per_s.check(gate.capacity_l_per_s, i)
  }

  Input.demand_l_per_s.check(@demand_l_per_s)
  Input.max_silt_ug_per_l.check(@limits.max_silt_ug_per_l)
  Input.min_oxygen_ug_per_l.check(@limits.min_oxygen_ug_per_l)
  Input.min_millidegrees.check(@limits.min_millidegrees)
  Input.max_millidegrees.check_from(@limits.max_millidegrees, @limits.min_millidegrees, 0)

  present = @present else return
  Input.present_flow_count.check_between(present.flows_l_per_s.size, @gates.size, @gates.size, 0)
  for i, flow in present.flows_l_per_s { Input.present_flow_l_per_s.check(flow, i) }
  Input.margin_ug_per_l.check(present.margin_ug_per_l)
}

// The flow that's suggested for one gate, and the water that's at it. A dry gate has none.
pub data Draw { flow_l_per_s: Int, quality: Quality? }

// A suggested blend of gates.
pub data Advice {
  is_acceptable: Bool,  // It has none of the misses.
  misses: Misses,
  draws: List<Draw>,  // One for each gate.
  flow_l_per_s: Int,
  quality: Quality?,  // Of the blend, if anything flows.
  clearest_gate: Size?,  // The working gate under water that has the least silt, if there is one.
  is_unchanged: Bool = false,  // The request gave present flows, and the draws are exactly those.
}

pub fn Advice.flows(self) -> List<Int> { @draws.map(draw => draw.flow_l_per_s) }

pub spec fn flow_in(draws: [Draw]) -> Int { draws.sum(draw => draw.flow_l_per_s) }

pub spec fn silt_in(draws: [Draw]) -> Int {
  draws.sum(draw => draw.flow_l_per_s * (draw.quality?.silt_ug_per_l else 0))
}

pub spec fn oxygen_in(draws: [Draw]) -> Int {
  draws.sum(draw => draw.flow_l_per_s * (draw.quality?.oxygen_ug_per_l else 0))
}

pub spec fn warmth_in(draws: [Draw]) -> Int {
  draws.sum(draw => draw.flow_l_per_s * (draw.quality?.millidegrees else 0))
}

// Each miss is reported exactly when the draws, mixed together, have it.
pub spec fn is_honest(advice: Advice, demand: Int, limits: Limits) -> Bool {
  (draws, misses, flow) = (advice.draws, advice.misses, flow_in(advice.draws))
  advice.flow_l_per_s == flow
    and misses.too_little_water == (flow < demand)
    and misses.too_muddy == (silt_in(draws) > limits.max_silt_ug_per_l * flow)
    and misses.too_little_oxygen == (oxygen_in(draws) < limits.min_oxygen_ug_per_l * flow)
    and misses.too_cold == (warmth_in(draws) < limits.min_millidegrees * flow)
    and misses.too_warm == (warmth_in(draws) > limits.max_millidegrees * flow)
    and advice.is_acceptable
      == not (misses.too_little_water
        or misses.too_muddy
        or misses.too_little_oxygen
        or misses.too_cold
        or misses.too_warm)
}

// The blend's quality is the mean of the draws, to within one unit. It's never rounded to the good
// side of a limit, or to the bad one, so it tells the same story as the misses.
pub spec fn shows_the_blend(advice: Advice, limits: Limits) -> Bool {
  (draws, misses, flow) = (advice.draws, advice.misses, flow_in(advice.draws))
  shown = advice.quality else return flow == 0
  flow > 0
    and 0 <= shown.silt_ug_per_l * flow - silt_in(draws) < flow
    and 0 <= oxygen_in(draws) - shown.oxygen_ug_per_l * flow < flow
    and (shown.millidegrees * flow - warmth_in(draws)).abs() < flow
    and misses.too_muddy == (shown.silt_ug_per_l > limits.max_silt_ug_per_l)
    and misses.too_little_oxygen == (shown.oxygen_ug_per_l < limits.min_oxygen_ug_per_l)
    and misses.too_cold == (shown.millidegrees < limits.min_millidegrees)
    and misses.too_warm == (shown.millidegrees > limits.max_millidegrees)
}

// `other` is a way to get the same flow as `draws`, from the same water at the same gates.
pub spec fn is_alternative(other: [Draw], draws: [Draw], gates: [Gate]) -> Bool {
  other.size == draws.size == gates.size
    and flow_in(other) == flow_in(draws)
    and every i, draw in other {
      draw.quality == draws[i].quality and 0 <= draw.flow_l_per_s <= usable(gates[i], draw.quality)
    }
}

// The blend is only too muddy if every other is, and it's then at most a tenth muddier than any.
pub spec fn holds_back_silt(draws: [Draw], request: Request) -> Bool {
  every other: [Draw] {
    if is_alternative(other, draws, request.gates) {
      blend.is_clear_enough(
        silt_in(draws),
        silt_in(other),
        flow_in(other),
        request.limits.max_silt_ug_per_l,
      )
    }
  }
}

// What holds of all advice, whether its flows were found or kept.
pub spec fn is_sound(advice: Advice, request: Request, waters: [Quality?]) -> Bool {
  shows_the_blend(advice, request.limits)
    and is_honest(advice, request.demand_l_per_s, request.limits)
    and advice.draws.size == waters.size == request.gates.size
    and (every i, draw in advice.draws {
      draw.quality == waters[i] and 0 <= draw.flow_l_per_s <= usable(request.gates[i], waters[i])
    })
    // It's short of the demand only if every usable gate is wide open.
    and advice.flow_l_per_s <= request.demand_l_per_s
    and (if advice.misses.too_little_water {
      every i, draw in advice.draws { draw.flow_l_per_s == usable(request.gates[i], waters[i]) }
    })
    and is_clearest(advice.clearest_gate, request.gates, waters)
    and holds_back_silt(advice.draws, request)
}

// The same water, drawn at other flows.
pub spec fn with_flows(draws: [Draw], flows: [Int]) -> [Draw] {
  range_list(0, min(draws.size, flows.size)).map(i => Draw { ..draws[i], flow_l_per_s: flows[i] })
}

// Says whether draws that didn't come from the search keep the rules that its own always do, on the
// gates' capacities and on silt.
pub fn may_suggest(draws: [Draw], request: Request, waters: [Quality?]) -> Bool {
  proved require accepted.is_request(request) and draws.size == waters.size == request.gates.size
  proved require every i, draw in draws { draw.quality == waters[i] }
  claim result
    == (holds_back_silt(draws, request) and every i, draw in draws {
      0 <= draw.flow_l_per_s <= usable(request.gates[i], waters[i])
    })

  (flows, sources) = (draws.map(draw => draw.flow_l_per_s), sources_of(request.gates, waters))
  prove if are_from(draws, sources) {
    holds_back_silt(draws, request) == blend.holds_back_silt(flows, sources, request.limits)
  } by {
    draws_hold_back_silt(draws, request, sources)
  }

  blend.may_suggest(flows, sources, request.limits)
}

pub fn sources_of(gates: [Gate], waters: [Quality?]) -> List<Source> {
  List.filled_by(waters.size, i => source_of(gates[i], waters[i]))
}

pub fn draws_of(flows: [Int], waters: [Quality?]) -> List<Draw> {
  List.filled_by(waters.size, i => Draw { flow_l_per_s: flows[i], quality: waters[i] })
}

// Returns the best blend that it finds, however the gates are set now. `waters` has the water at
// each gate, or none if it's dry. The request has to have been checked.
pub fn advise_afresh(request: Request, waters: [Quality?]) -> Advice {
  require waters.size == request.gates.size
  proved require accepted.is_request(request)
  claim is_sound(result, request, waters) and not result.is_unchanged

  sources = sources_of(request.gates, waters)
  flows = if sources.sum(source => source.capacity) < request.demand_l_per_s {
    proof blend.wide_open_holds_back_silt(sources, request.limits)
    sources.map(source => Int(source.capacity))
  } else {
    blend.search(sources, request.demand_l_per_s, request.limits)
  }

  draws = draws_of(flows, waters)
  prove flows_of(draws) == flows
  proof draws_hold_back_silt(draws, request, sources)
  judge(draws, request.demand_l_per_s, request.limits, clearest_source(sources))
}

pub spec fn usable(gate: Gate, water: Quality?) -> Int {
  if water is none { 0 } else { gate.capacity_l_per_s }
}

fn source_of(gate: Gate, water: Quality?) -> Source {
  quality = water else return Source {
    capacity: 0,
    quality: Quality { millidegrees: 0, silt_ug_per_l: 0, oxygen_ug_per_l: 0 },
  }

  Source { capacity: gate.capacity_l_per_s, quality }
}

pub spec fn is_clearest(choice: Size?, gates: [Gate], waters: [Quality?]) -> Bool {
  best = choice else return every i in 0..gates.size { usable(gates[i], waters[i]) == 0 }
  best < gates.size and usable(gates[best], waters[best]) > 0 and every i in 0..gates.size {
    usable(gates[i], waters[i]) == 0
      or (waters[best]?.silt_ug_per_l else 0) <= (waters[i]?.silt_ug_per_l else 0)
  }
}

fn clearest_source(sources: [Source]) -> Size? {
  claim if result is some(best) { best < sources.size and sources[best].capacity > 0 }
  claim every source in sources {
    source.capacity == 0
      or (result is some(best)
        and sources[best].quality.silt_ug_per_l <= source.quality.silt_ug_per_l)
  }

  best = try sources.find_min_by(source => (source.capacity == 0, source.quality.silt_ug_per_l))
  if sources[best].capacity > 0 { best } else { none }
}

// Returns the advice that suggests these draws, with what they'd deliver and miss.
pub fn judge(take draws: List<Draw>, demand: Int, limits: Limits, clearest_gate: Size?) -> Advice {
  claim is_honest(result, demand, limits)
  claim if flow_in(old draws) >= 0 and limits.min_millidegrees <= limits.max_millidegrees {
    shows_the_blend(result, limits)
  }

  claim result.draws == old draws and result.clearest_gate == clearest_gate
  claim not result.is_unchanged

  var mixed = Mixture {}
  for i, draw in draws {
    // Each total is the sum that `is_honest` speaks of, over the draws so far.
    invariant mixed.amount == flow_in(draws[..i]) and mixed.silt == silt_in(draws[..i])
    invariant mixed.oxygen == oxygen_in(draws[..i]) and mixed.warmth == warmth_in(draws[..i])

    mixed.pour(draw.flow_l_per_s, draw.quality)
  }

  misses = mixed.misses(demand, limits)
  Advice {
    is_acceptable: misses == no_misses,
    misses,
    draws,
    flow_l_per_s: mixed.amount,
    quality: mixed.quality(limits),
    clearest_gate,
  }
}
