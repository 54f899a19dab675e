// Carries what the search claims of its flows over to the advice's draws.

part of advice

pub spec fn flows_of(draws: [Draw]) -> [Int] { draws.map(draw => draw.flow_l_per_s) }

spec fn are_from(draws: [Draw], sources: [Source]) -> Bool {
  draws.size == sources.size and every i, draw in draws {
    0 <= draw.flow_l_per_s <= sources[i].capacity
      and (draw.quality?.silt_ug_per_l else 0) == sources[i].quality.silt_ug_per_l
  }
}

spec fn are_at_gates(sources: [Source], draws: [Draw], gates: [Gate]) -> Bool {
  sources.size == draws.size == gates.size and every i, draw in draws {
    sources[i].capacity == usable(gates[i], draw.quality)
      and (draw.quality?.silt_ug_per_l else 0) == sources[i].quality.silt_ug_per_l
  }
}

proof fn draws_hold_back_silt(draws: [Draw], request: Request, sources: [Source]) {
  require are_at_gates(sources, draws, request.gates)
  require are_from(draws, sources)
  claim holds_back_silt(draws, request)
    == blend.holds_back_silt(flows_of(draws), sources, request.limits)

  if blend.holds_back_silt(flows_of(draws), sources, request.limits) {
    prove every other: [Draw] {
      if is_alternative(other, draws, request.gates) {
        blend.is_clear_enough(
          silt_in(draws),
          silt_in(other),
          flow_in(other),
          request.limits.max_silt_ug_per_l,
        )
      }
    } by {
      draws_are_clear_enough(draws, other, sources, request.limits)
    }
  }

  if holds_back_silt(draws, request) {
    prove every other: blend.Blend {
      if blend.is_allotment(other.flows, sources, flows_of(draws).sum()) {
        blend.is_clear_enough(
          blend.load(flows_of(draws), sources),
          blend.load(other.flows, sources),
          flows_of(draws).sum(),
          request.limits.max_silt_ug_per_l,
        )
      }
    } by {
      flows_are_clear_enough(draws, other.flows, request, sources)
    }
  }
}

proof fn flows_are_clear_enough(draws: [Draw], other: [Int], request: Request, sources: [Source]) {
  require are_at_gates(sources, draws, request.gates), are_from(draws, sources)
  require holds_back_silt(draws, request), blend.is_allotment(other, sources, flows_of(draws).sum())
  claim blend.is_clear_enough(
    blend.load(flows_of(draws), sources),
    blend.load(other, sources),
    flows_of(draws).sum(),
    request.limits.max_silt_ug_per_l,
  )

  redrawn = with_flows(draws, other)
  prove flows_of(redrawn) == other
  draws_are_an_allotment(draws, sources)
  draws_are_an_allotment(redrawn, sources)
  prove is_alternative(redrawn, draws, request.gates)
}

proof fn draws_are_clear_enough(draws: [Draw], other: [Draw], sources: [Source], limits: Limits) {
  require are_from(draws, sources), are_from(other, sources), flow_in(other) == flow_in(draws)
  require blend.holds_back_silt(flows_of(draws), sources, limits)
  claim blend.is_clear_enough(
    silt_in(draws),
    silt_in(other),
    flow_in(other),
    limits.max_silt_ug_per_l,
  )

  draws_are_an_allotment(draws, sources)
  draws_are_an_allotment(other, sources)
}

proof fn draws_are_an_allotment(draws: [Draw], sources: [Source]) {
  require are_from(draws, sources)
  claim blend.is_allotment(flows_of(draws), sources, flow_in(draws))
  claim blend.load(flows_of(draws), sources) == silt_in(draws)
}
