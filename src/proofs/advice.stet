// Carries what the search claims of its flows over to the advice's draws.

part of advice

spec fn flows_of(draws: [Draw]) -> [Int] { draws.map(draw => draw.flow_l_per_s) }

spec fn are_from(draws: [Draw], sources: [Source]) -> Bool {
  draws.size == sources.size and every i, draw in draws {
    0 <= draw.flow_l_per_s <= sources[i].capacity
      and (draw.quality?.silt_ug_per_l else 0) == sources[i].quality.silt_ug_per_l
  }
}

spec fn are_at_gates(sources: [Source], draws: [Draw], gates: [Gate]) -> Bool {
  sources.size == draws.size == gates.size and every i, draw in draws {
    sources[i].capacity == usable(gates[i], draw.quality)
      and (draw.quality?.silt_ug_per_l else 0) == sources[i].quality.silt_ug_per_l
  }
}

proof fn draws_hold_back_silt(draws: [Draw], request: Request, sources: [Source]) {
  require are_at_gates(sources, draws, request.gates)
  claim if are_from(draws, sources)
      and blend.holds_back_silt(flows_of(draws), sources, request.limits) {
    holds_back_silt(draws, request)
  }

  if are_from(draws, sources) and blend.holds_back_silt(flows_of(draws), sources, request.limits) {
    prove every other: [Draw] {
      if is_alternative(other, draws, request.gates) {
        blend.is_clear_enough(
          silt_in(draws),
          silt_in(other),
          flow_in(other),
          request.limits.max_silt_ug_per_l,
        )
      }
    } by {
      draws_are_clear_enough(draws, other, sources, request.limits)
    }
  }
}

proof fn draws_are_clear_enough(draws: [Draw], other: [Draw], sources: [Source], limits: Limits) {
  require are_from(draws, sources), are_from(other, sources), flow_in(other) == flow_in(draws)
  require blend.holds_back_silt(flows_of(draws), sources, limits)
  claim blend.is_clear_enough(
    silt_in(draws),
    silt_in(other),
    flow_in(other),
    limits.max_silt_ug_per_l,
  )

  draws_are_an_allotment(draws, sources)
  draws_are_an_allotment(other, sources)
}

proof fn draws_are_an_allotment(draws: [Draw], sources: [Source]) {
  require are_from(draws, sources)
  claim blend.is_allotment(flows_of(draws), sources, flow_in(draws))
  claim blend.load(flows_of(draws), sources) == silt_in(draws)
}
