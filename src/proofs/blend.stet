// Why the search holds back silt. No blend is clearer than the one that it starts from, it never
// leaves the allowance that this one sets, and pooling the sources loses no blend.

part of blend

spec fn capacity_for(water: Quality, sources: [Source]) -> Int {
  sources.sum(source => if source.quality == water { source.capacity } else { 0 })
}

// Each water that can be drawn has one pool, with the capacity of all the sources that have it.
spec fn are_pools(pools: [Source], sources: [Source]) -> Bool {
  (every p in 0..pools.size { pools[p].capacity == capacity_for(pools[p].quality, sources) })
    and (every p in 0..pools.size {
      every q in 0..p { pools[p].quality != pools[q].quality }
    })
    and every source in sources {
      source.capacity == 0 or any each in pools { each.quality == source.quality }
    }
}

// Water is only drawn where all that's clearer is wide open.
spec fn is_clearest_first(flows: [Int], sources: [Source]) -> Bool {
  flows.size == sources.size and every i in 0..sources.size {
    every j in 0..sources.size {
      if flows[i] > 0 and sources[j].quality.silt_ug_per_l < sources[i].quality.silt_ug_per_l {
        flows[j] == sources[j].capacity
      }
    }
  }
}

proof fn load_with(flows: [Int], sources: [Source], at: Int, flow: Int) {
  require flows.size == sources.size, 0 <= at < flows.size
  claim load(flows.with_item_at(at, flow), sources)
    == load(flows, sources) + (flow - flows[at]) * sources[at].quality.silt_ug_per_l
}

spec fn has_least_silt(flows: [Int], sources: [Source]) -> Bool {
  every other: Blend {
    if is_allotment(other.flows, sources, flows.sum()) {
      load(flows, sources) <= load(other.flows, sources)
    }
  }
}

proof fn clearest_first_has_least_silt(flows: [Int], sources: [Source]) {
  require is_allotment(flows, sources, flows.sum()), is_clearest_first(flows, sources)
  claim has_least_silt(flows, sources)

  prove every other: Blend {
    if is_allotment(other.flows, sources, flows.sum()) {
      load(flows, sources) <= load(other.flows, sources)
    }
  } by {
    none_is_clearer(flows, other.flows, sources)
  }
}

// Moving flow away from the clearest sources can only take it to water that's as muddy or worse.
proof fn none_is_clearer(flows: [Int], other: [Int], sources: [Source]) {
  require is_allotment(flows, sources, flows.sum()), is_clearest_first(flows, sources)
  require is_allotment(other, sources, flows.sum())
  claim load(flows, sources) <= load(other, sources)

  if muddiest_drawn(flows, sources) is some(at) {
    moves_cost_silt(flows, other, sources, sources[at].quality.silt_ug_per_l)
  }
}

spec fn muddiest_drawn(flows: [Int], sources: [Source]) -> Int? {
  claim if result is some(at) { 0 <= at < min(flows.size, sources.size) and flows[at] > 0 }
  claim every i in 0..min(flows.size, sources.size) {
    flows[i] <= 0
      or (result is some(at)
        and sources[i].quality.silt_ug_per_l <= sources[at].quality.silt_ug_per_l)
  }

  last = min(flows.size, sources.size) - 1
  if last < 0 { return none }
  before = muddiest_drawn(flows[..last], sources[..last])
  if flows[last] <= 0 { return before }
  at = before else return last
  if sources[at].quality.silt_ug_per_l < sources[last].quality.silt_ug_per_l { last } else { at }
}

// If flow only leaves water that's as clear as `mark`, and only goes to water that's as muddy, the
// load grows by at least what the flow that's gained would carry at the mark.
proof fn moves_cost_silt(flows: [Int], other: [Int], sources: [Source], mark: Int) {
  require flows.size == other.size == sources.size
  require every i, source in sources {
    (other[i] >= flows[i] or source.quality.silt_ug_per_l <= mark)
      and (other[i] <= flows[i] or source.quality.silt_ug_per_l >= mark)
  }

  claim load(other, sources) - load(flows, sources) >= mark * (other.sum() - flows.sum())

  if sources.size > 0 {
    last = sources.size - 1
    moves_cost_silt(flows[..last], other[..last], sources[..last], mark)
    load_of_last(flows, sources)

    // The change in its flow, and how far its silt is over the mark, never have opposite signs.
    prove (other[last] - flows[last]) * (sources[last].quality.silt_ug_per_l - mark) >= 0
  }
}

proof fn load_of_last(flows: [Int], sources: [Source]) {
  require flows.size == sources.size > 0

  spec last = sources.size - 1
  claim load(flows, sources)
    == load(flows[..last], sources[..last]) + flows[last] * sources[last].quality.silt_ug_per_l
}

// Each blend of the sources is a blend of their pools, so what holds beside those holds beside it.
proof fn pooling_hides_no_blend(
  shares: [Int],
  sources: [Source],
  flows: [Int],
  pools: [Source],
  limits: Limits,
) {
  require are_pools(pools, sources), holds_back_silt(flows, pools, limits)
  require shares.sum() == flows.sum(), load(shares, sources) == load(flows, pools)
  claim holds_back_silt(shares, sources, limits)

  prove every other: Blend {
    if is_allotment(other.flows, sources, flows.sum()) {
      pooled = Blend { flows: gathered(other.flows, sources, pools) }
      is_allotment(pooled.flows, pools, flows.sum())
        and load(pooled.flows, pools) == load(other.flows, sources)
    }
  } by {
    gathering_keeps_the_blend(other.flows, sources, pools)
  }
}

// The flow that a blend of sources draws from each pool.
spec fn gathered(flows: [Int], sources: [Source], pools: [Source]) -> [Int] {
  claim result.size == pools.size

  if sources.size == 0 or flows.size != sources.size { return pools.map(_ => 0) }
  last = sources.size - 1
  before = gathered(flows[..last], sources[..last], pools)
  at = pools.find_where(each => each.quality == sources[last].quality) else return before
  before.with_item_at(at, before[at] + flows[last])
}

proof fn gathering_keeps_the_blend(flows: [Int], sources: [Source], pools: [Source]) {
  require is_allotment(flows, sources, flows.sum())
  require every source in sources {
    source.capacity == 0 or any each in pools { each.quality == source.quality }
  }

  spec pooled = gathered(flows, sources, pools)
  claim pooled.sum() == flows.sum() and load(pooled, pools) == load(flows, sources)
  claim every p in 0..pools.size { 0 <= pooled[p] <= capacity_for(pools[p].quality, sources) }

  if sources.size > 0 {
    last = sources.size - 1
    gathering_keeps_the_blend(flows[..last], sources[..last], pools)
    load_of_last(flows, sources)
    before = gathered(flows[..last], sources[..last], pools)
    if pools.find_where(each => each.quality == sources[last].quality) is some(at) {
      load_with(before, pools, at, before[at] + flows[last])
    }
  }
}

spec fn Rule.weigh(self, flows: [Int]) -> Int {
  range_list(0, min(flows.size, @excesses.size)).sum(i => flows[i] * @excesses[i])
}

proof fn silt_rule_weighs_the_load(rule: Rule, flows: [Int], sources: [Source], limit: Int) {
  require flows.size == sources.size == rule.excesses.size
  require every i, source in sources { rule.excesses[i] == source.quality.silt_ug_per_l - limit }
  claim rule.weigh(flows) == load(flows, sources) - limit * flows.sum()

  prove every n in 0..=sources.size {
    range_list(0, n).sum(i => flows[i] * rule.excesses[i])
      == range_list(0, n).sum(i => flows[i] * sources[i].quality.silt_ug_per_l)
        - limit * flows[..n].sum()
  }
}

// The clearest blend, which carries `least`, keeps to it. It's the limit itself, unless that blend
// is over the limit. Then it's the most whole µg/L that are within a tenth of what that blend
// shows.
spec fn is_allowance(allowed: Int, least: Int, flow: Int, limit: Int) -> Bool {
  flow > 0
    and least <= allowed * flow
    and if least <= limit * flow {
      allowed == limit
    } else {
      allowed > limit and 10 * allowed <= 11 * least.ceil_div(flow) < 10 * (allowed + 1)
    }
}

proof fn allowance_holds_back_silt(
  flows: [Int],
  clearest: [Int],
  sources: [Source],
  limits: Limits,
  allowed: Int,
) {
  spec (total, limit) = (flows.sum(), limits.max_silt_ug_per_l)

  require clearest.sum() == total, has_least_silt(clearest, sources)
  require total == 0 or is_allowance(allowed, load(clearest, sources), total, limit)
  require load(flows, sources) <= allowed * total

  claim holds_back_silt(flows, sources, limits)
}

// Flows that are over the allowance aren't clear enough beside the clearest blend.
proof fn allowance_is_exact(
  flows: [Int],
  clearest: [Int],
  sources: [Source],
  limits: Limits,
  allowed: Int,
) {
  spec (total, limit, least) = (flows.sum(), limits.max_silt_ug_per_l, load(clearest, sources))

  require is_allotment(flows, sources, total), is_allotment(clearest, sources, total)
  require has_least_silt(clearest, sources)
  require total == 0 or is_allowance(allowed, least, total, limit)

  claim holds_back_silt(flows, sources, limits) == (load(flows, sources) <= allowed * total)

  if load(flows, sources) <= allowed * total {
    allowance_holds_back_silt(flows, clearest, sources, limits, allowed)
  } else {
    other = Blend { flows: clearest }
    prove total > 0

    // The clearest blend is the one that shows them to be too muddy.
    prove not is_clear_enough(load(flows, sources), load(other.flows, sources), total, limit)
  }
}

// With every source wide open, there's no other way to supply as much.
pub proof fn wide_open_holds_back_silt(sources: [Source], limits: Limits) {
  require limits.max_silt_ug_per_l >= 0

  spec flows = sources.map(source => Int(source.capacity))
  claim holds_back_silt(flows, sources, limits)
}
