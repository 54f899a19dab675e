// Searches for the clearest blend of gates.

part proofs/blend

import ./sharing { Sharing, Spread, insets_l_per_s }
import ./water { Quality }

// What the blended water has to be like. A blend that's exactly at a limit meets it.
pub data Limits {
  max_silt_ug_per_l: Int,
  min_oxygen_ug_per_l: Int,
  min_millidegrees: Int,
  max_millidegrees: Int,
}

// A gate, as the search sees it. One that's dry has no capacity.
pub data Source { capacity: Size, quality: Quality }

pub spec fn total_capacity(sources: [Source]) -> Int { sources.sum(source => source.capacity) }

// The flows add up to the total, and each source can pass its own.
pub spec fn is_allotment(flows: [Int], sources: [Source], total: Int) -> Bool {
  flows.size == sources.size
    and flows.sum() == total
    and every i in 0..flows.size { 0 <= flows[i] <= sources[i].capacity }
}

// The µg/s of silt that these flows carry.
pub spec fn load(flows: [Int], sources: [Source]) -> Int {
  range_list(0, min(flows.size, sources.size)).sum(i => flows[i] * sources[i].quality.silt_ug_per_l)
}

// A blend that carries `silt` is only over the limit if one that carries `other` in the same flow
// is too. Even then it's at most a tenth muddier, in whole µg/L.
pub spec fn is_clear_enough(silt: Int, other: Int, flow: Int, limit_ug_per_l: Int) -> Bool {
  if flow == 0 or silt <= limit_ug_per_l * flow { return true }
  other > limit_ug_per_l * flow and 10 * silt.ceil_div(flow) <= 11 * other.ceil_div(flow)
}

// A flow for each source. Unlike a list in code, it has no limits that a proof has to check.
pub spec data Blend { flows: [Int] }

// These flows are clear enough beside every other way to supply as much.
pub spec fn holds_back_silt(flows: [Int], sources: [Source], limits: Limits) -> Bool {
  every other: Blend {
    if is_allotment(other.flows, sources, flows.sum()) {
      is_clear_enough(
        load(flows, sources),
        load(other.flows, sources),
        flows.sum(),
        limits.max_silt_ug_per_l,
      )
    }
  }
}

// One of the limits, as what each source's water is over it by. A blend meets the limit if these,
// weighed by its flows, add up to 0 or less.
type Rule {
  excesses: List<Int>,
  carried: Int = 0,  // What flows that have already been decided add to that sum.
}

fn Rule.total(self, flows: [Int]) -> Int {
  claim result == @weigh(flows)

  var total = 0
  for i, flow in flows { total += flow * @excesses[i] }
  total
}

fn Rule.total_for(self, wishes: [F64]) -> F64 {
  var total = 0.0
  for i, wish in wishes { total += wish * F64(@excesses[i]) }
  total
}

// The rules are in order of importance. If they can't all be met, a later one gives way.
fn rules_for(sources: [Source], limits: Limits) -> [Rule; 4] {
  waters = sources.map(source => source.quality)
  [
    Rule { excesses: waters.map(water => water.silt_ug_per_l - limits.max_silt_ug_per_l) },
    Rule { excesses: waters.map(water => limits.min_oxygen_ug_per_l - water.oxygen_ug_per_l) },
    Rule { excesses: waters.map(water => limits.min_millidegrees - water.millidegrees) },
    Rule { excesses: waters.map(water => water.millidegrees - limits.max_millidegrees) },
  ]
}

// How far a blend misses the limits on silt, oxygen and temperature, and then how muddy it is. A
// lower score is better.
type Score = (Int, Int, Int, Int)

fn score(flows: [Int], rules: [Rule; 4]) -> Score {
  claim result.0 == max(rules[0].weigh(flows), 0)

  var totals = [0; 4]
  for r, rule in rules { totals[r] = rule.total(flows) }

  [silt, oxygen, cold, warm] = totals
  (max(silt, 0), max(oxygen, 0), max(cold, 0) + max(warm, 0), silt)
}

// Returns a flow for each source, which together have about the lowest score that there is.
pub fn search(sources: [Source], total: Size, limits: Limits) -> List<Int> {
  proved require total <= total_capacity(sources) and limits.max_silt_ug_per_l >= 0
  claim is_allotment(result, sources, total)
  claim holds_back_silt(result, sources, limits)

  // The search's tries are limited, so none should go on trading flow between gates that have the
  // same water.
  pools = pool(sources)
  flows = search_pools(pools, total, limits)
  spec pooled = flows
  shares = share_out(flows, pools, sources)
  proof pooling_hides_no_blend(shares, sources, pooled, pools, limits)
  shares
}

// Returns one source for each water that can be drawn, with the capacity of all that have it.
fn pool(sources: [Source]) -> List<Source> {
  claim total_capacity(result) == total_capacity(sources)
  claim are_pools(result, sources)

  var pools = List<Source>()
  for i, source in sources {
    invariant are_pools(pools, sources[..i])

    if pools.find_where(each => each.quality == source.quality) is some(at) {
      pools[at].capacity += source.capacity
    } else if source.capacity > 0 {
      pools.push(source)
    }
  }

  pools
}

// Gives each pool's flow to the first of its sources, as far as they can pass it.
fn share_out(take flows: List<Int>, pools: [Source], sources: [Source]) -> List<Int> {
  proved require are_pools(pools, sources) and is_allotment(flows, pools, flows.sum())
  claim is_allotment(result, sources, (old flows).sum())
  claim load(result, sources) == load(old flows, pools)

  var shares = List.filled(sources.size, 0)
  for i, source in sources {
    invariant flows.size == pools.size and shares.size == sources.size
    invariant every p in 0..pools.size {
      0 <= flows[p] <= capacity_for(pools[p].quality, sources[i..])
    }

    invariant every j in 0..sources.size {
      0 <= shares[j] <= if j < i { sources[j].capacity } else { 0 }
    }

    invariant shares.sum() + flows.sum() == (old flows).sum()
    invariant load(shares, sources) + load(flows, pools) == load(old flows, pools)

    at = pools.find_where(each => each.quality == source.quality) else continue
    share = min(source.capacity, flows[at])
    proof load_with(shares, sources, i, share)
    shares[i] = share
    flows[at] -= share
  }

  shares
}

fn search_pools(sources: [Source], total: Size, limits: Limits) -> List<Int> {
  proved require total <= total_capacity(sources) and limits.max_silt_ug_per_l >= 0
  claim is_allotment(result, sources, total)
  claim holds_back_silt(result, sources, limits)

  var best = clearest_first(sources, total)
  spec clearest = best
  max_silt_ug_per_l = allowed_silt(silt_of(best, sources), total, limits.max_silt_ug_per_l)
  rules = rules_for(sources, Limits { ..limits, max_silt_ug_per_l })

  // No blend is clearer than that one, so only the other limits can be a reason to look further.
  if score(best, rules) is (_, 0, 0, _) { return best }

  proof silt_rule_weighs_the_load(rules[0], best, sources, max_silt_ug_per_l)
  for inset in insets_l_per_s {
    invariant is_allotment(best, sources, total) and rules[0].weigh(best) <= 0

    var flows = allot(solve(sources, total, rules, inset), sources, total)
    polish(edit flows, sources, rules)
    if score(flows, rules) < score(best, rules) { best = flows }
  }

  branch_and_bound(edit best, sources, total, rules)
  proof silt_rule_weighs_the_load(rules[0], best, sources, max_silt_ug_per_l)
  proof allowance_holds_back_silt(best, clearest, sources, limits, max_silt_ug_per_l)
  best
}

// Returns the µg/s of silt that these flows carry.
fn silt_of(flows: [Int], sources: [Source]) -> Int {
  claim if flows.size == sources.size { result == load(flows, sources) }

  var silt = 0
  for i, source in sources { silt += flows[i] * source.quality.silt_ug_per_l }
  silt
}

// Returns the silt limit that a blend is chosen by, given the silt that the clearest one shows. If
// even that's too muddy, a tenth more is allowed, so that oxygen and temperature aren't given up to
// save a trace.
pub fn allowance(clearest_ug_per_l: Int, limit_ug_per_l: Int) -> Int {
  if clearest_ug_per_l <= limit_ug_per_l { return limit_ug_per_l }
  clearest_ug_per_l + clearest_ug_per_l / 10
}

// The same, given the µg/s that the clearest blend carries in this total flow.
fn allowed_silt(least_silt: Int, total: Size, limit_ug_per_l: Int) -> Int {
  claim if total > 0 and limit_ug_per_l >= 0 {
    is_allowance(result, least_silt, total, limit_ug_per_l)
  }

  if total == 0 { return limit_ug_per_l }
  allowance(least_silt.ceil_div(total), limit_ug_per_l)
}

// Says whether flows that didn't come from the search keep the rules that its own always do. Each
// source can pass its flow, and the silt is within the limit, or else the allowance.
pub fn may_suggest(flows: [Int], sources: [Source], limits: Limits) -> Bool {
  proved require flows.size == sources.size and limits.max_silt_ug_per_l >= 0
  claim result
    == (is_allotment(flows, sources, flows.sum()) and holds_back_silt(flows, sources, limits))

  for i, source in sources {
    invariant is_allotment(flows[..i], sources[..i], flows[..i].sum())

    if not 0 <= flows[i] <= source.capacity { return false }
  }

  total = flows.sum()
  clearest = clearest_first(sources, total)
  allowed = allowed_silt(silt_of(clearest, sources), total, limits.max_silt_ug_per_l)
  proof allowance_is_exact(flows, clearest, sources, limits, allowed)
  silt_of(flows, sources) <= allowed * total
}

// The blends in which each source's flow is within these bounds.
type Branch { least: List<Int>, most: List<Int> }

// With whole flows this is a knapsack problem, which has no quick answer. So the search gives up
// after this many branches, divided by the number of sources. That takes a few milliseconds.
const branching_effort = 5000

// Rounding can overlook a blend that only just fits, above all at a small demand. This looks for
// one, by splitting the blends at a flow that came out between two whole numbers, and dropping each
// branch in which even fractions of a L/s would do no better.
fn branch_and_bound(edit best: List<Int>, sources: [Source], total: Size, rules: [Rule; 4]) {
  proved require is_allotment(best, sources, total) and total <= total_capacity(sources)
  claim is_allotment(best, sources, total)
  claim if rules[0].weigh(old best) <= 0 { rules[0].weigh(best) <= 0 }

  var open: List<Branch> = [
    Branch {
      least: List.filled(sources.size, 0),
      most: sources.map(source => Int(source.capacity)),
    },
  ]
  for _ in 0..branching_effort / sources.size {
    branch = open.pop() else return
    wishes = branch.solve(sources, total, rules) else continue
    if not could_beat(wishes, best, rules) { continue }

    flows = allot(wishes, sources, total)
    if score(flows, rules) < score(best, rules) { best = flows }
    open.append(branch.split(wishes))
  }
}

// Finds the branch's best flows that needn't be whole, if it can supply the total.
fn Branch.solve(self, sources: [Source], total: Int, rules: [Rule; 4]) -> List<F64>? {
  left = total - @least.sum()
  if left < 0 or @most.sum() < total { return none }
  if left == 0 { return @least.map(flow => F64(flow)) }

  spare = List.filled_by(sources.size, i => Source { ..sources[i], capacity: @most[i] - @least[i] })
  var rules_left = copy rules
  for edit rule in rules_left { rule.carried = rule.total(@least) }

  extra = solve(spare, left, rules_left, 0.0)
  List.filled_by(sources.size, i => F64(@least[i]) + extra[i])
}

// Returns the two halves on either side of the flow that's furthest from whole, the nearer last.
fn Branch.split(self, wishes: [F64]) -> List<Branch> {
  at = wishes.find_max_by(wish => (wish - wish.round()).abs()) else return []
  below = wishes[at].floor().to_int_clamped(-1, @most[at])
  if (wishes[at] - wishes[at].round()).abs() < 1e-9 or not @least[at] <= below < @most[at] {
    return []
  }

  var lower = copy self, upper = copy self
  lower.most[at] = below
  upper.least[at] = below + 1
  if wishes[at] - F64(below) < 0.5 { [upper, lower] } else { [lower, upper] }
}

// Says whether these flows meet the first limit that the best blend misses, along with those before
// it. If it misses none, they have to be clearer too, by enough to show in whole µg/L.
fn could_beat(wishes: [F64], best: [Int], rules: [Rule; 4]) -> Bool {
  // A rule's total is whole for whole flows, so a half allows for the solver's rounding.
  var totals = [0.0; 4]
  for r, rule in rules { totals[r] = rule.total_for(wishes) - 0.5 }

  [silt, oxygen, cold, warm] = totals
  meets_all = max(max(silt, oxygen), max(cold, warm)) <= 0.0
  match score(best, rules) {
    (0, 0, 0, best_silt) =>
      meets_all and silt <= F64((best_silt.ceil_div(best.sum()) - 1) * best.sum())
    (0, 0, _, _) => meets_all
    else => max(silt, oxygen) <= 0.0
  }
}

// Finds the best flows that needn't be whole. How far each rule is missed is a cost.
fn solve(sources: [Source], total: Int, rules: [Rule; 4], inset_l_per_s: F64) -> List<F64> {
  var program = Sharing(sources, total, cost_count: rules.size)
  for r, rule in rules {
    program.charge(r, rule.weights(sources, total, inset_l_per_s))
  }

  program.break_ties_by(rules[0].weights(sources, total, 0.0))
  program.solve()
}

// Returns the excesses scaled to about 1, and made stricter by the inset. The shares add up to 1,
// so what's carried can be spread over them.
fn Rule.weights(self, sources: [Source], total: Int, inset_l_per_s: F64) -> List<F64> {
  spread = Spread(@excesses, sources)
  tightening = if spread.spans_the_limit() { inset_l_per_s / F64(total) } else { 0.0 }
  scale = F64(max(spread.width(), 1))
  List.filled_by(sources.size, i => if sources[i].capacity > 0 {
    (F64(@excesses[i]) + F64(@carried) / F64(total)) / scale + tightening
  } else {
    0.0
  })
}

// This only has to take back what rounding and the insets cost, which is a few L/s.
const polishing_rounds = 8

// Moves 1 L/s at a time from one source to another, wherever that improves the score.
fn polish(edit flows: List<Int>, sources: [Source], rules: [Rule; 4]) {
  proved require is_allotment(flows, sources, flows.sum())
  claim is_allotment(flows, sources, (old flows).sum())

  var best = score(flows, rules)
  for _ in 0..polishing_rounds {
    at_start = best
    for pair in 0..flows.size * flows.size {
      (from, to) = (pair / flows.size, pair % flows.size)
      if from == to or flows[from] == 0 or flows[to] == sources[to].capacity { continue }

      var moved = copy flows
      moved[from] -= 1
      moved[to] += 1
      new_score = score(moved, rules)
      if new_score < best { (flows, best) = (moved, new_score) }
    }

    if best == at_start { return }
  }
}

// Opens the clearest source, and then the next, until they supply the total.
fn clearest_first(sources: [Source], total: Size) -> List<Int> {
  proved require total <= total_capacity(sources)
  claim is_allotment(result, sources, total)
  claim has_least_silt(result, sources)

  order = List.filled_by(sources.size, i => i).sorted_by(i => sources[i].quality.silt_ug_per_l)
  var flows = List.filled(sources.size, 0), left = Int(total)
  for at, i in order {
    invariant left >= 0 and is_allotment(flows, sources, total - left)
    invariant every k in at..order.size { flows[order[k]] == 0 }
    invariant left == 0 or every k in 0..at { flows[order[k]] == sources[order[k]].capacity }

    // A source is only opened once all that are clearer are wide open.
    invariant is_clearest_first(flows, sources)

    flows[i] = min(sources[i].capacity, left)
    left -= flows[i]
  }

  proof clearest_first_has_least_silt(flows, sources)
  flows
}

// Turns wished-for flows into whole ones that are possible, whatever was wished. Each rounding
// error is carried on to the next source, so that they don't add up.
pub fn allot(wishes: [F64], sources: [Source], total: Size) -> List<Int> {
  proved require total <= total_capacity(sources)
  claim is_allotment(result, sources, total)

  var flows = List<Int>(), left = Int(total), wished = 0.0
  var spare = sources.sum(source => source.capacity)
  for i, source in sources {
    invariant spare == total_capacity(sources[i..]) and 0 <= left <= spare
    invariant is_allotment(flows, sources[..i], total - left)

    spare -= source.capacity
    wished += wishes[i]
    wanted = (wished - F64(total - left)).round()
    flow = wanted.to_int_clamped(max(left - spare, 0), min(source.capacity, left))
    flows.push(flow)
    left -= flow
  }

  flows
}
