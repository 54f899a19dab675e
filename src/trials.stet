// Searches for flows to hold throughout a shift. What a gate draws changes the water that comes to
// it later, so flows are only ever judged by running the shift with them.

import /reservoir { Reservoir }
import ./accepted
import ./advice { Request, sources_of }
import ./blend { Limits, Source, is_allotment }
import ./faults { Faults, worse_of }
import ./plan { Hour, seconds_per_hour }
import ./rehearsal { HourOutlook, run_hour, water_at }
import ./steady { Waters }

// Nearly all of an outlook's time goes on trials. So refining stops once it has run the shift this
// many times over, and it then gets a little more if there's an allowance to use.
const refining_runs = 6
const allowance_runs = 2

// The flows add up to no more than the demand, and each is within its gate's capacity. A gate at or
// above the surface gets none.
pub spec fn can_be_suggested(flows: [Int], request: Request, surface_mm: Int) -> Bool {
  flows.size == request.gates.size
    and flows.sum() <= request.demand_l_per_s
    and every i, gate in request.gates {
      0 <= flows[i] <= if gate.height_mm < surface_mm { gate.capacity_l_per_s } else { 0 }
    }
}

// Returns a flow for each gate. The request and the hours have to have been checked.
pub fn suggest(reservoir: Reservoir, request: Request, hours: [Hour]) -> List<Int> {
  proved require accepted.is_request(request)
  claim can_be_suggested(result, request, reservoir.surface_mm())

  waters = water_at(request.gates, reservoir)
  ordinary = advice.advise_afresh(request, waters).flows()
  var search = Search {
    reservoir,
    request,
    hours,
    sources: sources_of(request.gates, waters),
    limits: request.limits,
    last_seen: List.filled(hours.size, waters),
  }

  _ = search.attempt(ordinary)
  if search.best().worst.is_acceptable(request.limits) { return ordinary }

  search.secure_supply(ordinary.sum())
  search.try_each_gate_alone()
  search.refine(refining_runs)
  if search.best().worst.silt_ug_per_l > request.limits.max_silt_ug_per_l {
    search.set_allowance()
    search.refine(allowance_runs)

    // That may have turned up clearer flows, which lower the allowance.
    search.set_allowance()
  }

  search.best().flows
}

// Flows, and how they did in the hours that they've been run for.
type Trial {
  flows: List<Int>,
  worst: Faults = Faults {},    // Each is that of its own worst hour.
  total_litres_short: Int = 0,  // In all of those hours together.
  waters: List<Waters> = [],    // For each hour.
}

// The worst hour comes first, so water is only held back if that leaves more for it.
fn Trial.shortfall(self) -> (Int, Int) { (@worst.litres_short, @total_litres_short) }

// A lower score is better. Water is never held back for its quality.
fn Trial.score(self, allowed_silt_ug_per_l: Int) -> ((Int, Int), (Int, Int, Int, Int)) {
  (@shortfall(), @worst.quality_score(allowed_silt_ug_per_l))
}

type Search {
  reservoir: read Reservoir,  // As the shift begins.
  request: Request,
  hours: [Hour],
  sources: List<Source>,
  limits: Limits,  // What flows are chosen by, which may include the allowance.
  last_seen: List<Waters>,  // For each hour.
  finished: List<Trial> = [],  // Those that were run to the end of the shift, from the best down.
  dropped: List<List<Int>> = [],  // The flows of the others.
  hours_left: Int = 0,  // For refining.
}
  claim every trial in @finished { fits(trial.flows, @sources, @request.demand_l_per_s) }

spec fn fits(flows: [Int], sources: [Source], demand: Int) -> Bool {
  is_allotment(flows, sources, flows.sum()) and flows.sum() <= demand
}

fn Search.best(self) -> read Trial { @finished[0] }

// Runs the shift with these flows, and says whether they're the new best. More hours can only make
// them worse, so they're dropped as soon as they're no better.
fn Search.attempt(edit self, flows: [Int]) -> Bool {
  proved require fits(flows, @sources, @request.demand_l_per_s)

  if @dropped.has(flows) or @finished.any(trial => trial.flows == flows) { return false }

  allowed = @limits.max_silt_ug_per_l
  var reservoir = copy @reservoir, trial = Trial { flows }
  var waters = water_at(@request.gates, reservoir)
  for h, hour in @hours {
    seen = run_hour(edit reservoir, @request, hour, flows)
    @hours_left -= 1
    @last_seen[h] = waters_seen(flows, waters, seen)
    waters = seen.at_gates

    litres_short = @request.demand_l_per_s * seconds_per_hour - seen.litres
    trial.total_litres_short += litres_short
    trial.worst = worse_of(trial.worst, Faults(litres_short, seen.quality, @limits))
    if @finished.first() is some(best) and trial.score(allowed) >= best.score(allowed) {
      @dropped.push(flows)
      return false
    }
  }

  trial.waters = @last_seen
  @finished.insert(0, trial)
  true
}

// An open gate is known by what it delivered, and a shut one by its water as the hour began.
fn waters_seen(flows: [Int], at_start: Waters, hour: HourOutlook) -> Waters {
  Waters.filled_by(flows.size, i => if flows[i] == 0 {
    if hour.at_gates[i] is none { none } else { at_start[i] }
  } else {
    delivery = hour.deliveries[i]
    if delivery.litres < flows[i] * seconds_per_hour { none } else { delivery.quality }
  })
}

// Returns the L/s that the best flows deliver in their worst hour, rounded down.
fn Search.supply(self) -> Int {
  @request.demand_l_per_s - @best().worst.litres_short.ceil_div(seconds_per_hour)
}

// If a gate runs dry, this looks for the largest total that lasts the shift, up to `most`.
fn Search.secure_supply(edit self, most: Int) {
  proved require 0 <= most <= @request.demand_l_per_s

  if @supply() < most { _ = @attempt(@lowest_first(most)) }

  // Drawing less is often no help, and the first try shows that.
  var too_much = most, total = @supply() + 1
  while @supply() < total < too_much {
    _ = @attempt(@lowest_first(total))
    if @supply() < total { too_much = total }
    total = (@supply() + too_much) / 2
  }
}

// The lowest gates are the last to run dry.
fn Search.lowest_first(self, total: Size) -> List<Int> {
  claim fits(result, @sources, total)

  var flows = List.filled(@sources.size, 0), left = Int(total)
  for i in List.filled_by(flows.size, i => i).sorted_by(i => @request.gates[i].height_mm) {
    flows[i] = min(@sources[i].capacity, left)
    left -= flows[i]
  }

  flows
}

fn Search.try_each_gate_alone(edit self) {
  proved require @request.demand_l_per_s >= 0

  (count, demand) = (@sources.size, @request.demand_l_per_s)
  for gate in 0..count {
    if @sources[gate].capacity < demand { continue }
    _ = @attempt(List.filled_by(count, i => if i == gate { demand } else { 0 }))
  }
}

// Raises the silt limit to a tenth over the clearest flows so far, if even those are too muddy.
fn Search.set_allowance(edit self) {
  // Flows only count as clearer if they give as much water.
  clearest = @finished.min_by(trial => (trial.shortfall(), trial.worst.silt_ug_per_l))
    else panic("nothing has been tried")
  allowed = blend.allowance(clearest.worst.silt_ug_per_l, @request.limits.max_silt_ug_per_l)
  @limits.max_silt_ug_per_l = allowed
  @finished.sort_by(trial => trial.score(allowed))
  @dropped.clear()
}

// Shares the best flows' total among the gates in better ways. Proposals can't foresee that other
// flows would bring other water, so while a limit is missed it also tries moving flow blindly.
fn Search.refine(edit self, runs: Int) {
  (count, total) = (@sources.size, @best().flows.sum())
  if total == 0 { return }

  @hours_left = runs * @hours.size
  @follow_proposals()
  for step in [total / 2, total / 4, total / 8, 1, total / 16, total / 64] {
    for pair in 0..count * count {
      if @hours_left <= 0 or @best().worst.is_acceptable(@limits) { return }

      (from, to, best) = (pair / count, pair % count, @best().flows)
      moved = min(min(step, best[from]), @sources[to].capacity - best[to])
      if from == to or moved == 0 { continue }

      var flows = copy best
      flows[from] -= moved
      flows[to] += moved
      if @attempt(flows) { @follow_proposals() }
    }
  }
}

// A proposal that has been tried before costs no hours, so there's a limit on rounds as well.
const proposing_rounds = 12

// Tries the blend that would be best for the water that the best flows met, and if that fails, for
// the water that it met itself. If both fail, it was too bold, as when a gate draws down the mud
// above it. The gates that it opened further may then only go half as far.
fn Search.follow_proposals(edit self) {
  var too_much = List<Int?>.filled(@sources.size, none)
  for _ in 0..proposing_rounds {
    invariant every i, flow in too_much { (flow else 0) <= @sources[i].capacity }

    if @hours_left <= 0 { return }

    best = copy @best().flows
    total = best.sum()
    sources = List.filled_by(best.size, i => match too_much[i] {
      some(flow) => Source { ..@sources[i], capacity: max((best[i] + flow) / 2, best[i]) }
      none => @sources[i]
    })

    flows = steady.propose(@best().waters, sources, total, @limits)
    if flows == best { return }
    if @attempt(flows) or @attempt(steady.propose(@last_seen, sources, total, @limits)) { continue }

    for i, flow in flows {
      if flow > best[i] { too_much[i] = flow }
    }
  }
}
