// Searches for flows to hold throughout a shift. What a gate draws changes the water that comes to
// it later, so flows are only ever judged by running the shift with them.

import /reservoir { Reservoir }
import ./advice { Request, source_of }
import ./blend { Limits, Source }
import ./faults { Faults, worse_of }
import ./plan { Hour, seconds_per_hour }
import ./rehearsal { HourOutlook, run_hour, water_at }
import ./steady { Waters }

// Returns a flow for each gate. The request and the hours have to have been checked.
pub fn suggest(reservoir: Reservoir, request: Request, hours: [Hour]) -> List<Int> {
  waters = water_at(request.gates, reservoir)
  ordinary = advice.advise(request, waters).draws.map(draw => draw.flow_l_per_s)
  sources = List.filled_by(waters.size, i => source_of(request.gates[i], waters[i]))
  var search = Search {
    reservoir,
    request,
    hours,
    sources,
    expected: List.filled(hours.size, waters),
  }

  search.attempt(ordinary)
  if search.is_acceptable() { return ordinary }

  search.secure_supply(ordinary.sum())
  search.try_each_gate_alone()
  search.follow_proposals()
  search.best().flows
}

// Flows, and the faults of the worst hours that they've been run for.
type Trial { flows: List<Int>, worst: Faults = Faults {} }

// A lower one is better. Water is only held back if that leaves more for the worst hour, and never
// for its quality.
fn Trial.supply_score(self) -> (Int, Int) { (@worst.litres_short, -@flows.sum()) }

fn Trial.score(self, allowed_silt_ug_per_l: Int) -> ((Int, Int), (Int, Int, Int, Int)) {
  (@supply_score(), @worst.quality_score(allowed_silt_ug_per_l))
}

type Search {
  reservoir: read Reservoir,  // As the shift begins.
  request: Request,
  hours: [Hour],
  sources: List<Source>,
  expected: List<Waters>,  // For each hour, as they were last seen.
  tried: List<List<Int>> = [],
  finished: List<Trial> = [],  // Those that were run to the end of the shift.
}

fn Search.clearest(self) -> read Trial {
  @finished.min_by(trial => (trial.supply_score(), trial.worst.silt_ug_per_l))
    else panic("nothing has been tried")
}

// This is the silt limit, or the allowance until flows are found that keep the limit.
fn Search.allowed_silt(self) -> Int {
  blend.allowed_silt(@clearest().worst.silt_ug_per_l, 1, @request.limits.max_silt_ug_per_l)
}

fn Search.best(self) -> read Trial {
  allowed = @allowed_silt()
  @finished.min_by(trial => trial.score(allowed)) else panic("nothing has been tried")
}

fn Search.is_acceptable(self) -> Bool { @best().worst.is_acceptable(@request.limits) }

// Runs the shift with these flows, for as long as they could still matter.
fn Search.attempt(edit self, flows: [Int]) {
  if @tried.has(flows) { return }
  @tried.push(flows)

  var reservoir = copy @reservoir, trial = Trial { flows }
  var waters = water_at(@request.gates, reservoir)
  for h, hour in @hours {
    seen = run_hour(edit reservoir, @request, hour, flows)
    @expected[h] = waters_seen(flows, waters, seen)
    waters = seen.at_gates

    litres_short = @request.demand_l_per_s * seconds_per_hour - seen.litres
    trial.worst = worse_of(trial.worst, Faults(litres_short, seen.quality, @request.limits))
    if @is_beaten(trial) { return }
  }

  @finished.push(trial)
}

// An open gate is known by what it delivered, and a shut one by its water as the hour began.
fn waters_seen(flows: [Int], at_start: Waters, hour: HourOutlook) -> Waters {
  Waters.filled_by(flows.size, i => if flows[i] == 0 {
    if hour.at_gates[i] is none { none } else { at_start[i] }
  } else {
    delivery = hour.deliveries[i]
    if delivery.litres < flows[i] * seconds_per_hour { none } else { delivery.quality }
  })
}

// More hours can only make a trial worse. So it can be dropped once it's behind the best, unless it
// may yet lower the allowance.
fn Search.is_beaten(self, trial: Trial) -> Bool {
  if @finished.is_empty() { return false }

  (allowed, clearest) = (@allowed_silt(), @clearest())
  may_lower_allowance = allowed > @request.limits.max_silt_ug_per_l
    and trial.supply_score() == clearest.supply_score()
    and trial.worst.silt_ug_per_l < clearest.worst.silt_ug_per_l
  trial.score(allowed) > @best().score(allowed) and not may_lower_allowance
}

// Returns the L/s that the best flows deliver in their worst hour, rounded down.
fn Search.supply(self) -> Int {
  @request.demand_l_per_s - @best().worst.litres_short.ceil_div(seconds_per_hour)
}

// If a gate runs dry, this looks for the largest total that lasts the shift, up to `most`.
fn Search.secure_supply(edit self, most: Int) {
  if @supply() < most { @attempt(@lowest_first(most)) }

  // Drawing less is often no help, and the first try shows that.
  var too_much = most, total = @supply() + 1
  while @supply() < total < too_much {
    @attempt(@lowest_first(total))
    if @supply() < total { too_much = total }
    total = (@supply() + too_much) / 2
  }
}

// The lowest gates are the last to run dry.
fn Search.lowest_first(self, total: Int) -> List<Int> {
  var flows = List.filled(@sources.size, 0), left = total
  for i in List.filled_by(flows.size, i => i).sorted_by(i => @request.gates[i].height_mm) {
    flows[i] = min(@sources[i].capacity, left)
    left -= flows[i]
  }

  flows
}

fn Search.try_each_gate_alone(edit self) {
  (count, demand) = (@sources.size, @request.demand_l_per_s)
  for gate in 0..count {
    if @sources[gate].capacity < demand { continue }
    @attempt(List.filled_by(count, i => if i == gate { demand } else { 0 }))
  }
}

const proposals = 5

// Tries the blend that would be best for the water that was last seen. That changes the water a
// little, so it goes on until the same blend comes up again.
fn Search.follow_proposals(edit self) {
  for _ in 0..proposals {
    flows = @proposal() else return
    @attempt(flows)
  }
}

// The allowance is only known once the clearest blend has been tried, so that comes first.
fn Search.proposal(self) -> List<Int>? {
  total = @best().flows.sum()
  if total == 0 { return none }

  for max_silt_ug_per_l in [@request.limits.max_silt_ug_per_l, @allowed_silt()] {
    flows =
      steady.propose(@expected, @sources, total, Limits { ..@request.limits, max_silt_ug_per_l })
    if not @tried.has(flows) { return flows }
  }

  none
}
