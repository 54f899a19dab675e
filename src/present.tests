import random
import ./advice { Gate }
import ./blend { Limits }
import ./samples { gate }

// Returns every way to share a flow between three gates.
fn splits_of(total: Int) -> List<List<Int>> {
  var splits = List<List<Int>>()
  for a in 0..=total {
    for b in 0..=total - a { splits.push([a, b, total - a - b]) }
  }

  splits
}

fn can_pass(flows: [Int], gates: [Gate], waters: [Quality?]) -> Bool {
  [0, 1, 2].all(
    i => flows[i] == 0 or (waters[i] is not none and flows[i] <= gates[i].capacity_l_per_s)
  )
}

fn carried(flows: [Int], waters: [Quality?], part_of: fn(Quality) -> Int) -> Int {
  [0, 1, 2].sum(i => if waters[i] is some(water) { flows[i] * part_of(water) } else { 0 })
}

fn shown_silt(flows: [Int], waters: [Quality?]) -> Int {
  carried(flows, waters, water => water.silt_ug_per_l).ceil_div(flows.sum())
}

// The rule for present flows, worked out plainly, with every blend tried to find the clearest.
fn plainly_keeps(
  present: Present,
  otherwise: Advice,
  request: Request,
  waters: [Quality?],
) -> Bool {
  (flows, demand, limits) = (present.flows_l_per_s, request.demand_l_per_s, request.limits)
  if flows == otherwise.flows() { return true }
  if flows.sum() != demand or not can_pass(flows, request.gates, waters) { return false }

  blends = splits_of(demand).filter(split => can_pass(split, request.gates, waters))
  least = blends.map(split => shown_silt(split, waters)).min() else panic("the flows are a blend")
  silt = shown_silt(flows, waters)
  warmth = carried(flows, waters, water => water.millidegrees)
  carried(flows, waters, water => water.oxygen_ug_per_l) >= limits.min_oxygen_ug_per_l * demand
    and limits.min_millidegrees * demand <= warmth <= limits.max_millidegrees * demand
    and (silt <= shown_silt(otherwise.flows(), waters) + present.margin_ug_per_l
      or (silt <= limits.max_silt_ug_per_l and not otherwise.is_acceptable))
    and (silt <= limits.max_silt_ug_per_l
      or (least > limits.max_silt_ug_per_l and 10 * silt <= 11 * least))
}

// The numbers are small, so that blends are often exactly at a limit or the margin.
test "present flows are kept just when a plain version of the rule says so" (seed: u64) {
  var rng = random.new(seed)
  gates = List.filled_by(3, _ => gate(0, rng.below(9)))
  waters = List<Quality?>.filled_by(3, _ => if rng.chance(0.1) {
    none
  } else {
    Quality {
      millidegrees: rng.below(10),
      silt_ug_per_l: rng.between(20, 30),
      oxygen_ug_per_l: rng.below(10),
    }
  })

  limits = Limits {
    max_silt_ug_per_l: rng.between(18, 28),
    min_oxygen_ug_per_l: 3,
    min_millidegrees: 2,
    max_millidegrees: 7,
  }

  request = Request { gates, demand_l_per_s: rng.below(7), limits }
  otherwise = advise(request, waters)
  expect not otherwise.is_unchanged

  margin_ug_per_l = rng.below(6)
  totals = [request.demand_l_per_s, rng.below(7)]
  for flows in totals.flat_map(splits_of) {
    present = Present { flows_l_per_s: flows, margin_ug_per_l }
    advice = advise(Request { ..request, present }, waters)
    if plainly_keeps(present, otherwise, request, waters) {
      expect advice.flows() == flows and advice.is_unchanged
      expect advice.clearest_gate == otherwise.clearest_gate
    } else {
      expect advice == otherwise
    }
  }
}
