// Finds the steady flows whose worst hours are best, supposing that the water at each gate is known
// for every hour and doesn't depend on the flows.

import ./blend { Limits, Source, allot, is_allotment, total_capacity }
import ./faults { Faults, worse_of }
import ./mixture { Mixture }
import ./plan { seconds_per_hour }
import ./sharing { Sharing, Spread, insets_l_per_s }
import ./water { Quality }

// The water at each gate in one hour, or none where it doesn't last the hour.
pub type Waters = List<Quality?>

// A few of the hours usually decide the flows, so a long shift is solved for those alone. They're
// found in up to this many rounds, each of which adds the hours in which the last answer did worst.
const rounds = 8

// Returns a flow for each source, of which only the capacity is used.
pub fn propose(hours: [Waters], sources: [Source], total: Size, limits: Limits) -> List<Int> {
  proved require total <= total_capacity(sources)
  claim is_allotment(result, sources, total)

  var deciding: List<Waters> = [hours[0]]
  var flows = solve_whole(deciding, sources, total, limits)
  for _ in 0..rounds {
    count = deciding.size
    faults = hours.map(waters => faults_of(waters, flows, limits))
    for hour in worst_hours(faults) { deciding.push_unique(hours[hour]) }
    if deciding.size == count { break }

    flows = solve_whole(deciding, sources, total, limits)
  }

  flows
}

fn faults_of(waters: Waters, flows: [Int], limits: Limits) -> Faults {
  var mixed = Mixture {}
  for i, water in waters {
    if water is not none { mixed.pour(flows[i], water) }
  }

  Faults((flows.sum() - mixed.amount) * seconds_per_hour, mixed.quality(limits), limits)
}

fn worst_hours(faults: [Faults]) -> List<Size> {
  [
    faults.find_max_by(each => each.litres_short),
    faults.find_max_by(each => each.silt_ug_per_l),
    faults.find_max_by(each => each.oxygen_short_ug_per_l),
    faults.find_max_by(each => each.millidegrees_out),
  ].filter_map(hour => hour)
}

// Rounding can tip a blend over a limit, so it's also sought a little inside them, as advice is.
fn solve_whole(hours: [Waters], sources: [Source], total: Size, limits: Limits) -> List<Int> {
  proved require total <= total_capacity(sources)
  claim is_allotment(result, sources, total)

  choices =
    insets_l_per_s.map(inset => allot(solve(hours, sources, total, limits, inset), sources, total))
  choices.min_by(flows => {
    var worst = Faults {}
    for waters in hours { worst = worse_of(worst, faults_of(waters, flows, limits)) }
    (worst.litres_short, worst.quality_score(limits.max_silt_ug_per_l))
  }) else never
}

// What's made as small as it can be in its worst hour, in order of importance.
type Goal = shortfall | excess_silt | oxygen | temperature | silt

// One hour makes a goal at least the blend's mean of these amounts, of which each gate has one.
type Bound { goal: Goal, amounts: List<Int> }

// A gate with no water adds nothing to the blend.
fn Bound.new(goal: Goal, waters: Waters, amount: fn(Quality) -> Int) -> Bound {
  Bound { goal, amounts: waters.map(water => water.map(amount) else 0) }
}

fn bounds_for(waters: Waters, limits: Limits) -> List<Bound> {
  [
    Bound { goal: :shortfall, amounts: waters.map(water => if water is none { 1 } else { 0 }) },
    Bound(:excess_silt, waters, water => water.silt_ug_per_l - limits.max_silt_ug_per_l),
    Bound(:oxygen, waters, water => limits.min_oxygen_ug_per_l - water.oxygen_ug_per_l),
    Bound(:temperature, waters, water => limits.min_millidegrees - water.millidegrees),
    Bound(:temperature, waters, water => water.millidegrees - limits.max_millidegrees),
    Bound(:silt, waters, water => water.silt_ug_per_l),
  ]
}

// Finds the best flows that needn't be whole. Each goal is a cost.
fn solve(
  hours: [Waters],
  sources: [Source],
  total: Int,
  limits: Limits,
  inset_l_per_s: F64,
) -> List<F64> {
  var program = Sharing(sources, total, cost_count: Goal.all.size)
  bounds = hours.flat_map(waters => bounds_for(waters, limits))
  for goal in Goal.all {
    // A goal's hours are compared with each other, so they all need the same scale.
    own = bounds.filter(bound => bound.goal == goal)
    largest = own.flat_map(bound => bound.amounts.map(amount => amount.abs())).max() else 0
    for bound in own {
      // One that no gate is over can't hold the blend back.
      if bound.amounts.all(amount => amount <= 0) { continue }

      spread = Spread(bound.amounts, sources)
      tightening = if spread.spans_the_limit() {
        inset_l_per_s * F64(spread.width()) / F64(total)
      } else {
        0.0
      }

      program.charge(
        Int(goal),
        bound.amounts.map(amount => (F64(amount) + tightening) / F64(largest)),
      )
    }
  }

  program.solve()
}
