// The linear program that both searches solve, to share a total flow among the sources. Its
// unknowns are each source's share of the total, and then some costs that the search wants to keep
// low.

import ./blend { Source }
import ./simplex { Constraint }

pub type Sharing {
  source_count: Size,
  cost_count: Size,
  total: Int,
  constraints: List<Constraint> = [],
  goals: List<List<F64>> = [],  // In order of importance.
}

// The total is supplied first, within the capacities. Then each cost in turn is made as low as it
// can be.
pub fn Sharing.new(sources: [Source], total: Int, cost_count: Size) -> Sharing {
  var sharing = Sharing { source_count: sources.size, cost_count, total }

  // The shares add up to 1 at most, and the first goal is to get them there.
  sharing.constraints.push(Constraint {
    weights: sharing.of_shares(List.filled(sources.size, 1.0)),
    most: 1.0,
  })

  sharing.goals.push(sharing.of_shares(List.filled(sources.size, -1.0)))
  for i, source in sources {
    sharing.constraints.push(Constraint {
      weights: sharing.only(i),
      most: F64(source.capacity) / F64(total),
    })
  }

  for cost in 0..cost_count { sharing.goals.push(sharing.only(sources.size + cost)) }
  sharing
}

// Makes a cost at least the blend's mean of these amounts, of which each source has one.
pub fn Sharing.charge(edit self, cost: Size, take amounts: List<F64>) {
  var weights = @of_shares(amounts)
  weights[@source_count + cost] = -1.0
  @constraints.push(Constraint { weights, most: 0.0 })
}

// Of blends whose costs are equal, prefers the one with the lowest mean of these amounts.
pub fn Sharing.break_ties_by(edit self, take amounts: List<F64>) {
  @goals.push(@of_shares(amounts))
}

// Returns the best flows, which needn't be whole.
pub fn Sharing.solve(self) -> List<F64> {
  unknowns = simplex.minimize(@source_count + @cost_count, @goals, @constraints)
  unknowns[..@source_count].map(share => share * F64(@total))
}

// Returns these weights for the shares, followed by none for the costs.
fn Sharing.of_shares(self, take weights: List<F64>) -> List<F64> {
  weights.grow_by(@cost_count, 0.0)
  weights
}

// Returns weights that pick out one unknown.
fn Sharing.only(self, unknown: Int) -> List<F64> {
  List.filled_by(@source_count + @cost_count, i => if i == unknown { 1.0 } else { 0.0 })
}

// The best blend often sits right on a limit, and rounding it to whole L/s can tip it over. So it's
// also sought inside the limits, by what moving this many L/s between sources could change.
pub const insets_l_per_s = [0.0, 0.25, 2.0]

// How far under a limit and how far over it the sources' waters go. It always takes in 0, which is
// the limit itself.
pub type Spread { lowest: Int, highest: Int }

// Each source is over the limit by its excess. One with no capacity doesn't count.
pub fn Spread.new(excesses: [Int], sources: [Source]) -> Spread {
  var lowest = 0, highest = 0
  for i, excess in excesses {
    if sources[i].capacity > 0 {
      (lowest, highest) = (min(lowest, excess), max(highest, excess))
    }
  }

  Spread { lowest, highest }
}

// No move of 1 L/s between sources changes the blend's excess by more than this.
pub fn Spread.width(self) -> Int { @highest - @lowest }

// If every source meets the limit, or none does, rounding can't tip a blend over it.
pub fn Spread.spans_the_limit(self) -> Bool { @lowest < 0 < @highest }
