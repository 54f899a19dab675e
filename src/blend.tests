import random
import ./samples { drinkable, quality }

fn source(capacity: Size, celsius: F64, silt: Int, oxygen: Int = 10) -> Source {
  Source { capacity, quality: quality(celsius, silt, oxygen) }
}

test "just enough muddier water is added to cool the clearest" {
  sources = [source(9000, 8.0, silt: 20), source(9000, 24.0, silt: 2)]
  expect search(sources, 4000, drinkable) == [1000, 3000]
}

test "three gates are blended when two limits bind" {
  sources = [
    source(9000, 8.0, silt: 3, oxygen: 0),
    source(9000, 12.0, silt: 20, oxygen: 8),
    source(9000, 24.0, silt: 1, oxygen: 6),
  ]
  expect search(sources, 6000, drinkable) == [1154, 462, 4384]
}

test "temperature gives way before silt does" {
  sources = [source(9000, 8.0, silt: 82), source(9000, 24.0, silt: 2)]
  expect search(sources, 4000, drinkable) == [400, 3600]
}

test "temperature gives way before oxygen does" {
  sources = [source(9000, 8.0, silt: 1, oxygen: 0), source(9000, 28.0, silt: 2, oxygen: 6)]
  expect search(sources, 600, drinkable) == [100, 500]
}

test "when all the water is too muddy, the clearest is used even if it's too warm" {
  sources = [source(9000, 8.0, silt: 60), source(9000, 24.0, silt: 50)]
  expect search(sources, 4000, drinkable) == [0, 4000]
}

fn random_sources(edit rng: random.Rng, count: Size, largest: Int) -> List<Source> {
  List.filled_by(count, _ => Source {
    capacity: if rng.chance(0.1) { 0 } else { rng.between(1, largest) },
    quality: Quality {
      millidegrees: rng.below(32_000),
      silt_ug_per_l: rng.below(if rng.chance(0.2) { 2_000_000 } else { 15_000 }),
      oxygen_ug_per_l: rng.below(11_000),
    },
  })
}

// Returns the silt, oxygen and warmth that these flows carry.
fn loads(flows: [Int], sources: [Source]) -> (Int, Int, Int) {
  var silt = 0, oxygen = 0, warmth = 0
  for i, source in sources {
    silt += flows[i] * source.quality.silt_ug_per_l
    oxygen += flows[i] * source.quality.oxygen_ug_per_l
    warmth += flows[i] * source.quality.millidegrees
  }

  (silt, oxygen, warmth)
}

fn meets(flows: [Int], sources: [Source], limits: Limits) -> Bool {
  (silt, oxygen, warmth) = loads(flows, sources)
  total = flows.sum()
  silt <= limits.max_silt_ug_per_l * total
    and oxygen >= limits.min_oxygen_ug_per_l * total
    and limits.min_millidegrees * total <= warmth <= limits.max_millidegrees * total
}

// Tries every blend of four sources in tenths of the total, and returns the clearest that's
// drinkable.
fn best_in_tenths(sources: [Source], total: Int) -> List<Int>? {
  var drinkable_blends = List<List<Int>>()
  for a in 0..=10 {
    for b in 0..=10 - a {
      for c in 0..=10 - a - b {
        flows = [a, b, c, 10 - a - b - c].map(tenths => tenths * total / 10)
        fits = [0, 1, 2, 3].all(i => flows[i] <= sources[i].capacity)
        if fits and meets(flows, sources, drinkable) { drinkable_blends.push(flows) }
      }
    }
  }

  drinkable_blends.min_by(flows => loads(flows, sources).0)
}

test "it's drinkable and as clear as the best that trying every tenth finds" (seed: u32) {
  var rng = random.new(seed)
  sources = random_sources(edit rng, 4, 100_000)
  best = best_in_tenths(sources, 100_000) else return
  flows = search(sources, 100_000, drinkable)
  expect meets(flows, sources, drinkable)
  expect loads(flows, sources).0 <= loads(best, sources).0
}

test "a hidden blend of many gates is matched, even within narrow limits" (seed: u32) {
  var rng = random.new(seed)
  sources = random_sources(edit rng, rng.between(2, 16), 1_000_000)
  hidden = sources.map(source => rng.below(source.capacity + 1))
  total = hidden.sum()
  if total < 100_000 { return }

  // These leave more room than moving 4 L/s between any two sources could use up.
  (silt, oxygen, warmth) = loads(hidden, sources)
  limits = Limits {
    max_silt_ug_per_l: silt / total + 100,
    min_oxygen_ug_per_l: oxygen / total - 2,
    min_millidegrees: warmth / total - 3,
    max_millidegrees: warmth / total + 3,
  }

  expect meets(search(sources, total, limits), sources, limits)
}
