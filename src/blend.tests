import random
import ./samples { drinkable, quality }

fn source(capacity: Size, celsius: F64, silt: Int, oxygen: Int = 10) -> Source {
  Source { capacity, quality: quality(celsius, silt, oxygen) }
}

test "just enough muddier water is added to cool the clearest" {
  sources = [source(9000, 8.0, silt: 20), source(9000, 24.0, silt: 2)]
  expect search(sources, 4000, drinkable) == [1000, 3000]
}

test "three gates are blended when two limits bind" {
  sources = [
    source(9000, 8.0, silt: 3, oxygen: 0),
    source(9000, 12.0, silt: 20, oxygen: 8),
    source(9000, 24.0, silt: 1, oxygen: 6),
  ]
  expect search(sources, 6000, drinkable) == [1154, 462, 4384]
}

test "temperature gives way before silt does" {
  sources = [source(9000, 8.0, silt: 82), source(9000, 24.0, silt: 2)]
  expect search(sources, 4000, drinkable) == [400, 3600]
}

test "temperature gives way before oxygen does" {
  sources = [source(9000, 8.0, silt: 1, oxygen: 0), source(9000, 28.0, silt: 2, oxygen: 6)]
  expect search(sources, 600, drinkable) == [100, 500]
}

test "when all the water is too muddy, a little more silt is taken on to cool it" {
  sources = [source(9000, 8.0, silt: 60), source(9000, 24.0, silt: 50)]
  expect search(sources, 4000, drinkable) == [1000, 3000]
}

fn random_sources(edit rng: random.Rng, count: Size, largest: Int) -> List<Source> {
  List.filled_by(count, _ => Source {
    capacity: if rng.chance(0.1) { 0 } else { rng.between(1, largest) },
    quality: Quality {
      millidegrees: rng.below(32_000),
      silt_ug_per_l: rng.below(if rng.chance(0.2) { 2_000_000 } else { 15_000 }),
      oxygen_ug_per_l: rng.below(11_000),
    },
  })
}

// Returns the silt, oxygen and warmth that these flows carry.
fn loads(flows: [Int], sources: [Source]) -> (Int, Int, Int) {
  var silt = 0, oxygen = 0, warmth = 0
  for i, source in sources {
    silt += flows[i] * source.quality.silt_ug_per_l
    oxygen += flows[i] * source.quality.oxygen_ug_per_l
    warmth += flows[i] * source.quality.millidegrees
  }

  (silt, oxygen, warmth)
}

fn meets(flows: [Int], sources: [Source], limits: Limits) -> Bool {
  (silt, oxygen, warmth) = loads(flows, sources)
  total = flows.sum()
  silt <= limits.max_silt_ug_per_l * total
    and oxygen >= limits.min_oxygen_ug_per_l * total
    and limits.min_millidegrees * total <= warmth <= limits.max_millidegrees * total
}

// Tries every blend of four sources in tenths of the total, and returns the clearest that's
// drinkable.
fn best_in_tenths(sources: [Source], total: Int) -> List<Int>? {
  var drinkable_blends = List<List<Int>>()
  for a in 0..=10 {
    for b in 0..=10 - a {
      for c in 0..=10 - a - b {
        flows = [a, b, c, 10 - a - b - c].map(tenths => tenths * total / 10)
        fits = [0, 1, 2, 3].all(i => flows[i] <= sources[i].capacity)
        if fits and meets(flows, sources, drinkable) { drinkable_blends.push(flows) }
      }
    }
  }

  drinkable_blends.min_by(flows => loads(flows, sources).0)
}

test "it's drinkable and as clear as the best that trying every tenth finds" (seed: u32) {
  var rng = random.new(seed)
  sources = random_sources(edit rng, 4, 100_000)
  best = best_in_tenths(sources, 100_000) else return
  flows = search(sources, 100_000, drinkable)
  expect meets(flows, sources, drinkable)
  expect loads(flows, sources).0 <= loads(best, sources).0
}

test "a hidden blend of many gates is matched, even within narrow limits" (seed: u32) {
  var rng = random.new(seed)
  sources = random_sources(edit rng, rng.between(2, 16), 1_000_000)
  hidden = sources.map(source => rng.below(source.capacity + 1))
  total = hidden.sum()
  if total < 100_000 { return }

  // These leave more room than moving 4 L/s between any two sources could use up.
  (silt, oxygen, warmth) = loads(hidden, sources)
  limits = Limits {
    max_silt_ug_per_l: silt / total + 100,
    min_oxygen_ug_per_l: oxygen / total - 2,
    min_millidegrees: warmth / total - 3,
    max_millidegrees: warmth / total + 3,
  }

  expect meets(search(sources, total, limits), sources, limits)
}

// Counts the limits that a blend meets, in order of importance, as far as the first that it misses.
fn limits_kept(flows: [Int], sources: [Source], limits: Limits) -> Int {
  (silt, oxygen, _) = loads(flows, sources)
  if silt > limits.max_silt_ug_per_l * flows.sum() { return 0 }
  if oxygen < limits.min_oxygen_ug_per_l * flows.sum() { return 1 }
  if meets(flows, sources, limits) { 3 } else { 2 }
}

// What an operator sees of a blend: the limits that it keeps and, if that's all of them, its silt
// in µg/L. Lower is better.
fn rank(flows: [Int], sources: [Source], limits: Limits) -> (Int, Int) {
  kept = limits_kept(flows, sources, limits)
  (-kept, if kept == 3 { loads(flows, sources).0.ceil_div(flows.sum()) } else { 0 })
}

// Returns every way for these sources to supply the total.
fn every_blend(sources: [Source], total: Int) -> List<List<Int>> {
  first = sources.first() else return [[]]
  later = sources[1..].sum(each => each.capacity)
  var blends = List<List<Int>>()
  for flow in max(total - later, 0)..=min(total, first.capacity) {
    for rest in every_blend(sources[1..], total - flow) { blends.push([flow] + rest) }
  }

  blends
}

// Returns the limits that a blend is chosen by. If even the clearest of these blends is too muddy,
// the silt may be a tenth over what that one shows.
fn with_allowance(limits: Limits, blends: [List<Int>], sources: [Source]) -> Limits {
  clearest = blends.map(flows => loads(flows, sources).0.ceil_div(flows.sum())).min()
    else panic("no blend supplies the total")
  if clearest <= limits.max_silt_ug_per_l { return limits }
  Limits { ..limits, max_silt_ug_per_l: clearest * 11 / 10 }
}

// Returns limits that a random blend of these sources meets, with at most `room` to spare on each.
fn limits_near_a_blend(edit rng: random.Rng, sources: [Source], total: Size, room: Int) -> Limits {
  shares = sources.map(_ => rng.float())
  hidden = allot(shares.map(share => share / shares.sum() * F64(total)), sources, total)
  (silt, oxygen, warmth) = loads(hidden, sources)
  Limits {
    max_silt_ug_per_l: silt.ceil_div(total) + rng.between(0, room),
    min_oxygen_ug_per_l: oxygen / total - rng.between(0, room),
    min_millidegrees: warmth / total - rng.between(0, room),
    max_millidegrees: warmth.ceil_div(total) + rng.between(0, room),
  }
}

// Compares the search with trying every blend, for random sources that can supply this total.
fn expect_the_best(edit rng: random.Rng, count: Size, total: Size) {
  var sources = random_sources(edit rng, count, 2 * total)
  if sources.sum(each => each.capacity) < total { sources[0].capacity = total }
  if rng.chance(0.2) { sources[0].quality = sources[1].quality }
  if rng.chance(0.1) { sources[1].quality.silt_ug_per_l = 100_000_000 }

  blends = every_blend(sources, total)
  room = [0, 10, 100, 1000][rng.below(4)]
  near = limits_near_a_blend(edit rng, sources, total, room)
  for limits in [drinkable, near, Limits { ..near, max_silt_ug_per_l: 0 }] {
    allowed = with_allowance(limits, blends, sources)
    expect rank(search(sources, total, limits), sources, allowed)
      == blends.map(flows => rank(flows, sources, allowed)).min()
  }
}

test "at a small demand, no blend of up to four gates is better" (seed: u32) {
  var rng = random.new(seed)
  for count in 2..=4 { expect_the_best(edit rng, count, rng.between(1, 40)) }
}

test "at an ordinary demand, no blend of two or three gates is better" (seed: u32) {
  var rng = random.new(seed)
  expect_the_best(edit rng, 2, rng.between(41, 10_000))
  expect_the_best(edit rng, 3, rng.between(41, 200))
}

// Returns sources that can supply the total, and whose silt is within a third of each other's. Most
// often that's too muddy to drink. Their oxygen and warmth often tie.
fn after_a_flood(edit rng: random.Rng, count: Size, total: Size) -> List<Source> {
  least_silt = [8000, 9999, 10_001, 50_000, 75_000_000][rng.below(5)]
  spread = [1, least_silt / 10, least_silt / 3][rng.below(3)]
  var sources = random_sources(edit rng, count, 2 * total)
  sources[0].capacity = total
  for edit each in sources {
    each.quality.silt_ug_per_l = least_silt + rng.between(0, spread)
    if rng.chance(0.3) { each.quality.oxygen_ug_per_l = 0 }
    if rng.chance(0.3) { each.quality.millidegrees = 24_000 }
  }

  sources
}

// How far a blend is from each limit, in order of importance, and then its silt in µg/L.
fn shortfalls(flows: [Int], sources: [Source], limits: Limits) -> (Int, Int, Int, Int) {
  (silt, oxygen, warmth) = loads(flows, sources)
  total = flows.sum()
  (
    max(silt - limits.max_silt_ug_per_l * total, 0),
    max(limits.min_oxygen_ug_per_l * total - oxygen, 0),
    (warmth - warmth.clamp(limits.min_millidegrees * total, limits.max_millidegrees * total)).abs(),
    silt.ceil_div(total),
  )
}

test "after a flood, no blend of two gates is nearer the limits, or as near and clearer" (
  seed: u32,
) {
  var rng = random.new(seed)
  total = rng.between(1, 3000)
  sources = after_a_flood(edit rng, 2, total)
  blends = every_blend(sources, total)
  allowed = with_allowance(drinkable, blends, sources)
  expect shortfalls(search(sources, total, drinkable), sources, allowed)
    == blends.map(flows => shortfalls(flows, sources, allowed)).min()
}

test "after a flood, many gates are blended as if the allowance were the limit" (seed: u32) {
  var rng = random.new(seed)
  total = rng.between(1, 10.pow(rng.between(1, 8)))
  sources = after_a_flood(edit rng, rng.between(2, 16), total)
  only_silt = Limits {
    ..drinkable,
    min_oxygen_ug_per_l: 0,
    min_millidegrees: 0,
    max_millidegrees: 40_000,
  }

  allowed = with_allowance(drinkable, [search(sources, total, only_silt)], sources)
  expect search(sources, total, drinkable) == search(sources, total, allowed)
}

// Counts the times in 200 that the search misses limits which some blend meets.
fn false_misses(count: Size, least: Size, most: Size, room: Int) -> Int {
  var rng = random.new(1), misses = 0
  for _ in 0..200 {
    total = rng.between(least, most)
    var sources = random_sources(edit rng, count, 2 * total)
    sources[0].capacity = total
    limits = limits_near_a_blend(edit rng, sources, total, room)
    if not meets(search(sources, total, limits), sources, limits) { misses += 1 }
  }

  misses
}

test "a blend that only just fits is found among more gates too" {
  set_time_limit(120s)

  expect false_misses(4, 41, 10_000, room: 0) == 0
  expect false_misses(8, 41, 10_000, room: 10) == 0
  expect false_misses(8, 5, 40, room: 100) == 0
}

test "a narrow range of temperatures doesn't derail the solver" {
  sources = [(61, 19_517, 3362, 8838), (76, 29_068, 13_969, 8846), (3, 5820, 547_233, 2588)].map(
    ((capacity, millidegrees, silt_ug_per_l, oxygen_ug_per_l)) => Source {
      capacity,
      quality: Quality { millidegrees, silt_ug_per_l, oxygen_ug_per_l },
    }
  )
  limits = Limits {
    max_silt_ug_per_l: 11_457,
    min_oxygen_ug_per_l: 8844,
    min_millidegrees: 26_805,
    max_millidegrees: 26_806,
  }

  expect search(sources, 38, limits) == [9, 29, 0]
}

test "gates that share their water don't hide a blend" {
  waters = [
    source(26, 8.0, silt: 9, oxygen: 3),
    source(26, 17.0, silt: 11, oxygen: 4),
    source(26, 20.0, silt: 24, oxygen: 10),
  ]
  sources = waters.flat_map(water => List.filled(3, water))
  limits = Limits {
    max_silt_ug_per_l: 12_000,
    min_oxygen_ug_per_l: 4000,
    min_millidegrees: 14_000,
    max_millidegrees: 14_500,
  }

  expect meets([14, 0, 0, 24, 0, 0, 3, 0, 0], sources, limits)
  expect meets(search(sources, 41, limits), sources, limits)
}

// Returns the same waters, each behind up to four gates that share its capacity, and some dry
// gates.
fn behind_more_gates(edit rng: random.Rng, sources: [Source]) -> List<Source> {
  var gates = copy sources
  for _ in 0..3 {
    for i, source in sources {
      capacity = rng.below(max(gates[i].capacity, 1))
      gates[i].capacity -= capacity
      gates.push(Source { ..source, capacity })
    }

    gates.push(source(0, 0.0, silt: 0, oxygen: 0))
  }

  gates
}

test "the blend depends on the water that can be drawn, and not on how many gates reach it" (
  seed: u32,
) {
  var rng = random.new(seed)
  total = rng.between(1, 10.pow(rng.between(1, 4)))
  var sources = random_sources(edit rng, rng.between(2, 5), 2 * total)
  sources[0].capacity = total
  limits = limits_near_a_blend(edit rng, sources, total, room: [0, 10, 100, 1000][rng.below(4)])
  gates = behind_more_gates(edit rng, sources)
  expect rank(search(gates, total, limits), gates, limits)
    == rank(search(sources, total, limits), sources, limits)
}
