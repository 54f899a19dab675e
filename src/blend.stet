// Searches for the clearest blend of gates.

import ./water { Quality }

// What the blended water has to be like. A blend that's exactly at a limit meets it.
pub data Limits {
  max_silt_ug_per_l: Int,
  min_oxygen_ug_per_l: Int,
  min_millidegrees: Int,
  max_millidegrees: Int,
}

// A gate, as the search sees it. One that's dry has no capacity.
pub data Source { capacity: Size, quality: Quality }

pub spec fn total_capacity(sources: [Source]) -> Int { sources.sum(source => source.capacity) }

// The flows add up to the total, and each source can pass its own.
pub spec fn is_allotment(flows: [Int], sources: [Source], total: Int) -> Bool {
  flows.size == sources.size
    and flows.sum() == total
    and every i in 0..flows.size { 0 <= flows[i] <= sources[i].capacity }
}

// Returns a flow for each source.
pub fn search(sources: [Source], total: Size) -> List<Int> {
  proved require total <= total_capacity(sources)
  claim is_allotment(result, sources, total)

  allot(clearest_first(sources, total), sources, total)
}

fn clearest_first(sources: [Source], total: Int) -> List<F64> {
  order = List.filled_by(sources.size, i => i).sorted_by(i => sources[i].quality.silt_ug_per_l)
  var wishes = List.filled(sources.size, 0.0), left = total
  for i in order {
    flow = min(sources[i].capacity, left)
    wishes[i] = F64(flow)
    left -= flow
  }

  wishes
}

// Turns wished-for flows into whole ones that are possible, whatever was wished. Each rounding
// error is carried on to the next source, so that they don't add up.
fn allot(wishes: [F64], sources: [Source], total: Size) -> List<Int> {
  proved require total <= total_capacity(sources)
  claim is_allotment(result, sources, total)

  var flows = List<Int>(), left = Int(total), wished = 0.0
  var spare = sources.sum(source => source.capacity)
  for i, source in sources {
    invariant spare == total_capacity(sources[i..]) and 0 <= left <= spare
    invariant is_allotment(flows, sources[..i], total - left)

    spare -= source.capacity
    wished += wishes[i]
    wanted = (wished - F64(total - left)).round()
    flow = wanted.to_int_clamped(max(left - spare, 0), min(source.capacity, left))
    flows.push(flow)
    left -= flow
  }

  flows
}
