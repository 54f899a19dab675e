// Runs one hour with the gates set, and judges what they deliver.

import /reservoir { Reservoir }
import ./advice { Draw, Gate, Misses, Request, flow_in, oxygen_in, silt_in, warmth_in }
import ./blend { Limits }
import ./outflow { Delivery }
import ./overturn { Layering }
import ./plan { Hour, seconds_per_hour }
import ./replay
import ./water { Quality }

// What would happen in one hour.
pub data HourOutlook {
  litres: Int,        // From all the gates together.
  quality: Quality?,  // Of their blend, if anything flows.
  misses: Misses,
  deliveries: List<Delivery>,  // One for each gate.
  overturned: Bool,

  // These are as the hour ends.
  surface_mm: Int,
  layering: Layering,
  at_gates: List<Quality?>,  // The water at each gate. A dry gate has none.
}

// Each miss is reported exactly when the hour's deliveries, mixed together, have it.
pub spec fn is_honest(hour: HourOutlook, demand_l_per_s: Int, limits: Limits) -> Bool {
  draws = hour.deliveries.map(each => Draw { flow_l_per_s: each.litres, quality: each.quality })
  (misses, litres) = (hour.misses, flow_in(draws))
  hour.litres == litres
    and misses.too_little_water == (litres < demand_l_per_s * 3600)
    and misses.too_muddy == (silt_in(draws) > limits.max_silt_ug_per_l * litres)
    and misses.too_little_oxygen == (oxygen_in(draws) < limits.min_oxygen_ug_per_l * litres)
    and misses.too_cold == (warmth_in(draws) < limits.min_millidegrees * litres)
    and misses.too_warm == (warmth_in(draws) > limits.max_millidegrees * litres)
}

// Steps the reservoir through an hour that has been checked, with a flow for each gate.
pub fn run_hour(
  edit reservoir: Reservoir,
  request: Request,
  hour: Hour,
  flows: [Int],
) -> HourOutlook {
  claim is_honest(result, request.demand_l_per_s, request.limits)
  claim result.surface_mm == reservoir.surface_mm()
  claim replay.foretells(result, old reservoir, request.gates, flows, hour)
  claim replay.is_still(replay.after_hour(old reservoir, request.gates, flows, hour), reservoir)

  gates = request.gates
  releases = hour.releases(gates, flows)
  report = reservoir.step(hour.conditions(releases)) catch refusal { panic("unchecked: {refusal}") }

  deliveries = copy report.deliveries[..gates.size]
  draws = deliveries.map(each => Draw { flow_l_per_s: each.litres, quality: each.quality })
  blend = advice.judge(draws, request.demand_l_per_s * seconds_per_hour, request.limits, none)
  HourOutlook {
    litres: blend.flow_l_per_s,
    quality: blend.quality,
    misses: blend.misses,
    deliveries,
    overturned: report.overturned,
    surface_mm: reservoir.surface_mm(),
    layering: reservoir.layering(),
    at_gates: water_at(gates, reservoir),
  }
}

pub fn water_at(gates: [Gate], reservoir: Reservoir) -> List<Quality?> {
  gates.map(gate => reservoir.quality_at(gate.height_mm))
}
