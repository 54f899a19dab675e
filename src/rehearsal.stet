// Runs one hour with the gates set, and judges what they deliver.

import /reservoir { Reservoir }
import ./advice { Gate, Request }
import ./blend { Limits }
import ./mixture { Misses, Mixture }
import ./outflow { Delivery }
import ./overturn { Layering }
import ./plan { Hour, seconds_per_hour }
import ./replay
import ./water { Quality }

// What would happen in one hour.
pub data HourOutlook {
  litres: Int,        // From all the gates together.
  quality: Quality?,  // Of their blend, if anything flows.
  misses: Misses,
  deliveries: List<Delivery>,  // One for each gate.
  overturned: Bool,

  // These are as the hour ends.
  surface_mm: Int,
  layering: Layering,
  at_gates: List<Quality?>,  // The water at each gate. A dry gate has none.
}

spec fn litres_in(deliveries: [Delivery]) -> Int { deliveries.sum(each => each.litres) }

spec fn silt_in(deliveries: [Delivery]) -> Int {
  deliveries.sum(each => each.litres * (each.quality?.silt_ug_per_l else 0))
}

spec fn oxygen_in(deliveries: [Delivery]) -> Int {
  deliveries.sum(each => each.litres * (each.quality?.oxygen_ug_per_l else 0))
}

spec fn warmth_in(deliveries: [Delivery]) -> Int {
  deliveries.sum(each => each.litres * (each.quality?.millidegrees else 0))
}

// Each miss is reported exactly when the hour's deliveries, mixed together, have it.
pub spec fn is_honest(hour: HourOutlook, demand_l_per_s: Int, limits: Limits) -> Bool {
  (deliveries, misses, litres) = (hour.deliveries, hour.misses, litres_in(hour.deliveries))
  hour.litres == litres
    and misses.too_little_water == (litres < demand_l_per_s * 3600)
    and misses.too_muddy == (silt_in(deliveries) > limits.max_silt_ug_per_l * litres)
    and misses.too_little_oxygen == (oxygen_in(deliveries) < limits.min_oxygen_ug_per_l * litres)
    and misses.too_cold == (warmth_in(deliveries) < limits.min_millidegrees * litres)
    and misses.too_warm == (warmth_in(deliveries) > limits.max_millidegrees * litres)
}

// Steps the reservoir through an hour that has been checked, with a flow for each gate.
pub fn run_hour(
  edit reservoir: Reservoir,
  request: Request,
  hour: Hour,
  flows: [Int],
) -> HourOutlook {
  claim is_honest(result, request.demand_l_per_s, request.limits)
  claim result.surface_mm == reservoir.surface_mm()
  claim replay.foretells(result, old reservoir, request.gates, flows, hour)
  claim replay.is_still(replay.after_hour(old reservoir, request.gates, flows, hour), reservoir)

  gates = request.gates
  releases = hour.releases(gates, flows)
  report = reservoir.step(hour.conditions(releases)) catch refusal { panic("unchecked: {refusal}") }

  deliveries = copy report.deliveries[..gates.size]
  mixed = pour_together(deliveries)
  HourOutlook {
    litres: mixed.amount,
    quality: mixed.quality(request.limits),
    misses: mixed.misses(request.demand_l_per_s * seconds_per_hour, request.limits),
    deliveries,
    overturned: report.overturned,
    surface_mm: reservoir.surface_mm(),
    layering: reservoir.layering(),
    at_gates: water_at(gates, reservoir),
  }
}

fn pour_together(deliveries: [Delivery]) -> Mixture {
  claim result.amount == litres_in(deliveries) and result.silt == silt_in(deliveries)
  claim result.oxygen == oxygen_in(deliveries) and result.warmth == warmth_in(deliveries)

  var mixed = Mixture {}
  for each in deliveries { mixed.pour(each.litres, each.quality) }
  mixed
}

pub fn water_at(gates: [Gate], reservoir: Reservoir) -> List<Quality?> {
  gates.map(gate => reservoir.quality_at(gate.height_mm))
}
