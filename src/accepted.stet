// Exactly which inputs the library accepts, for the claims to go by. The limits are written out,
// and aren't taken from input.stet, so that a slip in either one fails a proof.

import ./advice { Gate, Request }
import ./basin { Contour, volume_below, widens_upward }
import ./input { Refusal }
import ./lake { Conditions }
import ./plan { Hour, Plan, PlanRefusal, Shift }
import ./present { Present }
import ./river { Inflow, total_flow }
import ./setup { Band, Setup }
import ./water { Quality }
import ./weather { Weather }

pub spec fn is_setup(setup: Setup) -> Bool {
  is_basin(setup.contours)
    and are_bands(setup.bands, crest_of(setup.contours))
    and 0 <= setup.sediment.settling_mm_per_day <= 10_000
    and 0 <= setup.sediment.bed_oxygen_mg_per_m2_day <= 20_000
}

pub spec fn is_basin(contours: [Contour]) -> Bool {
  2 <= contours.size <= 400_001
    and contours[0].height_mm == 0
    and contours[1].area_m2 >= 1
    and widens_upward(contours)
    and contours.all(each => each.height_mm <= 400_000 and each.area_m2 <= 10_000_000_000)
    and 1 <= volume_below(contours, crest_of(contours)) <= 80_000_000_000_000
}

pub spec fn crest_of(contours: [Contour]) -> Int { contours.last()?.height_mm else 0 }
pub spec fn top_of(bands: [Band]) -> Int { bands.last()?.top_mm else 0 }

pub spec fn are_bands(bands: [Band], crest_mm: Int) -> Bool {
  every i, band in bands {
    top_of(bands[..i]) < band.top_mm <= crest_mm and is_water(band.quality)
  }
}

pub spec fn is_water(quality: Quality) -> Bool {
  0 <= quality.millidegrees <= 40_000
    and 0 <= quality.silt_ug_per_l <= 100_000_000
    and 0 <= quality.oxygen_ug_per_l <= 30_000
}

pub spec fn are_conditions(conditions: Conditions) -> Bool {
  1 <= conditions.seconds <= 86_400
    and is_weather(conditions.weather)
    and are_inflows(conditions.inflows)
    and every release in conditions.releases {
      0 <= release.height_mm <= 400_000 and 0 <= release.flow_l_per_s <= 100_000_000
    }
}

spec fn is_weather(weather: Weather) -> Bool {
  -70_000 <= weather.air_millidegrees <= 60_000
    and 0 <= weather.humidity_percent <= 100
    and 0 <= weather.cloud_percent <= 100
    and 0 <= weather.sunlight_w_per_m2 <= 2000
    and 0 <= weather.wind_mm_per_s <= 100_000
    and 0 <= weather.rain_um_per_hour <= 300_000
}

pub spec fn are_inflows(inflows: [Inflow]) -> Bool {
  total_flow(inflows) <= 100_000_000 and every inflow in inflows {
    inflow.flow_l_per_s >= 0
      and is_water(inflow.quality)
      and 0 <= inflow.distance_m <= 1_000_000
      and 1 <= inflow.width_m <= 100_000
  }
}

pub spec fn is_request(request: Request) -> Bool {
  limits = request.limits
  request.gates.size <= 64
    and 0 <= request.demand_l_per_s <= 100_000_000
    and 0 <= limits.max_silt_ug_per_l <= 100_000_000
    and 0 <= limits.min_oxygen_ug_per_l <= 30_000
    and 0 <= limits.min_millidegrees <= limits.max_millidegrees <= 40_000
    and (if request.present is some(present) { is_present(present, request.gates) })
    and every gate in request.gates {
      0 <= gate.height_mm <= 400_000 and 0 <= gate.capacity_l_per_s <= 100_000_000
    }
}

spec fn is_present(present: Present, gates: [Gate]) -> Bool {
  present.flows_l_per_s.size == gates.size
    and 0 <= present.margin_ug_per_l <= 100_000_000
    and every flow in present.flows_l_per_s { 0 <= flow <= 100_000_000 }
}

pub spec fn is_plan(plan: Plan) -> Bool {
  is_request(Request { gates: plan.gates, demand_l_per_s: 0, limits: plan.limits })
    and 1 <= hours_in(plan.shifts) <= 336
    and every shift in plan.shifts {
      is_shift(shift, plan.gates) and every hour in shift.hours { are_conditions(step_of(hour)) }
    }
}

pub spec fn hours_in(shifts: [Shift]) -> Int { shifts.sum(shift => shift.hours.size) }

// This leaves out what's in its hours.
pub spec fn is_shift(shift: Shift, gates: [Gate]) -> Bool {
  0 <= shift.demand_l_per_s <= 100_000_000
    and 1 <= shift.hours.size <= 336
    and if shift.own_flows_l_per_s is some(flows) {
      flows.size == gates.size and every i, flow in flows { 0 <= flow <= gates[i].capacity_l_per_s }
    }
}

pub spec fn step_of(hour: Hour) -> Conditions {
  Conditions {
    seconds: 3600,
    weather: hour.weather,
    inflows: hour.inflows,
    releases: hour.other_releases,
  }
}

// Each of these says that a refusal quotes the number that it names, and that this is outside the
// range that it gives.

pub spec fn is_fault_in_setup(refusal: Refusal, setup: Setup) -> Bool {
  is_fault_in_basin(refusal, setup.contours)
    or is_fault_in_bands(refusal, setup.bands)
    or match refusal.input {
      :settling_mm_per_day => quotes(refusal, setup.sediment.settling_mm_per_day)
      :bed_oxygen_mg_per_m2_day => quotes(refusal, setup.sediment.bed_oxygen_mg_per_m2_day)
      else => false
    }
}

pub spec fn is_fault_in_basin(refusal: Refusal, contours: [Contour]) -> Bool {
  match (refusal.input, contours.get(refusal.index)) {
    (:contour_count, _) => quotes(refusal, contours.size)
    (:contour_height_mm, some(contour)) => quotes(refusal, contour.height_mm)
    (:contour_area_m2, some(contour)) => quotes(refusal, contour.area_m2)
    (:basin_litres, _) => quotes(refusal, volume_below(contours, crest_of(contours)))
    else => false
  }
}

pub spec fn is_fault_in_bands(refusal: Refusal, bands: [Band]) -> Bool {
  band = bands.get(refusal.index) else return false
  if refusal.input is :band_top_mm { return quotes(refusal, band.top_mm) }
  is_fault_in_water(refusal, band.quality)
}

spec fn is_fault_in_water(refusal: Refusal, quality: Quality) -> Bool {
  match refusal.input {
    :millidegrees => quotes(refusal, quality.millidegrees)
    :silt_ug_per_l => quotes(refusal, quality.silt_ug_per_l)
    :oxygen_ug_per_l => quotes(refusal, quality.oxygen_ug_per_l)
    else => false
  }
}

pub spec fn is_fault_in_conditions(refusal: Refusal, conditions: Conditions) -> Bool {
  weather = conditions.weather
  match (refusal.input, conditions.releases.get(refusal.index)) {
    (:seconds, _) => quotes(refusal, conditions.seconds)
    (:air_millidegrees, _) => quotes(refusal, weather.air_millidegrees)
    (:humidity_percent, _) => quotes(refusal, weather.humidity_percent)
    (:cloud_percent, _) => quotes(refusal, weather.cloud_percent)
    (:sunlight_w_per_m2, _) => quotes(refusal, weather.sunlight_w_per_m2)
    (:wind_mm_per_s, _) => quotes(refusal, weather.wind_mm_per_s)
    (:rain_um_per_hour, _) => quotes(refusal, weather.rain_um_per_hour)
    (:gate_height_mm, some(release)) => quotes(refusal, release.height_mm)
    (:release_flow_l_per_s, some(release)) => quotes(refusal, release.flow_l_per_s)
    else => is_fault_in_inflows(refusal, conditions.inflows)
  }
}

pub spec fn is_fault_in_inflows(refusal: Refusal, inflows: [Inflow]) -> Bool {
  inflow = inflows.get(refusal.index) else return false
  match refusal.input {
    :inflow_l_per_s => quotes(refusal, inflow.flow_l_per_s)
    :river_distance_m => quotes(refusal, inflow.distance_m)
    :river_width_m => quotes(refusal, inflow.width_m)
    :total_inflow_l_per_s => quotes(refusal, total_flow(inflows[..refusal.index + 1]))
    else => is_fault_in_water(refusal, inflow.quality)
  }
}

pub spec fn is_fault_in_request(refusal: Refusal, request: Request) -> Bool {
  limits = request.limits
  match (refusal.input, request.gates.get(refusal.index)) {
    (:gate_count, _) => quotes(refusal, request.gates.size)
    (:gate_height_mm, some(gate)) => quotes(refusal, gate.height_mm)
    (:gate_capacity_l_per_s, some(gate)) => quotes(refusal, gate.capacity_l_per_s)
    (:demand_l_per_s, _) => quotes(refusal, request.demand_l_per_s)
    (:max_silt_ug_per_l, _) => quotes(refusal, limits.max_silt_ug_per_l)
    (:min_oxygen_ug_per_l, _) => quotes(refusal, limits.min_oxygen_ug_per_l)
    (:min_millidegrees, _) => quotes(refusal, limits.min_millidegrees)
    (:max_millidegrees, _) => quotes(refusal, limits.max_millidegrees)
    else => request.present is some(present) and is_fault_in_present(refusal, present)
  }
}

spec fn is_fault_in_present(refusal: Refusal, present: Present) -> Bool {
  match (refusal.input, present.flows_l_per_s.get(refusal.index)) {
    (:present_flow_count, _) => quotes(refusal, present.flows_l_per_s.size)
    (:present_flow_l_per_s, some(flow)) => quotes(refusal, flow)
    (:margin_ug_per_l, _) => quotes(refusal, present.margin_ug_per_l)
    else => false
  }
}

// The number is also in the shift and the hour that the refusal gives.
pub spec fn is_fault_in_plan(fault: PlanRefusal, plan: Plan) -> Bool {
  refusal = fault.refusal
  if fault.shift is some(s) {
    shift = plan.shifts.get(s) else return false
    h = fault.hour else return is_fault_in_shift(refusal, shift)
    return shift.hours.get(h) is some(hour) and is_fault_in_conditions(refusal, step_of(hour))
  }

  fault.hour is none
    and if refusal.input is :total_hour_count {
      quotes(refusal, hours_in(plan.shifts))
    } else {
      is_fault_in_request(refusal, Request {
        gates: plan.gates,
        demand_l_per_s: 0,
        limits: plan.limits,
      })
    }
}

pub spec fn is_fault_in_shift(refusal: Refusal, shift: Shift) -> Bool {
  match (refusal.input, shift.own_flows_l_per_s) {
    (:demand_l_per_s, _) => quotes(refusal, shift.demand_l_per_s)
    (:shift_hour_count, _) => quotes(refusal, shift.hours.size)
    (:own_flow_count, some(flows)) => quotes(refusal, flows.size)
    (:own_flow_l_per_s, some(flows)) =>
      flows.get(refusal.index) is some(flow) and quotes(refusal, flow)
    else => false
  }
}

spec fn quotes(refusal: Refusal, number: Int) -> Bool {
  refusal.value == number and not refusal.low <= number <= refusal.high
}
