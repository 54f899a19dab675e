// The range of each number that the caller supplies.
//
// The ranges are tested here, and aren't on the types of the exports, because a broken `where`
// stops a C program. An operator's typing mistake should only be refused.

pub const max_height_mm = 400_000
pub const max_flow_l_per_s = 100_000_000
pub const max_millidegrees = 40_000
pub const max_silt_mg_per_l = 100_000
pub const max_oxygen_mg_per_l = 30
const max_gates = 64
const max_hours = 336

// A number that the caller supplies, with its lowest and highest values.
pub table Input            | low: Int | high: Int {
  millidegrees             | 0        | max_millidegrees
  silt_ug_per_l            | 0        | max_silt_mg_per_l * 1000
  oxygen_ug_per_l          | 0        | max_oxygen_mg_per_l * 1000
  contour_count            | 2        | max_height_mm + 1
  contour_height_mm        | 0        | max_height_mm
  contour_area_m2          | 0        | 10_000_000_000
  basin_litres             | 1        | 80_000_000_000_000
  band_top_mm              | 1        | max_height_mm
  seconds                  | 1        | 86_400
  gate_height_mm           | 0        | max_height_mm
  release_flow_l_per_s     | 0        | max_flow_l_per_s
  air_millidegrees         | -70_000  | 60_000
  humidity_percent         | 0        | 100
  cloud_percent            | 0        | 100
  sunlight_w_per_m2        | 0        | 2000
  wind_mm_per_s            | 0        | 100_000
  rain_um_per_hour         | 0        | 300_000
  settling_mm_per_day      | 0        | 10_000
  bed_oxygen_mg_per_m2_day | 0        | 20_000
  inflow_l_per_s           | 0        | max_flow_l_per_s
  total_inflow_l_per_s     | 0        | max_flow_l_per_s
  river_distance_m         | 0        | 1_000_000
  river_width_m            | 1        | 100_000
  gate_count               | 0        | max_gates
  gate_capacity_l_per_s    | 0        | max_flow_l_per_s
  demand_l_per_s           | 0        | max_flow_l_per_s
  max_silt_ug_per_l        | 0        | max_silt_mg_per_l * 1000
  min_oxygen_ug_per_l      | 0        | max_oxygen_mg_per_l * 1000
  min_millidegrees         | 0        | max_millidegrees
  max_millidegrees         | 0        | max_millidegrees
  shift_hour_count         | 1        | max_hours
  total_hour_count         | 1        | max_hours
  own_flow_count           | 0        | max_gates
  own_flow_l_per_s         | 0        | max_flow_l_per_s
  present_flow_count       | 0        | max_gates
  present_flow_l_per_s     | 0        | max_flow_l_per_s
  margin_ug_per_l          | 0        | max_silt_mg_per_l * 1000
}

// Says which number was refused, and the range that it had to be in. If it came from a list,
// `index` is its position there, and otherwise that's 0.
pub data Refusal { input: Input, index: Int, value: Int, low: Int, high: Int }

Refusal is Shown {
  fn text(self) -> Text {
    "{@input.name} (item {@index}) is {@value}, but has to be from {@low} to {@high}"
  }
}

pub fn Input.check(self, value: Int, index: Int = 0) fails Refusal {
  @check_between(value, @low, @high, index)
}

// For a number whose range depends on others, such as a height that has to be above the last one.
pub fn Input.check_from(self, value: Int, low: Int, index: Int) fails Refusal {
  @check_between(value, low, @high, index)
}

pub fn Input.check_between(self, value: Int, low: Int, high: Int, index: Int) fails Refusal {
  claim succeeds == (low <= value <= high)
  claim if fails refusal { refusal == Refusal { input: self, index, value, low, high } }

  if not low <= value <= high { fail Refusal { input: self, index, value, low, high } }
}
