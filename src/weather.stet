import ./input { Input, Refusal }

// The weather over the reservoir.
pub data Weather {
  air_millidegrees: Int,
  humidity_percent: Int,
  cloud_percent: Int,      // Clouds keep heat in. Their shade belongs in the sunlight.
  sunlight_w_per_m2: Int,  // What reaches the surface.
  wind_mm_per_s: Int,      // Measured 10 m above the water.
  rain_um_per_hour: Int,   // 1,000 µm are 1 mm.
}

pub fn Weather.check(self) fails Refusal {
  Input.air_millidegrees.check(@air_millidegrees)
  Input.humidity_percent.check(@humidity_percent)
  Input.cloud_percent.check(@cloud_percent)
  Input.sunlight_w_per_m2.check(@sunlight_w_per_m2)
  Input.wind_mm_per_s.check(@wind_mm_per_s)
  Input.rain_um_per_hour.check(@rain_um_per_hour)
}

pub const air_kg_per_m3 = 1.2

pub fn Weather.air_celsius(self) -> F64 { F64(@air_millidegrees) / 1000.0 }
pub fn Weather.wind_m_per_s(self) -> F64 { F64(@wind_mm_per_s) / 1000.0 }

// Returns the litres that fall on each m² in a second.
pub fn Weather.rainfall(self) -> F64 { F64(@rain_um_per_hour) / 1000.0 / 3600.0 }

// Returns the kilograms of air that trade heat and vapor with each m² of water in a second. Even in
// a calm, convection does as much as a light wind.
pub fn Weather.air_exchange(self) -> F64 { air_kg_per_m3 * 0.0013 * max(@wind_m_per_s(), 1.0) }

// Returns the litres that evaporate from each m² in a second, for water at this temperature.
pub fn Weather.evaporation(self, celsius: F64) -> F64 {
  in_air = saturated_vapor(@air_celsius()) * F64(@humidity_percent) / 100.0
  @air_exchange() * max(saturated_vapor(celsius) - in_air, 0.0)
}

// Returns the kilograms of vapor that a kilogram of air can hold at sea level, by Magnus's formula.
fn saturated_vapor(celsius: F64) -> F64 {
  hectopascals = 6.112 * (17.62 * celsius / (243.12 + celsius)).exp()
  0.622 * hectopascals / 1013.25
}
