// Water and basins for the tests, in everyday units.

import ./water { Parcel, Quality, whole }

// Silt and oxygen are in mg/L.
pub fn quality(celsius: F64, silt: Int = 0, oxygen: Int = 10) -> Quality {
  Quality {
    millidegrees: whole(celsius * 1000.0),
    silt_ug_per_l: silt * 1000,
    oxygen_ug_per_l: oxygen * 1000,
  }
}

pub fn parcel(litres: Int, celsius: F64, silt: Int = 0, oxygen: Int = 10) -> Parcel {
  Parcel(litres, quality(celsius, silt, oxygen))
}
