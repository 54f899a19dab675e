// Water, lakes, gates and limits that the tests share.

import /reservoir { Reservoir }
import ./advice { Gate }
import ./basin { Basin, Contour }
import ./blend { Limits }
import ./plan { Hour, Shift }
import ./river { Inflow }
import ./room { Room }
import ./setup { Band, Sediment, Setup }
import ./water { Parcel, Quality, whole }
import ./weather { Weather }

// Water to the µg/L, as the library gives it.
pub fn water_of(celsius: Int, silt_ug_per_l: Int, oxygen_ug_per_l: Int = 9000) -> Quality {
  Quality { millidegrees: celsius * 1000, silt_ug_per_l, oxygen_ug_per_l }
}

// Here, and in `parcel`, `band` and `inflow`, silt and oxygen are in whole mg/L.
pub fn quality(celsius: F64, silt: Int = 0, oxygen: Int = 10) -> Quality {
  Quality {
    millidegrees: whole(celsius * 1000.0),
    silt_ug_per_l: silt * 1000,
    oxygen_ug_per_l: oxygen * 1000,
  }
}

pub fn parcel(litres: Int, celsius: F64, silt: Int = 0, oxygen: Int = 10) -> Parcel {
  Parcel(litres, quality(celsius, silt, oxygen))
}

pub fn contour(height_mm: Int, area_m2: Int) -> Contour { Contour { height_mm, area_m2 } }

// A drowned valley that's 50 m deep, and holds 135 million m³.
pub fn valley() -> List<Contour> {
  [contour(0, 0), contour(10_000, 600_000), contour(30_000, 3_000_000), contour(50_000, 6_600_000)]
}

// A tank that's 10 m deep with straight sides, in which each millimetre is 1,000 litres.
pub fn tank() -> List<Contour> { [contour(0, 1000), contour(10_000, 1000)] }

pub fn band(top_mm: Int, celsius: F64, silt: Int = 0, oxygen: Int = 10) -> Band {
  Band { top_mm, quality: quality(celsius, silt, oxygen) }
}

pub const fine_clay = Sediment { settling_mm_per_day: 150, bed_oxygen_mg_per_m2_day: 900 }
pub const inert = Sediment { settling_mm_per_day: 0, bed_oxygen_mg_per_m2_day: 0 }

// A lake of 1 km² with straight sides, whose crest is at 30 m. Its sediment is fine clay.
pub fn square_lake(bands: [Band]) -> Reservoir {
  contours = [contour(0, 1_000_000), contour(30_000, 1_000_000)]
  Reservoir(Setup { contours, bands, sediment: fine_clay })
}

// That lake, with one water up to 10 m and another up to 20 m.
pub fn two_band_lake(lower: Quality, upper: Quality) -> Reservoir {
  square_lake([Band { top_mm: 10_000, quality: lower }, Band { top_mm: 20_000, quality: upper }])
}

// A calm, damp and overcast night at 15 °C.
pub const mild = Weather {
  air_millidegrees: 15_000,
  humidity_percent: 100,
  cloud_percent: 100,
  sunlight_w_per_m2: 0,
  wind_mm_per_s: 0,
  rain_um_per_hour: 0,
}

// The same night at 16 °C.
pub const still = Weather { ..mild, air_millidegrees: 16_000 }

// The whole of a basin, as when no river water is on its way.
pub fn all_of(basin: Basin) -> Room { Room { basin, stacked: 1, stored: 1 } }

pub fn inflow(m3_per_s: Int, celsius: F64, silt: Int, distance_m: Int = 20_000) -> Inflow {
  Inflow {
    flow_l_per_s: m3_per_s * 1000,
    quality: quality(celsius, silt),
    distance_m,
    width_m: 300,
  }
}

pub const drinkable = Limits {
  max_silt_ug_per_l: 10_000,
  min_oxygen_ug_per_l: 5000,
  min_millidegrees: 4000,
  max_millidegrees: 20_000,
}

// The same, but from 2 to 18 °C.
pub const cool_limits = Limits { ..drinkable, min_millidegrees: 2000, max_millidegrees: 18_000 }

pub fn gate(height_mm: Int, capacity_l_per_s: Int = 3000) -> Gate {
  Gate { height_mm, capacity_l_per_s }
}

// An hour of mild weather, in which nothing comes or goes but through the gates.
pub fn quiet_hour() -> Hour { Hour { weather: mild, inflows: [], other_releases: [] } }

// A shift whose demand is 3,000 L/s.
pub fn shift_of(hours: [Hour], own_flows_l_per_s: [Int]? = none) -> Shift {
  Shift { demand_l_per_s: 3000, hours, own_flows_l_per_s }
}
