// Cools reservoirs of many shapes until they turn over, and sees how long the warning had been up.

import random { Rng }
import /reservoir { Reservoir }
import /src/lake { Conditions }
import /src/outflow { Release }
import /src/river { Inflow }
import /src/samples { band, contour, fine_clay, mild, quality }
import /src/setup { Setup }
import /src/water { whole }
import /src/weather { Weather }

data Autumn {
  depth_m: Int,
  area_m2: Int,
  deep_celsius: F64,
  top_celsius: F64,
  strongest_wind_m_per_s: Int,
}

fn Autumn.fill(self, edit rng: Rng) -> Reservoir {
  crest_mm = @depth_m * 1000
  contours = [contour(0, if rng.chance(0.3) { @area_m2 } else { 0 }), contour(crest_mm, @area_m2)]
  warm_mm = min(crest_mm / 2, rng.between(5000, 20_000))
  bands = [band(crest_mm - warm_mm, @deep_celsius, silt: 2), band(crest_mm, @top_celsius, silt: 2)]
  Reservoir(Setup { contours, bands, sediment: fine_clay })
}

// Returns the hours for which the overturn was warned of, or none if that was from the start.
fn Autumn.hours_of_warning(self, edit rng: Rng) -> Int? {
  var reservoir = @fill(edit rng)

  // A river and a gate would replace the water in a year.
  flow_l_per_s = reservoir.litres() / (365 * 86_400)
  inflows = [
    Inflow { flow_l_per_s, quality: quality(@deep_celsius, 10), distance_m: 500, width_m: 300 },
  ]
  releases = [Release { height_mm: rng.below(@depth_m * 1000), flow_l_per_s }]

  var last_calm_hour: Int? = none
  for day in 0..200 {
    air_celsius = @deep_celsius - 8.0 * rng.float()
    wind_mm_per_s = rng.between(1000, @strongest_wind_m_per_s * 1000)
    for hour in day * 24..(day + 1) * 24 {
      if reservoir.layering() is not :overturn_near { last_calm_hour = hour }
      weather = Weather {
        ..mild,
        air_millidegrees: whole(air_celsius * 1000.0),
        humidity_percent: 70,
        sunlight_w_per_m2: if 8 <= hour % 24 < 16 { 150 } else { 0 },
        wind_mm_per_s,
      }

      if reservoir.step(Conditions { seconds: 3600, weather, inflows, releases }).overturned {
        return hour - try last_calm_hour
      }
    }
  }

  panic("the reservoir never turned over")
}

fn random_autumn(edit rng: Rng, strongest_wind_m_per_s: Int) -> Autumn {
  deep_celsius = 5.0 + 15.0 * rng.float()
  Autumn {
    depth_m: rng.between(5, 60),
    area_m2: whole(10.0.pow(4.0 + 4.0 * rng.float())),
    deep_celsius,
    top_celsius: deep_celsius + 3.0 + 5.0 * rng.float(),
    strongest_wind_m_per_s,
  }
}

test "in winds of up to 10 m/s, an overturn has half a day of warning" (seed: u32) {
  set_time_limit(120s)

  var rng = random.new(seed)
  hours = random_autumn(edit rng, 10).hours_of_warning(edit rng) else return
  expect hours >= 12
}

test "even in gales, an overturn has hours of warning" (seed: u32) {
  set_time_limit(120s)

  var rng = random.new(seed)
  hours = random_autumn(edit rng, 20).hours_of_warning(edit rng) else return
  expect hours >= 2
}

test "a deep reservoir that's overturned by cooling has a day of warning" {
  set_time_limit(120s)

  depth_m = each(150, 400)
  var rng = random.new(1)
  autumn = Autumn {
    depth_m,
    area_m2: 5_000_000,
    deep_celsius: 15.0,
    top_celsius: 17.0,
    strongest_wind_m_per_s: 8,
  }

  expect autumn.hours_of_warning(edit rng) is some(hours) and hours >= 24
}

const cold_and_calm = Weather {
  air_millidegrees: 0,
  humidity_percent: 80,
  cloud_percent: 60,
  sunlight_w_per_m2: 50,
  wind_mm_per_s: 2000,
  rain_um_per_hour: 0,
}

test "a deep lake is under warning until its stale water has risen, and overturns only then" {
  set_time_limit(120s)

  (crest_mm, overturn_hour) = each((150_000, 1161), (100_000, 1101), (300_000, 1210))
  var reservoir = Reservoir(Setup {
    contours: [contour(0, 0), contour(crest_mm, 15_000_000)],
    bands: [band(crest_mm - 25_000, 5.0, 3, oxygen: 1), band(crest_mm - 5000, 11.0, 2, oxygen: 9)],
    sediment: fine_clay,
  })

  var warned = List<Int>(), overturns = List<Int>()
  conditions = Conditions { seconds: 3600, weather: cold_and_calm, inflows: [], releases: [] }
  for hour in 1..=1300 {
    if reservoir.step(conditions).overturned { overturns.push(hour) }
    if reservoir.layering() is :overturn_near { warned.push(hour) }
  }

  expect overturns.size == 1 and (overturns[0] - overturn_hour).abs() <= 2
  expect warned == List.filled_by(overturns[0] - warned[0], i => warned[0] + i)
  if crest_mm == 150_000 { expect (warned[0] - 424).abs() <= 2 }
}
