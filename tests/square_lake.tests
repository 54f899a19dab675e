// Steps a lake of 1 km² in still weather. Each millimetre of it is a million litres.

import /reservoir { Reservoir }
import /src/advice { Request }
import /src/lake { Conditions }
import /src/outflow { Delivery, Release }
import /src/river { Inflow }
import /src/samples { band, cool_limits, gate, square_lake, still, two_band_lake, water_of }
import /src/setup { Band }
import /src/water { Quality }
import /src/weather { Weather }

const lake_water = water_of(16, 3000)

fn filled_to(top_mm: Int) -> Reservoir { square_lake([Band { top_mm, quality: lake_water }]) }

fn an_hour(inflows: [Inflow] = [], releases: [Release] = []) -> Conditions {
  Conditions { seconds: 3600, weather: still, inflows, releases }
}

fn release_at(height_mm: Int) -> Release { Release { height_mm, flow_l_per_s: 3000 } }

fn river_of(flow_l_per_s: Int, quality: Quality, distance_m: Int) -> Inflow {
  Inflow { flow_l_per_s, quality, distance_m, width_m: 100 }
}

test "releases are taken in the order that they're listed" {
  (heights_mm, litres) =
    each(([19_990, 1000], [10_000_000, 10_800_000]), ([1000, 19_990], [10_800_000, 0]))
  var reservoir = filled_to(20_000)
  report = reservoir.step(an_hour(releases: heights_mm.map(release_at)))
  expect report.deliveries.map(delivery => delivery.litres) == litres
}

test "gates with the same water are opened in order, and the first is named as the clearest" {
  heights_mm = each([15_000, 5000, 10_000], [5000, 10_000, 15_000])
  gates = heights_mm.map(height_mm => gate(height_mm, 2000))
  advice = filled_to(20_000).advise(Request { gates, demand_l_per_s: 3000, limits: cool_limits })
  expect advice.flows() == [2000, 1000, 0] and advice.clearest_gate == 0
}

test "a gate at the crest delivers nothing, even while the lake spills" {
  var reservoir = filled_to(30_000)
  report = reservoir.step(an_hour([river_of(5000, lake_water, 0)], [release_at(30_000)]))
  expect report.deliveries == [Delivery { litres: 0, silt_mg: 0, quality: none }]
  expect report.budget.spilled_litres == 18_000_000 and reservoir.surface_mm() == 30_000
}

test "bands that differ only in oxygen mix at once, which isn't an overturn" {
  var reservoir = two_band_lake(water_of(16, 0, 2000), water_of(16, 0, 9000))
  expect reservoir.layering() == :mixed
  expect reservoir.quality_at(5000)?.oxygen_ug_per_l == 2000
  expect reservoir.quality_at(15_000)?.oxygen_ug_per_l == 9000

  report = reservoir.step(Conditions { ..an_hour(), seconds: 1 })
  expect reservoir.profile().all(layer => layer.quality.oxygen_ug_per_l == 5500)
  expect reservoir.layering() == :mixed and not report.overturned
}

test "approaches are in the order that they set out, and a dry river keeps its position" {
  warm = water_of(20, 0)
  rivers = [river_of(0, warm, 1000), river_of(2000, warm, 20_000), river_of(1000, warm, 3000)]
  var reservoir = filled_to(20_000)
  _ = reservoir.step(an_hour(rivers))

  approaches = reservoir.approaches()
  expect approaches.map(each => (each.river, each.litres)) == [(1, 7_200_000), (2, 3_600_000)]
  expect approaches[1].seconds_to_dam < approaches[0].seconds_to_dam
  expect reservoir.surface_mm() == 20_011
}

test "rain on a dry basin makes one clear layer" {
  var reservoir = square_lake([])
  shower = Conditions { ..an_hour(), weather: Weather { ..still, rain_um_per_hour: 5000 } }
  expect reservoir.step(shower).budget.rain_litres == 5_000_000
  expect reservoir.profile().map(layer => (layer.bottom_mm, layer.top_mm, layer.silt_mg))
    == [(0, 5, 0)]
  expect reservoir.layering() == :mixed
}

test "a day's step reports an overturn in one of its hours, though new layers have formed since" {
  var hourly = square_lake([band(10_000, 15.9, 3, 9), band(20_000, 16.0, 3, 9)])
  var daily = copy hourly
  rivers = [river_of(100_000, water_of(6, 3000, 0), 4000)]
  hour = Conditions { ..an_hour(rivers), weather: Weather { ..still, wind_mm_per_s: 12_000 } }
  expect List.filled_by(24, _ => hourly.step(hour).overturned) == List.filled_by(24, i => i == 1)

  expect daily.step(Conditions { ..hour, seconds: 86_400 }).overturned
  expect daily.profile() == hourly.profile() and daily.layering() == :layered
  expect daily.quality_at(2000)?.oxygen_ug_per_l == 3042
  expect daily.quality_at(19_000)?.oxygen_ug_per_l == 8792
}
