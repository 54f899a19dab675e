// Warms and cools the layers.

import ./stack { Slab, hold_the_same }
import ./water { Celsius, Parcel, max_celsius }
import ./weather { Weather }

const joules_per_litre_degree = 4186.0
const joules_to_evaporate_litre = 2_450_000.0
const joules_per_air_kg_degree = 1005.0
const stefan_boltzmann = 5.67e-8
const water_emissivity = 0.97
const albedo = 0.08

// The rest of the sunlight is infrared, which the top layer takes.
const visible_share = 0.55

// How quickly light fades in each metre of clear water, and for each mg/L of silt.
const clear_fading = 0.35
const silt_fading = 0.02

// Trades heat with the sky and the air, and lets sunlight down through the layers.
pub fn exchange(edit layers: List<Parcel>, slabs: [Slab], weather: Weather, seconds: F64) {
  claim hold_the_same(layers, old layers)

  sunlight = F64(weather.sunlight_w_per_m2) * (1.0 - albedo)
  var light = sunlight * visible_share  // In W/m².
  for i in reverse 0..layers.size {
    (layer, slab) = (layers[i], slabs[i])
    fading = clear_fading + silt_fading * layer.silt_mg_per_l()
    passed = if i == 0 { 0.0 } else { light * (-fading * slab.thickness_m).exp() }

    // Light that lands on the bed warms the layer that touches it.
    var watts = light * slab.top_m2 - passed * slab.bottom_m2
    var joules_per_degree = F64(layer.litres) * joules_per_litre_degree
    if i == layers.size - 1 {
      gain = surface_gain(weather, layer.celsius)
      watts += (gain + sunlight * (1.0 - visible_share)) * slab.top_m2

      // The gain shrinks as the water warms. Without this, a thin layer would overshoot.
      feedback = gain - surface_gain(weather, layer.celsius + 1.0)
      joules_per_degree += feedback * slab.top_m2 * seconds
    }

    layers[i].celsius = liquid(layer.celsius + watts * seconds / joules_per_degree)
    light = passed
  }
}

// Returns the W/m² that water at this temperature gains from the sky and the air, apart from
// sunlight.
fn surface_gain(weather: Weather, celsius: F64) -> F64 {
  (air_kelvin, water_kelvin) = (weather.air_celsius() + 273.15, celsius + 273.15)
  cloud = F64(weather.cloud_percent) / 100.0

  // This is Swinbank's formula for a clear sky, with the usual allowance for cloud.
  sky_emissivity = min(9.37e-6 * air_kelvin.powi(2) * (1.0 + 0.17 * cloud * cloud), 1.0)
  radiation = water_emissivity * stefan_boltzmann
    * (sky_emissivity * air_kelvin.powi(4) - water_kelvin.powi(4))
  conduction = weather.air_exchange() * joules_per_air_kg_degree * (air_kelvin - water_kelvin)
  radiation + conduction - weather.evaporation(celsius) * joules_to_evaporate_litre
}

// The model has no ice, and no density for water over 40 °C, so water stops at those two.
pub fn liquid(celsius: F64) -> Celsius { celsius.clamp(0.0, max_celsius) }
