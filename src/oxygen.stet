// Oxygen comes in at the surface, and is used up by decay in the bed and in the silt.

import ./stack { Slab, hold_the_same }
import ./water { Parcel, saturated_oxygen, seconds_per_day, toward }

// The mg/L that clear water uses in a day at 20 °C, and how much more for each mg/L of silt.
const clear_water_demand = 0.02
const silt_demand = 0.0005

// At this many mg/L, decay runs at half speed.
const scarce_oxygen = 0.5

// `bed_demand` is the milligrams that each m² of the bed uses in a day at 20 °C.
pub fn consume(edit layers: List<Parcel>, slabs: [Slab], bed_demand: F64, seconds: F64) {
  claim hold_the_same(layers, old layers)

  for i in 0..layers.size {
    (layer, slab) = (layers[i], slabs[i])
    bed_m2 = if i == 0 { slab.top_m2 } else { slab.top_m2 - slab.bottom_m2 }
    daily = clear_water_demand
      + silt_demand * layer.silt_mg_per_l()
      + bed_demand * bed_m2 / F64(layer.litres)
    wanted = daily * 1.065.pow(layer.celsius - 20.0) * seconds / seconds_per_day
    layers[i].oxygen =
      toward(layer.oxygen, 0.0, 1.0 - (-wanted / (layer.oxygen + scarce_oxygen)).exp())
  }
}

// Brings the top layer closer to saturation, more quickly in a wind.
pub fn aerate(edit layers: List<Parcel>, surface_m2: F64, wind_m_per_s: F64, seconds: F64) {
  claim hold_the_same(layers, old layers)

  top = layers.last() else return

  // This is Cole and Caraco's formula (1998), turned from centimetres an hour to metres a day.
  metres_per_day = 0.24 * (2.07 + 0.215 * wind_m_per_s.pow(1.7))
  aired_m3 = metres_per_day * surface_m2 * seconds / seconds_per_day
  share = 1.0 - (-aired_m3 / top.m3()).exp()
  layers[layers.size - 1].oxygen = toward(top.oxygen, saturated_oxygen(top.celsius), share)
}
