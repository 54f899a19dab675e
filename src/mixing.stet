// Stirs the layers. The wind mixes down from the surface, and slow eddies work between neighbors.

import ./outflow
import ./stack { Slab, hold_the_same }
import ./water { Parcel, gravity, merge, water_kg_per_m3, whole }
import ./weather { air_kg_per_m3 }

const drag_coefficient = 0.0013

// The share of the wind's stirring that lifts heavy water. The rest becomes heat.
const stirring_efficiency = 0.5

// Returns the joules of mixing that a wind does.
pub fn wind_work(wind_m_per_s: F64, surface_m2: F64, seconds: F64) -> F64 {
  friction_speed = wind_m_per_s * (air_kg_per_m3 * drag_coefficient / water_kg_per_m3).sqrt()
  stirring_efficiency * water_kg_per_m3 * friction_speed.powi(3) * surface_m2 * seconds
}

// Returns, for each layer, the joules that it takes to mix it into all the water above it, once
// that is mixed. It's the work of raising their center of mass.
pub fn lifting_costs(layers: [Parcel], slabs: [Slab]) -> List<F64> {
  var costs = List.filled(layers.size, 0.0)
  var mixed_m3 = 0.0, mixed_density = 0.0, mixed_height = 0.0
  for i in reverse 0..layers.size {
    (m3, density, height) = (layers[i].m3(), layers[i].kg_per_m3(), slabs[i].middle_m())
    share = m3 / (mixed_m3 + m3)
    costs[i] = gravity * max(density - mixed_density, 0.0) * mixed_m3 * share
      * max(mixed_height - height, 0.0)
    mixed_m3 += m3
    mixed_density += (density - mixed_density) * share
    mixed_height += (height - mixed_height) * share
  }

  costs
}

// Mixes as much water from the top as this much work can.
pub fn stir(edit layers: List<Parcel>, slabs: [Slab], joules: F64) {
  claim hold_the_same(layers, old layers)

  litres = litres_within_reach(layers, lifting_costs(layers, slabs), joules)
  if outflow.draw_from_top(edit layers, litres) is some(mixed) { layers.push(mixed) }
}

fn litres_within_reach(layers: [Parcel], costs: [F64], joules: F64) -> Int {
  var litres = 0, joules_left = joules
  for i, layer in reverse layers {
    if costs[i] > joules_left {
      return litres + whole(F64(layer.litres) * joules_left / costs[i])
    }

    joules_left -= costs[i]
    litres += layer.litres
  }

  litres
}

// Has each layer trade some water with the one above it.
pub fn diffuse(edit layers: List<Parcel>, slabs: [Slab], surface_m2: F64, seconds: F64) {
  claim hold_the_same(layers, old layers)

  for i in 1..layers.size {
    invariant hold_the_same(layers, old layers)

    (lower, upper) = (layers[i - 1], layers[i])
    distance_m = (slabs[i - 1].thickness_m + slabs[i].thickness_m) / 2.0
    gradient = (lower.kg_per_m3() - upper.kg_per_m3()) / distance_m
    stirred_m3 = diffusivity(gradient, surface_m2) * slabs[i].bottom_m2 * seconds / distance_m

    // Trading `evening_m3` would make the two alike, so the trade only ever approaches that.
    evening_m3 = lower.m3() * upper.m3() / (lower.m3() + upper.m3())
    litres = whole(1000.0 * evening_m3 * (1.0 - (-stirred_m3 / evening_m3).exp()))
    if not 1 <= litres < min(lower.litres, upper.litres) { continue }

    (rising, staying_low) = lower.split(litres)
    (sinking, staying_high) = upper.split(litres)
    layers[i - 1] = merge(staying_low, sinking)
    layers[i] = merge(staying_high, rising)
  }
}

// Returns the eddy diffusivity in m²/s, by Hondzo and Stefan (1993). It's greater in a large lake,
// and less where the density changes quickly. The gradient is in kg/m³ for each metre.
fn diffusivity(gradient: F64, surface_m2: F64) -> F64 {
  buoyancy = max(gravity * gradient / water_kg_per_m3, 7.5e-5)
  8.17e-8 * (surface_m2 / 1e6).pow(0.56) * buoyancy.pow(-0.43)
}
