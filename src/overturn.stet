// Watches for a full overturn, which brings the deep water's silt and lack of oxygen up to every
// gate.

import ./mixing
import ./stack { Slab, litres_add_up, litres_in }
import ./water { Parcel, seconds_per_day }

pub type Layering =
  | mixed          // The water is much the same at every depth, or the basin is dry.
  | layered        // The layers are distinct, and would stand up to two days of strong wind.
  | overturn_near  // They're faint or wouldn't, but haven't mixed. This is the warning.

// These are differences in density between the top and the deep water, in µg/L. The gap between
// them keeps a sunny afternoon in winter from counting as a season of layers.
const layered_contrast = 100_000
const mixed_contrast = 5000

// Near 4 °C, waters that are still apart can have the same density, but not the same µg/L of
// oxygen.
const mixed_oxygen_gap = 500

// The lowest twentieth of the water doesn't count, since a pool of mud can lie there all winter.
const ignored_parts = 20

// The warning assumes this wind, unless a stronger one is blowing.
const strong_wind_m_per_s = 10.0
const warning_seconds = 2.0 * seconds_per_day

// The deep water is in the layer that has a twentieth of all the water beneath it.
spec fn is_deep(layers: [Parcel], at: Int) -> Bool {
  litres_in(layers[..at]) <= litres_in(layers) / 20 < litres_in(layers[..at + 1])
}

// The top and the deep water have become one, in density and in the oxygen that a profile shows.
pub spec fn have_mixed(layers: [Parcel]) -> Bool {
  top = layers.last() else return true
  every i, deep in layers {
    if is_deep(layers, i) {
      deep.density() - top.density() < 5000
        and (deep.quality().oxygen_ug_per_l - top.quality().oxygen_ug_per_l).abs() < 500
    }
  }
}

// The layering is true of these layers, going by how much lighter their top is than their deep
// water. So they can't fade under 0.1 kg/m³ without a warning.
pub spec fn describes(layering: Layering, layers: [Parcel]) -> Bool {
  top = layers.last() else return layering is :mixed
  every i, deep in layers {
    if is_deep(layers, i) {
      match layering {
        :mixed => deep.density() - top.density() < 100_000
        :overturn_near => not have_mixed(layers)
        :layered => deep.density() - top.density() >= 100_000
      }
    }
  }
}

// There's no history yet, so any layers at all count, however weak, and oxygen alone doesn't.
pub fn assess_new(layers: [Parcel], slabs: [Slab]) -> Layering {
  claim describes(result, layers)

  top = layers.last() else return :mixed
  if layers[deep_layer(layers)].density() - top.density() < mixed_contrast { return :mixed }
  assess(:layered, layers, slabs, 0.0)
}

// Returns how the water is layered now, given how it was.
pub fn assess(was: Layering, layers: [Parcel], slabs: [Slab], wind_m_per_s: F64) -> Layering {
  claim describes(result, layers)
  claim (result is :mixed)
    == if was is :mixed { describes(:mixed, layers) } else { have_mixed(layers) }

  proof litres_add_up(layers)
  top = layers.last() else return :mixed
  deep = deep_layer(layers)
  contrast = layers[deep].density() - top.density()
  oxygen_gap = (layers[deep].quality().oxygen_ug_per_l - top.quality().oxygen_ug_per_l).abs()
  if was is :mixed and contrast < layered_contrast { return :mixed }
  if contrast < mixed_contrast and oxygen_gap < mixed_oxygen_gap { return :mixed }

  needed = mixing.lifting_costs(layers, slabs)[deep..].sum()
  wind = max(wind_m_per_s, strong_wind_m_per_s)
  available = mixing.wind_work(wind, slabs[slabs.size - 1].top_m2, warning_seconds)

  // A warning is only lifted with some room to spare, so that it doesn't come and go each day.
  margin = if was is :overturn_near { 1.5 } else { 1.0 }
  if needed < available * margin { return :overturn_near }

  // In a deep lake, even faint layers are too much for the wind, but a few cool days undo them.
  firm_contrast = if was is :overturn_near { layered_contrast * 3 / 2 } else { layered_contrast }
  if contrast < firm_contrast { :overturn_near } else { :layered }
}

fn deep_layer(layers: [Parcel]) -> Size {
  stack.locate(layers, stack.total_litres(layers) / ignored_parts).0
}
