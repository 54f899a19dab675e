// Stacks a reservoir's water by density, for a control room's trainer that's written in C.
//
// Heights are in millimetres above the basin's deepest point, and lists go from the floor up.

import ./src/input { Refusal }
import ./src/lake { Lake, Setup }
import ./src/stack { is_stable }
import ./src/water { Quality }

// A reservoir, and all the water in it.
pub type Reservoir { lake: Lake }
  // No layer lies above a lighter one.
  claim is_stable(@lake.layers)

// Fills a basin. Bands that are heavier than those beneath them sink and mix at once.
export fn Reservoir.new(setup: Setup) -> Reservoir fails Refusal { Reservoir { lake: Lake(setup) } }

// Returns all the water that the reservoir holds.
export fn Reservoir.litres(self) -> Int { @lake.litres() }

// Returns all the silt that's suspended in its water.
export fn Reservoir.silt_mg(self) -> Int { @lake.silt_mg() }

// Returns the height of the surface, rounded up. There's water above every lower height.
export fn Reservoir.surface_mm(self) -> Int { @lake.surface_mm() }

// One horizontal layer of well-mixed water.
pub data Layer {
  bottom_mm: Int,
  top_mm: Int,
  depth_mm: Int,  // How far its top is beneath the surface.
  litres: Int,
  silt_mg: Int,
  density_ug_per_l: Int,  // A million of these are 1 kg/m³.
  quality: Quality,
}

// Returns the layers at the dam, from the floor up.
export fn Reservoir.profile(self) -> List<Layer> {
  claim result.size == @lake.layers.size
  claim every upper in 0..result.size {
    every lower in 0..upper {
      result[upper].density_ug_per_l <= result[lower].density_ug_per_l
    }
  }

  slabs = stack.survey(@lake.layers, @lake.basin)
  surface_mm = @surface_mm()
  List.filled_by(slabs.size, i => {
    layer = @lake.layers[i]
    Layer {
      bottom_mm: slabs[i].bottom_mm,
      top_mm: slabs[i].top_mm,
      depth_mm: surface_mm - slabs[i].top_mm,
      litres: layer.litres,
      silt_mg: layer.silt_mg,
      density_ug_per_l: layer.density(),
      quality: layer.quality(),
    }
  })
}

// Returns a sentence that says what was refused, and why.
export fn explain(refusal: Refusal) -> Text { "{refusal}" }
