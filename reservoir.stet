// Stacks a reservoir's water by density, for a control room's trainer that's written in C.
//
// Heights are in millimetres above the basin's deepest point, and lists go from the floor up.

import ./src/accepted
import ./src/account { Account, has_rivers }
import ./src/advice {
  Advice, Request, holds_back_silt, is_clearest, is_honest, shows_the_blend, usable,
}
import ./src/basin { Contour, volume_below }
import ./src/budget { Budget }
import ./src/input { Refusal }
import ./src/lake { Conditions, Lake, account_of, are_deliveries, opening }
import ./src/outflow { Delivery }
import ./src/outlook { Outlook }
import ./src/overturn { Layering, describes, have_mixed }
import ./src/plan { Plan, PlanRefusal }
import ./src/present
import ./src/replay { foretells_shift }
import ./src/setup { Setup, silt_in_bands }
import ./src/stack { is_stable, litres_add_up }
import ./src/water { Parcel, Quality, is_concentration, whole }

// A reservoir, and all the water in it.
pub type Reservoir { lake: Lake }
  // No layer lies above a lighter one.
  claim is_stable(@lake.layers)

  // Faint layers are never called `layered`, and firm ones are never called `mixed`.
  claim describes(@lake.layering, @lake.layers)

spec fn Reservoir.contours(self) -> [Contour] { @lake.basin.contours }
spec fn Reservoir.crest_mm(self) -> Int { accepted.crest_of(@contours()) }

// Fills a basin. Bands that are heavier than those beneath them sink and mix at once.
export fn Reservoir.new(setup: Setup) -> Reservoir fails Refusal {
  claim succeeds == accepted.is_setup(setup)
  claim if fails refusal { accepted.is_fault_in_setup(refusal, setup) }
  claim if succeeds { result.contours() == setup.contours }

  // It holds the water and the silt of its bands.
  claim if succeeds {
    result.litres() == volume_below(setup.contours, accepted.top_of(setup.bands))
      and result.silt_mg() == silt_in_bands(setup.contours, setup.bands)
  }

  Reservoir { lake: Lake(setup) }
}

// Returns all the water that the reservoir holds, in its layers and on its way to them.
export fn Reservoir.litres(self) -> Int { @lake.litres() }

// Returns all the silt that's suspended in its water.
export fn Reservoir.silt_mg(self) -> Int { @lake.silt_mg() }

// Returns the height of the surface, rounded up. There's water above every lower height.
export fn Reservoir.surface_mm(self) -> Int {
  claim 0 <= result <= @crest_mm()

  // A height is under water exactly when the basin beneath it can't hold all that there is.
  claim every height_mm in 0..@crest_mm() {
    (height_mm < result) == (volume_below(@contours(), height_mm) < @litres())
  }

  @lake.surface_mm()
}

// Says whether the water is layered, and warns when it could soon turn over.
export fn Reservoir.layering(self) -> Layering { @lake.layering }

// What happened in one step.
pub data Report {
  budget: Budget,
  deliveries: List<Delivery>,  // One for each release.
  overturned: Bool,  // The water had been layered, and became the same from top to bottom.
}

// A longer step is taken in parts, so that its length makes little difference to the result.
const longest_part_seconds = 3600

// Moves time on. If a number is refused, nothing changes.
export fn Reservoir.step(edit self, conditions: Conditions) -> Report fails Refusal {
  claim succeeds == accepted.are_conditions(conditions)
  claim if fails refusal { accepted.is_fault_in_conditions(refusal, conditions) }

  claim if succeeds {
    @litres() == (old self).litres() + result.budget.litres_gained()
  }

  claim if succeeds {
    @silt_mg() == (old self).silt_mg() + result.budget.silt_gained()
  }

  claim if succeeds {
    has_rivers(result.budget, conditions.inflows, conditions.seconds)
  }

  claim if succeeds { result.budget.follows(Budget {}) }
  claim if succeeds { @litres() <= volume_below(@contours(), @crest_mm()) }

  // The deliveries add up to the budget's releases, and each is right for its gate.
  claim if succeeds {
    result.deliveries.size == conditions.releases.size
      and result.deliveries.sum(delivery => delivery.litres) == result.budget.released_litres
      and result.deliveries.sum(delivery => delivery.silt_mg) == result.budget.released_silt_mg
  }

  claim if succeeds {
    every i, release in conditions.releases {
      Account {
        contours: @contours(),
        opening_litres: (old self).litres(),
        budget: result.budget,
      }.allows(release, conditions.seconds, result.deliveries[i].litres)
    }
  }

  // A longer step reports an overturn in any of its hours.
  claim if succeeds and conditions.seconds <= 3600 {
    result.overturned
      == ((old self).layering() is not :mixed and @layering() is :mixed and @lake.layers.size > 0)
  }

  // Layers or a warning only end, with an overturn, once the stale water has risen.
  claim if succeeds and conditions.seconds <= 3600 and (old self).layering() is not :mixed {
    (@layering() is :mixed) == have_mixed(@lake.layers)
  }

  claim @contours() == (old self).contours()
  claim if fails { identical(self, old self) }

  conditions.check()

  var budget = Budget {}, delivered = List<Parcel?>.filled(conditions.releases.size, none)
  var overturned = false, elapsed = 0
  while elapsed < conditions.seconds {
    invariant elapsed == conditions.seconds
      or (0 <= elapsed < conditions.seconds and elapsed % 3600 == 0)
    invariant opening(@lake, budget) == opening(old @lake, Budget {}) and budget.follows(Budget {})
    invariant has_rivers(budget, conditions.inflows, elapsed)
    invariant are_deliveries(delivered, conditions.releases, elapsed, account_of(@lake, budget))
    invariant elapsed == 0 or @lake.stored() <= @lake.basin.capacity
    invariant if elapsed == 0 { not overturned and @lake.layering == old @lake.layering }
    invariant if 0 < elapsed <= 3600 {
      overturned
        == (old @lake.layering is not :mixed and @lake.layering is :mixed and @lake.layers.size > 0)
    }

    invariant if 0 < elapsed <= 3600 and old @lake.layering is not :mixed {
      (@lake.layering is :mixed) == have_mixed(@lake.layers)
    }

    seconds = min(conditions.seconds - elapsed, longest_part_seconds)
    was_layered = @lake.layering is not :mixed
    @lake.advance(conditions, proof_only(elapsed), seconds, edit budget, edit delivered)
    elapsed += seconds
    if was_layered and @lake.layering is :mixed and not @lake.layers.is_empty() {
      overturned = true
    }
  }

  Report { budget, deliveries: delivered.map(outflow.delivery_of), overturned }
}

// One horizontal layer of well-mixed water.
pub data Layer {
  bottom_mm: Int,
  top_mm: Int,
  depth_mm: Int,  // How far its top is beneath the surface.
  litres: Int,
  silt_mg: Int,
  density_ug_per_l: Int,  // A million of these are 1 kg/m³.
  quality: Quality,
}

// Returns the layers at the dam, from the floor up.
export fn Reservoir.profile(self) -> List<Layer> {
  claim result.size == @lake.layers.size
  claim every upper in 0..result.size {
    every lower in 0..upper {
      result[upper].density_ug_per_l <= result[lower].density_ug_per_l
    }
  }

  // The layers stand on each other, from the floor to the surface.
  claim every i, layer in result {
    layer.bottom_mm == (if i == 0 { 0 } else { result[i - 1].top_mm })
      and layer.bottom_mm <= layer.top_mm
      and layer.depth_mm == @surface_mm() - layer.top_mm
  }

  claim if result.last() is some(top) { top.depth_mm == 0 }

  claim every i, layer in result {
    water = @lake.layers[i]
    (layer.litres, layer.silt_mg, layer.density_ug_per_l, layer.quality)
        == (water.litres, water.silt_mg, water.density(), water.quality())
      and is_concentration(layer.quality.silt_ug_per_l, layer.silt_mg, layer.litres)
  }

  claim every i, layer in result {
    every height_mm in 0..@crest_mm() {
      (layer.bottom_mm <= height_mm < layer.top_mm) == @lake.has_layer_at(i, height_mm)
    }
  }

  slabs = @lake.survey()
  surface_mm = @surface_mm()
  prove if slabs.last() is some(top) { top.top_mm == surface_mm }

  List.filled_by(slabs.size, i => {
    layer = @lake.layers[i]
    Layer {
      bottom_mm: slabs[i].bottom_mm,
      top_mm: slabs[i].top_mm,
      depth_mm: surface_mm - slabs[i].top_mm,
      litres: layer.litres,
      silt_mg: layer.silt_mg,
      density_ug_per_l: layer.density(),
      quality: layer.quality(),
    }
  })
}

// River water that's in the reservoir, but hasn't yet reached the dam.
pub data Approach {
  river: Int,      // The position of its inflow.
  height_mm: Int,  // Where it would arrive, as the layers are now.
  // It can come sooner, if the rivers' own water on its way fills half of the lake.
  seconds_to_dam: Int,
  litres: Int,  // With the lake water that it drags along.
  silt_mg: Int,
  quality: Quality,
}

// Returns the river water that's on its way, in the order that it set out. No gate can draw it
// yet, but it takes up room, so the layers at the dam stand higher.
export fn Reservoir.approaches(self) -> List<Approach> {
  slabs = @lake.survey()
  @lake.plumes.map(plume => {
    water = plume.water()
    Approach {
      river: plume.river,
      height_mm: slabs.get(stack.resting_place(@lake.layers, water))?.bottom_mm else @surface_mm(),
      seconds_to_dam: whole(plume.seconds_left.ceil()),
      litres: water.litres,
      silt_mg: water.silt_mg,
      quality: water.quality(),
    }
  })
}

// Returns the water at a height on the dam, or none if that's under the floor, or at or above the
// surface.
export fn Reservoir.quality_at(self, height_mm: Int) -> Quality? {
  claim (result is not none) == (0 <= height_mm < @surface_mm())

  // It's the water of the profile's layer at that height.
  claim if @profile() returns layers {
    result == layers.first_where(layer => layer.bottom_mm <= height_mm < layer.top_mm)?.quality
  }

  at = try @lake.layer_at(try Size.of(height_mm))
  proof litres_add_up(@lake.layers)

  @lake.layers[at].quality()
}

// Suggests the clearest blend of gates that supplies the demand within the limits. If it finds
// none, it suggests the nearest, and says what that misses. It goes by the water that's at each
// gate now. If every blend is too muddy, it takes up to a tenth more silt than the clearest has, to
// keep to oxygen and then to temperature. That blend is still reported as too muddy.
//
// Given the present flows, it keeps them if they add up to the demand, meet the oxygen and
// temperature limits, and have at most the margin more silt than that blend. If they meet every
// limit and that blend doesn't, the margin doesn't matter. But no margin keeps a flow that a gate
// can't pass, or more silt than both the limit and that tenth allow.
export fn Reservoir.advise(self, request: Request) -> Advice fails Refusal {
  claim succeeds == accepted.is_request(request)
  claim if fails refusal { accepted.is_fault_in_request(refusal, request) }

  claim if succeeds { result.draws.size == request.gates.size }

  // A gate above the surface is never suggested, and none is asked for more than it can pass.
  claim if succeeds {
    every i, gate in request.gates {
      0
        <= result.draws[i].flow_l_per_s
        <= if gate.height_mm < @surface_mm() { gate.capacity_l_per_s } else { 0 }
    }
  }

  claim if succeeds and result.clearest_gate is some(best) {
    request.gates[best].height_mm < @surface_mm()
  }

  // A blend that misses a limit says so, going by the water that's really at the gates.
  claim if succeeds { is_honest(result, request.demand_l_per_s, request.limits) }
  claim if succeeds { shows_the_blend(result, request.limits) }
  claim if succeeds {
    every i, gate in request.gates { result.draws[i].quality == @quality_at(gate.height_mm) }
  }

  // It keeps the silt limit if any blend of the same flow does, and is otherwise at most a tenth
  // muddier than the clearest.
  claim if succeeds { holds_back_silt(result.draws, request) }

  // It falls short only with every usable gate wide open, and the gate that it calls clearest is.
  claim if succeeds { result.flow_l_per_s <= request.demand_l_per_s }
  claim if succeeds and result.misses.too_little_water {
    every i, draw in result.draws { draw.flow_l_per_s == usable(request.gates[i], draw.quality) }
  }

  claim if succeeds {
    is_clearest(result.clearest_gate, request.gates, result.draws.map(draw => draw.quality))
  }

  // It says that there's no change exactly when its flows are the present ones.
  claim if succeeds {
    result.is_unchanged == present.has_present_flows(result, request)
  }

  // If the gates can pass the present flows, and those are acceptable, then so is the advice.
  claim if succeeds { present.is_no_worse_than_present(result, request) }

  request.check()
  present.advise(request, request.gates.map(gate => @quality_at(gate.height_mm)))
}

// Runs a plan's hours on a copy of the reservoir, each as one step, and says what would happen.
// Where the operator gives no flows for a shift, it suggests some to hold throughout it.
export fn Reservoir.look_ahead(self, plan: Plan) -> Outlook fails PlanRefusal {
  claim succeeds == accepted.is_plan(plan)
  claim if fails refusal { accepted.is_fault_in_plan(refusal, plan) }

  claim if succeeds {
    result.hours.size == accepted.hours_in(plan.shifts) and result.shifts.size == plan.shifts.size
  }

  // A shift is acceptable exactly when each of its hours delivers the demand within the limits. Its
  // flows are the operator's, or else within the demand and the capacity of the gates under water.
  claim if succeeds {
    every s, shift in result.shifts {
      outlook.is_right_for(shift, result.hours, plan, s, @surface_mm())
    }
  }

  // Stepping through the same hours with its flows gives exactly what it says.
  claim if succeeds {
    every s in 0..plan.shifts.size { foretells_shift(result.hours, result.shifts, self, plan, s) }
  }

  plan.check()
  outlook.look_ahead(self, plan)
}

// Returns a sentence that says what was refused, and why.
export fn explain(refusal: Refusal) -> Text { "{refusal}" }

// Returns a sentence that says what was refused in a plan, where it is, and why.
export fn explain_plan(refusal: PlanRefusal) -> Text { "{refusal}" }
