// The water in a basin, and the order in which things happen to it.

part releasing

import ./accepted
import ./account { Account }
import ./basin { Basin, volume_below }
import ./budget { Budget }
import ./heat
import ./input { Input, Refusal }
import ./intake { MudWatch, have_same_litres }
import ./mixing
import ./outflow { Release, keeps_lowest, litres_drawn, litres_of, silt_drawn, silt_of }
import ./overturn { Layering }
import ./oxygen
import ./plume { Plume, litres_in_plumes, own_litres_in, silt_in_plumes }
import ./river { Inflow, silt_brought, total_flow }
import ./room { Room }
import ./setup { Sediment, Setup, fill, silt_in_bands }
import ./silt
import ./stack { Slab, hold_the_same, is_stable, litres_in, silt_in }
import ./water { Parcel, saturated_oxygen, whole }
import ./weather { Weather }

// What happens to a reservoir during one step. Each rate is steady for the whole step.
pub data Conditions {
  seconds: Int,  // Up to a day.
  weather: Weather,
  inflows: [Inflow],
  releases: [Release],
}

pub fn Conditions.check(self) fails Refusal {
  claim succeeds == accepted.are_conditions(self)
  claim if fails refusal { accepted.is_fault_in_conditions(refusal, self) }

  Input.seconds.check(@seconds)
  @weather.check()
  river.check(@inflows)
  for i, release in @releases { release.check(i) }
}

pub data Lake {
  basin: Basin,
  sediment: Sediment,
  layers: List<Parcel>,
  plumes: List<Plume> = [],
  layering: Layering = :mixed,
}

pub fn Lake.new(setup: Setup) -> Lake fails Refusal {
  claim succeeds == accepted.is_setup(setup)
  claim if fails refusal { accepted.is_fault_in_setup(refusal, setup) }
  claim if succeeds {
    is_stable(result.layers)
      and overturn.describes(result.layering, result.layers)
      and result.basin.contours == setup.contours
      and result.plumes.is_empty()
      and litres_in(result.layers) == volume_below(setup.contours, accepted.top_of(setup.bands))
      and silt_in(result.layers) == silt_in_bands(setup.contours, setup.bands)
  }

  Input.settling_mm_per_day.check(setup.sediment.settling_mm_per_day)
  Input.bed_oxygen_mg_per_m2_day.check(setup.sediment.bed_oxygen_mg_per_m2_day)
  basin = Basin(setup.contours)
  layers = fill(basin, setup.bands)
  var lake = Lake { basin, sediment: setup.sediment, layers }
  stack.convect(edit lake.layers)
  room = room_for(lake.basin, lake.layers, [])
  stack.merge_thin_layers(edit lake.layers, room)
  stack.split_and_sort(edit lake.layers, room)
  lake.layering = overturn.assess_new(lake.layers, lake.survey())
  lake
}

pub fn Lake.litres(self) -> Int { stack.total_litres(@layers) + plume.total_litres(@plumes) }
pub fn Lake.silt_mg(self) -> Int { stack.total_silt(@layers) + plume.total_silt(@plumes) }
pub fn Lake.surface_mm(self) -> Int { @basin.height_of(@litres()) }

// This takes the lake's parts, so that the layers can be edited while the room is in use.
fn room_for(basin: Basin, layers: [Parcel], plumes: [Plume]) -> Room {
  from basin

  stacked = stack.total_litres(layers)
  Room { basin, stacked, stored: stacked + plume.total_litres(plumes) }
}

fn Lake.room(self) -> Room { room_for(@basin, @layers, @plumes) }

pub fn Lake.survey(self) -> List<Slab> {
  claim result.size == @layers.size
  claim every i, slab in result {
    slab.bottom_mm == (if i == 0 { 0 } else { result[i - 1].top_mm })
      and 0 <= slab.bottom_mm <= slab.top_mm <= @basin.crest_mm
  }

  claim if result.last() is some(top) {
    every height_mm in 0..@basin.crest_mm {
      (height_mm < top.top_mm) == (volume_below(@basin.contours, height_mm) < @stored())
    }
  }

  claim every i, slab in result {
    every height_mm in 0..@basin.crest_mm {
      (slab.bottom_mm <= height_mm < slab.top_mm) == @has_layer_at(i, height_mm)
    }
  }

  stack.survey(@layers, @room())
}

pub spec fn Lake.stored(self) -> Int { litres_in(@layers) + litres_in_plumes(@plumes) }
spec fn Lake.suspended(self) -> Int { silt_in(@layers) + silt_in_plumes(@plumes) }

// The litres of the stack that are below a height. With no river water on its way, that's all that
// the basin holds there.
pub spec fn Lake.stacked_below(self, height_mm: Int) -> Int {
  volume_below(@basin.contours, height_mm) * litres_in(@layers) / max(@stored(), 1)
}

// The layer at this position is the one that's at this height.
pub spec fn Lake.has_layer_at(self, at: Int, height_mm: Int) -> Bool {
  0 <= at < @layers.size
    and litres_in(@layers[..at]) <= @stacked_below(height_mm) < litres_in(@layers[..at + 1])
}

// Returns the position of the layer that's at a height, or none if that isn't under water.
pub fn Lake.layer_at(self, height_mm: Size) -> Size? {
  claim (result is not none) == (height_mm < @surface_mm())
  claim if result is some(at) { @has_layer_at(at, height_mm) }

  if height_mm >= @surface_mm() { return none }
  stack.locate(@layers, @room().litres_below(height_mm)).0
}

// The water and silt that there must have been before the budget's gains and losses. Keeping these
// the same is what it means for a budget to be complete.
pub spec fn opening(lake: Lake, budget: Budget) -> (Int, Int) {
  (lake.stored() - budget.litres_gained(), lake.suspended() - budget.silt_gained())
}

pub spec fn account_of(lake: Lake, budget: Budget) -> Account {
  Account { contours: lake.basin.contours, opening_litres: opening(lake, budget).0, budget }
}

// Runs the model for up to an hour. `delivered` has what each release has let out in the `elapsed`
// seconds of the step so far.
pub fn Lake.advance(
  edit self,
  conditions: Conditions,
  elapsed: ProofOnly<Int>,
  seconds: Size,
  edit budget: Budget,
  edit delivered: [Parcel?],
) {
  proved require accepted.are_conditions(conditions) and budget.follows(Budget {})
  proved require are_deliveries(delivered, conditions.releases, elapsed, account_of(self, budget))
  claim are_deliveries(delivered, conditions.releases, elapsed + seconds, account_of(self, budget))
  claim budget.river_litres == old budget.river_litres + total_flow(conditions.inflows) * seconds
  claim budget.river_silt_mg == old budget.river_silt_mg + silt_brought(conditions.inflows, seconds)
  claim budget.follows(old budget) and @stored() <= @basin.capacity
  claim opening(self, budget) == opening(old self, old budget)
  claim is_stable(@layers) and overturn.describes(@layering, @layers)
  claim if old @layering is not :mixed { (@layering is :mixed) == overturn.have_mixed(@layers) }

  var watch = MudWatch(@layers, @room(), conditions.releases)

  // Water comes and goes.
  @evaporate(conditions.weather, F64(seconds), edit budget)
  @run_rivers(conditions.inflows, seconds, edit budget, edit watch)
  @rain(conditions.weather, F64(seconds), edit budget)
  var released = @release_all(conditions.releases, seconds)
  @spill(edit budget)

  // What's left settles, warms and mixes.
  @merge_films(watch, released)
  @settle(F64(seconds), edit budget)
  @warm_and_mix(conditions.weather, F64(seconds))
  @restack(watch, edit released)

  deliver(released, edit delivered, edit budget)
  @layering = overturn.assess(@layering, @layers, @survey(), conditions.weather.wind_m_per_s())
}

// A film of rain or river water that was left on top would shield the lake from the weather, and
// one at a gate could hide mud.
fn Lake.merge_films(edit self, watch: MudWatch, released: [Parcel?]) {
  claim hold_the_same(@layers, old @layers)

  room = room_for(@basin, @layers, @plumes)
  watch.sweep_films(edit @layers, room, released)
  stack.merge_thin_layers(edit @layers, room)
}

// Leaves the layers as the profile will show them. Which mud has gone unseen is only known once the
// thin ones have merged, and mixing it in can change their order.
fn Lake.restack(edit self, watch: MudWatch, edit released: [Parcel?]) {
  claim is_stable(@layers)
  claim litres_in(@layers) == litres_in(old @layers) and have_same_litres(released, old released)
  claim silt_in(@layers) + silt_drawn(released) == silt_in(old @layers) + silt_drawn(old released)

  room = room_for(@basin, @layers, @plumes)
  stack.merge_thin_layers(edit @layers, room)
  watch.mix_unseen_mud(edit @layers, room, edit released)
  stack.split_and_sort(edit @layers, room)
}

// Lets the silt fall, and the decay in it and in the bed use up oxygen.
fn Lake.settle(edit self, seconds: F64, edit budget: Budget) {
  claim opening(self, budget) == opening(old self, old budget)

  slabs = @survey()
  budget.settled_silt_mg += silt.settle(edit @layers, slabs, @sediment.fall_m(seconds))
  oxygen.consume(edit @layers, slabs, F64(@sediment.bed_oxygen_mg_per_m2_day), seconds)
}

fn Lake.warm_and_mix(edit self, weather: Weather, seconds: F64) {
  claim opening(self, Budget {}) == opening(old self, Budget {})

  slabs = @survey()
  surface_m2 = (slabs.last() else return).top_m2
  heat.exchange(edit @layers, slabs, weather, seconds)
  mixing.diffuse(edit @layers, slabs, surface_m2, seconds)
  stack.convect(edit @layers)

  joules = mixing.wind_work(weather.wind_m_per_s(), surface_m2, seconds)
  mixing.stir(edit @layers, @survey(), joules)
  oxygen.aerate(edit @layers, surface_m2, weather.wind_m_per_s(), seconds)
}

// Moves on the river water that's on its way, takes in more, and lands what has reached the dam.
fn Lake.run_rivers(
  edit self,
  inflows: [Inflow],
  seconds: Size,
  edit budget: Budget,
  edit watch: MudWatch,
) {
  proved require accepted.are_inflows(inflows)
  claim opening(self, budget) == opening(old self, old budget)
  claim budget.river_litres == old budget.river_litres + total_flow(inflows) * seconds
  claim budget.river_silt_mg == old budget.river_silt_mg + silt_brought(inflows, seconds)
  claim budget.follows(old budget)

  budget.settled_silt_mg += plume.travel(edit @plumes, seconds, @sediment.fall_m(F64(seconds)))
  for i, inflow in inflows { @receive(i, inflow, seconds, edit budget) }

  // Only river water brings mud to a gate faster than the gate draws it down.
  if @plumes.is_empty() { watch.call_off() }
  @land_plumes(litres_leaving: 0)
}

fn Lake.receive(edit self, index: Size, inflow: Inflow, seconds: Int, edit budget: Budget) {
  proved require inflow.quality.silt_ug_per_l >= 0
  spec litres = inflow.flow_l_per_s * seconds
  claim opening(self, budget) == opening(old self, old budget)
  claim budget.river_litres == old budget.river_litres + litres and litres >= 0
  claim budget.river_silt_mg
    == old budget.river_silt_mg + litres * inflow.quality.silt_ug_per_l / 1000

  // No lake water is counted as the river's own.
  claim own_litres_in(@plumes) == own_litres_in(old @plumes) + litres

  if inflow.flow_l_per_s == 0 { return }

  water = Parcel(inflow.flow_l_per_s * seconds, inflow.quality)
  budget.river_litres += water.litres
  budget.river_silt_mg += water.silt_mg
  contrast = if @layers.last() is some(top) { water.kg_per_m3() - top.kg_per_m3() } else { 0.0 }
  dragged = river.plunge(edit @layers, @survey(), water)
  plume.launch(edit @plumes, Plume(index, inflow, water, dragged, seconds, contrast))
}

// Adds the plumes that have reached the dam to the stack. They can't fill more than half of the
// lake once `litres_leaving` have gone, so they give back lake water, and then the oldest arrive
// early.
fn Lake.land_plumes(edit self, litres_leaving: Int) {
  claim opening(self, Budget {}) == opening(old self, Budget {})
  claim min(litres_leaving, @stored()) <= litres_in(@layers)
  claim if (old @plumes).is_empty() { identical(self, old self) }
  claim if litres_in_plumes(@plumes) == litres_in_plumes(old @plumes) {
    identical(@layers, old @layers)
  }

  claim plume.are_left_to_travel(@plumes, old @plumes, ((old self).stored() - litres_leaving) / 2)

  for water in plume.unload(edit @plumes, room_litres: (@litres() - litres_leaving) / 2) {
    @layers.insert(stack.resting_place(@layers, water), water)
  }
}

fn Lake.draw_from_top(edit self, litres: Int) -> Parcel? {
  @land_plumes(litres_leaving: litres)
  outflow.draw_from_top(edit @layers, litres)
}

fn Lake.surface_m2(self) -> F64 { @basin.area_at(@surface_mm()) }

fn Lake.rain(edit self, weather: Weather, seconds: F64, edit budget: Budget) {
  claim opening(self, budget) == opening(old self, old budget) and budget.follows(old budget)

  litres = whole(weather.rainfall() * @surface_m2() * seconds)
  if litres == 0 { return }

  celsius = heat.liquid(weather.air_celsius())
  @layers.push(Parcel { litres, silt_mg: 0, celsius, oxygen: saturated_oxygen(celsius) })
  budget.rain_litres += litres
}

// The silt stays behind, in the top layer or else on the bed.
fn Lake.evaporate(edit self, weather: Weather, seconds: F64, edit budget: Budget) {
  claim opening(self, budget) == opening(old self, old budget) and budget.follows(old budget)

  top = @layers.last() else return
  litres = whole(weather.evaporation(top.celsius) * @surface_m2() * seconds)
  vapor = @draw_from_top(litres) else return
  budget.evaporated_litres += vapor.litres
  budget.settled_silt_mg += if @layers.is_empty() {
    vapor.silt_mg
  } else {
    @layers[@layers.size - 1].absorb(vapor.silt_mg)
  }
}

fn Lake.spill(edit self, edit budget: Budget) {
  claim opening(self, budget) == opening(old self, old budget) and budget.follows(old budget)
  claim @stored() == min((old self).stored(), @basin.capacity)

  excess = max(@litres() - @basin.capacity, 0)
  spilled = @draw_from_top(excess)
  budget.spilled_litres += litres_of(spilled)
  budget.spilled_silt_mg += silt_of(spilled)
}
