import ./basin { Basin }
import ./samples { all_of, mild, parcel, tank, valley }
import ./stack

fn after(seconds: F64, weather: Weather, start: [Parcel]) -> List<F64> {
  var layers = copy start
  exchange(edit layers, stack.survey(start, all_of(Basin(tank()))), weather, seconds)
  layers.map(layer => layer.celsius)
}

fn three_metres(silt: Int) -> List<Parcel> { List.filled(3, parcel(1_000_000, 15.0, silt)) }

const sunny = Weather { ..mild, sunlight_w_per_m2: 800 }

test "the losses at the surface are those of a case worked by hand" {
  // Radiation is -111, conduction -39 and evaporation -154.
  breezy = Weather { ..mild, wind_mm_per_s: 5000, humidity_percent: 60, cloud_percent: 0 }
  expect surface_gain(breezy, 20.0).round() == -304.0
}

test "sunlight warms the top most, and mud keeps it from the depths" {
  clear = after(3600.0, sunny, three_metres(silt: 0))
  muddy = after(3600.0, sunny, three_metres(silt: 500))
  expect clear[2] > clear[1] > 15.05
  expect muddy[2] > clear[2] and muddy[1] < 15.001
}

test "all the sunlight that isn't reflected ends up in the water" {
  room = all_of(Basin(valley()))
  var dark: List<Parcel> = [parcel(room.litres_below(10_000), 15.0)]
  stack.restack(edit dark, room)
  var lit = copy dark
  slabs = stack.survey(dark, room)
  exchange(edit dark, slabs, mild, 1.0)
  exchange(edit lit, slabs, sunny, 1.0)

  var joules = 0.0
  for i, layer in lit {
    joules += (layer.celsius - dark[i].celsius) * F64(layer.litres) * 4186.0
  }

  expect (joules / (800.0 * 0.92 * 600_000.0) - 1.0).abs() < 0.001
}

test "a puddle in a gale settles near the air's temperature, and doesn't overshoot" {
  gale = Weather { ..mild, wind_mm_per_s: 40_000, humidity_percent: 100 }
  expect 14.0 < after(3600.0, gale, [parcel(1000, 16.0)])[0] < 15.1
}

test "water stops cooling at freezing" {
  expect after(3600.0, Weather { ..mild, air_millidegrees: -40_000 }, [parcel(1000, 1.0)]) == [0.0]
}
