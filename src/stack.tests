import ./basin { Basin }
import ./samples { all_of, contour, parcel, tank, valley }

fn temperatures(layers: [Parcel]) -> List<Int> { layers.map(layer => layer.quality().millidegrees) }

// This is how a lake leaves its layers, when it's new and after each step.
pub fn restack(edit layers: List<Parcel>, room: Room) {
  merge_thin_layers(edit layers, room)
  split_and_sort(edit layers, room)
}

test "cold water on top mixes down only as far as it's heavier" {
  var layers: List<Parcel> = [6.0, 16.0, 20.0, 9.0].map(celsius => parcel(100, celsius))
  convect(edit layers)
  expect temperatures(layers) == [6000, 15_000]
}

test "water near freezing floats on water at 4 °C" {
  var layers: List<Parcel> = [parcel(100, 4.0), parcel(100, 1.0)]
  convect(edit layers)
  expect temperatures(layers) == [4000, 1000]
}

test "a thick layer is split evenly by height" {
  room = all_of(Basin(valley()))
  var layers: List<Parcel> = [parcel(room.litres_below(3000), 10.0)]
  restack(edit layers, room)
  expect layers.map(layer => layer.litres) == [30_000_000, 90_000_000, 150_000_000]
}

test "a thin layer joins the neighbor that it's most like" {
  (celsius, expected) = each((11.0, [10_200, 20_000]), (19.0, [10_000, 19_800]))
  var layers: List<Parcel> = [
    parcel(400_000, 10.0),
    parcel(100_000, celsius),
    parcel(400_000, 20.0),
  ]
  restack(edit layers, all_of(Basin(tank())))
  expect temperatures(layers) == expected
}

test "a mixture that's heavier than both its parts mixes its way down" {
  var layers: List<Parcel> = [parcel(500_000, 5.0), parcel(300_000, 5.1), parcel(150_000, 2.6)]
  restack(edit layers, all_of(Basin(tank())))
  expect temperatures(layers) == [4653]
}

test "the tip of a needle of a basin is split as far as whole litres allow" {
  room = all_of(Basin([contour(0, 0), contour(400_000, 1)]))
  var layers: List<Parcel> = [parcel(10, 10.0)]
  restack(edit layers, room)
  expect layers.map(layer => layer.litres).sum() == 10 and layers.size >= 3
}

type Slices = List<(u8, u8)> where it.size <= 19

test "restacking leaves layers of a useful thickness" (slices: Slices) {
  var layers = slices.map(((size, warmth)) => parcel(1 + Int(size) * 2000, F64(warmth) / 10.0))
  restack(edit layers, all_of(Basin(tank())))
  expect layers.size <= 1 or layers.all(layer => 249_000 < layer.litres <= 1_001_000)
}
