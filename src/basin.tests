import ./samples { contour, tank, valley }

test "the volume follows the contours" {
  basin = Basin(valley())
  expect basin.litres_below(0) == 0
  expect basin.litres_below(5000) == 750_000_000
  expect basin.litres_below(20_000) == 15_000_000_000
  expect basin.capacity == 135_000_000_000 and basin.litres_below(50_000) == basin.capacity
}

test "the area follows the contours" {
  basin = Basin(valley())
  expect basin.area_at(0) == 30.0
  expect basin.area_at(20_000) == 1_800_060.0
  expect basin.area_at(50_000) == 6_600_000.0
}

test "a height is rounded up, and stops at the crest" {
  basin = Basin(tank())
  expect [0, 1, 1000, 1001, 99_999_999].map(n => basin.height_of(n)) == [0, 1, 1, 2, 10_000]
}

test "a volume gives its height back" (height: u16) {
  basin = Basin(valley())
  height_mm = Int(height) % 50_001
  expect basin.height_of(basin.litres_below(height_mm)) == height_mm
}

test "a shape that isn't a basin is refused" {
  floor = contour(0, 5)
  expect Basin([floor]) fails Refusal { input: :contour_count, .. }
  expect Basin([contour(1, 5), contour(9, 5)]) fails Refusal { input: :contour_height_mm, .. }
  expect Basin([floor, floor]) fails Refusal { input: :contour_height_mm, index: 1, .. }
  expect Basin([floor, contour(9, 4)]) fails Refusal { input: :contour_area_m2, index: 1, .. }
  expect Basin([contour(0, 0), contour(9, 0)]) fails Refusal { input: :contour_area_m2, .. }
  expect Basin([floor, contour(400_000, 10_000_000_000)]) fails Refusal { input: :basin_litres, .. }
}

// Each step up is in mm, and each step out is in m².
type Steps = List<(u8, u8)> where 1 <= it.size <= 6

test "the volume is that of a pile of 1 mm slices, to a litre for each contour" (
  floor_m2: u8,
  steps: Steps,
) {
  var contours: List<Contour> = [contour(0, 1 + Int(floor_m2))]
  for (up, out) in steps {
    below = contours[contours.size - 1]
    contours.push(contour(below.height_mm + 1 + up, below.area_m2 + out))
  }

  basin = Basin(contours)
  var litres = 0.0
  for i in 1..contours.size {
    (below, above) = (contours[i - 1], contours[i])
    slope = F64(above.area_m2 - below.area_m2) / F64(above.height_mm - below.height_mm)
    for height_mm in below.height_mm..above.height_mm {
      area_m2 = F64(below.area_m2) + slope * (F64(height_mm - below.height_mm) + 0.5)
      litres += area_m2
      expect (basin.area_at(height_mm) - area_m2).abs() < 1e-6
      expect -1e-6 < litres - F64(basin.litres_below(height_mm + 1)) < F64(i)
    }
  }
}
