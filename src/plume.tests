import random
import ./samples { inflow, parcel, quality }

// An hour of a river that's 20 km from the dam, in a valley that's 300 m wide.
fn hour_of(index: Size, m3_per_s: Int, contrast: F64) -> Plume {
  water = parcel(m3_per_s * 3_600_000, 12.0, 100)
  Plume(index, inflow(m3_per_s, 12.0, 100), water, none, 3600, contrast)
}

test "a larger or heavier flood comes sooner, and even a trickle comes in the end" {
  (m3_per_s, contrast, hours) =
    each((300, 1.0, 35.0), (300, -1.0, 35.0), (300, 8.0, 17.0), (10, 1.0, 108.0), (10, 0.0, 278.0))
  expect (hour_of(0, m3_per_s, contrast).seconds_left / 3600.0).round() == hours
}

test "each river gathers its own plume, for an hour" {
  var plumes = List<Plume>()
  for _ in 0..4 {
    _ = travel(edit plumes, 1200, 0.0)
    for index in 0..2 { launch(edit plumes, hour_of(index, 1, 1.0)) }
  }

  expect plumes.map(plume => (plume.river, plume.litres() / 3_600_000))
    == [(0, 3), (1, 3), (0, 1), (1, 1)]
}

test "a thin plume drops more of its silt on the way than a thick one" {
  var plumes: List<Plume> = [hour_of(0, 300, 1.0), hour_of(1, 10, 1.0)]
  _ = travel(edit plumes, 86_400, 0.3)
  expect plumes.map(plume => plume.water().silt_mg_per_l().round()) == [95.0, 63.0]
}

test "what's due arrives, and then the oldest of the rest until there's room for them" {
  (room_m3_per_s, staying) = each((6, [0, 2, 3]), (5, [2, 3]), (4, [3]), (2, List<Int>()))
  var plumes: List<Plume> = [
    hour_of(0, 1, 1.0),
    Plume { ..hour_of(1, 50, 1.0), seconds_left: 0.0 },
    hour_of(2, 2, 1.0),
    hour_of(3, 3, 1.0),
  ]
  _ = unload(edit plumes, room_m3_per_s * 3_600_000)
  expect plumes.map(plume => Int(plume.river)) == staying
}

test "lake water gets only the room that the rivers' own leaves, and the oldest plume's comes first" {
  (room_m3_per_s, litres, given_back) =
    each((22, [11, 11], 0), (15, [11, 4], 7), (12, [11, 1], 10), (5, [4, 1], 17), (2, [1, 1], 20))
  plume = Plume { ..hour_of(0, 1, 1.0), dragged: parcel(36_000_000, 8.0) }
  var plumes = List.filled(2, plume)
  joining = unload(edit plumes, room_m3_per_s * 3_600_000)
  expect plumes.map(each => each.litres() / 3_600_000) == litres
  expect joining.sum(water => water.litres) == given_back * 3_600_000
  expect joining.all(water => water.quality() == quality(8.0))
}

test "water that's given back and water that's due join the layers in the order of their plumes" {
  dragging = Plume { ..hour_of(0, 1, 1.0), dragged: parcel(500, 8.0) }
  due = Plume { ..hour_of(1, 2, 1.0), seconds_left: 0.0 }
  var plumes: List<Plume> = [dragging, due, dragging]
  expect unload(edit plumes, 7_200_000).map(water => water.litres) == [500, 7_200_000, 500]
}

// By Hazen's rule, what settles depends only on the flow and on the area of bed that it crosses.
test "the silt that reaches the dam is a settling tank's, whatever the steps" (seed: u32) {
  var rng = random.new(seed)
  (m3_per_s, distance_m) = (rng.between(1, 300), rng.between(1, 10.pow(rng.between(0, 4))))
  settling_m_per_s = 10.0 * rng.float() / 86_400.0
  water = parcel(m3_per_s * 3_600_000, 12.0, 100)
  river = inflow(m3_per_s, 12.0, 100, distance_m)
  var plumes: List<Plume> = [Plume(0, river, water, none, 3600, 5.0 * rng.float())]

  var arrived = List<Parcel>()
  while arrived.is_empty() {
    seconds = rng.between(1, 3600)
    _ = travel(edit plumes, seconds, settling_m_per_s * F64(seconds))
    arrived = unload(edit plumes, water.litres)
  }

  left = (-settling_m_per_s * F64(distance_m * river.width_m) / F64(m3_per_s)).exp()
  expect (arrived[0].silt_mg_per_l() - 100.0 * left).abs() < 0.001
}
