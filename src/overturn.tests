import ./basin { Basin }
import ./samples { all_of, contour, parcel }

// Assesses 40 layers of a metre each, of which the top 10 are at one temperature and the rest at 8
// °C.
fn assessed(was: Layering, top_celsius: F64, wind_m_per_s: F64, floor_silt: Int = 0) -> Layering {
  var layers = List.filled(30, parcel(1000, 8.0)) + List.filled(10, parcel(1000, top_celsius))
  layers[0] = parcel(1000, 8.0, floor_silt)
  assess(
    was,
    layers,
    stack.survey(layers, all_of(Basin([contour(0, 1), contour(40_000, 1)]))),
    wind_m_per_s,
  )
}

test assessed {
  // Strong layers are only at risk in a storm.
  :layered, 20.0, 3.0       => :layered
  :layered, 20.0, 30.0      => :overturn_near

  // Weak ones are at risk even in a calm.
  :layered, 9.0, 0.0        => :overturn_near
  :overturn_near, 8.0, 0.0  => :mixed

  // Near a threshold, it stays as it was.
  :mixed, 9.0, 0.0          => :mixed
  :layered, 10.0, 0.0       => :layered
  :overturn_near, 10.0, 0.0 => :overturn_near
  :overturn_near, 12.0, 0.0 => :layered
}

test "a pool of mud on the floor doesn't hide an overturn" {
  expect assessed(:layered, 9.0, 0.0, floor_silt: 9000) == :overturn_near
  expect assessed(:overturn_near, 8.0, 0.0, floor_silt: 9000) == :mixed
}

test "faint layers are warned of, even where they're too deep for the wind to mix" {
  (was, top_celsius, expected) = each(
    (Layering.layered, 9.0, Layering.overturn_near),
    (Layering.layered, 9.7, Layering.layered),
    (Layering.overturn_near, 9.7, Layering.overturn_near),
    (Layering.overturn_near, 10.1, Layering.layered),
  )
  layers = List.filled(200, parcel(1000, 8.0)) + List.filled(200, parcel(1000, top_celsius))
  slabs = stack.survey(layers, all_of(Basin([contour(0, 1), contour(400_000, 1)])))
  expect assess(was, layers, slabs, 0.0) == expected
}

test "water of one density is only mixed within 500 µg/L of oxygen, unless it already was" {
  (deep_oxygen, expected) = each(
    (9.501, Layering.mixed),
    (9.5, Layering.overturn_near),
    (10.499, Layering.mixed),
    (10.5, Layering.overturn_near),
  )
  deep = Parcel { ..parcel(1000, 4.0), oxygen: deep_oxygen }
  layers = List<Parcel>.filled(1, parcel(1000, 4.0, oxygen: 0))
    + List.filled(30, deep)
    + List.filled(9, parcel(1000, 4.0, oxygen: 10))
  slabs = stack.survey(layers, all_of(Basin([contour(0, 1), contour(40_000, 1)])))
  expect assess(each(Layering.layered, Layering.overturn_near), layers, slabs, 0.0) == expected
  expect assess(:mixed, layers, slabs, 0.0) == :mixed and assess_new(layers, slabs) == :mixed
}
