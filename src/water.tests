import ./samples { parcel, quality }

test "clear water has the density that the tables give" {
  (celsius, mg_per_l) = each(
    (0.0, 999_843),
    (4.0, 999_975),
    (10.0, 999_703),
    (20.0, 998_207),
    (30.0, 995_649),
    (40.0, 992_215),
  )
  expect (parcel(1, celsius).density() - mg_per_l * 1000).abs() < 1000
}

test "density is within 0.006 kg/m³ of Bigg's formula, plus the weight of the silt" {
  (celsius, silt) = (F64(each(0..=80)) / 2.0, each(0, 1, 500))
  terms = [999.842594, 6.793952e-2, -9.09529e-3, 1.001685e-4, -1.120083e-6, 6.536332e-9]
  var kg_per_m3 = F64(silt) / 1000.0 * (1.0 - 1.0 / 2.65)
  for power, term in terms { kg_per_m3 += term * celsius.pow(F64(power)) }
  expect (parcel(1000, celsius, silt).kg_per_m3() - kg_per_m3).abs() < 0.006
}

test "enough silt makes warm water heavier than cold" {
  expect parcel(1, 20.0, silt: 2000).density() < parcel(1, 6.0).density()
  expect parcel(1, 20.0, silt: 3000).density() > parcel(1, 6.0).density()
}

test "merging weighs each parcel by its volume" {
  merged = merge(parcel(300, 8.0, silt: 100, oxygen: 2), parcel(100, 20.0, silt: 0, oxygen: 10))
  expect merged.quality() == quality(11.0, silt: 75, oxygen: 4)
}

test "an odd milligram isn't lost in a split" {
  (part, rest) = Parcel { litres: 3, silt_mg: 10, celsius: 5.0, oxygen: 9.0 }.split(1)
  expect (part.silt_mg, rest.silt_mg) == (3, 7)
}

test "merging undoes a split" (original: Parcel, cut: Size) {
  if original.litres == 1 { return }
  (part, rest) = original.split(1 + cut % (original.litres - 1))
  expect merge(part, rest) == original
}

test "the largest and muddiest parcel can be measured and split" {
  muddiest = quality(40.0, silt: 100_000, oxygen: 30)
  largest = parcel(90_000_000_000_000, 40.0, silt: 100_000, oxygen: 30)
  expect largest.quality() == muddiest and largest.split(7).1.quality() == muddiest
}

test "saturated oxygen is within 2% of the tables" {
  (celsius, mg_per_l) = each((0.0, 14.62), (10.0, 11.29), (20.0, 9.09), (30.0, 7.56))
  expect (saturated_oxygen(celsius) / mg_per_l - 1.0).abs() < 0.02
}

test "water takes up silt only until it's as thick as it can be" {
  var slurry = parcel(2, 10.0, silt: 99_999)
  expect slurry.absorb(5) == 3 and slurry.silt_mg == 200_000
}
