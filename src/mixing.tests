import ./basin { Basin }
import ./samples { all_of, parcel, tank }
import ./stack

fn slabs_of(layers: [Parcel]) -> List<Slab> { stack.survey(layers, all_of(Basin(tank()))) }

// A metre of each, in the tank.
fn cold_and_warm() -> List<Parcel> { [parcel(1_000_000, 10.0, silt: 40), parcel(1_000_000, 20.0)] }

test "the cost of mixing two layers is that of raising their center of mass" {
  // They differ by 1.52 kg/m³, so in effect 760 kg is lifted by a metre.
  costs = lifting_costs(cold_and_warm(), slabs_of(cold_and_warm()))
  expect (costs[0] / (760.0 * 9.81) - 1.0).abs() < 0.01 and costs[1] == 0.0
}

test "twice the wind does eight times the work" {
  expect (wind_work(10.0, 1.0, 86_400.0) - 84.2).abs() < 0.1
  expect (wind_work(20.0, 1.0, 86_400.0) - 8.0 * 84.2).abs() < 0.8
}

test "the wind mixes in as much of the next layer as it can lift" {
  (share, expected) =
    each((0.0, [1_000_000, 1_000_000]), (0.25, [750_000, 1_250_000]), (1.5, [2_000_000]))
  var layers = cold_and_warm()
  slabs = slabs_of(layers)
  stir(edit layers, slabs, share * lifting_costs(layers, slabs)[0])
  expect layers.map(layer => layer.litres) == expected
}

test "eddies carry heat down and silt up, and never past the point where they're even" {
  var brief = cold_and_warm(), endless = cold_and_warm()
  diffuse(edit brief, slabs_of(cold_and_warm()), 1e6, 3600.0)
  expect 10.01 < brief[0].celsius < 10.03 and brief[1].silt_mg > 0
  expect (brief[0].celsius + brief[1].celsius - 30.0).abs() < 1e-9

  diffuse(edit endless, slabs_of(cold_and_warm()), 1e6, 1e12)
  expect endless[0].quality() == endless[1].quality()
}
