import ./samples { drinkable, gate, inflow, mild, quiet_hour, shift_of }

const two_gates: List<Gate> = [gate(1000), gate(15_000)]

// Returns what a plan's refusal says, or "accepted".
fn verdict(shifts: [Shift], gates: [Gate] = two_gates, limits: Limits = drinkable) -> Text {
  Plan { gates, limits, shifts }.check() catch refusal { return "{refusal}" }
  "accepted"
}

fn quiet(count: Size) -> List<Hour> { List.filled(count, quiet_hour()) }

test "a plan has 1 to 336 hours in all" {
  expect verdict([]) == "total_hour_count (item 0) is 0, but has to be from 1 to 336"
  expect verdict([shift_of(quiet(1))]) == "accepted"
  expect verdict([shift_of(quiet(336))]) == "accepted"
  expect verdict([shift_of(quiet(300)), shift_of(quiet(36))]) == "accepted"
  expect verdict([shift_of(quiet(300)), shift_of(quiet(37))])
    == "total_hour_count (item 0) is 337, but has to be from 1 to 336"
}

test "a shift with no hours, or too many by itself, is named" {
  count = each(0, 337)
  expect verdict([shift_of(quiet(2)), shift_of(quiet(count))])
    == "In shifts[1], shift_hour_count (item 0) is {count}, but has to be from 1 to 336"
}

test "an own flow is from 0 to its gate's capacity" {
  expect verdict([shift_of(quiet(1), [each(0, 3000), 3000])]) == "accepted"

  flow = each(-1, 3001)
  expect verdict([shift_of(quiet(1), [0, flow])])
    == "In shifts[0], own_flow_l_per_s (item 1) is {flow}, but has to be from 0 to 3000"
}

test "there's an own flow for each gate" {
  count = each(0, 1, 3)
  expect verdict([shift_of(quiet(1), List.filled(count, 1000))])
    == "In shifts[0], own_flow_count (item 0) is {count}, but has to be from 2 to 2"
}

test "what a step would refuse is refused, with its shift and hour" {
  rivers = [inflow(1, 9.0, 0), inflow(1, 9.0, 0, distance_m: -1)]
  outlets = [Release { height_mm: 0, flow_l_per_s: -1 }]
  (bad, named) = each(
    (
      Hour { ..quiet_hour(), weather: Weather { ..mild, humidity_percent: 101 } },
      "humidity_percent (item 0) is 101",
    ),
    (Hour { ..quiet_hour(), inflows: rivers }, "river_distance_m (item 1) is -1"),
    (Hour { ..quiet_hour(), other_releases: outlets }, "release_flow_l_per_s (item 0) is -1"),
  )
  var hours = quiet(6)
  hours[3] = bad
  expect verdict([shift_of(quiet(6)), shift_of(hours)])
    .starts_with("In shifts[1].hours[3], {named}")
}

test "what advice would refuse is refused, even with the operator's own flows" {
  hours = quiet(1)
  flows = [0, 0]
  shift = shift_of(hours, flows)
  expect verdict([shift, Shift { ..shift, demand_l_per_s: -1 }])
    .starts_with("In shifts[1], demand_l_per_s")
  expect verdict([shift], [two_gates[0], gate(-1, 0)]).starts_with("gate_height_mm (item 1)")
  expect verdict([shift], limits: Limits { ..drinkable, max_millidegrees: 3999 })
    .starts_with("max_millidegrees")
}
