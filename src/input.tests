test "both ends of a range are allowed, and nothing beyond them" {
  input = each(Input.all)
  expect input.check(input.low) succeeds
  expect input.check(input.high) succeeds
  expect input.check(input.low - 1) fails Refusal { .. }
  expect input.check(input.high + 1) fails Refusal { .. }
}

test "a refusal names the number and its range" {
  refusal = Refusal { input: :millidegrees, index: 2, value: -1, low: 0, high: 40_000 }
  expect "{refusal}" == "millidegrees (item 2) is -1, but has to be from 0 to 40000"
}
