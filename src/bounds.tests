test "bounds that meet are shown as one percentage" {
  expect "{Bounds.exactly(0)}" == "0%"
  expect "{Bounds.exactly(certainty).rounded(6)}" == "100%"
  expect "{Bounds.exactly(certainty / 800).rounded(6)}" == "0.125%"
}

test "rounding never hides a small risk, or a small hope" {
  expect "{Bounds { lower: 0, upper: 1 }.rounded(6)}" == "0% to 0.0000000000000001%"
  expect "{Bounds.exactly(certainty - 1).rounded(6)}" == "99.9999% to 100%"
  expect "{Bounds.exactly(certainty / 3000).rounded(3)}" == "0.0333% to 0.0334%"
}

test "rounding to 18 digits changes nothing" (bounds: Bounds) {
  expect bounds.rounded(18) == bounds
}
