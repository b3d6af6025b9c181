expect are_swapped(345, 354) and are_swapped(345, 543) and are_swapped(12, 102)
expect are_swapped(9, 90) and are_swapped(899_999, 999_998)
expect not are_swapped(344, 344) and not are_swapped(345, 453) and not are_swapped(345, 336)
expect not are_swapped(1234, 2143)

// A plain version, which writes the count out and tries each exchange.
pub fn swaps_of(count: Count) -> List<Count> {
  var swaps = List<Count>()
  for i in 0..6 {
    for j in 0..i {
      var written = copy count.zero_pad(6).bytes
      written.swap(i, j)
      swapped = Count.of(written.to_int() else panic("it's digits")) else panic("it has six")
      if swapped != count { swaps.push(swapped) }
    }
  }

  swaps
}

test "every pair of counts under 1,000 agrees with the plain version" {
  for a in 0..1_000 {
    swaps = swaps_of(a)
    for b in 0..1_000 { expect are_swapped(a, b) == swaps.has(b) }
  }
}

test "larger counts agree with the plain version" (a: Count, b: Count) {
  expect swaps_of(a).all(swapped => are_swapped(a, swapped))
  expect are_swapped(a, b) == swaps_of(a).has(b)
}
