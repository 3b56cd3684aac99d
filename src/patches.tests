fn patches_over_dark(actual: [u8]) -> List<u8> {
  var out = List<u8>()
  put(edit out, actual, List.filled(actual.size, u8(0)))
  out
}

test "a frame that's already right needs no patch" { expect patches_over_dark([0, 0, 0]) == [] }

test "a short gap is resent, and a long one is skipped" {
  expect patches_over_dark([5, 0, 0, 6]) == [3 * 8 + 1, 0, 5, 0, 0, 6]
  expect patches_over_dark([5, 0, 0, 0, 6]) == [1, 0, 5, 1, 3, 6]
}

test "equal bulbs are filled, even in the middle of other values" {
  expect patches_over_dark([0, 9, 9, 9, 9]) == [3 * 8 + 2, 1, 9]
  expect patches_over_dark([1, 9, 9, 9, 9, 9, 9, 2]) == [1, 0, 1, 5 * 8 + 2, 0, 9, 1, 0, 2]
}

test "the estimate counts values and heads, and one value for a fill" {
  expect estimate_size([5, 0, 0, 0, 6, 7], [0; 6]) == 7
  expect estimate_size([9; 100], [0; 100]) == 3
  expect estimate_size([9, 9, 9, 9, 1, 9, 9, 9, 9], [0; 9]) == 9
}
