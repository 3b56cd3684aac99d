test "matches are found in both directions, nearest first" {
  frame = "abcd-dcba-abcd-dcba-abcd".bytes
  var lookalikes = Lookalikes.new(frame.size), forward = List<Int>(), backward = List<Int>()
  lookalikes.each_forward(frame, 20, bulb => forward.push(bulb))
  lookalikes.each_backward(frame, 20, bulb => backward.push(bulb))
  expect forward == [10, 0] and backward == [18, 8]

  // There's no whole window this near the end.
  lookalikes.each_forward(frame, 21, bulb => forward.push(bulb))
  expect forward == [10, 0]
}
