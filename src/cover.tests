fn fade(first: u8, end: u8, start: u8, stop: u8) -> Effect {
  Effect { rule: :fade(1), first, end, start, stop }
}

test "effects may touch, but not overlap" {
  var cover = Cover.new(10, 9)
  expect cover.add(fade(4, 6, 4, 6))
  expect not cover.add(fade(5, 9, 5, 9)) and not cover.add(fade(0, 5, 0, 5))
  expect not cover.add(fade(0, 9, 0, 9))
  expect cover.add(fade(6, 9, 0, 9)) and cover.add(fade(0, 4, 0, 9)) and cover.add(fade(4, 6, 6, 9))
  expect cover.active[4] == [2, 0, 1]
}

test "one full tick keeps an effect out of all of its ticks" {
  var cover = Cover.new(3, 1)
  expect cover.add(fade(0, 1, 1, 2))
  expect not cover.add(fade(5, 6, 0, 3))
  expect cover.active == [[], [0], []]
}
