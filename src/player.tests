fn frames_of(bulbs: BulbCount, ticks: Size, body: [u8]) -> List<List<u8>> {
  var frames = List<List<u8>>(), player = Player.new(bulbs, ticks, body)
  while player.advance() { frames.push(player.frame) }
  frames
}

test "patches and quiet ticks, worked by hand" {
  // Two values after a gap of one, a fill of two after another, and one quiet tick. Then one value.
  body: List<u8> = [8 + 1, 1, 10, 20, 8 + 2, 1, 99, 8 + 0, 1, 0, 7, 0]
  expect frames_of(6, 3, body)
    == [[0, 10, 20, 0, 99, 99], [0, 10, 20, 0, 99, 99], [7, 10, 20, 0, 99, 99]]
}

test "a patch that runs off the string is refused" {
  expect frames_of(2, 1, [8 + 2, 0, 5, 0]) == [[5, 5]]
  expect frames_of(2, 1, [8 + 2, 1, 5, 0]) fails Damaged {}
  expect frames_of(2, 1, [8 + 1, 1, 5, 5, 0]) fails Damaged {}
}

test "instructions for too few or too many ticks are refused" {
  expect frames_of(1, 2, [0]) fails Damaged {}
  expect frames_of(1, 1, [0, 0]) fails Damaged {}
  expect frames_of(1, 1, [8]) fails Damaged {}
}
