fn frames_of(bulbs: BulbCount, ticks: Size, body: [u8], max_effects: Limit = 2) -> List<List<u8>> {
  var frames = List<List<u8>>(), player = Player.new(Controller { bulbs, max_effects }, ticks, body)
  while player.advance() { frames.push(player.frame) }
  frames
}

test "patches and quiet ticks, worked by hand" {
  // Two values after a gap of one, a fill of two after another, and one quiet tick. Then one value.
  body: List<u8> = [8 + 1, 1, 10, 20, 8 + 2, 1, 99, 8 + 0, 1, 0, 7, 0]
  expect frames_of(6, 3, body)
    == [[0, 10, 20, 0, 99, 99], [0, 10, 20, 0, 99, 99], [7, 10, 20, 0, 99, 99]]
}

test "a patch that runs off the string is refused" {
  expect frames_of(2, 1, [8 + 2, 0, 5, 0]) == [[5, 5]]
  expect frames_of(2, 1, [8 + 2, 1, 5, 0]) fails Damaged {}
  expect frames_of(2, 1, [8 + 1, 1, 5, 5, 0]) fails Damaged {}
}

test "instructions for too few or too many ticks are refused" {
  expect frames_of(1, 2, [0]) fails Damaged {}
  expect frames_of(1, 1, [0, 0]) fails Damaged {}
  expect frames_of(1, 1, [8]) fails Damaged {}
}

test "effects, worked by hand" {
  body = concat([
    [2 * 8 + 6, 5, 3, 3, 1],      // Bulbs 3 to 5 mirror bulbs 0 to 2 for four ticks.
    [2 * 8 + 1, 0, 1, 2, 3, 0],   // Three values.
    [2 * 8 + 3, 20, 0, 0, 1, 0],  // Bulbs 0 to 2 fade by 10 for one tick.
    [1 * 8 + 4, 1, 0, 1, 1],      // Bulbs 0 and 1 shift by -1 for two ticks.
    [1, 1, 99, 2 * 8],            // A patch inside the shift, and two quiet ticks.
  ])

  expect frames_of(6, 5, body) == [
    [1, 2, 3, 3, 2, 1],
    [11, 12, 13, 13, 12, 11],
    [12, 99, 13, 13, 99, 12],
    [99, 13, 13, 13, 13, 99],
    [99, 13, 13, 13, 13, 99],
  ]
}

test "a repeat can read its own bulbs, and the patches among them" {
  expect frames_of(7, 1, [4 * 8 + 5, 2, 2, 0, 1, 8 + 1, 0, 1, 2, 1, 2, 9, 0])
    == [[1, 2, 1, 2, 9, 2, 9]]
}

test "an effect with a period holds between its steps" {
  expect frames_of(1, 6, [0, 3, 2, 0, 4, 2, 4 * 8]) == [[0], [1], [1], [2], [2], [3]]
  expect frames_of(1, 6, [0, 3, 2, 0, 4, 0, 4 * 8]) fails Damaged {}
}

// One bulb that brightens by 1 for some ticks.
fn fading(bulb: u8, ticks: u8) -> List<u8> { [3, 2, bulb, ticks - 1, 1] }

const end: List<u8> = [0]

test "an effect over the limit is refused, and one that has stopped frees its place" {
  expect frames_of(2, 1, fading(1, 1) + fading(0, 1) + end, max_effects: 2) == [[1, 1]]
  expect frames_of(2, 1, fading(1, 1) + fading(0, 1) + end, max_effects: 1) fails Damaged {}
  expect frames_of(2, 2, fading(1, 1) + end + fading(0, 1) + end, max_effects: 1)
    == [[0, 1], [1, 1]]
  expect frames_of(2, 2, fading(1, 2) + end + fading(0, 1) + end, max_effects: 1) fails Damaged {}
}

test "an effect that's out of place is refused" {
  expect frames_of(2, 1, fading(0, 1) + fading(0, 1) + end) fails Damaged {}  // On another.
  expect frames_of(2, 1, fading(2, 1) + end) fails Damaged {}  // Off the string.
  expect frames_of(2, 1, fading(0, 2) + end) fails Damaged {}  // Past a cue point.
  expect frames_of(2, 1, concat([[1, 0, 7], fading(1, 1), end])) fails Damaged {}  // After a patch.
}
