import ./samples { FewBulbs, Level }

test "any clip plays back as it was" (bulbs: FewBulbs, levels: List<Level>) {
  clip = samples.of_levels(bulbs, levels)
  body = pack(clip)
  var played = List<u8>(), player = Player.new(bulbs, clip.ticks, body)
  while player.advance() { played.extend(player.frame) }
  expect played == levels[..clip.ticks * bulbs].map(level => level.value)
}

test "holding steady is free" {
  expect pack(samples.drawn(3, 16, (_, bulb) => bulb + 1)) == [2 * 8 + 1, 0, 1, 2, 3, 15 * 8]
}

test "the check notices a wrong bulb and a missing tick" {
  clip = samples.drawn(1, 2, (_, _) => 7)
  expect plays_back([1, 0, 7, 8], clip)
  expect not plays_back([1, 0, 7, 0, 1, 0, 6, 0], clip)
  expect not plays_back([1, 0, 7, 0], clip)
}
