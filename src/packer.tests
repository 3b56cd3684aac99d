import ./samples { FewBulbs, Level }

test "any clip plays back as it was" (bulbs: FewBulbs, levels: List<Level>) {
  clip = samples.of_levels(bulbs, levels)
  body = pack(clip, 0)
  var played = List<u8>()
  var player = Player.new(Controller { bulbs, max_effects: 0 }, clip.ticks, body)
  while player.advance() { played.extend(player.frame) }
  expect played == levels[..clip.ticks * bulbs].map(level => level.value)
}

test "holding steady is free" {
  expect pack(samples.drawn(3, 16, (_, bulb) => bulb + 1), 0) == [2 * 8 + 1, 0, 1, 2, 3, 15 * 8]
}

test "the check notices a wrong bulb and a missing tick" {
  clip = samples.drawn(1, 2, (_, _) => 7)
  expect plays_back([1, 0, 7, 8], clip, 0)
  expect not plays_back([1, 0, 7, 0, 1, 0, 6, 0], clip, 0)
  expect not plays_back([1, 0, 7, 0], clip, 0)
}
