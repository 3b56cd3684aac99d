import ./effect { Effect, Rule }
import ./plain_player
import ./samples { FewBulbs, Level }

test "any clip plays back as it was" (bulbs: FewBulbs, levels: List<Level>) {
  clip = samples.of_levels(bulbs, levels)
  body = pack(clip, 0)
  var played = List<u8>()
  var player = Player.new(Controller { bulbs, max_effects: 0 }, clip.ticks, body)
  while player.advance() { played.extend(player.frame) }
  expect played == levels[..clip.ticks * bulbs].map(level => level.value)
}

test "holding steady is free" {
  expect pack(samples.drawn(3, 16, (_, bulb) => bulb + 1), 0) == [2 * 8 + 1, 0, 1, 2, 3, 15 * 8]
}

test "the check notices a wrong bulb and a missing tick" {
  clip = samples.drawn(1, 2, (_, _) => 7)
  expect plays_back([1, 0, 7, 8], clip, 0)
  expect not plays_back([1, 0, 7, 0, 1, 0, 6, 0], clip, 0)
  expect not plays_back([1, 0, 7, 0], clip, 0)
}

type Small = Int where 0 <= it <= 7
type Kind = fade | shift | repeat | mirror
data Sketch { kind: Kind, parameter: Small, first: Small, bulbs: Small, start: Small, ticks: Small }

// Moves and cuts the effect to fit the clip, where it can.
fn Sketch.effect(self, clip: Clip) -> Effect? {
  rule: Rule = match @kind {
    :fade => :fade([-255, -254, -2, -1, 0, 1, 253, 255][@parameter])
    :shift => :shift(@parameter - 3)
    :repeat => :repeat(@parameter + 1)
    :mirror => :mirror(@parameter + @first)
  }

  first = max(@first, rule.lowest())
  end = min(first + @bulbs + 1, rule.highest(clip.bulbs))
  if first >= end { return none }
  Effect { rule, first, end, start: @start, stop: min(@start + @ticks + 1, clip.ticks) }
}

test "any cover plays back right, in the player and in a plain one" (
  seed: u8,
  sketches: List<Sketch>,
  limit: Small,
) {
  clip = samples.flicker(12, 10, seed)
  var cover = Cover.new(clip.ticks, limit)
  for sketch in sketches {
    if sketch.effect(clip) is some(effect) { _ = cover.add(effect) }
  }

  body = write(clip, cover)
  expect plays_back(body, clip, limit)
  playback = plain_player.play(clip.bulbs, body)
  expect playback.frames == samples.frames(clip) and playback.most_active <= limit
}
