import ./effect { Effect, Rule }
import ./plain_player
import ./samples { FewBulbs, Level }

test "any show plays back as it was, within any limit" (
  seed: u8,
  sketches: List<Sketch>,
  sparkles: List<(u8, u8, Level)>,
  limit: Small,
) {
  start = samples.flicker(40, 1, seed)
  var clip = Clip.new(40), frame = copy start.frame(0)
  for tick in 0..24 {
    previous = copy frame
    for sketch in sketches {
      effect = sketch.effect(40, 24, scale: 3) else continue
      if not (effect.start <= tick < effect.stop and effect.steps_at(tick)) { continue }
      for bulb in effect.first..effect.end {
        effect.rule.draw(bulb, previous, frame[..bulb], edit frame[bulb..bulb + 1])
      }
    }

    for (at, bulb, level) in sparkles {
      if at % 24 == tick { frame[bulb % 40] = level.value }
    }

    clip.push(frame)
  }

  playback = plain_player.play(40, pack(clip, limit))
  expect playback.frames == samples.frames(clip) and playback.most_active <= limit
}

test "so does a small or empty one" (bulbs: FewBulbs, levels: List<Level>, limit: Small) {
  clip = samples.of_levels(bulbs, levels)
  expect plain_player.play(bulbs, pack(clip, limit)).frames == samples.frames(clip)
}

test "holding steady is free" {
  expect pack(samples.drawn(3, 16, (_, bulb) => bulb + 1), 0) == [2 * 8 + 1, 0, 1, 2, 3, 15 * 8]
}

test "the check notices a wrong bulb, a missing tick and an effect over the limit" {
  clip = samples.drawn(1, 2, (_, _) => 7)
  expect plays_back([1, 0, 7, 8], clip, 0)
  expect not plays_back([1, 0, 7, 0, 1, 0, 6, 0], clip, 0)
  expect not plays_back([1, 0, 7, 0], clip, 0)

  fade_in: List<u8> = [3, 14, 0, 0, 1, 8]
  expect plays_back(fade_in, clip, 1) and not plays_back(fade_in, clip, 0)
}

type Small = Int where 0 <= it <= 7
type ShortPeriod = Int where 1 <= it <= 3
type Kind = fade | shift | repeat | mirror

data Sketch {
  kind: Kind,
  parameter: Small,
  first: Small,
  bulbs: Small,
  start: Small,
  ticks: Small,
  period: ShortPeriod,
}

// Moves and cuts the effect to fit a clip, where it can.
fn Sketch.effect(self, bulbs: Size, ticks: Size, scale: Size) -> Effect? {
  rule: Rule = match @kind {
    :fade => :fade([-255, -254, -2, -1, 0, 1, 253, 255][@parameter])
    :shift => :shift(@parameter - 3)
    :repeat => :repeat(@parameter + 1)
    :mirror => :mirror(@parameter + @first * scale)
  }

  first = max(@first * scale, rule.lowest())
  end = min(first + (@bulbs + 1) * scale, rule.highest(bulbs))
  if first >= end { return none }
  stop = min(@start + (@ticks + 1) * scale, ticks)
  Effect { rule, first, end, start: @start, stop, period: @period }
}

test "any cover plays back right, in the player and in a plain one" (
  seed: u8,
  sketches: List<Sketch>,
  limit: Small,
) {
  clip = samples.flicker(12, 10, seed)
  var cover = Cover.new(clip.ticks, limit)
  for sketch in sketches {
    if sketch.effect(12, 10, scale: 1) is some(effect) { _ = cover.add(effect) }
  }

  body = write(clip, cover)
  expect plays_back(body, clip, limit)
  playback = plain_player.play(clip.bulbs, body)
  expect playback.frames == samples.frames(clip) and playback.most_active <= limit
}

test "a marquee takes a few bytes, however long it runs" {
  clip = samples.drawn(205, 400, (tick, bulb) => {
    if bulb >= 2 and (bulb - tick / 2).floor_mod(7) < 2 { 255 } else { 0 }
  })

  expect pack(clip, 2).size <= 40
}
