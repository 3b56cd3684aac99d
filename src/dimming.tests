import random
import ./packer
import ./plain_player
import ./samples { texture }
import ./search
import ./summary

// The level rises from 0 for 20 ticks, falls for 20, and starts again.
fn breathing(value: Int, tick: Int) -> Int { value * min(tick % 40, 40 - tick % 40) / 20 }

const house = Prop { first: 0, end: 120 }

// Returns what the search chooses once it has the dims, in order of their starts.
fn effects_found(clip: Clip, props: [Prop], max_effects: u8 = 8) -> List<Text> {
  dims = find_dims(clip, props, search.choose_cover(clip, max_effects))
  effects = search.choose_cover(clip, max_effects, props, dims).effects
  summary.listed(effects.sorted_by(effect => effect.start))
}

// Returns how many bytes the clip takes, having checked what they show.
fn packed_size(clip: Clip, props: [Prop], max_effects: u8 = 8) -> Size {
  body = packer.pack_within(clip, max_effects, props)
  playback = plain_player.play(clip.bulbs, body)
  expect playback.frames == samples.frames(clip) and playback.most_active <= max_effects
  body.size
}

// The most that one picture of a house takes, with its dim's start.
const picture_size = 135

// And a tick with a new level.
const tick_size = 4

test "a picture at any levels takes a few bytes a tick" (
  levels: [u16?; 30],
  full_at: samples.Small,
) {
  clip = samples.drawn(123, 30, (tick, bulb) => {
    if tick == 4 * full_at or bulb < 3 {
      texture(bulb)
    } else {
      texture(bulb) * (levels[tick] else 0) / 65535
    }
  })

  prop = Prop { first: 3, end: 123, pixel_size: each(1, 3, 4) }
  expect packed_size(clip, [prop]) <= picture_size + 30 * tick_size + 5
}

test "each of several pictures is a dim, whether they change in the dark or not" {
  offset = each(0, 10)
  clip = samples.drawn(
    120,
    110,
    (tick, bulb) => breathing(texture(bulb + (tick + offset) / 40 * 120), tick),
  )
  expect effects_found(clip, [house]).size == 3
  expect packed_size(clip, [house]) <= 3 * picture_size + 110 * tick_size
}

test "a dim and its mirror are one effect each, and a house outside the props can repeat them" {
  clip = samples.drawn(360, 40, (tick, bulb) => {
    source = if bulb / 120 == 1 { 237 - bulb + 2 * (bulb % 3) } else { bulb % 120 }
    breathing(max(texture(source), 20), tick)
  })

  expect effects_found(clip, [house, Prop { first: 120, end: 240 }], max_effects: 3).sorted() == [
    "ticks 0-39: bulbs 0-119 dim",
    "ticks 1-39: bulbs 120-239 mirror 119-0 in pixels of 3",
    "ticks 1-39: bulbs 240-359 repeat 0-119",
  ]
}

test "a fade by equal steps is still found, across a prop's edges" {
  clip = samples.drawn(200, 30, (tick, bulb) => texture(bulb) / 2 + 3 * tick)
  expect effects_found(clip, [Prop { first: 40, end: 160 }])
    == ["ticks 1-29: bulbs 0-199 fade by 3"]
}

test "a dim goes on after an effect that saves more" {
  // The second house fades for eight ticks, and the limit is one effect.
  clip = samples.drawn(1200, 40, (tick, bulb) => {
    if bulb < 120 {
      breathing(texture(bulb), tick)
    } else {
      texture(bulb) / 2 + (tick - 9).clamp(0, 8)
    }
  })

  expect effects_found(clip, [house], max_effects: 1) == [
    "ticks 0-9: bulbs 0-119 dim",
    "ticks 10-17: bulbs 120-1199 fade by 1",
    "ticks 18-39: bulbs 0-119 dim",
  ]
}

fn chasing(by: Int, period: Int) -> Clip {
  samples.drawn(120, 80, (tick, bulb) => {
    breathing(texture((bulb - by * (tick / period)).floor_mod(120)), tick)
  })
}

test "a chase under a dim is a picture shift and its feed, at any speed and through the dark" {
  (by, period) = (each(-57, -3, 1, 3, 6), each(1, 2, 5))
  expect effects_found(chasing(by, period), [house]).size == 3
  expect packed_size(chasing(by, period), [house]) <= picture_size + 80 * tick_size + 16
}

test "a dimmed chase's feed is the first to go under a tight limit" {
  all: List<Text> = [
    "ticks 0-79: bulbs 0-119 dim",
    "ticks 0-78: bulbs 3-119 shift by 3",
    "ticks 0-78: bulbs 0-2 shift by -117",
  ]
  clip = chasing(3, 1)
  expect effects_found(clip, [house], max_effects: 3) == all
    and effects_found(clip, [house], max_effects: 2) == all[..2]
  expect packed_size(clip, [house], max_effects: 2) <= picture_size + 80 * (tick_size + 6)
  expect packed_size(clip, [house], max_effects: 1) <= packed_size(clip, [], max_effects: 1)
}

type Pattern = noise | comet | marquee | halves | ramp

test "any kind of picture is followed round at any levels" (
  levels: [u16?; 40],
  pattern: Pattern,
  goes_left: Bool,
) {
  clip = samples.drawn(120, 40, (tick, bulb) => {
    source = (bulb + if goes_left { 3 * tick } else { -3 * tick }).floor_mod(120)
    value = match pattern {
      :noise => texture(source)
      :comet => if source < 24 { 10 * source + 20 } else { 0 }
      :marquee => texture(source % 21)
      :halves => texture(source / 60 * 3 + source % 3)
      :ramp => [2 * source, 255 - 2 * source, 90][source % 3]
    }

    if tick == 20 { value } else { value * (levels[tick] else 0) / 65535 }
  })

  // At worst, each tick has a picture shift and a feed of its own.
  expect packed_size(clip, [house]) <= picture_size + 40 * (tick_size + 12)
}

test "sparkles are patched, and one at full brightness doesn't get into the picture" {
  by = each(0, 3)
  clip = samples.drawn(120, 40, (tick, bulb) => {
    if bulb == tick * 37 % 120 {
      255
    } else {
      breathing(texture((bulb - by * tick).floor_mod(120)), tick)
    }
  })

  expect packed_size(clip, [house]) <= picture_size + 40 * (tick_size + 3) + 16
}

test "a picture that has reached full brightness is known when it comes back dimmer" {
  by = each(0, 3)
  clip = samples.drawn(120, 120, (tick, bulb) => {
    value = texture((bulb - by * tick).floor_mod(120) + tick / 40 % 2 * 120)
    breathing(2 * value, tick) / if tick < 80 { 2 } else { 3 }
  })

  expect packed_size(clip, [house]) <= 3 * (picture_size + 16) + 120 * tick_size
}

test "a dim is found in a small prop, after a lot of brighter noise" {
  clip = samples.drawn(30, 300, (tick, bulb) => {
    if tick < 260 { texture(30 * tick + bulb) } else { breathing(texture(bulb) / 2, tick) }
  })

  expect effects_found(clip, [Prop { first: 0, end: 30 }]) == ["ticks 260-299: bulbs 0-29 dim"]
}

test "a dim is found after its picture has chased or been held at full brightness" {
  by = each(0, 3)

  // Two ticks of noise come between them.
  clip = samples.drawn(120, 80, (tick, bulb) => {
    value = texture((bulb - by * tick).floor_mod(120))
    if tick < 40 {
      value
    } else if tick < 42 {
      texture(120 * tick + bulb)
    } else {
      value * (80 - tick) / 57
    }
  })

  expect packed_size(clip, [house]) <= 4 * picture_size + 40 * tick_size + 32
}

test "a dim that's holding steady gives up its slot, but only if that's needed" {
  // The first house rises, waits for the second to rise and fall, and falls.
  clip = samples.drawn(240, 80, (tick, bulb) => {
    own_tick = if bulb < 120 { min(tick, max(20, tick - 40)) } else { (tick - 20).clamp(0, 40) }
    breathing(texture(bulb), own_tick)
  })

  props = [house, Prop { first: 120, end: 240 }]
  expect effects_found(clip, props, max_effects: 1) == [
    "ticks 0-20: bulbs 0-119 dim",
    "ticks 21-60: bulbs 120-239 dim",
    "ticks 61-79: bulbs 0-119 dim",
  ]

  expect effects_found(clip, props, max_effects: 32)
    == ["ticks 0-79: bulbs 0-119 dim", "ticks 21-60: bulbs 120-239 dim"]
}

test "a sparkling picture is found each time that it comes back" {
  clip = samples.drawn(120, 1200, (tick, bulb) => {
    if tick % 40 < 3 { return texture(120 * tick + bulb + 120) }
    if bulb == tick * 37 % 120 { 255 } else { breathing(texture(bulb), tick) }
  })

  expect effects_found(clip, [house]).count(line => line.ends_with("dim")) == 30
}

type Pixel = [Int; 3]

const black = [0, 0, 0]
const red = [255, 0, 0]
const white = [255, 255, 255]

// Returns the bytes that 200 pixels take, if they chase round as they rise and fall for 400 ticks.
fn dimmed_chase_size(by_pixels: Int, period: Int, pixel_at: fn(Int) -> Pixel) -> Size {
  pixels = List.filled_by(200, at => pixel_at(at))
  clip = samples.drawn(600, 400, (tick, bulb) => {
    pixel = pixels[(bulb / 3 - by_pixels * (tick / period)).floor_mod(200)]
    pixel[bulb % 3] * min(tick, 400 - tick) / 200
  })

  packer.pack_within(clip, 32, [Prop { first: 0, end: 600 }]).size
}

type WithWhite = candy_cane | shades | scattered | ramp | stripes

test "a dimmed chase with white in it is as small as any other" {
  picture = each(WithWhite.all)
  size = dimmed_chase_size(each(-1, 1), 1, at => match picture {
    :candy_cane => if texture(at) < 128 { red } else { white }
    :shades => [texture(at); 3]
    :scattered => if texture(at) < 80 { white } else { black }
    :ramp => [at * 255 / 199; 3]
    :stripes => if at / 25 % 2 == 0 { red } else { white }
  })

  expect size <= 2500
}

type Layout = striped | scattered | shaded | blended

test "a dimmed chase of any two plain colors is small, however they're laid out and at any pace" {
  layout = each(Layout.all)
  var rng = random.new(each(0..25))
  colors = List.filled_by(2, _ => [rng.below(2), rng.below(2), rng.below(2)])
  (width, offset) = (1 + rng.below(10).pow(2), rng.below(200))
  size = dimmed_chase_size(by_pixels: rng.below(21) - 10, period: 1 + rng.below(3), at => {
    source = (at + offset) % 200

    // How much of the second color the pixel has.
    mix = match layout {
      :striped => source / width % 2 * 255
      :scattered => texture(200 * offset + source / width) / 128 * 255
      :shaded => texture(200 * offset + source / width)
      :blended => source * 255 / 199
    }

    var pixel = black
    for channel in 0..3 {
      pixel[channel] = colors[0][channel] * (255 - mix) + colors[1][channel] * mix
    }

    pixel
  })

  expect size <= 10_000
}

test "a dimmed chase of a slow or purple ramp, or of stripes that a turn could recolor, is small" {
  by = each(-1, 1)
  expect dimmed_chase_size(by, 2, at => [at * 255 / 199; 3]) <= 2500
  expect dimmed_chase_size(by, 1, at => [at * 255 / 199, 0, at * 255 / 199]) <= 2500
  expect dimmed_chase_size(8 * by, 1, at => if at / 10 % 2 == 0 { red } else { [0, 0, 255] })
    <= 2500
}
