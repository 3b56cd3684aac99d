import random
import ./controller { Controller, EffectCount }
import ./dim { Dim, Pose, feed_of }
import ./fraction { Fraction }
import ./plain_player
import ./props { PixelSize }
import ./samples { FewBulbs, Level, Sketch, Small }

fn controller_for(clip: Clip, max_effects: EffectCount, knows_props: Bool = false) -> Controller {
  Controller { bulbs: clip.bulbs, max_effects, knows_props }
}

// Packs for the controller that the command would, given this limit and these props.
pub fn pack_within(clip: Clip, max_effects: EffectCount, props: [Prop] = []) -> List<u8> {
  pack(clip, controller_for(clip, max_effects, knows_props: not props.is_empty()), props)
}

test "any show plays back as it was, within any limit" (
  seed: u8,
  sketches: List<Sketch>,
  sparkles: List<(u8, u8, Level)>,
  max_effects: Small,
) {
  clip = samples.sketched(seed, sketches, sparkles)
  playback = plain_player.play(40, pack_within(clip, max_effects))
  expect playback.frames == samples.frames(clip) and playback.most_active <= max_effects
}

test "a small or empty clip plays back as it was" (
  bulbs: FewBulbs,
  levels: List<Level>,
  max_effects: Small,
) {
  clip = samples.of_levels(bulbs, levels)
  expect plain_player.play(bulbs, pack_within(clip, max_effects)).frames == samples.frames(clip)
}

test "holding steady is free" {
  expect pack_within(samples.drawn(3, 16, (_, bulb) => bulb + 1), 0)
    == [2 * 8 + 1, 0, 1, 2, 3, 15 * 8]
}

test "the check notices a wrong bulb, a missing or extra tick and an effect over the limit" {
  clip = samples.drawn(1, 2, (_, _) => 7)
  (no_effects, one_effect) = (controller_for(clip, 0), controller_for(clip, 1))
  expect plays_back([1, 0, 7, 8], clip, no_effects)
  expect not plays_back([1, 0, 7, 0, 1, 0, 6, 0], clip, no_effects)
  expect not plays_back([1, 0, 7, 0], clip, no_effects)
  expect not plays_back([1, 0, 7, 16], clip, no_effects)

  fade_in: List<u8> = [3, 14, 0, 0, 1, 8]
  expect plays_back(fade_in, clip, one_effect) and not plays_back(fade_in, clip, no_effects)
}

test "any cover plays back right, in the player and in a plain one" (
  seed: u8,
  sketches: List<Sketch>,
  dims: List<(Small, Small, [u8; 5], [(u8, Small); 6])>,
  max_effects: Small,
) {
  clip = samples.flicker(12, 10, seed)
  var cover = Cover.new(clip.ticks, max_effects)
  for (first, start, picture, shown) in dims {
    poses = shown.map(((numerator, turn)) => Pose {
      level: Fraction { numerator, denominator: 255 },
      turn: turn % 5,
    })

    dim = Dim { first, picture: picture.list(), start: start % 5, poses }
    if not cover.add_dim(dim) { continue }
    for shift in dim.picture_shifts() { _ = cover.add(shift) and cover.add(feed_of(shift)) }
  }

  for sketch in sketches {
    if sketch.effect(12, 10, scale: 1) is some(effect) { _ = cover.add(effect) }
  }

  body = write(clip, cover)
  expect plays_back(body, clip, controller_for(clip, max_effects, knows_props: true))
  playback = plain_player.play(clip.bulbs, body)
  expect playback.frames == samples.frames(clip) and playback.most_active <= max_effects
}

test "a marquee takes a few bytes, however long it runs" {
  clip = samples.drawn(205, 400, (tick, bulb) => {
    if bulb >= 2 and (bulb - tick / 2).floor_mod(7) < 2 { 255 } else { 0 }
  })

  expect pack_within(clip, 2).size <= 40
}

test "naming props, rightly or wrongly, changes no brightness and never costs a byte" (
  seed: u8,
  sketches: List<Sketch>,
  sparkles: List<(u8, u8, Level)>,
  max_effects: Small,
  first: Small,
  pixel_size: PixelSize,
) {
  clip = samples.sketched(seed, sketches, sparkles)
  props = [Prop { first, end: first + 24, pixel_size }, Prop { first: first + 24, end: first + 33 }]
  body = pack_within(clip, max_effects, props)
  playback = plain_player.play(40, body)
  expect playback.frames == samples.frames(clip) and playback.most_active <= max_effects
  expect body.size <= pack_within(clip, max_effects).size
}

// Expects a shift, and a small file, whether or not the string is named as a prop.
fn check_chase(clip: Clip) {
  for props in [List<Prop>(), [Prop { first: 0, end: clip.bulbs }]] {
    expect search.choose_cover(clip, 32, props).effects.any(effect => effect.rule is :shift(_))
    expect pack_within(clip, 32, props).size <= 250
  }
}

test "a wide band of light that moves is a shift" {
  (width, goes_left) = (each(33, 34, 40, 100, 200), each(false, true))
  check_chase(samples.drawn(600, 400, (tick, bulb) => {
    source = if goes_left { 599 - bulb } else { bulb }
    if tick <= source < tick + width { 255 } else { 0 }
  }))
}

test "wide red and white stripes that move are a shift" {
  by = each(-1, 1)
  check_chase(samples.drawn(3000, 400, (tick, bulb) => {
    is_white = (bulb / 3 - by * tick).floor_mod(100) >= 50
    if is_white or bulb % 3 == 0 { 255 } else { 0 }
  }))
}

test "a band of any width and colors that goes round is a shift, from anywhere and at any pace" {
  var rng = random.new(each(0..100))
  pixel_size = [1, 3, 4][rng.below(3)]
  colors = List.filled_by(2, _ => List.filled_by(pixel_size, _ => rng.below(256)))
  pixels = 600 / pixel_size
  (width, offset) = (1 + rng.below(pixels - 1), rng.below(pixels))
  (by, period) = ((1 + rng.below(5)) * [-1, 1][rng.below(2)], 1 + rng.below(4))
  check_chase(samples.drawn(600, 400, (tick, bulb) => {
    source = (bulb / pixel_size + offset - by * (tick / period)).floor_mod(pixels)
    colors[Int(source < width)][bulb % pixel_size]
  }))
}
