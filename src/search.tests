import ./samples { faint_texture }
import ./summary { listed }

test "a fade that runs into black is one effect" {
  clip = samples.drawn(40, 30, (tick, bulb) => max(100 + faint_texture(bulb) - 9 * tick, 0))

  // The brightest bulb needs 23 steps.
  expect clip.frame(0).max() == 199
  expect choose_cover(clip, 8).effects
    == [Effect { rule: :fade(-9), first: 0, end: 40, start: 1, stop: 24 }]
}

test "steady bulbs and noise get no effects" {
  expect choose_cover(samples.drawn(50, 20, (_, bulb) => faint_texture(bulb)), 8).effects == []
  noise = samples.drawn(50, 20, (tick, bulb) => faint_texture(tick * 50 + bulb))
  expect choose_cover(noise, 8).effects == []
}

test "a tight limit keeps the effects that save the most" {
  // Three houses, of 10, 40 and 20 bulbs, fade at different rates.
  clip = samples.drawn(70, 20, (tick, bulb) => {
    faint_texture(bulb) + tick * (if bulb < 10 { 1 } else if bulb < 50 { 2 } else { 3 })
  })

  max_effects = each(0..=4)
  ranges =
    choose_cover(clip, max_effects).effects.map(effect => (Int(effect.first), Int(effect.end)))
  expect ranges == [(10, 50), (50, 70), (0, 10)].first_items(max_effects)
}

test "a pattern that slides along a house is one effect, at any speed in either direction" {
  speed = each(-64, -3, -1, 1, 2, 64)
  clip = samples.drawn(300, 20, (tick, bulb) => {
    if 10 <= bulb < 290 { 1 + faint_texture(5000 + bulb - speed * tick) } else { 0 }
  })

  // The bulbs where the pattern enters have no source.
  (first, end) = (10 + max(speed, 0), 290 + min(speed, 0))
  expect choose_cover(clip, 8).effects
    == [Effect { rule: :shift(speed), first, end, start: 1, stop: 20 }]
}

test "a house that mirrors or repeats another is one effect, whatever they show" {
  clip = samples.drawn(200, 20, (tick, bulb) => {
    source = if 150 <= bulb < 180 { 189 - bulb } else if 70 <= bulb < 90 { bulb - 30 } else { bulb }
    1 + faint_texture(tick * 200 + source)
  })

  expect choose_cover(clip, 8).effects == [
    Effect { rule: :mirror(189), first: 150, end: 180, start: 0, stop: 20 },
    Effect { rule: :repeat(30), first: 70, end: 90, start: 0, stop: 20 },
  ]
}

test "one mirror beats the several fades that it follows" {
  clip = samples.drawn(60, 40, (tick, bulb) => {
    faint_texture(min(bulb, 59 - bulb)) + 5 * (tick % 20 - 10).abs()
  })

  expect choose_cover(clip, 8).effects.filter(effect => effect.end > 30)
    == [Effect { rule: :mirror(59), first: 30, end: 60, start: 0, stop: 40 }]
}

test "a slow fade and a slow shift are one effect each" {
  period = each(2, 3, 40)
  clip = samples.drawn(100, 6 * period, (tick, bulb) => {
    steps = tick / period
    if bulb < 50 { faint_texture(bulb) + steps } else { 120 + faint_texture(bulb + steps) }
  })

  (start, stop) = (period, 5 * period + 1)
  expect choose_cover(clip, 8).effects.sorted_by(effect => effect.first) == [
    Effect { rule: :fade(1), first: 0, end: 50, start, stop, period },
    Effect { rule: :shift(-1), first: 50, end: 99, start, stop, period },
  ]
}

test "a chase that wraps around is a shift and its feed" {
  (speed, lap) = (each(-3, -1, 1, 2), 100)
  clip = samples.drawn(120, 60, (tick, bulb) => {
    if 10 <= bulb < 110 { 1 + faint_texture((bulb - speed * tick).floor_mod(lap)) } else { 0 }
  })

  effects = choose_cover(clip, 8).effects
  expect effects.map(effect => effect.rule) == [:shift(speed), :shift(speed - speed.sign() * lap)]
  expect effects.sum(effect => (effect.end - effect.first) * (effect.stop - effect.start))
    == 100 * 59
}

test "a slow shift off the start of the string is one effect" {
  clip = samples.drawn(100, 20, (tick, bulb) => faint_texture(bulb + tick / 2 * 2))
  expect choose_cover(clip, 8).effects
    == [Effect { rule: :shift(-2), first: 0, end: 98, start: 2, stop: 19, period: 2 }]
}

test "a house of one brightness fades, and isn't a repeat of its first bulb" {
  clip = samples.drawn(100, 200, (tick, _) => 5 * (tick % 40 - 20).abs())
  effects = choose_cover(clip, 8).effects
  expect effects.size == 10 and effects.all(effect => effect.rule is :fade(_))
}

test "a chase is found in a house of a few bulbs" {
  (bulbs, speed) = (each(6, 8), each(-1, 1))
  clip = samples.drawn(bulbs, 60, (tick, bulb) => {
    if (bulb - speed * tick).floor_mod(3) == 0 { 255 } else { 0 }
  })

  effects = choose_cover(clip, 8).effects
  expect effects.sum(effect => (effect.end - effect.first) * (effect.stop - effect.start))
    >= bulbs * 55
}

test "a chase that takes long strides is found on a short string" {
  clip = samples.drawn(10, 60, (tick, bulb) => if (bulb + 3 * tick) % 7 < 2 { 255 } else { 0 })
  expect choose_cover(clip, 1).effects
    == [Effect { rule: :shift(-3), first: 0, end: 7, start: 1, stop: 60 }]
}

test "with too few slots for each house's shift, one shift runs through them all" {
  // Four houses of 30 bulbs, each with its own pattern.
  clip = samples.drawn(
    120,
    20,
    (tick, bulb) => 1 + faint_texture(bulb / 30 * 100 + 50 + bulb % 30 - tick),
  )
  expect choose_cover(clip, 8).effects.size == 4
  expect choose_cover(clip, 2).effects
    == [Effect { rule: :shift(1), first: 1, end: 120, start: 1, stop: 20 }]
}

// The bulb that another shows, if the pixels from `first` on mirror those before `source_end`.
fn reflected(bulb: Int, first: Int, source_end: Int, size: Int) -> Int {
  source_end - ((bulb - first) / size + 1) * size + (bulb - first) % size
}

test "mirrored pixels are one effect, in one prop or two, wherever those begin" {
  (size, start) = (each(3, 4), each(0..4))
  (source_end, first, end) = (start + 36, start + 72, start + 96)

  // Each pixel's last bulb stays dark.
  clip = samples.drawn(130, 20, (tick, bulb) => {
    source = if first <= bulb < end { reflected(bulb, first, source_end, size) } else { bulb }
    if (source + 1 - start) % size == 0 { 0 } else { 1 + faint_texture(tick * 200 + source) }
  })

  whole = Prop { first: start, end: start + 120, pixel_size: size }
  halves = [Prop { ..whole, end: start + 60 }, Prop { ..whole, first: start + 60 }].list()
  expect listed(choose_cover(clip, 8, each([whole].list(), halves)).effects) == [
    "ticks 0-19: bulbs {first}-{end - 1} mirror {source_end - 1}-{start + 12} in pixels of {size}",
  ]
}

test "pixels aren't mirrored from outside a prop, or from one with pixels of another size" {
  clip = samples.drawn(120, 20, (tick, bulb) => {
    1 + faint_texture(tick * 200 + if bulb < 60 { bulb } else { reflected(bulb, 60, 60, 3) })
  })

  right = Prop { first: 60, end: 120 }
  expect choose_cover(clip, 8, [right]).effects == []
  expect choose_cover(clip, 8, [Prop { first: 0, end: 60, pixel_size: 4 }, right]).effects == []
  expect listed(choose_cover(clip, 8, [Prop { first: 30, end: 60 }, right]).effects)
    == ["ticks 0-19: bulbs 60-89 mirror 59-30 in pixels of 3"]
}

test "a mirror is found across a street that twinkles in two colors" {
  clip = samples.drawn(1500, 10, (tick, bulb) => {
    source = if bulb < 1200 { bulb } else { reflected(bulb, 1200, 300, 3) }
    if source % 3 == faint_texture(tick * 500 + source / 3) % 2 { 255 } else { 0 }
  })

  props = List.filled_by(5, house => Prop { first: 300 * house, end: 300 * house + 300 })
  expect listed(choose_cover(clip, 8, props).effects)[0]
    == "ticks 0-9: bulbs 1200-1499 mirror 299-0 in pixels of 3"
}
