import ./samples { Small }

fn grown(clip: Clip, seed: Seed, taken: [Effect] = []) -> List<Effect> {
  var cover = Cover.new(clip.ticks, 9), grower = Grower.new(clip)
  for effect in taken { expect cover.add(effect) }
  grower.grow(seed, cover)
}

// Bulbs 10 to 109 brighten by 2 during ticks 5 to 24.
fn brightening(tick: Int, bulb: Int) -> Int {
  if 10 <= bulb < 110 { 2 * (tick - 4).clamp(0, 20) } else { 0 }
}

const whole_fade = Effect { rule: :fade(2), first: 10, end: 110, start: 5, stop: 25 }

test "a fade is found from any of its cells" {
  seed = Seed { rule: :fade(2), tick: each(5, 12, 24), bulb: each(10, 50, 109) }
  expect grown(samples.drawn(120, 30, brightening), seed) == [whole_fade]
}

test "sparkles don't stop a fade from growing" {
  clip = samples.drawn(120, 30, (tick, bulb) => {
    if bulb == tick * 37 % 120 { 255 } else { brightening(tick, bulb) }
  })

  expect grown(clip, Seed { rule: :fade(2), tick: 12, bulb: 50 }) == [whole_fade]
}

test "bulbs that drop out early are left for another effect" {
  clip = samples.drawn(120, 30, (tick, bulb) => {
    brightening(if 30 <= bulb < 34 { min(tick, 10) } else { tick }, bulb)
  })

  expect grown(clip, Seed { rule: :fade(2), tick: 5, bulb: 10 })
    == [Effect { ..whole_fade, end: 30 }, Effect { ..whole_fade, first: 34 }]
}

test "a seed between two pieces doesn't grow them again until the next round" {
  clip = samples.drawn(120, 30, (tick, bulb) => {
    brightening(if bulb == 30 { min(tick, 10) } else { tick }, bulb)
  })

  cover = Cover.new(clip.ticks, 9)
  seed = Seed { rule: :fade(2), tick: 5, bulb: 30 }
  var grower = Grower.new(clip)
  expect grower.grow(seed, cover).size == 2
  expect grower.grow(seed, cover) == []
  grower.start_next_round()
  expect grower.grow(seed, cover).size == 2
}

test "a fade stops growing at an effect that's been chosen" {
  clip = samples.drawn(120, 30, brightening)
  taken = [Effect { ..whole_fade, first: 100 }, Effect { ..whole_fade, end: 100, start: 20 }]
  expect grown(clip, Seed { rule: :fade(2), tick: 5, bulb: 10 }, taken)
    == [Effect { ..whole_fade, end: 100, stop: 20 }]
  expect grown(clip, Seed { rule: :fade(2), tick: 5, bulb: 100 }, taken) == []
}

test "one lit bulb is followed along its whole path" {
  clip = samples.drawn(100, 60, (tick, bulb) => if bulb == tick + 20 { 255 } else { 0 })
  expect grown(clip, Seed { rule: :shift(1), tick: 30, bulb: 50 })
    == [Effect { rule: :shift(1), first: 20, end: 80, start: 1, stop: 60 }]
}

test "a wide band's edge is followed both ways in time, but not into a chosen effect" {
  clip = samples.drawn(100, 60, (tick, bulb) => if bulb <= tick + 20 { 255 } else { 0 })
  seed = Seed { rule: :shift(1), tick: 30, bulb: 50 }
  whole = Effect { rule: :shift(1), first: 21, end: 80, start: 1, stop: 60 }
  expect grown(clip, seed) == [whole]
  expect grown(clip, seed, [Effect { ..whole, first: 70 }])
    == [Effect { ..whole, end: 69, stop: 49 }]
}

test "an effect that lost some of its room is grown again inside its old bounds" {
  clip = samples.drawn(120, 30, brightening)
  var cover = Cover.new(clip.ticks, 9), grower = Grower.new(clip)
  expect cover.add(Effect { ..whole_fade, end: 40 })
  expect grower.regrow(Effect { ..whole_fade, end: 90, stop: 20 }, cover)
    == [Effect { ..whole_fade, first: 40, end: 90, stop: 20 }]
  expect grower.regrow(Effect { ..whole_fade, end: 30 }, cover) == []
}

test "once the allowance is spent, seeds wait for the scan to move on or for the next round" {
  clip = samples.drawn(120, 30, brightening)
  cover = Cover.new(clip.ticks, 9)
  seed = Seed { rule: :fade(2), tick: 5, bulb: 10 }
  var grower = Grower.new(clip), times_grown = 0
  while grower.grow(seed, cover) == [whole_fade] { times_grown += 1 }
  expect times_grown >= 100

  expect grower.grow(Seed { ..seed, tick: 24 }, cover) == [whole_fade]
  expect grower.regrow(whole_fade, cover) == [whole_fade]
  expect grower.grow(seed, cover) == []
  grower.start_next_round()
  expect grower.grow(seed, cover) == [whole_fade]
}

type Pace = Int where 1 <= it <= 60
type Spacing = Int where 2 <= it <= 20

test "growing one seed takes only a few scorings of the clip, however slow or broken its fade is" (
  period: Pace,
  dropout_every: Spacing,
  flash_every: Pace?,
  bulb: Small,
) {
  // Some bulbs drop out after the first step, and the string may flash between the steps.
  clip = samples.drawn(24, 3000, (tick, at) => {
    steps = tick / period
    if flash_every is some(gap) and tick % (10 * gap) == 10 * gap - 1 { return 255 }
    7 * at + (if at % dropout_every == 1 { min(steps, 1) } else { steps % 80 })
  })

  var grower = Grower.new(clip)
  _ = grower.grow(Seed { rule: :fade(1), tick: period, bulb, period }, Cover.new(clip.ticks, 9))
  expect grower.effort <= 16 * clip.ticks * (row_effort + clip.bulbs)
}
