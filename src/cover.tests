import ./effect { max_bulbs }
import ./samples { Small }

fn fade(first: u8, end: u8, start: u8, stop: u8) -> Effect {
  Effect { rule: :fade(1), first, end, start, stop }
}

test "effects may touch, but not overlap" {
  var cover = Cover.new(10, 9)
  expect cover.add(fade(4, 6, 4, 6))
  expect not cover.add(fade(5, 9, 5, 9)) and not cover.add(fade(0, 5, 0, 5))
  expect not cover.add(fade(0, 9, 0, 9))
  expect cover.add(fade(6, 9, 0, 9)) and cover.add(fade(0, 4, 0, 9)) and cover.add(fade(4, 6, 6, 9))
  expect cover.active[4] == [2, 0, 1]
}

test "one full tick keeps an effect out of all of its ticks" {
  var cover = Cover.new(3, 1)
  expect cover.add(fade(0, 1, 1, 2))
  expect not cover.add(fade(5, 6, 0, 3))
  expect cover.active == [[], [0], []]
}

// The first four bulbs of the longest string, its last three, and its end.
fn near_an_end(at: Small) -> Size {
  if at < 4 { at } else { max_bulbs - 7 + at }
}

test "a bulb is free unless an effect sets it, wherever the picture shifts are" (
  ranges: List<(Small, Small, Bool)>,
) {
  var cover = Cover.new(1, 99)
  for (from, to, moves_picture) in ranges {
    rule: Rule = if moves_picture { :picture_shift(0) } else { :fade(1) }
    (first, end) = (near_an_end(min(from, to)), near_an_end(max(from, to)))
    if first < end {
      _ = cover.add(Effect { rule, first, end, start: 0, stop: 1 })
    }
  }

  fades = cover.effects.filter(effect => effect.rule is :fade(_))
  for at in 0..7 {
    bulb = near_an_end(at)
    var free = bulb
    while fades.first_where(each => each.first <= free < each.end) is some(taken) {
      free = taken.end
    }

    expect cover.skip_taken(0, bulb) == free
    expect cover.has_room(0, bulb, bulb + 1) == (free == bulb)
    if free > bulb { continue }

    var low = 0, high = max_bulbs
    cover.narrow(0, bulb, edit low, edit high)
    expect low == (fades.map(each => each.end).filter(end => end <= bulb).max() else 0)
    expect high
      == (fades.map(each => each.first).filter(first => first > bulb).min() else max_bulbs)
  }
}
