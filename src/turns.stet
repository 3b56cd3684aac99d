// Guesses how far a picture has gone round a prop, from a few of the bulbs that show it.
import ./picture { Picture }

// This many pairs of bulbs are compared at every turn. One bulb can only add so much to a turn's
// error, so a sparkle can't rule it out, and the sum fits in a byte.
const pairs = 8
const max_error = u8(15)

// Returns the likeliest turn, if any is likely. Of several, it's one of whole pixels if it can be,
// and then the nearest to `near`. `spare` is overwritten.
pub fn guess_turn(
  full: Picture,
  shown: [u8],
  pixel_size: Size,
  near: Size,
  edit spare: [u8],
) -> Size? {
  size = shown.size

  // The totals give the level, whatever the turn. Rounding down takes about a half from each bulb.
  shown_total = min(picture.total_of(shown) + full.lit.ceil_div(2), full.total)

  // This is the error of each turn, going left from `near`.
  spare.fill(0)
  var from = 0
  for pair in 0..pairs {
    // Bulbs that are like their neighbors would fit many turns.
    edge = next_edge(shown, max(from, pair * size / pairs), pixel_size)
      else next_edge(shown, from, pixel_size)
      else try next_edge(shown, 0, pixel_size)
    from = edge + 1

    // Where a pixel's bulbs are alike, as in white, a pair also fits turns that are a bulb or two
    // off. The last such pair on a side rules out that side's, so the pairs take each side in turn.
    probe = furthest_twin(shown, edge, pixel_size, direction: if pair % 2 == 0 { -1 } else { 1 })
    for bulb in [probe, probe + pixel_size] {
      // Just these values dim to what's shown. With any more, a gentle ramp would fit many turns.
      low = u8(min((shown[bulb] * full.total).ceil_div(shown_total), 255))
      high = u8(min(((Int(shown[bulb]) + 1) * full.total - 1) / shown_total, 255))
      source = (bulb - near).floor_mod(size)
      add_errors(full.values[source..], low, high, edit spare[..size - source])
      add_errors(full.values[..source], low, high, edit spare[size - source..])
    }
  }

  least = least_of(spare)
  if least > pairs * max_error { return none }
  turn = try nearest_turn(spare, least, near)
  if turn % pixel_size == 0 { return turn }

  // Part of a pixel's turn makes one color into another, so it may fit a few bulbs by chance.
  for at in 0..size {
    if (near - at) % pixel_size != 0 { spare[at] = 255 }
  }

  nearest_turn(spare, least, near) else turn
}

// Returns the nearest turn that has this error. `errors` has each turn's, going left from `near`.
fn nearest_turn(errors: [u8], error: u8, near: Size) -> Size? {
  (left, right) = (try errors.find(error), errors.size - try errors.find_last(error))
  (if left <= right { near - left } else { near + right }).floor_mod(errors.size)
}

// Returns the first bulb from `from` on that differs from its like in the next pixel.
fn next_edge(shown: [u8], from: Size, pixel_size: Size) -> Size? {
  next = try shown.slice(from + pixel_size, shown.size)
  same = next.common_prefix(shown[from..]).size
  if same < next.size { from + same } else { none }
}

// Returns the furthest bulb to one side, less than a pixel away, that makes the same pair with its
// like in the next pixel as `edge` does.
fn furthest_twin(shown: [u8], edge: Size, pixel_size: Size, direction: Int) -> Size {
  for distance in reverse 1..pixel_size {
    at = edge + direction * distance
    if shown.get(at) == shown[edge] and shown.get(at + pixel_size) == shown[edge + pixel_size] {
      return at
    }
  }

  edge
}

// Adds how far each value is outside low..=high. A guard would keep this from being vectorized.
simd fn add_errors(values: [u8], low: u8, high: u8, edit errors: [u8]) {
  require errors.size == values.size

  for at, value in values {
    error = max(low.saturating_sub(value), value.saturating_sub(high))
    errors[at] = errors[at] +% min(error, max_error)
  }
}

simd fn least_of(errors: [u8]) -> u8 {
  var least = u8(255)
  for error in errors { least = min(least, error) }
  least
}
