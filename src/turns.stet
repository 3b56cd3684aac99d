// Guesses how far a picture has gone round a prop, from a few of the bulbs that show it.
import ./picture { Picture }

// This many pairs of bulbs are compared at every turn. One bulb can only add so much to a turn's
// error, so a sparkle can't rule it out, and the sum fits in a byte.
const pairs = 8
const max_error = u8(15)

// Returns the likeliest turn, if any is likely. Of several, it's the nearest to `near`. `spare` is
// overwritten.
pub fn guess_turn(
  full: Picture,
  shown: [u8],
  pixel_size: Size,
  near: Size,
  edit spare: [u8],
) -> Size? {
  size = shown.size

  // The totals give the level, whatever the turn. Rounding down takes about a half from each bulb.
  shown_total = min(picture.total_of(shown) + full.lit.ceil_div(2), full.total)

  // This is the error of each turn, going left from `near`.
  spare.fill(0)
  var from = 0
  for pair in 0..pairs {
    // Bulbs that are like their neighbors would fit many turns.
    edge = next_edge(shown, max(from, pair * size / pairs), pixel_size)
      else next_edge(shown, from, pixel_size)
      else try next_edge(shown, 0, pixel_size)
    from = edge + 1
    for bulb in [edge, edge + pixel_size] {
      low = u8(min(shown[bulb] * full.total / shown_total, 255))
      high = u8(min((Int(shown[bulb]) + 1) * full.total / shown_total, 255))
      source = (bulb - near).floor_mod(size)
      add_errors(full.values[source..], low, high, edit spare[..size - source])
      add_errors(full.values[..source], low, high, edit spare[size - source..])
    }
  }

  least = least_of(spare)
  if least > pairs * max_error { return none }
  (left, right) = (try spare.find(least), size - try spare.find_last(least))
  (if left <= right { near - left } else { near + right }).floor_mod(size)
}

// Returns the first bulb from `from` on that differs from its like in the next pixel.
fn next_edge(shown: [u8], from: Size, pixel_size: Size) -> Size? {
  next = try shown.slice(from + pixel_size, shown.size)
  same = next.common_prefix(shown[from..]).size
  if same < next.size { from + same } else { none }
}

// Adds how far each value is outside low..=high. A guard would keep this from being vectorized.
simd fn add_errors(values: [u8], low: u8, high: u8, edit errors: [u8]) {
  require errors.size == values.size

  for at, value in values {
    error = max(low.saturating_sub(value), value.saturating_sub(high))
    errors[at] = errors[at] +% min(error, max_error)
  }
}

simd fn least_of(errors: [u8]) -> u8 {
  var least = u8(255)
  for error in errors { least = min(least, error) }
  least
}
