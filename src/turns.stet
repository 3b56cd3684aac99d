// Guesses how far a picture has gone round a prop, from a few of the bulbs that show it.
import ./picture { Picture }

// The probes are the bulbs that are compared at every turn, and they come in pairs.
const pairs = 8
const probe_count = 2 * pairs

// One probe can only add this much to a turn's error, so a sparkle can't rule it out, and the sum
// fits in a byte.
const max_error = u8(15)

// No turn's error can add up to this much.
const ruled_out = u8(255)

// Returns the likeliest turn, if any is likely. Of several, it's one of whole pixels if it can be,
// and then the nearest to `near`. `errors` is overwritten with each turn's, going left from `near`.
pub fn guess_turn(
  full: Picture,
  shown: [u8],
  pixel_size: Size,
  near: Size,
  edit errors: [u8],
) -> Size? {
  probes = try pick_probes(shown, pixel_size)
  score_turns(full, shown, probes, near, edit errors)
  choose_turn(edit errors, pixel_size, near)
}

// Returns pairs of bulbs that are a pixel apart and differ, from all along the prop. Bulbs that are
// like their neighbors would fit many turns. A prop of one color has no such pairs.
fn pick_probes(shown: [u8], pixel_size: Size) -> [Size; probe_count]? {
  var probes: [Size; probe_count] = [0; probe_count]
  var from = 0
  for pair in 0..pairs {
    edge = next_edge(shown, max(from, pair * shown.size / pairs), pixel_size)
      else next_edge(shown, from, pixel_size)
      else try next_edge(shown, 0, pixel_size)
    from = edge + 1

    // Where a pixel's bulbs are alike, as in white, a pair also fits turns that are a bulb or two
    // off. The last such pair on a side rules out that side's, so the pairs take each side in turn.
    bulb = furthest_twin(shown, edge, pixel_size, direction: if pair % 2 == 0 { -1 } else { 1 })
    probes[2 * pair] = bulb
    probes[2 * pair + 1] = bulb + pixel_size
  }

  probes
}

// Sets each turn's error, which is how far the probes are from what that turn would show.
fn score_turns(full: Picture, shown: [u8], probes: [Size], near: Size, edit errors: [u8]) {
  size = shown.size

  // The totals give the level, whatever the turn. Rounding down takes about a half from each bulb.
  shown_total = min(picture.total_of(shown) + full.lit.ceil_div(2), full.total)

  errors.fill(0)
  for bulb in probes {
    // Just these values dim to what's shown. With any more, a gentle ramp would fit many turns.
    low = u8(min((shown[bulb] * full.total).ceil_div(shown_total), 255))
    high = u8(min(((Int(shown[bulb]) + 1) * full.total - 1) / shown_total, 255))
    source = (bulb - near).floor_mod(size)
    add_errors(full.values[source..], low, high, edit errors[..size - source])
    add_errors(full.values[..source], low, high, edit errors[size - source..])
  }
}

// Returns a turn with the least error, unless that's over half of the most that there could be.
fn choose_turn(edit errors: [u8], pixel_size: Size, near: Size) -> Size? {
  least = least_of(errors)
  if least > probe_count * max_error / 2 { return none }
  nearest = try nearest_turn(errors, least, near)
  if nearest % pixel_size == 0 { return nearest }

  // Part of a pixel's turn makes one color into another, so it may fit a few bulbs by chance. It
  // only stands if no turn of whole pixels fits as well.
  rule_out_partial_pixels(edit errors, pixel_size, near)
  nearest_turn(errors, least, near) else nearest
}

fn rule_out_partial_pixels(edit errors: [u8], pixel_size: Size, near: Size) {
  for at in 0..errors.size {
    if (near - at) % pixel_size != 0 { errors[at] = ruled_out }
  }
}

// Returns the nearest turn that has this error.
fn nearest_turn(errors: [u8], error: u8, near: Size) -> Size? {
  (left, right) = (try errors.find(error), errors.size - try errors.find_last(error))
  (if left <= right { near - left } else { near + right }).floor_mod(errors.size)
}

// Returns the first bulb from `from` on that differs from its like in the next pixel.
fn next_edge(shown: [u8], from: Size, pixel_size: Size) -> Size? {
  next = try shown.slice(from + pixel_size, shown.size)
  same = next.common_prefix(shown[from..]).size
  if same < next.size { from + same } else { none }
}

// Returns the furthest bulb to one side, less than a pixel away, that makes the same pair with its
// like in the next pixel as `edge` does.
fn furthest_twin(shown: [u8], edge: Size, pixel_size: Size, direction: Int) -> Size {
  for distance in reverse 1..pixel_size {
    at = edge + direction * distance
    if shown.get(at) == shown[edge] and shown.get(at + pixel_size) == shown[edge + pixel_size] {
      return at
    }
  }

  edge
}

// Adds how far each value is outside low..=high. A guard would keep this from being vectorized.
simd fn add_errors(values: [u8], low: u8, high: u8, edit errors: [u8]) {
  require errors.size == values.size

  for at, value in values {
    error = max(low.saturating_sub(value), value.saturating_sub(high))
    errors[at] = errors[at] +% min(error, max_error)
  }
}

simd fn least_of(errors: [u8]) -> u8 {
  var least = u8(255)
  for error in errors { least = min(least, error) }
  least
}
