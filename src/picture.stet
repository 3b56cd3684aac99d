// Works out the level at which a prop is showing a picture, even if some bulbs are doing otherwise.
import ./fraction { Fraction }

// The first guess at a level is the median of this many bright bulbs', so sparkles are outvoted.
const probe_count = 7

pub type Picture {
  pub readonly values: List<u8>,
  pub readonly lit: Size,
  pub readonly total: Size,
  probes: [Size; probe_count],
}

// How many bulbs a level gets wrong, and how many of those it makes too bright.
pub data Fit { level: Fraction, misses: Size, too_bright: Size }

pub fn Picture.new(take values: List<u8>) -> Picture {
  require values.any(value => value > 0)

  (lit, total) = (count_lit(values), total_of(values))
  bright = u8(total.ceil_div(2 * lit))
  var probes: [Size; probe_count] = [0; probe_count]
  var from = 0
  for at in 0..probe_count {
    probes[at] = next_bright(values, max(from, at * values.size / probe_count), bright)
      else next_bright(values, from, bright)
      else next_bright(values, 0, bright)
      else panic("some bulb is half as bright as the average")
    from = probes[at] + 1
  }

  Picture { values, lit, total, probes }
}

simd fn next_bright(values: [u8], from: Size, bright: u8) -> Size? {
  from + try values[from..].find_where(value => value >= bright)
}

// Returns a level that gets few of the shown bulbs wrong, and an exact one if there is any. `spare`
// is overwritten.
pub fn Picture.fit(self, shown: [u8], edit spare: [u8]) -> Fit {
  require shown.size == @values.size, spare.size == @values.size

  // A bulb's own fraction is the lowest level that gets it right.
  var guesses = [fraction.zero; probe_count]
  for at, bulb in @probes { guesses[at] = @level_of(bulb, shown) }
  guesses.sort_with((a, b) => a.is_below(b))
  guess = guesses[probe_count / 2]
  var best = @fit_at(guess, shown, edit spare)
  if guess.numerator == guess.denominator { return best }

  // Each bulb whose fraction is in the range that's left splits it.
  var low = copy best, high = Fraction { ..guess, numerator: guess.numerator + 1 }, from = 0
  while best.misses > 0
      and find_between(@values[from..], shown[from..], low.level, high) is some(at) {
    tried = @fit_at(@level_of(from + at, shown), shown, edit spare)
    if tried.misses < best.misses { best = tried }
    overshoots = tried.too_bright - low.too_bright > tried.misses - tried.too_bright
    if overshoots or tried.misses > low.misses { high = tried.level } else { low = tried }
    from += at + 1
  }

  best
}

fn Picture.level_of(self, bulb: Size, shown: [u8]) -> Fraction {
  Fraction { numerator: min(shown[bulb], @values[bulb]), denominator: @values[bulb] }
}

fn Picture.fit_at(self, level: Fraction, shown: [u8], edit spare: [u8]) -> Fit {
  level.scale(@values, edit spare)
  Fit { level, misses: count_differences(shown, spare), too_bright: count_above(spare, shown) }
}

// What a prop showed of a picture at one tick.
pub data View { level: Fraction, shown: List<u8> }

// The least and the most that the picture can have at a bulb, if the level isn't 0.
fn View.range(self, bulb: Size) -> (Int, Int) {
  (shown, up, down) = (Int(@shown[bulb]), @level.denominator, @level.numerator)
  ((shown * up).ceil_div(down), ((shown + 1) * up - 1) / down)
}

// Returns the picture, with a better value for each bulb that many views show otherwise.
pub fn Picture.voted_for(self, all_views: [View]) -> List<u8> {
  views = all_views.filter(view => view.level.numerator > 0)
  var values = copy @values, predicted = copy @values, doubts = List.filled(@values.size, u8(0))
  for view in views {
    view.level.scale(@values, edit predicted)
    add_differences(view.shown, predicted, edit doubts)
  }

  for bulb, count in doubts {
    if count <= views.size / 2 { continue }
    ranges = views.map(view => view.range(bulb))
    var most_votes = views.size - count
    for (value, _) in ranges {
      votes = ranges.count(((least, most)) => least <= value <= most)
      if votes > most_votes and value <= 255 { (values[bulb], most_votes) = (u8(value), votes) }
    }
  }

  values
}

simd fn add_differences(left: [u8], right: [u8], edit counts: [u8]) {
  require right.size == left.size, counts.size == left.size

  for at in 0..left.size { counts[at] += u8(left[at] != right[at]) }
}

// Returns the first bulb whose fraction is strictly between two.
simd fn find_between(picture: [u8], shown: [u8], low: Fraction, high: Fraction) -> Size? {
  require shown.size == picture.size

  for bulb in 0..picture.size {
    (value, full) = (u16(shown[bulb]), u16(picture[bulb]))
    is_above = value * low.denominator > full * low.numerator
    is_below = value * high.denominator < full * high.numerator
    if is_above & is_below { return bulb }
  }

  none
}

// These can't wrap on the longest string, and a guard would keep them from being vectorized.
pub simd fn count_differences(left: [u8], right: [u8]) -> Size {
  require right.size == left.size

  var count = u32(0)
  for at in 0..left.size { count = count +% u32(left[at] != right[at]) }
  count
}

simd fn count_above(left: [u8], right: [u8]) -> Size {
  require right.size == left.size

  var count = u32(0)
  for at in 0..left.size { count = count +% u32(left[at] > right[at]) }
  count
}

pub simd fn count_lit(values: [u8]) -> Size {
  var count = u32(0)
  for value in values { count = count +% u32(value != 0) }
  count
}

pub simd fn total_of(values: [u8]) -> Size {
  var total = u32(0)
  for value in values { total = total +% u32(value) }
  total
}
