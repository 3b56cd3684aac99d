import random

fn misses(values: [u8], shown: [u8]) -> Size {
  var spare = List.filled(values.size, u8(0))
  Picture.new(values).fit(shown, edit spare).misses
}

// The level is in 65,535ths, which is finer than a Fraction.
fn dimmed(values: [u8], level: u16) -> List<u8> {
  values.map(value => u8(Int(value) * level / 65535))
}

test "any picture at any level is fitted exactly" (others: List<u8>, lit: u8, level: u16) {
  values = others + [max(lit, 1)]
  expect misses(values, dimmed(values, level)) == 0
}

fn sparkling_misses(seed: u8, level: u16, sparkles: [(u16, u8)]) -> Size {
  var rng = random.new(seed)
  values = List.filled_by(600, _ => u8(rng.below(256)))
  var shown = dimmed(values, level)
  for (bulb, value) in sparkles { shown[bulb % 600] = value }
  misses(values, shown)
}

test "a sparkle costs at most two misses" (seed: u8, level: u16, sparkles: [(u16, u8); 3]) {
  count = each(0, 3)
  expect sparkling_misses(seed, level, sparkles[..count]) <= 2 * count
}

test "a faint sparkle doesn't pull the level up" { expect sparkling_misses(3, 549, [(4, 1)]) == 1 }
