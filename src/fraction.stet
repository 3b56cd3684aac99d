// A dim's level. Some brightness only changes where the level crosses a fraction whose denominator
// is that brightness, so these show all that any level from 0 to 1 can.
must not panic

pub data Fraction { numerator: u8, denominator: u8 }
  where 0 < denominator and numerator <= denominator

pub const zero = Fraction { numerator: 0, denominator: 1 }
pub const full = Fraction { numerator: 1, denominator: 1 }

pub fn Fraction.is_below(self, other: Fraction) -> Bool {
  Int(@numerator) * other.denominator < Int(other.numerator) * @denominator
}

// A brightness times the level, rounded down.
pub spec fn Fraction.times(self, value: u8) -> Int {
  claim 0 <= result <= value

  Int(value) * @numerator / @denominator
}

pub simd fn Fraction.scale(self, picture: [u8], edit out: [u8]) {
  require out.size == picture.size

  claim every at in 0..out.size { out[at] == @times(picture[at]) }

  // Rounding this up errs too little to change any answer, and saves dividing for each bulb.
  factor = u32((Int(@numerator) * 65536).ceil_div(@denominator))
  for at, value in picture {
    proof factor_is_close_enough(@numerator, @denominator, factor, value)
    out[at] = u8(u32(value) * factor / 65536)
  }
}

proof fn factor_is_close_enough(numerator: Int, denominator: Int, factor: Int, value: Int) {
  require 0 <= numerator <= denominator, 0 < denominator <= 255, 0 <= value <= 255
  require 0 <= factor * denominator - numerator * 65536 < denominator

  claim value * factor / 65536 == value * numerator / denominator

  prove 0 <= value * (factor * denominator - numerator * 65536) < 65536
}
