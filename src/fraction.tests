test "every brightness at every level is rounded down" {
  picture = List.filled_by(256, value => u8(value))
  var out = copy picture
  for denominator in 1..=255 {
    for numerator in 0..=denominator {
      Fraction { numerator: u8(numerator), denominator: u8(denominator) }.scale(picture, edit out)
      expect out == List.filled_by(256, value => u8(value * numerator / denominator))
    }
  }
}
