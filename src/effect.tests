// Draws bulbs 3 to 5 of a string of six.
fn drawn(rule: Rule) -> List<u8> {
  var out = List.filled(3, u8(0))
  rule.draw(3, [10, 20, 30, 2, 100, 254], [1, 2, 3], edit out)
  out
}

test "each rule, worked by hand" {
  expect drawn(:fade(3)) == [5, 103, 255]
  expect drawn(:fade(-3)) == [0, 97, 251]
  expect drawn(:shift(2)) == [20, 30, 2]
  expect drawn(:repeat(3)) == [1, 2, 3]
  expect drawn(:mirror(5)) == [3, 2, 1]
}

fn fits_ten(rule: Rule, first: Bulb, end: Bulb) -> Bool {
  Effect { rule, first, end, start: 0, stop: 1 }.fits(10)
}

test "an effect can't read beyond the string, or bulbs that aren't finished" {
  expect fits_ten(:fade(1), 0, 10) and not fits_ten(:fade(1), 0, 11)
  expect not fits_ten(:fade(1), 4, 4)
  expect fits_ten(:shift(2), 2, 10) and not fits_ten(:shift(2), 1, 10)
  expect fits_ten(:shift(-2), 0, 8) and not fits_ten(:shift(-2), 0, 9)
  expect fits_ten(:repeat(1), 1, 10) and not fits_ten(:repeat(1), 0, 10)
  expect fits_ten(:mirror(6), 4, 7)
  expect not fits_ten(:mirror(6), 3, 7) and not fits_ten(:mirror(6), 4, 8)
}

test "a pixel mirror only reads whole pixels that are finished" {
  rule: Rule = :pixel_mirror(7, Grid { pixel_size: 3, phase: 1 })
  expect fits_ten(rule, 4, 7) and not fits_ten(rule, 3, 7) and not fits_ten(rule, 4, 8)
}
