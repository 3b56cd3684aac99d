test "a picture's moves are grouped into shifts, each with a feed" {
  level = Fraction { numerator: 1, denominator: 2 }
  poses = [0, 3, 3, 6, 6, 9, 2, 1, 0].map(turn => Pose { level, turn })
  shifts = Dim { first: 10, picture: List.filled(10, u8(1)), start: 5, poses }.picture_shifts()
  expect shifts == [
    Effect { rule: :picture_shift(3), first: 13, end: 20, start: 5, stop: 10, period: 2 },
    Effect { rule: :picture_shift(3), first: 13, end: 20, start: 10, stop: 11 },
    Effect { rule: :picture_shift(-1), first: 10, end: 19, start: 11, stop: 13 },
  ]

  expect feed_of(shifts[0]) == Effect { ..shifts[0], rule: :picture_shift(-7), first: 10, end: 13 }
  expect feed_of(shifts[2]) == Effect { ..shifts[2], rule: :picture_shift(9), first: 19, end: 20 }
}
