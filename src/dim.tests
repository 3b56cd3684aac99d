test "a picture's moves are grouped into chases, each with a feed" {
  level = Fraction { numerator: 1, denominator: 2 }
  poses = [0, 3, 3, 6, 6, 9, 2, 1, 0].map(turn => Pose { level, turn })
  chases = Dim { first: 10, picture: List.filled(10, u8(1)), start: 5, poses }.chases()
  expect chases == [
    Effect { rule: :chase(3), first: 13, end: 20, start: 5, stop: 10, period: 2 },
    Effect { rule: :chase(3), first: 13, end: 20, start: 10, stop: 11 },
    Effect { rule: :chase(-1), first: 10, end: 19, start: 11, stop: 13 },
  ]

  expect feed_of(chases[0]) == Effect { ..chases[0], rule: :chase(-7), first: 10, end: 13 }
  expect feed_of(chases[2]) == Effect { ..chases[2], rule: :chase(9), first: 19, end: 20 }
}
