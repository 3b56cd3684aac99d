test "props come in any order, begin at any bulb, and have three bulbs to a pixel by default" {
  expect parse_all(["10-17:4", "1-9", "18-18:1"], 19) == [
    Prop { first: 1, end: 10, pixel_size: 3 },
    Prop { first: 10, end: 18, pixel_size: 4 },
    Prop { first: 18, end: 19, pixel_size: 1 },
  ]
}

test "a malformed prop is refused" {
  text = each(
    "",
    "3",
    "0-",
    "-2",
    "-1-4",
    "+0-2",
    "0-2-5",
    "0-2:",
    "0-5:0",
    "0-5:2",
    "0-4:5",
    "0-2:3:3",
    "0 - 2",
    "a-c",
  )
  expect parse_all([text], 9) fails BadProp.malformed(_)
}

type LowBulb = Int where 0 <= it <= 13

test "props are accepted just when each is whole pixels on the string, and no bulb is in two" (
  ranges: List<(LowBulb, LowBulb)>,
) {
  (few, size) = (ranges.first_items(3), each(1, 3, 4))
  is_valid = few.all(((first, last)) => first <= last < 12 and (last + 1 - first) % size == 0)
    and List
      .filled_by(12, bulb => few.count(((first, last)) => first <= bulb <= last))
      .all(owners => owners <= 1)

  texts = few.map(((first, last)) => "{first}-{last}:{size}")
  expect ((parse_all(texts, 12).size == few.size) catch _ { false }) == is_valid
}
