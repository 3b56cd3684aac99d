test "a brightness is the number that's written, and only from 0 to 255" {
  for number in 0..100_000 {
    expect parse_brightness("{number}") == if number <= 255 { some(u8(number)) } else { none }
  }
}
