// The props that the user names, such as houses and trees. They only tell the search where to look,
// and aren't stored in the packed show.
import ./effect { Bulb, BulbCount }

pub type PixelSize = Int where 1 <= it <= 4 and it != 2

// The bulbs first..end.
pub data Prop { first: Bulb, end: Bulb, pixel_size: PixelSize = 3 }

// Each holds a prop as the user wrote it.
pub type BadProp =
  | malformed(Text)
  | backward(Text)
  | past_last_bulb(Text)
  | partial_pixel(Text)
  | overlap(Text, Text)

BadProp is Shown {
  fn text(self) -> LogLine {
    match self {
      :malformed(prop) => "--prop {prop} isn't FIRST-LAST or FIRST-LAST:N, with an N of 1, 3 or 4"
      :backward(prop) => "--prop {prop} runs backward"
      :past_last_bulb(prop) => "--prop {prop} passes the last bulb"
      :partial_pixel(prop) => "--prop {prop} isn't a whole number of pixels"
      :overlap(left, right) => "--prop {left} overlaps --prop {right}"
    }
  }
}

// Returns the props in order along the string.
pub fn parse_all(texts: [Text], bulbs: BulbCount) -> List<Prop> {
  claim if succeeds {
    every at in 1..result.size { result[at - 1].end <= result[at].first }
  }

  var named = List<(Prop, Text)>()
  for text in texts { named.push((parse(text, bulbs), text)) }
  named.sort_by(((prop, _)) => prop.first)
  for at in 1..named.size {
    if named[at].0.first < named[at - 1].0.end {
      fail BadProp.overlap(named[at - 1].1, named[at].1)
    }
  }

  named.map(((prop, _)) => prop)
}

fn parse(text: Str, bulbs: BulbCount) -> Prop {
  claim if succeeds {
    result.first < result.end <= bulbs and (result.end - result.first) % result.pixel_size == 0
  }

  (first, last, pixel_size) = parse_numbers(text) else fail BadProp.malformed(text)
  if last < first { fail BadProp.backward(text) }
  if last >= bulbs { fail BadProp.past_last_bulb(text) }
  prop = Prop { first: Int(first), end: Int(last) + 1, pixel_size }
  if (prop.end - prop.first) % pixel_size != 0 { fail BadProp.partial_pixel(text) }
  prop
}

fn parse_numbers(text: Str) -> (u64, u64, PixelSize)? {
  (range, suffix) = text.cut(':')
  (first, last) = range.cut('-')
  pixel_size = try PixelSize.of(try (suffix else "3").to_u64())
  (try first.to_u64(), try (try last).to_u64(), pixel_size)
}
