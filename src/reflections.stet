// Finds ranges of a frame's props whose pixels a later range may be showing in reverse order.
import ./effect { Grid, Rule }
import ./lookalikes { Lookalikes }
import ./props { Prop }

// In a picture of few colors, a few bulbs match almost anywhere. So this many are looked up too,
// which is a whole number of pixels of either size.
const window = 48

// A pixel mirror that stays in one prop, and reads from one, over the bulbs first..end.
pub data Reflection { rule: Rule, first: Size, end: Size }

pub type Reflections {
  props: List<Prop>,   // In order. A plain mirror does for those with one bulb to a pixel.
  nearest: List<u32>,  // For each hash, the end of the latest window that had it.
  indexed: Size = 0,   // This frame's windows that end before here are in the table.
}

pub fn Reflections.new(props: [Prop]) -> Reflections {
  colored = props.filter(prop => prop.pixel_size > 1)
  slots = 1 << u64(colored.sum(prop => prop.end - prop.first)).bit_width()
  Reflections { props: colored, nearest: List.filled(slots, u32(0)) }
}

// Call this before looking in another frame.
pub fn Reflections.clear(edit self) { @indexed = 0 }

// Visits some guesses for the pixels from a bulb's own on.
pub inline fn Reflections.each_guess(
  edit self,
  edit lookalikes: Lookalikes,
  frame: [u8],
  bulb: Size,
  visit: fn(Reflection),
) {
  prop = @prop_at(bulb) else return
  size = prop.pixel_size
  pixel = bulb - (bulb - prop.first) % size

  // The source would end with these values.
  var source = [u8(0); window]
  known = min(window, prop.end - pixel)
  for at in 0..known by size {
    for channel in 0..size {
      source[window - at - size + channel] = frame[pixel + at + channel]
    }
  }

  if known == window {
    @index_up_to(frame, pixel)
    if @reflection(prop, pixel, @nearest[@slot(source)]) is some(guess) { visit(guess) }
  }

  if known >= 4 {
    lookalikes.each_match(frame, pixel, source.load_le32(window - 4), first => {
      if @reflection(prop, pixel, first + 4) is some(guess) { visit(guess) }
    })
  }
}

// Returns the mirror in which a prop's pixel shows the one before `source_end`, if props allow it.
fn Reflections.reflection(self, prop: Prop, pixel: Size, source_end: Size) -> Reflection? {
  source = try @prop_at(source_end - 1)
  size = prop.pixel_size
  if source_end > pixel or source.pixel_size != size or (source_end - source.first) % size != 0 {
    return none
  }

  axis = pixel + source_end - 1
  Reflection {
    rule: :pixel_mirror(axis, Grid { pixel_size: u8(size), phase: u8(pixel % size) }),
    first: max(prop.first, axis + 1 - source.end),
    end: min(prop.end, axis + 1 - source.first),
  }
}

fn Reflections.prop_at(self, bulb: Int) -> Prop? {
  prop = try @props.get(@props.partition_point(each => each.end <= bulb))
  if prop.first <= bulb { prop } else { none }
}

// Adds the windows of whole pixels that end at or before a bulb.
fn Reflections.index_up_to(edit self, frame: [u8], bulb: Size) {
  for prop in @props[@props.partition_point(each => each.end < @indexed)..] {
    if prop.first > bulb { break }
    from = prop.first + max(window, @indexed - prop.first).round_up(prop.pixel_size)
    for end in from..=min(prop.end, bulb) by prop.pixel_size {
      @nearest[@slot(frame[end - window..end])] = u32(end)
    }
  }

  @indexed = max(@indexed, bulb + 1)
}

inline fn Reflections.slot(self, values: [u8]) -> Size {
  var hash = u64(0)
  for at in 0..window by 8 {
    hash = (hash ^ (hash >> 29) ^ values.load_le64(at)) *% 0x9e37_79b9_7f4a_7c15
  }

  Int(hash >> 32) & (@nearest.size - 1)
}
