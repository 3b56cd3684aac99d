// Finds earlier windows of a frame that have the same few values as a later one, forward or
// backward. It's a hash table with chains, as in LZ77, which is filled as the scan moves right.
// A window is known by its first bulb.
import ./effect { BulbCount }

// How many bulbs have to match. They're compared as one u32.
const window = 4

// How many of the nearest windows are tried.
const max_chain = 16

// Both lists hold first bulbs plus one, so that 0 can end a chain.
pub type Lookalikes {
  nearest: List<u32>,  // For each hash.
  next: List<u32>,     // For each window, the one before it with the same hash.
  indexed: Size = 0,   // The windows that start before this bulb are in the table.
}

pub fn Lookalikes.new(bulbs: BulbCount) -> Lookalikes {
  slots = 1 << u64(bulbs).bit_width()
  Lookalikes { nearest: List.filled(slots, u32(0)), next: List.filled(bulbs, u32(0)) }
}

// Call this before looking in another frame.
pub fn Lookalikes.clear(edit self) {
  if @indexed > 0 { @nearest.fill(0) }
  @indexed = 0
}

// Visits the bulbs before `bulb` where the same window starts, nearest first.
pub inline fn Lookalikes.each_forward(edit self, frame: [u8], bulb: Size, visit: fn(Size)) {
  if frame.le32(bulb) is some(values) { @each_match(frame, bulb, values, visit) }
}

// Visits the bulbs before `bulb` from which its window's values run to the left, nearest first.
pub inline fn Lookalikes.each_backward(edit self, frame: [u8], bulb: Size, visit: fn(Size)) {
  if frame.be32(bulb) is some(values) {
    @each_match(frame, bulb, values, first => {
      if first + window <= bulb { visit(first + window - 1) }
    })
  }
}

// Visits the bulbs before `end` whose window has these values, nearest first.
pub inline fn Lookalikes.each_match(
  edit self,
  frame: [u8],
  end: Size,
  values: u32,
  visit: fn(Size),
) {
  @index_up_to(frame, end)
  var link = @nearest[@slot(values)]
  for _ in 0..max_chain {
    if link == 0 { return }
    first = Int(link) - 1
    if first < end and frame.load_le32(first) == values { visit(first) }
    link = @next[first]
  }
}

fn Lookalikes.index_up_to(edit self, frame: [u8], end: Size) {
  for first in @indexed..end {
    values = frame.load_le32(first)

    // A run of equal bulbs is only entered at its start, or it would fill its chain.
    if first > 0 and values == frame.load_le32(first - 1) { continue }
    @next[first] = replace(edit @nearest[@slot(values)], u32(first + 1))
  }

  @indexed = max(@indexed, end)
}

inline fn Lookalikes.slot(self, values: u32) -> Size {
  Int((u64(values) *% 0x9e37_79b9_7f4a_7c15) >> 32) & (@nearest.size - 1)
}
