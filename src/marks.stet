// What the search knows about each bulb at each tick, so that it doesn't find one effect again at
// every one of its cells.
import ./clip { Clip }
import ./effect { Effect }
import ./proposals { Kind }

// A cell's bits. Each kind of rule has another above these, for having been grown over the cell.
const wanted = u8(1)     // It changed, and this round is looking for an effect to cover it.
const explained = u8(2)  // One of this round's candidates covers it.

fn grown_bit(kind: Kind) -> u8 { u8(4) << Int(kind) }

pub type Marks { bulbs: Size, cells: List<u8> }

pub simd fn Marks.new(clip: Clip) -> Marks {
  var cells = List.filled(clip.ticks * clip.bulbs, u8(0))
  for tick in 0..clip.ticks {
    edit row = cells[tick * clip.bulbs..][..clip.bulbs]
    frame = clip.frame(tick)[..row.size]
    previous = clip.frame_before(tick)[..row.size]
    for bulb in 0..row.size {
      row[bulb] = if frame[bulb] != previous[bulb] { wanted } else { 0 }
    }
  }

  Marks { bulbs: clip.bulbs, cells }
}

// Returns the first bulb from `from` on that's wanted and not yet explained.
pub simd fn Marks.next_open(self, tick: Size, from: Size) -> Size? {
  rest = try @cells[tick * @bulbs..][..@bulbs].slice(from, @bulbs)
  for at, cell in rest {
    if cell & (wanted | explained) == wanted { return from + at }
  }

  none
}

pub fn Marks.was_grown(self, kind: Kind, tick: Size, bulb: Size) -> Bool {
  @cells[tick * @bulbs + bulb] & grown_bit(kind) != 0
}

pub simd fn Marks.set_grown(edit self, kind: Kind, effect: Effect, is_candidate: Bool) {
  bits = grown_bit(kind) | (if is_candidate { explained } else { 0 })
  for tick in effect.start..effect.stop {
    for edit cell in @cells[tick * @bulbs..][effect.first..effect.end] { cell |= bits }
  }
}

pub fn Marks.set_chosen(edit self, effect: Effect) {
  for tick in effect.start..effect.stop {
    @cells[tick * @bulbs..][effect.first..effect.end].fill(0)
  }
}

// Only a cell whose candidate lost is wanted again. One that had none would have none again.
pub simd fn Marks.start_next_round(edit self) {
  for edit cell in @cells {
    cell = if cell & (wanted | explained) == wanted | explained { wanted } else { 0 }
  }
}
