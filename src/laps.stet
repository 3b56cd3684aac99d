// A shift doesn't explain the bulbs where its pattern enters. If the pattern goes round and round,
// they follow bulbs further along, so a second, tiny shift can feed them.
import ./clip { Clip }
import ./effect { Effect }
import ./proposals { max_speed }

// A feed may miss one in this many changes, as when something sparkles over the shift.
const changes_per_miss = 8

type Cell = (Size, Size)  // A tick and a bulb.

// Returns the effect that feeds a shift from its own bulbs, if there is one.
pub fn find_feed(clip: Clip, shift: Effect) -> Effect? {
  :shift(by) = shift.rule else return none

  // Only a feed shifts further than this, and it's fed by the shift that it feeds.
  if by.abs() > max_speed { return none }
  (first, end) = if by > 0 { (shift.first - by, shift.first) } else { (shift.end, shift.end - by) }

  (changes, steady) = list_cells(clip, shift, first, end)
  if changes.is_empty() { return none }

  // The changes come first, since they rule out a wrong distance soonest.
  entering = changes + steady
  var feed: Effect? = none
  var fewest_misses = changes.size / changes_per_miss + 1
  for distance in 1..=shift.end - shift.first {
    back = -by.sign() * distance
    misses = count_misses(clip, entering, back, at_most: fewest_misses)
    if misses < fewest_misses {
      feed = Effect { ..shift, rule: :shift(back), first, end }
      fewest_misses = misses
    }
  }

  feed
}

// Returns the cells of the bulbs first..end at the shift's steps: those that changed, and the rest.
fn list_cells(clip: Clip, shift: Effect, first: Int, end: Int) -> (List<Cell>, List<Cell>) {
  // A listed cell takes far more memory than the clip's own, so a tick has few, on any string.
  proved require end - first <= 64

  var changes = List<Cell>(), steady = List<Cell>()
  for tick in shift.start..shift.stop by shift.period {
    for bulb in first..end {
      edit cells = if clip.has_changed(tick, bulb) { changes } else { steady }
      cells.push((tick, bulb))
    }
  }

  (changes, steady)
}

fn count_misses(clip: Clip, cells: [Cell], by: Int, at_most: Int) -> Int {
  var misses = 0
  for (tick, bulb) in cells {
    if misses == at_most { break }
    misses += Int(clip.frame(tick)[bulb] != clip.frame_before(tick)[bulb - by])
  }

  misses
}
