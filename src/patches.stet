// Chooses the plain values that turn the frame that the player would show into the right one.
import ./effect { max_bulbs }
import ./instructions

// A fill takes three bytes, so it's the cheaper patch from this many bulbs on.
const min_fill = 4

// Interrupting a patch of values for a fill takes two more.
const min_interrupting_fill = 6

// A new patch takes two bytes, so it's cheaper to resend this many right bulbs than to skip them.
const max_resent = 2

// Writes patches for every bulb that's wrong in `predicted`.
pub fn put(edit out: List<u8>, actual: [u8], predicted: [u8]) {
  require actual.size == predicted.size

  var done = 0
  loop {
    gap = actual[done..].common_prefix(predicted[done..]).size
    first = done + gap
    if first == actual.size { return }

    fillable = fill_size(actual[first..], predicted[first..])
    if fillable >= min_fill {
      done = first + fillable
      instructions.put_fill(edit out, gap, fillable, actual[first])
    } else {
      done = first + values_size(actual[first..], predicted[first..])
      instructions.put_values(edit out, gap, actual[first..done])
    }
  }
}

// Counts the leading bulbs that are all equal, up to the last of them that's wrong.
fn fill_size(actual: [u8], predicted: [u8]) -> Size {
  require 0 < actual.size, actual.size == predicted.size

  value = actual[0]
  var size = actual.find_where(other => other != value) else actual.size
  while size > 1 and predicted[size - 1] == value { size -= 1 }
  size
}

// Counts the leading bulbs that belong in one patch of values.
fn values_size(actual: [u8], predicted: [u8]) -> Size {
  require 0 < actual.size, actual.size == predicted.size

  var size = 1, run_start = 0
  for bulb in 1..actual.size {
    if actual[bulb] != actual[bulb - 1] { run_start = bulb }
    if actual[bulb] == predicted[bulb] {
      if bulb - size >= max_resent { break }
    } else if run_start > 0 and bulb + 1 - run_start >= min_interrupting_fill {
      return run_start
    } else {
      size = bulb + 1
    }
  }

  size
}

// Estimates how many bytes `put` would write, much faster than it could. A wrong bulb takes a byte
// unless it's deep in a fill, and two more if it starts a patch. `follows_patch` says that the
// first bulb wouldn't start one.
pub simd fn estimate_size(actual: [u8], predicted: [u8], follows_patch: Bool) -> Int {
  require actual.size == predicted.size, actual.size <= max_bulbs

  var size = u32(0), was_wrong = follows_patch
  for bulb in 0..min(3, actual.size) {
    is_wrong = actual[bulb] != predicted[bulb]
    if is_wrong {
      size += if was_wrong { 1 } else { 3 }
    }

    was_wrong = is_wrong
  }

  for bulb in 3..actual.size {
    value = actual[bulb]
    is_filled =
      (value == actual[bulb - 1]) & (value == actual[bulb - 2]) & (value == actual[bulb - 3])
    value_size: u8 = if is_filled { 0 } else { 1 }
    head_size: u8 = if actual[bulb - 1] == predicted[bulb - 1] { 2 } else { 0 }
    size += u32(if value != predicted[bulb] { value_size + head_size } else { 0 })
  }

  size
}
