// Chooses the plain values that turn the frame that the player would show into the right one.
import ./effect { max_bulbs }
import ./instructions

// A fill takes three bytes, so it's the cheaper patch from this many bulbs on.
const min_fill = 4

// Interrupting a patch of values for a fill takes two more.
const min_interrupting_fill = 6

// A new patch takes two bytes, so it's cheaper to resend this many right bulbs than to skip them.
const max_resent = 2

// The same, for a picture.
const max_picture_resent = 4

// Writes patches for every bulb that's wrong in `predicted`.
pub fn put(edit out: List<u8>, actual: [u8], predicted: [u8]) {
  require actual.size == predicted.size

  var done = 0
  loop {
    gap = actual[done..].common_prefix(predicted[done..]).size
    first = done + gap
    if first == actual.size { return }

    fillable = fill_size(actual[first..], predicted[first..])
    if fillable >= min_fill {
      done = first + fillable
      instructions.put_fill(edit out, gap, fillable, actual[first])
    } else {
      done = first + values_size(actual[first..], predicted[first..])
      instructions.put_values(edit out, gap, actual[first..done])
    }
  }
}

// Writes what turns the picture that the player holds, from the bulb `first` on, into the right
// one.
pub fn put_picture(edit out: List<u8>, first: Size, picture: [u8], held: [u8]) {
  require picture.size == held.size

  var done = 0
  loop {
    from = done + picture[done..].common_prefix(held[done..]).size
    if from == picture.size { return }

    done = from + 1
    for bulb in from + 1..picture.size {
      if bulb - done > max_picture_resent { break }
      if picture[bulb] != held[bulb] { done = bulb + 1 }
    }

    instructions.put_picture(edit out, first + from, picture[from..done])
  }
}

// Counts the leading bulbs that are all equal, up to the last of them that's wrong.
fn fill_size(actual: [u8], predicted: [u8]) -> Size {
  require 0 < actual.size, actual.size == predicted.size

  value = actual[0]
  var size = actual.find_where(other => other != value) else actual.size
  while size > 1 and predicted[size - 1] == value { size -= 1 }
  size
}

// Counts the leading bulbs that belong in one patch of values.
fn values_size(actual: [u8], predicted: [u8]) -> Size {
  require 0 < actual.size, actual.size == predicted.size

  var size = 1, run_start = 0
  for bulb in 1..actual.size {
    if actual[bulb] != actual[bulb - 1] { run_start = bulb }
    if actual[bulb] == predicted[bulb] {
      if bulb - size >= max_resent { break }
    } else if run_start > 0 and bulb + 1 - run_start >= min_interrupting_fill {
      return run_start
    } else {
      size = bulb + 1
    }
  }

  size
}

// Estimates how many bytes `put` would write, much faster than it could.
pub simd fn estimate_size(actual: [u8], predicted: [u8]) -> Int {
  require 0 < actual.size <= max_bulbs, actual.size == predicted.size

  last = actual.size - 1
  var size: u32 = if actual[0] != predicted[0] { 3 } else { 0 }
  for bulb in 2..last {
    is_beside_run = (actual[bulb - 2] == actual[bulb - 1]) | (actual[bulb] == actual[bulb + 1])
    size += estimate_bulb(actual, predicted, bulb, is_beside_run)
  }

  if last >= 1 {
    size += estimate_bulb(actual, predicted, 1, is_beside_run: false)
  }

  if last >= 2 {
    size += estimate_bulb(actual, predicted, last, is_beside_run: false)
  }

  size
}

// A wrong bulb takes three bytes if it starts a patch, as it will at either edge of a fill. It
// takes one if it continues a patch of values, and none if it continues a fill.
inline fn estimate_bulb(actual: [u8], predicted: [u8], bulb: Size, is_beside_run: Bool) -> u8 {
  is_new_value = actual[bulb] != actual[bulb - 1]
  starts_patch = (actual[bulb - 1] == predicted[bulb - 1]) | (is_new_value & is_beside_run)
  size: u8 = if starts_patch { 3 } else if is_new_value { 1 } else { 0 }
  if actual[bulb] != predicted[bulb] { size } else { 0 }
}
