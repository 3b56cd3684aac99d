// The player, which is all that a controller has to run. It trusts nothing in its input.
must not panic

import cursor { Cursor }
import ./effect { BulbCount }
import ./instructions { Damaged }

// Plays the instructions from one cue point up to the next. Nothing is carried over from an earlier
// cue point: the first tick follows a dark frame.
pub type Player {
  pub readonly frame: List<u8>,
  pub readonly played: Size = 0,  // How many ticks have been played.
  previous: List<u8>,
  ticks: Size,
  quiet_ticks: Size = 0,  // How many of the coming ticks have no instructions.
  input: Cursor,
}
  claim @previous.size == @frame.size

pub fn Player.new(bulbs: BulbCount, ticks: Size, body: [u8]) -> Player {
  frame = List.filled(bulbs, u8(0))
  Player { frame, previous: frame, ticks, input: cursor.new(body) }
}

// Puts the next tick in `frame`, or returns false if there are no more.
pub fn Player.advance(edit self) -> Bool {
  if @played >= @ticks {
    if @quiet_ticks > 0 or not @input.is_at_end() { fail Damaged {} }
    return false
  }

  @draw_frame()
  @played += 1
  true
}

// Works out the next frame from left to right.
fn Player.draw_frame(edit self) {
  swap(edit @frame, edit @previous)
  if @quiet_ticks > 0 {
    @quiet_ticks -= 1
    @paint(0, @frame.size)
    return
  }

  var done: Size = 0
  loop {
    match instructions.read(edit @input) {
      :values(gap, values) => {
        first = @paint_gap(done, gap, values.size)
        done = first + values.size
        @frame[first..done].copy_from(values)
      }
      :fill(gap, bulbs, value) => {
        first = @paint_gap(done, gap, bulbs)
        done = first + bulbs
        @frame[first..done].fill(value)
      }
      :end(quiet_ticks) => {
        @quiet_ticks = quiet_ticks
        @paint(done, @frame.size)
        return
      }
    }
  }
}

// Paints the bulbs that come before a patch, and returns the patch's first bulb.
fn Player.paint_gap(edit self, done: Size, gap: Size, patch_size: Size) -> Size {
  claim if succeeds { result + patch_size <= @frame.size }

  if done + gap + patch_size > @frame.size { fail Damaged {} }
  @paint(done, done + gap)
  done + gap
}

// Sets a range of bulbs that no patch covers.
fn Player.paint(edit self, first: Size, end: Size) {
  require first <= end <= @frame.size

  @frame[first..end].copy_from(@previous[first..end])
}
