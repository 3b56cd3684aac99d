// The player, which is all that a controller has to run. It trusts nothing in its input.
must not panic

import cursor { Cursor }
import ./effect { BulbCount }
import ./instructions { Damaged }

// Plays the instructions from one cue point up to the next, and shows itself to `visit` after each
// tick. Nothing is carried over from an earlier cue point: the first tick follows a dark frame.
pub fn play<E>(bulbs: BulbCount, ticks: Size, body: [u8], visit: fn(Player) fails E) {
  var player = Player.new(bulbs), input = cursor.new(body)
  for _ in 0..ticks {
    player.advance(edit input)
    visit(player)
  }

  if player.quiet_ticks > 0 or not input.is_at_end() { fail Damaged {} }
}

pub type Player {
  pub readonly frame: List<u8>,
  previous: List<u8>,
  quiet_ticks: Size = 0,  // How many of the coming ticks have no instructions.
}
  claim @previous.size == @frame.size

fn Player.new(bulbs: BulbCount) -> Player {
  Player { frame: List.filled(bulbs, u8(0)), previous: List.filled(bulbs, u8(0)) }
}

// Works out the next frame from left to right.
fn Player.advance(edit self, edit input: Cursor) {
  swap(edit @frame, edit @previous)
  if @quiet_ticks > 0 {
    @quiet_ticks -= 1
    @paint(0, @frame.size)
    return
  }

  var done: Size = 0
  loop {
    match instructions.read(edit input) {
      :values(gap, values) => {
        first = @paint_gap(done, gap, values.size)
        done = first + values.size
        @frame[first..done].copy_from(values)
      }
      :fill(gap, bulbs, value) => {
        first = @paint_gap(done, gap, bulbs)
        done = first + bulbs
        @frame[first..done].fill(value)
      }
      :end(quiet_ticks) => {
        @quiet_ticks = quiet_ticks
        @paint(done, @frame.size)
        return
      }
    }
  }
}

// Paints the bulbs that come before a patch, and returns the patch's first bulb.
fn Player.paint_gap(edit self, done: Size, gap: Size, patch_size: Size) -> Size {
  claim if succeeds { result + patch_size <= @frame.size }

  if done + gap + patch_size > @frame.size { fail Damaged {} }
  @paint(done, done + gap)
  done + gap
}

// Sets a range of bulbs that no patch covers.
fn Player.paint(edit self, first: Size, end: Size) {
  require first <= end <= @frame.size

  @frame[first..end].copy_from(@previous[first..end])
}
