// Plays a packed show from any tick to any other.
import io
import system
import ./container { frame_at, frame_in_body }
import ./export { Form, write_frame }
import ./meaning { state_after }
import ./player { Player }
import ./show_reader { ShowReader }

// Writes the frames of the ticks `from..=to`, and returns how many ticks the whole show has. Later
// ticks are played without being written, so that a file that's damaged there is still refused.
pub fn play(
  take input: io.Reader,
  from: Size,
  to: Size?,
  form: Form,
  add: fn([u8]) fails io.Error,
) -> Size {
  proved require input.position() == 0 and input.end == system.no_limit

  // Wherever it starts, each frame that goes out is the file's frame for that tick,
  spec name = old input.name
  claim before write_frame(frame, _, _) {
    every file: List<u8> {
      if io.holds(name, file) { frame_at(file, from + write_frame.calls.size) == frame }
    }
  }

  // none is for a tick after `to`, even if it fails,
  claim before write_frame(_, _, _) {
    if to is some(last_tick) { from + write_frame.calls.size <= last_tick }
  }

  // and it only succeeds once the last of them has.
  claim if succeeds { write_frame.calls.size == frames_wanted(from, to, result) }
  claim every file: List<u8> {
    if succeeds and io.holds(name, file) {
      every tick: Size {
        if tick >= result { frame_at(file, tick) is none }
      }
    }
  }

  claim if succeeds { last ShowReader.next_section returned none }

  // It starts from the last cue point that it can.
  claim before ShowReader.next_section(_) { ShowReader.seek(_, from) returned _ }
  claim never uses files except [files.read, add]

  // The input's own buffer is never asked to hold more than a section's head, so it can't grow.
  claim before io.Reader.fill(_, wanted) { wanted <= 28 }

  // Making a player takes time in proportion to its limit, so one has to do for the whole show.
  claim Player.new.calls.size <= 1

  var reader = ShowReader.new(input)
  reader.seek(from)
  var tick = reader.tick, player = Player.idle(reader.header.controller)
  while reader.next_section() is some(section) {
    invariant tick == reader.tick and reader.name() == name and reader.is_between_sections()
    invariant player.controller() == reader.header.controller
    invariant write_frame.calls.size == frames_wanted(from, to, tick)
    invariant every file: List<u8> {
      if io.holds(name, file) { reader.is_in_step(file) }
    }

    player.start_section(section.ticks)
    spec setting = player.setting()
    spec opened = reader
    while reader.next_frame(edit player) {
      invariant reader.name() == name and reader.tick == opened.tick and not player.is_drawing
      invariant player.setting() == setting and player.played <= section.ticks
      invariant tick == section.first_tick + player.played
      invariant write_frame.calls.size == frames_wanted(from, to, tick)
      invariant every file: List<u8> {
        if io.holds(name, file) {
          reader.is_in_step(file)
            and state_after(setting, opened.body(file), player.played) returns now
            and now == player.state(reader.body(file))
        }
      }

      prove every file: List<u8> {
        if io.holds(name, file) {
          frame_in_body(
            reader.header.controller,
            section.ticks,
            opened.body(file),
            player.played - 1,
          ) == player.frame
        }
      }

      if from <= tick <= (to else tick) { write_frame(player.frame, form, add) }
      tick += 1
    }
  }

  tick
}

// How many of a show's first `ticks` ticks are in `from..=to`.
spec fn frames_wanted(from: Size, to: Size?, ticks: Int) -> Int {
  end = if to is some(last_tick) { min(last_tick + 1, ticks) } else { ticks }
  max(end - from, 0)
}
