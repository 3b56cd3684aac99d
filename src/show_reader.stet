// Reads a packed show one section at a time, from a file or a pipe.
//
// In the claims, `file` is whatever the input holds, as long as nothing changes it meanwhile.
import cursor
import io
import system
import ./container {
  Head, Section, controller_of, first_head, frame_at, frame_in_body, frame_in_sections,
}
import ./instructions { Damaged }
import ./player { Controller, Player }

pub unique type ShowReader {
  pub readonly controller: Controller,
  pub readonly tick: Size = 0,  // The first tick of the next section.
  input: io.Reader,
  checked: List<u8> = [],  // Instructions whose checksum has matched.
  used: Size = 0,          // How many of them have been played.
}
  claim @input.end == system.no_limit and @used <= @checked.size

  // A controller has room for this many packed bytes, whatever the show.
  claim @checked.size <= 4096

// The ticks from one cue point up to the next.
pub data Span { first_tick: Size, ticks: Size }

pub spec fn ShowReader.name(self) -> Str { @input.name }

spec fn ShowReader.unread(self, file: [u8]) -> List<u8> {
  file[min(@input.position(), file.size)..]
}

// The instructions of the current section that haven't been played.
pub spec fn ShowReader.body(self, _file: [u8]) -> List<u8> { @checked[@used..] }

// Reading on from here gives each later tick the frame that reading from the beginning would.
pub spec fn ShowReader.is_in_step(self, file: [u8]) -> Bool {
  controller_of(file) == @controller and every tick: Size {
    if tick >= @tick {
      frame_at(file, tick) == frame_in_sections(@controller, @unread(file), tick - @tick)
    }
  }
}

pub fn ShowReader.new(take input: io.Reader) -> ShowReader {
  proved require input.position() == 0 and input.end == system.no_limit

  claim if succeeds { result.tick == 0 and result.name() == old input.name }
  claim every file: List<u8> {
    if succeeds and io.holds(old input.name, file) { result.is_in_step(file) }
  }

  _ = input.fill(container.header_size)
  controller = container.read_header(input.buffered())
  input.skip(container.header_size)
  ShowReader { controller, input }
}

// Moves on to the next section, for `next_frame` to play. Returns none at the end of the show.
pub fn ShowReader.next_section(edit self) -> Span? {
  claim @name() == (old self).name()
  claim if succeeds and result is some(section) {
    section.first_tick == old @tick and @tick == old @tick + section.ticks
  }

  claim every file: List<u8> {
    if succeeds and result is some(section) and io.holds(@name(), file) {
      first_head((old self).unread(file)).checksum
        == Section { first_tick: old @tick, ticks: section.ticks, body: @checked }.checksum(
          @controller
        )
    }
  }

  claim every file: List<u8> {
    if succeeds and io.holds(@name(), file) and (old self).is_in_step(file) {
      if result is some(section) {
        @is_in_step(file) and every tick in old @tick..@tick {
          frame_at(file, tick)
            == frame_in_body(@controller, section.ticks, @body(file), tick - old @tick)
        }
      } else {
        every tick: Size {
          if tick >= old @tick { frame_at(file, tick) is none }
        }
      }
    }
  }

  // A file that's been cut has no later frames either, so only a whole end mark ends the show.
  spec end_mark = Section { first_tick: old @tick, ticks: 0, body: [] }
  claim every file: List<u8> {
    if succeeds and result is none and io.holds(@name(), file) {
      first_head((old self).unread(file)) == Head {
        ticks: 0,
        body_size: 0,
        checksum: end_mark.checksum(@controller),
        size: (old self).unread(file).size,
      }
    }
  }

  head = @peek_head()
  @input.skip(head.size)

  section = Section { first_tick: @tick, ticks: head.ticks, body: @read_body(head.body_size) }
  if section.checksum(@controller) != head.checksum { fail Damaged {} }
  @tick = Size.of(@tick + head.ticks) else fail Damaged {}
  (@checked, @used) = (take section.body, 0)
  if head.ticks > 0 {
    return Span { first_tick: section.first_tick, ticks: head.ticks }
  }

  if head.body_size > 0 or @input.fill(1) > 0 { fail Damaged {} }
  none
}

// Has the section's player draw its next tick, or returns false if the section has no more.
pub fn ShowReader.next_frame(edit self, edit player: Player) -> Bool {
  claim @name() == (old self).name() and @tick == old @tick
  claim player.setting() == (old player).setting()
  claim if succeeds { result == (old player.played < player.setting().ticks) }
  claim if succeeds and result {
    player.played == old player.played + 1 and not player.is_drawing
  }

  claim every file: List<u8> {
    if succeeds and io.holds(@name(), file) {
      (if (old self).is_in_step(file) { @is_in_step(file) })
        and if result {
          (old player).next_state((old self).body(file)) == player.state(@body(file))
        }
    }
  }

  var input = cursor.new(@checked[@used..])
  progress = player.advance(edit input, has_more: false)
  @used += input.position()
  progress is :new_frame
}

// Moves to the last cue point at or before `tick`, without reading the bodies on the way.
pub fn ShowReader.seek(edit self, tick: Size) {
  claim @name() == (old self).name() and @tick <= max(tick, old @tick)
  claim every file: List<u8> {
    if succeeds and io.holds(@name(), file) and (old self).is_in_step(file) { @is_in_step(file) }
  }

  // It stops at the section that has the tick, so the bodies before that one aren't needed.
  claim every file: List<u8> {
    if succeeds and io.holds(@name(), file) {
      first_head(@unread(file)) returns head and (head.ticks == 0 or tick < @tick + head.ticks)
    }
  }

  loop {
    invariant @name() == (old self).name() and @tick <= max(tick, old @tick)

    // Skipping a section leaves the reader in step, just as reading it would.
    invariant every file: List<u8> {
      if io.holds(@name(), file) and (old self).is_in_step(file) { @is_in_step(file) }
    }

    head = @peek_head()
    if head.ticks == 0 or @tick + head.ticks > tick { return }
    next = Size.of(@input.position() + head.size + head.body_size) else fail Damaged {}
    if not @input.seek(next) { fail Damaged {} }
    @tick += head.ticks
  }
}

// Returns how many bytes have been read.
pub fn ShowReader.position(self) -> Size { @input.position() }

fn ShowReader.peek_head(edit self) -> container.SectionHead {
  claim @name() == (old self).name() and @position() == (old self).position()
  claim every file: List<u8> {
    if succeeds and io.holds(@name(), file) { result.is_first_in(@unread(file)) }
  }

  _ = @input.fill(container.max_section_head_size)
  head = container.read_section_head(@input.buffered())
  prove every file: List<u8> {
    if io.holds(@name(), file) { head.is_first_in(@unread(file)) }
  } by {
    container.head_ignores_rest(@input.buffered(), @unread(file))
  }

  head
}

// The size may be damaged, so this only allocates for bytes that have arrived.
fn ShowReader.read_body(edit self, size: Size) -> List<u8> {
  claim @name() == (old self).name()
  claim if succeeds {
    result.size == size and @position() == (old self).position() + size
  }

  claim every file: List<u8> {
    if succeeds and io.holds(@name(), file) { result.is_prefix_of((old self).unread(file)) }
  }

  var body = List<u8>()
  while body.size < size {
    invariant @position() == (old self).position() + body.size

    arrived = min(@input.fill(1), size - body.size)
    if arrived == 0 { fail Damaged {} }
    body.extend(@input.buffered()[..arrived])
    @input.skip(arrived)
  }

  body
}
