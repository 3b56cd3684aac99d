// Reads a packed show one block at a time, from a file or a pipe.
//
// In the claims, `file` is whatever the input holds, as long as nothing changes it meanwhile.
must only panic explicitly

import cursor
import io
import system
import ./container {
  Header, blocks_size, checked_body, first_block, first_head, frame_at, frame_in_body,
  frame_in_sections, header_of,
}
import ./instructions { Damaged, Rest }
import ./player { Player }

pub unique type ShowReader {
  pub readonly header: Header,
  pub readonly tick: Size = 0,  // The first tick of the next section.
  input: io.Reader,
  checked: List<u8>,    // Instructions whose checksum has matched.
  used: Size = 0,       // How many of them have been played.
  body_left: Size = 0,  // How many more the section has, in blocks that haven't been read.
  checksum: u64 = 0,    // The checksum so far, which between sections is the link that's due.
}
  claim @input.end == system.no_limit and @used <= @checked.size

  // A controller has room for this many packed bytes, whatever the show.
  claim if @header.format is not :lsp1 { @checked.size + @header.format.checksum_size <= 4096 }

// The ticks from one cue point up to the next.
pub data Span { first_tick: Size, ticks: Size }

pub spec fn ShowReader.name(self) -> Str { @input.name }

spec fn ShowReader.unread(self, file: [u8]) -> List<u8> {
  file[min(@input.position(), file.size)..]
}

// The instructions of the current section that haven't been played.
pub spec fn ShowReader.body(self, file: [u8]) -> List<u8> {
  @checked[@used..] + @unread_body(file).bytes
}

spec fn ShowReader.unread_body(self, file: [u8]) -> Rest {
  Rest { bytes: checked_body(@header.format, @checksum, @body_left, @unread(file)) }
}

// Where the next section starts.
spec fn ShowReader.section_end(self) -> Int {
  @position() + if @body_left > 0 { blocks_size(@header.format, @body_left) } else { 0 }
}

pub spec fn ShowReader.is_between_sections(self) -> Bool {
  @body_left == 0 and @used == @checked.size
}

// Reading on from the next section gives each later tick the frame that reading from the beginning
// would.
pub spec fn ShowReader.is_in_step(self, file: [u8]) -> Bool {
  header_of(file) == @header and every tick: Size {
    if tick >= @tick {
      frame_at(file, tick)
        == frame_in_sections(@header, file[min(@section_end(), file.size)..], @tick, tick)
    }
  }
}

pub fn ShowReader.new(take input: io.Reader) -> ShowReader {
  proved require input.position() == 0 and input.end == system.no_limit

  claim if succeeds {
    result.tick == 0 and result.is_between_sections() and result.name() == old input.name
  }

  claim every file: List<u8> {
    if succeeds and io.holds(old input.name, file) { result.is_in_step(file) }
  }

  _ = input.fill(container.header_size)
  header = container.read_header(input.buffered())
  input.skip(container.header_size)
  var checked = List<u8>()
  checked.reserve(instructions.max_size + container.max_block_size)
  ShowReader { header, input, checked }
}

// Moves on to the next section, for `next_frame` to play. Returns none at the end of the show.
pub fn ShowReader.next_section(edit self) -> Span? {
  proved require @is_between_sections()

  claim @name() == (old self).name()
  claim if succeeds and result is some(section) {
    section.first_tick == old @tick and @tick == old @tick + section.ticks
  }

  claim every file: List<u8> {
    if succeeds and io.holds(@name(), file) and (old self).is_in_step(file) {
      if result is some(section) {
        @is_in_step(file) and every tick in old @tick..@tick {
          frame_at(file, tick)
            == frame_in_body(@header.controller, section.ticks, @body(file), tick - old @tick)
        }
      } else {
        every tick: Size {
          if tick >= old @tick { frame_at(file, tick) is none }
        }
      }
    }
  }

  // A file that's been cut has no later frames either, so only a whole end mark ends the show.
  claim every file: List<u8> {
    if succeeds and result is none and io.holds(@name(), file) {
      container.is_end_mark(@header, (old self).unread(file), old @tick)
    }
  }

  // A section from another show doesn't follow on from the last block that was checked.
  claim every file: List<u8> {
    if succeeds and io.holds(@name(), file) and @header.format is not :lsp1 {
      first_head(@header.format, (old self).unread(file)).link == Int(old @checksum)
    }
  }

  head = @peek_head()
  if head.link is some(link) and link != @checksum { fail Damaged {} }
  span = Span { first_tick: @tick, ticks: head.ticks }

  // The first block is read at once, since its checksum is the one that vouches for the head.
  @checksum = @header.opening_checksum(@tick, head.ticks, @input.buffered()[..head.size])
  prove every file: List<u8> {
    if io.holds(@name(), file) {
      @input.buffered()[..head.size] == (old self).unread(file)[..head.size]
    }
  }

  @input.skip(head.size)
  @body_left = head.body_size
  spec opening = @checksum
  prove every file: List<u8> {
    if io.holds(@name(), file) {
      @unread(file) == (old self).unread(file)[head.size..]
        and opening
          == container.opening_of(@header, @tick, head.ticks, (old self).unread(file)[..head.size])
    }
  }

  @read_block()
  prove every file: List<u8> {
    if io.holds(@name(), file) {
      @body(file) == checked_body(
        @header.format,
        opening,
        head.body_size,
        (old self).unread(file)[head.size..],
      )
    }
  }

  @tick = Size.of(@tick + head.ticks) else fail Damaged {}
  if head.ticks > 0 { return span }

  if head.body_size > 0 or @input.fill(1) > 0 { fail Damaged {} }
  none
}

// Has the section's player draw its next tick, or returns false if the section has no more.
pub fn ShowReader.next_frame(edit self, edit player: Player) -> Bool {
  claim @name() == (old self).name() and @tick == old @tick
  claim player.setting() == (old player).setting()
  claim if succeeds { result == (old player.played < player.setting().ticks) }
  claim if succeeds and result {
    player.played == old player.played + 1 and not player.is_drawing
  }

  claim if succeeds and not result { @is_between_sections() }

  claim every file: List<u8> {
    if succeeds and io.holds(@name(), file) {
      (if (old self).is_in_step(file) { @is_in_step(file) })
        and if result {
          (old player).next_state((old self).body(file)) == player.state(@body(file))
        }
    }
  }

  loop {
    invariant @section_end() == (old self).section_end()
    invariant every file: List<u8> {
      if io.holds(@name(), file) {
        player.next_state(@body(file)) == (old player).next_state((old self).body(file))
      }
    }

    var input = cursor.new(@checked[@used..])
    progress = player.advance(edit input, has_more: @body_left > 0)
    @used += input.position()
    if progress is not :needs_more { return progress is :new_frame }
    spec left = @body_left
    @read_block()

    // Each turn takes some of the body, so no tick goes on forever.
    prove @body_left < left
  }
}

// Moves to the last cue point at or before `tick`, without reading the bodies on the way.
pub fn ShowReader.seek(edit self, tick: Size) {
  proved require @is_between_sections()

  claim @name() == (old self).name() and @tick <= max(tick, old @tick) and @is_between_sections()
  claim every file: List<u8> {
    if succeeds and io.holds(@name(), file) and (old self).is_in_step(file) { @is_in_step(file) }
  }

  // A link is only taken on trust after a section that was skipped.
  claim if @tick == old @tick { @checksum == old @checksum }

  // It stops at the section that has the tick, so the bodies before that one aren't needed.
  claim every file: List<u8> {
    if succeeds and io.holds(@name(), file) {
      first_head(@header.format, @unread(file)) returns head
        and (head.ticks == 0 or tick < @tick + head.ticks)
    }
  }

  start = @tick
  loop {
    // Skipping a section leaves the reader in step, just as reading it would.
    invariant every file: List<u8> {
      if io.holds(@name(), file) and (old self).is_in_step(file) { @is_in_step(file) }
    }

    head = @peek_head()
    if @tick > start and head.link is some(link) { @checksum = link }
    if head.ticks == 0 or @tick + head.ticks > tick { return }
    size = head.size + @header.format.stored_size(head.body_size)
    next = Size.of(@input.position() + size) else fail Damaged {}
    if not @input.seek(next) { fail Damaged {} }
    @tick += head.ticks
  }
}

// Returns how many bytes have been read.
pub fn ShowReader.position(self) -> Size { @input.position() }

fn ShowReader.peek_head(edit self) -> container.SectionHead {
  claim @name() == (old self).name() and @position() == (old self).position()
  claim if succeeds { result.size <= @input.buffered().size }
  claim every file: List<u8> {
    if succeeds and io.holds(@name(), file) { @input.buffered().is_prefix_of(@unread(file)) }
  }

  claim every file: List<u8> {
    if succeeds and io.holds(@name(), file) { result.is_first_in(@header.format, @unread(file)) }
  }

  _ = @input.fill(container.max_section_head_size)
  head = container.read_section_head(@header.format, @input.buffered())
  prove every file: List<u8> {
    if io.holds(@name(), file) { head.is_first_in(@header.format, @unread(file)) }
  } by {
    container.head_ignores_rest(@header.format, @input.buffered(), @unread(file))
  }

  head
}

// Drops the instructions that have been played, and adds the next block's.
fn ShowReader.read_block(edit self) {
  proved require @checked.size - @used < instructions.max_size

  claim @name() == (old self).name() and @tick == old @tick
  claim if succeeds and old @body_left > 0 { @body_left < old @body_left }
  claim if succeeds {
    @section_end() == (old self).position() + blocks_size(@header.format, old @body_left)
  }

  claim every file: List<u8> {
    if succeeds and io.holds(@name(), file) {
      first_block(@header.format, old @checksum, old @body_left, (old self).unread(file))
          is not none
        and @body(file) == (old self).body(file)
    }
  }

  format = @header.format
  if @input.fill(format.checksum_size) < format.checksum_size { fail Damaged {} }
  stored: u64 = match format {
    :lsp1 => @input.buffered().load_le32(0)
    :lsp2 | :lsp3 => @input.buffered().load_le64(0)
  }

  prove every file: List<u8> {
    if io.holds(@name(), file) {
      format.checksum_size <= @unread(file).size
        and little_endian(@unread(file)[..format.checksum_size]) == stored
    }
  }

  @input.skip(format.checksum_size)
  @checked.remove_range(0, replace(edit @used, 0))
  (start, size) = (@checked.size, format.block_size(@body_left))
  read_bytes(edit @input, size, edit @checked)
  @checksum = format.checksum(@checksum, @checked[start..])
  if @checksum != stored { fail Damaged {} }
  @body_left -= size

  // What was added is the file's next block, so the body as a whole is unchanged.
  spec block = @checked[start..]
  prove @checked == (old @checked)[old @used..] + block
  prove every file: List<u8> {
    if io.holds(@name(), file) {
      format.checksum_size + size <= (old self).unread(file).size
        and (old self).unread(file)[format.checksum_size..format.checksum_size + size] == block
        and (old self).unread(file)[format.checksum_size + size..] == @unread(file)
    }
  }

  prove every file: List<u8> {
    if io.holds(@name(), file) {
      first_block(format, old @checksum, old @body_left, (old self).unread(file)) == block
    }
  }

  prove every file: List<u8> {
    if io.holds(@name(), file) {
      (old self).unread_body(file).bytes == block + @unread_body(file).bytes
    }
  }
}

// In an LSP1 file the size may be anything, so this only allocates for bytes that have arrived.
fn read_bytes(edit input: io.Reader, size: Size, edit out: List<u8>) {
  proved require input.end == system.no_limit

  claim input.name == old input.name and input.end == system.no_limit
  claim old out.size <= out.size <= old out.size + size
  claim if succeeds { input.position() == (old input).position() + size }
  claim every file: List<u8> {
    if succeeds and io.holds(input.name, file) {
      out == old out + file[min((old input).position(), file.size)..][..size]
    }
  }

  var left = size
  while left > 0 {
    invariant input.position() == (old input).position() + size - left
    invariant out.size == old out.size + size - left
    invariant every file: List<u8> {
      if io.holds(input.name, file) {
        out == old out + file[min((old input).position(), file.size)..][..size - left]
      }
    }

    arrived = min(input.fill(1), left)
    if arrived == 0 { fail Damaged {} }
    out.extend(input.buffered()[..arrived])
    input.skip(arrived)
    left -= arrived
  }
}
