// Reads a packed show one section at a time, from a file or a pipe.
import io
import ./container { Section }
import ./instructions { Damaged }
import ./player { Controller }

pub unique type ShowReader {
  pub readonly controller: Controller,
  pub readonly tick: Size = 0,  // The first tick of the next section.
  input: io.Reader,
}

pub fn ShowReader.new(take input: io.Reader) -> ShowReader {
  _ = input.fill(container.header_size)
  controller = container.read_header(input.buffered())
  input.skip(container.header_size)
  ShowReader { controller, input }
}

// Returns the next section once its checksum has been checked, or none at the end of the show.
pub fn ShowReader.next_section(edit self) -> Section? {
  head = @peek_head()
  @input.skip(head.size)

  section = Section { first_tick: @tick, ticks: head.ticks, body: @read_body(head.body_size) }
  if section.checksum(@controller) != head.checksum { fail Damaged {} }
  @tick = Size.of(@tick + head.ticks) else fail Damaged {}
  if head.ticks > 0 { return section }

  if head.body_size > 0 or @input.fill(1) > 0 { fail Damaged {} }
  none
}

// Moves to the last cue point at or before `tick`, without reading the bodies on the way.
pub fn ShowReader.seek(edit self, tick: Size) {
  loop {
    head = @peek_head()
    if head.ticks == 0 or @tick + head.ticks > tick { return }
    next = Size.of(@input.position() + head.size + head.body_size) else fail Damaged {}
    if not @input.seek(next) { fail Damaged {} }
    @tick += head.ticks
  }
}

// Returns how many bytes have been read.
pub fn ShowReader.position(self) -> Size { @input.position() }

fn ShowReader.peek_head(edit self) -> container.SectionHead {
  _ = @input.fill(container.max_section_head_size)
  container.read_section_head(@input.buffered())
}

// The size may be damaged, so this only allocates for bytes that have arrived.
fn ShowReader.read_body(edit self, size: Size) -> List<u8> {
  var body = List<u8>()
  while body.size < size {
    arrived = min(@input.fill(1), size - body.size)
    if arrived == 0 { fail Damaged {} }
    body.extend(@input.buffered()[..arrived])
    @input.skip(arrived)
  }

  body
}
