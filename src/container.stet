// The layout of a packed show: a header, a section for each cue point, and a section of no ticks
// that marks the end.
//
//   header   "LSP1", the number of bulbs (4 bytes), and the limit on active effects (2 bytes)
//   section  its ticks (varint), its body's size (varint), a checksum (4 bytes), and its body
//
// Fixed-size numbers are little-endian, and instructions.stet describes a body. The checksum is the
// CRC-32 of the header, the section's first tick (8 bytes), its ticks (8 bytes) and its body. So a
// section is only accepted at its own place in a show with its own header.
must not panic

import crc
import cursor
import leb128
import ./effect { BulbCount, max_bulbs }
import ./instructions { Damaged, first_size }
import ./meaning { Setting, state_after }
import ./player { Controller }

const magic = "LSP1"
pub const header_size = 10
pub const max_section_head_size = 2 * leb128.max_size + 4

pub data NotAShow {}

// What a file's header says, if it starts with one.
pub spec fn controller_of(file: [u8]) -> Controller? {
  if file.size < 10 or file[..4] != "LSP1".bytes { return none }
  bulbs = little_endian(file[4..8])
  if not (1 <= bulbs <= max_bulbs) { return none }
  Controller { bulbs, max_effects: little_endian(file[8..10]) }
}

pub fn header(controller: Controller) -> List<u8> {
  claim result.size == header_size and controller_of(result) == controller

  var out = copy magic.bytes
  out.put_le32(u32(controller.bulbs))
  out.put_le16(u16(controller.max_effects))
  out
}

pub fn read_header(bytes: [u8]) -> Controller {
  claim succeeds == (controller_of(bytes) is not none)
  claim if succeeds { controller_of(bytes) == result }

  if not bytes.starts_with(magic) { fail NotAShow {} }
  if bytes.size < header_size { fail Damaged {} }
  bulbs = BulbCount.of(bytes.load_le32(4)) else fail Damaged {}
  Controller { bulbs, max_effects: bytes.load_le16(8) }
}

pub data Section { first_tick: Size, ticks: Size, body: List<u8> }

pub fn Section.checksum(self, controller: Controller) -> u32 {
  var context = header(controller)
  context.put_le64(u64(@first_tick))
  context.put_le64(u64(@ticks))
  crc.crc32(crc.crc32(0, context), @body)
}

// Returns the bytes that go before the body.
pub fn Section.head(self, controller: Controller) -> List<u8> {
  claim first_head(result) == Head {
    ticks: @ticks,
    body_size: @body.size,
    checksum: @checksum(controller),
    size: result.size,
  }

  var out = List<u8>()
  leb128.put(edit out, u64(@ticks))
  leb128.put(edit out, u64(@body.size))
  out.put_le32(@checksum(controller))
  out
}

pub data SectionHead { ticks: Size, body_size: Size, checksum: u32, size: Size }

pub spec data Head { ticks: Int, body_size: Int, checksum: Int, size: Int }

// The head of the section that the bytes start with.
pub spec fn first_head(bytes: [u8]) -> Head fails Damaged {
  opaque

  claim if succeeds {
    0 < result.size <= bytes.size and result.ticks >= 0 and result.body_size >= 0
  }

  (ticks, after_ticks) = first_size(bytes)
  (body_size, rest) = first_size(after_ticks)
  if rest.size < 4 { fail Damaged {} }
  Head { ticks, body_size, checksum: little_endian(rest[..4]), size: bytes.size - rest.size + 4 }
}

pub spec fn SectionHead.is_first_in(self, bytes: [u8]) -> Bool {
  first_head(bytes) returns head
    and head == Head { ticks: @ticks, body_size: @body_size, checksum: @checksum, size: @size }
}

// What follows a head makes no difference to it.
pub proof fn head_ignores_rest(bytes: [u8], longer: [u8]) {
  require bytes.is_prefix_of(longer), first_head(bytes) succeeds

  claim first_head(longer) returns head and head == first_head(bytes)

  size_ignores_rest(bytes, longer)
  size_ignores_rest(first_size(bytes).1, first_size(longer).1)
}

proof fn size_ignores_rest(bytes: [u8], longer: [u8]) {
  require bytes.is_prefix_of(longer), leb128.end(bytes, 0) > 0

  claim leb128.end(longer, 0) == leb128.end(bytes, 0)
  claim leb128.first(longer) == leb128.first(bytes)

  prove every at in 0..=10 {
    if leb128.end(bytes, at) > 0 { leb128.end(longer, at) == leb128.end(bytes, at) }
  }

  prove every size in 0..=bytes.size { leb128.value(longer, size) == leb128.value(bytes, size) }
}

pub fn read_section_head(bytes: [u8]) -> SectionHead {
  claim succeeds == (first_head(bytes) succeeds)
  claim if succeeds { result.is_first_in(bytes) }

  var input = cursor.new(bytes)
  {
    ticks = input.varint_size()
    body_size = input.varint_size()
    checksum = input.le32()
    SectionHead { ticks, body_size, checksum, size: input.position() }
  } catch _ {
    fail Damaged {}
  }
}

// The frame that a packed file has at a tick, going by its sections from the first one on. There's
// none after the show's end. This takes no notice of checksums.
pub spec fn frame_at(file: [u8], tick: Int) -> List<u8>? {
  frame_in_sections(try controller_of(file), file[header_size..], tick)
}

pub spec fn frame_in_sections(controller: Controller, sections: [u8], tick: Int) -> List<u8>? {
  decreases sections.size

  head = first_head(sections) catch _ { return none }
  end = head.size + head.body_size
  if head.ticks == 0 or end > sections.size { return none }
  if tick >= head.ticks {
    return frame_in_sections(controller, sections[end..], tick - head.ticks)
  }

  frame_in_body(controller, head.ticks, sections[head.size..end], tick)
}

pub spec fn frame_in_body(controller: Controller, ticks: Int, body: [u8], tick: Int) -> List<u8>? {
  setting = Setting { bulbs: controller.bulbs, limit: controller.max_effects, ticks }
  state = state_after(setting, body, tick + 1) catch _ { return none }
  state.frame
}
