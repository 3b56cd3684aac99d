// The layout of a packed show: a header, a section for each cue point, and a section of no ticks
// that marks the end.
//
//   header   "LSP1", the number of bulbs (4 bytes), and the limit on active effects (2 bytes)
//   section  its ticks (varint), its body's size (varint), a checksum (4 bytes), and its body
//
// Fixed-size numbers are little-endian, and instructions.stet describes a body. The checksum is the
// CRC-32 of the header, the section's first tick (8 bytes), its ticks (8 bytes) and its body. So a
// section is only accepted at its own place in a show with its own header.
must not panic

import crc
import cursor
import leb128
import ./effect { BulbCount }
import ./instructions { Damaged }
import ./player { Controller }

const magic = "LSP1"
pub const header_size = 10
pub const max_section_head_size = 2 * leb128.max_size + 4

pub data NotAShow {}

pub fn header(controller: Controller) -> List<u8> {
  var out = copy magic.bytes
  out.put_le32(u32(controller.bulbs))
  out.put_le16(u16(controller.max_effects))
  out
}

pub fn read_header(bytes: [u8]) -> Controller {
  if not bytes.starts_with(magic) { fail NotAShow {} }
  if bytes.size < header_size { fail Damaged {} }
  bulbs = BulbCount.of(bytes.load_le32(4)) else fail Damaged {}
  Controller { bulbs, max_effects: bytes.load_le16(8) }
}

pub data Section { first_tick: Size, ticks: Size, body: List<u8> }

pub fn Section.checksum(self, controller: Controller) -> u32 {
  var context = header(controller)
  context.put_le64(u64(@first_tick))
  context.put_le64(u64(@ticks))
  crc.crc32(crc.crc32(0, context), @body)
}

// Returns the bytes that go before the body.
pub fn Section.head(self, controller: Controller) -> List<u8> {
  var out = List<u8>()
  leb128.put(edit out, u64(@ticks))
  leb128.put(edit out, u64(@body.size))
  out.put_le32(@checksum(controller))
  out
}

pub data SectionHead { ticks: Size, body_size: Size, checksum: u32, size: Size }

pub fn read_section_head(bytes: [u8]) -> SectionHead {
  var input = cursor.new(bytes)
  {
    ticks = input.varint_size()
    body_size = input.varint_size()
    checksum = input.le32()
    SectionHead { ticks, body_size, checksum, size: input.position() }
  } catch _ {
    fail Damaged {}
  }
}
