// The layout of a packed show: a header, a section for each cue point, and a section of no ticks
// that marks the end.
//
//   header   "LSP1", and the number of bulbs (4 bytes)
//   section  its ticks (varint), its body's size (varint), a checksum (4 bytes), and its body
//
// Fixed-size numbers are little-endian, and instructions.stet describes a body. The checksum is the
// CRC-32 of the header, the section's first tick (8 bytes), its ticks (8 bytes) and its body. So a
// section is only accepted at its own place in a show with its own header.
must not panic

import crc
import cursor
import leb128
import ./effect { BulbCount }
import ./instructions { Damaged }

const magic = "LSP1"
pub const header_size = 8
pub const max_section_head_size = 2 * leb128.max_size + 4

pub data NotAShow {}

pub data Header { bulbs: BulbCount }

pub fn Header.bytes(self) -> List<u8> {
  var out = copy magic.bytes
  out.put_le32(u32(@bulbs))
  out
}

pub fn read_header(bytes: [u8]) -> Header {
  if not bytes.starts_with(magic) { fail NotAShow {} }
  if bytes.size < header_size { fail Damaged {} }
  bulbs = BulbCount.of(bytes.load_le32(4)) else fail Damaged {}
  Header { bulbs }
}

pub data Section { first_tick: Size, ticks: Size, body: List<u8> }

pub fn Section.checksum(self, header: Header) -> u32 {
  var context = header.bytes()
  context.put_le64(u64(@first_tick))
  context.put_le64(u64(@ticks))
  crc.crc32(crc.crc32(0, context), @body)
}

// Returns the bytes that go before the body.
pub fn Section.head(self, header: Header) -> List<u8> {
  var out = List<u8>()
  leb128.put(edit out, u64(@ticks))
  leb128.put(edit out, u64(@body.size))
  out.put_le32(@checksum(header))
  out
}

pub data SectionHead { ticks: Size, body_size: Size, checksum: u32, size: Size }

pub fn read_section_head(bytes: [u8]) -> SectionHead {
  var input = cursor.new(bytes)
  {
    ticks = input.varint_size()
    body_size = input.varint_size()
    checksum = input.le32()
    SectionHead { ticks, body_size, checksum, size: input.position() }
  } catch _ {
    fail Damaged {}
  }
}
