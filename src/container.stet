// The layout of a packed show: a header, a section for each cue point, and a section of no ticks
// that marks the end.
//
//   header   "LSP2", the number of bulbs (4 bytes), and the limit on active effects (2 bytes)
//   section  a head, and then its body in one or more blocks
//   head     the section's ticks (varint), its body's size (varint), and a link (8 bytes)
//   block    a checksum (8 bytes), and the next 4,000 bytes of the body, or all that's left of it
//
// Fixed-size numbers are little-endian, and instructions.stet describes a body. A block may end
// anywhere in an instruction. Its checksum is the XXH64 of its part of the body, seeded with the
// checksum of the block before. A section's first block is seeded with the XXH64 (seed 0) of the
// header, the section's first tick (8 bytes) and its head.
//
// A link is the last checksum of the section before, or 0 in the first section. A player refuses
// any other, so a block is only accepted after all of its own show's earlier bytes. One that skips
// to a cue point takes the link there as it is, and so needs nothing of the blocks before it.
//
// A show that's packed with props begins with "LSP3", so that a player without their effects
// refuses it. Its layout is the same.
//
// Earlier releases wrote "LSP1", which is still read. It has no links, and a body of any size is
// one block. Its checksum (4 bytes) is the CRC-32 of the header, the first tick and the ticks (8
// bytes each), and the body.
must not panic

import crc
import cursor
import leb128
import xxh
import ./controller { Controller }
import ./effect { BulbCount, max_bulbs }
import ./instructions { Damaged, first_size }
import ./meaning { Setting, state_after }

pub table Format | magic: Str | checksum_size: Size {
  lsp1           | "LSP1"     | 4
  lsp2           | "LSP2"     | 8
  lsp3           | "LSP3"     | 8
}

pub const header_size = 10
pub const max_section_head_size = 2 * leb128.max_size + 8

// With its checksum and the start of an instruction from the block before, it fits in 4,096 bytes.
pub const max_block_size = 4000

pub data NotAShow {}

pub data Header { format: Format, controller: Controller }
  where controller.knows_props == (format is :lsp3)

// The header of a newly packed show.
pub fn Header.new(controller: Controller) -> Header {
  Header { format: if controller.knows_props { :lsp3 } else { :lsp2 }, controller }
}

// What a file's header says, if it starts with one.
pub spec fn header_of(file: [u8]) -> Header? {
  if file.size < 10 or file[..3] != "LSP".bytes or file[3] is not '1'..='3' { return none }
  bulbs = little_endian(file[4..8])
  if not (1 <= bulbs <= max_bulbs) { return none }
  Header {
    format: if file[3] == '1' { :lsp1 } else if file[3] == '2' { :lsp2 } else { :lsp3 },
    controller: Controller {
      bulbs,
      max_effects: little_endian(file[8..10]),
      knows_props: file[3] == '3',
    },
  }
}

pub fn Header.bytes(self) -> List<u8> {
  claim result.size == header_size and header_of(result) == self

  var out = copy @format.magic.bytes
  out.put_le32(u32(@controller.bulbs))
  out.put_le16(u16(@controller.max_effects))
  out
}

pub fn read_header(bytes: [u8]) -> Header {
  claim succeeds == (header_of(bytes) is not none)
  claim if succeeds { header_of(bytes) == result }

  format = Format.all.first_where(known => bytes.starts_with(known.magic)) else fail NotAShow {}
  if bytes.size < header_size { fail Damaged {} }
  bulbs = BulbCount.of(bytes.load_le32(4)) else fail Damaged {}
  controller = Controller { bulbs, max_effects: bytes.load_le16(8), knows_props: format is :lsp3 }

  Header { format, controller }
}

// The checksum of all that a section's checksums cover before its body.
pub fn Header.opening_checksum(self, first_tick: Size, ticks: Size, head: [u8]) -> u64 {
  claim result == opening_of(self, first_tick, ticks, head)

  var context = @bytes()
  context.put_le64(u64(first_tick))
  if @format is :lsp1 { context.put_le64(u64(ticks)) } else { context.extend(head) }
  @format.checksum(0, context)
}

pub spec fn opening_of(header: Header, first_tick: Int, ticks: Int, head: [u8]) -> u64 {
  opaque

  context = header.format.magic.bytes
    + u32(header.controller.bulbs).le_bytes()[..]
    + u16(header.controller.max_effects).le_bytes()[..]
    + u64.wrap(first_tick).le_bytes()[..]
  extent = if header.format is :lsp1 { u64.wrap(ticks).le_bytes()[..] } else { head }
  checksum_after(header.format, 0, context + extent)
}

// Carries a checksum on over some more bytes. A CRC won't do where there are links: it's linear, so
// a difference between two shows' heads can cancel the difference between their links.
pub fn Format.checksum(self, so_far: u64, bytes: [u8]) -> u64 {
  claim result == checksum_after(self, so_far, bytes)

  match self {
    :lsp1 => crc.crc32(u32.wrap(so_far), bytes)
    :lsp2 | :lsp3 => xxh.xxh64(bytes, seed: so_far)
  }
}

pub spec fn checksum_after(format: Format, so_far: u64, bytes: [u8]) -> u64 {
  opaque

  match format {
    :lsp1 => u64(crc.crc32_of(u32.wrap(so_far), bytes))
    :lsp2 | :lsp3 => xxh.xxh64_spec(bytes, so_far)
  }
}

// How much of a body is in its next block, when this much of it is left.
pub fn Format.block_size(self, left: Size) -> Size {
  if self is :lsp1 { left } else { min(left, max_block_size) }
}

// How many bytes a body takes with its checksums.
pub fn Format.stored_size(self, body_size: Size) -> Int {
  claim result == blocks_size(self, body_size)

  blocks = if self is :lsp1 { 1 } else { max(body_size.ceil_div(max_block_size), 1) }
  body_size + blocks * @checksum_size
}

pub spec fn blocks_size(format: Format, body_size: Int) -> Int {
  if format is :lsp1 { 4 + body_size } else { 8 * max((body_size + 3999) / 4000, 1) + body_size }
}

pub data Section { first_tick: Size, ticks: Size, link: u64, body: List<u8> }

pub fn Section.head(self) -> List<u8> {
  claim first_head(:lsp2, result)
    == Head { ticks: @ticks, body_size: @body.size, link: Int(@link), size: result.size }
  claim first_head(:lsp3, result) == first_head(:lsp2, result)

  var out = List<u8>()
  leb128.put(edit out, u64(@ticks))
  leb128.put(edit out, u64(@body.size))
  out.put_le64(@link)
  out
}

// Writes a section of a newly packed show, and returns the link for the next one.
pub fn Section.put(self, edit out: List<u8>, controller: Controller) -> u64 {
  claim out == old out + @stored(controller)

  head = @head()
  out.reserve(head.size + Format.lsp2.stored_size(@body.size))
  out.extend(head)
  var checksum = Header.new(controller).opening_checksum(@first_tick, @ticks, head)
  var left = @body[..]
  loop {
    invariant out + blocks_of(checksum, left) == old out + @stored(controller)

    block = left.first_items(max_block_size)
    checksum = Format.lsp2.checksum(checksum, block)
    out.put_le64(checksum)
    out.extend(block)
    left = left[block.size..]
    if left.is_empty() { return checksum }
  }
}

pub spec fn Section.stored(self, controller: Controller) -> List<u8> {
  header = Header.new(controller)
  @head() + blocks_of(opening_of(header, @first_tick, @ticks, @head()), @body)
}

pub spec fn blocks_of(so_far: u64, body: [u8]) -> List<u8> {
  decreases body.size

  block = body[..min(body.size, 4000)]
  checksum = checksum_after(:lsp2, so_far, block)
  checksum.le_bytes()[..]
    + block
    + if body.size > 4000 { blocks_of(checksum, body[4000..]) } else { [] }
}

pub data SectionHead { ticks: Size, body_size: Size, link: u64?, size: Size }

pub spec data Head { ticks: Int, body_size: Int, link: Int?, size: Int }

// The head of the section that the bytes start with.
pub spec fn first_head(format: Format, bytes: [u8]) -> Head fails Damaged {
  opaque

  claim if succeeds {
    0 < result.size <= bytes.size and result.ticks >= 0 and result.body_size >= 0
  }

  (ticks, after_ticks) = first_size(bytes)
  (body_size, rest) = first_size(after_ticks)
  size = bytes.size - rest.size
  if format is :lsp1 { return Head { ticks, body_size, link: none, size } }
  if rest.size < 8 { fail Damaged {} }
  Head { ticks, body_size, link: little_endian(rest[..8]), size: size + 8 }
}

pub spec fn SectionHead.is_first_in(self, format: Format, bytes: [u8]) -> Bool {
  first_head(format, bytes) returns head
    and head == Head {
      ticks: @ticks,
      body_size: @body_size,
      link: if @link is some(link) { some(Int(link)) } else { none },
      size: @size,
    }
}

// What follows a head makes no difference to it.
pub proof fn head_ignores_rest(format: Format, bytes: [u8], longer: [u8]) {
  require bytes.is_prefix_of(longer), first_head(format, bytes) succeeds

  claim first_head(format, longer) returns head and head == first_head(format, bytes)

  size_ignores_rest(bytes, longer)
  size_ignores_rest(first_size(bytes).1, first_size(longer).1)
}

proof fn size_ignores_rest(bytes: [u8], longer: [u8]) {
  require bytes.is_prefix_of(longer), leb128.end(bytes, 0) > 0

  claim leb128.end(longer, 0) == leb128.end(bytes, 0)
  claim leb128.first(longer) == leb128.first(bytes)

  prove every at in 0..=10 {
    if leb128.end(bytes, at) > 0 { leb128.end(longer, at) == leb128.end(bytes, at) }
  }

  prove every size in 0..=bytes.size { leb128.value(longer, size) == leb128.value(bytes, size) }
}

pub fn read_section_head(format: Format, bytes: [u8]) -> SectionHead {
  claim succeeds == (first_head(format, bytes) succeeds)
  claim if succeeds { result.is_first_in(format, bytes) }

  var input = cursor.new(bytes)
  {
    ticks = input.varint_size()
    body_size = input.varint_size()
    link = if format is :lsp1 { none } else { some(input.le64()) }
    SectionHead { ticks, body_size, link, size: input.position() }
  } catch _ {
    fail Damaged {}
  }
}

// The frame that a packed file has at a tick, going by its sections from the first one on. There's
// none after the show's end, or if it would take bytes from a block whose checksum doesn't match.
pub spec fn frame_at(file: [u8], tick: Int) -> List<u8>? {
  frame_in_sections(try header_of(file), file[header_size..], 0, tick)
}

pub spec fn frame_in_sections(
  header: Header,
  sections: [u8],
  first_tick: Int,
  tick: Int,
) -> List<u8>? {
  decreases sections.size

  head = first_head(header.format, sections) catch _ { return none }
  if head.ticks == 0 { return none }
  if tick >= first_tick + head.ticks {
    end = min(head.size + blocks_size(header.format, head.body_size), sections.size)
    return frame_in_sections(header, sections[end..], first_tick + head.ticks, tick)
  }

  opening = opening_of(header, first_tick, head.ticks, sections[..head.size])
  body = checked_body(header.format, opening, head.body_size, sections[head.size..])
  frame_in_body(header.controller, head.ticks, body, tick - first_tick)
}

// The last `left` bytes of a body, up to the first block that's cut or whose checksum doesn't
// match.
pub spec fn checked_body(format: Format, so_far: u64, left: Int, blocks: [u8]) -> List<u8> {
  decreases blocks.size

  if left <= 0 { return [] }
  block = first_block(format, so_far, left, blocks) else return []
  checksum = checksum_after(format, so_far, block)
  block
    + checked_body(format, checksum, left - block.size, blocks[format.checksum_size + block.size..])
}

// The body's bytes in the first block, if that's whole and its checksum matches.
pub spec fn first_block(format: Format, so_far: u64, left: Int, blocks: [u8]) -> List<u8>? {
  (start, end) = if format is :lsp1 { (4, 4 + left) } else { (8, 8 + min(left, 4000)) }
  if not (start <= end <= blocks.size) { return none }
  block = blocks[start..end]
  if little_endian(blocks[..start]) == checksum_after(format, so_far, block) { block } else { none }
}

// The bytes are a whole end mark for a show of this many ticks, with nothing after it.
pub spec fn is_end_mark(header: Header, bytes: [u8], ticks: Size) -> Bool {
  head = first_head(header.format, bytes) catch _ { return false }
  opening = opening_of(header, ticks, 0, bytes[..head.size])
  head.ticks == 0
    and head.body_size == 0
    and bytes.size == head.size + blocks_size(header.format, 0)
    and first_block(header.format, opening, 0, bytes[head.size..]) is not none
}

pub spec fn frame_in_body(controller: Controller, ticks: Int, body: [u8], tick: Int) -> List<u8>? {
  state = state_after(Setting { controller, ticks }, body, tick + 1) catch _ { return none }
  state.frame
}
