// Plays a whole packed file, going by the description of its layout. Like the plain player, it
// shares no code with the real reader or writer, and expects a file that isn't damaged.
import cursor
import xxh
import ./plain_player

pub data Show {
  bulbs: Int,
  max_effects: Int,
  cues: List<Int> = [],
  values: List<u8> = [],
  most_active: Int = 0,
  sections: List<(Size, List<u8>)> = [],  // Each one's ticks and body, including the end mark's.
}

pub fn read_show(file: [u8]) -> Show {
  var input = cursor.new(file)
  magic = input.bytes(4).utf8_lossy()
  expect magic is "LSP1" | "LSP2" | "LSP3"
  bulbs = input.le32()
  var show = Show { bulbs, max_effects: input.le16() }, link = u64(0)
  loop {
    first_tick = show.values.size / bulbs
    context = concat([file[..10], u64(first_tick).le_bytes()])
    (ticks, body) = if magic == "LSP1" {
      read_lsp1(edit input, context)
    } else {
      read_lsp2(edit input, context, edit link)
    }

    playback = plain_player.play(bulbs, body)
    expect playback.frames.size == ticks
    show.sections.push((ticks, body))
    if ticks == 0 { break }
    show.cues.push(first_tick)
    show.most_active = max(show.most_active, playback.most_active)
    for frame in playback.frames { show.values.extend(frame.map(value => u8(value))) }
  }

  expect input.is_at_end()
  show
}

// Returns a section's ticks and body. `context` is the header and the section's first tick.
fn read_lsp1(edit input: cursor.Cursor, context: [u8]) -> (Size, List<u8>) {
  ticks = input.varint_size()
  size = input.varint_size()
  checksum = input.le32()
  body = input.bytes(size)
  expect checksum == crc32(concat([context, u64(ticks).le_bytes(), body]))
  (ticks, copy body)
}

fn read_lsp2(edit input: cursor.Cursor, context: [u8], edit link: u64) -> (Size, List<u8>) {
  section = input.rest
  ticks = input.varint_size()
  size = input.varint_size()
  expect input.le64() == link
  var seed = xxh.xxh64(concat([context, section[..section.size - input.remaining()]]))
  var body = List<u8>()
  loop {
    link = input.le64()
    block = input.bytes(min(size - body.size, 4000))
    expect link == xxh.xxh64(block, seed)
    seed = link
    body.extend(block)
    if body.size == size { return (ticks, body) }
  }
}

fn crc32(bytes: [u8]) -> u32 {
  var register = ~u32(0)
  for byte in bytes {
    register ^= u32(byte)
    for _ in 0..8 {
      register = if register & 1 == 1 { (register >> 1) ^ 0xedb8_8320 } else { register >> 1 }
    }
  }

  ~register
}

test "the checksums are the usual CRC-32 and XXH64" {
  expect crc32("123456789") == 0xcbf4_3926 and xxh.xxh64("abc") == 0x44bc_2cf5_ad77_0999
}
