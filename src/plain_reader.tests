// Plays a whole packed file, going by the description of its layout. Like the plain player, it
// shares no code with the real reader or writer, and expects a file that isn't damaged.
import cursor
import ./plain_player

pub data Show {
  bulbs: Int,
  limit: Int,
  cues: List<Int> = [],
  values: List<u8> = [],
  most_active: Int = 0,
  sections: List<(Size, List<u8>)> = [],  // Each one's ticks and body, including the end mark's.
}

pub fn read_show(file: [u8]) -> Show {
  var input = cursor.new(file)
  expect input.bytes(4) == "LSP1".bytes
  bulbs = input.le32()
  var show = Show { bulbs, limit: input.le16() }
  loop {
    first_tick = show.values.size / bulbs
    ticks = input.varint_size()
    size = input.varint_size()
    checksum = input.le32()
    body = input.bytes(size)
    covered = concat([file[..10], u64(first_tick).le_bytes(), u64(ticks).le_bytes(), body])
    expect checksum == crc32(covered)

    playback = plain_player.play(bulbs, body)
    expect playback.frames.size == ticks
    show.sections.push((ticks, copy body))
    if ticks == 0 { break }
    show.cues.push(first_tick)
    show.most_active = max(show.most_active, playback.most_active)
    for frame in playback.frames { show.values.extend(frame.map(value => u8(value))) }
  }

  expect input.is_at_end()
  show
}

fn crc32(bytes: [u8]) -> u32 {
  var register = ~u32(0)
  for byte in bytes {
    register ^= u32(byte)
    for _ in 0..8 {
      register = if register & 1 == 1 { (register >> 1) ^ 0xedb8_8320 } else { register >> 1 }
    }
  }

  ~register
}

test "the checksum is the usual CRC-32" { expect crc32("123456789") == 0xcbf4_3926 }
