// Lays out a packed file, with the right checksums for whatever it's given. It goes by the
// description of the layout, and shares no code with the real reader or writer.
import crc
import leb128
import xxh

pub type Version = lsp1 | lsp2 | lsp3

// Returns the header, and then each section.
pub fn parts(
  version: Version,
  bulbs: Int,
  max_effects: Int,
  sections: [(Size, List<u8>)],
) -> List<List<u8>> {
  header = concat([version.name.upper_ascii(), u32(bulbs).le_bytes(), u16(max_effects).le_bytes()])
  var all = [copy header].list(), first_tick = 0, checksum = u64(0)
  for (ticks, body) in sections {
    context = concat([header, u64(first_tick).le_bytes()])
    var part = varint(ticks) + varint(body.size)
    if version is :lsp1 {
      part.put_le32(crc.crc32(0, concat([context, u64(ticks).le_bytes(), body])))
      part.extend(body)
    } else {
      part.put_le64(checksum)
      checksum = xxh.xxh64(context + part)
      for start in 0..max(body.size, 1) by 4000 {
        end = min(start + 4000, body.size)
        checksum = xxh.xxh64(body[start..end], checksum)
        part.put_le64(checksum)
        part.extend(body[start..end])
      }
    }

    all.push(part)
    first_tick += ticks
  }

  all
}

pub fn file(
  version: Version,
  bulbs: Int,
  max_effects: Int,
  sections: [(Size, List<u8>)],
) -> List<u8> {
  parts(version, bulbs, max_effects, sections).flat_map(part => part)
}

fn varint(number: Size) -> List<u8> {
  var bytes = List<u8>()
  leb128.put(edit bytes, u64(number))
  bytes
}
