// Lays out a packed file, with the right checksums for whatever it's given. It goes by the
// description of the layout, and shares no code with the real reader or writer.
import crc
import leb128

// Returns the header, and then each section, as the first release wrote them.
pub fn lsp1_parts(bulbs: Int, limit: Int, sections: [(Size, List<u8>)]) -> List<List<u8>> {
  header = concat(["LSP1", u32(bulbs).le_bytes(), u16(limit).le_bytes()])
  var parts = [copy header].list(), first_tick = 0
  for (ticks, body) in sections {
    covered = concat([header, u64(first_tick).le_bytes(), u64(ticks).le_bytes(), body])
    parts.push(concat([varint(ticks), varint(body.size), crc.crc32(0, covered).le_bytes(), body]))
    first_tick += ticks
  }

  parts
}

pub fn lsp1(bulbs: Int, limit: Int, sections: [(Size, List<u8>)]) -> List<u8> {
  lsp1_parts(bulbs, limit, sections).flat_map(part => part)
}

fn varint(number: Size) -> List<u8> {
  var bytes = List<u8>()
  leb128.put(edit bytes, u64(number))
  bytes
}
