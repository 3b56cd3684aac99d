// Packed files that have been cut, changed or rearranged.
import server/scenarios { CommandResult, read_file_bytes, run_command }
import ../main { damage_refusal, forged, pack_show, play_piped, short_show, with_tool }
import ../plain_reader
import ../plain_writer { Version }
import ../samples { Packed }
import ../saved_shows

pub fn with_bit_changed(take file: List<u8>, at: Size, bit: Size = 0) -> List<u8> {
  file[at] ^= u8(1) << bit
  file
}

// Returns the file with a byte added, and for each byte from `from` on, with a bit of it changed
// and cut before it. Each byte has the next bit changed, so eight first bits try them all.
fn damaged_copies(file: List<u8>, from: Size = 0, first_bit: Size = 0) -> List<List<u8>> {
  var copies = [file + [u8(0)]].list()
  for at in from..file.size {
    copies.push(with_bit_changed(file, at, (first_bit + at) % 8))
    copies.push(copy file[..at])
  }

  copies
}

test "a file that's cut, extended or changed never lights a wrong bulb" with scenarios {
  with_tool(() => {
    sections =
      plain_reader.read_show(pack_show(short_show, bulbs: 3, "--cue-every 3").file).sections
    packed = plain_writer.file(each(Version.all), 3, 32, sections)
    for bytes in damaged_copies(packed) {
      played = run_command("play - -", input: bytes)
      expect played.exit_code == 1 and short_show.starts_with(played.stdout)

      // Damage that's skipped over may go unnoticed, as long as the right frames are shown.
      from_cue = run_command("play - - --from 3", input: bytes)
      expect from_cue == CommandResult { stdout: "eeezzz" }
        or (from_cue.exit_code == 1 and "eeezzz".starts_with(from_cue.stdout))
    }
  })
}

test "a change to any one bit of a show with effects is refused" with scenarios {
  with_tool(() => {
    sections = plain_reader.read_show(saved_shows.lsp1().file).sections
    packed = plain_writer.file(each(Version.all), 24, 300, sections)
    for bit in 0..8 * packed.size {
      changed = with_bit_changed(packed, bit / 8, bit % 8)
      played = run_command("play - -", input: changed)
      expect played.exit_code == 1 and saved_shows.lsp1().values.starts_with(played.stdout)
      expect run_command("info -", input: changed).exit_code == 1
    }
  })
}

test "a show with props is refused if it's cut, extended or has any bit changed" with scenarios {
  Packed { values, file: packed, .. } = saved_shows.lsp3()
  first_bit = each(0..8)
  with_tool(() => {
    for file in damaged_copies(packed, first_bit: first_bit) {
      (exit_code, shown) = play_piped(file)
      expect exit_code == 1 and values.starts_with(shown)
    }
  })
}

test "a file that's cut, extended, changed or spliced after --to is still refused" with scenarios {
  version = each(Version.all)
  with_tool(() => {
    sections = plain_reader.read_show(pack_show(short_show, bulbs: 3, "--cue 3").file).sections
    parts = plain_writer.parts(version, 3, 32, sections)
    (packed, cue) = (parts.flat_map(part => part), parts[0].size + parts[1].size)
    var files = damaged_copies(packed, from: cue)
    if version is not :lsp1 {
      other = plain_reader.read_show(pack_show(short_show.upper_ascii(), bulbs: 3, "--cue 3").file)
      rest = plain_writer.parts(version, 3, 32, other.sections)[2..].flat_map(part => part)
      files.push(concat([packed[..cue], rest]))
    }

    for file in files {
      expect run_command("play - - --to 1", input: file) == damage_refusal(shown: "abcbcd")
      expect run_command("play - show --to 1", input: file) == damage_refusal()
    }

    expect read_file_bytes("show") == copy short_show.bytes
  })
}

test "playing from a cue point needs nothing of the ticks before it" with scenarios {
  with_tool(() => {
    var packed = pack_show(short_show, bulbs: 3, "--cue 3").file
    packed[packed.find_bytes("abc") else panic("the first frame is sent as values")] = 0
    expect run_command("play - - --from 2", input: packed).exit_code == 1
    expect run_command("play - - --from 3", input: packed) == CommandResult { stdout: "eeezzz" }
  })
}

test "sections that were swapped, repeated or dropped are refused" with scenarios {
  with_tool(() => {
    // The sections have a tick each, so only their places tell them apart.
    frames = "abcdefghi"
    found = plain_reader.read_show(pack_show(frames, bulbs: 3, "--cue-every 1").file)
    parts = plain_writer.parts(each(Version.all), 3, 32, found.sections)
    (header, sections) = (parts[0], parts[1..])
    expect sections.size == 4

    // Every row of up to four of them, with the end mark after it.
    for length in 0..=4 {
      for choice in 0..3.pow(length) {
        order = List.filled_by(length, at => choice / 3.pow(at) % 3) + [3]
        bytes = header + order.flat_map(id => sections[id])
        for from in 0..=min(length, 2) {
          // It plays up to the first section that's out of place.
          played = run_command("play - - --from {from}", input: bytes)
          var tick = from
          while tick < 3 and order[tick] == tick { tick += 1 }
          shown = frames[3 * from..3 * tick]
          expect played
            == if tick == 3 and length == 3 {
              CommandResult { stdout: shown }
            } else {
              damage_refusal(shown)
            }
        }
      }
    }
  })
}

test "right checksums don't excuse wrong contents" with scenarios {
  version = each(Version.all)
  with_tool(() => {
    lit: List<u8> = [1, 0, 'a', 0]
    expect run_command("play - -", input: forged(version, [(1, lit), (0, [])]))
      == CommandResult { stdout: "a" }

    files = [
      forged(version, [(1, lit), (0, [0])]),                          // The end mark has a body.
      forged(version, [(1, lit), (0, []), (0, [])]),                  // There are two of them.
      forged(version, [(2, lit), (0, [])]),                           // A tick is missing.
      forged(version, [(1, lit + lit), (0, [])]),                     // One is left over.
      forged(version, [(1, lit), (1, [3, 2, 0, 0, 1, 0]), (0, [])]),  // A fade is over the limit.
    ]

    for file in files {
      expect run_command("play - -", input: file) == damage_refusal(shown: "a")
      expect run_command("info -", input: file) == damage_refusal()
    }
  })
}
