// Files that earlier releases packed.
import server/scenarios { CommandResult, read_file_bytes, run_command, write_file }
import ../main { csv_lines, damage_refusal, forged, pack_show, play_piped, with_tool }
import ../plain_reader
import ../plain_writer { Version }
import ../samples { Packed, noise }
import ../saved_shows

test "a saved LSP1 or LSP2 show still plays" with scenarios {
  with_tool(() => {
    saved = each(saved_shows.lsp1(), saved_shows.lsp2())
    frames = saved.values.utf8_lossy()
    write_file("saved", saved.file)
    expect run_command("play saved -") == CommandResult { stdout: frames }
    for tick in [5, 6, 10, 139] {
      expect run_command("play saved - --from {tick}")
        == CommandResult { stdout: frames[24 * tick..] }
    }

    expect run_command("info saved --effects").stdout == """
      ticks 0-0: bulbs 12-23 mirror 11-0
      ticks 2-4: bulbs 0-23 fade by 1 every 2 ticks
      ticks 6-6: bulbs 12-23 repeat 0-11
      ticks 7-9: bulbs 0-22 shift by -1
      bulbs: 24
      ticks: 140
      bytes: {saved.file.size}, from 3360
      effects: 4
      most active at once: 1, with a limit of 300
      cue points: 0 6 10

      """
  })
}

test "a saved LSP3 show still plays" with scenarios {
  Packed { values, file: packed, .. } = saved_shows.lsp3()
  with_tool(() => {
    expect plain_reader.read_show(packed).values == values
    expect play_piped(packed) == (0, copy values)
    expect run_command("info - --effects", input: packed).stdout == """
      ticks 0-5: bulbs 0-17 dim
      ticks 0-5: bulbs 18-35 mirror 17-0 in pixels of 3
      ticks 0-4: bulbs 0-2 shift by -15
      ticks 0-4: bulbs 3-17 shift by 3
      ticks 6-11: bulbs 0-17 dim
      ticks 6-11: bulbs 18-35 mirror 17-0 in pixels of 3
      ticks 6-10: bulbs 0-2 shift by -15
      ticks 6-10: bulbs 3-17 shift by 3
      bulbs: 36
      ticks: 12
      bytes: 200, from 432
      effects: 8
      most active at once: 4, with a limit of 32
      cue points: 0 6

      """
  })
}

test "a small LSP1 file plays and is described, unless it's been cut" with scenarios {
  packed = concat([
    ['L', 'S', 'P', '1', 3, 0, 0, 0, 9, 0],
    [3, 10, 22, 75, 121, 40, 18, 0, 20, 0, 19, 10, 0, 1, 1, 8],
    [1, 6, 105, 13, 3, 1, 17, 0, 11, 12, 13, 0],
    [0, 0, 21, 116, 69, 22],
  ])

  with_tool(() => {
    write_file("old.lsp", packed)
    expect run_command("play old.lsp - --as csv")
      == CommandResult { stdout: "20,20,20\n25,25,25\n30,30,30\n11,12,13\n" }
    expect run_command("play - - --as csv --from 2", input: packed)
      == CommandResult { stdout: "30,30,30\n11,12,13\n" }

    described = """
      ticks 1-2: bulbs 0-2 fade by 5
      bulbs: 3
      ticks: 4
      bytes: 44, from 12
      effects: 1
      most active at once: 1, with a limit of 9
      cue points: 0 3

      """

    expect run_command("info old.lsp --effects") == CommandResult { stdout: described }

    write_file("old.lsp", packed[..packed.size - 6])
    expect run_command("play old.lsp out.raw") == damage_refusal()
    expect read_file_bytes("out.raw") is none
  })
}

test "a show with no ticks that an earlier release packed still plays" with scenarios {
  packed = concat(["LSP2", [49, 0, 0, 0, 54, 0], [0; 10], [16], "^/iB0sX"])
  with_tool(() => {
    for file in [packed] + Version.all.map(version => forged(version, [(0, [])])) {
      expect run_command("play - -", input: file) == CommandResult {}
      expect run_command("info -", input: file).stdout.contains("ticks: 0\n")
    }
  })
}

test "a saved show of each format plays from any tick to any other" with scenarios {
  Packed { bulbs, values, file } = each(saved_shows.lsp1(), saved_shows.lsp2(), saved_shows.lsp3())

  // All their effects and cue points are in the first 12 ticks.
  from = each(0..12)
  lines = csv_lines(values, bulbs)
  with_tool(() => {
    write_file("saved", file)
    for to in from..lines.size {
      options = "--from {from} --to {to}"
      expect run_command("play saved song {options}") == CommandResult {}
      expect read_file_bytes("song") == copy values[from * bulbs..(to + 1) * bulbs]
      expect run_command("play - - --as csv {options}", input: file)
        == CommandResult { stdout: lines[from..to + 1].join("") }
    }
  })
}

test "the plain writer lays out the saved LSP1 and LSP2 files byte for byte" {
  sections = plain_reader.read_show(saved_shows.lsp1().file).sections
  expect plain_writer.file(:lsp1, 24, 300, sections) == saved_shows.lsp1().file
  expect plain_writer.file(:lsp2, 24, 300, sections) == saved_shows.lsp2().file
}

test "a plain reader finds the same show in the saved LSP1 file and in a new one" with scenarios {
  with_tool(() => {
    saved = saved_shows.lsp1()
    fresh = pack_show(saved.values, saved.bulbs, "--cue 6 --cue 10 --max-effects 300")
    for file in [saved.file[..], fresh.file[..]] {
      found = plain_reader.read_show(file)
      expect found.bulbs == 24 and found.max_effects == 300 and found.cues == [0, 6, 10]
      expect found.values == saved.values
    }
  })
}

test "a file grows by at most 1%, and 16 bytes for each cue point and for the show" with scenarios {
  (bulbs, ticks, cue_every) = (each(1, 90, 4000), each(1, 45), each(1, 400))
  with_tool(() => {
    packed = pack_show(noise(bulbs * ticks), bulbs, "--cue-every {cue_every} --max-effects 0").file
    found = plain_reader.read_show(packed)
    old_size = plain_writer.file(:lsp1, bulbs, 0, found.sections).size
    expect packed.size <= old_size + old_size / 100 + 16 * found.cues.size + 16
  })
}
