// Packing with --prop.
import server/scenarios { CommandResult, read_file_bytes, run_command }
import ../main { check_every_start, pack_show, play_piped, refusal, short_show, with_tool }
import ../plain_reader
import ../plain_writer
import ../samples { Level, ShortPeriod, SketchedTick, Small }
import ../saved_shows

test "small shows with props play as they were, even with no effects allowed" with scenarios {
  mirrored = [
    "77,0,0,0,0,0,0,0,0,0,0,0,0,0,0,0,0,0,0\n",
    "77,2,5,7,50,25,0,0,63,12,0,63,12,50,25,0,2,5,7\n",
    "77,0,127,25,5,10,15,100,50,0,100,50,0,5,10,15,0,127,25\n",
    "77,200,100,0,0,255,51,10,20,30,10,20,30,0,255,51,200,100,0\n",
    "77,7,15,22,150,75,0,0,191,38,0,191,38,150,75,0,7,15,22\n",
    "77,0,0,0,0,0,0,0,0,0,0,0,0,0,0,0,0,0,0\n",
    "77,100,50,0,0,127,25,5,10,15,5,10,15,0,127,25,100,50,0\n",
  ]

  dimmed = """
    255,0,9,128,3,60,90,254,5,0
    170,0,6,85,2,40,60,169,5,1
    85,0,3,42,1,20,30,84,5,2
    0,0,0,0,0,0,0,0,5,3
    255,0,9,128,3,60,90,254,5,4

    """

  with_tool(() => {
    pack_show(mirrored.join(""), bulbs: 19, "--as csv --prop 10-18:3 --prop 1-9 --cue 2")
    expect run_command("play packed - --as csv") == CommandResult { stdout: mirrored.join("") }
    expect run_command("play packed - --as csv --from 4")
      == CommandResult { stdout: mirrored[4..].join("") }

    pack_show(dimmed, bulbs: 10, "--as csv --prop 0-7:4 --prop 9-9:1 --max-effects 0")
    expect run_command("play packed - --as csv") == CommandResult { stdout: dimmed }
  })
}

test "a show with props plays from any tick within any limit, even if they're named wrongly" (
  seed: u8,
  speed: Small,
  period: ShortPeriod,
  sparkles: List<(u8, u8, Level)>,
  max_effects: Small,
  cue: SketchedTick,
  is_misnamed: Bool,
) with scenarios {
  clip = samples.dimmed(seed, speed, period, sparkles)
  named: List<Text> = if is_misnamed { ["0-19:4", "22-38:1"] } else { ["19-36", "1-18"] }
  with_tool(() => check_every_start(clip, max_effects, [cue], 400, named))
}

test "a dimmed candy cane beside a wide band plays from any tick" with scenarios {
  clip = samples.drawn(66, 8, (tick, bulb) => {
    if bulb >= 24 {
      return if tick <= bulb - 24 < tick + 34 { 255 } else { 0 }
    }

    is_lit = bulb % 3 == 0 or "rwwrwrrr"[(bulb / 3 + tick) % 8] == 'w'
    if is_lit { 255 * (8 - tick) / 8 } else { 0 }
  })

  with_tool(() => check_every_start(clip, max_effects: 32, cues: [], cue_every: 400, named: [
    "0-23",
  ]))
}

test "only a show with props has the header that earlier players refuse" with scenarios {
  with_tool(() => {
    expect pack_show(short_show, bulbs: 3).file.starts_with("LSP2")
      and pack_show(short_show, bulbs: 3, "--prop 0-2").file.starts_with("LSP3")
  })
}

test "the effects for props are refused under an LSP1 or LSP2 header" with scenarios {
  sections = plain_reader.read_show(saved_shows.lsp3().file).sections
  file = plain_writer.file(each(:lsp1, :lsp2), 36, 32, sections)
  with_tool(() => { expect play_piped(file) == (1, List<u8>()) })
}

test "a bad prop is refused and quoted, before anything is written" with scenarios {
  (options, message) = each(
    ("--prop 5-7 --prop 0-5", "--prop 0-5 overlaps --prop 5-7"),
    ("--prop 0-2 --prop 0-2:3", "--prop 0-2 overlaps --prop 0-2:3"),
    ("--prop 0-5:4", "--prop 0-5:4 isn't a whole number of pixels"),
    ("--prop 4-9", "--prop 4-9 passes the last bulb"),
    ("--prop 5-3", "--prop 5-3 runs backward"),
    ("--prop -1-4", "--prop -1-4 isn't FIRST-LAST or FIRST-LAST:N, with an N of 1, 3 or 4"),
  )

  with_tool(() => {
    for output in ["show.lsp", "-"] {
      expect run_command(
        "pack - {output} --as csv --bulbs 9 {options}",
        input: "0,0,0,0,0,0,0,0,0\n",
      ) == refusal(2, message)
    }

    expect read_file_bytes("show.lsp") is none
  })
}

test "a wrong prop is refused before an empty export is" with scenarios {
  with_tool(() => {
    expect run_command("pack - - --bulbs 3 --prop 0-5", input: "")
      == refusal(2, "--prop 0-5 passes the last bulb")
  })
}
