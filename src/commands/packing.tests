// Packing a whole show, playing it back and describing it.
import server/scenarios { CommandResult, read_file_bytes, run_command, write_file }
import ../main { pack_show, short_show, with_tool }

test "a packed show plays back as it was" with scenarios {
  with_tool(() => {
    packed = pack_show(short_show, bulbs: 3, "--cue-every {each(1, 2, 5, 400)}").file
    expect run_command("play packed -") == CommandResult { stdout: short_show }
    expect run_command("play - played", input: packed) == CommandResult {}
    expect read_file_bytes("played") == copy short_show.bytes
  })
}

test "an export packs the same by name as from a pipe" with scenarios {
  options = each("", "--cue-every 2", "--cue 3", "--prop 0-2")
  with_tool(() => {
    expect run_command("pack show named --bulbs 3 {options}") == CommandResult {}
    expect read_file_bytes("named") == pack_show(short_show, bulbs: 3, options).file
  })
}

test "a show with several batches of clips plays back as it was" with scenarios {
  with_tool(() => {
    input = short_show.repeat(15)
    pack_show(input, bulbs: 3, "--cue-every 1")
    expect run_command("play packed -") == CommandResult { stdout: input }
  })
}

test "a small show plays from its cue point, and its limit is 32 by default" with scenarios {
  fade_then_flash = "10,20,30\n15,25,35\n20,30,40\n0,255,0\n255,0,255\n"
  with_tool(() => {
    write_file("show.csv", fade_then_flash)
    expect run_command("pack show.csv show.lsp --bulbs 3 --as csv --cue 3") == CommandResult {}
    expect run_command("play show.lsp - --as csv") == CommandResult { stdout: fade_then_flash }
    expect run_command("play show.lsp - --as csv --from 3")
      == CommandResult { stdout: "0,255,0\n255,0,255\n" }
    expect run_command("info show.lsp").stdout.contains("with a limit of 32\n")
  })
}

test "info lists the effects and the cue points" with scenarios {
  // Two dark ticks, and then two mirrored houses light up. One fade then does for both.
  var input = List.filled(2 * 24, u8(0))
  for tick in 0..6 {
    house = "lightpacking".bytes.map(value => value + u8(tick / 2))
    input.extend(house + house.reversed())
  }

  with_tool(() => {
    size = pack_show(input, bulbs: 24, "--cue 2 --max-effects 5").file.size
    totals = """
      bulbs: 24
      ticks: 8
      bytes: {size}, from 192
      effects: 2
      most active at once: 1, with a limit of 5
      cue points: 0 2

      """

    effects = """
      ticks 2-2: bulbs 12-23 mirror 11-0
      ticks 4-6: bulbs 0-23 fade by 1 every 2 ticks

      """

    expect run_command("info packed") == CommandResult { stdout: totals }
    expect run_command("info packed --effects") == CommandResult { stdout: effects + totals }
  })
}
