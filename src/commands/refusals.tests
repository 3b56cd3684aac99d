// What the commands refuse, and that a command which fails leaves the files alone.
import server/scenarios { check_all_or_nothing, read_file_bytes, run_command, write_file }
import ../main { damage_refusal, pack_show, refusal, short_show, with_tool }
import ../samples { noise }

test "each refusal has its message and exit code, and leaves the files alone" with scenarios {
  with_tool(() => {
    packed = pack_show(short_show, bulbs: 3).file
    write_file("cut", packed[..10])
    expect run_command("pack show packed --bulbs 4")
      == refusal(1, "the show ends 3 bytes into tick 3. Is --bulbs right?")
    expect run_command("play show packed") == refusal(1, "that isn't a packed show")
    expect run_command("play cut show") == damage_refusal()
    expect run_command("pack show ./show --bulbs 3")
      == refusal(2, "the output would replace the input")
    expect run_command("play packed packed") == refusal(2, "the output would replace the input")
    no_tick = refusal(2, "there's no tick 5 in a show of 5 ticks")
    expect run_command("pack show packed --bulbs 3 --cue 5") == no_tick
    expect run_command("play packed show --from 5") == no_tick
    expect run_command("pack show packed --bulbs 0").exit_code == 2
    expect run_command("play x -") == refusal(3, "\"x\": no such file or folder")
    expect read_file_bytes("packed") == packed and read_file_bytes("show") == copy short_show.bytes
  })
}

test "a refusal leaves the files alone, even after much output has been written" with scenarios {
  // Noise doesn't shrink, so two batches of it are more than an output buffer holds.
  values = noise(70 * 2000)
  with_tool(() => {
    options = "--cue-every 1 --max-effects 0"
    packed = pack_show(values, bulbs: 2000, options).file
    expect run_command("pack - packed --bulbs 2000 {options}", input: values[1..])
      == refusal(1, "the show ends 1999 bytes into tick 69. Is --bulbs right?")
    expect run_command("play - show", input: packed[..packed.size - 1]) == damage_refusal()
    expect read_file_bytes("packed") == packed and read_file_bytes("show") == copy short_show.bytes
  })
}

test "whatever fails, the packed file is the old one or the new one" with scenarios {
  with_tool(() => {
    pack_show(short_show, bulbs: 3)
    check_all_or_nothing("pack show packed --bulbs 5")
  })
}

test "whatever fails, the played file is the old one or the new one" with scenarios {
  with_tool(() => {
    pack_show(short_show, bulbs: 3, "--cue 2")
    check_all_or_nothing("play packed show --from 3")
  })
}

test "a cue point past the end is refused, wherever it comes among the others" with scenarios {
  with_tool(() => {
    command = "pack - show.lsp --bulbs 2 --as csv"
    expect run_command("{command} --cue 9 --cue 1", input: "1,2\n3,4\n5,6\n")
      == refusal(2, "there's no tick 9 in a show of 3 ticks")

    cues = [each(0, 2, 3, 9), each(0, 2, 3, 9), each(0, 2, 3, 9)]
    options = cues.map(tick => " --cue {tick}").join("")
    packed = run_command(command + options, input: "1,2\n3,4\n5,6\n")
    expect packed.exit_code == if cues.any(tick => tick >= 3) { 2 } else { 0 }
  })
}

test "an empty export is refused, whatever the options, and nothing is written" with scenarios {
  options = "--bulbs 3 --as {each("raw", "csv")}" + each("", " --cue 0") + each("", " --prop 0-2")
  with_tool(() => {
    packed = pack_show(short_show, bulbs: 3).file
    write_file("empty", "")
    for input in ["-", "empty"] {
      for output in ["-", "packed", "new.lsp"] {
        expect run_command("pack {input} {output} {options}", input: "")
          == refusal(1, "the export is empty")
      }
    }

    expect read_file_bytes("packed") == packed and read_file_bytes("new.lsp") is none
  })
}
