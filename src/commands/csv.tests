// Exports and played shows that are written as CSV.
import server/scenarios { CommandResult, read_file_bytes, run_command, write_file }
import ../main { pack_show, refusal, with_tool }

test "a show can be read and written as CSV" with scenarios {
  with_tool(() => {
    pack_csv = "pack - packed --bulbs 3 --as csv"
    expect run_command(pack_csv, input: "0,128,255\r\n 1, 2 ,003") == CommandResult {}
    expect run_command("play packed - --as csv") == CommandResult { stdout: "0,128,255\n1,2,3\n" }
    expect run_command("play packed played").exit_code == 0
    expect read_file_bytes("played") == [0, 128, 255, 1, 2, 3]

    expect run_command(pack_csv, input: "1,2,3\n1,2\n")
      == refusal(1, "line 2 has 2 values. Is --bulbs right?")
    expect run_command(pack_csv, input: "1,{each("256", "-1", "1.5", "")},3\n")
      == refusal(1, "line 1, column 2 isn't a number from 0 to 255")
  })
}

test "a CSV's last line needn't end" with scenarios {
  with_tool(() => {
    pack_show("1,2\n3,25", bulbs: 2, "--as csv --cue-every 1 --max-effects 65535")
    expect run_command("play packed - --as csv") == CommandResult { stdout: "1,2\n3,25\n" }
  })
}

test "a brightness over 255 is refused, whatever its last digits" with scenarios {
  with_tool(() => {
    value = each("1255", "65543", "4294967303", "18446744073709551623")
    expect run_command("pack - show.lsp --bulbs 2 --as csv", input: "7,{value}\n")
      == refusal(1, "line 1, column 2 isn't a number from 0 to 255")
  })
}

test "a CSV with a byte-order mark packs, and still plays after commands that fail" with scenarios {
  with_tool(() => {
    write_file(
      "show.csv",
      "\u{feff}72, 105 ,033\r\n72,105,33\r\n72,105,33\r\n72,111,33\r\n0,0,0\r\n",
    )
    options = "--bulbs 3 --as csv --cue 3 --cue-every 2 --max-effects 0"
    expect run_command("pack show.csv show.lsp {options}") == CommandResult {}

    totals = """
      bulbs: 3
      ticks: 5
      bytes: 119, from 15
      effects: 0
      most active at once: 0, with a limit of 0
      cue points: 0 2 3 4

      """

    expect run_command("info show.lsp") == CommandResult { stdout: totals }
    expect run_command("play show.lsp ./show.lsp")
      == refusal(2, "the output would replace the input")
    expect run_command("pack - show.lsp --bulbs 3", input: "abcdefgh")
      == refusal(1, "the show ends 2 bytes into tick 2. Is --bulbs right?")
    expect run_command("pack missing.raw show.lsp --bulbs 3")
      == refusal(3, "\"missing.raw\": no such file or folder")
    expect run_command("play show.csv show.lsp") == refusal(1, "that isn't a packed show")
    expect run_command("play show.lsp - --from 1 --to 3") == CommandResult { stdout: "Hi!Hi!Ho!" }
  })
}
