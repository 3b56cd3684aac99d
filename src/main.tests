// These tests run the real main on a simulated machine.
import random
import server/scenarios {
  CommandResult, check_all_or_nothing, read_file_bytes, run_command, write_file,
}
import ./clip { Clip }
import ./plain_reader
import ./plain_writer { Version }
import ./samples { Level, Packed, ShortPeriod, Sketch, SketchedTick, Small, noise }
import ./saved_shows

// Five ticks of three bulbs.
pub const short_show = "abcbcdcdeeeezzz"

// Runs the scene on a machine that has the tool, and the short show in the file "show".
pub fn with_tool(scene: fn()) {
  scenarios.run(main, autostart: false, files: [("show", short_show)], scene)
}

pub fn refusal(exit_code: Int, message: Str) -> CommandResult {
  CommandResult { exit_code, stderr: "lightpack: {message}\n" }
}

// `shown` is what goes out before the damage is reached.
pub fn damage_refusal(shown: Str = "") -> CommandResult {
  CommandResult { ..refusal(1, "the packed show is damaged or incomplete"), stdout: shown }
}

// Packs an export from a pipe into the file "packed".
pub fn pack_show(values: [u8], bulbs: Size, options: Str = "") -> ignorable Packed {
  write_file("packed", "")  // So that an earlier show can't pass for this one.
  expect run_command("pack - packed --bulbs {bulbs} {options}", input: values) == CommandResult {}
  file = read_file_bytes("packed") else panic("nothing was saved")
  Packed { bulbs, values: copy values, file }
}

pub fn csv_lines(values: [u8], bulbs: Size) -> List<Text> {
  values.chunks(bulbs).map(frame => frame.map(value => "{value}").join(",") + "\n")
}

test "an export packs the same by name as from a pipe" with scenarios {
  options = each("", "--cue-every 2", "--cue 3", "--prop 0-2")
  with_tool(() => {
    expect run_command("pack show named --bulbs 3 {options}") == CommandResult {}
    expect read_file_bytes("named") == pack_show(short_show, bulbs: 3, options).file
  })
}

test "a packed show plays back as it was" with scenarios {
  with_tool(() => {
    packed = pack_show(short_show, bulbs: 3, "--cue-every {each(1, 2, 5, 400)}").file
    expect run_command("play packed -") == CommandResult { stdout: short_show }
    expect run_command("play - played", input: packed) == CommandResult {}
    expect read_file_bytes("played") == copy short_show.bytes
  })
}

test "a small show plays from its cue point, and its limit is 32 by default" with scenarios {
  fade_then_flash = "10,20,30\n15,25,35\n20,30,40\n0,255,0\n255,0,255\n"
  with_tool(() => {
    write_file("show.csv", fade_then_flash)
    expect run_command("pack show.csv show.lsp --bulbs 3 --as csv --cue 3") == CommandResult {}
    expect run_command("play show.lsp - --as csv") == CommandResult { stdout: fade_then_flash }
    expect run_command("play show.lsp - --as csv --from 3")
      == CommandResult { stdout: "0,255,0\n255,0,255\n" }
    expect run_command("info show.lsp").stdout.contains("with a limit of 32\n")
  })
}

test "a cue point past the end is refused, wherever it comes among the others" with scenarios {
  with_tool(() => {
    command = "pack - show.lsp --bulbs 2 --as csv"
    expect run_command("{command} --cue 9 --cue 1", input: "1,2\n3,4\n5,6\n")
      == refusal(2, "there's no tick 9 in a show of 3 ticks")

    cues = [each(0, 2, 3, 9), each(0, 2, 3, 9), each(0, 2, 3, 9)]
    options = cues.map(tick => " --cue {tick}").join("")
    packed = run_command(command + options, input: "1,2\n3,4\n5,6\n")
    expect packed.exit_code == if cues.any(tick => tick >= 3) { 2 } else { 0 }
  })
}

test "playing from any tick matches playing from the beginning" with scenarios {
  with_tool(() => {
    options = each("", "--cue-every 2", "--cue 4 --cue 1 --cue 4 --cue 0")
    packed = pack_show(short_show, bulbs: 3, options).file
    for tick in 0..5 {
      rest = CommandResult { stdout: short_show[3 * tick..] }
      expect run_command("play packed - --from {tick}") == rest
      expect run_command("play - - --from {tick}", input: packed) == rest
    }
  })
}

// Packs the clip as a whole show, and plays the file from every tick, by name and from a pipe. With
// no props, it plays the file that the first release would have written too.
pub fn check_every_start(
  clip: Clip,
  limit: Size,
  cues: [Int],
  cue_every: Size,
  named: [Text] = [],
) {
  values = samples.raw(clip)
  lines = csv_lines(values, clip.bulbs)
  options = "--max-effects {limit} --cue-every {cue_every}"
    + cues.map(tick => " --cue {tick}").join("")
    + named.map(prop => " --prop {prop}").join("")

  packed = pack_show(values, clip.bulbs, options).file
  expect pack_show(lines.join(""), clip.bulbs, "{options} --as csv").file == packed

  found = plain_reader.read_show(packed)
  expect found.values == values and found.limit == limit and found.most_active <= limit
  expect found.cues == List
    .filled_by(clip.ticks, tick => tick)
    .filter(tick => tick % cue_every == 0 or cues.has(tick))

  versions: List<Version> = if named.is_empty() { [:lsp2, :lsp1] } else { [:lsp3] }
  files = versions.map(version => plain_writer.file(version, clip.bulbs, limit, found.sections))
  expect packed == files[0]
  for tick in 0..clip.ticks {
    expect run_command("play packed played --from {tick}") == CommandResult {}
    expect read_file_bytes("played") == copy values[tick * clip.bulbs..]
    for file in files {
      expect run_command("play - - --from {tick} --as csv", input: file)
        == CommandResult { stdout: lines[tick..].join("") }
    }
  }
}

type SketchedInterval = Int where 1 <= it <= 25

test "any drawn show plays from any tick, whatever its cue points and limit" (
  seed: u8,
  sketches: List<Sketch>,
  sparkles: List<(u8, u8, Level)>,
  limit: Small,
  cues: List<SketchedTick>,
  cue_every: SketchedInterval,
) with scenarios {
  clip = samples.sketched(seed, sketches, sparkles)
  with_tool(
    () => check_every_start(clip, limit, cues.first_items(3).map(tick => Int(tick)), cue_every)
  )
}

test "each kind of effect carries on across a cue point, even between its steps" with scenarios {
  // Five houses of 20 bulbs: a slow fade, a slow shift, noise, and its mirror and its repeat.
  clip = samples.drawn(100, 24, (tick, bulb) => {
    var rng = random.new(match bulb / 20 {
      0 => bulb
      1 => bulb + tick / 2
      2 => 100 * tick + bulb
      3 => 100 * tick + 119 - bulb
      else => 100 * tick + bulb - 40
    })

    rng.below(200) + (if bulb < 20 { 5 * (tick / 3) } else { 0 })
  })

  cue = each(10, 11, 12)
  with_tool(() => {
    check_every_start(clip, limit: 2, cues: [cue], cue_every: 400)
    check_every_start(clip, limit: 8, cues: [cue], cue_every: 400)

    // All four were found on both sides of the cue point, so they're what was played.
    effects = run_command("info packed --effects").stdout
    for kind in ["fade by 5 every 3 ticks", "shift by -1 every 2 ticks", "mirror", "repeat"] {
      starts = effects.lines().filter(line => line.contains(kind)).map(start_of_listed)
      expect starts.any(start => start < cue) and starts.any(start => start >= cue)
    }
  })
}

fn start_of_listed(effect: Str) -> Int {
  effect.trim_prefix("ticks ").cut('-').0.to_int() else panic("info lists an effect by its ticks")
}

// Plays a file from a pipe, and returns the exit code and the frames that went out.
pub fn play_piped(file: [u8], from: Size = 0) -> (Int, List<u8>) {
  played = run_command("play - - --from {from} --as csv", input: file)
  numbers = played.stdout.lines().flat_map(line => line.split(',').list())
  (played.exit_code, numbers.map(number => u8(number.to_int() else panic("it isn't CSV"))))
}

test "a show with several batches of clips plays back as it was" with scenarios {
  with_tool(() => {
    input = short_show.repeat(15)
    pack_show(input, bulbs: 3, "--cue-every 1")
    expect run_command("play packed -") == CommandResult { stdout: input }
  })
}

test "info lists the effects and the cue points" with scenarios {
  // Two dark ticks, and then two mirrored houses light up. One fade then does for both.
  var input = List.filled(2 * 24, u8(0))
  for tick in 0..6 {
    house = "lightpacking".bytes.map(value => value + u8(tick / 2))
    input.extend(house + house.reversed())
  }

  with_tool(() => {
    size = pack_show(input, bulbs: 24, "--cue 2 --max-effects 5").file.size
    totals = """
      bulbs: 24
      ticks: 8
      bytes: {size}, from 192
      effects: 2
      most active at once: 1, with a limit of 5
      cue points: 0 2

      """

    effects = """
      ticks 2-2: bulbs 12-23 mirror 11-0
      ticks 4-6: bulbs 0-23 fade by 1 every 2 ticks

      """

    expect run_command("info packed") == CommandResult { stdout: totals }
    expect run_command("info packed --effects") == CommandResult { stdout: effects + totals }
  })
}

// Returns a file for one bulb and no effects, with the right checksums for whatever it's given.
pub fn forged(version: Version, sections: [(Size, List<u8>)]) -> List<u8> {
  plain_writer.file(version, 1, 0, sections)
}

test "each refusal has its message and exit code, and leaves the files alone" with scenarios {
  with_tool(() => {
    packed = pack_show(short_show, bulbs: 3).file
    write_file("cut", packed[..10])
    expect run_command("pack show packed --bulbs 4")
      == refusal(1, "the show ends 3 bytes into tick 3. Is --bulbs right?")
    expect run_command("play show packed") == refusal(1, "that isn't a packed show")
    expect run_command("play cut show") == damage_refusal()
    expect run_command("pack show ./show --bulbs 3")
      == refusal(2, "the output would replace the input")
    expect run_command("play packed packed") == refusal(2, "the output would replace the input")
    no_tick = refusal(2, "there's no tick 5 in a show of 5 ticks")
    expect run_command("pack show packed --bulbs 3 --cue 5") == no_tick
    expect run_command("play packed show --from 5") == no_tick
    expect run_command("pack show packed --bulbs 0").exit_code == 2
    expect run_command("play x -") == refusal(3, "\"x\": no such file or folder")
    expect read_file_bytes("packed") == packed and read_file_bytes("show") == copy short_show.bytes
  })
}

test "a refusal leaves the files alone, even after much output has been written" with scenarios {
  // Noise doesn't shrink, so two batches of it are more than an output buffer holds.
  values = noise(70 * 2000)
  with_tool(() => {
    options = "--cue-every 1 --max-effects 0"
    packed = pack_show(values, bulbs: 2000, options).file
    expect run_command("pack - packed --bulbs 2000 {options}", input: values[1..])
      == refusal(1, "the show ends 1999 bytes into tick 69. Is --bulbs right?")
    expect run_command("play - show", input: packed[..packed.size - 1]) == damage_refusal()
    expect read_file_bytes("packed") == packed and read_file_bytes("show") == copy short_show.bytes
  })
}

test "whatever fails, the packed file is the old one or the new one" with scenarios {
  with_tool(() => {
    pack_show(short_show, bulbs: 3)
    check_all_or_nothing("pack show packed --bulbs 5")
  })
}

test "whatever fails, the played file is the old one or the new one" with scenarios {
  with_tool(() => {
    pack_show(short_show, bulbs: 3, "--cue 2")
    check_all_or_nothing("play packed show --from 3")
  })
}

test "a bad prop is refused and quoted, before anything is written" with scenarios {
  (options, message) = each(
    ("--prop 5-7 --prop 0-5", "--prop 0-5 overlaps --prop 5-7"),
    ("--prop 0-2 --prop 0-2:3", "--prop 0-2 overlaps --prop 0-2:3"),
    ("--prop 0-5:4", "--prop 0-5:4 isn't a whole number of pixels"),
    ("--prop 4-9", "--prop 4-9 passes the last bulb"),
    ("--prop 5-3", "--prop 5-3 runs backward"),
    ("--prop -1-4", "--prop -1-4 isn't FIRST-LAST or FIRST-LAST:N, with an N of 1, 3 or 4"),
  )

  with_tool(() => {
    for output in ["show.lsp", "-"] {
      expect run_command(
        "pack - {output} --as csv --bulbs 9 {options}",
        input: "0,0,0,0,0,0,0,0,0\n",
      ) == refusal(2, message)
    }

    expect read_file_bytes("show.lsp") is none
  })
}

test "only a show with props has the header that earlier players refuse" with scenarios {
  with_tool(() => {
    expect pack_show(short_show, bulbs: 3).file.starts_with("LSP2")
      and pack_show(short_show, bulbs: 3, "--prop 0-2").file.starts_with("LSP3")
  })
}

test "small shows with props play as they were, even with no effects allowed" with scenarios {
  mirrored = [
    "77,0,0,0,0,0,0,0,0,0,0,0,0,0,0,0,0,0,0\n",
    "77,2,5,7,50,25,0,0,63,12,0,63,12,50,25,0,2,5,7\n",
    "77,0,127,25,5,10,15,100,50,0,100,50,0,5,10,15,0,127,25\n",
    "77,200,100,0,0,255,51,10,20,30,10,20,30,0,255,51,200,100,0\n",
    "77,7,15,22,150,75,0,0,191,38,0,191,38,150,75,0,7,15,22\n",
    "77,0,0,0,0,0,0,0,0,0,0,0,0,0,0,0,0,0,0\n",
    "77,100,50,0,0,127,25,5,10,15,5,10,15,0,127,25,100,50,0\n",
  ]

  dimmed = """
    255,0,9,128,3,60,90,254,5,0
    170,0,6,85,2,40,60,169,5,1
    85,0,3,42,1,20,30,84,5,2
    0,0,0,0,0,0,0,0,5,3
    255,0,9,128,3,60,90,254,5,4

    """

  with_tool(() => {
    pack_show(mirrored.join(""), bulbs: 19, "--as csv --prop 10-18:3 --prop 1-9 --cue 2")
    expect run_command("play packed - --as csv") == CommandResult { stdout: mirrored.join("") }
    expect run_command("play packed - --as csv --from 4")
      == CommandResult { stdout: mirrored[4..].join("") }

    pack_show(dimmed, bulbs: 10, "--as csv --prop 0-7:4 --prop 9-9:1 --max-effects 0")
    expect run_command("play packed - --as csv") == CommandResult { stdout: dimmed }
  })
}

test "a show with props plays from any tick within any limit, even if they're named wrongly" (
  seed: u8,
  speed: Small,
  period: ShortPeriod,
  sparkles: List<(u8, u8, Level)>,
  limit: Small,
  cue: SketchedTick,
  is_misnamed: Bool,
) with scenarios {
  clip = samples.dimmed(seed, speed, period, sparkles)
  named: List<Text> = if is_misnamed { ["0-19:4", "22-38:1"] } else { ["19-36", "1-18"] }
  with_tool(() => check_every_start(clip, limit, [cue], 400, named))
}

test "the effects for props are refused under an LSP1 or LSP2 header" with scenarios {
  sections = plain_reader.read_show(saved_shows.lsp3().file).sections
  file = plain_writer.file(each(:lsp1, :lsp2), 36, 32, sections)
  with_tool(() => { expect play_piped(file) == (1, List<u8>()) })
}

const songs_csv = "0,0,255,7\n10,255,0,7\n20,0,255,7\n30,255,0,8\n40,0,255,8\n50,255,0,9\n"
const songs_options = "--as csv --cue 2 --cue 4"

test "--to names the last tick to show, counted from the show's start" with scenarios {
  (options, shown) = each(
    ("--to 0", "0,0,255,7\n"),
    ("--from 2 --to 3", "20,0,255,7\n30,255,0,8\n"),
    ("--to 4 --from 1", "10,255,0,7\n20,0,255,7\n30,255,0,8\n40,0,255,8\n"),
    ("--from 3 --to 3", "30,255,0,8\n"),
    ("--to 5", songs_csv),
  )

  with_tool(() => {
    pack_show(songs_csv, bulbs: 4, songs_options)
    expect run_command("play packed - --as csv {options}") == CommandResult { stdout: shown }
  })
}

test "a --to that's malformed or before --from is refused, and nothing is written" with scenarios {
  (options, message) = each(
    ("--to -1", "--to must be at least 0, and not too large (see --help)"),
    ("--to 1.5", "--to has to be an integer (see --help)"),
    ("--to end", "--to has to be an integer (see --help)"),
    ("--from 4 --to 3", "--to 3 is before --from 4"),
    ("--from 9 --to 7", "--to 7 is before --from 9"),
  )

  with_tool(() => {
    pack_show(songs_csv, bulbs: 4, songs_options)
    for output in ["-", "show", "song.csv"] {
      expect run_command("play packed {output} --as csv {options}") == refusal(2, message)
    }

    expect read_file_bytes("show") == copy short_show.bytes and read_file_bytes("song.csv") is none
  })
}

test "a --to past the end is refused, and only a pipe gets the frames there were" with scenarios {
  with_tool(() => {
    pack_show(songs_csv, bulbs: 4, songs_options)
    no_tick = refusal(2, "there's no tick 6 in a show of 6 ticks")
    for options in ["--to 6", "--from 5 --to 6", "--from 6 --to 7"] {
      expect run_command("play packed song.csv --as csv {options}") == no_tick
      expect run_command("play packed show {options}") == no_tick
    }

    expect read_file_bytes("show") == copy short_show.bytes and read_file_bytes("song.csv") is none
    expect run_command("play packed - --as csv --to 6")
      == CommandResult { ..no_tick, stdout: songs_csv }

    write_file("packed", forged(:lsp2, [(0, [])]))
    expect run_command("play packed - --to 0")
      == refusal(2, "there's no tick 0 in a show of 0 ticks")
  })
}

test "an empty export is refused, whatever the options, and nothing is written" with scenarios {
  options = "--bulbs 3 --as {each("raw", "csv")}" + each("", " --cue 0") + each("", " --prop 0-2")
  with_tool(() => {
    packed = pack_show(short_show, bulbs: 3).file
    write_file("empty", "")
    for input in ["-", "empty"] {
      for output in ["-", "packed", "new.lsp"] {
        expect run_command("pack {input} {output} {options}", input: "")
          == refusal(1, "the export is empty")
      }
    }

    expect read_file_bytes("packed") == packed and read_file_bytes("new.lsp") is none
  })
}

test "a wrong prop is refused before an empty export is" with scenarios {
  with_tool(() => {
    expect run_command("pack - - --bulbs 3 --prop 0-5", input: "")
      == refusal(2, "--prop 0-5 passes the last bulb")
  })
}

test "a dimmed candy cane beside a wide band plays from any tick" with scenarios {
  clip = samples.drawn(66, 8, (tick, bulb) => {
    if bulb >= 24 {
      return if tick <= bulb - 24 < tick + 34 { 255 } else { 0 }
    }

    is_lit = bulb % 3 == 0 or "rwwrwrrr"[(bulb / 3 + tick) % 8] == 'w'
    if is_lit { 255 * (8 - tick) / 8 } else { 0 }
  })

  with_tool(() => check_every_start(clip, limit: 32, cues: [], cue_every: 400, named: ["0-23"]))
}
