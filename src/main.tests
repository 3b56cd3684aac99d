// These tests run the real main on a simulated machine.
import random
import server/scenarios { CommandResult, read_file_bytes, run_command, write_file }
import ./clip { Clip }
import ./plain_reader
import ./plain_writer { Version }
import ./samples { Level, Packed, Sketch, SketchedTick, Small }

// Five ticks of three bulbs.
pub const short_show = "abcbcdcdeeeezzz"

// Runs the scene on a machine that has the tool, and the short show in the file "show".
pub fn with_tool(scene: fn()) {
  scenarios.run(main, autostart: false, files: [("show", short_show)], scene)
}

pub fn refusal(exit_code: Int, message: Str) -> CommandResult {
  CommandResult { exit_code, stderr: "lightpack: {message}\n" }
}

// `shown` is what goes out before the damage is reached.
pub fn damage_refusal(shown: Str = "") -> CommandResult {
  CommandResult { ..refusal(1, "the packed show is damaged or incomplete"), stdout: shown }
}

// Packs an export from a pipe into the file "packed".
pub fn pack_show(values: [u8], bulbs: Size, options: Str = "") -> ignorable Packed {
  write_file("packed", "")  // So that an earlier show can't pass for this one.
  expect run_command("pack - packed --bulbs {bulbs} {options}", input: values) == CommandResult {}
  file = read_file_bytes("packed") else panic("nothing was saved")
  Packed { bulbs, values: copy values, file }
}

pub fn csv_lines(values: [u8], bulbs: Size) -> List<Text> {
  values.chunks(bulbs).map(frame => frame.map(value => "{value}").join(",") + "\n")
}

test "an export packs the same by name as from a pipe" with scenarios {
  options = each("", "--cue-every 2", "--cue 3", "--prop 0-2")
  with_tool(() => {
    expect run_command("pack show named --bulbs 3 {options}") == CommandResult {}
    expect read_file_bytes("named") == pack_show(short_show, bulbs: 3, options).file
  })
}

test "a packed show plays back as it was" with scenarios {
  with_tool(() => {
    packed = pack_show(short_show, bulbs: 3, "--cue-every {each(1, 2, 5, 400)}").file
    expect run_command("play packed -") == CommandResult { stdout: short_show }
    expect run_command("play - played", input: packed) == CommandResult {}
    expect read_file_bytes("played") == copy short_show.bytes
  })
}

test "a small show plays from its cue point, and its limit is 32 by default" with scenarios {
  fade_then_flash = "10,20,30\n15,25,35\n20,30,40\n0,255,0\n255,0,255\n"
  with_tool(() => {
    write_file("show.csv", fade_then_flash)
    expect run_command("pack show.csv show.lsp --bulbs 3 --as csv --cue 3") == CommandResult {}
    expect run_command("play show.lsp - --as csv") == CommandResult { stdout: fade_then_flash }
    expect run_command("play show.lsp - --as csv --from 3")
      == CommandResult { stdout: "0,255,0\n255,0,255\n" }
    expect run_command("info show.lsp").stdout.contains("with a limit of 32\n")
  })
}

test "playing from any tick matches playing from the beginning" with scenarios {
  with_tool(() => {
    options = each("", "--cue-every 2", "--cue 4 --cue 1 --cue 4 --cue 0")
    packed = pack_show(short_show, bulbs: 3, options).file
    for tick in 0..5 {
      rest = CommandResult { stdout: short_show[3 * tick..] }
      expect run_command("play packed - --from {tick}") == rest
      expect run_command("play - - --from {tick}", input: packed) == rest
    }
  })
}

// Packs the clip as a whole show, and plays the file from every tick, by name and from a pipe. With
// no props, it plays the file that the first release would have written too.
pub fn check_every_start(
  clip: Clip,
  limit: Size,
  cues: [Int],
  cue_every: Size,
  named: [Text] = [],
) {
  values = samples.raw(clip)
  lines = csv_lines(values, clip.bulbs)
  options = "--max-effects {limit} --cue-every {cue_every}"
    + cues.map(tick => " --cue {tick}").join("")
    + named.map(prop => " --prop {prop}").join("")

  packed = pack_show(values, clip.bulbs, options).file
  expect pack_show(lines.join(""), clip.bulbs, "{options} --as csv").file == packed

  found = plain_reader.read_show(packed)
  expect found.values == values and found.limit == limit and found.most_active <= limit
  expect found.cues == List
    .filled_by(clip.ticks, tick => tick)
    .filter(tick => tick % cue_every == 0 or cues.has(tick))

  versions: List<Version> = if named.is_empty() { [:lsp2, :lsp1] } else { [:lsp3] }
  files = versions.map(version => plain_writer.file(version, clip.bulbs, limit, found.sections))
  expect packed == files[0]
  for tick in 0..clip.ticks {
    expect run_command("play packed played --from {tick}") == CommandResult {}
    expect read_file_bytes("played") == copy values[tick * clip.bulbs..]
    for file in files {
      expect run_command("play - - --from {tick} --as csv", input: file)
        == CommandResult { stdout: lines[tick..].join("") }
    }
  }
}

type SketchedInterval = Int where 1 <= it <= 25

test "any drawn show plays from any tick, whatever its cue points and limit" (
  seed: u8,
  sketches: List<Sketch>,
  sparkles: List<(u8, u8, Level)>,
  limit: Small,
  cues: List<SketchedTick>,
  cue_every: SketchedInterval,
) with scenarios {
  clip = samples.sketched(seed, sketches, sparkles)
  with_tool(
    () => check_every_start(clip, limit, cues.first_items(3).map(tick => Int(tick)), cue_every)
  )
}

test "each kind of effect carries on across a cue point, even between its steps" with scenarios {
  // Five houses of 20 bulbs: a slow fade, a slow shift, noise, and its mirror and its repeat.
  clip = samples.drawn(100, 24, (tick, bulb) => {
    var rng = random.new(match bulb / 20 {
      0 => bulb
      1 => bulb + tick / 2
      2 => 100 * tick + bulb
      3 => 100 * tick + 119 - bulb
      else => 100 * tick + bulb - 40
    })

    rng.below(200) + (if bulb < 20 { 5 * (tick / 3) } else { 0 })
  })

  cue = each(10, 11, 12)
  with_tool(() => {
    check_every_start(clip, limit: 2, cues: [cue], cue_every: 400)
    check_every_start(clip, limit: 8, cues: [cue], cue_every: 400)

    // All four were found on both sides of the cue point, so they're what was played.
    effects = run_command("info packed --effects").stdout
    for kind in ["fade by 5 every 3 ticks", "shift by -1 every 2 ticks", "mirror", "repeat"] {
      starts = effects.lines().filter(line => line.contains(kind)).map(start_of_listed)
      expect starts.any(start => start < cue) and starts.any(start => start >= cue)
    }
  })
}

fn start_of_listed(effect: Str) -> Int {
  effect.trim_prefix("ticks ").cut('-').0.to_int() else panic("info lists an effect by its ticks")
}

// Plays a file from a pipe, and returns the exit code and the frames that went out.
pub fn play_piped(file: [u8], from: Size = 0) -> (Int, List<u8>) {
  played = run_command("play - - --from {from} --as csv", input: file)
  numbers = played.stdout.lines().flat_map(line => line.split(',').list())
  (played.exit_code, numbers.map(number => u8(number.to_int() else panic("it isn't CSV"))))
}

test "a show with several batches of clips plays back as it was" with scenarios {
  with_tool(() => {
    input = short_show.repeat(15)
    pack_show(input, bulbs: 3, "--cue-every 1")
    expect run_command("play packed -") == CommandResult { stdout: input }
  })
}

test "info lists the effects and the cue points" with scenarios {
  // Two dark ticks, and then two mirrored houses light up. One fade then does for both.
  var input = List.filled(2 * 24, u8(0))
  for tick in 0..6 {
    house = "lightpacking".bytes.map(value => value + u8(tick / 2))
    input.extend(house + house.reversed())
  }

  with_tool(() => {
    size = pack_show(input, bulbs: 24, "--cue 2 --max-effects 5").file.size
    totals = """
      bulbs: 24
      ticks: 8
      bytes: {size}, from 192
      effects: 2
      most active at once: 1, with a limit of 5
      cue points: 0 2

      """

    effects = """
      ticks 2-2: bulbs 12-23 mirror 11-0
      ticks 4-6: bulbs 0-23 fade by 1 every 2 ticks

      """

    expect run_command("info packed") == CommandResult { stdout: totals }
    expect run_command("info packed --effects") == CommandResult { stdout: effects + totals }
  })
}

// Returns a file for one bulb and no effects, with the right checksums for whatever it's given.
pub fn forged(version: Version, sections: [(Size, List<u8>)]) -> List<u8> {
  plain_writer.file(version, 1, 0, sections)
}

const songs_csv = "0,0,255,7\n10,255,0,7\n20,0,255,7\n30,255,0,8\n40,0,255,8\n50,255,0,9\n"
const songs_options = "--as csv --cue 2 --cue 4"

test "--to names the last tick to show, counted from the show's start" with scenarios {
  (options, shown) = each(
    ("--to 0", "0,0,255,7\n"),
    ("--from 2 --to 3", "20,0,255,7\n30,255,0,8\n"),
    ("--to 4 --from 1", "10,255,0,7\n20,0,255,7\n30,255,0,8\n40,0,255,8\n"),
    ("--from 3 --to 3", "30,255,0,8\n"),
    ("--to 5", songs_csv),
  )

  with_tool(() => {
    pack_show(songs_csv, bulbs: 4, songs_options)
    expect run_command("play packed - --as csv {options}") == CommandResult { stdout: shown }
  })
}

test "a --to that's malformed or before --from is refused, and nothing is written" with scenarios {
  (options, message) = each(
    ("--to -1", "--to must be at least 0, and not too large (see --help)"),
    ("--to 1.5", "--to has to be an integer (see --help)"),
    ("--to end", "--to has to be an integer (see --help)"),
    ("--from 4 --to 3", "--to 3 is before --from 4"),
    ("--from 9 --to 7", "--to 7 is before --from 9"),
  )

  with_tool(() => {
    pack_show(songs_csv, bulbs: 4, songs_options)
    for output in ["-", "show", "song.csv"] {
      expect run_command("play packed {output} --as csv {options}") == refusal(2, message)
    }

    expect read_file_bytes("show") == copy short_show.bytes and read_file_bytes("song.csv") is none
  })
}

test "a --to past the end is refused, and only a pipe gets the frames there were" with scenarios {
  with_tool(() => {
    pack_show(songs_csv, bulbs: 4, songs_options)
    no_tick = refusal(2, "there's no tick 6 in a show of 6 ticks")
    for options in ["--to 6", "--from 5 --to 6", "--from 6 --to 7"] {
      expect run_command("play packed song.csv --as csv {options}") == no_tick
      expect run_command("play packed show {options}") == no_tick
    }

    expect read_file_bytes("show") == copy short_show.bytes and read_file_bytes("song.csv") is none
    expect run_command("play packed - --as csv --to 6")
      == CommandResult { ..no_tick, stdout: songs_csv }

    write_file("packed", forged(:lsp2, [(0, [])]))
    expect run_command("play packed - --to 0")
      == refusal(2, "there's no tick 0 in a show of 0 ticks")
  })
}
