// Playing a part of a show, with --from and --to.
import random
import server/scenarios { CommandResult, read_file_bytes, run_command, write_file }
import ../main { check_every_start, forged, pack_show, refusal, short_show, with_tool }
import ../samples { Level, Sketch, SketchedTick, Small }

test "playing from any tick matches playing from the beginning" with scenarios {
  with_tool(() => {
    options = each("", "--cue-every 2", "--cue 4 --cue 1 --cue 4 --cue 0")
    packed = pack_show(short_show, bulbs: 3, options).file
    for tick in 0..5 {
      rest = CommandResult { stdout: short_show[3 * tick..] }
      expect run_command("play packed - --from {tick}") == rest
      expect run_command("play - - --from {tick}", input: packed) == rest
    }
  })
}

type SketchedInterval = Int where 1 <= it <= 25

test "any drawn show plays from any tick, whatever its cue points and limit" (
  seed: u8,
  sketches: List<Sketch>,
  sparkles: List<(u8, u8, Level)>,
  max_effects: Small,
  cues: List<SketchedTick>,
  cue_every: SketchedInterval,
) with scenarios {
  clip = samples.sketched(seed, sketches, sparkles)
  with_tool(
    () => check_every_start(
      clip,
      max_effects,
      cues.first_items(3).map(tick => Int(tick)),
      cue_every,
    )
  )
}

test "each kind of effect carries on across a cue point, even between its steps" with scenarios {
  // Five houses of 20 bulbs: a slow fade, a slow shift, noise, and its mirror and its repeat.
  clip = samples.drawn(100, 24, (tick, bulb) => {
    var rng = random.new(match bulb / 20 {
      0 => bulb
      1 => bulb + tick / 2
      2 => 100 * tick + bulb
      3 => 100 * tick + 119 - bulb
      else => 100 * tick + bulb - 40
    })

    rng.below(200) + (if bulb < 20 { 5 * (tick / 3) } else { 0 })
  })

  cue = each(10, 11, 12)
  with_tool(() => {
    check_every_start(clip, max_effects: 2, cues: [cue], cue_every: 400)
    check_every_start(clip, max_effects: 8, cues: [cue], cue_every: 400)

    // All four were found on both sides of the cue point, so they're what was played.
    effects = run_command("info packed --effects").stdout
    for kind in ["fade by 5 every 3 ticks", "shift by -1 every 2 ticks", "mirror", "repeat"] {
      starts = effects.lines().filter(line => line.contains(kind)).map(start_of_listed)
      expect starts.any(start => start < cue) and starts.any(start => start >= cue)
    }
  })
}

fn start_of_listed(effect: Str) -> Int {
  effect.trim_prefix("ticks ").cut('-').0.to_int() else panic("info lists an effect by its ticks")
}

const songs_csv = "0,0,255,7\n10,255,0,7\n20,0,255,7\n30,255,0,8\n40,0,255,8\n50,255,0,9\n"
const songs_options = "--as csv --cue 2 --cue 4"

test "--to names the last tick to show, counted from the show's start" with scenarios {
  (options, shown) = each(
    ("--to 0", "0,0,255,7\n"),
    ("--from 2 --to 3", "20,0,255,7\n30,255,0,8\n"),
    ("--to 4 --from 1", "10,255,0,7\n20,0,255,7\n30,255,0,8\n40,0,255,8\n"),
    ("--from 3 --to 3", "30,255,0,8\n"),
    ("--to 5", songs_csv),
  )

  with_tool(() => {
    pack_show(songs_csv, bulbs: 4, songs_options)
    expect run_command("play packed - --as csv {options}") == CommandResult { stdout: shown }
  })
}

test "a --to that's malformed or before --from is refused, and nothing is written" with scenarios {
  (options, message) = each(
    ("--to -1", "--to must be at least 0, and not too large (see --help)"),
    ("--to 1.5", "--to has to be an integer (see --help)"),
    ("--to end", "--to has to be an integer (see --help)"),
    ("--from 4 --to 3", "--to 3 is before --from 4"),
    ("--from 9 --to 7", "--to 7 is before --from 9"),
  )

  with_tool(() => {
    pack_show(songs_csv, bulbs: 4, songs_options)
    for output in ["-", "show", "song.csv"] {
      expect run_command("play packed {output} --as csv {options}") == refusal(2, message)
    }

    expect read_file_bytes("show") == copy short_show.bytes and read_file_bytes("song.csv") is none
  })
}

test "a --to past the end is refused, and only a pipe gets the frames there were" with scenarios {
  with_tool(() => {
    pack_show(songs_csv, bulbs: 4, songs_options)
    no_tick = refusal(2, "there's no tick 6 in a show of 6 ticks")
    for options in ["--to 6", "--from 5 --to 6", "--from 6 --to 7"] {
      expect run_command("play packed song.csv --as csv {options}") == no_tick
      expect run_command("play packed show {options}") == no_tick
    }

    expect read_file_bytes("show") == copy short_show.bytes and read_file_bytes("song.csv") is none
    expect run_command("play packed - --as csv --to 6")
      == CommandResult { ..no_tick, stdout: songs_csv }

    write_file("packed", forged(:lsp2, [(0, [])]))
    expect run_command("play packed - --to 0")
      == refusal(2, "there's no tick 0 in a show of 0 ticks")
  })
}
