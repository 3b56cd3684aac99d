// Helpers for the tests in src/commands, which run the real main on a simulated machine.
import server/scenarios { CommandResult, read_file_bytes, run_command, write_file }
import ./clip { Clip }
import ./plain_reader
import ./plain_writer { Version }
import ./samples { Packed }

// Five ticks of three bulbs.
pub const short_show = "abcbcdcdeeeezzz"

// Runs the scene on a machine that has the tool, and the short show in the file "show".
pub fn with_tool(scene: fn()) {
  scenarios.run(main, autostart: false, files: [("show", short_show)], scene)
}

pub fn refusal(exit_code: Int, message: Str) -> CommandResult {
  CommandResult { exit_code, stderr: "lightpack: {message}\n" }
}

// `shown` is what goes out before the damage is reached.
pub fn damage_refusal(shown: Str = "") -> CommandResult {
  CommandResult { ..refusal(1, "the packed show is damaged or incomplete"), stdout: shown }
}

// Packs an export from a pipe into the file "packed".
pub fn pack_show(values: [u8], bulbs: Size, options: Str = "") -> ignorable Packed {
  write_file("packed", "")  // So that an earlier show can't pass for this one.
  expect run_command("pack - packed --bulbs {bulbs} {options}", input: values) == CommandResult {}
  file = read_file_bytes("packed") else panic("nothing was saved")
  Packed { bulbs, values: copy values, file }
}

pub fn csv_lines(values: [u8], bulbs: Size) -> List<Text> {
  values.chunks(bulbs).map(frame => frame.map(value => "{value}").join(",") + "\n")
}

// Packs the clip as a whole show, and plays the file from every tick, by name and from a pipe. With
// no props, it plays the file that the first release would have written too.
pub fn check_every_start(
  clip: Clip,
  max_effects: Size,
  cues: [Int],
  cue_every: Size,
  named: [Text] = [],
) {
  values = samples.raw(clip)
  lines = csv_lines(values, clip.bulbs)
  options = "--max-effects {max_effects} --cue-every {cue_every}"
    + cues.map(tick => " --cue {tick}").join("")
    + named.map(prop => " --prop {prop}").join("")

  packed = pack_show(values, clip.bulbs, options).file
  expect pack_show(lines.join(""), clip.bulbs, "{options} --as csv").file == packed

  found = plain_reader.read_show(packed)
  expect found.values == values
    and found.max_effects == max_effects
    and found.most_active <= max_effects
  expect found.cues == List
    .filled_by(clip.ticks, tick => tick)
    .filter(tick => tick % cue_every == 0 or cues.has(tick))

  versions: List<Version> = if named.is_empty() { [:lsp2, :lsp1] } else { [:lsp3] }
  files =
    versions.map(version => plain_writer.file(version, clip.bulbs, max_effects, found.sections))
  expect packed == files[0]
  for tick in 0..clip.ticks {
    expect run_command("play packed played --from {tick}") == CommandResult {}
    expect read_file_bytes("played") == copy values[tick * clip.bulbs..]
    for file in files {
      expect run_command("play - - --from {tick} --as csv", input: file)
        == CommandResult { stdout: lines[tick..].join("") }
    }
  }
}

// Plays a file from a pipe, and returns the exit code and the frames that went out.
pub fn play_piped(file: [u8], from: Size = 0) -> (Int, List<u8>) {
  played = run_command("play - - --from {from} --as csv", input: file)
  numbers = played.stdout.lines().flat_map(line => line.split(',').list())
  (played.exit_code, numbers.map(number => u8(number.to_int() else panic("it isn't CSV"))))
}

// Returns a file for one bulb and no effects, with the right checksums for whatever it's given.
pub fn forged(version: Version, sections: [(Size, List<u8>)]) -> List<u8> {
  plain_writer.file(version, 1, 0, sections)
}
