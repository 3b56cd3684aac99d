// The command line. README.md describes it.
import cli
import io
import system
import ./container { NotAShow }
import ./controller { Controller, EffectCount }
import ./export { BadExport, Form }
import ./effect { BulbCount }
import ./instructions { Damaged }
import ./playback
import ./props { BadProp }
import ./show_reader { ShowReader }
import ./show_writer { ShowWriter }
import ./summary { Summary }

// Files only change by the library's save, which is all or nothing for a named file.
claim never uses files except [files.read, io.save_or_print]

// No show is ever packed without a tick, so an empty one can't replace a good one.
claim before ShowWriter.finish(writer) { writer.pushed.size > 0 }

// Packs a light show for controllers with very little memory. A file may be - for a pipe.
type Command =
  | pack(show: cli.FileOrDash, packed: cli.FileOrDash, Pack)  // pack an exported show
  | play(packed: cli.FileOrDash, show: cli.FileOrDash, Play)  // write out a packed show's frames
  | info(packed: cli.FileOrDash, Info)  // check a packed show, and describe it

data Pack {
  bulbs: BulbCount,  // how many bulbs each tick has
  form: Form = :raw,  // how the show is written
  max_effects: EffectCount = 32,  // how many effects the controller can run at once
  cue: List<Size>,  // put a cue point at this tick
  cue_every: Interval = 400,  // put a cue point at every multiple of this many ticks
  prop: List<Text>,  // these bulbs are one prop, with N (1, 3 or 4) to a pixel, or else 3
}

data Play {
  form: Form = :raw,  // how to write the show
  from: Size?,        // start at this tick
  to: Size?,          // end with this tick, counted from the show's start
}

data Info {
  effects: Bool,  // list every effect too
}

type Interval = Int where it >= 1

Command is cli.Cli

Pack is cli.Cli {
  form as "--as", cue as "--cue TICK", prop as "--prop FIRST-LAST[:N]"
}

Play is cli.Cli { form as "--as", from as "--from TICK", to as "--to TICK" }

// The output would replace the input.
data SameFile {}

// The command line names a tick that the show doesn't have.
data NoSuchTick { tick: Size, ticks: Size }

// The last tick to show comes before the first.
data ToBeforeFrom { from: Size, to: Size }

// Fails if writing the output would change the input, even if the shell opened either of them.
fn open_input(input: Path?, output: Path?) -> io.Reader {
  claim if succeeds { result.position() == 0 and result.end == system.no_limit }

  from = if input is some(path) { io.stat(path) } else { stdin_file() }
  to = if output is some(path) { io.stat(path) } else { file_behind("/dev/stdout") }
  if from is some(source) and to is some(target) and source.is_same_file(target) {
    fail SameFile {}
  }

  io.reader_or_stdin(input)
}

// `stat_file` needs no /dev, but misses a file that's been partly read or is open for writing too.
fn stdin_file() -> io.Stat? {
  if Stdin.stat_file() is :ok(stat) { stat } else { file_behind("/dev/stdin") }
}

// Only a file counts, since one terminal or socket can safely be both streams.
fn file_behind(stream: Path) -> io.Stat? {
  stat = try io.stat(stream)
  if stat.kind is :file { stat } else { none }
}

fn pack(show: Path?, packed: Path?, options: Pack) {
  // Only a finished show is saved.
  claim if succeeds { ShowWriter.finish returned _ }

  named = props.parse_all(options.prop, options.bulbs)
  cues = Set.of(options.cue)
  io.save_or_print(packed, add => {
    controller = Controller {
      bulbs: options.bulbs,
      max_effects: options.max_effects,
      knows_props: not named.is_empty(),
    }

    var writer = ShowWriter.new(controller, props: named)
    export.each_frame(open_input(show, packed), options.form, options.bulbs, frame => {
      tick = writer.ticks
      writer.push(frame, is_cue: tick % options.cue_every == 0 or cues.has(tick))
      add(writer.take_output())
    })

    if writer.ticks == 0 { fail BadExport.empty }
    if options.cue.max() is some(last) and last >= writer.ticks {
      fail NoSuchTick { tick: last, ticks: writer.ticks }
    }

    add(writer.finish())
  })
}

fn play(packed: Path?, show: Path?, options: Play) {
  // A song that's empty, or that the show's end cuts short, never passes for a whole one.
  claim if succeeds and options.to is some(to) {
    1 <= export.write_frame.calls.size == to - (options.from else 0) + 1
  }

  from = options.from else 0
  if options.to is some(to) and to < from { fail ToBeforeFrom { from, to } }
  io.save_or_print(show, add => {
    ticks = playback.play(open_input(packed, show), from, options.to, options.form, add)
    if options.from is some(tick) and tick >= ticks { fail NoSuchTick { tick, ticks } }
    if options.to is some(tick) and tick >= ticks { fail NoSuchTick { tick, ticks } }
  })
}

fn info(packed: Path?, options: Info) {
  // As in playing, the input's own buffer can't grow.
  claim before io.Reader.fill(_, wanted) { wanted <= 28 }

  var reader = ShowReader.new(open_input(packed, none))
  var totals = Summary.new(reader.header.controller)
  io.with_stdout(add => {
    totals.add_show(edit reader, effect => if options.effects { add(summary.describe(effect)) })
    add(totals.report(reader.position()))
  })
}

fn run(command: Command) {
  // Nothing can fail once the output has been saved, so a refusal leaves the old file alone.
  claim if io.save_or_print returned _ { succeeds }

  match command {
    :pack(show, packed, options) => pack(show.path(), packed.path(), options)
    :play(packed, show, options) => play(packed.path(), show.path(), options)
    :info(packed, options) => info(packed.path(), options)
  }
}

const bad_input = 1
const bad_usage = 2
const file_failed = 3

fn main() -> u8 {
  command = cli.read<Command>("lightpack") catch e { return cli.report(e) }
  run(command) catch e {
    return match e {
      BadExport(problem) => report(bad_input, "{problem}")
      NotAShow(_) => report(bad_input, "that isn't a packed show")
      Damaged(_) => report(bad_input, "the packed show is damaged or incomplete")
      BadProp(problem) => report(bad_usage, "{problem}")
      SameFile(_) => report(bad_usage, "the output would replace the input")
      NoSuchTick(asked) =>
        report(bad_usage, "there's no tick {asked.tick} in a show of {asked.ticks} ticks")
      ToBeforeFrom(asked) => report(bad_usage, "--to {asked.to} is before --from {asked.from}")
      io.Error(reason) => report(file_failed, "{reason}")
    }
  }

  0
}

fn report(code: u8, message: LogLine) -> u8 { io.report(code, "lightpack: {message}") }
