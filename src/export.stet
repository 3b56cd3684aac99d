// A show as it's exported, with a brightness for every bulb at every tick.
import io
import ./effect { BulbCount }

pub type Form =
  | raw  // A byte for each bulb, one tick after another.
  | csv  // A line for each tick, of numbers from 0 to 255 with commas between them.

pub type BadExport =
  | empty
  | partial_frame(tick: Size, bytes: Size)
  | wrong_count(line: Size, values: Size)
  | bad_brightness(line: Size, column: Size)

BadExport is Shown {
  fn text(self) -> LogLine {
    match self {
      :empty => "the export is empty"
      :partial_frame(tick, bytes) =>
        "the show ends {bytes} bytes into tick {tick}. Is --bulbs right?"
      :wrong_count(line, values) => "line {line} has {values} values. Is --bulbs right?"
      :bad_brightness(line, column) => "line {line}, column {column} isn't a number from 0 to 255"
    }
  }
}

pub fn each_frame<E>(take input: io.Reader, form: Form, bulbs: BulbCount, visit: fn([u8]) fails E) {
  var ticks = 0
  match form {
    :raw => {
      while input.fill(bulbs) >= bulbs {
        visit(input.buffered()[..bulbs])
        input.skip(bulbs)
        ticks += 1
      }

      left_over = input.buffered().size
      if left_over > 0 { fail BadExport.partial_frame(ticks, left_over) }
    }
    :csv => input.each_line(line => {
      ticks += 1
      visit(parse_line(line, ticks, bulbs))
    })
  }
}

fn parse_line(line: [u8], number: Size, bulbs: BulbCount) -> List<u8> {
  claim if succeeds { result.size == bulbs }

  var frame = List<u8>()
  for field in line.split(',') {
    frame.push(parse_brightness(field) else fail BadExport.bad_brightness(number, frame.size + 1))
  }

  if frame.size != bulbs { fail BadExport.wrong_count(number, frame.size) }
  frame
}

fn parse_brightness(field: [u8]) -> u8? { u8.of(try field.trim().parse_digits(10)) }

pub fn write_frame<E>(frame: [u8], form: Form, add: fn([u8]) fails E) {
  match form {
    :raw => add(frame)
    :csv => {
      var line = List<u8>()
      for bulb, value in frame {
        line.extend_number(value, 10)
        line.push(if bulb + 1 < frame.size { ',' } else { '\n' })
      }

      add(line)
    }
  }
}
