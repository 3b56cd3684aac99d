// The instructions that say what changes at each tick, and how they're written as bytes.
//
// Every number is a LEB128 varint. An instruction begins with `count * 8 + opcode`:
//
//   opcode    count                       then
//   0 end     the quiet ticks after this  nothing
//   1 values  bulbs - 1                   gap, and a byte for each bulb
//   2 fill    bulbs - 1                   gap, and one byte for all of them
//   3 fade    bulbs - 1                   step (zigzag), first bulb, ticks - 1, period (a byte)
//   4 shift   bulbs - 1                   by (zigzag), first bulb, ticks - 1, period (a byte)
//   5 repeat  bulbs - 1                   distance, first bulb, ticks - 1, period (a byte)
//   6 mirror  bulbs - 1                   axis, first bulb, ticks - 1, period (a byte)
//
// Only a show with props has the others. Each begins with `count * 64 + (opcode - 7) * 8 + 7`:
//
//   7 pixel mirror   bulbs - 1   axis * 8 + (pixel size - 3) * 4 + phase, and the rest as a fade's
//   8 dim            bulbs - 1   numerator * 256 + denominator, and the rest as a fade's
//   9 level          a position  numerator (a byte), denominator (a byte)
//  10 picture        bulbs - 1   first bulb, and a byte for each bulb
//  11 picture shift  bulbs - 1   by (zigzag), and the rest as a fade's
//
// A dim's picture starts as what its bulbs last showed. A picture instruction changes it, by
// writing in the last frame. A level is for the dim at that position among the active effects,
// which are counted from 0 along the string without the picture shifts, and lasts until the next
// one. A picture shift moves a picture, once the tick of each step has been shown. It counts as an
// active effect.
//
// A tick has the effects that start in it, then its patches (values and fills) from left to right,
// and then an end. A patch's gap is the number of bulbs between it and the tick's previous patch,
// or the start of the string. A quiet tick has no instructions at all, not even an end.
//
// Two effects that are active together can only share a bulb if just one of them is a picture
// shift. A patch overrides an effect for one tick.
must not panic

part proofs/instructions

import cursor { Cursor }
import leb128
import ./effect { Axis, Bulb, BulbCount, Effect, Grid, Offset, Period, Rule, Step, max_bulbs }
import ./fraction { Fraction }

// The bytes aren't a show that the packer could have written.
pub data Damaged {}

pub type Instruction =
  | end(quiet_ticks: Size)
  | values(gap: Size, bulbs: Size)  // The values follow it, and may be too many to hold at once.
  | fill(gap: Size, bulbs: Size, value: u8)
  | start(Effect)
  | level(position: Size, level: Fraction)
  | picture(first: Size, bulbs: Size)  // Its values follow it too.

type Opcode =
  | end
  | values
  | fill
  | fade
  | shift
  | repeat
  | mirror
  | pixel_mirror
  | dim
  | level
  | picture
  | picture_shift

const opcodes_per_count = 8
const first_prop_opcode = 7

// The most bytes that an instruction can take, not counting a patch's values.
pub const max_size = 4 * leb128.max_size + 1

pub fn put_end(edit out: List<u8>, quiet_ticks: Size) { put_opcode(edit out, :end, quiet_ticks) }

pub fn put_values(edit out: List<u8>, gap: Size, values: [u8]) {
  require values.size > 0

  put_opcode(edit out, :values, values.size - 1)
  leb128.put(edit out, u64(gap))
  out.extend(values)
}

pub fn put_fill(edit out: List<u8>, gap: Size, bulbs: BulbCount, value: u8) {
  put_opcode(edit out, :fill, bulbs - 1)
  leb128.put(edit out, u64(gap))
  out.push(value)
}

pub fn put_level(edit out: List<u8>, position: Size, level: Fraction) {
  put_opcode(edit out, :level, position)
  out.extend([level.numerator, level.denominator])
}

pub fn put_picture(edit out: List<u8>, first: Size, values: [u8]) {
  require values.size > 0

  put_opcode(edit out, :picture, values.size - 1)
  leb128.put(edit out, u64(first))
  out.extend(values)
}

pub fn put_start(edit out: List<u8>, effect: Effect) {
  require effect.first < effect.end, effect.start < effect.stop

  count = effect.end - effect.first - 1
  match effect.rule {
    :fade(step) => {
      put_opcode(edit out, :fade, count)
      leb128.put_zigzag(edit out, step)
    }
    :shift(by) => {
      put_opcode(edit out, :shift, count)
      leb128.put_zigzag(edit out, by)
    }
    :repeat(distance) => {
      put_opcode(edit out, :repeat, count)
      leb128.put(edit out, u64(distance))
    }
    :mirror(axis) => {
      put_opcode(edit out, :mirror, count)
      leb128.put(edit out, u64(axis))
    }
    :pixel_mirror(axis, grid) => {
      put_opcode(edit out, :pixel_mirror, count)
      leb128.put(edit out, u64(axis * 8 + (grid.pixel_size - 3) * 4 + grid.phase))
    }
    :dim(level) => {
      put_opcode(edit out, :dim, count)
      leb128.put(edit out, u64(level.numerator) * 256 + level.denominator)
    }
    :picture_shift(by) => {
      put_opcode(edit out, :picture_shift, count)
      leb128.put_zigzag(edit out, by)
    }
  }

  leb128.put(edit out, u64(effect.first))
  leb128.put(edit out, u64(effect.stop - effect.start - 1))
  out.push(u8(effect.period))
}

pub fn start_size(effect: Effect) -> Size {
  require effect.first < effect.end, effect.start < effect.stop

  var out = List<u8>()
  put_start(edit out, effect)
  out.size
}

fn put_opcode(edit out: List<u8>, opcode: Opcode, count: Size) {
  word = if Int(opcode) < first_prop_opcode {
    count * opcodes_per_count + Int(opcode)
  } else {
    (count * opcodes_per_count + Int(opcode) - first_prop_opcode) * opcodes_per_count
      + first_prop_opcode
  }

  leb128.put(edit out, u64(word))
}

// Any bytes, however many.
pub spec data Rest { bytes: List<u8> }

// What an instruction says. A fill is just a patch whose values are all the same.
pub spec type Order =
  | end(quiet_ticks: Int)
  | patch(gap: Int, values: List<u8>)
  | start(Effect)
  | level(position: Int, level: Fraction)
  | picture(first: Int, values: List<u8>)

// What the first instruction says, and the bytes after it and its values.
pub spec fn first_order(bytes: [u8], tick: Int) -> (Order, List<u8>) fails Damaged {
  claim if succeeds { result.1.size < bytes.size }

  (instruction, rest) = first_instruction(bytes, tick)
  match instruction {
    :end(quiet_ticks) => (:end(quiet_ticks), rest)
    :values(gap, bulbs) => {
      if rest.size < bulbs { fail Damaged {} }
      (:patch(gap, rest[..bulbs]), rest[bulbs..])
    }
    :fill(gap, bulbs, value) => (:patch(gap, repeated_byte(value, bulbs)), rest)
    :start(effect) => (:start(effect), rest)
    :level(position, level) => (:level(position, level), rest)
    :picture(first, bulbs) => {
      if rest.size < bulbs { fail Damaged {} }
      (:picture(first, rest[..bulbs]), rest[bulbs..])
    }
  }
}

// The table at the top of this file: the first instruction, and the bytes after it.
pub spec fn first_instruction(bytes: [u8], tick: Int) -> (Instruction, List<u8>) fails Damaged {
  opaque

  claim if succeeds { result.1.size < bytes.size }

  (word, fields) = first_size(bytes)
  (count, opcode) = if word % 8 < 7 {
    (word / 8, word % 8)
  } else {
    (word / 8 / 8, 7 + word / 8 % 8)
  }

  if opcode == 0 { return (:end(count), fields) }
  if opcode == 9 {
    if fields.size < 2 or fields[1] == 0 or fields[0] > fields[1] { fail Damaged {} }
    return (:level(count, Fraction { numerator: fields[0], denominator: fields[1] }), fields[2..])
  }

  if opcode == 10 {
    (first, rest) = first_size(fields)
    return (:picture(first, count + 1), rest)
  }

  if opcode >= 3 {
    (rule, placement) = first_rule(opcode, fields)
    (effect, rest) = first_effect(rule, count + 1, tick, placement)
    return (:start(effect), rest)
  }

  (gap, rest) = first_size(fields)
  if opcode == 1 { return (:values(gap, count + 1), rest) }
  if rest.size == 0 { fail Damaged {} }
  (:fill(gap, count + 1, rest[0]), rest[1..])
}

spec fn first_rule(opcode: Int, bytes: [u8]) -> (Rule, List<u8>) fails Damaged {
  claim if succeeds { result.1.size < bytes.size }

  (number, rest) = first_number(bytes)
  signed = leb128.from_zigzag(number)
  if opcode == 3 and -255 <= signed <= 255 { return (:fade(signed), rest) }
  if opcode == 4 and -max_bulbs <= signed <= max_bulbs { return (:shift(signed), rest) }
  if opcode == 11 and -max_bulbs <= signed <= max_bulbs { return (:picture_shift(signed), rest) }
  if opcode == 5 and 1 <= number <= max_bulbs { return (:repeat(Int(number)), rest) }
  if opcode == 6 and number <= 2 * max_bulbs { return (:mirror(Int(number)), rest) }
  if opcode == 7 and number / 8 <= 2 * max_bulbs {
    grid = Grid { pixel_size: u8(3 + number / 4 % 2), phase: u8(number % 4) }
    return (:pixel_mirror(Int(number) / 8, grid), rest)
  }

  if opcode == 8 and number % 256 > 0 and number / 256 <= number % 256 {
    return (:dim(Fraction { numerator: u8(number / 256), denominator: u8(number % 256) }), rest)
  }

  fail Damaged {}
}

spec fn first_effect(rule: Rule, bulbs: Int, start: Int, bytes: [u8]) -> (Effect, List<u8>)
    fails Damaged {
  claim if succeeds { result.1.size < bytes.size }

  (first, after_first) = first_size(bytes)
  (later_ticks, rest) = first_size(after_first)
  (end, stop) = (first + bulbs, start + later_ticks + 1)
  if not (first < end <= max_bulbs and 0 <= start and stop <= Size.largest()) { fail Damaged {} }
  if rest.size == 0 or rest[0] == 0 { fail Damaged {} }
  (Effect { rule, first, end, start, stop, period: rest[0] }, rest[1..])
}

pub spec fn first_size(bytes: [u8]) -> (Int, List<u8>) fails Damaged {
  (number, rest) = first_number(bytes)
  if number > Size.largest() { fail Damaged {} }
  (Int(number), rest)
}

spec fn first_number(bytes: [u8]) -> (u64, List<u8>) fails Damaged {
  if leb128.end(bytes, 0) == 0 { fail Damaged {} }
  (leb128.first(bytes), bytes[leb128.end(bytes, 0)..])
}

// Reads one of the instructions for this tick.
pub fn read(edit input: Cursor, tick: Size) -> Instruction {
  claim if succeeds { input.remaining() < old input.remaining() }
  claim succeeds == (first_instruction(old input.rest, tick) succeeds)
  claim if succeeds {
    first_instruction(old input.rest, tick) == (result, input.rest)
  }

  // Once `max_size` bytes have arrived, those that come later make no difference.
  claim every later: Rest {
    if old input.remaining() >= max_size or later.bytes == [] {
      if first_instruction(old input.rest + later.bytes, tick) returns first {
        succeeds and first == (result, input.rest + later.bytes)
      } else {
        fails
      }
    }
  }

  proof instruction_ignores_rest(input.rest, tick)
  read_fields(edit input, tick) catch _ { fail Damaged {} }
}

fn read_fields(edit input: Cursor, tick: Size) -> Instruction {
  claim if succeeds { input.remaining() < old input.remaining() }
  claim succeeds == (first_instruction(old input.rest, tick) succeeds)
  claim if succeeds {
    first_instruction(old input.rest, tick) == (result, input.rest)
  }

  (count, code) = split_word(input.varint_size())
  opcode = Opcode.all.get(code) else fail Damaged {}
  rule: Rule = match opcode {
    :end => return :end(count)
    :values => return :values(input.varint_size(), count + 1)
    :fill => return :fill(input.varint_size(), count + 1, input.u8())
    :fade => :fade(Step.of(input.zigzag_varint()) else fail Damaged {})
    :shift => :shift(Offset.of(input.zigzag_varint()) else fail Damaged {})
    :repeat => :repeat(BulbCount.of(input.varint_size()) else fail Damaged {})
    :mirror => :mirror(Axis.of(input.varint_size()) else fail Damaged {})
    :pixel_mirror => {
      number = input.varint_size()
      grid = Grid { pixel_size: u8(3 + number / 4 % 2), phase: u8(number % 4) }
      :pixel_mirror(Axis.of(number / 8) else fail Damaged {}, grid)
    }
    :dim => {
      number = input.varint_size()
      :dim(checked_level(number / 256, u8(number % 256)))
    }
    :picture_shift => :picture_shift(Offset.of(input.zigzag_varint()) else fail Damaged {})
    :level => return :level(count, checked_level(input.u8(), input.u8()))
    :picture => return :picture(input.varint_size(), count + 1)
  }

  first = Bulb.of(input.varint_size()) else fail Damaged {}
  end = Bulb.of(first + count + 1) else fail Damaged {}
  stop = Size.of(tick + input.varint_size() + 1) else fail Damaged {}
  period = Period.of(input.u8()) else fail Damaged {}
  :start(Effect { rule, first, end, start: tick, stop, period })
}

// Returns the count and the opcode that an instruction begins with.
inline fn split_word(word: Size) -> (Size, Size) {
  (count, code) = (word / opcodes_per_count, word % opcodes_per_count)
  if code < first_prop_opcode { return (count, code) }
  (count / opcodes_per_count, first_prop_opcode + count % opcodes_per_count)
}

fn checked_level(numerator: Size, denominator: u8) -> Fraction {
  if denominator == 0 or numerator > denominator { fail Damaged {} }
  Fraction { numerator: u8(numerator), denominator }
}
