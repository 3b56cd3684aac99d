// The instructions that say what changes at each tick, and how they're written as bytes.
//
// Every number is a LEB128 varint. An instruction begins with `count * 8 + opcode`:
//
//   opcode    count                       then
//   0 end     the quiet ticks after this  nothing
//   1 values  bulbs - 1                   gap, and a byte for each bulb
//   2 fill    bulbs - 1                   gap, and one byte for all of them
//
// A tick has its patches (values and fills) from left to right, and then an end. A patch's gap is
// the number of bulbs between it and the tick's previous patch, or the start of the string. A quiet
// tick has no instructions at all, not even an end.
must not panic

import cursor { Cursor }
import leb128
import ./effect { BulbCount }

// The bytes aren't a show that the packer could have written.
pub data Damaged {}

pub type Instruction =
  | end(quiet_ticks: Size)
  | values(gap: Size, values: [u8])
  | fill(gap: Size, bulbs: Size, value: u8)

type Opcode = end | values | fill

const opcodes_per_count = 8

pub fn put_end(edit out: List<u8>, quiet_ticks: Size) { put_opcode(edit out, :end, quiet_ticks) }

pub fn put_values(edit out: List<u8>, gap: Size, values: [u8]) {
  require values.size > 0

  put_opcode(edit out, :values, values.size - 1)
  leb128.put(edit out, u64(gap))
  out.extend(values)
}

pub fn put_fill(edit out: List<u8>, gap: Size, bulbs: BulbCount, value: u8) {
  put_opcode(edit out, :fill, bulbs - 1)
  leb128.put(edit out, u64(gap))
  out.push(value)
}

fn put_opcode(edit out: List<u8>, opcode: Opcode, count: Size) {
  leb128.put(edit out, u64(count * opcodes_per_count + Int(opcode)))
}

pub fn read(edit input: Cursor) -> Instruction {
  claim if succeeds { input.remaining() < old input.remaining() }

  read_fields(edit input) catch _ { fail Damaged {} }
}

fn read_fields(edit input: Cursor) -> Instruction {
  claim if succeeds { input.remaining() < old input.remaining() }

  word = input.varint_size()
  count = word / opcodes_per_count
  opcode = Opcode.all.get(word % opcodes_per_count) else fail Damaged {}
  match opcode {
    :end => :end(count)
    :values => :values(input.varint_size(), input.bytes(count + 1))
    :fill => :fill(input.varint_size(), count + 1, input.u8())
  }
}
