// Why an instruction can be read before the bytes after it have arrived.
part of instructions

proof fn instruction_ignores_rest(bytes: [u8], tick: Int) {
  claim every later: Rest {
    if bytes.size >= max_size { reads_alike(bytes, later.bytes, tick) }
  } by {
    fields_ignore_rest(bytes, later.bytes, tick)
  }
}

spec fn reads_alike(bytes: [u8], later: [u8], tick: Int) -> Bool {
  if first_instruction(bytes, tick) returns first {
    first_instruction(bytes + later, tick) returns whole and whole == (first.0, first.1 + later)
  } else {
    first_instruction(bytes + later, tick) fails
  }
}

proof fn fields_ignore_rest(bytes: [u8], later: [u8], tick: Int) {
  require bytes.size >= max_size

  claim reads_alike(bytes, later, tick)

  number_ignores_rest(bytes, later)
  if first_number(bytes) returns first {
    number_ignores_rest(first.1, later)
    if first_number(first.1) returns second {
      number_ignores_rest(second.1, later)
      if first_number(second.1) returns third { number_ignores_rest(third.1, later) }
    }
  }
}

proof fn number_ignores_rest(bytes: [u8], later: [u8]) {
  require bytes.size >= leb128.max_size

  claim if first_number(bytes) returns first {
    first_number(bytes + later) returns whole and whole == (first.0, first.1 + later)
  } else {
    first_number(bytes + later) fails
  }

  prove every at in 0..=10 { leb128.end(bytes + later, at) == leb128.end(bytes, at) }
}
