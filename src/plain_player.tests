// A slow player that goes a bulb at a time, written from the description of the format. It shares
// no code with the real player or the packer, and expects a body that isn't damaged.
import cursor

pub data Playback { frames: List<List<Int>>, most_active: Int }

data PlainEffect {
  opcode: Int,
  parameter: Int,
  first: Int,
  bulbs: Int,
  start: Int,
  ticks: Int,
  period: Int,
}

pub fn play(bulbs: Size, body: [u8]) -> Playback {
  var input = cursor.new(body), effects = List<PlainEffect>(), quiet_ticks = 0
  var playback = Playback { frames: [], most_active: 0 }
  var previous = List.filled(bulbs, 0)
  while quiet_ticks > 0 or not input.is_at_end() {
    tick = playback.frames.size
    var patched = Map<Int, Int>()
    if quiet_ticks > 0 {
      quiet_ticks -= 1
    } else {
      quiet_ticks = read_tick(edit input, tick, edit effects, edit patched, edit previous)
    }

    playback.most_active = max(playback.most_active, effects.size)
    stepping = effects.filter(effect => (tick - effect.start) % effect.period == 0)
    var frame = List<Int>()
    for bulb in 0..bulbs {
      frame.push(patched.get(bulb) else unpatched(stepping, bulb, previous, frame))
    }

    playback.frames.push(frame)
    effects.retain(effect => tick + 1 < effect.start + effect.ticks)
    for dim in effects.filter(effect => effect.opcode == 8) {
      for bulb in dim.first..dim.first + dim.bulbs { frame[bulb] = previous[bulb] }
    }

    for shift in stepping.filter(effect => effect.opcode == 11) {
      for bulb in shift.first..shift.first + shift.bulbs {
        frame[bulb] = previous[bulb - shift.parameter]
      }
    }

    previous = frame
  }

  playback
}

// Returns the number of quiet ticks that follow.
fn read_tick(
  edit input: cursor.Cursor,
  tick: Int,
  edit effects: List<PlainEffect>,
  edit patched: Map<Int, Int>,
  edit previous: List<Int>,
) -> Int {
  var position = 0
  loop {
    word = input.varint_size()
    (count, opcode) = if word % 8 < 7 {
      (word / 8, word % 8)
    } else {
      (word / 64, 7 + word % 64 / 8)
    }

    if opcode == 0 { return count }
    if opcode <= 2 {
      position += input.varint_size()
      values = input.bytes(if opcode == 1 { count + 1 } else { 1 })
      for at in 0..=count {
        patched[position + at] = values[if opcode == 1 { at } else { 0 }]
      }

      position += count + 1
    } else if opcode == 9 {
      effects.sort_by(effect => (effect.opcode == 11, effect.first))
      effects[count].parameter = input.be16()
    } else if opcode == 10 {
      first = input.varint_size()
      for at in 0..=count { previous[first + at] = input.u8() }
    } else {
      parameter: Int = if opcode is 5..=8 { input.varint_size() } else { input.zigzag_varint() }
      first = input.varint_size()
      ticks = input.varint_size() + 1
      period = input.u8()
      effects.push(PlainEffect {
        opcode,
        parameter,
        first,
        bulbs: count + 1,
        start: tick,
        ticks,
        period,
      })
    }
  }
}

fn unpatched(effects: [PlainEffect], bulb: Int, previous: [Int], frame: [Int]) -> Int {
  effect = effects.first_where(
    each => each.opcode != 11 and each.first <= bulb < each.first + each.bulbs
  ) else return previous[bulb]

  match effect.opcode {
    3 => (previous[bulb] + effect.parameter).clamp(0, 255)
    4 => previous[bulb - effect.parameter]
    5 => frame[bulb - effect.parameter]
    6 => frame[effect.parameter - bulb]
    7 => {
      size = if effect.parameter % 8 < 4 { 3 } else { 4 }
      channel = (bulb - effect.parameter % 4).floor_mod(size)
      last_of_source = effect.parameter / 8 - (bulb - channel)
      frame[..=last_of_source].last_items(size)[channel]
    }
    8 => previous[bulb] * (effect.parameter / 256) / (effect.parameter % 256)
    else => panic("there's no such opcode")
  }
}
