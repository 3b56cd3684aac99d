import ./controller { Controller, EffectCount }
import ./packer
import ./props { Prop }
import ./samples { Level, ShortPeriod, Sketch, Small }

// Gives the player `piece` more bytes whenever it asks.
fn frames_in_pieces(
  controller: Controller,
  ticks: Size,
  body: [u8],
  piece: Size,
) -> List<List<u8>> {
  var frames = List<List<u8>>(), player = Player.new(controller, ticks)
  var used = 0, arrived = min(piece, body.size)
  loop {
    var input = cursor.new(body[used..arrived])
    progress = player.advance(edit input, has_more: arrived < body.size)
    used += input.position()
    match progress {
      :new_frame => frames.push(player.frame)
      :needs_more => {
        expect arrived < body.size and arrived - used < instructions.max_size
        arrived = min(arrived + piece, body.size)
      }
      :finished => return frames
    }
  }
}

fn frames_of(
  bulbs: BulbCount,
  ticks: Size,
  body: [u8],
  max_effects: EffectCount = 2,
) -> List<List<u8>> {
  frames_in_pieces(Controller { bulbs, max_effects }, ticks, body, piece: body.size)
}

type PieceSize = Int where 1 <= it <= 100

test "where the instructions are cut makes no difference, even if they're damaged" (
  seed: u8,
  sketches: List<Sketch>,
  sparkles: List<(u8, u8, Level)>,
  piece: PieceSize,
  damage: (u16, u8)?,
) {
  clip = samples.sketched(seed, sketches, sparkles)
  var body = packer.pack_within(clip, 4)
  if damage is some((at, value)) { body[Int(at) % body.size] = value }

  controller = Controller { bulbs: clip.bulbs, max_effects: 4 }
  whole = some(frames_in_pieces(controller, clip.ticks, body, body.size)) catch _ { none }
  cut = some(frames_in_pieces(controller, clip.ticks, body, piece)) catch _ { none }
  expect cut == whole and (whole is not none or damage is not none)
}

// A number in the most bytes that it may take.
fn padded(number: u8) -> List<u8> { concat([[number | 0x80], [0x80; 8], [0]]) }

test "the longest instruction and a long patch can be cut anywhere" {
  values = List.filled_by(100, bulb => u8(bulb))
  fade = concat([padded(3), padded(2), padded(0), padded(0), [1]])
  body = concat([[0x99, 6, 0], values, [0], fade, [0]])
  expect fade.size == instructions.max_size
  expect frames_in_pieces(Controller { bulbs: 100, max_effects: 1 }, 2, body, each(1..=body.size))
    == [copy values, concat([[1], values[1..]])]
}

test "patches and quiet ticks, worked by hand" {
  // Two values after a gap of one, a fill of two after another, and one quiet tick. Then one value.
  body: List<u8> = [8 + 1, 1, 10, 20, 8 + 2, 1, 99, 8 + 0, 1, 0, 7, 0]
  expect frames_of(6, 3, body)
    == [[0, 10, 20, 0, 99, 99], [0, 10, 20, 0, 99, 99], [7, 10, 20, 0, 99, 99]]
}

test "a patch that runs off the string is refused" {
  expect frames_of(2, 1, [8 + 2, 0, 5, 0]) == [[5, 5]]
  expect frames_of(2, 1, [8 + 2, 1, 5, 0]) fails Damaged {}
  expect frames_of(2, 1, [8 + 1, 1, 5, 5, 0]) fails Damaged {}
}

test "instructions for too few or too many ticks are refused" {
  expect frames_of(1, 2, [0]) fails Damaged {}
  expect frames_of(1, 1, [0, 0]) fails Damaged {}
  expect frames_of(1, 1, [8]) fails Damaged {}
}

test "effects, worked by hand" {
  body = concat([
    [2 * 8 + 6, 5, 3, 3, 1],      // Bulbs 3 to 5 mirror bulbs 0 to 2 for four ticks.
    [2 * 8 + 1, 0, 1, 2, 3, 0],   // Three values.
    [2 * 8 + 3, 20, 0, 0, 1, 0],  // Bulbs 0 to 2 fade by 10 for one tick.
    [1 * 8 + 4, 1, 0, 1, 1],      // Bulbs 0 and 1 shift by -1 for two ticks.
    [1, 1, 99, 2 * 8],            // A patch inside the shift, and two quiet ticks.
  ])

  expect frames_of(6, 5, body) == [
    [1, 2, 3, 3, 2, 1],
    [11, 12, 13, 13, 12, 11],
    [12, 99, 13, 13, 99, 12],
    [99, 13, 13, 13, 13, 99],
    [99, 13, 13, 13, 13, 99],
  ]
}

test "a repeat can read its own bulbs, and the patches among them" {
  expect frames_of(7, 1, [4 * 8 + 5, 2, 2, 0, 1, 8 + 1, 0, 1, 2, 1, 2, 9, 0])
    == [[1, 2, 1, 2, 9, 2, 9]]
}

test "an effect with a period holds between its steps" {
  expect frames_of(1, 6, [0, 3, 2, 0, 4, 2, 4 * 8]) == [[0], [1], [1], [2], [2], [3]]
  expect frames_of(1, 6, [0, 3, 2, 0, 4, 0, 4 * 8]) fails Damaged {}
}

// One bulb that brightens by 1 for some ticks.
fn fading(bulb: u8, ticks: u8) -> List<u8> { [3, 2, bulb, ticks - 1, 1] }

const end: List<u8> = [0]

test "an effect over the limit is refused, and one that has stopped frees its slot" {
  expect frames_of(2, 1, fading(1, 1) + fading(0, 1) + end, max_effects: 2) == [[1, 1]]
  expect frames_of(2, 1, fading(1, 1) + fading(0, 1) + end, max_effects: 1) fails Damaged {}
  expect frames_of(2, 2, fading(1, 1) + end + fading(0, 1) + end, max_effects: 1)
    == [[0, 1], [1, 1]]
  expect frames_of(2, 2, fading(1, 2) + end + fading(0, 1) + end, max_effects: 1) fails Damaged {}
}

test "an effect that's out of place is refused" {
  expect frames_of(2, 1, fading(0, 1) + fading(0, 1) + end) fails Damaged {}  // On another.
  expect frames_of(2, 1, fading(2, 1) + end) fails Damaged {}  // Off the string.
  expect frames_of(2, 1, fading(0, 2) + end) fails Damaged {}  // Past a cue point.
  expect frames_of(2, 1, concat([[1, 0, 7], fading(1, 1), end])) fails Damaged {}  // After a patch.
}

fn frames_with_props(
  bulbs: BulbCount,
  ticks: Size,
  body: [u8],
  max_effects: EffectCount = 3,
) -> List<List<u8>> {
  frames_in_pieces(
    Controller { bulbs, max_effects, knows_props: true },
    ticks,
    body,
    piece: body.size,
  )
}

test "a pixel mirror, worked by hand, which only a show with props may have" {
  body = concat([
    [0xc7, 2, 13 * 8 + 1, 7, 0, 1],  // Bulbs 7 to 12 mirror bulbs 1 to 6, in pixels of three.
    [5 * 8 + 1, 1, 1, 2, 3, 4, 5, 6, 0],
  ])

  expect frames_with_props(13, 1, body) == [[0, 1, 2, 3, 4, 5, 6, 4, 5, 6, 1, 2, 3]]
  expect frames_of(13, 1, body) fails Damaged {}
}

// Bulbs 0 and 1 dim for some ticks, from a level of 0.
fn dimming(ticks: u8) -> List<u8> { [64 + 15, 1, 0, ticks - 1, 1] }

fn level_of(position: u8, numerator: u8, denominator: u8) -> List<u8> {
  [position * 64 + 23, numerator, denominator]
}

const two_bulb_picture: List<u8> = [64 + 31, 0, 200, 31]

test "a dim's picture outlasts darkness and patches, and its bulbs hold when it stops" {
  body = concat([
    dimming(4) + two_bulb_picture + end,
    level_of(0, 1, 2) + [1, 1, 99] + end,
    level_of(0, 0, 1) + end,
    level_of(0, 2, 3) + [8],
  ])

  expect frames_with_props(2, 5, body) == [[0, 0], [100, 99], [0, 0], [133, 20], [133, 20]]
}

test "a dim's picture starts as what its bulbs last showed" {
  body = concat([[8 + 1, 0, 10, 255, 0], dimming(2), level_of(0, 1, 2), [8]])
  expect frames_with_props(2, 3, body) == [[10, 255], [5, 127], [5, 127]]
}

test "a long picture can be cut anywhere" {
  values = List.filled_by(100, bulb => u8(bulb))
  body = concat([[0xcf, 49, 1, 0, 1, 1], [0xdf, 49, 0], values, end, level_of(0, 1, 1), end])
  controller = Controller { bulbs: 100, max_effects: 1, knows_props: true }
  expect frames_in_pieces(controller, 2, body, each(1..=body.size))
    == [List.filled(100, u8(0)), copy values]
}

test "a dim, a level or a picture that's out of place is refused" {
  body = each(
    dimming(1) + level_of(0, 3, 2),
    dimming(1) + level_of(0, 0, 0),
    dimming(1) + level_of(1, 1, 2),
    fading(0, 1) + level_of(0, 1, 2),
    dimming(1) + fading(1, 1),
  )

  expect frames_with_props(2, 1, body + end) fails Damaged {}
  expect frames_with_props(1, 1, two_bulb_picture + end) fails Damaged {}
  expect frames_with_props(2, 1, dimming(1) + end, max_effects: 0) fails Damaged {}

  // A show without props has neither.
  expect frames_of(2, 1, dimming(1) + end) fails Damaged {}
  expect frames_of(2, 1, two_bulb_picture + end) fails Damaged {}
}

test "a picture shift moves a dim's picture round, even in the dark, and counts against the limit" {
  // The picture's two bulbs change places at every second tick.
  shift: List<u8> = [39, 2, 1, 2, 2]
  feed: List<u8> = [39, 1, 0, 2, 2]
  body = concat([shift, dimming(4), feed, two_bulb_picture, end, level_of(0, 1, 2), [2 * 8]])
  expect frames_with_props(2, 4, body, max_effects: 3) == [[0, 0], [15, 100], [15, 100], [100, 15]]
  expect frames_with_props(2, 4, body, max_effects: 2) fails Damaged {}
  expect frames_with_props(2, 4, shift + body, max_effects: 4) fails Damaged {}
}

test "a dim's instructions can be cut anywhere, even if they're damaged" (
  seed: u8,
  speed: Small,
  period: ShortPeriod,
  piece: PieceSize,
  damage: (u16, u8)?,
) {
  clip = samples.dimmed(seed, speed, period, [])
  var body = packer.pack_within(clip, 4, [Prop { first: 1, end: 19 }, Prop { first: 19, end: 37 }])
  if damage is some((at, value)) { body[Int(at) % body.size] = value }

  controller = Controller { bulbs: clip.bulbs, max_effects: 4, knows_props: true }
  whole = some(frames_in_pieces(controller, clip.ticks, body, body.size)) catch _ { none }
  cut = some(frames_in_pieces(controller, clip.ticks, body, piece)) catch _ { none }
  expect cut == whole and (whole is not none or damage is not none)
}
