// Turns a clip into the instructions that play it.
import ./clip { Clip }
import ./instructions { Damaged }
import ./patches
import ./player { Player }

pub fn pack(clip: Clip) -> List<u8> {
  claim plays_back(result, clip)

  body = write(clip)
  if not plays_back(body, clip) { panic("the packed clip doesn't play back as the original") }
  body
}

// Returns whether the real player accepts the instructions, and shows just the clip's frames.
fn plays_back(body: [u8], clip: Clip) -> Bool {
  var player = Player.new(clip.bulbs, clip.ticks, body)
  for tick in 0..clip.ticks {
    has_frame = player.advance() catch Damaged {} { return false }
    if not has_frame or player.frame != clip.frame(tick) { return false }
  }

  not (player.advance() catch Damaged {} { return false })
}

fn write(clip: Clip) -> List<u8> {
  var body = List<u8>(), quiet_ticks = 0
  for tick in 0..clip.ticks {
    predicted = clip.frame_before(tick)
    if tick > 0 and predicted == clip.frame(tick) {
      quiet_ticks += 1
      continue
    }

    // The last busy tick's end is only written now, as it counts the quiet ticks that follow it.
    if tick > 0 {
      instructions.put_end(edit body, replace(edit quiet_ticks, 0))
    }

    patches.put(edit body, clip.frame(tick), predicted)
  }

  if clip.ticks > 0 { instructions.put_end(edit body, quiet_ticks) }
  body
}
