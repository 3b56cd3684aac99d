// Turns a clip into the instructions that play it.
import ./active_effects { Limit }
import ./clip { Clip }
import ./instructions { Damaged }
import ./patches
import ./player { Controller, Player }

pub fn pack(clip: Clip, max_effects: Limit) -> List<u8> {
  claim plays_back(result, clip, max_effects)

  body = write(clip)
  if not plays_back(body, clip, max_effects) {
    panic("the packed clip doesn't play back as the original")
  }

  body
}

// Returns whether the real player accepts the instructions, and shows just the clip's frames.
fn plays_back(body: [u8], clip: Clip, max_effects: Limit) -> Bool {
  var player = Player.new(Controller { bulbs: clip.bulbs, max_effects }, clip.ticks, body)
  for tick in 0..clip.ticks {
    has_frame = player.advance() catch Damaged {} { return false }
    if not has_frame or player.frame != clip.frame(tick) { return false }
  }

  not (player.advance() catch Damaged {} { return false })
}

fn write(clip: Clip) -> List<u8> {
  var body = List<u8>(), quiet_ticks = 0
  for tick in 0..clip.ticks {
    predicted = clip.frame_before(tick)
    if tick > 0 and predicted == clip.frame(tick) {
      quiet_ticks += 1
      continue
    }

    // The last busy tick's end is only written now, as it counts the quiet ticks that follow it.
    if tick > 0 {
      instructions.put_end(edit body, replace(edit quiet_ticks, 0))
    }

    patches.put(edit body, clip.frame(tick), predicted)
  }

  if clip.ticks > 0 { instructions.put_end(edit body, quiet_ticks) }
  body
}
