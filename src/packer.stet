// Turns a clip into the instructions that play it.
import cursor
import ./clip { Clip }
import ./controller { Controller, EffectCount }
import ./cover { Cover }
import ./dimming
import ./instructions { Damaged }
import ./meaning { Setting, state_after }
import ./patches
import ./player { Player }
import ./props { Prop }
import ./search

// The instructions mean just the clip's frames, on this controller.
pub spec fn means(body: [u8], clip: Clip, controller: Controller) -> Bool {
  setting = Setting { controller, ticks: clip.ticks }
  (every tick in 0..clip.ticks {
    state_after(setting, body, tick + 1) returns state and state.frame == clip.frame(tick)
  })
    and state_after(setting, body, clip.ticks) returns last
    and last.is_finished()
}

pub fn pack(clip: Clip, controller: Controller, props: [Prop] = []) -> List<u8> {
  claim plays_back(result, clip, controller)
  claim means(result, clip, controller)

  // Naming props never costs a byte.
  claim result.size <= write(clip, search.choose_cover(clip, controller.max_effects)).size
  claim if not controller.knows_props {
    result == write(clip, search.choose_cover(clip, controller.max_effects))
  }

  draft = shortest_draft(clip, controller, props)
  draft.check(clip, controller)
  draft.body
}

// Instructions that haven't been checked yet, and the most effects that they have active at once.
data Draft { body: List<u8>, most_active: EffectCount }

fn Draft.new(clip: Clip, cover: Cover) -> Draft {
  Draft { body: write(clip, cover), most_active: cover.most_active() }
}

// The search is greedy, so having more to choose from can make it do worse. That's why a clip is
// packed without its props too.
fn shortest_draft(clip: Clip, controller: Controller, props: [Prop]) -> Draft {
  claim result.most_active <= controller.max_effects

  plain_cover = search.choose_cover(clip, controller.max_effects)
  plain = Draft.new(clip, plain_cover)
  if not controller.knows_props { return plain }

  dims = dimming.find_dims(clip, props, plain_cover)
  with_props = Draft.new(clip, search.choose_cover(clip, controller.max_effects, props, dims))
  if with_props.body.size < plain.body.size { with_props } else { plain }
}

// Panics unless the draft plays as the clip.
fn Draft.check(self, clip: Clip, controller: Controller) {
  proved require @most_active <= controller.max_effects

  claim means(@body, clip, controller)

  // A player takes time to make in proportion to its limit, so this one has no room to spare.
  smallest = Controller { ..controller, max_effects: @most_active }
  if not plays_back(@body, clip, smallest) {
    panic("the packed clip doesn't play back as the original")
  }

  proof meaning.higher_limit_shows_the_same(
    Setting { controller: smallest, ticks: clip.ticks },
    Setting { controller, ticks: clip.ticks },
    @body,
  )
}

// Returns whether the real player accepts the instructions, and shows just the clip's frames.
fn plays_back(body: [u8], clip: Clip, controller: Controller) -> Bool {
  claim result == means(body, clip, controller)

  var player = Player.new(controller, clip.ticks), input = cursor.new(body)
  spec setting = player.setting()
  for tick in 0..clip.ticks {
    invariant player.played == tick and player.setting() == setting and not player.is_drawing
    invariant state_after(setting, body, tick) returns now and now == player.state(input.rest)
    invariant every earlier in 0..tick {
      state_after(setting, body, earlier + 1) returns state and state.frame == clip.frame(earlier)
    }

    prove if means(body, clip, controller) {
      state_after(setting, body, tick + 1) returns next and next.frame == clip.frame(tick)
    }

    progress = player.advance(edit input, has_more: false) catch Damaged {} { return false }
    if progress is not :new_frame or player.frame != clip.frame(tick) { return false }
  }

  (player.advance(edit input, has_more: false) catch Damaged {} { return false }) is :finished
}

// Writes the effects, and patches whatever they get wrong. So any cover gives the right frames, and
// a poor one only costs bytes.
fn write(clip: Clip, cover: Cover) -> List<u8> {
  var body = List<u8>(), tick_body = List<u8>(), quiet_ticks = 0
  var predicted = List.filled(clip.bulbs, u8(0))
  var pictures = if cover.dims.is_empty() { none } else { some(Pictures.new(clip.bulbs)) }
  for tick in 0..clip.ticks {
    tick_body.clear()
    for id in cover.active[tick] {
      effect = cover.effects[id]
      if effect.start == tick { instructions.put_start(edit tick_body, effect) }
    }

    if edit pictures is some(held) { held.put_changes(edit tick_body, clip, cover, tick) }
    previous = if pictures is some(held) { held.previous[..] } else { clip.frame_before(tick) }
    predicted.copy_from(previous)
    for id in cover.active[tick] {
      effect = cover.effects[id]
      if effect.rule is :picture_shift(_) or not effect.steps_at(tick) { continue }
      rule = cover.rule_at(id, tick)
      rule.draw(effect.first, previous, clip.frame(tick), edit predicted[effect.first..effect.end])
    }

    patches.put(edit tick_body, clip.frame(tick), predicted)
    if tick > 0 and tick_body.is_empty() {
      quiet_ticks += 1
      continue
    }

    // The last busy tick's end is only written now, as it counts the quiet ticks that follow it.
    if tick > 0 {
      instructions.put_end(edit body, replace(edit quiet_ticks, 0))
    }

    body.extend(tick_body)
  }

  if clip.ticks > 0 { instructions.put_end(edit body, quiet_ticks) }
  body
}

// The last frame as the player has it, with each dim's picture in place of what its bulbs showed.
type Pictures { previous: List<u8>, earlier: List<u8> }

fn Pictures.new(bulbs: Size) -> Pictures {
  Pictures { previous: List.filled(bulbs, u8(0)), earlier: List.filled(bulbs, u8(0)) }
}

// Moves on to a tick, and writes what the player lacks of its dims' levels and pictures.
fn Pictures.put_changes(edit self, edit out: List<u8>, clip: Clip, cover: Cover, tick: Size) {
  swap(edit @previous, edit @earlier)
  @previous.copy_from(clip.frame_before(tick))
  if tick > 0 {
    for id in cover.active[tick - 1] {
      cover.effects[id].keep_picture(tick - 1, @earlier, edit @previous)
    }
  }

  for position, id in cover.active[tick] {
    dim = cover.dims.get(id) else continue
    if dim.new_level(tick) is some(level) { instructions.put_level(edit out, position, level) }

    // The earlier frame has been used, so it's spare.
    edit picture = @earlier[dim.first..dim.end()]
    edit held = @previous[dim.first..dim.end()]
    dim.picture_at(tick, edit picture)
    patches.put_picture(edit out, dim.first, picture, held)
    held.copy_from(picture)
  }
}
