// Why instructions that play within one limit show the same within any higher one.
part of meaning

pub proof fn higher_limit_shows_the_same(setting: Setting, max_effects: Int, body: [u8]) {
  require setting.max_effects <= max_effects

  claim every ticks: Int {
    if state_after(setting, body, ticks) returns state {
      state_after(Setting { ..setting, max_effects }, body, ticks) returns same and same == state
    }
  } by {
    state_with_higher_limit(setting, max_effects, body, ticks)
  }
}

proof fn state_with_higher_limit(setting: Setting, max_effects: Int, body: [u8], ticks: Int) {
  require setting.max_effects <= max_effects
  decreases ticks

  claim if state_after(setting, body, ticks) returns state {
    state_after(Setting { ..setting, max_effects }, body, ticks) returns same and same == state
  }

  if ticks > 0 {
    state_with_higher_limit(setting, max_effects, body, ticks - 1)
    if state_after(setting, body, ticks - 1) returns before {
      effects = not_stopped(before.effects, ticks - 1)
      kept = with_pictures(before.effects, ticks - 2, before.previous, before.frame)
      obeyed_with_higher_limit(setting, max_effects, ticks - 1, kept, [], effects, before.rest)
      obeyed_with_higher_limit(
        setting,
        max_effects,
        ticks - 1,
        before.frame,
        [],
        effects,
        before.rest,
      )
    }
  }
}

proof fn obeyed_with_higher_limit(
  setting: Setting,
  max_effects: Int,
  tick: Int,
  previous: [u8],
  left: [u8],
  effects: [Effect],
  bytes: [u8],
) {
  require setting.max_effects <= max_effects
  decreases bytes.size

  claim if obeyed(setting, tick, previous, left, effects, bytes) returns state {
    obeyed(Setting { ..setting, max_effects }, tick, previous, left, effects, bytes) returns same
      and same == state
  }
}
