// Describes a packed show, from what the player does with it.
import ./controller { Controller }
import ./effect { Effect }
import ./player { Player }
import ./show_reader { ShowReader }

pub type Summary {
  controller: Controller,
  ticks: Size = 0,
  cues: List<Size> = [],
  effects: Size = 0,
  most_active: Size = 0,
}

pub fn Summary.new(controller: Controller) -> Summary { Summary { controller } }

// Plays the show, and visits each effect as it starts, with ticks counted from the show's start.
pub fn Summary.add_show<E>(edit self, edit reader: ShowReader, visit: fn(Effect) fails E) {
  proved require reader.is_between_sections()

  // As in playing, one player has to do for the whole show.
  claim Player.new.calls.size <= 1

  var player = Player.idle(@controller)
  while reader.next_section() is some(section) {
    @cues.push(section.first_tick)
    player.start_section(section.ticks)
    while reader.next_frame(edit player) {
      active = player.effects.list()
      @most_active = max(@most_active, active.size)
      for effect in active {
        if effect.start != player.played - 1 { continue }
        @effects += 1
        visit(Effect { ..effect, start: @ticks, stop: section.first_tick + effect.stop })
      }

      @ticks += 1
    }
  }
}

pub fn Summary.report(self, packed_size: Size) -> Text {
  """
    bulbs: {@controller.bulbs}
    ticks: {@ticks}
    bytes: {packed_size}, from {i128(@ticks) * @controller.bulbs}
    effects: {@effects}
    most active at once: {@most_active}, with a limit of {@controller.max_effects}
    cue points:{@cues.map(tick => " {tick}").join("")}

    """
}

pub fn describe(effect: Effect) -> Text {
  Effect { first, end, start, stop, period, rule } = effect
  action = match rule {
    :fade(step) => "fade by {step}"
    :shift(by) | :picture_shift(by) => "shift by {by}"
    :repeat(distance) => "repeat {first - distance}-{end - 1 - distance}"
    :mirror(axis) => "mirror {axis - first}-{axis - (end - 1)}"
    :pixel_mirror(axis, grid) =>
      "mirror {axis - first}-{axis - (end - 1)} in pixels of {grid.pixel_size}"
    :dim(_) => "dim"
  }

  pace = if period > 1 { " every {period} ticks" } else { "" }
  "ticks {start}-{stop - 1}: bulbs {first}-{end - 1} {action}{pace}\n"
}
