// Chooses the ticks at which a prop may be showing a dim's picture at full brightness.
import ./clip { Clip }
import ./cover { Cover }
import ./picture { count_differences, count_lit, total_of }
import ./props { Prop }

// A dim has nothing to gain over an effect that's exact for this many steps,
const lasting_steps = 3

// or over patches for fewer bulbs than this.
const min_open_bulbs = 3

// A tick at which some of a prop's bulbs do what no lasting effect explains.
pub data OpenTick { tick: Size, bulbs: Size }

// Returns a list for each prop.
pub fn open_ticks(clip: Clip, props: [Prop], cover: Cover) -> List<List<OpenTick>> {
  var open = List.filled(props.size, List<OpenTick>()), predicted = List.filled(clip.bulbs, u8(0))
  for tick in 0..clip.ticks {
    predicted.copy_from(clip.frame_before(tick))
    for id in cover.active[tick] {
      effect = cover.effects[id]
      if effect.stop - effect.start < lasting_steps * effect.period { continue }
      clip.predict(effect, tick, effect.first, edit predicted[effect.first..effect.end])
    }

    var wrong = -1
    for at, prop in props {
      if wrong < prop.first {
        wrong =
          prop.first + clip.frame(tick)[prop.first..].common_prefix(predicted[prop.first..]).size
      }

      if wrong == clip.bulbs { break }
      if wrong >= prop.end { continue }
      bulbs = count_differences(clip.frame(tick)[wrong..prop.end], predicted[wrong..prop.end])
      if bulbs >= min_open_bulbs { open[at].push(OpenTick { tick, bulbs }) }
    }
  }

  open
}

// A prop's bulbs at one tick: how many changed, how many are lit, and their total brightness.
pub data Glance { changes: Size = 0, lit: Size = 0, total: Size = 0 }

pub fn glances(clip: Clip, prop: Prop) -> List<Glance> {
  var last = Glance {}
  List.filled_by(clip.ticks, tick => {
    shown = clip.frame(tick)[prop.first..prop.end]
    last.changes = count_differences(shown, clip.frame_before(tick)[prop.first..prop.end])
    if last.changes > 0 { (last.lit, last.total) = (count_lit(shown), total_of(shown)) }
    last
  })
}

// Returns the open ticks, and between them the brightest tick and the last change, in the order to
// try them. The time may run out, so those that the prop fades from come first, brightest first.
pub fn in_order(open: [OpenTick], glances: [Glance]) -> List<Size> {
  var keys = List<Size>(), from = 0
  for tick in open.map(each => each.tick) + [glances.size] {
    between = glances[from..tick]
    if between.find_last_where(glance => glance.changes > 0) is some(last)
        and between[..=last].find_max_by(glance => (glance.changes > 0, glance.total))
          is some(top) {
      keys.extend([from + top, from + last])
    }

    if tick < glances.size { keys.push(tick) }
    from = tick + 1
  }

  keys.dedup()
  keys.retain(tick => glances[tick].lit > 0)

  var fades = List.filled(glances.size, false)
  for direction in [-1, 1] { mark_fades(glances, direction, edit fades) }
  keys.sort_by_int(tick => -glances[tick].total)
  keys.filter(tick => fades[tick]) + keys.filter(tick => not fades[tick])
}

// Marks the ticks from which the total falls by a third, in one direction, before it's any higher.
fn mark_fades(glances: [Glance], direction: Int, edit fades: [Bool]) {
  // Each total that hasn't been matched since, with the least between it and the one before.
  var peaks = List<(Size, Size)>()
  for step in 0..glances.size {
    tick = if direction < 0 { step } else { glances.size - 1 - step }
    total = glances[tick].total
    var least = total
    while peaks.last() is some((peak, valley)) and peak <= total {
      least = min(least, valley)
      _ = peaks.pop()
    }

    peaks.push((total, least))
    if 3 * least <= 2 * total { fades[tick] = true }
  }
}
