// Guesses which rules might explain a changed bulb, by a quick look at the cells near it.
import ./clip { Clip }
import ./effect { Period, Rule, max_bulbs, max_period }
import ./lookalikes { Lookalikes }
import ./props { Prop }
import ./reflections { Reflections }

// A rule has to explain this many changes to be worth growing.
const min_evidence = 6

// Evidence is only gathered this many bulbs or steps ahead.
const horizon = 32

// The fastest shift that's looked for, in bulbs at a step. The format allows any.
pub const max_speed = 64

pub type Kind = fade | shift | repeat | mirror | pixel_mirror

// A cell where a rule explains a change. Its effect has to stay within the bulbs first..end.
pub data Seed {
  rule: Rule,
  tick: Size,
  bulb: Size,
  period: Period = 1,
  first: Size = 0,
  end: Size = max_bulbs,
}

pub type Proposer {
  clip: read Clip,
  lookalikes: Lookalikes,
  reflections: Reflections,
  tick: Size = 0,  // The one whose frame is in those two.
}

pub fn Proposer.new(clip: read Clip, props: [Prop]) -> Proposer {
  Proposer { clip, lookalikes: Lookalikes.new(clip.bulbs), reflections: Reflections.new(props) }
}

// Returns the likeliest rule of a kind for a bulb that changed at this tick, if any is likely.
pub inline fn Proposer.propose(edit self, kind: Kind, tick: Size, bulb: Size) -> Seed? {
  if replace(edit @tick, tick) != tick {
    @lookalikes.clear()
    @reflections.clear()
  }

  frame = @clip.frame(tick)
  var best = Best { tick, bulb }
  match kind {
    :fade => best.consider(:fade(Int(frame[bulb]) - @clip.frame_before(tick)[bulb]), @clip)
    :shift => consider_shifts(edit best, @clip)
    :repeat => @lookalikes.each_forward(frame, bulb, at => best.consider(:repeat(bulb - at), @clip))
    :mirror =>
      @lookalikes.each_backward(frame, bulb, at => best.consider(:mirror(bulb + at), @clip))
    :pixel_mirror => @reflections.each_guess(edit @lookalikes, frame, bulb, guess => {
      best.consider(guess.rule, @clip, guess.first, guess.end)
    })
  }

  best.seed
}

// Slower shifts come first, so they win the ties that a repeating pattern makes.
fn consider_shifts(edit best: Best, clip: Clip) {
  bulb = best.bulb
  frame = clip.frame(best.tick)
  previous = clip.frame_before(best.tick)

  // The next four bulbs must have come from there, and this one's old value must have moved on.
  // Few offsets pass both, even in twinkling. A house's edge doesn't, but its middle is seeded too.
  values = frame.le32(bulb) else return
  for speed in 1..=max_speed {
    // Testing both directions first keeps this loop short.
    if previous.le32(bulb - speed) != values and previous.le32(bulb + speed) != values { continue }
    for by in [speed, -speed] {
      if previous.le32(bulb - by) == values and frame.get(bulb + by) == previous[bulb] {
        best.consider(:shift(by), clip)
      }
    }
  }
}

// The rule with the most evidence so far at one cell. The first wins a tie.
type Best { tick: Size, bulb: Size, seed: Seed? = none, evidence: Int = min_evidence - 1 }

// The evidence is the changes that the rule explains, along the string and through time. It's
// inline so that each kind of rule gets loops of its own.
inline fn Best.consider(edit self, rule: Rule, clip: Clip, first: Size = 0, end: Size = max_bulbs) {
  if not (rule.lowest() <= @bulb < rule.highest(clip.bulbs)) { return }
  if not explains(rule, clip, @tick, @bulb) { return }

  drift = if rule is :shift(by) { by } else { 0 }
  period = if rule is :fade(_) | :shift(_) { guess_period(clip, @tick, @bulb + drift) } else { 1 }
  var evidence = 1 + @follow(rule, clip, ticks: 0, bulbs: 1) + @follow(rule, clip, period, 0)

  // A lone comet leaves its evidence along its path.
  if drift != 0 { evidence += @follow(rule, clip, period, drift) }
  if evidence > @evidence {
    @seed = Seed { rule, tick: @tick, bulb: @bulb, period, first, end }
    @evidence = evidence
  }
}

// Returns how many ticks pass before the bulb next changes, or 1 if that's no possible period.
fn guess_period(clip: Clip, tick: Size, bulb: Size) -> Period {
  for period in 1..=min(max_period, clip.ticks - 1 - tick) {
    if clip.has_changed(tick + period, bulb) { return period }
  }

  1
}

// Counts the changes that the rule explains in one direction from the cell, up to its first miss.
inline fn Best.follow(self, rule: Rule, clip: Clip, ticks: Int, bulbs: Int) -> Int {
  (lowest, highest) = (rule.lowest(), rule.highest(clip.bulbs))
  var changes = 0
  for steps in 1..horizon {
    (tick, bulb) = (@tick + steps * ticks, @bulb + steps * bulbs)
    if tick >= clip.ticks or not (lowest <= bulb < highest) { break }
    if not explains(rule, clip, tick, bulb) { break }
    changes += Int(clip.has_changed(tick, bulb))
  }

  changes
}

// The rule has to be able to apply to the bulb.
inline fn explains(rule: Rule, clip: Clip, tick: Int, bulb: Int) -> Bool {
  frame = clip.frame(tick)
  previous = clip.frame_before(tick)
  match rule {
    :fade(step) => frame[bulb] == (previous[bulb] + step).clamp(0, 255)
    :shift(by) => frame[bulb] == previous[bulb - by]
    :repeat(distance) => frame[bulb] == frame[bulb - distance]
    :mirror(axis) => frame[bulb] == frame[axis - bulb]
    :pixel_mirror(axis, grid) => frame[bulb] == frame[grid.source(axis, bulb)]
    :dim(_) | :picture_shift(_) => panic("a rule that reads a picture is never proposed")
  }
}
