// Grows one changed bulb into a rectangle of bulbs and ticks that a rule explains well.
//
// Each cell of the rectangle has a score, and each side moves out for as long as that raises the
// total. A stray miss, such as a sparkle, is crossed and left for a patch. A band of them isn't.
// Only a tick with a step can score above 0, so a slow effect's start stays in time with its steps.
import ./clip { Clip }
import ./cover { Cover }
import ./effect { Effect }
import ./proposals { Seed }

// A miss costs far more than its patch would, because it may be another effect's bulb.
const miss_score = -8

// A side stops when its total is this far below its best,
const max_drop = 24

// or when it hasn't gained anything for this many bulbs, or this many ticks and a period.
const patience = 32

// A column's score then fits in an i32, as a row's does. Anything longer takes several effects.
const max_ticks = 1 << 24

pub type Grower { clip: read Clip, predicted: List<u8>, columns: List<i32> }

pub fn Grower.new(clip: read Clip) -> Grower {
  Grower { clip, predicted: List.filled(clip.bulbs, u8(0)), columns: [] }
}

// Returns an effect that the cover has room for, or none if the seed's cell has been taken or the
// rule explains nothing there.
pub fn Grower.grow(edit self, seed: Seed, cover: Cover) -> Effect? {
  Seed { rule, tick, bulb, period } = seed
  if not cover.has_room(tick, bulb, bulb + 1) { return none }
  var effect = Effect { rule, first: bulb, end: bulb + 1, start: tick, stop: tick + 1, period }
  @spread(edit effect, cover)

  // Columns that looked right while the effect was short may have gone wrong since.
  @score_columns(effect, effect.first, effect.end)
  (left, right) = try best_piece(@columns)
  if right - left == effect.end - effect.first { return effect }
  (effect.first, effect.end) = (effect.first + left, effect.first + right)

  rows = List.filled_by(effect.stop - effect.start, at => @score_row(effect, effect.start + at))
  (top, bottom) = try best_piece(rows)
  (effect.start, effect.stop) = (effect.start + top, effect.start + bottom)
  @spread(edit effect, cover)
  effect
}

// The two directions take turns, since a comet only shows more bulbs as it's followed in time.
fn Grower.spread(edit self, edit effect: Effect, cover: Cover) {
  @widen(edit effect, cover)
  while @lengthen(edit effect, cover) {
    width = effect.end - effect.first
    @widen(edit effect, cover)
    if effect.end - effect.first == width { return }
  }
}

fn Grower.widen(edit self, edit effect: Effect, cover: Cover) {
  var low = effect.rule.lowest(), high = effect.rule.highest(@clip.bulbs)
  for tick in effect.start..effect.stop { cover.narrow(tick, effect.first, edit low, edit high) }

  // Columns are scored in blocks, which double in size as a walk goes on.
  var left = Walk { patience }, right = copy left
  while left.is_going and effect.first - left.steps > low {
    end = effect.first - left.steps
    @score_columns(effect, max(end - patience - left.steps, low), end)
    for score in reverse @columns {
      if not left.step(score) { break }
    }
  }

  while right.is_going and effect.end + right.steps < high {
    first = effect.end + right.steps
    @score_columns(effect, first, min(first + patience + right.steps, high))
    for score in @columns {
      if not right.step(score) { break }
    }
  }

  effect.first -= left.best_steps
  effect.end += right.best_steps
}

// Returns whether the effect got any longer.
fn Grower.lengthen(edit self, edit effect: Effect, cover: Cover) -> Bool {
  var later = Walk { patience: patience + effect.period }, earlier = copy later
  for tick in effect.stop..min(effect.start + max_ticks, @clip.ticks) {
    if not cover.has_room(tick, effect.first, effect.end) { break }
    if not later.step(@score_row(effect, tick)) { break }
  }

  effect.stop += later.best_steps
  for tick in reverse max(effect.stop - max_ticks, 0)..effect.start {
    if not cover.has_room(tick, effect.first, effect.end) { break }
    if not earlier.step(@score_row(effect, tick)) { break }
  }

  effect.start -= earlier.best_steps
  later.best_steps + earlier.best_steps > 0
}

// One side's progress outward, a row or a column at a time.
type Walk {
  patience: Size,
  steps: Size = 0,
  total: Int = 0,
  best_steps: Size = 0,
  best: Int = 0,
  is_going: Bool = true,
}

// Returns whether to go on.
fn Walk.step(edit self, score: i32) -> Bool {
  @steps += 1
  @total += score
  if @total > @best { (@best_steps, @best) = (@steps, @total) }
  @is_going = @total >= @best - max_drop and @steps - @best_steps < @patience
  @is_going
}

// Returns the range with the highest total that a walk wouldn't drop out of, if any is positive.
fn best_piece(scores: [i32]) -> (Size, Size)? {
  var best: (Size, Size)? = none
  var best_total = 0, first = 0, total = 0, peak = 0
  for at, score in scores {
    total += score
    peak = max(peak, total)
    if total > best_total { (best, best_total) = ((first, at + 1), total) }
    if total <= 0 or total < peak - max_drop { (first, total, peak) = (at + 1, 0, 0) }
  }

  best
}

fn Grower.score_row(edit self, effect: Effect, tick: Size) -> i32 {
  Effect { first, end, .. } = effect
  @clip.predict(effect, tick, first, edit @predicted[first..end])
  sum_scores(
    @clip.frame(tick)[first..end],
    @clip.frame_before(tick)[first..end],
    @predicted[first..end],
  )
}

// Sets `columns` to the scores that the bulbs first..end would have over the effect's ticks.
fn Grower.score_columns(edit self, effect: Effect, first: Size, end: Size) {
  @columns.clear()
  @columns.grow_to(end - first, 0)
  for tick in effect.start..effect.stop {
    @clip.predict(effect, tick, first, edit @predicted[first..end])
    add_scores(
      @clip.frame(tick)[first..end],
      @clip.frame_before(tick)[first..end],
      @predicted[first..end],
      edit @columns,
    )
  }
}

// A bulb that didn't change is worth nothing, as holding it is free.
inline fn score(actual: u8, previous: u8, predicted: u8) -> i8 {
  if actual != predicted { miss_score } else if actual != previous { 1 } else { 0 }
}

// These two can't wrap (see max_ticks), and a guard would keep them from being vectorized.
simd fn sum_scores(actual: [u8], previous: [u8], predicted: [u8]) -> i32 {
  require previous.size == actual.size, predicted.size == actual.size

  var total = i32(0)
  for at in 0..actual.size {
    total = total +% i32(score(actual[at], previous[at], predicted[at]))
  }

  total
}

simd fn add_scores(actual: [u8], previous: [u8], predicted: [u8], edit totals: [i32]) {
  require previous.size == actual.size, predicted.size == actual.size, totals.size == actual.size

  for at in 0..actual.size {
    totals[at] = totals[at] +% i32(score(actual[at], previous[at], predicted[at]))
  }
}
