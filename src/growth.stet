// Grows one changed bulb into a rectangle of bulbs and ticks that a rule explains well.
//
// Each cell of the rectangle has a score, and each side moves out for as long as that raises the
// total. A stray miss, such as a sparkle, is crossed and left for a patch. A band of them isn't.
// Only a tick with a step can score above 0, so a slow effect's start stays in time with its steps.
import ./clip { Clip }
import ./cover { Cover }
import ./effect { Effect }
import ./proposals { Seed }

// A miss costs far more than its patch would, because it may be another effect's bulb.
const miss_score = -8

// A side stops when its total is this far below its best,
const max_drop = 24

// or when it hasn't gained anything for this many bulbs, or this many ticks and a period.
const patience = 32

// A change that moves on for fewer steps than this may be chance.
const min_track = 6

// A column's score then fits in an i32, as a row's does. Anything longer takes several effects.
const max_ticks = 1 << 24

// Setting out to score a row takes about as long as scoring this many bulbs.
const row_effort = 64

// Over a plain background, every sparkle can grow a rectangle as large as the clip. So seeds are
// passed over while a round's effort is ahead of its allowance. That comes in shares, each of which
// is enough to score the whole clip this many times.
const scorings_per_share = 1024

// A round has one share at first, earns another bit by bit as the scan goes by, and gets the last
// for regrowing. Most shows stay within the first.
const shares_per_round = 3

// How many of the rectangles that were cut into pieces are remembered.
const max_split = 256

pub type Grower {
  clip: read Clip,
  pub readonly effort: Int = 0,  // The cells that this round has scored, and `row_effort` a row.
  bounds: Area,                  // Where the effect that's being grown has to stay.
  predicted: List<u8>,
  columns: List<i32> = [],
  split: List<Effect> = [],  // This round's rectangles that have already been cut into pieces.
}
  // Each seed looks through all of these, so they can't grow with the string.
  claim @split.size <= 256

data Area { first: Int, end: Int, start: Size, stop: Size }

fn area_of(effect: Effect) -> Area {
  Area { first: effect.first, end: effect.end, start: effect.start, stop: effect.stop }
}

fn Area.has(self, cell: (Int, Int)) -> Bool {
  (tick, bulb) = cell
  @start <= tick < @stop and @first <= bulb < @end
}

pub fn Grower.new(clip: read Clip) -> Grower {
  bounds = Area { first: 0, end: 0, start: 0, stop: 0 }
  Grower { clip, bounds, predicted: List.filled(clip.bulbs, u8(0)) }
}

// Returns effects that the cover has room for. There are several if the seed spread over houses
// that turned out to be separate, and none if its cell has been taken or the allowance has been
// spent. A round's seeds come in order of their ticks.
pub fn Grower.grow(edit self, seed: Seed, cover: Cover) -> List<Effect> {
  require seed.tick < @clip.ticks, seed.bulb < @clip.bulbs

  if @effort > @share() + @earned_before(seed.tick, seed.bulb) { return [] }

  // A seed in the gap between two pieces would only find all of the same pieces again.
  @split.retain(whole => whole.stop > seed.tick)
  if @split.any(whole => is_inside(seed, whole)) { return [] }

  (first, end) =
    (max(seed.rule.lowest(), seed.first), min(seed.rule.highest(@clip.bulbs), seed.end))
  @bounds = Area { first, end, start: 0, stop: @clip.ticks }
  @grow_in_bounds(seed, cover)
}

pub fn Grower.start_next_round(edit self) {
  @split.clear()
  @effort = 0
}

// Returns as much of a share as the scan has earned by the time that it gets to a cell.
fn Grower.earned_before(self, tick: Size, bulb: Size) -> Int {
  scorings_per_share * (tick * (row_effort + @clip.bulbs) + bulb)
}

fn Grower.share(self) -> Int { @earned_before(@clip.ticks, 0) }

// The smallest is forgotten first, as it's the quickest to grow again.
fn Grower.remember_split(edit self, whole: Effect) {
  if @split.size < max_split {
    @split.push(whole)
  } else if @split.find_min_by(cells_of) is some(smallest) {
    @split[smallest] = whole
  }
}

fn cells_of(effect: Effect) -> Int { (effect.end - effect.first) * (effect.stop - effect.start) }

fn is_inside(seed: Seed, effect: Effect) -> Bool {
  area_of(effect).has((seed.tick, seed.bulb))
    and (effect.rule, effect.period) == (seed.rule, seed.period)
}

// Returns some of what's left of an effect that the cover no longer has room for.
pub fn Grower.regrow(edit self, effect: Effect, cover: Cover) -> List<Effect> {
  if @effort > shares_per_round * @share() { return [] }

  Effect { rule, first, end, start, stop, period } = effect
  @bounds = Area { first, end, start, stop }
  for tick in start..stop by period {
    if cover.is_full(tick) { continue }
    var bulb = cover.skip_taken(tick, first)
    while bulb < end {
      decreases end - bulb

      if @clip.has_changed(tick, bulb) {
        return @grow_in_bounds(Seed { rule, tick, bulb, period }, cover)
      }

      bulb = cover.skip_taken(tick, bulb + 1)
    }
  }

  []
}

fn Grower.grow_in_bounds(edit self, seed: Seed, cover: Cover) -> List<Effect> {
  // Nothing is grown once a round has spent its three shares of 1,024 scorings. The numbers are
  // written out so that the constants can't move this bound.
  proved require @effort <= 3 * 1024 * @clip.ticks * (row_effort + @clip.bulbs)

  Seed { rule, tick, bulb, period, .. } = seed
  if not cover.has_room(tick, bulb, bulb + 1) { return [] }
  var whole = Effect { rule, first: bulb, end: bulb + 1, start: tick, stop: tick + 1, period }
  @spread(edit whole, cover)
  @follow_tracks(seed, edit whole, cover)
  in_whole_pixels(@cut_into_pieces(whole, cover), cover)
}

// Returns the parts of a rectangle that its rule explains well, which may be all of it.
fn Grower.cut_into_pieces(edit self, whole: Effect, cover: Cover) -> List<Effect> {
  // Columns that looked right while the effect was short may have gone wrong since.
  @score_columns(whole, whole.first, whole.end)
  ranges = good_ranges(@columns)
  if ranges == [(0, whole.end - whole.first)] { return [whole] }

  if ranges.size > 1 { @remember_split(whole) }
  var pieces = List<Effect>()

  // If the pieces would crowd the list, one effect with patches in its gaps may well be cheaper.
  if ranges.size > max(cover.max_effects / 2, 1) { pieces.push(whole) }

  for (left, right) in ranges {
    strip = Effect { ..whole, first: whole.first + left, end: whole.first + right }
    @cut_strip(strip, cover, edit pieces)
  }

  pieces
}

// Adds a piece for each run of ticks in which a strip of good columns scores well.
fn Grower.cut_strip(edit self, strip: Effect, cover: Cover, edit pieces: List<Effect>) {
  rows = List.filled_by(strip.stop - strip.start, at => @score_row(strip, strip.start + at))
  var reached = strip.start
  for (top, bottom) in good_ranges(rows) {
    // Each step of a slow effect is a range of its own, and lengthening the first takes them all.
    if strip.start + bottom <= reached { continue }
    var piece = Effect { ..strip, start: strip.start + top, stop: strip.start + bottom }
    _ = @lengthen(edit piece, cover)
    reached = piece.stop
    pieces.push(piece)
  }
}

// A pixel mirror takes in the rest of its end pixels where there's room, and otherwise drops them.
fn in_whole_pixels(take effects: List<Effect>, cover: Cover) -> List<Effect> {
  for edit effect in effects {
    :pixel_mirror(_, grid) = effect.rule else continue
    spare = grid.pixel_size - 1
    var low = grid.pixel_start(effect.first), high = effect.end + spare
    for tick in effect.start..effect.stop { cover.narrow(tick, effect.first, edit low, edit high) }
    (effect.first, effect.end) = (grid.pixel_start(low + spare), grid.pixel_start(high))
  }

  effects.retain(effect => effect.first < effect.end)
  effects
}

// The two directions take turns, since a comet only shows more bulbs as it's followed in time.
fn Grower.spread(edit self, edit effect: Effect, cover: Cover) {
  @widen(edit effect, cover)
  while @lengthen(edit effect, cover) {
    width = effect.end - effect.first
    @widen(edit effect, cover)
    if effect.end - effect.first == width { return }
  }
}

// The cells that a shift carries a change through, with the ticks and bulbs from each to the next.
data Track { tick: Size, bulb: Size, ticks: Int, bulbs: Int }

fn Track.cell(self, steps: Size) -> (Int, Int) { (@tick + steps * @ticks, @bulb + steps * @bulbs) }

// Grows a shift along its seed's track, later and then earlier. No other rule has a track.
fn Grower.follow_tracks(edit self, seed: Seed, edit effect: Effect, cover: Cover) {
  Seed { rule, tick, bulb, period, .. } = seed
  :shift(by) = rule else return
  for direction in [1, -1] {
    track = Track { tick, bulb, ticks: direction * period, bulbs: direction * by }
    while @follow(track, edit effect, cover) { @spread(edit effect, cover) }
  }
}

// A lone edge, as of a wide band, leaves its rectangle by a corner, so no one side gains by moving.
// This moves the corner along the track if that gains, and returns whether it did. It only goes
// about twice as far as it has come, so that a track through other effects is soon given up.
fn Grower.follow(edit self, track: Track, edit effect: Effect, cover: Cover) -> Bool {
  var inside = 0
  while area_of(effect).has(track.cell(inside + 1)) { inside += 1 }

  var steps = inside
  while steps < 2 * inside + min_track and @reaches(track, steps + 1) { steps += 1 }
  if steps == inside or steps < min_track { return false }

  (tick, bulb) = track.cell(steps)
  (first, end) = (min(effect.first, bulb), max(effect.end, bulb + 1))
  (start, stop) = (min(effect.start, tick), max(effect.stop, tick + 1))
  larger = Effect { ..effect, first, end, start, stop }
  var gain = 0
  for row in start..stop {
    if not cover.has_room(row, first, end) { return false }
    gain += @score_row(larger, row)
    if effect.start <= row < effect.stop { gain -= @score_row(effect, row) }
  }

  if gain > 0 { effect = larger }
  gain > 0
}

// Returns whether a cell of the track is in bounds, and changes to what its first one did.
fn Grower.reaches(self, track: Track, steps: Size) -> Bool {
  (tick, bulb) = track.cell(steps)
  @bounds.has((tick, bulb))
    and @clip.has_changed(tick, bulb)
    and @clip.frame(tick)[bulb] == @clip.frame(track.tick)[track.bulb]
}

fn Grower.widen(edit self, edit effect: Effect, cover: Cover) {
  var low = @bounds.first, high = @bounds.end
  for tick in effect.start..effect.stop { cover.narrow(tick, effect.first, edit low, edit high) }

  // Columns are scored in blocks, which double in size as a walk goes on.
  var left = Walk { patience }, right = copy left
  while left.is_going and effect.first - left.steps > low {
    end = effect.first - left.steps
    @score_columns(effect, max(end - patience - left.steps, low), end)
    for score in reverse @columns {
      if not left.step(score) { break }
    }
  }

  while right.is_going and effect.end + right.steps < high {
    first = effect.end + right.steps
    @score_columns(effect, first, min(first + patience + right.steps, high))
    for score in @columns {
      if not right.step(score) { break }
    }
  }

  effect.first -= left.best_steps
  effect.end += right.best_steps
}

// Returns whether the effect got any longer.
fn Grower.lengthen(edit self, edit effect: Effect, cover: Cover) -> Bool {
  var later = Walk { patience: patience + effect.period }, earlier = copy later
  for tick in effect.stop..min(effect.start + max_ticks, @bounds.stop) {
    if not cover.has_room(tick, effect.first, effect.end) { break }
    if not later.step(@score_row(effect, tick)) { break }
  }

  effect.stop += later.best_steps
  for tick in reverse max(effect.stop - max_ticks, @bounds.start)..effect.start {
    if not cover.has_room(tick, effect.first, effect.end) { break }
    if not earlier.step(@score_row(effect, tick)) { break }
  }

  effect.start -= earlier.best_steps
  later.best_steps + earlier.best_steps > 0
}

// One side's progress outward, a row or a column at a time.
type Walk {
  patience: Size,
  steps: Size = 0,
  total: Int = 0,
  best_steps: Size = 0,
  best: Int = 0,
  is_going: Bool = true,
}

// Returns whether to go on.
fn Walk.step(edit self, score: i32) -> Bool {
  @steps += 1
  @total += score
  if @total > @best { (@best_steps, @best) = (@steps, @total) }
  @is_going = @total >= @best - max_drop and @steps - @best_steps < @patience
  @is_going
}

// Returns the ranges that a walk would take, from each positive score that's not in an earlier one.
fn good_ranges(scores: [i32]) -> List<(Int, Int)> {
  var ranges = List<(Int, Int)>(), from = 0
  while scores[from..].find_where(score => score > 0) is some(skipped) {
    first = from + skipped
    var walk = Walk { patience }
    for score in scores[first..] {
      if not walk.step(score) or walk.total <= 0 { break }
    }

    from = first + walk.best_steps
    ranges.push((first, from))
  }

  ranges
}

fn Grower.score_row(edit self, effect: Effect, tick: Size) -> i32 {
  Effect { first, end, .. } = effect
  @effort += row_effort + end - first
  @clip.predict(effect, tick, first, edit @predicted[first..end])
  sum_scores(
    @clip.frame(tick)[first..end],
    @clip.frame_before(tick)[first..end],
    @predicted[first..end],
  )
}

// Sets `columns` to the scores that the bulbs first..end would have over the effect's ticks.
fn Grower.score_columns(edit self, effect: Effect, first: Size, end: Size) {
  @effort += (effect.stop - effect.start) * (row_effort + end - first)
  @columns.clear()
  @columns.grow_to(end - first, 0)
  for tick in effect.start..effect.stop {
    @clip.predict(effect, tick, first, edit @predicted[first..end])
    add_scores(
      @clip.frame(tick)[first..end],
      @clip.frame_before(tick)[first..end],
      @predicted[first..end],
      edit @columns,
    )
  }
}

// A bulb that didn't change is worth nothing, as holding it is free.
inline fn score(actual: u8, previous: u8, predicted: u8) -> i8 {
  if actual != predicted { miss_score } else if actual != previous { 1 } else { 0 }
}

// These two can't wrap (see max_ticks), and a guard would keep them from being vectorized.
simd fn sum_scores(actual: [u8], previous: [u8], predicted: [u8]) -> i32 {
  require previous.size == actual.size, predicted.size == actual.size

  var total = i32(0)
  for at in 0..actual.size {
    total = total +% i32(score(actual[at], previous[at], predicted[at]))
  }

  total
}

simd fn add_scores(actual: [u8], previous: [u8], predicted: [u8], edit totals: [i32]) {
  require previous.size == actual.size, predicted.size == actual.size, totals.size == actual.size

  for at in 0..actual.size {
    totals[at] = totals[at] +% i32(score(actual[at], previous[at], predicted[at]))
  }
}
