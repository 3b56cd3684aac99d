// Picks a cheap cover for a clip. Nothing here can make the playback wrong, only the file larger.
//
// A round grows candidates from the changes that no effect covers, and takes them in order of the
// bytes that they save. So when the limit is tight, it's the least useful ones that are left out.
//
// Dims aren't grown. dimming.stet finds them beforehand, and they join the first round's candidates
// to compete on the same terms. search_dims.stet offers and takes them.
part search_dims

import ./clip { Clip }
import ./controller { EffectCount }
import ./cover { Cover }
import ./dim { Dim }
import ./effect { Effect }
import ./growth { Grower }
import ./laps
import ./marks { Marks }
import ./proposals { Kind, Proposer }
import ./props { Prop }
import ./savings { Savings }

// Later rounds only pick up scraps of the candidates that lost.
const max_rounds = 4

// Where seed after seed comes to nothing, as in noise, the scan takes strides of up to this many
// bulbs. An effect that it steps over is found at another of its ticks.
const max_stride = 64

// Twinkling is full of chance matches. One that saves less than this isn't worth a slot in the
// list, since the saving is only an estimate,
const min_saving = 4

// and one that saves less than this doesn't slow the scan down to look for more.
const promising_saving = 32

type Choice =
  | grown(Effect)
  | dim(Dim)
  | picture_feed(Effect)  // The feed of a picture shift that's been taken.

data Candidate { choice: Choice, saved_bytes: Int }

fn Candidate.effect(self) -> Effect {
  match @choice {
    :grown(effect) | :picture_feed(effect) => effect
    :dim(dim) => dim.effect()
  }
}

fn saves_more(a: Candidate, b: Candidate) -> Bool { a.saved_bytes > b.saved_bytes }

type Search {
  clip: read Clip,
  cover: Cover,
  marks: Marks,
  proposer: Proposer,
  grower: Grower,
  candidates: Heap<Candidate> = Heap(),
  savings: Savings,
}

pub fn choose_cover(
  clip: Clip,
  max_effects: EffectCount,
  props: [Prop] = [],
  dims: [Dim] = [],
) -> Cover {
  claim every at_tick in result.active { at_tick.size <= max_effects }

  var search = Search {
    clip,
    cover: Cover.new(clip.ticks, max_effects),
    marks: Marks.new(clip),
    proposer: Proposer.new(clip, props),
    grower: Grower.new(clip),
    savings: Savings.new(clip),
  }

  for round in 0..max_rounds {
    for tick in 0..clip.ticks { search.scan(tick) }
    if round == 0 and not dims.is_empty() { search.offer_dims(dims) }
    if search.candidates.is_empty() { break }
    search.take_candidates()
    search.marks.start_next_round()
    search.grower.start_next_round()
  }

  search.cover
}

fn Search.scan(edit self, tick: Size) {
  if @cover.is_full(tick) { return }

  var from = 0, failures = 0
  while @marks.next_open(tick, from) is some(bulb) {
    failures = if @try_rules(tick, bulb) { 0 } else { failures + 1 }

    // The stride depends on the tick, so that the same bulbs aren't always the ones stepped over.
    from = bulb + 1 + (tick + bulb) % min(1 + failures / 2, max_stride)
  }
}

// Grows a rule of each kind from the cell, and returns whether any was promising.
fn Search.try_rules(edit self, tick: Size, bulb: Size) -> Bool {
  var has_found = false
  for kind in Kind.all {
    if @marks.was_grown(kind, tick, bulb) { continue }
    seed = @proposer.propose(kind, tick, bulb) else continue
    for effect in @grower.grow(seed, @cover) {
      saved_bytes = @offer_grown(effect)
      @marks.set_grown(kind, effect, is_candidate: saved_bytes >= min_saving)
      has_found = has_found or saved_bytes >= promising_saving
    }
  }

  has_found
}

// Makes the choice a candidate if it saves enough.
fn Search.offer(edit self, take choice: Choice, saved_bytes: Int) {
  if saved_bytes >= min_saving {
    @candidates.push(Candidate { choice, saved_bytes }, saves_more)
  }
}

// Returns what the effect saves.
fn Search.offer_grown(edit self, effect: Effect) -> ignorable Int {
  saved_bytes = @savings.of_effect(effect)
  @offer(:grown(effect), saved_bytes)
  saved_bytes
}

fn Search.take_candidates(edit self) {
  while @candidates.pop(saves_more) is some(best) {
    match best.choice {
      :grown(effect) => @take_grown(effect)
      :dim(dim) => @take_dim(dim)

      // One that has no room is dropped. The grower scores frames, so it can't regrow a picture's.
      :picture_feed(feed) => _ = @cover.add(feed)
    }
  }
}

// An effect that a better one has taken the room of is grown again in what's left.
fn Search.take_grown(edit self, effect: Effect) {
  if @cover.add(effect) {
    @marks.set_chosen(effect)
    if laps.find_feed(@clip, effect) is some(feed) { @offer_grown(feed) }
  } else {
    for smaller in @grower.regrow(effect, @cover) { @offer_grown(smaller) }
  }
}
