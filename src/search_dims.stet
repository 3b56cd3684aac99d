// How dims compete with the search's other candidates. A dim always has its whole prop, so it can
// only make room for them by being cut into shorter ones.
part of search

import ./dim { feed_of }

// A rest is a run of ticks in which a dim's bulbs hold steady. One that's shorter than this isn't
// worth starting the dim again after.
const min_rest = 32

// Call this once the round's other candidates are in, so that it knows which ticks are crowded.
fn Search.offer_dims(edit self, dims: [Dim]) {
  demand = @count_demand(dims)
  for dim in dims { @offer_between_rests(dim, demand) }
}

// Returns how many effects each tick would have, if all the candidates and dims were taken.
fn Search.count_demand(self, dims: [Dim]) -> List<Int> {
  var demand = List.filled(@clip.ticks, 0)
  wanted = @candidates.unordered().map(candidate => candidate.effect())
    + dims.flat_map(dim => dim.picture_shifts() + [dim.effect()])
  for effect in wanted {
    for edit count in demand[effect.start..effect.stop] { count += 1 }
  }

  demand
}

// Holding steady needs no effect, so a dim gives up its slot for each long rest in which others may
// need it. This offers the pieces that are left, which is the whole dim if it has no such rest.
fn Search.offer_between_rests(edit self, dim: Dim, demand: [Int]) {
  (first, end) = (dim.first, dim.end())
  var piece_start = dim.start, rest_start = dim.start + 1
  for tick in dim.start + 1..dim.stop() {
    if @clip.frame(tick)[first..end] == @clip.frame_before(tick)[first..end] { continue }

    rest = demand[rest_start..tick]
    if rest.size >= min_rest and rest.any(count => count > @cover.max_effects) {
      @offer_dim(dim.during(piece_start, rest_start))
      piece_start = tick
    }

    rest_start = tick + 1
  }

  @offer_dim(dim.during(piece_start, dim.stop()))
}

fn Search.offer_dim(edit self, take dim: Dim) {
  saved_bytes = @savings.of_dim(dim)
  @offer(:dim(dim), saved_bytes)
}

// A dim is taken together with its picture shifts. Their feeds save much less, so each has to
// compete for a slot of its own.
fn Search.take_dim(edit self, dim: Dim) {
  shifts = dim.picture_shifts()
  has_room = @room_at_each_tick(dim, shifts)
  if has_room.has(false) or not @cover.add_dim(dim) {
    @offer_runs_with_room(dim, has_room)
    return
  }

  @marks.set_chosen(dim.effect())
  for shift in shifts {
    if not @cover.add(shift) { continue }
    feed = feed_of(shift)
    @offer(:picture_feed(feed), savings.of_picture_feed(dim, feed))
  }
}

// Returns whether each of a dim's ticks has room for it, and for its picture shift if it has one.
fn Search.room_at_each_tick(self, dim: Dim, shifts: [Effect]) -> List<Bool> {
  var has_room =
    List.filled_by(dim.poses.size, at => @cover.has_room(dim.start + at, dim.first, dim.end()))
  for shift in shifts {
    for tick in shift.start..shift.stop {
      if @cover.active[tick].size + 2 > @cover.max_effects { has_room[tick - dim.start] = false }
    }
  }

  has_room
}

fn Search.offer_runs_with_room(edit self, dim: Dim, has_room: [Bool]) {
  var start = dim.start
  for run in has_room.chunks_by(is_free => is_free) {
    if run[0] { @offer_dim(dim.during(start, start + run.size)) }
    start += run.size
  }
}
