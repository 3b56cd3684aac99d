// Finds the dims in a prop.
//
// A picture that reaches full brightness is what the prop shows at some tick, its key. So each
// likely tick that isn't explained yet is tried as a key, and its picture is followed both ways in
// time. It takes over those ticks if it gets enough more of their bulbs right.
import ./clip { Clip }
import ./cover { Cover }
import ./dim { Dim, Pose, rotate }
import ./fraction
import ./keys { Glance, OpenTick }
import ./picture { Picture, View, count_lit }
import ./props { Prop }
import ./turns

// A level takes about as many bytes as the values of a prop that's smaller than this.
const min_bulbs = 6

// Setting out to fit a tick takes about as long as fitting this many bulbs.
const row_effort = 256

// Keys are tried while a prop's allowance lasts. It starts with this much for each bulb and each
// change, at the ticks that other effects leave open,
const effort_per_bulb = 2
const effort_per_change = 4

// and a tick's first picture earns enough to fit this many more.
const fits_per_find = 8

// How many ticks vote on a picture's bulbs,
const voters = 32

// and how many earlier pictures a key is compared with.
const max_recalled = 32

// What's known of the prop at one tick.
type Row {
  glance: Glance,
  misses: Size,  // Its picture's. With none, as many as would cost the same as plain values.
  shows: Showing? = none,
}

data Showing { picture: Size, pose: Pose }

data Sighting { pose: Pose, misses: Size }

// A picture's sightings from a tick on, and how many fewer misses they have than their rows.
data Trail { start: Size, sightings: List<Sighting>, gain: Int }

type Finder {
  clip: read Clip,
  prop: Prop,
  rows: List<Row>,
  pictures: List<Picture> = [],
  allowance: Int,
  turned_back: List<u8>,
  spare: List<u8>,
}

// `plain` is the cover that the clip has without props.
pub fn find_dims(clip: Clip, props: [Prop], plain: Cover) -> List<Dim> {
  large = props.filter(prop => prop.end - prop.first >= min_bulbs)
  if large.is_empty() or plain.max_effects == 0 { return [] }

  var dims = List<Dim>()
  for at, open in keys.open_ticks(clip, large, plain) {
    if open.size > 1 { dims.append(find_in_prop(clip, large[at], open)) }
  }

  dims
}

fn find_in_prop(clip: Clip, prop: Prop, open: [OpenTick]) -> List<Dim> {
  glances = keys.glances(clip, prop)

  // Dark bulbs can share a fill.
  rows =
    glances.map(glance => Row { glance, misses: min(glance.changes, glance.lit + 1).ceil_div(2) })
  spare = List.filled(prop.end - prop.first, u8(0))
  allowance = open.sum(tick => effort_per_bulb * spare.size + effort_per_change * tick.bulbs)
  var finder = Finder { clip, prop, rows, allowance, turned_back: spare, spare }
  for key in keys.in_order(open, glances) {
    if finder.allowance < 0 { break }
    if finder.rows[key].misses > 0 { finder.try_key(key) }
  }

  finder.dims()
}

fn Finder.size(self) -> Size { @prop.end - @prop.first }

fn Finder.shown(self, tick: Size) -> [u8] { @clip.frame(tick)[@prop.first..@prop.end] }

fn Finder.try_key(edit self, key: Size) {
  proved require @allowance >= 0

  var picture = Picture.new(@shown(key))
  var trail = @follow(picture, key, Sighting { pose: Pose { level: fraction.full }, misses: 0 })
  if not trail.pays_for(picture) {
    // A picture that's held may be dimmed at another time.
    if @rows.get(key + 1) is some(next) and next.glance.changes == 0 { _ = @remember(picture) }
    return
  }

  // The key may have a sparkle, or be an earlier picture that's back at less than full brightness.
  if not trail.is_exact() {
    for other in @mended(picture, trail) + @pictures.last_items(max_recalled) {
      at_key = @sight(other, key, Pace { turn: 0 })
      if 2 * at_key.misses > picture.lit { continue }
      better = @follow(other, key, at_key)
      if better.gain > trail.gain { (picture, trail) = (other, better) }
    }
  }

  id = @remember(picture)
  @adopt(trail, id)
}

// Returns the picture's position. A second copy would be followed again from each later key.
fn Finder.remember(edit self, take picture: Picture) -> Size {
  recent = @pictures.last_items(max_recalled)
  if recent.find_where(known => known.values == picture.values) is some(at) {
    return @pictures.size - recent.size + at
  }

  @pictures.push(picture)
  @pictures.size - 1
}

fn Trail.is_exact(self) -> Bool { @sightings.all(sighting => sighting.misses == 0) }

// Returns the picture that the trail's brightest ticks vote for, if that's a different one.
fn Finder.mended(edit self, picture: Picture, trail: Trail) -> List<Picture> {
  var ticks = List.filled_by(trail.sightings.size, at => trail.start + at)
  ticks.sort_by_int(tick => -@rows[tick].glance.total)
  views = ticks.first_items(voters).map(tick => {
    pose = trail.sightings[tick - trail.start].pose
    rotate(@clip.frame(tick)[@prop.first..@prop.end], @size() - pose.turn, edit @turned_back)
    View { level: pose.level, shown: @turned_back }
  })

  values = picture.voted_for(views)
  if values == picture.values or count_lit(values) == 0 { [] } else { [Picture.new(values)] }
}

// A miss costs about two bytes, and starting a dim and its picture about twelve.
fn Trail.pays_for(self, picture: Picture) -> Bool {
  @sightings.size > 1 and 2 * @gain > picture.lit + 12
}

fn Finder.adopt(edit self, trail: Trail, picture: Size) {
  reward = fits_per_find * (row_effort + @size())
  for at, sighting in trail.sightings {
    edit row = @rows[trail.start + at]
    if row.shows is none and row.misses > sighting.misses { @allowance += reward }
    row.misses = sighting.misses
    row.shows = Showing { picture, pose: sighting.pose }
  }
}

fn Finder.follow(edit self, picture: Picture, key: Size, at_key: Sighting) -> Trail {
  (earlier, earlier_gain) = @walk(picture, key, at_key, direction: -1)
  (later, later_gain) = @walk(picture, key, at_key, direction: 1)
  Trail {
    start: key - earlier.size,
    sightings: earlier.reversed() + [at_key] + later,
    gain: earlier_gain + @rows[key].misses - at_key.misses + later_gain,
  }
}

// Returns the sightings on one side of a key, nearest first, as far as they gain most. Bad ticks
// are crossed while that's cheaper than sending the picture again.
fn Finder.walk(
  edit self,
  picture: Picture,
  key: Size,
  at_key: Sighting,
  direction: Int,
) -> (List<Sighting>, Int) {
  var sightings = List<Sighting>(), tick = key + direction
  var pace = Pace { turn: at_key.pose.turn }
  var gain = 0, best_gain = 0, kept = 0
  worst_gain = at_key.misses - @rows[key].misses
  while 0 <= tick < @clip.ticks and gain >= max(best_gain - @size() / 2, worst_gain) {
    is_held = @rows[max(tick, tick - direction)].glance.changes == 0 and @rows[tick].glance.lit > 0
    sighting = if is_held { sightings.last() else at_key } else { @sight(picture, tick, pace) }
    pace.step(sighting.pose.turn)
    sightings.push(sighting)
    gain += @rows[tick].misses - sighting.misses

    // A picture that rises from black at a cue point is dimmed from there.
    is_dawn = tick == 0 and @rows[0].glance.total == 0 and kept == sightings.size - 1
    if gain > best_gain or is_dawn { (best_gain, kept) = (gain, sightings.size) }
    tick += direction
  }

  sightings.truncate(kept)
  (sightings, best_gain)
}

// How a picture has been moving during a walk. It's taken to keep that up, which is all there is to
// go by in the dark.
type Pace { turn: Size, by: Int = 0, period: Size = 0, waited: Size = 1 }

fn Pace.next_turn(self, size: Size) -> Size {
  if @waited == @period { (@turn + @by).floor_mod(size) } else { @turn }
}

fn Pace.step(edit self, turn: Size) {
  if turn == @turn { @waited += 1 } else { self = Pace { turn, by: turn - @turn, period: @waited } }
}

fn Finder.sight(edit self, picture: Picture, tick: Size, pace: Pace) -> Sighting {
  next_turn = pace.next_turn(@size())
  if @rows[tick].glance.lit == 0 {
    return Sighting { pose: Pose { level: fraction.zero, turn: next_turn }, misses: 0 }
  }

  expected = @sight_at(picture, tick, next_turn)
  if expected.misses == 0 { return expected }

  @allowance -= row_effort + @size()
  shown = @clip.frame(tick)[@prop.first..@prop.end]
  turn =
    turns.guess_turn(picture, shown, @prop.pixel_size, pace.turn, edit @spare) else return expected
  if turn == expected.pose.turn { return expected }

  // A change of pace takes bytes too, so it has to be clearly better.
  other = @sight_at(picture, tick, turn)
  if 4 * other.misses < 3 * expected.misses { other } else { expected }
}

fn Finder.sight_at(edit self, picture: Picture, tick: Size, turn: Size) -> Sighting {
  @allowance -= row_effort + @size()
  rotate(@clip.frame(tick)[@prop.first..@prop.end], @size() - turn, edit @turned_back)
  fit = picture.fit(@turned_back, edit @spare)
  Sighting { pose: Pose { level: fit.level, turn }, misses: fit.misses }
}

// Returns a dim for each run of ticks that show one picture at several levels.
fn Finder.dims(self) -> List<Dim> {
  var dims = List<Dim>(), start = 0
  for run in @rows.chunks_by(row => row.shows?.picture) {
    poses = run.filter_map(row => row.shows?.pose)
    if run[0].shows is some(showing) and poses.any(pose => pose.level != showing.pose.level) {
      dims.push(Dim {
        first: @prop.first,
        picture: @pictures[showing.picture].values,
        start,
        poses,
      })
    }

    start += run.size
  }

  dims
}
