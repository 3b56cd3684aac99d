// Estimates how many bytes shorter a clip's body would be with an effect than without it.
import ./clip { Clip }
import ./dim { Dim }
import ./effect { Effect }
import ./instructions
import ./patches

// About how many bytes a dim's new level takes.
const level_size = 3

pub type Savings { clip: read Clip, predicted: List<u8> }

pub fn Savings.new(clip: read Clip) -> Savings {
  Savings { clip, predicted: List.filled(clip.bulbs, u8(0)) }
}

pub fn Savings.of_effect(edit self, effect: Effect) -> Int {
  Effect { first, end, .. } = effect
  var saved = -instructions.start_size(effect)
  for tick in effect.start..effect.stop {
    @clip.predict(effect, tick, first, edit @predicted[first..end])
    saved += @saved_at(tick, first, end)
  }

  saved
}

pub fn Savings.of_dim(edit self, dim: Dim) -> Int {
  (first, end) = (dim.first, dim.end())
  var picture = copy dim.picture
  var saved = -instructions.start_size(dim.effect())
  for tick in dim.start..dim.stop() {
    dim.picture_at(tick, edit picture)
    if tick == dim.start {
      saved -= patches.estimate_size(picture, @clip.frame_before(tick)[first..end])
    }

    if dim.new_level(tick) is not none { saved -= level_size }
    dim.pose_at(tick).level.scale(picture, edit @predicted[first..end])
    saved += @saved_at(tick, first, end)
  }

  saved
}

// Without its feed, the bulbs that enter a picture shift are sent as changes to the picture.
pub fn of_picture_feed(dim: Dim, feed: Effect) -> Int {
  (first, end) = (feed.first - dim.first, feed.end - dim.first)
  var before = copy dim.picture, after = copy dim.picture
  var saved = -instructions.start_size(feed)
  for tick in feed.start..feed.stop by feed.period {
    dim.picture_at(tick, edit before)
    dim.picture_at(tick + 1, edit after)
    saved += patches.estimate_size(after[first..end], before[first..end])
  }

  saved
}

// Estimates what it saves to show `predicted` on the bulbs first..end, and not to hold them.
inline fn Savings.saved_at(edit self, tick: Size, first: Size, end: Size) -> Int {
  // The bulb on the left is included, as a patch that starts there would cover these cheaply.
  left = max(first - 1, 0)
  actual = @clip.frame(tick)[left..end]
  previous = @clip.frame_before(tick)[left..end]
  if left < first { @predicted[left] = previous[0] }
  patches.estimate_size(actual, previous) - patches.estimate_size(actual, @predicted[left..end])
}
