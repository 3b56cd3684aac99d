import ./controller { Controller }
import ./plain_reader
import ./samples { Level }

type FewBytes = Int where 1 <= it <= 40

// Returns what the writer has given out after each frame, and then at the end.
fn outputs(frames: [([Level; 3], Bool)], batch_bytes: BatchBytes) -> List<List<u8>> {
  var writer = ShowWriter.new(Controller { bulbs: 3, max_effects: 2 }, batch_bytes)
  var pieces = List<List<u8>>()
  for (levels, is_cue) in frames {
    writer.push(levels.map(level => level.value), is_cue)
    pieces.push(writer.take_output())
  }

  pieces.push(writer.finish())
  pieces
}

fn joined(pieces: [List<u8>]) -> List<u8> { pieces.flat_map(piece => piece) }

test "where the batches end makes no difference to the file" (
  frames: List<([Level; 3], Bool)>,
  batch_bytes: FewBytes,
) {
  packed = joined(outputs(frames, batch_bytes))
  expect packed == joined(outputs(frames, default_batch_bytes))
  expect plain_reader.read_show(packed).values
    == frames.flat_map(((levels, _)) => levels.map(level => level.value))
}

// Returns the ticks at which a batch was packed, in a dark show with regular cue points.
fn batch_ends(ticks: Size, cue_every: Size, batch_bytes: BatchBytes) -> List<Int> {
  pieces =
    outputs(List.filled_by(ticks, tick => ([Level.off; 3], tick % cue_every == 0)), batch_bytes)
  List.filled_by(ticks, tick => tick).filter(tick => tick > 0 and not pieces[tick].is_empty())
}

test "a batch ends at the first cue point where it has enough bytes, or enough clips" {
  expect batch_ends(13, cue_every: 2, batch_bytes: 1) == [2, 4, 6, 8, 10, 12]
  expect batch_ends(13, cue_every: 2, batch_bytes: 12) == [4, 8, 12]
  expect batch_ends(13, cue_every: 2, batch_bytes: 13) == [6, 12]
  expect batch_ends(130, cue_every: 2, batch_bytes: 1000) == [64, 128]
}
