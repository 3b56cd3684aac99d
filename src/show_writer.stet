// Packs a show as its frames arrive. Clips don't depend on each other, so a batch of them is packed
// on all cores.
part proofs/show_writer

import parallel
import ./clip { Clip }
import ./container {
  Header, Section, blocks_of, blocks_size, checked_body, checksum_after, first_block, frame_at,
  frame_in_body, frame_in_sections, header_of,
}
import ./controller { Controller }
import ./instructions { Rest }
import ./packer
import ./props { Prop }

// A batch is packed at the first cue point where it has reached either of these, which bounds the
// memory for a long show.
const batch_clips = 32
const default_batch_bytes = 128 << 20

// The limits here and in the claims are README.md's, written out so that the constants can't move
// them. Tests use smaller batches.
pub type BatchBytes = Int where 1 <= it <= 128 << 20

pub type ShowWriter {
  controller: Controller,
  props: List<Prop>,
  batch_bytes: BatchBytes,
  pub readonly ticks: Size = 0,
  packed_ticks: Size = 0,
  link: u64 = 0,  // The last checksum that was written.
  batch: List<Clip> = [],
  output: List<u8>,
  pub readonly pushed: ProofOnly<List<List<u8>>> = proof_only([]),  // Every frame so far.
  pub readonly taken: ProofOnly<List<u8>> = proof_only([]),  // All that `take_output` has returned.
}
  claim @controller.knows_props == (@props.size > 0)

  // Every tick is either packed or waiting in the batch.
  claim @packed_ticks + ticks_in(@batch) == @ticks
  claim every clip in @batch { clip.bulbs == @controller.bulbs and clip.ticks > 0 }

  // The bytes so far hold the frames that have been packed, and the batch holds the others.
  claim @pushed.size == @ticks and @pushed[@packed_ticks..] == frames_in(@batch)
  claim begins_show(@taken + @output, @controller, @pushed[..@packed_ticks])

  // What waits is bounded, apart from the clip that's still arriving.
  claim @batch.size <= 32
  claim if @batch.size > 0 {
    ticks_in(@batch[..@batch.size - 1]) * @controller.bulbs < @batch_bytes
  }

spec fn ticks_in(clips: [Clip]) -> Int { clips.sum(clip => clip.ticks) }

spec fn frames_in(clips: [Clip]) -> List<List<u8>> { clips.flat_map(clip => clip.frames()) }

pub fn ShowWriter.new(
  controller: Controller,
  batch_bytes: BatchBytes = default_batch_bytes,
  props: [Prop] = [],
) -> ShowWriter {
  proved require controller.knows_props == (props.size > 0)

  claim result.controller == controller and result.pushed == [] and result.taken == []

  ShowWriter { controller, props, batch_bytes, output: Header.new(controller).bytes() }
}

pub fn ShowWriter.push(edit self, frame: [u8], is_cue: Bool) {
  require frame.size == @controller.bulbs

  claim @pushed == old @pushed + [frame] and @taken == old @taken

  // A cue point ends the clip that was arriving.
  claim if is_cue { @batch.last() is some(clip) and clip.ticks == 1 }

  if is_cue or @ticks == 0 {
    if @batch.size >= batch_clips or (@ticks - @packed_ticks) * @controller.bulbs >= @batch_bytes {
      @pack_batch()
    }

    @batch.push(Clip.new(@controller.bulbs))
  }

  @batch[@batch.size - 1].push(frame)
  @ticks += 1
  @pushed = proof_only(@pushed + [frame])
}

// Returns the packed bytes that are ready, and haven't been returned before.
pub fn ShowWriter.take_output(edit self) -> List<u8> {
  claim result == old @output and @output == []
  claim @taken == old @taken + result and @pushed == old @pushed

  @taken = proof_only(@taken + @output)
  @output.take()
}

// Returns the rest of the packed bytes.
pub fn ShowWriter.finish(take self) -> List<u8> {
  // The whole file has just the frames that were pushed, and the controller's limit.
  claim every tick: Size {
    frame_at(old @taken + result, tick) == (old @pushed).get(tick)
  }

  claim header_of(old @taken + result) == Header {
    format: if old @controller.knows_props { :lsp3 } else { :lsp2 },
    controller: old @controller,
  }

  @pack_batch()
  end_mark = Section { first_tick: @packed_ticks, ticks: 0, link: @link, body: [] }
  proof end_mark_ends_show(@taken + @output, @controller, @pushed, end_mark)
  _ = end_mark.put(edit @output, @controller)
  @output
}

fn ShowWriter.pack_batch(edit self) {
  claim @batch.is_empty() and @pushed == old @pushed and @taken == old @taken

  clips = @batch.take()
  bodies = parallel.map(clips, clip => packer.pack(clip, @controller, @props))
  for at, body in take bodies {
    invariant @pushed[@packed_ticks..] == frames_in(clips[at..])

    // The bytes so far hold just the frames that have been packed.
    invariant begins_show(@taken + @output, @controller, @pushed[..@packed_ticks])

    section = Section { first_tick: @packed_ticks, ticks: clips[at].ticks, link: @link, body }

    // The packer has checked that the body means the clip, whose frames are the next ones pushed.
    prove packer.means(section.body, clips[at], @controller)
    prove @pushed[..@packed_ticks + section.ticks] == @pushed[..@packed_ticks] + clips[at].frames()
    proof section_adds_frames(
      @taken + @output,
      @controller,
      @pushed[..@packed_ticks],
      section,
      clips[at],
    )
    @link = section.put(edit @output, @controller)
    @packed_ticks += section.ticks
  }
}
