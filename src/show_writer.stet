// Packs a show as its frames arrive. Clips don't depend on each other, so a batch of them is packed
// on all cores.
import parallel
import ./clip { Clip }
import ./container { Section }
import ./packer
import ./player { Controller }

// A batch is packed when it reaches either of these, which bounds the memory for a long show.
const batch_clips = 32
const batch_bytes = 128 << 20

pub type ShowWriter {
  controller: Controller,
  ticks: Size = 0,
  packed_ticks: Size = 0,
  batch: List<Clip> = [],
  output: List<u8>,
}

pub fn ShowWriter.new(controller: Controller) -> ShowWriter {
  ShowWriter { controller, output: container.header(controller) }
}

pub fn ShowWriter.push(edit self, frame: [u8], is_cue: Bool) {
  if is_cue or @ticks == 0 {
    if @batch.size >= batch_clips or (@ticks - @packed_ticks) * @controller.bulbs >= batch_bytes {
      @pack_batch()
    }

    @batch.push(Clip.new(@controller.bulbs))
  }

  @batch[@batch.size - 1].push(frame)
  @ticks += 1
}

// Returns the packed bytes that are ready, and haven't been returned before.
pub fn ShowWriter.take_output(edit self) -> List<u8> { @output.take() }

// Returns the rest of the packed bytes.
pub fn ShowWriter.finish(take self) -> List<u8> {
  @pack_batch()
  @put_section(0, [])
  @output
}

fn ShowWriter.pack_batch(edit self) {
  clips = @batch.take()
  max_effects = @controller.max_effects
  bodies = parallel.map(clips, clip => packer.pack(clip, max_effects))
  for at, body in take bodies { @put_section(clips[at].ticks, body) }
}

fn ShowWriter.put_section(edit self, ticks: Size, take body: List<u8>) {
  section = Section { first_tick: @packed_ticks, ticks, body }
  @output.extend(section.head(@controller))
  @output.extend(section.body)
  @packed_ticks += ticks
}
