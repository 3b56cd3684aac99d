// Why a file that's written a section at a time holds its frames.
part of show_writer

// A file that begins with these bytes begins with these frames, and has a section after them.
spec fn begins_show(bytes: [u8], controller: Controller, frames: [List<u8>]) -> Bool {
  opaque

  every rest: Rest {
    controller_of(bytes + rest.bytes) == controller and every tick: Size {
      frame_at(bytes + rest.bytes, tick)
        == if tick < frames.size {
          some(frames[tick])
        } else {
          frame_in_sections(controller, rest.bytes, tick - frames.size)
        }
    }
  }
}

proof fn section_adds_frames(
  bytes: [u8],
  controller: Controller,
  frames: [List<u8>],
  section: Section,
  clip: Clip,
) {
  require begins_show(bytes, controller, frames)
  require clip.bulbs == controller.bulbs and clip.ticks == section.ticks and clip.ticks > 0
  require packer.means(section.body, clip, controller.max_effects)

  claim begins_show(
    bytes + section.head(controller) + section.body,
    controller,
    frames + clip.frames(),
  )

  head = section.head(controller)
  prove every rest: Rest {
    every tick in 0..=Size.largest() {
      frame_in_sections(controller, head + section.body + rest.bytes, tick)
        == if tick < clip.ticks {
          some(clip.frames()[tick])
        } else {
          frame_in_sections(controller, rest.bytes, tick - clip.ticks)
        }
    }
  } by {
    container.head_ignores_rest(head, head + section.body + rest.bytes)
  }

  prove every rest: Rest {
    bytes + head + section.body + rest.bytes
      == bytes + Rest { bytes: head + section.body + rest.bytes }.bytes
  }
}

proof fn end_mark_ends_show(
  bytes: [u8],
  controller: Controller,
  frames: [List<u8>],
  end_mark: Section,
) {
  require begins_show(bytes, controller, frames), end_mark.ticks == 0

  spec file = bytes + end_mark.head(controller)
  claim controller_of(file) == controller
  claim every tick: Size { frame_at(file, tick) == frames.get(tick) }

  rest = Rest { bytes: end_mark.head(controller) }
  prove every tick: Int { frame_in_sections(controller, rest.bytes, tick) is none }
}
