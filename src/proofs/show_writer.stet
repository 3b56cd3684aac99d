// Why a file that's written a section at a time holds its frames.
part of show_writer

// A file that begins with these bytes begins with these frames, and has a section after them.
spec fn begins_show(bytes: [u8], controller: Controller, frames: [List<u8>]) -> Bool {
  opaque

  header = Header { format: :lsp2, controller }
  every rest: Rest {
    header_of(bytes + rest.bytes) == header and every tick: Size {
      frame_at(bytes + rest.bytes, tick)
        == if tick < frames.size {
          some(frames[tick])
        } else {
          frame_in_sections(header, rest.bytes, frames.size, tick)
        }
    }
  }
}

proof fn section_adds_frames(
  bytes: [u8],
  controller: Controller,
  frames: [List<u8>],
  section: Section,
  clip: Clip,
) {
  require begins_show(bytes, controller, frames), section.first_tick == frames.size
  require clip.bulbs == controller.bulbs and clip.ticks == section.ticks and clip.ticks > 0
  require packer.means(section.body, clip, controller.max_effects)

  claim begins_show(bytes + section.stored(controller), controller, frames + clip.frames())

  prove every rest: Rest {
    bytes + section.stored(controller) + rest.bytes
      == bytes + Rest { bytes: section.stored(controller) + rest.bytes }.bytes
  }
}

proof fn end_mark_ends_show(
  bytes: [u8],
  controller: Controller,
  frames: [List<u8>],
  end_mark: Section,
) {
  require begins_show(bytes, controller, frames), end_mark.ticks == 0

  spec file = bytes + end_mark.stored(controller)
  claim header_of(file) == Header { format: :lsp2, controller }
  claim every tick: Size { frame_at(file, tick) == frames.get(tick) }

  rest = Rest { bytes: end_mark.stored(controller) }
  prove every tick: Int {
    frame_in_sections(Header { format: :lsp2, controller }, rest.bytes, frames.size, tick) is none
  }
}
