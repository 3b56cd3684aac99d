// Why a file that's written a section at a time holds its frames.
part of show_writer

// A file that begins with these bytes begins with these frames, and has a section after them.
spec fn begins_show(bytes: [u8], controller: Controller, frames: [List<u8>]) -> Bool {
  opaque

  header = Header.new(controller)
  every rest: Rest {
    header_of(bytes + rest.bytes) == header and every tick: Size {
      frame_at(bytes + rest.bytes, tick)
        == if tick < frames.size {
          some(frames[tick])
        } else {
          frame_in_sections(header, rest.bytes, frames.size, tick)
        }
    }
  }
}

proof fn section_adds_frames(
  bytes: [u8],
  controller: Controller,
  frames: [List<u8>],
  section: Section,
  clip: Clip,
) {
  require begins_show(bytes, controller, frames), section.first_tick == frames.size
  require clip.bulbs == controller.bulbs and clip.ticks == section.ticks and clip.ticks > 0
  require packer.means(section.body, clip, controller)

  claim begins_show(bytes + section.stored(controller), controller, frames + clip.frames())

  header = Header.new(controller)
  prove every rest: Rest {
    every tick in frames.size..=Size.largest() {
      frame_in_sections(header, section.stored(controller) + rest.bytes, frames.size, tick)
        == if tick < frames.size + clip.ticks {
          some(clip.frames()[tick - frames.size])
        } else {
          frame_in_sections(header, rest.bytes, frames.size + clip.ticks, tick)
        }
    }
  } by {
    section_reads_back(section, controller, rest.bytes)
  }
}

proof fn section_reads_back(section: Section, controller: Controller, rest: [u8]) {
  require section.ticks > 0

  spec header = Header.new(controller)
  spec end = section.first_tick + section.ticks
  claim every tick: Int {
    frame_in_sections(header, section.stored(controller) + rest, section.first_tick, tick)
      == if tick < end {
        frame_in_body(controller, section.ticks, section.body, tick - section.first_tick)
      } else {
        frame_in_sections(header, rest, end, tick)
      }
  }

  (head, all) = (section.head(), section.stored(controller) + rest)
  opening = container.opening_of(header, section.first_tick, section.ticks, head)
  container.head_ignores_rest(header.format, head, all)
  blocks_read_back(header.format, opening, section.body, rest)
}

proof fn blocks_read_back(format: container.Format, so_far: u64, body: [u8], rest: [u8]) {
  require format is not :lsp1
  decreases body.size

  claim blocks_of(so_far, body).size == blocks_size(format, body.size)
  claim checked_body(format, so_far, body.size, blocks_of(so_far, body) + rest) == body

  block = body[..min(body.size, 4000)]
  checksum = checksum_after(:lsp2, so_far, block)
  all = blocks_of(so_far, body) + rest
  prove checksum_after(format, so_far, block) == checksum
  prove all[..8] == checksum.le_bytes()[..] and all[8..8 + block.size] == block
  prove first_block(format, so_far, body.size, all) == block
  if body.size > 4000 { blocks_read_back(format, checksum, body[4000..], rest) }
}

proof fn end_mark_ends_show(
  bytes: [u8],
  controller: Controller,
  frames: [List<u8>],
  end_mark: Section,
) {
  require begins_show(bytes, controller, frames), end_mark.ticks == 0

  spec file = bytes + end_mark.stored(controller)
  claim header_of(file) == Header.new(controller)
  claim every tick: Size { frame_at(file, tick) == frames.get(tick) }

  rest = Rest { bytes: end_mark.stored(controller) }
  prove every tick: Int {
    frame_in_sections(Header.new(controller), rest.bytes, frames.size, tick) is none
  }
}
