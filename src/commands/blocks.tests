// Sections that are long enough to take several blocks, each with its own checksum.
import server/scenarios { run_command }
import ../container
import ../main { pack_show, play_piped, with_tool }
import ../plain_reader
import ../plain_writer
import ../samples { noise }
import ./damage { with_bit_changed }
import ./splices { check_splice }

test "a frame goes out within 4,096 packed bytes, and not at the next cue point" with scenarios {
  bulbs = each(100, 10_000)
  values = noise(40_000)
  with_tool(() => {
    packed = pack_show(values, bulbs, "--max-effects 0").file
    tick_size = packed.size / (values.size / bulbs) + 1
    for arrived in 5000..packed.size by 5000 {
      (exit_code, shown) = play_piped(packed[..arrived])
      expect exit_code == 1 and values.starts_with(shown)
      expect shown.size / bulbs >= (arrived - 4096) / tick_size
    }
  })
}

test "a body may end at a block's end, or just beside it" with scenarios {
  // One tick of values takes five more bytes than it has bulbs.
  body_size = each(4000, 8000) + each(-1, 0, 1)
  values = List.filled_by(2 * (body_size - 5), at => u8(1 + at % 251))
  with_tool(() => {
    packed = pack_show(values, bulbs: body_size - 5, "--cue 1 --max-effects 0").file
    expect plain_reader.read_show(packed).sections[0].1.size == body_size
    expect play_piped(packed) == (0, copy values)
    expect play_piped(packed, from: 1) == (0, copy values[body_size - 5..])
  })
}

// Two cue points, each with four ticks in three blocks.
const blocks_bulbs = 2500
const blocks_head_size = 11
const blocks_options = "--cue 4 --max-effects 0"

test "damage to any block stops the show there, but not from a later cue point" with scenarios {
  values = noise(8 * blocks_bulbs)
  with_tool(() => {
    packed = pack_show(values, blocks_bulbs, blocks_options).file
    parts = plain_writer.parts(:lsp2, blocks_bulbs, 0, plain_reader.read_show(packed).sections)
    expect packed == parts.flat_map(part => part)

    // Only the start of the first section's head says where the second section is.
    (first_block, cue) = (parts[0].size + blocks_head_size, parts[0].size + parts[1].size)
    bad_link = with_bit_changed(packed, first_block - 1)
    expect play_piped(bad_link) == (1, List<u8>())
    expect play_piped(bad_link, from: 4) == (0, copy values[4 * blocks_bulbs..])

    for block, ticks_before in [0, 1, 3] {
      start = first_block + block * 4008
      for at in [start, start + 7, start + 8, min(start + 4008, cue) - 1] {
        changed = with_bit_changed(packed, at)
        expect play_piped(changed) == (1, copy values[..ticks_before * blocks_bulbs])
        expect run_command("info -", input: changed).exit_code == 1
        expect play_piped(changed, from: 4) == (0, copy values[4 * blocks_bulbs..])
      }
    }
  })
}

test "blocks that were swapped, repeated or dropped are refused" with scenarios {
  values = noise(8 * blocks_bulbs)
  with_tool(() => {
    packed = pack_show(values, blocks_bulbs, blocks_options).file
    start = container.header_size + blocks_head_size
    blocks = [packed[start..start + 4008], packed[start + 4008..start + 8016]]
    order: List<Int> = each([1, 0], [0, 0], [1, 1], [0], [1], [], [0, 0, 1], [0, 1, 1])
    changed =
      concat([packed[..start], order.flat_map(id => copy blocks[id]), packed[start + 8016..]])
    (exit_code, shown) = play_piped(changed)
    expect exit_code == 1 and values.starts_with(shown)
  })
}

test "two joined shows are refused, even if they agree for many blocks first" with scenarios {
  values = noise(8 * blocks_bulbs)
  var changed = copy values
  for at in [each(0, 2 * blocks_bulbs), values.size - 1] { changed[at] ^= 1 }
  with_tool(() => {
    first = pack_show(values, blocks_bulbs, blocks_options)
    second = pack_show(changed, blocks_bulbs, blocks_options)

    // They only differ in two bulbs and in checksums, so these are the joins at each one's edges.
    agrees_at = List.filled_by(first.file.size, at => first.file[at] == second.file[at])
    for join in 1..first.file.size {
      if agrees_at[join] != agrees_at[join - 1] { _ = check_splice(first, join, second, join) }
    }
  })
}
