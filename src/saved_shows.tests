// A packed show of each format, as the first release to write that format wrote it. People keep
// such files, so every later release has to play these. Don't pack one again to make a test pass.
import codec
import ./samples { Packed }

// It has every opcode that doesn't need props, and numbers of more than one byte.
pub fn lsp1() -> Packed {
  Packed { bulbs: 24, values: frames_without_props(), file: lsp1_file() }
}

// The same show.
pub fn lsp2() -> Packed { Packed { ..lsp1(), file: lsp2_file() } }

// A show with a dim, a chase under it and a pixel mirror.
pub fn lsp3() -> Packed {
  Packed { bulbs: 36, values: frames_with_props(), file: lsp3_file() }
}

fn lsp1_file() -> List<u8> {
  concat([
    ['L', 'S', 'P', '1', 24, 0, 0, 0, 44, 1],
    concat([
      [6, 27, 0x79, 0x2b, 0xa4, 0x28],  // Six ticks, in 27 bytes.
      [94, 23, 12, 0, 1],               // A mirror.
      [89, 0],
      "lightpacking",
      [8],
      [187, 1, 2, 0, 2, 2, 24],  // A fade, at every second tick.
    ]),
    concat([
      [4, 47, 0x74, 0x1d, 0x6a, 0x0f],  // Four ticks, in 47 bytes.
      [93, 12, 12, 0, 1],               // A repeat.
      [89, 0],
      "Merry Christ",
      [0],
      [180, 1, 1, 0, 2, 1],  // A shift to the left, and the bulbs that enter it.
      [1, 11, 'm', 1, 11, 'm', 0, 1, 11, 'a', 1, 11, 'a', 0, 1, 11, 's', 1, 11, 's', 0],
    ]),
    [130, 1, 6, 0x77, 0x6d, 0x8e, 0x23, 186, 1, 0, '.', 136, 8],  // A fill that lasts 130 ticks.
    [0, 0, 0x3b, 0xd5, 0x7d, 0x2e],                               // The end.
  ])
}

fn frames_without_props() -> List<u8> {
  concat([
    "lightpackinggnikcapthgil".repeat(2),
    "mjhiuqbdljohhojldbquihjm".repeat(2),
    "nkijvrcemkpiipkmecrvjikn".repeat(2),
    "Merry Christ".repeat(2),
    "erry Christm".repeat(2),
    "rry Christma".repeat(2),
    "ry Christmas".repeat(2),
    ".".repeat(24 * 130),
  ])
}

fn lsp2_file() -> List<u8> {
  hex = [
    "4c535032 18000000 2c01",
    "06 1b 0000000000000000 02683dcbe6190ab6",
    "5e170c0001 59006c696768747061636b696e67 08 bb0102000202 18",
    "04 2f 02683dcbe6190ab6 206c5b371a61b963",
    "5d0c0c0001 59004d6572727920436872697374 00",
    "b40101000201 010b6d010b6d00 010b61010b6100 010b73010b7300",
    "8201 06 206c5b371a61b963 7a4795386e46e225 ba01002e 8808",
    "00 00 7a4795386e46e225 e414e01cb98188bd",
  ]

  codec.from_hex(hex.join("").replace(" ", "")) else panic("it isn't hex")
}

fn lsp3_file() -> List<u8> {
  hex = [
    "4c535033240000002000064400000000000000009f7a706a0107d617cf088102000501c7089802120501a701",
    "1d000401a70706030401df08004d65727279204368726973746d61732121210017606900175f720017182000",
    "174c72001743730006449f7a706a0107d6170f4771dca92c1ddacf088102000501c7089802120501a7011d00",
    "0401a70706030401df08004d65727279204368726973746d61732121210017606900175f720017182000174c",
    "72001743730000000f4771dca92c1dda1fcf68e3f6f2ae3d",
  ]

  codec.from_hex(hex.join("")) else panic("it isn't hex")
}

// Twelve ticks of two props of 18 bulbs.
fn frames_with_props() -> List<u8> {
  List.filled_by(12 * 36, cell => {
    (tick, bulb) = (cell / 36, cell % 36)
    source = if bulb < 18 { bulb } else { 33 - bulb + 2 * (bulb % 3) }
    u8("Merry Christmas!!!".bytes[(source - 3 * tick).floor_mod(18)] * (12 - tick % 6) / 12)
  })
}
