// The bits that a strip is written as.

import smear { Output, Writer, decode, encode }
import /simulation { Channel }

test "a strip has a preamble, a block for every eight bytes and a postamble" (bytes: List<u8>) {
  bits = encode(bytes)
  expect bits.size == 325 + 65 * bytes.size.ceil_div(8) + 65
  for block in bits[325..bits.size - 65].chunks(65) { expect block.count(bit => bit) % 2 == 0 }
}

test "a writer gives the same strip in pieces" (pieces: List<List<u8>>) {
  var bits = List<Bool>()
  var strip = Writer.start(edit bits)
  for piece in pieces { strip.write(piece, edit bits) }
  strip.finish(edit bits)
  expect bits == encode(pieces.flat_map(piece => piece))
}

expect encode("nine byte") == encode("nine byte\0\0\0\0\0\0\0")

// Strips that are already written have to read tomorrow, so never change these bits to suit the
// code. A separate program worked them out from the layout.
const archived_bytes = "Written today, read tomorrow.\0\0\0"

const archived_strip = [
  // The preamble
  "00000100011100010010111000000110010010011011100100000101011011010",
  "11001011000011111011011110101110100010000110110001111001110011000",
  "10110100100010100101010011101110110011110111111010011001101010001",
  "10000011101010101111100101000010011111111000010111100011010000000",
  "01000011000101001111010001110010010110111011001101010111111000000",
  // Four blocks
  "00011111111111010010111011110000101100101011001101110010010000110",
  "00000001010100001011101100000011110010000100110100011010001110000",
  "01010100001001001011011000000101001101100100110010010101100101101",
  "01111001110011111100010010100000011000010001110111010001000111110",
  // The postamble
  "01100011110001001101111001001100111001101010001011010001110101100",
]

fn archived_bits() -> List<Bool> { archived_strip.join("").bytes.map(digit => digit == '1') }

test "a strip is written bit for bit as it always was" {
  expect encode(archived_bytes.trim_chars("\0")) == archived_bits()
}

test "a strip from the archive still reads" {
  channel = each(Channel.lorentzian(2.5, 30.0), Channel.gaussian(1.0, 30.0))
  expect decode(channel.read(archived_bits())) == Output { bytes: copy archived_bytes.bytes }
}
