test "a strip has a preamble, a block for every eight bytes and a postamble" (bytes: List<u8>) {
  bits = encode(bytes)
  expect bits.size == 325 + 65 * bytes.size.ceil_div(8) + 65
  for block in bits[325..bits.size - 65].chunks(65) { expect block.count(bit => bit) % 2 == 0 }
}

test "a writer gives the same strip in pieces" (pieces: List<List<u8>>) {
  var bits = List<Bool>()
  var strip = Writer.start(edit bits)
  for piece in pieces { strip.write(piece, edit bits) }
  strip.finish(edit bits)
  expect bits == encode(pieces.flat_map(piece => piece))
}

expect encode("nine byte") == encode("nine byte\0\0\0\0\0\0\0")
