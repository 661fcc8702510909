// A round trip can't see a count that the writer and the reader both get wrong.
test "a block far along a strip is scrambled with its own key" {
  number = each(255, 256, 65_535, 65_536, (1 << 32) - 1, 1 << 32, (1 << 55) - 1)
  var strip = Writer { blocks: number }, bits = List<Bool>(), expected = List<Bool>()
  strip.write([0; 2 * block_bytes], edit bits)
  for at in [number, number + 1] { put(Block.of(layout.scramble(0, at)), edit expected) }
  expect bits == expected
}
