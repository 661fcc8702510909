// When flat blocks cut a scanned strip short, and when it outlasts them.

import smear { decode, encode, scan_both_ways }
import /core/plain
import /tests/helpers/checks { whole_blocks }
import /tests/helpers/expected { cut, damaged, whole }
import /tests/helpers/strips {
  alternating, digits, hiss, overwritten, peaked_head, plain_head, silence, strip_a, strip_b,
  strip_c, with_misread_postamble, written_as,
}

test "a strip that runs into hiss is cut short with its sixteenth flat block" {
  capture = strip_a()[..600] + hiss(10_000)
  expect scan_both_ways(capture)
    == [damaged(cut(0, 1690, digits.bytes[..32]), capture, 160, whole_blocks(4, 19))]
}

test "the search goes on after a strip is cut short by silence" {
  capture = with_misread_postamble(664)[..715] + silence(5000) + strip_b()
  expect scan_both_ways(capture) == [
    damaged(cut(0, 1755, digits), capture, 168, whole_blocks(5, 20)),
    whole(5715, 6170, "Smeared!"),
  ]
}

test "a strip outlasts 15 flat blocks, and only a reader gets what follows 16" {
  var capture = overwritten(strip_c(), 485, hiss(915))
  expect scan_both_ways(capture) == [damaged(whole(0, 2990), capture, 320, whole_blocks(2, 16))]

  capture = overwritten(strip_c(), 485, hiss(980))
  expect scan_both_ways(capture) == [damaged(cut(0, 1560), capture, 144, whole_blocks(2, 17))]
  bytes = decode(capture).bytes
  expect bytes.size == 320 and bytes[144..] == digits.repeat(8).bytes[144..]
}

test "a sound block sets the count of flat ones back to zero" {
  capture = overwritten(overwritten(strip_c(), 485, hiss(915)), 1525, hiss(915))
  expect scan_both_ways(capture)
    == [damaged(whole(0, 2990), capture, 320, whole_blocks(2, 16) + whole_blocks(18, 32))]
}

test "a block that only fits badly isn't flat, and sets the count of flat ones back to zero" {
  var capture = overwritten(strip_c(), 485, alternating(1955, 20_000))
  expect scan_both_ways(capture) == [damaged(whole(0, 2990), capture, 320, whole_blocks(2, 32))]

  capture = overwritten(overwritten(capture, 485, hiss(915)), 1525, hiss(915))
  expect scan_both_ways(capture) == [damaged(whole(0, 2990), capture, 320, whole_blocks(2, 32))]
}

test "a dropout in the preamble makes every block doubtful, and none of them flat" {
  capture = overwritten(strip_c(), 100, silence(100))
  expect scan_both_ways(capture)
    == [damaged(whole(0, 2990, digits.repeat(8)), capture, 320, whole_blocks(0, 39))]
}

test "a strip is whole if its sixteenth flat block is its last, and not if one more follows" {
  var capture = overwritten(strip_c(), 1915, hiss(980))
  expect scan_both_ways(capture) == [damaged(whole(0, 2990), capture, 320, whole_blocks(24, 39))]

  capture = overwritten(strip_c(), 1850, hiss(980))
  expect scan_both_ways(capture) == [damaged(cut(0, 2925), capture, 312, whole_blocks(23, 38))]
}

test "a strip ends once, whether the next one cuts it short before blank tape does, or with it" {
  (gap, end, blocks) = each((1079, 1689, 19), (1080, 1690, 20), (1081, 1690, 20))
  capture = strip_a()[..600] + hiss(gap) + strip_b()
  expect scan_both_ways(capture) == [
    damaged(cut(0, end), capture, 8 * blocks, whole_blocks(4, blocks - 1)),
    whole(600 + gap, 1055 + gap, "Smeared!"),
  ]
}

test "each strip counts its flat blocks from zero" {
  capture = strip_a()[..600] + hiss(700) + strip_a()[..325] + hiss(5000)
  expect scan_both_ways(capture) == [
    damaged(cut(0, 1310), capture, 112, whole_blocks(4, 13)),
    damaged(cut(1300, 2730), capture, 128, whole_blocks(0, 15)),
  ]
}

test "blank tape cuts a strip short before the capture's end does, even as it's finished" {
  size = each(1689, 1690, 1691, 1755, 2024, 2025)
  capture = strip_a()[..600] + hiss(size - 600)
  expect scan_both_ways(capture).map(strip => strip.end) == [min(size, 1690)]
}

// The first 20 blocks are written as one long run, whose last flat stretch reaches the next too.
fn flat_data() -> List<u8> { written_as(0, 20) + digits.bytes }

test "a clean strip reads back, though its own data makes 16 flat blocks in a row" {
  capture = each(peaked_head, plain_head).read(encode(flat_data()))
  for block in 0..25 { expect plain.is_flat(capture, block) == (block <= 20) }
  expect scan_both_ways(capture)
    == [damaged(whole(0, 2015, flat_data()), capture, 200, whole_blocks(0, 20))]
}

test "flat data cuts a strip short as soon as one of its samples is off" {
  (at, end) = each((100, 1430), (400, 1430), (1429, 1430), (1430, 1495), (1754, 1755), (1755, 2015))
  var capture = plain_head.read(encode(flat_data()))
  capture[at] += 1
  expect scan_both_ways(capture).map(strip => (strip.end, strip.is_whole)) == [(end, end == 2015)]
}

test "silence that continues a clean strip exactly can't be told from its data" {
  capture = strip_a()[..325] + silence(2015 - 325)
  expect capture == peaked_head.read(encode(written_as(0, 26)))[..2015]
  expect scan_both_ways(capture).map(strip => strip.end) == [2015]
}
