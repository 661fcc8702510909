test "a reader lets ten of the postamble's first 60 bits be misread, and no more" {
  (count, start) = (each(10, 11), each(0, 49))
  misread = ((u64(1) << count) - 1) << start
  unseen = each(u64(0), u64(0xf) << 60)
  bits = postamble.payload ^ misread ^ unseen

  // These samples neither fit the postamble nor are silent, so only the bits can decide.
  var samples: [Sample; block_bits] = [0; block_bits]
  samples[64] = 512
  expect is_postamble_for_reader(bits, [100, 0, 0, 0, 0, 0], 0.0, samples) == (count == 10)
}

test "a scanner lets four of the postamble's first 60 bits be misread, and no more" {
  (count, start) = (each(4, 5), each(0, 55))
  wrong = ((u64(1) << count) - 1) << start
  unseen = each(u64(0), u64(0xf) << 60)
  expect landmark_for_scanner(postamble.payload ^ wrong ^ unseen)
    == if count == 4 { :postamble } else { none }
}

test "a scanner lets four of the first 60 bits of a preamble's end be misread, and no more" {
  (count, start) = (each(4, 5), each(0, 55))
  wrong = ((u64(1) << count) - 1) << start
  unseen = each(u64(0), u64(0xf) << 60)
  written = List.filled_by(64, at => u64(preamble[260 + at]) << at).sum()
  expect landmark_for_scanner(written ^ wrong ^ unseen)
    == if count == 4 { :preamble_end } else { none }
}

// No bits are near to both landmarks, so it doesn't matter which is tried first.
expect count_misread(preamble_end, postamble.payload) > 2 * max_misread_for_scanner

test "the postamble may leave three times the preamble's noise power, and no more" {
  // The first five samples hold a spike, since they mustn't count.
  var samples: [Sample; block_bits] = [512; block_bits]
  for n in 5..65 {
    (newest, oldest) = (postamble.bit(n), postamble.bit(n - 5))
    samples[n] = (if newest { 100 } else { -100 }) + (if oldest { -40 } else { 40 })
  }

  // These misses have a mean square of 300, or a little more.
  beyond = each(i16(0), 1)
  samples[5] += 120
  samples[64] -= 60 + beyond
  expect fits_postamble([100, 0, 0, 0, 0, -40], 10.0, samples) == (beyond == 0)
}

test "the postamble must leave less than half of the samples' variance about their own mean" {
  var samples: [Sample; block_bits] = [512; block_bits]
  for n in 5..65 {
    samples[n] = if postamble.bit(n) { 175 } else { -25 }
  }

  // These misses bring it to exactly half, or a little less.
  within = each(i16(0), 1)
  samples[5] -= 150
  samples[64] -= 50 + within
  expect fits_postamble([100, 0, 0, 0, 0, 0], 1000.0, samples) == (within == 1)
}
