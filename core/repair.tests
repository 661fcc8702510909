import ./costs { Window }
import ./plain

test "a patch has the least squared error of the listed patterns that restore parity" (seed: Int) {
  (taps, window) = plain.any_window(seed)
  bits = plain.bits_of(window)
  patch = choose_patch(window.block, costs.score(taps, window))
  expect (patch is none) == plain.has_even_block(bits)

  flip = patch else return
  fixes = plain.even_readings(bits, patterns)
  expect plain.bits_of(Window { ..window, block: flip.apply(window.block) })
    == fixes.min_by(fix => plain.squared_error(taps, window.samples, fix))
}

test "a bit is doubtful if the winner or a close rival flips it" (seed: Int) {
  (taps, window) = plain.any_window(seed)
  bits = plain.bits_of(window)
  readings = plain.even_readings(bits, patterns)
  errors = readings.map(reading => plain.squared_error(taps, window.samples, reading))
  winner = if plain.has_even_block(bits) {
    plain.squared_error(taps, window.samples, bits)
  } else {
    errors.min() else panic("one bit always restores parity")
  }

  var expected: u64 = 0
  for i, reading in readings {
    if 8 * errors[i] > 9 * winner { continue }
    for at in 0..64 {
      if reading[5 + at] != bits[5 + at] { expected |= u64(1) << at }
    }
  }

  scored = costs.score(taps, window)
  expect doubtful_bits(window.block, scored, choose_patch(window.block, scored)) == expected
}

test "a rival is close with up to an eighth more error, and no more" {
  (passing, failing) = (Block.of(0), Block { payload: 0, parity: true })
  beyond = each(i32(0), 1)
  var table = Costs { error: 800, rows: [[9999; 65]; pattern_count] }
  table.rows[1][10] = 100 + beyond
  expect doubtful_bits(passing, table, none) == if beyond == 0 { 0b11 << 10 } else { 0 }

  // The patch brings the error to 880, and the margin grows with it.
  table.rows[0][0] = 80
  table.rows[0][20] = 190 + beyond
  expect doubtful_bits(failing, table, choose_patch(failing, table))
    == if beyond == 0 { 1 | (1 << 20) } else { 1 }
}
