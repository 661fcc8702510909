import ./plain

test "flipping a clean bit costs four times the pulse's energy" {
  // All zeros, through a pulse whose taps add up to 60.
  window = Window {
    samples: [-60; window_size],
    before: 0,
    block: Block { payload: 0, parity: true },
    after: 0,
  }

  costs = score([10, 20, 30, 0, 0, 0], window)
  expect costs.rows[0][0] == 4 * (100 + 400 + 900)

  // The samples don't show the parity bit that's set, so flipping it removes all of the error.
  expect costs.error == 5600 and costs.rows[0][64] == -5600
}

test "every cost is the change in the squared error" (seed: Int) {
  (taps, window) = plain.any_window(seed)
  bits = plain.bits_of(window)
  error = plain.squared_error(taps, window.samples, bits)
  costs = score(taps, window)
  expect costs.error == error

  for p, pattern in patterns {
    if not suits(pattern, window.block) { continue }
    for start in 0..=last_start(pattern) {
      changed = plain.flipped(bits, pattern, start)
      expect costs.rows[p][start] == plain.squared_error(taps, window.samples, changed) - error
    }
  }
}

expect patterns.all(pattern => pattern % 2 == 1 and pattern.bit_width() <= max_width)
