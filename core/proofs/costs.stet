// Why the terms that `score` adds up are the true change in the squared error.

part of costs

// The most samples that a pattern's bits can reach.
const reach = max_width + memory

spec fn Window.miss(self, taps: [Tap; tap_count], n: Int) -> Int {
  model.miss(taps, @samples, @bits(), n)
}

// The sign of the block's bit `at`.
spec fn Window.sign(self, at: Int) -> Int { model.sign_at(@bits(), memory + at) }

// How well the misses from sample `at` on match the pulse.
spec fn Window.matched(self, taps: [Tap; tap_count], at: Int) -> Int {
  taps[0] * @miss(taps, at)
    + taps[1] * @miss(taps, at + 1)
    + taps[2] * @miss(taps, at + 2)
    + taps[3] * @miss(taps, at + 3)
    + taps[4] * @miss(taps, at + 4)
    + taps[5] * @miss(taps, at + 5)
}

spec fn tap_at(taps: [Tap; tap_count], k: Int) -> Int {
  if 0 <= k < tap_count { taps[k] } else { 0 }
}

spec fn exact_overlap(taps: [Tap; tap_count], distance: Int) -> Int {
  taps[0] * tap_at(taps, distance)
    + taps[1] * tap_at(taps, distance + 1)
    + taps[2] * tap_at(taps, distance + 2)
    + taps[3] * tap_at(taps, distance + 3)
    + taps[4] * tap_at(taps, distance + 4)
    + taps[5] * tap_at(taps, distance + 5)
}

spec fn overlap_so_far(taps: [Tap; tap_count], distance: Int, count: Int) -> Int {
  decreases count

  if count <= 0 { return 0 }
  overlap_so_far(taps, distance, count - 1)
    + tap_at(taps, count - 1) * tap_at(taps, count - 1 + distance)
}

// What `terms[distance][at]` should be.
spec fn Window.term(self, taps: [Tap; tap_count], distance: Int, at: Int) -> Int {
  opaque
  if distance == 0 {
    4 * (exact_overlap(taps, 0) + @sign(at) * @matched(taps, at))
  } else {
    8 * exact_overlap(taps, distance) * @sign(at) * @sign(at + distance)
  }
}

// The terms for the pattern's bit i, alone and with each later bit.
spec fn Window.terms_from(self, taps: [Tap; tap_count], pattern: u8, start: Int, i: Int) -> Int {
  if not model.is_set(pattern, i) { return 0 }
  @term(taps, 0, start + i)
    + (if model.is_set(pattern, i + 1) { @term(taps, 1, start + i) } else { 0 })
    + (if model.is_set(pattern, i + 2) { @term(taps, 2, start + i) } else { 0 })
    + (if model.is_set(pattern, i + 3) { @term(taps, 3, start + i) } else { 0 })
    + (if model.is_set(pattern, i + 4) { @term(taps, 4, start + i) } else { 0 })
}

spec fn Window.terms(self, taps: [Tap; tap_count], pattern: u8, start: Int) -> Int {
  @terms_from(taps, pattern, start, 0)
    + @terms_from(taps, pattern, start, 1)
    + @terms_from(taps, pattern, start, 2)
    + @terms_from(taps, pattern, start, 3)
    + @terms_from(taps, pattern, start, 4)
}

// What each stage of `score` has worked out.
spec fn are_signs(signs: Signs, window: Window) -> Bool {
  every at in 0..memory + window_size { signs[at] == model.sign_at(window.bits(), at) }
}

spec fn are_residuals(residuals: Residuals, taps: [Tap; tap_count], window: Window) -> Bool {
  every n in 0..padded_size { residuals[n] == window.miss(taps, n) }
}

spec fn are_terms(terms: Terms, taps: [Tap; tap_count], window: Window, rows: Int) -> Bool {
  require rows <= max_width

  every distance in 0..rows {
    every at in 0..block_bits - distance { terms[distance][at] == window.term(taps, distance, at) }
  }
}

proof fn no_error_past_the_end(taps: [Tap; tap_count], window: Window, count: Int) {
  require count >= window_size
  claim model.squared_error(taps, window.samples, window.bits(), count) == window.error(taps)
  decreases count

  if count > window_size { no_error_past_the_end(taps, window, count - 1) }
}

// A flip only moves the misses of the samples that it reaches. Expanding their squares, and
// gathering the products by the bits that they come from, gives the terms.
proof fn terms_are_the_cost(taps: [Tap; tap_count], a: Window, pattern: u8, start: Int) {
  require 0 <= start < block_bits, start <= last_start(pattern), pattern.bit_width() <= max_width
  claim a.flipped(pattern, start).error(taps) == a.error(taps) + a.terms(taps, pattern, start)

  b = a.flipped(pattern, start)
  prove every at in -memory..window_size {
    b.sign(at) == a.sign(at) - 2 * a.taken(pattern, start, at - start)
  } by {
    unfold a.taken(pattern, start, at - start)
  }

  prove is_flip(a, b, pattern, start)
  flipping_adds(taps, a, b, pattern, start, reach)
  (from, to) = (min(start + reach, window_size), max(start + reach, window_size))
  prove every n in from..to { a.miss(taps, n) == b.miss(taps, n) } by {
    flipping_moves_a_miss(taps, a, b, pattern, start, n - start)
  }

  equal_misses_cancel(taps, a.samples, a.bits(), b.bits(), from, to)
  squares_expand(taps, a, pattern, start)
  prove every i in 0..max_width {
    a.products_from(taps, pattern, start, i) == a.terms_from(taps, pattern, start, i)
  } by {
    products_are_terms(taps, a, pattern, start, i)
  }
}

// The sign that the pattern takes from its bit i, or 0 if it leaves that bit alone.
spec fn Window.taken(self, pattern: u8, start: Int, i: Int) -> Int {
  opaque
  if model.is_set(pattern, i) { @sign(start + i) } else { 0 }
}

// Whether b is a with the pattern flipped.
spec fn is_flip(a: Window, b: Window, pattern: u8, start: Int) -> Bool {
  0 <= start
    and start + pattern.bit_width() <= block_bits
    and pattern.bit_width() <= max_width
    and a.samples == b.samples
    and every at in -memory..window_size {
      b.sign(at) == a.sign(at) - 2 * a.taken(pattern, start, at - start)
    }
}

// Half of what flipping the pattern adds to the miss of sample `start + k`.
spec fn Window.moved(self, taps: [Tap; tap_count], pattern: u8, start: Int, k: Int) -> Int {
  @taken(pattern, start, 0) * tap_at(taps, k)
    + @taken(pattern, start, 1) * tap_at(taps, k - 1)
    + @taken(pattern, start, 2) * tap_at(taps, k - 2)
    + @taken(pattern, start, 3) * tap_at(taps, k - 3)
    + @taken(pattern, start, 4) * tap_at(taps, k - 4)
}

proof fn flipping_moves_a_miss(
  taps: [Tap; tap_count],
  a: Window,
  b: Window,
  pattern: u8,
  start: Int,
  k: Int,
) {
  require is_flip(a, b, pattern, start)
  claim b.miss(taps, start + k) == a.miss(taps, start + k) + 2 * a.moved(taps, pattern, start, k)

  // Each miss is a sum over six bits.
  unfold model.miss(taps, a.samples, a.bits(), start + k)

  // So is the flipped one, and only the pattern's bits differ.
  unfold model.miss(taps, b.samples, b.bits(), start + k)
  prove every i in -memory - max_width..reach {
    if i < 0 or i >= max_width or start + i >= block_bits { a.taken(pattern, start, i) == 0 }
  }

  // Which taps those bits meet depends on the sample.
  if 0 <= k < reach { cases k }
}

// What flipping the pattern adds to the squared error of `count` samples, from `start` on.
spec fn Window.added(self, taps: [Tap; tap_count], pattern: u8, start: Int, count: Int) -> Int {
  decreases count

  if count <= 0 { return 0 }
  moved = @moved(taps, pattern, start, count - 1)
  @added(taps, pattern, start, count - 1) + 4 * moved * (moved + @miss(taps, start + count - 1))
}

proof fn flipping_adds(
  taps: [Tap; tap_count],
  a: Window,
  b: Window,
  pattern: u8,
  start: Int,
  count: Int,
) {
  require is_flip(a, b, pattern, start), count >= 0
  claim model.squared_error(taps, b.samples, b.bits(), start + count)
    == model.squared_error(taps, a.samples, a.bits(), start + count)
      + a.added(taps, pattern, start, count)
  decreases count

  if count == 0 {
    prove every n in 0..start { a.miss(taps, n) == b.miss(taps, n) } by {
      flipping_moves_a_miss(taps, a, b, pattern, start, n - start)
    }

    equal_misses_cancel(taps, a.samples, a.bits(), b.bits(), 0, start)
  } else {
    flipping_adds(taps, a, b, pattern, start, count - 1)
    flipping_moves_a_miss(taps, a, b, pattern, start, count - 1)
  }
}

// Samples that two readings miss by the same amount add nothing to the gap between their errors.
proof fn equal_misses_cancel(
  taps: [Tap; tap_count],
  samples: [Sample],
  a: [Bool],
  b: [Bool],
  from: Int,
  to: Int,
) {
  require 0 <= from <= to
  require every n in from..to {
    model.miss(taps, samples, a, n) == model.miss(taps, samples, b, n)
  }

  claim model.squared_error(taps, samples, b, to) - model.squared_error(taps, samples, a, to)
    == model.squared_error(taps, samples, b, from) - model.squared_error(taps, samples, a, from)
  decreases to

  if from < to { equal_misses_cancel(taps, samples, a, b, from, to - 1) }
}

// The same as `terms_from`, but as a polynomial with no cases.
spec fn Window.products_from(self, taps: [Tap; tap_count], pattern: u8, start: Int, i: Int) -> Int {
  4 * @taken(pattern, start, i) * (
    @matched(taps, start + i) + @taken(pattern, start, i) * exact_overlap(taps, 0)
      + 2 * @taken(pattern, start, i + 1) * exact_overlap(taps, 1)
      + 2 * @taken(pattern, start, i + 2) * exact_overlap(taps, 2)
      + 2 * @taken(pattern, start, i + 3) * exact_overlap(taps, 3)
      + 2 * @taken(pattern, start, i + 4) * exact_overlap(taps, 4)
  )
}

proof fn squares_expand(taps: [Tap; tap_count], a: Window, pattern: u8, start: Int) {
  require every i in max_width..2 * max_width { a.taken(pattern, start, i) == 0 }
  claim a.added(taps, pattern, start, reach)
    == a.products_from(taps, pattern, start, 0)
      + a.products_from(taps, pattern, start, 1)
      + a.products_from(taps, pattern, start, 2)
      + a.products_from(taps, pattern, start, 3)
      + a.products_from(taps, pattern, start, 4)

  unfold a.added(taps, pattern, start, reach) 11
}

proof fn products_are_terms(taps: [Tap; tap_count], a: Window, pattern: u8, start: Int, i: Int) {
  claim a.products_from(taps, pattern, start, i) == a.terms_from(taps, pattern, start, i)

  prove every j in i..i + max_width {
    a.taken(pattern, start, j) == if model.is_set(pattern, j) { a.sign(start + j) } else { 0 }
  }

  prove a.term(taps, 0, start + i)
    == 4 * (exact_overlap(taps, 0) + a.sign(start + i) * a.matched(taps, start + i))
  prove every d in 1..max_width {
    8 * a.sign(start + i) * a.taken(pattern, start, i + d) * exact_overlap(taps, d)
      == if model.is_set(pattern, i + d) { a.term(taps, d, start + i) } else { 0 }
  }
}
