import ./costs { Window }
import ./plain

test "a patch has the least squared error of the listed patterns that restore parity" (seed: Int) {
  (taps, window) = plain.any_window(seed)
  bits = plain.bits_of(window)
  patch = choose_patch(window.block, costs.score(taps, window))
  expect (patch is none) == plain.has_even_block(bits)

  flip = patch else return
  fixes = plain.even_readings(bits, patterns)
  expect plain.bits_of(Window { ..window, block: flip.apply(window.block) })
    == fixes.min_by(fix => plain.squared_error(taps, window.samples, fix))
}
