import ../simulation { Channel }
import /tests/helpers/frames { preamble_of }

test "the inner error is the sum over the samples that are left, whatever they are" (seed: Int) {
  channel = each(Channel.lorentzian(2.5, 10.0), Channel { taps: [], noise: 1e6 })
  samples = channel.read(layout.preamble, seed)
  (preamble, tail) = (preamble_of(samples), each(0..=5))
  var error = 0
  for at in 10 - tail..325 - tail { error += preamble.training.squared_miss(samples[at], at) }
  expect preamble.inner_error(5 - tail, tail) == error
}
