test "a bit bleeds into the samples after it" {
  channel = Channel { taps: [100.0, 10.0, 1.0], offset: 1000.0 }
  expect channel.read([false, true, false, false, false]) == [889, 1089, 909, 891, 889]
}

expect Channel { taps: [1e6] }.read([true, false]) == [32_767, -32_768]

test "a head gives the same samples in pieces" (first: List<Bool>, second: List<Bool>, seed: Int) {
  channel = Channel.lorentzian(2.5, 12.0)
  var head = Head.new(channel, seed)
  start = head.read(first)
  expect start + head.read(second) == channel.read(first + second, seed)
}

test "a preset has the ratio of signal to noise that was asked for" {
  channel = each(Channel.lorentzian(2.5, 20.0), Channel.gaussian(1.0, 20.0))
  expect (channel.taps.sum(tap => tap * tap).sqrt() - 4000.0).abs() < 0.001

  noise = Channel { ..channel, taps: [] }.read(List.filled(10_000, true))
  expect 390.0 < (noise.sum(sample => F64(sample).powi(2)) / 10_000.0).sqrt() < 410.0
}
