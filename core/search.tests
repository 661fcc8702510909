import ../simulation { Channel }
import /tests/helpers/strips { peaked_head, silence }

// The starts that win. Any rival comes within five starts, and no other winner does.
fn winners(capture: [i16]) -> List<Int> {
  var latest = Recent.new(), search = Search.new(), starts = List<Int>()
  for sample in capture {
    latest.add(sample)
    search.add(latest)
    best = search.best else continue
    if starts.last() is some(last) and best.start <= last + 5 { _ = starts.pop() }
    starts.push(best.start)
  }

  starts
}

fn preamble_through(taps: [F64]) -> List<i16> {
  Channel { taps }.read(layout.preamble + [false; 80])
}

test "the start with the least error wins" {
  lead = each(0, 1, 2, 3, 400)
  expect winners(silence(lead) + preamble_through(peaked_head.taps)) == [lead]
}

test "a tie goes to the latest start" {
  // A pulse of one tap fits exactly at six starts, and the last has it as its first tap.
  tap = each(0..6)
  expect winners(silence(100) + preamble_through(List.filled(tap, 0.0) + [1000.0])) == [100 + tap]
}

test "a start needs all of its 325 samples in the capture" {
  samples = preamble_through([1000.0])
  expect winners(samples[..325]) == [0]
  expect winners(samples[..324]).is_empty() and winners(samples[1..]).is_empty()
}

// The preamble and an echo of it, after 100 of silence. Either explains about half of the variance.
fn echoed(lag: Size, echo: F64) -> List<i16> {
  silence(100) + preamble_through([1000.0] + List.filled(lag - 1, 0.0) + [echo])
}

test "five starts compete with the first acceptable one, and no more" {
  // Starts 99 to 105 are acceptable, and 105 has the least noise. Of the first six, 104 has the
  // least error on the samples that they share.
  expect winners(echoed(6, -1001.0)) == [104]
}

test "the search resumes 65 after the winner, and no sooner" {
  // Starts 95 to 100 are acceptable, and so are 159 to 164.
  samples = echoed(64, 1000.0)
  expect winners(samples[..161 + 325]) == [97]
  expect winners(samples[..162 + 325]) == [97, 162]
}
