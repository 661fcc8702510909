import random
import ./pulse { Tap, tap_count }

// The textbook algorithm, a bit at a time, with scores that are never reduced. A state's lowest bit
// is the newest. It only follows paths that start with `prefix`, and returns their least error.
fn least_error(taps: [Tap], samples: [Sample], prefix: [Bool]) -> Int {
  var errors: List<Int?> = List.filled(32, none)
  errors[0] = 0
  for at, sample in samples {
    var next: List<Int?> = List.filled(32, none)
    for window in 0..64 {
      before = errors[window / 2] else continue
      if prefix.get(at) is some(bit) and bit != (window % 2 == 1) { continue }

      var level = 0
      for k, tap in taps {
        level += if (window >> k) % 2 == 1 { tap } else { -tap }
      }

      error = before + (sample - level).pow(2)
      next[window % 32] = min(next[window % 32] else error, error)
    }

    errors = next
  }

  errors.filter_map(error => error).min() else panic("some path has the prefix")
}

type SmallTap = i16 where -42 <= it <= 42

fn random_frame(edit rng: random.Rng, limit: Int) -> [Sample; block_bits] {
  var frame: [Sample; block_bits] = [0; block_bits]
  for edit sample in frame { sample = i16(rng.between(-limit, limit)) }
  frame
}

test "the traced bits start a path with the least error" (small: [SmallTap; tap_count], seed: Int) {
  taps: Taps = [small[0], small[1], small[2], small[3], small[4], small[5]]
  var rng = random.new(seed), trellis = Trellis.new(taps), samples = List<Sample>()
  limit = [0, 3, 100, max_sample][rng.below(4)]
  for _ in 0..2 {
    frame = random_frame(edit rng, limit)
    trellis.advance(frame)
    samples.extend(frame)
  }

  (block, after) = trellis.trace_back()
  traced = List.filled_by(65, at => block.bit(at)) + List.filled_by(5, at => (after >> at) & 1 == 1)
  expect least_error(taps, samples, traced) == least_error(taps, samples, [])
}

test "scores stay small under the worst samples" {
  taps: Taps = each([256, 0, 0, 0, 0, 0], [0, 0, 0, 0, 0, -256], [43, 43, 43, 43, 42, 42])
  var trellis = Trellis.new(taps)
  for frame in 0..200 {
    trellis.advance([if frame % 50 < 25 { max_sample } else { -max_sample }; block_bits])
    expect trellis.scores.all(score => score <= max_lag)
  }
}
