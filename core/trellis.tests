import random
import ./pulse { Tap, tap_count }

// The textbook algorithm, a bit at a time, with scores that are never reduced. A state's lowest bit
// is the newest. It only follows paths that have `known` at `start`, and returns their least error.
fn least_error(taps: [Tap], samples: [Sample], known: [Bool], start: Int) -> Int {
  var errors: List<Int?> = List.filled(32, none)
  errors[0] = 0
  for at, sample in samples {
    var next: List<Int?> = List.filled(32, none)
    for window in 0..64 {
      before = errors[window / 2] else continue
      if known.get(at - start) is some(bit) and bit != (window % 2 == 1) { continue }

      var level = 0
      for k, tap in taps {
        level += if (window >> k) % 2 == 1 { tap } else { -tap }
      }

      error = before + (sample - level).pow(2)
      next[window % 32] = min(next[window % 32] else error, error)
    }

    errors = next
  }

  errors.filter_map(error => error).min() else panic("some path has the known bits")
}

// Any pulse that fits. Most of its swing may be in one tap, or spread over all of them.
fn random_taps(edit rng: random.Rng) -> Taps {
  var taps: [Tap; tap_count] = [0; tap_count], left = [3, 42, max_level, max_level][rng.below(4)]
  largest = [left / 3, left][rng.below(2)]
  for k, edit tap in taps {
    size = if k == 0 and rng.chance(0.2) { left } else { rng.between(0, min(largest, left)) }
    tap = i16(if rng.chance(0.5) { size } else { -size })
    left -= size
  }

  rng.shuffle(edit taps)
  taps
}

fn random_frame(edit rng: random.Rng, limit: Int) -> [Sample; block_bits] {
  var frame: [Sample; block_bits] = [0; block_bits]
  for edit sample in frame { sample = i16(rng.between(-limit, limit)) }
  frame
}

test "each block's traced bits lie on a path with the least error" (seed: Int) {
  var rng = random.new(seed), samples = List<Sample>()
  taps = random_taps(edit rng)
  var trellis = Trellis.new(taps)
  for count in 1..=5 {
    frame = random_frame(edit rng, [0, 3, 100, max_sample][rng.below(4)])
    trellis.advance(frame)
    samples.extend(frame)
    if count == 1 { continue }

    (block, after) = trellis.trace_back()
    traced =
      List.filled_by(65, at => block.bit(at)) + List.filled_by(5, at => (after >> at) & 1 == 1)
    expect least_error(taps, samples, traced, 65 * (count - 2)) == least_error(taps, samples, [], 0)
  }
}

test "scores stay small under the worst samples" {
  taps: Taps = each([256, 0, 0, 0, 0, 0], [0, 0, 0, 0, 0, -256], [43, 43, 43, 43, 42, 42])
  var trellis = Trellis.new(taps)
  for frame in 0..200 {
    trellis.advance([if frame % 50 < 25 { max_sample } else { -max_sample }; block_bits])
    expect trellis.scores.all(score => score <= max_lag)
  }
}
