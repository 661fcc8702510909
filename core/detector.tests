import random
import ./plain
import ./writer { Writer }
import ../simulation { Channel }
import /tests/helpers/frames { frames_of, preamble_of }

// A detector that has read a noisy strip's preamble, and the frames that follow it.
fn noisy_strip(blocks: Size) -> (Detector, List<Frame>) {
  var rng = random.new(1), written = List<Bool>()
  var strip = Writer.start(edit written)
  strip.write(rng.bytes(8 * blocks), edit written)
  samples = Channel.lorentzian(2.5, 7.0).read(written)
  (Detector.new(preamble_of(samples)), frames_of(samples[325..]))
}

// The bits that went out, as they lie on the strip, after the preamble's last five.
fn bits_given_out(output: Output) -> List<Bool> {
  var bits = List<Bool>()
  var strip = Writer.start(edit bits)
  strip.write(output.bytes, edit bits)
  copy bits[layout.preamble_bits - memory..]
}

fn undo(take bits: List<Bool>, patches: [Patch], block: Int) -> List<Bool> {
  patch = patches.first_where(each => each.block == block) else return bits
  plain.flipped(bits, patch.pattern, patch.start)
}

// The other tests of patches are given a window. This one checks how the detector puts it together.
test "each patch on a noisy strip is the cheapest, counting the bits and samples around it" {
  (fresh, frames) = noisy_strip(200)
  var detector = copy fresh, output = Output {}, scaled = List<Sample>()
  for frame in frames {
    detector.add(frame, edit output)
    scaled.extend(detector.scale.apply(frame))
  }

  bits = bits_given_out(output)
  expect output.patches.size > 50
  for patch in output.patches {
    at = patch.block * block_bits
    if at + 2 * block_bits + memory > bits.size { continue }

    // The next block hadn't been patched yet when this one went out.
    next = undo(copy bits[at + 65..at + 135], output.patches, patch.block + 1)
    patched = bits[at..at + 70] + next[5..10]
    fixes = plain.even_readings(undo(copy patched, output.patches, patch.block), costs.patterns)
    samples = scaled[at..at + window_size]
    expect patched == fixes.min_by(fix => plain.squared_error(detector.scale.taps, samples, fix))
  }
}

test "far along a strip, positions and keys go on from the number of blocks so far" {
  (fresh, frames) = noisy_strip(20)
  var near = copy fresh, near_output = Output {}, far_output = Output {}
  near.add(frames[0], edit near_output)

  // Each count passes a power of two partway through these frames.
  skipped = (1 << each(8, 12, 16, 25, 32, 55)) - 10
  var far = Detector { ..near, frames: near.frames + skipped }
  for frame in frames[1..] {
    near.add(frame, edit near_output)
    far.add(frame, edit far_output)
  }

  expect near_output.doubtful.any(at => at >= 64 * 10)
  expect near_output.patches.any(patch => patch.block >= 10)
  expect far_output.doubtful == near_output.doubtful.map(at => at + 64 * skipped)
  expect far_output.patches
    == near_output.patches.map(patch => Patch { ..patch, block: patch.block + skipped })

  for number in 0..19 {
    expect layout.scramble(far_output.bytes.load_le64(8 * number), number + skipped)
      == layout.scramble(near_output.bytes.load_le64(8 * number), number)
  }
}

// A strip of twelve blocks, with a few stretches of it faded, stuck, shifted or drowned in noise.
// One of them starts in the preamble.
fn damaged_strip(seed: Int) -> List<i16> {
  var rng = random.new(seed), written = List<Bool>()
  var strip = Writer.start(edit written)
  strip.write(rng.bytes(8 * 12), edit written)
  strip.finish(edit written)

  snr_db = [6.0, 12.0, 20.0, 60.0][rng.below(4)]
  head = if rng.chance(0.5) {
    Channel.lorentzian(2.5, snr_db)
  } else {
    Channel.gaussian(1.0, snr_db)
  }

  var samples = Channel { ..head, offset: 2000.0 * rng.normal() }.read(written, seed)
  for stretch in 0..5 {
    start = if stretch < 4 { rng.between(300, samples.size - 1) } else { rng.below(300) }
    gain = [0.0, 0.3, 0.4, 1.0][rng.below(4)]
    offset = [0.0, 0.0, 2000.0, 25_000.0][rng.below(4)]
    noise = [0.0, 0.0, 1400.0, 4000.0][rng.below(4)]
    for edit sample in samples[start..min(start + rng.between(1, 100), samples.size)] {
      level = F64(sample) * gain + offset + noise * rng.normal()
      sample = i16(level.to_int_clamped(-32_768, 32_767))
    }
  }

  samples
}

test "just the damaged blocks are wholly doubtful, and nothing else changes" (seed: Int) {
  samples = damaged_strip(seed)
  frames = frames_of(samples)

  // The second detector never finds any damage.
  var detector = Detector.new(preamble_of(samples))
  var output = Output {}
  var expected = Output {}
  var blind = Detector {
    ..detector,
    max_error: Int.max_value(),
    flatness: Flatness.new(0),
    has_preamble_dropout: false,
  }

  scale = detector.scale
  scaled = frames.flat_map(frame => copy scale.apply(frame)[..])
  noise_power = (detector.pulse.noise * scale.ratio()).powi(2)
  variance = plain.variance(samples[5..325]) * scale.ratio().powi(2)
  has_preamble_dropout = plain.has_preamble_dropout(samples)

  for index, frame in frames[layout.preamble_frames..] {
    earlier = expected.doubtful.size
    detector.add(frame, edit output)
    blind.add(frame, edit expected)
    if index == 0 { continue }

    block = index - 1
    after = List.filled_by(5, at => (blind.trellis.trace_back().1 >> at) % 2 == 1)
    bits = bits_given_out(expected)[65 * block..] + after
    error = F64(plain.squared_error(scale.taps, scaled[325 + 65 * block..][..70], bits)) / 70.0
    fits_badly = error > 3.0 * noise_power and error > variance / 16.0
    if has_preamble_dropout or plain.is_flat(samples, block) or fits_badly {
      expected.doubtful.truncate(earlier)
      for at in 0..64 { expected.doubtful.push(64 * block + at) }
    }

    expect output == expected
    expect detector.is_postamble_for_reader() == blind.is_postamble_for_reader()
  }
}

test "flat blocks in a row are counted as they come out" (seed: Int) {
  samples = damaged_strip(seed)
  frames = frames_of(samples)

  var detector = Detector.new(preamble_of(samples)), output = Output {}
  for blocks, frame in frames[layout.preamble_frames..] {
    detector.add(frame, edit output)
    flags = List.filled_by(blocks, block => plain.is_flat(samples, block))
    expect detector.flat_run() == (flags.reversed().find(false) else blocks)
  }
}
