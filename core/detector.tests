import random
import ./plain
import ./writer { Writer }
import ../simulation { Channel }

fn frames_of(samples: [i16]) -> List<Frame> {
  samples.chunks(block_bits).map(chunk => {
    var frame: Frame = [0; block_bits]
    frame.copy_from(chunk)
    frame
  })
}

// A detector that has read a noisy strip's preamble, and the frames that follow it.
fn noisy_strip(blocks: Size) -> (Detector, List<Frame>) {
  var rng = random.new(1), written = List<Bool>(), training = Training.new()
  var strip = Writer.start(edit written)
  strip.write(rng.bytes(8 * blocks), edit written)
  frames = frames_of(Channel.lorentzian(2.5, 7.0).read(written))
  for frame in frames[..layout.preamble_frames] { training.add(frame) }
  (Detector.new(training), copy frames[layout.preamble_frames..])
}

// The bits that went out, as they lie on the strip, after the preamble's last five.
fn bits_given_out(output: Output) -> List<Bool> {
  var bits = List<Bool>()
  var strip = Writer.start(edit bits)
  strip.write(output.bytes, edit bits)
  copy bits[layout.preamble_bits - memory..]
}

fn undo(take bits: List<Bool>, patches: [Patch], block: Int) -> List<Bool> {
  patch = patches.first_where(each => each.block == block) else return bits
  plain.flipped(bits, patch.pattern, patch.start)
}

// The other tests of patches are given a window. This one checks how the detector puts it together.
test "each patch on a noisy strip is the cheapest, counting the bits and samples around it" {
  (fresh, frames) = noisy_strip(200)
  var detector = copy fresh, output = Output {}, scaled = List<Sample>()
  for frame in frames {
    detector.add(frame, edit output)
    scaled.extend(detector.scale.apply(frame))
  }

  bits = bits_given_out(output)
  expect output.patches.size > 50
  for patch in output.patches {
    at = patch.block * block_bits
    if at + 2 * block_bits + memory > bits.size { continue }

    // The next block hadn't been patched yet when this one went out.
    next = undo(copy bits[at + 65..at + 135], output.patches, patch.block + 1)
    patched = bits[at..at + 70] + next[5..10]
    fixes = plain.even_readings(undo(copy patched, output.patches, patch.block), costs.patterns)
    samples = scaled[at..at + window_size]
    expect patched == fixes.min_by(fix => plain.squared_error(detector.scale.taps, samples, fix))
  }
}

test "far along a strip, positions and keys go on from the number of blocks so far" {
  (fresh, frames) = noisy_strip(20)
  var near = copy fresh, near_output = Output {}, far_output = Output {}
  near.add(frames[0], edit near_output)

  // Each count passes a power of two partway through these frames.
  skipped = (1 << each(8, 12, 16, 25, 32, 55)) - 10
  var far = Detector { ..near, frames: near.frames + skipped }
  for frame in frames[1..] {
    near.add(frame, edit near_output)
    far.add(frame, edit far_output)
  }

  expect near_output.doubtful.any(at => at >= 64 * 10)
  expect near_output.patches.any(patch => patch.block >= 10)
  expect far_output.doubtful == near_output.doubtful.map(at => at + 64 * skipped)
  expect far_output.patches
    == near_output.patches.map(patch => Patch { ..patch, block: patch.block + skipped })

  for number in 0..19 {
    expect layout.scramble(far_output.bytes.load_le64(8 * number), number + skipped)
      == layout.scramble(near_output.bytes.load_le64(8 * number), number)
  }
}
