// Streams a long strip from a writer, through a simulated head, to a reader. Partway along, the
// head gives full-scale garbage for a while, and the reader has to recover from it.

import random
import smear { Output, Reader, Writer }
import ../simulation { Channel, Head }

const piece_bytes = 8000
const pieces = 500
const first_damaged = 100
const last_damaged = 199

// Whether this range of the strip's blocks is wholly doubtful and has patches, and nothing else is
// flagged.
fn is_flagged(output: Output, from: Int, to: Int) -> Bool {
  // The first block that comes out belongs to the piece before, so it may be sound.
  output.doubtful.last_items(64 * (to - from - 1))
      == List.filled_by(64 * (to - from - 1), at => 64 * (from + 1) + at)
    and not output.patches.is_empty()
    and output.doubtful.all(at => 64 * from <= at < 64 * to)
    and output.patches.all(patch => from <= patch.block < to)
}

fn main() -> u8 {
  var rng = random.new(1), head = Head.new(Channel.lorentzian(2.5, 20.0), 2), bits = List<Bool>()
  var writer = Writer.start(edit bits), reader = Reader.new(), output = Output {}
  var sent = List<u8>(), blocks_read = 0
  for piece in 0..pieces {
    bytes = rng.bytes(piece_bytes)
    sent.extend(bytes)
    writer.write(bytes, edit bits)

    var samples = head.read(bits)
    bits.clear()
    if first_damaged <= piece <= last_damaged {
      for edit sample in samples {
        sample = if rng.chance(0.5) { 32_767 } else { -32_768 }
      }
    }

    // The damage may spill into the piece that follows it.
    reader.push(samples, edit output)
    is_spared = piece < first_damaged or piece > last_damaged + 1
    if sent.size != output.bytes.size + 8 or (is_spared and not sent.starts_with(output.bytes)) {
      Log.line("piece {piece} didn't read back")
      return 1
    }

    blocks_due = blocks_read + output.bytes.size / 8
    if first_damaged <= piece <= last_damaged and not is_flagged(output, blocks_read, blocks_due) {
      Log.line("the damage in piece {piece} wasn't flagged where it lies")
      return 1
    }

    blocks_read = blocks_due
    sent.remove_range(0, output.bytes.size)
    output = Output {}
  }

  writer.finish(edit bits)
  reader.push(head.read(bits), edit output)
  reader.finish()
  if output.bytes != sent {
    Log.line("the last block didn't read back")
    return 1
  }

  0
}
