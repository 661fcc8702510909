// Writes a message on a simulated strip, and reads it back through smear and noise.

import smear { Output, Pulse, Reader }
import ../simulation { Channel }

const message =
  "Packed this tightly, every bit bleeds into its neighbors, and yet it all reads back."

fn describe(pulse: Pulse) -> Text {
  taps = pulse.taps.map(tap => tap.to_fixed(0)).join(" ")
  "{taps}, offset {pulse.offset.to_fixed(0)}, noise {pulse.noise.to_fixed(0)}"
}

fn main() {
  channel = Channel {
    taps: [130.0, 330.0, 390.0, -390.0, -330.0, -130.0],
    offset: 2048.0,
    noise: 240.0,
  }

  samples = channel.read(smear.encode(message))
  Console.print("True pulse:    130 330 390 -390 -330 -130, offset 2048, noise 240")

  // The samples can arrive in pieces of any size.
  var reader = Reader.new(), output = Output {}
  for piece in samples.chunks(100) { reader.push(piece, edit output) }
  reader.finish()

  if reader.pulse() is some(pulse) { Console.print("Learned pulse: {describe(pulse)}") }
  for patch in output.patches {
    pattern = patch.pattern.to_radix(2, 1)
    Console.print(
      "Block {patch.block} failed its parity, so {pattern} was flipped at bit {patch.start}"
    )
  }

  // The last block was padded with zeros, so the message's size says where to stop.
  text = output.bytes[..message.size]
  marks = List.filled_by(text.size, at => if output.doubtful.any(bit => bit / 8 == at) {
    "^"
  } else {
    " "
  })

  Console.print("Read:     {text.utf8_lossy()}")
  Console.print("Doubtful: {marks.join("").trim_end()}")
}
