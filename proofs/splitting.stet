// Why splitting the samples among calls can't change what a reader does.

part of smear

// From any point on a strip, pushing samples in pieces of any sizes has the same effect as pushing
// them at once. The same goes for failing, since a push fails just when it ends up refused.
internal fn splitting_changes_nothing(
  reader: Reader,
  output: Output,
  samples: [i16],
  sizes: [Size],
) -> ProofOnly<Bool> {
  claim result

  var whole = copy reader, whole_output = copy output
  whole.push(samples, edit whole_output) catch _ {}

  var split = copy reader, split_output = copy output, at: Size = 0
  for size in sizes {
    invariant identical(
      some(split.progress(split_output, [])),
      settled(reader.progress(output, samples[..at])),
    )

    end = min(at + size, samples.size)
    proof settling_early_changes_nothing(reader.progress(output, samples[..at]), samples[at..end])
    split.push(samples[at..end], edit split_output) catch _ {}
    at = end
  }

  proof settling_early_changes_nothing(reader.progress(output, samples[..at]), samples[at..])
  split.push(samples[at..], edit split_output) catch _ {}
  proof_only(identical(split.progress(split_output, []), whole.progress(whole_output, [])))
}

// All that matters about a reader: its stage, what it has given out, and the samples still waiting.
spec data Progress { stage: Stage, output: Output, waiting: List<i16> }

spec fn Reader.progress(self, output: Output, more: [i16]) -> Progress {
  Progress { stage: @stage, output, waiting: @frame[..@filled] + more }
}

// Takes whole frames from the front until there's none left. It's none if one of those calls
// wouldn't return.
spec fn settled(progress: Progress) -> Progress? {
  decreases progress.waiting.size

  if progress.waiting.size < block_bits { return progress }
  (stage, output) = try added(progress.stage, progress.waiting[..block_bits], progress.output)
  settled(Progress { stage, output, waiting: progress.waiting[block_bits..] })
}

fn added(stage: Stage, samples: [i16], output: Output) -> (Stage, Output)? {
  if samples.size != block_bits or not stage.is_sound() { return none }
  var next = copy stage, more = copy output, frame: Frame = [0; block_bits]
  frame.copy_from(samples)
  next.add(frame, edit more)
  (next, more)
}

proof fn settling_early_changes_nothing(progress: Progress, more: [i16]) {
  claim if settled(progress) is some(early) {
    identical(
      settled(Progress { ..early, waiting: early.waiting + more }),
      settled(Progress { ..progress, waiting: progress.waiting + more }),
    )
  }

  decreases progress.waiting.size

  if progress.waiting.size >= block_bits
      and added(progress.stage, progress.waiting[..block_bits], progress.output)
        is some((stage, output)) {
    prove (progress.waiting + more)[block_bits..] == progress.waiting[block_bits..] + more
    settling_early_changes_nothing(
      Progress { stage, output, waiting: progress.waiting[block_bits..] },
      more,
    )
  }
}
