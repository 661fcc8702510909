// Why splitting a capture among calls can't change what a scanner does.

part of scanner

// From any point in a capture, pushing samples in pieces of any sizes has the same effect as
// pushing them at once. The two scanners end up alike, so they finish alike too.
internal fn splitting_changes_nothing(
  scanner: Scanner,
  events: List<Event>,
  samples: [i16],
  sizes: [Size],
) -> ProofOnly<Bool> {
  claim result

  var whole = Scanner { state: scanner.state }, whole_events = copy events
  whole.push(samples, edit whole_events)

  spec first = scanner.progress(events)
  var split = Scanner { state: scanner.state }, split_events = copy events, at: Size = 0
  for size in sizes {
    invariant identical(some(split.progress(split_events)), replayed(first, samples[..at]))

    end = min(at + size, samples.size)
    proof replays_chain(first, samples[..at], samples[at..end])
    split.push(samples[at..end], edit split_events)
    at = end
  }

  proof replays_chain(first, samples[..at], samples[at..])
  split.push(samples[at..], edit split_events)
  proof_only(identical(split.progress(split_events), whole.progress(whole_events)))
}

// All that there is to a scanner, and what it has reported.
data Progress { state: ScannerState, events: List<Event> }

fn Scanner.progress(self, events: List<Event>) -> Progress { Progress { state: @state, events } }

// Takes the samples one by one. It's none if one of those calls wouldn't return.
spec fn replayed(progress: Progress, samples: [i16]) -> Progress? {
  decreases samples.size

  if samples.is_empty() { return progress }
  earlier = try replayed(progress, samples[..samples.size - 1])
  if earlier.state.is_sound() { added(earlier, samples[samples.size - 1]) } else { none }
}

fn added(progress: Progress, sample: i16) -> Progress {
  proved require progress.state.is_sound()

  var next = copy progress
  next.state.add(sample, edit next.events)
  next
}

proof fn replays_chain(progress: Progress, first: [i16], second: [i16]) {
  claim if replayed(progress, first) is some(middle) {
    identical(replayed(progress, first + second), replayed(middle, second))
  }

  decreases second.size

  if second.size > 0 { replays_chain(progress, first, second[..second.size - 1]) }
}
