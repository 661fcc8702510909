// What it means for events to be in order.

part of scanner

// Where a caller stands, going by the events that it has seen. Inside a strip, it knows the strip's
// start, and how many blocks have come.
spec type Place = between | inside(Int, Int) | confused

// A strip starts only when none is open. It ends once, after as many blocks as a reader would give
// for its samples.
spec fn Place.after(self, event: Event) -> Place {
  match (self, event) {
    (:between, :start(start)) => :inside(start.at, 0)
    (:inside(start, blocks), :block(block)) if block.bytes.size == 8 => :inside(start, blocks + 1)
    (:inside(start, blocks), :end(end))
      if start < end.at and blocks == max(end.at - start - 325 - 65, 0) / 65 => :between
    else => :confused
  }
}

spec fn Place.after_all(self, events: [Event]) -> Place {
  decreases events.size

  if events.is_empty() { return self }
  @after_all(events[..events.size - 1]).after(events[events.size - 1])
}

// A scanner is never confused, so no events that lead to its place have been out of order.
spec fn ScannerState.place(self) -> Place {
  if @strip is some(strip) {
    :inside(strip.start, max(strip.detector.frames - 1, 0))
  } else {
    :between
  }
}

// Whether events were only added to the list, and lead from one place to the other.
spec fn leads(from: Place, before: [Event], after: [Event], to: Place) -> Bool {
  after.size >= before.size
    and identical(after[..before.size], before)
    and from.after_all(after[before.size..]) == to
}

// Whether each end among the events from `first` on is at `low`, `high` or between them.
spec fn ends_lie(events: [Event], first: Int, low: Int, high: Int) -> Bool {
  every n in max(first, 0)..events.size {
    if events[n] is :end(end) { low <= end.at <= high }
  }
}

proof fn leads_on(
  from: Place,
  before: [Event],
  middle: Place,
  during: [Event],
  after: [Event],
  to: Place,
) {
  require leads(from, before, during, middle), leads(middle, during, after, to)
  claim leads(from, before, after, to)
}
