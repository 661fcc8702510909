// Finds and reads every strip in a capture.
//
// The search tries a start as soon as it has the 325 samples from there on. Reading follows further
// behind than that, so it never goes past the place where a later strip cuts this one short.

part proofs/events, proofs/pieces

import ./clean { Cleanness }
import ./detector { Detector, Output }
import ./layout { block_bits, preamble_bits }
import ./pulse { Frame, Pulse }
import ./recent { Recent }
import ./search { Candidate, Search }

// A block comes out this many samples after the sample of its parity bit.
pub const delay = recent.size

// Reading is this far behind the capture, and the detector holds each block for the rest of the
// delay.
const lag = delay - block_bits

// A strip may run this far into the next, since either's start may have been found a little off.
const overlap = 10

// This many flat blocks in a row are taken for blank tape.
const blank_blocks = 16

// Where a strip starts, counting the capture's samples from 0, and what its preamble taught.
pub data Start { at: Int, pulse: Pulse }

// `at` is one past the strip's last sample. A strip that isn't whole was cut short.
pub data End { at: Int, is_whole: Bool }

// Each strip is reported as its start, its blocks one by one, and its end. A block's positions and
// patch count from its strip's first block.
pub type Event = start(Start) | block(Output) | end(End)

// Each way that a strip can end. Only its postamble leaves it whole.
type EndCause = postamble | missed_preamble | blank_tape | next_strip | capture_end

// The strip that's being read.
type OpenStrip { start: Size, detector: Detector, cleanness: Cleanness }

fn OpenStrip.new(winner: Candidate) -> OpenStrip {
  proved require winner.preamble.is_complete()

  OpenStrip {
    start: winner.start,
    detector: Detector.new(winner.preamble),
    cleanness: Cleanness.new(winner.preamble.training),
  }
}

fn OpenStrip.next_frame_end(self) -> Int {
  @start + preamble_bits + (@detector.frames + 1) * block_bits
}

// Takes the strip's next frame, and reports the block that it lets out.
fn OpenStrip.add(edit self, frame: Frame, edit events: List<Event>) {
  var block = Output {}
  @detector.add(frame, edit block)
  @cleanness.add(frame)
  if not block.bytes.is_empty() { events.push(:block(block)) }
}

// Why the strip ends with its latest frame, if it does.
fn OpenStrip.end_cause(self) -> EndCause? {
  match @detector.landmark_for_scanner() {
    some(:postamble) => :postamble
    // A preamble that's too damaged for the search still ends this strip, or the next strip's
    // postamble would pass for its own.
    some(:preamble_end) => :missed_preamble
    none => if @has_gone_blank() { :blank_tape } else { none }
  }
}

// Data that's written as long runs is flat too, and a clean strip has to read back whatever it
// holds.
fn OpenStrip.has_gone_blank(self) -> Bool {
  claim result == @is_blank()

  @detector.flat_run() >= blank_blocks and not @cleanness.is_clean
}

spec fn OpenStrip.is_blank(self) -> Bool { @detector.ends_flat(16) and not @cleanness.is_clean }

// Scans one capture, a piece at a time. It's made of fixed arrays, and holds nothing on the heap.
pub unique type Scanner { state: ScannerState }
  claim @state.is_sound()
  // The open strip has given out just the blocks whose parity bit is 400 samples back, or more.
  claim if @state.place() is :inside(start, blocks) {
    blocks == max(@state.taken - 400 - start - 325, 0) / 65
  }

// All that a scanner holds. It's a type of its own so that a proof can copy it.
type ScannerState {
  recent: Recent,
  search: Search,

  // How many samples `recent` has been given, including those that finishing adds.
  taken: Size = 0,
  strip: OpenStrip? = none,
}

// Reading has dealt with the samples before this one.
fn ScannerState.position(self) -> Int { @taken - lag }

spec fn ScannerState.is_sound(self) -> Bool {
  @search.seen == @taken and @recent.capture().size == @taken and @is_reading_well()
}

// The open strip's detector has had the frames of its own samples so far, and nothing else. No
// strip stays open once it has gone blank, or met another's preamble.
spec fn ScannerState.is_reading_well(self) -> Bool {
  @search.has_followed(@recent.capture())
    and if @strip is some(strip) {
      strip.start < @position()
        and strip.detector.frames == max(@position() - strip.start - 325, 0) / 65
        and not strip.is_blank()
        and strip.detector.landmark_for_scanner() != :preamble_end
        and recent.lie_at(strip.detector.samples(), @recent.capture(), strip.start + 325)
        and strip.cleanness.samples() == strip.detector.samples()
        and search.is_trained_at(strip.cleanness.training, @recent.capture(), strip.start)
    }
}

pub fn Scanner.new() -> Scanner {
  claim result.state.place() == :between and result.state.recent.capture().is_empty()

  Scanner { state: ScannerState { recent: Recent.new(), search: Search.new() } }
}

// Takes the capture's next samples, and adds what's now due to `events`.
pub fn Scanner.push(edit self, samples: [i16], edit events: List<Event>) {
  claim identical(some(@progress(events)), replayed((old self).progress(old events), samples))
  claim @state.recent.capture() == (old @state).recent.capture() + samples
  claim leads((old @state).place(), old events, events, @state.place())

  // Each end comes out 335 samples after its strip's last.
  claim ends_lie(events, old events.size, old @state.taken + 1 - 335, @state.taken - 335)

  for at, sample in samples {
    invariant @state.is_sound()
    invariant identical(
      some(@progress(events)),
      replayed((old self).progress(old events), samples[..at]),
    )
    invariant @state.recent.capture() == (old @state).recent.capture() + samples[..at]
    invariant leads((old @state).place(), old events, events, @state.place())
    invariant ends_lie(events, old events.size, old @state.taken + 1 - 335, @state.taken - 335)

    spec middle = @state.place()
    spec during = events
    @state.add(sample, edit events)
    proof leads_on((old @state).place(), old events, middle, during, events, @state.place())
  }
}

// Ends the capture, and adds the rest of its events. A strip that's still open is cut short.
pub fn Scanner.finish(take self, edit events: List<Event>) {
  // No strip is left open, and none runs past the capture's end.
  claim leads((old @state).place(), old events, events, :between)
  claim ends_lie(events, old events.size, old @state.taken + 1 - 335, old @state.taken)

  var state = take @state

  // These zeros only move the last samples along. They're neither searched nor read.
  for added in 0..lag {
    invariant state.taken == old @state.taken + added and state.recent.capture().size == state.taken
    invariant state.is_reading_well()
    invariant leads((old @state).place(), old events, events, state.place())

    spec middle = state.place()
    spec during = events
    state.recent.add(0)
    state.read(edit events)
    proof leads_on((old @state).place(), old events, middle, during, events, state.place())
  }

  state.end_strip(:capture_end, edit events)
}

fn ScannerState.add(edit self, sample: i16, edit events: List<Event>) {
  proved require @is_sound()
  claim @is_sound() and @recent.capture() == (old @recent).capture() + [sample]
  claim leads((old self).place(), old events, events, @place())
  claim ends_lie(events, old events.size, @position(), @position())

  @recent.add(sample)
  @search.add(@recent)
  @read(edit events)
}

// Moves reading on by one sample, now that `recent` has one more. It's inline since nothing is
// due at most samples, and a call would cost more than finding that out.
inline fn ScannerState.read(edit self, edit events: List<Event>) {
  proved require @is_reading_well() and @recent.capture().size == @taken + 1
  claim @is_reading_well() and @taken == old @taken + 1
  claim identical((@recent, @search), (old @recent, old @search))
  claim leads((old self).place(), old events, events, @place())
  claim ends_lie(events, old events.size, @position(), @position())

  // Fewer than 16 flat blocks in a row never cut a strip short. Only the next strip can then, by
  // its start or by the end of its preamble.
  claim before ScannerState.end_strip(state, cause, _) {
    if state.strip is some(strip) and cause != :postamble {
      strip.is_blank()
        or strip.detector.landmark_for_scanner() == :preamble_end
        or (state.search.best is some(next) and next.start + 10 == state.position())
    }
  }

  // The frame goes first, so that a strip can end whole just where the next would cut it short.
  @taken += 1
  @read_frame_if_due(edit events)
  @start_strip_if_due(edit events)
}

// If reading has just passed a frame of the open strip, reads it, which may end the strip.
fn ScannerState.read_frame_if_due(edit self, edit events: List<Event>) {
  proved require @recent.capture().size == @taken

  // Even the frame that ends a strip is the one that reading has just passed.
  claim every Detector.add(_, frame, _) returned _ {
    recent.lie_at(frame, @recent.capture(), @position() - 65)
  }

  position = @position()
  if edit @strip is some(strip) and strip.next_frame_end() == position {
    var frame: Frame = [0; block_bits]
    frame.copy_from(@recent.samples()[..block_bits])
    strip.add(frame, edit events)
    if strip.end_cause() is some(cause) { @end_strip(cause, edit events) }
  }
}

// If reading is `overlap` samples into the search's winner, starts that strip in place of any
// other. By then the search has tried all of the winner's rivals, and hasn't yet resumed.
fn ScannerState.start_strip_if_due(edit self, edit events: List<Event>) {
  proved require @search.has_followed(@recent.capture())

  // A strip learns from the 325 samples at its own start, and a reader would accept them.
  claim every Detector.new(preamble) returned _ {
    preamble.training.found_preamble()
      and @strip is some(strip)
      and search.is_trained_at(preamble.training, @recent.capture(), strip.start)
  }

  if @search.best is some(winner) and winner.start + overlap == @position() {
    next = OpenStrip.new(winner)
    @end_strip(:next_strip, edit events)
    events.push(:start(Start { at: next.start, pulse: next.detector.pulse }))
    @strip = next
  }
}

// Ends the open strip where reading has got to, if there is one.
fn ScannerState.end_strip(edit self, cause: EndCause, edit events: List<Event>) {
  if @strip is not none {
    events.push(:end(End { at: @position(), is_whole: cause == :postamble }))
  }

  @strip = none
}
