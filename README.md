# smear
This package stores bytes on a magnetic strip, and gets them back from what a read head measures. When
bits are packed tightly, each one bleeds into its neighbors, so no single measurement says what was
written. The package works out the likeliest bytes anyway, mends small mistakes, and tells you which bits
may still be wrong. It streams, with a fixed delay and in fixed memory, and it comes with a simulated
head, so you can try it without hardware.

The head's measurements are called *samples*, and there's one for each bit. You can read them in two ways.
- Use a **reader** if your samples are exactly one strip, from its first sample to its last. It's faster,
  and it forgives more damage at the strip's end.
- Use a **scanner** if you have a raw *capture*, which may start early, run on, or hold several strips. It
  finds each strip and reads it.

A strip starts with known bits, called the *preamble*, from which the package learns the *pulse*: how one
bit spreads over the samples. Your bytes follow in *blocks* of eight, and more known bits, called the
*postamble*, mark the end. The Viterbi algorithm finds the bits that best explain the samples. Each block
has a parity bit, and a block whose parity fails is *patched* with the most plausible short error pattern.

To use the package, run `stet add DIR local/smear` in your project, where DIR is this folder. Then put
either example below in src/main.stet, and run it with `stet run src/main.stet`.

## Reading a strip
```stet
import local/smear { Output, Reader }
import local/smear/simulation { Channel }

fn main() {
  // Write a strip, and pass it under a simulated head with 14 dB of signal to noise.
  bits = smear.encode("Smeared, but not forgotten here.")
  samples = Channel.lorentzian(2.5, 14.0).read(bits)

  // The output only grows, so on a long strip, use it and clear it after each push.
  var reader = Reader.new(), output = Output {}
  for piece in samples.chunks(100) { reader.push(piece, edit output) }
  reader.finish()

  Console.print(output.bytes.utf8_lossy())
  for bit in output.doubtful { Console.print("byte {bit / 8} may be wrong") }
}
```

No bit comes out doubtful here, so it prints just the message:

```text
Smeared, but not forgotten here.
```

| Call | What it does |
|-|-|
| `encode(bytes)` | Returns a strip's bits. It pads the bytes with zeros to a multiple of 8, and they read back that way. |
| `Writer.start`, `write`, `finish` | Writes the same bits, a piece at a time. |
| `decode(samples)` | Reads a whole strip, and returns its `Output`. |
| `reader.push(samples, edit output)` | Takes any number of `i16` samples, and adds the blocks that are due to `output`. It fails with `:no_preamble` if the strip doesn't start with one. |
| `reader.finish()` | Fails with `:cut_short` unless the samples stopped at the end of the postamble. What was given out stays in `output`, while `decode` returns nothing. |
| `reader.pulse()` | Returns the taps, offset and noise that were learned. |

An `Output` has `bytes`, `doubtful` and `patches`. Doubtful position `p` is bit `p % 8` of the strip's
byte `p / 8`. It's a bit that was patched, that a listed pattern almost as plausible would flip, or
that's in a damaged block, which makes it a good erasure hint for an outer code. It isn't a check that
the rest are right. A short *dropout*, where the signal is lost for a while, can spoil a block and leave
no doubtful bit. So can a lost sample, so keep a checksum in your data.

Give the reader one sample for each bit, starting with the first that the preamble reaches. Any gain,
offset and polarity will do, but saturation and rounding count as noise. The pulse can span six
samples, and whatever lies beyond counts as noise too. So a start that's a few samples off may be read
badly and not refused, which shows in the `noise` of `reader.pulse()`.

demo/main.stet shows a learned pulse and a patch. Build it with `stet build demo/main.stet -o tmp/demo`.

## Scanning a capture
```stet
import local/smear { Event, Scanner }
import local/smear/simulation { Channel }

fn report(edit events: List<Event>) {
  for event in events {
    match event {
      :start(start) => Console.print("A strip starts at sample {start.at}.")
      :block(block) => Console.print("{block.bytes.utf8_lossy()} ({block.doubtful.size} doubts)")
      :end(end) => Console.print(if end.is_whole { "It's whole." } else { "It's cut short." })
    }
  }

  events.clear()
}

fn main() {
  // Two strips, with blank tape around them. The second was recorded over the end of the first.
  channel = Channel.lorentzian(2.5, 20.0)
  first = channel.read(smear.encode("An older strip, which loses its end."))
  blank = List.filled(1000, i16(0))
  capture = blank + first[..600] + channel.read(smear.encode("Smeared!")) + blank

  var scanner = Scanner.new(), events = List<Event>()
  for piece in capture.chunks(100) {
    scanner.push(piece, edit events)
    report(edit events)
  }

  scanner.finish(edit events)
  report(edit events)
}
```

It prints what's left of the first strip, a block at a time, and then all of the second:

```text
A strip starts at sample 1000.
An older (0 doubts)
 strip,  (0 doubts)
which lo (0 doubts)
It's cut short.
A strip starts at sample 1600.
Smeared! (0 doubts)
It's whole.
```

| Call | What it does |
|-|-|
| `scan(capture)` | Returns a whole capture's strips, including those that are cut short. Each `Strip` has its `start`, `end`, `is_whole`, `pulse` and `output`. |
| `scanner.push(samples, edit events)` | Takes any number of samples, and adds the events that are due. It never fails. |
| `scanner.finish(edit events)` | Adds the rest, and uses the scanner up. |

Each strip is reported as a `:start` with its learned `pulse`, a `:block` for each block, and an `:end`.
So a block belongs to the latest start, and the list can be cleared at any time. A block is an `Output`
of eight bytes, whose positions and patch count from its strip's first block. Starts and ends count the
capture's samples from 0, and an end is one past the strip's last sample. A strip's bytes, doubts and
patches are what a new reader gives for the samples from its start to its end.

### Where a scanned strip starts and ends
- **Start.** A start is acceptable if a reader would accept the 325 samples from there on. Among the
  first acceptable start and the five after it, the winner is the acceptable one whose own pulse and
  offset leave the least squared error on the 315 samples that all six learn from: the first one's
  samples 10 to 324. Nothing is rounded or clipped, and a tie goes to the latest. The search resumes at
  the winner plus 65, even while a strip is being read.
- **Whole.** After each 65 samples that follow the preamble, the strip ends whole if at most 4 of their
  first 60 bits differ from the postamble's. That's stricter than a reader, since every block is tried.
- **Another preamble.** It's cut short there instead if they read as the preamble's last 65 bits, with at
  most 4 of the first 60 misread. That's the end of a preamble that was too damaged for the search, and
  its strip is still missed. A reader doesn't look for this.
- **Cut short.** Otherwise it's cut short after the next strip's tenth sample, or at the capture's end.
  Until then, dropouts are read as blocks, under the rules for damage.
- **Blank tape.** It's cut short sooner once it has given out 16 flat blocks in a row, unless it ends
  whole at that same place. If the sixteenth is block n, counting from 0, the end is the start plus 455
  plus 65 times n. A block that isn't flat sets the count back to zero, even if it fits badly, and each
  strip counts from zero. Nothing more is reported until the next strip starts.
- **Clean strips.** Data can be flat too, so flat blocks don't end a strip whose samples so far are
  exactly what its pulse predicts, with no noise and good parity. Once they aren't, it ends with the
  first block that's the last of 16 or more flat ones in a row.
- **Delay.** A block comes out exactly 400 samples after the sample of its parity bit, which is
  `scan_delay`. An end comes out at most 400 samples after its strip's last, and before the next start.

## The strip
| Part | Bits |
|-|-|
| Preamble | 325 known bits |
| Each block | 8 scrambled bytes, lowest bit first, and a bit that makes the number of ones even |
| Postamble | 65 known bits, which push the last block out and mark the end |

A reader gives out a block exactly 65 samples after the sample of its parity bit. The listed patterns
are 1, 11, 101, 111, 1001, 1111, 10101, 11011 and 11111. Those with an odd number of ones can restore
parity, and the others find doubtful bits in blocks that pass.

`finish` takes the last 65 samples for the postamble if at most 10 of its first 60 bits are misread. With
more, its mean squared error on the last 60 samples must be at most three times the preamble's noise
power, and also less than half of their variance about their own mean. If those 60 are all the same,
they're never the postamble. All of this goes by the scaled and clipped samples.

## Damaged blocks
All 64 positions of a damaged block are doubtful. Its bytes and its patch are what they'd be anyway,
and damage is no failure. A block is damaged if it's flat, or fits badly, or follows a preamble with a
dropout. The preamble's variance and noise power are those of the 320 samples that the pulse is learned
from.

- **Flat.** A stretch of 32 successive samples after the preamble is flat if their variance about their
  own mean is less than an eighth of the preamble's. A block is flat if even one of its own 65 samples
  is in such a stretch, which may cross into another block or the postamble. The cause may be a
  dropout, a stuck converter, or data that's written as one long run.
- **Fits badly.** A block's bits reach 70 samples. It fits badly if their mean squared error, after any
  patch, is more than three times the preamble's noise power, and also more than a sixteenth of the
  preamble's variance.
- **A dropout in the preamble.** A preamble has one if any 64 successive samples among those 320, as they
  were given, have a variance about their own mean of less than an eighth of the preamble's. That spoils
  the pulse, so every block of the strip is damaged. It makes none of them flat.

## Limits
The first three groups apply to both a reader and a scanner. The channels that they name are those in
the table under "How well it reads".

### Wrong bits that may not be flagged
- Samples can't always show damage. A short dropout or a lost sample can still go unflagged: at 20 dB,
  dropouts of 10 or 20 samples left about 60% of their wrong bits unflagged, and those of 32 left none.
  Below about 9 dB, a dropout that still has the head's noise is often too loud to be flat. A spike is
  clipped before its error is measured, so a single one may not make its block fit badly.
- Rarely, a long dropout that starts with a block leaves an unflagged mistake outside the damaged blocks.
  It did 5 times in 3,000 on the Gaussian channel at 20 dB.
- A short dropout in a preamble can go unflagged. On the Gaussian channel at 20 dB, one of 50 samples
  left wrong bits that weren't doubtful in 3% of strips of 400 bytes. A long one can go unflagged too, if
  it still has the head's noise: one in five did at 10 dB, and most at 8 dB.
- A mistake that no listed pattern describes may not be flagged.
- Patterns don't cross from one block to the next, either to patch or to doubt. A mistake that does
  cross is often patched in the wrong place. On three of the channels below, the seven bits around each
  boundary held 24% to 37% of the unflagged mistakes.
- Nothing follows drift, or recovers from a lost sample. All that comes after a lost sample is wrong, and
  most of it isn't doubtful. The strip then counts as cut short, unless the number lost is a multiple
  of 65.
- A strip that's partly recorded over, exactly in step, can read as whole. It then has the newer strip's
  first blocks and the older one's last, and may have no doubt or patch. Only your own checksum shows it.

### Right bits that may be flagged
- A flat block may well be right. Some sound blocks are flat by chance, such as one in 7,000 on the
  Gaussian channel below.
- A strip that's flagged for its preamble may well be right. On the Lorentzian channel at 20 dB, over 99%
  were, after a dropout of 100 samples.

### What the strip's format leaves out
- The strip doesn't record its length, and only the postamble marks its end. So a strip whose postamble
  is destroyed counts as cut short, and a cut just after data that's written like it looks whole.
- There's no run-length code. Data that copies the scrambler's key for hundreds of bits is written as
  one long run. With noise, a head that only sees changes can read much of that run inverted, even at
  20 dB. With a weak head, just rounding its samples to whole numbers can be noise enough. Such a run is
  flagged as flat, unless the noise is too loud for that.

### A reader
- A reader doesn't search for the preamble. Starting two samples off is accepted, and can misread 5% of
  the bits.
- A reader takes two strips back to back for one, and the second one's bytes are wrong. It only looks for
  the postamble in `finish`, so if samples follow the postamble, `push` reads it and them as more blocks.
- In very loud noise, `finish` refuses some whole strips. On the Gaussian channel below, it refused one in
  250 at 5 dB, and one in seven at 3 dB. A wider blur fares worse: at width 2, it was one in ten at 5 dB.

### A scanner
- With a narrow pulse, a scanned start and its end may be a few samples off. So leave five samples of
  run-out after a strip, or it may be cut short and lose its last block.
- Data that's written to imitate a preamble, its last 65 bits or a postamble can fool a scanner, even on
  a clean strip.
- A scanner misses a strip with a ruined preamble. One with a ruined postamble, or a lost sample, runs
  on until it's cut short. Noise alone can ruin a postamble. It did for about 2% of strips at 12 dB and
  15% at 10 dB on the Gaussian channel below, and for 2% at 8 dB on the Lorentzian of density 2.5.
- One spike can ruin a postamble for a scanner, though a reader would finish on the same samples.
- A scanner can still join two strips into one whole strip, if the first's postamble is ruined and the
  second's preamble is ruined to its end. The gap between them has to be a multiple of 65 samples, as it
  is when they're back to back. The second's bytes are then wrong, and may not be doubtful.

### A scanner on blank tape
- A scanner loses what follows a dropout of about a thousand samples or more, even if the strip's signal
  comes back. A reader that's given the samples from the strip's start can still read it. The same goes
  for data that's written as long runs for 16 blocks, unless the strip is clean.
- Very noisy blank tape may not be flat, so a strip can still run on into it. On the Lorentzian channel
  below, that begins at about 8 dB, and at 6 dB most strips were still open after 200,000 samples.
- Blank tape with no noise at all can continue a clean strip exactly, as silence does after a preamble
  through a head that only sees changes. It can't be told from data, so that strip runs on too.

## How well it reads
These counts are from bench/main.stet, for strips of 32 million bits.

| Channel | Wrong before patching | Wrong after | Wrong and not doubtful | Doubtful |
|-|-:|-:|-:|-:|
| Lorentzian, density 2.5, 20 dB | 0 | 0 | 0 | 0 |
| Lorentzian, density 2.5, 12 dB | 1,909 | 394 | 74 | 5,510 |
| Lorentzian, density 2.5, 10 dB | 54,826 | 29,233 | 6,767 | 223,512 |
| Lorentzian, density 3.2, 13 dB | 10,674 | 1,703 | 664 | 17,016 |
| Gaussian, width 1, 15 dB | 3,988 | 3,965 | 369 | 45,315 |
| The first, with dropouts | 791,328 | 797,708 | 0 | 2,758,921 |
| The first, with bursts of noise | 334,782 | 336,006 | 853 | 2,518,288 |

Each dropout or burst takes 100 samples in every 2,000. A dropout leaves just the head's noise, and a
burst is as loud as the signal.

A Gaussian blur mostly causes pairs of mistakes, which one parity bit can't see, so they're flagged and
not patched. One core of an Intel Xeon reads about 130 million samples a second, or 105 million without
AVX-512. A run of 4.5 billion samples stayed under 1 MB of memory for the whole process.

Scanning strips takes about three times as long as reading as many samples, and scanning noise or
silence twice as long. On a core of an AMD EPYC that reads 135 million samples a second, that's 42 to 48
million for strips, and about 70 million between them. A clean strip takes about four times as long,
since each of its samples is checked. A capture of 4.5 billion samples and over a million strips stayed
under 1 MB too.

## What's proved, and what's only tested
A rule that's proved holds for every input. One that's only tested has held for the inputs that were
tried, often against a *plain version*, which is a slow and obvious one that's written apart from the real
code. Each topic below lists both kinds, and any rule that isn't listed as proved is at most tested.

Samples and the pulse are scaled to a fixed range before they're read. Squared error, which
core/model.stet defines, is measured after that.

### Overflow and memory
**Proved**
- Path scores never overflow, however long the strip runs and whatever the samples are.
- No index or sum in the writer, the reader or the scanner goes out of range, until a count of samples
  or blocks reaches 2^56.

**Checked on each strip, and not proved**
- The learned pulse can be scaled to fit the fixed range.

**Only tested**
- A reader's and a scanner's memory is fixed, since their types hold nothing on the heap.

### Writing a strip
**Only tested**
- A strip's bits are the same as those of an archived one, which still reads back.
- The scrambler's keys stay the same, out to the last block that a strip can have.

### Learning the pulse
**Proved**
- Scaling rounds each sample to the nearest, or clips it. It never makes a sample that the pulse
  predicts exactly fit the wrong bits better than the right ones.

**Only tested**
- The learned pulse is exact for a clean preamble, and close for a noisy one.
- A preamble is refused if its pulse explains exactly half of the variance, and accepted just above that.
- The preamble's variance and noise are measured correctly.
- The scale is about as large as fits. The proofs would also hold for one too coarse to be useful.

### Reading and patching blocks
The proofs here and under "Doubts and damage" are about the *detector*, which is the part that turns
samples into blocks for both a reader and a scanner.

**Proved**
- Before any patch, a block's bits come from a reading with the least squared error, over all the
  samples from the preamble's end until the block comes out. That holds for any pulse, however far
  along the strip. Later samples may favor another reading, but the block has gone by then.
- A block that's read with good parity goes out unchanged, with no patch.
- Any other block gets one patch, which restores its parity. Of the listed patterns inside the block
  that would do so, none leaves less squared error in the 70 samples that the block reaches.

**Only tested**
- A reader gives its detector the right samples, and the detector's bytes, doubts and patches reach you
  unchanged.
- A whole clean strip reads back, through any pulse of whole numbers.
- A reader recovers after a stretch of garbage.
- A block has good parity just when it has an even number of ones. The proofs take that test as given.
- The last five bits of the block before, which also reach a block's 70 samples, are picked out correctly.
- The patch that wins a tie is the one that a plain version picks, which tries every pattern.

### Doubts and damage
**Proved,** for the preamble's variance and noise as they were measured
- In a block that's flat or fits badly, all 64 positions are doubtful. They come out with its bytes,
  each once and in order.
- After a dropout in the preamble, every position of every block is doubtful. The dropout is looked for in
  just the samples that the pulse is learned from.
- If 32 samples in a row after the preamble are all the same, each block that they touch is flat,
  provided that the preamble's variance is above zero.
- In a block that isn't damaged, the doubtful positions are those of the bits that were chosen as
  doubtful, in order.
- Finding a block damaged changes none of its bytes, nor its patch.

**Only tested**
- The bits that are chosen as doubtful match a plain version that tries every pattern.
- On strips with random damage, the wholly doubtful blocks are those that a plain version of the three
  rules picks. It measures the preamble's variance for itself.

### Pushing to a reader, and finishing it
**Proved**
- Every block comes out after exactly the delay.
- Splitting the samples among calls never changes the output, or whether the strip is refused.
- A strip can only be refused at its preamble's last sample, so later damage never makes `push` fail. A
  refused strip gives out nothing.
- `finish` fails partway through a block, and whenever the last 60 samples that the detector was given are
  all the same. That holds at any level, however noisy or damaged the preamble was.

**Only tested**
- A reader accepts the preambles that it should, and refuses the others.
- `finish` accepts a whole strip, and keeps the rest of its rule under "The strip".
- `finish` reports a strip that's cut between two blocks, or that runs on into blank tape or noise, even
  after damage to its preamble. It goes by what the last samples look like, so it can miss such a cut.
  From 3 to 20 dB, it missed at most 4 in a million, or 23 with a dropout in the preamble and a Gaussian
  blur of width 2.

### A scanner's events
**Proved**
- Every strip that starts ends exactly once, before the next one starts and by the time the scanner is
  finished. No block comes outside a strip, and no strip runs past the capture's end.
- Until the scanner is finished, each block comes out exactly 400 samples after its parity bit, and each
  end 335 samples after its strip's last. A strip has as many blocks as a reader gives for its samples.
- A strip's detector learns from that strip's preamble, and is given its own samples, in order.
- Splitting a capture among calls never changes the events.

**Only tested**
- A scanned strip's pulse, bytes, doubts and patches are the same as a reader's.
- Clearing the events between calls changes none of those that follow.
- `scan` gathers the events correctly.

### Where a scanner's strips start and end
**Proved**
- A strip only starts where a reader would accept a preamble.
- A strip never stays open after 65 samples that its detector takes for the end of a preamble.
- A strip whose preamble has any noise never stays open after 16 flat blocks in a row.
- Fewer than 16 flat blocks in a row are never taken for blank tape.
- A strip that's still clean is never taken for blank tape, if the first tap of its learned pulse isn't
  zero.

**Only tested**
- A scanner finds every strip, picks the right start and end, and gets `is_whole` right. Its strips match
  those of a plain version, which tries a new reader at every start. The captures hold strips that are
  faint, damaged or recorded over, strips with long dropouts or flat data, and pairs with a dropout where
  they meet.
- A scan finds a clean strip through any pulse of whole numbers, given five samples of run-out, even
  if its data is flat for 20 blocks.
- One full-scale spike at any sample of the preamble doesn't move the start of a clean strip, through a
  head with six strong taps.
- A detector takes just the right samples for the end of a preamble.
- A strip that stops being clean after its preamble never then stays open after 16 flat blocks in a row.
- A scanner starts a clean strip where the first tap of its learned pulse isn't zero.
