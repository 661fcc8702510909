# Notes

## Rules that must always hold
1. A clean strip, whose samples are exactly what some pulse predicts, reads back as the bytes that were
   written. A scanner alone may be fooled, by data that's written to imitate a preamble, its last 65 bits
   or a postamble.
2. The bits that the detector picks are the ones that best explain the samples it has seen.
3. Path scores never overflow, however long the strip runs and whatever its samples are.
4. A block whose parity passes is never patched.
5. A patch is always the cheapest listed pattern that restores parity.
6. Splitting the samples among calls never changes the output.
7. Every block comes out after the same delay, and the reader's memory never grows. A scanner's delay
   is 400 samples, and finishing it gives out the rest.
8. A strip that's written today reads tomorrow, so the preamble, the scrambler, the blocks' layout and
   the postamble never change.
9. A reader finishes only where the strip ends, as far as its samples can tell.
10. Every position of a damaged block is doubtful: one that's flat, or fits badly, or follows a preamble
    with a dropout. Any other block has just the doubts that its patch and its close rivals give it.
11. Doubt never changes a byte or a patch, or whether `push` or `finish` fails.
12. A block's doubts come out with its bytes, each once and in order, so rules 6 and 7 cover them too.
13. A scanned strip's bytes, doubts and patches are exactly what a new reader gives for the samples from
    its start to its end.
14. Every strip that a scanner starts ends exactly once, at most 400 samples after its last sample and
    before the next one starts. Splitting a capture among calls never changes what's reported.
15. A scanner never fails. Its memory is fixed and nothing overflows, however long the capture and
    however many strips it holds.
16. A dropout that leaves fewer than 16 flat blocks in a row never ends a strip.
17. However noisy or damaged the preamble was, a reader never takes silence for the postamble.
18. Flat blocks never end a strip that's still clean.

## Other rules
- A preamble is refused unless the pulse that fits it explains more than half of its samples' variance.
  The reader then gives out nothing, and every later `push` or `finish` fails.
- Errors and costs are measured on scaled samples. The scale is the largest, in steps of up to 3%,
  at which the pulse swings no further than 256, and rounding its taps moves no level by 1.5 or more.
  Samples are rounded to the nearest, with a tie going up, and clipped at 512 either side of the offset.
- A pattern's cost is what it adds to the squared error of the 70 samples that the block's bits reach.
  The block before it counts as it went out, with its patch.
- A close rival is a listed pattern that leaves the block with good parity, and with at most an eighth
  more squared error than it goes out with.
- Flatness goes by the samples as they were given, and fit by the scaled and clipped ones. The
  preamble's variance and noise power are scaled to match, with no rounding. A stretch or a block
  that's exactly at a limit isn't damaged.
- A preamble has a dropout if any 64 successive samples, among the 320 that the pulse is learned from,
  have less than an eighth of their variance. That goes by the samples as they were given, and makes no
  block flat.
- If patches tie, the pattern that's listed first wins, and then the earliest start.
- A parity bit has no position, so a patch of that bit alone shows only in `patches`.
- For a reader, the last 65 samples count as the postamble if at most 10 of its first 60 bits are
  misread. With more, its mean squared error on the last 60 of them must be at most three times the
  preamble's noise power, and also less than half of their variance about their own mean. If those 60
  are all the same, they never count. All of this goes by the scaled and clipped samples.
- A reader only looks for the postamble in `finish`. If samples follow it, `push` reads it and them as
  more blocks. So it accepts two strips back to back as one, and the second one's bytes are wrong.
- A start is acceptable to a scanner if a reader would accept the 325 samples from there on. Among the
  first acceptable start and the five after it, the winner is the acceptable one whose own pulse and
  offset leave the least squared error on the first one's samples 10 to 324. Nothing is rounded or
  clipped, and a tie goes to the latest. The search resumes at the winner plus 65, even while a strip is
  being read.
- A scanned strip ends whole after the first 65 samples past its preamble whose first 60 bits, as they
  best explain the strip so far, differ from the postamble's in at most 4 places.
- It's cut short there instead if they're as near to the first 60 of the preamble's last 65 bits. That
  starts no strip.
- If it hasn't ended whole with the next strip's tenth sample, it's cut short there, or at the capture's
  end if there's no next strip.
- It's cut short sooner, where a reader would give out its sixteenth flat block in a row, unless it ends
  whole there or is still clean. A block that isn't flat sets the count back to zero, even if it fits
  badly, and each strip counts from zero. Nothing more is reported until the next strip starts.
- A strip is still clean if its preamble has no noise, and its pulse predicts every sample since then
  exactly, for bits that have good parity in each 65. Once it isn't, it's cut short at the first block
  that's the last of 16 or more flat ones in a row.
- Scanning takes at most ten times as long as reading as many samples, whatever they hold.
