# Notes

## Rules that must always hold
1. A clean strip, whose samples are exactly what some pulse predicts, reads back as the bytes that were
   written. A scanner needs five samples of run-out after the strip. It alone may be fooled, by data
   that's written to imitate a preamble, its last 65 bits or a postamble.
2. The bits that the detector picks are the ones that best explain the samples it has seen.
3. Nothing overflows, path scores included, and a reader's and a scanner's memory is fixed. That holds
   whatever the samples are, however long a strip or a capture runs, and however many strips it holds.
4. A block whose parity passes is never patched.
5. A patch is always the cheapest listed pattern that restores parity.
6. Splitting the samples among calls never changes what a reader gives out, or what a scanner reports.
7. Every block comes out after the same delay. Its doubts come out with its bytes, each once and in
   order. A scanner's delay is 400 samples, and finishing it gives out the rest.
8. A strip that's written today reads tomorrow, so the preamble, the scrambler, the blocks' layout and
   the postamble never change.
9. A reader finishes only where the strip ends, as far as its samples can tell. It never takes silence
   for the postamble, however noisy or damaged the preamble was.
10. Every position of a damaged block is doubtful: one that's flat, or fits badly, or follows a preamble
    with a dropout. Any other block has just the doubts that its patch and its close rivals give it.
11. Doubt never changes a byte or a patch, or whether `push` or `finish` fails.
12. A scanner never fails.
13. A scanned strip's bytes, doubts and patches are exactly what a new reader gives for the samples from
    its start to its end.
14. Every strip that a scanner starts ends exactly once, at most 400 samples after its last sample and
    before the next one starts.
15. Flat blocks never end a strip if there are fewer than 16 in a row, or if the strip is still clean.

## Other rules
These are the rules that neither SPEC.md nor README.md gives.
- A preamble is refused unless the pulse that fits it explains more than half of its samples' variance.
  The reader then gives out nothing, and every later `push` or `finish` fails.
- Errors and costs are measured on scaled samples. The scale is the largest, in steps of up to 3%,
  at which the pulse swings no further than 256, and rounding its taps moves no level by 1.5 or more.
  Samples are rounded to the nearest, with a tie going up, and clipped at 512 either side of the offset.
- A pattern's cost is what it adds to the squared error of the 70 samples that the block's bits reach.
  The block before it counts as it went out, with its patch.
- If patches tie, the pattern that's listed first wins, and then the earliest start.
- A close rival is a listed pattern that leaves the block with good parity, and with at most an eighth
  more squared error than it goes out with.
- A parity bit has no position, so a patch of that bit alone shows only in `patches`.
- Flatness goes by the samples as they were given, and fit by the scaled and clipped ones. The
  preamble's variance and noise power are scaled to match, with no rounding.
- A scanner judges a strip's end by the bits that best explain the strip so far, before any patch.
- Scanning takes at most ten times as long as reading as many samples, whatever they hold.
