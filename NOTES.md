# Notes

## Open questions about the spec
- **What's the strip's layout?** The spec gives none, so this package defines one (README.md), and has
  a writer for it. The strip doesn't record its length, so the last block's padding reads back as
  zeros. Only the postamble marks the end, so a strip whose postamble is destroyed counts as cut
  short, and a cut just after data that's written like the postamble looks whole.
- **What makes a position doubtful?** Here it's a bit that the patch flips, or that a listed pattern
  with good parity would flip for at most an eighth more squared error. A mistake that no listed
  pattern describes may not be flagged. In a dropout of 100 blocks at 20 dB, over 80% of the wrong bits
  weren't, and 21 blocks (Lorentzian) or 48 (Gaussian) had no doubt or patch at all. The reader could
  instead doubt all of a block whose samples are much too quiet, or fit much worse than the preamble's.
- **May a pattern cross from one block to the next?** Here it may not, since that could change a
  block whose parity passes. A mistake that does cross is often patched in the wrong place. On three
  of README.md's channels, the seven bits around each boundary held 24% to 37% of the unflagged
  mistakes. Crossing patterns could be scored just to doubt bits, which would change no block.
- **Should the strip have a run-length code?** The spec only allows for a parity bit, so the bytes are
  just scrambled. Data that copies the scrambler's key for hundreds of bits is written as one long
  run. With noise, a head that only sees changes can then read much of that run inverted, even at
  20 dB. With a weak head, just rounding its samples to whole numbers can be noise enough. A code
  would change the format.
- **Should the reader search for the preamble, or follow drift?** Here it does neither. The samples
  have to start at the preamble, one for each bit, and the pulse is learned once. Starting two samples
  off is accepted, and can misread 5% of the bits. If a sample is lost, all that follows is wrong, with
  few doubts. `finish` then fails, unless the number lost is a multiple of 65.

## Rules that must always hold
1. A clean strip, whose samples are exactly what some pulse predicts, reads back as the bytes that were
   written.
2. The bits that the detector picks are the ones that best explain the samples it has seen.
3. Path scores never overflow, however long the strip runs and whatever its samples are.
4. A block whose parity passes is never patched.
5. A patch is always the cheapest listed pattern that restores parity.
6. Splitting the samples among calls never changes the output.
7. Every block comes out after the same delay, and the reader's memory never grows.
8. A strip that's written today reads tomorrow, so the preamble, the scrambler, the blocks' layout and
   the postamble never change.
9. A reader finishes only where the strip ends, as far as its samples can tell.

## Other rules
- A preamble is refused unless the pulse that fits it explains more than half of its samples' variance.
  The reader then gives out nothing, and every later `push` or `finish` fails.
- Errors and costs are measured on scaled samples. The scale is the largest, in steps of up to 3%,
  at which the pulse swings no further than 256, and rounding its taps moves no level by 1.5 or more.
  Samples are rounded to the nearest, with a tie going up, and clipped at 512 either side of the offset.
- A pattern's cost is what it adds to the squared error of the 70 samples that the block's bits reach.
  The block before it counts as it went out, with its patch.
- If patches tie, the pattern that's listed first wins, and then the earliest start.
- A parity bit has no position, so a patch of that bit alone shows only in `patches`.
- The last 65 samples count as the postamble if at most 10 of its first 60 bits are misread, or if it
  leaves the last 60 of them with at most three times the preamble's noise power.
- Only `finish` looks for the postamble. If samples follow it, `push` reads it and them as more blocks.
  So two strips back to back are accepted as one, and the second one's bytes are wrong.
