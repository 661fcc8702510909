# Reviews

## 2027-01-09, at 8337498
Strip A is "0123456789" four times (715 samples). The peaked head has the taps 600, 1600, 1800, -1800,
-1600, -600. Ranges include both ends.

### Bug: after a damaged preamble, a reader takes a strip that's cut short for a whole one
- **Input.** A through a head with one tap of 2000, with sample 100 set to 30000. Give its first 520
  samples to `decode`.
- **Right answer.** It fails with `:cut_short`, as it does without the spike. README.md says that
  `finish` fails unless the samples stop at the postamble's end, and NOTES.md's rule 9 that it finishes
  only there, as far as the samples can tell. They can tell: the last 65 have no noise, 34 of their
  first 60 bits differ from the postamble's, and `scan` reports the same samples as cut short.
- **What it did.** It returned 16 of the 40 bytes, with no failure, doubt or patch. The first 390, 455,
  585 and 650 samples pass too, with 0, 8, 24 and 32 bytes.
- **With blank tape.** Take A through the peaked head, with samples 100 to 199 set to 0. Its first 520
  samples and then 650 zeros should fail too, but `decode` returned 96 bytes, 80 of them doubtful. All
  of that strip and then 130 zeros gave 56 bytes. With noise at 20 dB, after a dropout of 100 samples in
  the preamble, blank tape passed for the postamble on 97 of 100 Lorentzian strips and all 100 Gaussian.

These answers do follow NOTES.md's line on "three times the preamble's noise power", so that line and
rule 9 disagree. README.md only warns of rare misses in loud noise.

### Gaps for the owner to decide
All of these were seen, and README.md or NOTES.md names most of them.
1. **The last ticket's run-on is still there with no noise** (NOTES.md's open question). Write 80 bytes,
   put a million zero bits in place of the postamble, and read that through the peaked head. `scan`
   gives one strip of 123,144 bytes and 984,512 doubts. It also ran on at 326 of the 651 places where the
   writing could have stopped, or at 19 if samples of 0 follow instead.
2. **A dropout in the preamble spoils the whole strip.** With 100 samples lost there, on the Gaussian
   channel at 20 dB, all 100 strips finished. 5% of their bits were wrong, against none without it, and
   89 had wrong bits that weren't doubtful. `decode` doesn't return the pulse, whose noise would show it.
3. **Wrong bytes can come back as a whole strip, with no doubts.** Losing samples 520 to 584 of a clean
   strip of 320 bytes gave 1,149 wrong bits. Writing 40 "b"s over 40 "a"s, and stopping after 520 bits,
   gave 24 "b"s and 16 "a"s. Only the user's own checksum would catch these.
4. **Short dropouts, and starts that are off, pass too.** Dropouts of 10 or 20 samples left about 60% of
   their wrong bits unflagged. A reader that started two samples off finished, with 5% of the bits wrong.
   A long dropout that starts with a block can, rarely, leave an unflagged mistake outside the damaged
   blocks: 5 times in 3,000 on the Gaussian channel at 20 dB.
5. **A scanner can lose a sound strip's last block.** With no run-out, half of the strips through
   `Channel.gaussian(0.5, 20.0)` were cut short.
6. **A reader takes two strips in a row for one.** A and then "Smeared!" finished, with 96 bytes.

### What else was tried, with no bug found
- A separate scanner and reader, written in Python from the documented rules, agreed on every start,
  end, byte, doubt and patch of 1,674 strips in 1,000 captures. They had faint, saturated and long
  pulses, noise, dropouts, stuck samples, flat data and cuts. Splitting them changed no event.
- Clean strips of repeating bits read back, by reader and scanner, through 1,514 pulses, including
  extreme and tied ones. So did runs of one byte, text, and a strip's own bits or samples as data.
- Scanning took at most 4 times as long as reading, in pieces from one sample up, on repeated
  preambles, and on a strip of 130 million samples.
- README.md's two examples run from another package, and its table matches the benchmark.
