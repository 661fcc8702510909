# Reviews

## 2027-01-09, at 8337498
Strip A is "0123456789" four times (715 samples). The peaked head has the taps 600, 1600, 1800, -1800,
-1600, -600. Ranges include both ends.

### Bug: after a damaged preamble, a reader takes a strip that's cut short for a whole one
- **Input.** A through a head with one tap of 2000, with sample 100 set to 30000. Give its first 520
  samples to `decode`.
- **Right answer.** It fails with `:cut_short`, as it does without the spike. README.md says that
  `finish` fails unless the samples stop at the postamble's end, and NOTES.md's rule 9 that it finishes
  only there, as far as the samples can tell. They can tell: the last 65 have no noise, 34 of their
  first 60 bits differ from the postamble's, and `scan` reports the same samples as cut short.
- **What it did.** It returned 16 of the 40 bytes, with no failure, doubt or patch. The first 390, 455,
  585 and 650 samples pass too, with 0, 8, 24 and 32 bytes.
- **With blank tape.** Take A through the peaked head, with samples 100 to 199 set to 0. Its first 520
  samples and then 650 zeros should fail too, but `decode` returned 96 bytes, 80 of them doubtful. All
  of that strip and then 130 zeros gave 56 bytes. With noise at 20 dB, after a dropout of 100 samples in
  the preamble, blank tape passed for the postamble on 97 of 100 Lorentzian strips and all 100 Gaussian.

These answers do follow NOTES.md's line on "three times the preamble's noise power", so that line and
rule 9 disagree. README.md only warns of rare misses in loud noise.

### Gaps for the owner to decide
All of these were seen, and README.md or NOTES.md names most of them.
1. **The last ticket's run-on is still there with no noise** (NOTES.md's open question). Write 80 bytes,
   put a million zero bits in place of the postamble, and read that through the peaked head. `scan`
   gives one strip of 123,144 bytes and 984,512 doubts. It also ran on at 326 of the 651 places where the
   writing could have stopped, or at 19 if samples of 0 follow instead.
2. **A dropout in the preamble spoils the whole strip.** With 100 samples lost there, on the Gaussian
   channel at 20 dB, all 100 strips finished. 5% of their bits were wrong, against none without it, and
   89 had wrong bits that weren't doubtful. `decode` doesn't return the pulse, whose noise would show it.
3. **Wrong bytes can come back as a whole strip, with no doubts.** Losing samples 520 to 584 of a clean
   strip of 320 bytes gave 1,149 wrong bits. Writing 40 "b"s over 40 "a"s, and stopping after 520 bits,
   gave 24 "b"s and 16 "a"s. Only the user's own checksum would catch these.
4. **Short dropouts, and starts that are off, pass too.** Dropouts of 10 or 20 samples left about 60% of
   their wrong bits unflagged. A reader that started two samples off finished, with 5% of the bits wrong.
   A long dropout that starts with a block can, rarely, leave an unflagged mistake outside the damaged
   blocks: 5 times in 3,000 on the Gaussian channel at 20 dB.
5. **A scanner can lose a sound strip's last block.** With no run-out, half of the strips through
   `Channel.gaussian(0.5, 20.0)` were cut short.
6. **A reader takes two strips in a row for one.** A and then "Smeared!" finished, with 96 bytes.

### What else was tried, with no bug found
- A separate scanner and reader, written in Python from the documented rules, agreed on every start,
  end, byte, doubt and patch of 1,674 strips in 1,000 captures. They had faint, saturated and long
  pulses, noise, dropouts, stuck samples, flat data and cuts. Splitting them changed no event.
- Clean strips of repeating bits read back, by reader and scanner, through 1,514 pulses, including
  extreme and tied ones. So did runs of one byte, text, and a strip's own bits or samples as data.
- Scanning took at most 4 times as long as reading, in pieces from one sample up, on repeated
  preambles, and on a strip of 130 million samples.
- README.md's two examples run from another package, and its table matches the benchmark.

## 2027-01-09, at 6413196
The code is as it was in the review above, so its bug and gaps still stand. A and the peaked head are the
same, and the Lorentzian and Gaussian channels have density 2.5 and width 1.

### Bug: after a dropout where two strips meet, a scanner reports them as one whole strip
- **Input.** A through the peaked head, twice in a row (1,430 samples), with samples 690 to 899 set to 0.
  That ruins the first one's postamble and the second one's preamble. Give it to `scan`.
- **Right answer.** No whole strip. README.md's limits say that a strip with a ruined preamble is missed,
  and that one with a ruined postamble "runs on until it's cut short".
- **What it did.** It gave one whole strip, from 0 to 1430, with 128 bytes. The first 40 are A's, and the
  next 40 are doubtful. The last 48 were never written, and none of their bits is doubtful. The 40 of them
  that lie where the second strip's data does have 161 of 320 bits wrong.
- **How often.** With strips of 400 bytes at 20 dB, and a dropout of the first one's last 40 samples and
  the second one's first 220, it happened to all 200 pairs on each channel. It needs the gap between the
  strips to be a multiple of 65, as it always is when they're back to back. In the input above, it happened
  with gaps of 0, 65 and so on up to 715, and with no other gap up to 1,000.

This answer does follow README.md's rule for "Whole", so that rule and the limit disagree. Gap 6 above is
about a reader, and here the scanner's user has no sign that there was a second strip.

### Bug: in loud noise, a reader often takes blank tape for the postamble, even after a sound preamble
- **Input.** A through `Channel.gaussian(1.0, 5.0)`, with the default seed. Give its first 520 samples and
  then 650 zeros to `decode`.
- **Right answer.** It fails with `:cut_short`. README.md says that `finish` reports a strip that runs on
  into blank tape, and the most that it allows for misses is "one in a hundred at 5 dB".
- **What it did.** It returned 96 bytes for a strip of 40, with 721 of the 768 positions doubtful.
- **How often.** These are the strips in 1,000 that finished, where hiss is the channel's own noise:

| Channel | Zeros, 5 dB | Hiss, 5 dB | Zeros, 6 dB | Hiss, 6 dB | Zeros, 8 dB | Hiss, 8 dB |
|-|-:|-:|-:|-:|-:|-:|
| Lorentzian | 9 | 2 | 0 | 0 | 0 | 0 |
| Gaussian | 982 | 243 | 528 | 38 | 0 | 0 |
| Gaussian, width 2 | 1,000 | 795 | 1,000 | 450 | 222 | 8 |

None did at 10 dB. It's the lesser bug, since these Gaussian strips already have a sixth or more of their
bits wrong. Like the last review's, it follows NOTES.md's line on "three times the preamble's noise power",
but it needs no damage to the preamble, so try both inputs on any fix.

### Gaps for the owner to decide
These follow the scanner's rules as its ticket gave them.
1. **One spike near either end of the preamble can make a scanner misread the whole strip.** Take A through
   the peaked head, with sample 6 set to -32768, between 1,000 and 500 zeros. `decode` reads the strip's
   own samples perfectly. `scan` starts it at 1002, and calls it whole with 20 wrong bits, 12 of them not
   doubtful. With sample 323 set to 32767 instead, it starts at 998, with 18 wrong. At 20 dB, such spikes
   left about 5% of the bits wrong on both channels. Only samples 6, 322 and 323 did this, and only at
   full scale, not at 20000. README.md only warns of a start that's off for a narrow pulse.
2. **One spike can ruin a postamble for a scanner, but not for a reader.** At 20 dB, a full-scale spike did
   so at 1 to 8 of its 65 samples, depending on the channel and the sign. The strip is then cut short.

### What else was tried, with no bug found
- False starts in ordinary data. A separate model of the search, on 11 billion samples through four wide
  heads, never explained more than 38% of the variance, where a start needs over 50%. Nor can any pulse or
  offset make one where silence or an empty strip meets a preamble: the most was 14%.
- 80,000 sound strips at 22 to 42 dB, back to back or nearly, each with its own shape, phase, gain, offset
  and polarity. Wherever a reader got the bytes that were written, so did a scanner, and it called them whole.
- A spike at every sample of a strip, through four heads. A reader always finished, and left at most four
  wrong bits unflagged.
- Cuts between blocks, with nothing after them, were missed about as rarely as README.md says: at most 3 in
  5 million at 10 dB, and at 5 dB 0.1% on the Gaussian channel, or 1.3% at width 2.
- A signal that's built to start a new strip every 108 samples scanned in 4.5 times the time of reading.
- Writing and reading in random pieces, while clearing the output, copying the reader and calling `finish`
  early, changed no answer. Extreme simulated channels caused no panic, and the demo reads its message.
