# Notes

## Open questions about the spec
- The spec gives no layout for the strip, so this package defines one, and has a writer for it.
- The spec doesn't say what makes a position doubtful.

## Rules that must always hold
1. A clean strip reads back as the bytes that were written, whatever those bytes are.
2. The bits that the detector picks are the ones that best explain the samples it has seen.
3. Path scores never overflow, however long the strip runs and whatever its samples are.
4. A block whose parity passes is never patched.
5. A patch is always the cheapest listed pattern that restores parity.
6. Splitting the samples among calls never changes the output.
7. Every block comes out after the same delay, and the reader's memory never grows.
