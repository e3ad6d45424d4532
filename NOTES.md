# Notes

## Open questions
- **Which of a script's numbers are measurements?** SPEC.md doesn't say, and `chest = 96` looks just like `repeat = 8`. A wrong "guaranteed" is the worse mistake, so a number is a measurement unless its name or a comment says otherwise.
- **How is a requirement written?** SPEC.md says only that it's in a comment. Here it's `# require: multiple of 8 plus 3`.

## Rules that must always hold
1. If it says that a requirement is guaranteed, it holds for any measurements, including sizes that I haven't published.
2. A division that could drop one of my stitches is never called exact.
3. If I paste in a suggested rounding, everything that it claims to fix is fixed, and nothing that worked is broken.
4. If no whole number can meet some of my requirements together, I'm told that they conflict.
5. I'm never told that requirements conflict when some number meets them all.
6. A requirement that I wrote is never skipped in silence.
7. My script is only read. It's never run or changed.
