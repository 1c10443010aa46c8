# Reviews

## 2027-01-07, at 9e68dc7
**No bug found.** I tried these on the built server:
- 2,169 fits of 500 random fields, with ties, the most extreme samples and ranges, against exact arithmetic in Python, and 367 of them against brute force. Then their sheet at every `digits`, and after a kill.
- About 100 fits of converters' logs, clocks, noise and outliers, with up to a million samples. The slowest took 19 s.
- Odd readings, names, queries and forms, a form cut at every byte, and 48 MiB files of blank lines or of one number.
- A stranger, a removed member, a deleted account's name taken again, and 16 uploads at once under one key.
- A small team behind another's 100 long searches, a stop and a kill while busy, a field replaced during its search, and too little memory.
- A team at its limits, with 32,000 fits, whose sheet took 11 s with `digits`. Then a restart with ten such teams' samples, and deleting their account.

### For the owner to decide
These are gaps that README.md or NOTES.md names, apart from the last, and each could hurt a user. The worst is first.

1. **A range's end can overflow in firmware that uses floats, even 64-bit ones.** Take README.md's `level`: the samples `4.9` and `5.1`, the range 1 to 9, and width 2. Its fit has scale 2.666666666666666666667 and offset 2.333333333333333333333. In doubles, `(1 - offset) / scale` is -0.5000000000000001, so a reading of 1 gets the code -1. With doubles and C's `round`, an end overflowed in 33 of 250 ordinary fits with a range, and in 5 with `digits=4`. No stored sample did. In exact decimals, all of them hold. Should a fit leave a margin at the range's ends?
2. **A short history can leave nearly all of the width unused.** The samples `0` and `100`, with the range 0 to 100 at width 16, get scale 100, `worst_error` 0 and `optimal` true. A reading of 49 then decodes to 0, though the width could give every reading to within 0.001. Should a tie go to the finer scale when there's a range?
3. **`digits` can cost all of a fit's accuracy, or shorten nothing.** The 4,096 readings `k * 3.3 / 4095` at width 12 have an error of 6e-16, and with `digits=3` it's 0.0004, which is half a step. The row does say so. The samples `20`, `21` and `22.5`, with the range -40 to 125 at width 2, still show 41.500000000000000000001 and -20.250000000000000000001 with `digits=4`. Trimming those by hand makes 125 overflow. That's the open question in NOTES.md.
4. **A search that runs out of work can be far from the best.** 100 random readings of a 32-bit heading, at width 32, got an error of 3e-8, where the converter's own step gives under 1e-12. All 65,536 readings of a 16-bit converter that's bent by 1% of a step got 2.5e-5, where its step gives 2.5e-7. Both have `optimal` false, and the last ticket accepts that for converters' logs.
5. **An `idempotency-key` is forgotten after a day,** and README.md and NOTES.md give it no end. In a simulation, a repeat of an upload of `1`, `2` and `3` got 409 after 23 hours. After 25 it got 201, and the field had six samples. That's the server library's default. Repeated samples don't change a fit's error, but they count toward the limits.
