# Reviews

## 2027-01-07, at 9e68dc7
**No bug found.** I tried these on the built server:
- 2,169 fits of 500 random fields, with ties, the most extreme samples and ranges, against exact arithmetic in Python, and 367 of them against brute force. Then their sheet at every `digits`, and after a kill.
- About 100 fits of converters' logs, clocks, noise and outliers, with up to a million samples. The slowest took 19 s.
- Odd readings, names, queries and forms, a form cut at every byte, and 48 MiB files of blank lines or of one number.
- A stranger, a removed member, a deleted account's name taken again, and 16 uploads at once under one key.
- A small team behind another's 100 long searches, a stop and a kill while busy, a field replaced during its search, and too little memory.
- A team at its limits, with 32,000 fits, whose sheet took 11 s with `digits`. Then a restart with ten such teams' samples, and deleting their account.

### For the owner to decide
These are gaps that README.md or NOTES.md names, apart from the last, and each could hurt a user. The worst is first.

1. **A range's end can overflow in firmware that uses floats, even 64-bit ones.** Take README.md's `level`: the samples `4.9` and `5.1`, the range 1 to 9, and width 2. Its fit has scale 2.666666666666666666667 and offset 2.333333333333333333333. In doubles, `(1 - offset) / scale` is -0.5000000000000001, so a reading of 1 gets the code -1. With doubles and C's `round`, an end overflowed in 33 of 250 ordinary fits with a range, and in 5 with `digits=4`. No stored sample did. In exact decimals, all of them hold. Should a fit leave a margin at the range's ends?
2. **A short history can leave nearly all of the width unused.** The samples `0` and `100`, with the range 0 to 100 at width 16, get scale 100, `worst_error` 0 and `optimal` true. A reading of 49 then decodes to 0, though the width could give every reading to within 0.001. Should a tie go to the finer scale when there's a range?
3. **`digits` can cost all of a fit's accuracy, or shorten nothing.** The 4,096 readings `k * 3.3 / 4095` at width 12 have an error of 6e-16, and with `digits=3` it's 0.0004, which is half a step. The row does say so. The samples `20`, `21` and `22.5`, with the range -40 to 125 at width 2, still show 41.500000000000000000001 and -20.250000000000000000001 with `digits=4`. Trimming those by hand makes 125 overflow. That's the open question in NOTES.md.
4. **A search that runs out of work can be far from the best.** 100 random readings of a 32-bit heading, at width 32, got an error of 3e-8, where the converter's own step gives under 1e-12. All 65,536 readings of a 16-bit converter that's bent by 1% of a step got 2.5e-5, where its step gives 2.5e-7. Both have `optimal` false, and the last ticket accepts that for converters' logs.
5. **An `idempotency-key` is forgotten after a day,** and README.md and NOTES.md give it no end. In a simulation, a repeat of an upload of `1`, `2` and `3` got 409 after 23 hours. After 25 it got 201, and the field had six samples. That's the server library's default. Repeated samples don't change a fit's error, but they count toward the limits.

## 2027-01-07, at 9153252
**One small bug found.** I looked where the review above didn't, on the built server:
- 11,409 calls by four colleagues at once, across 18 stops and kills. No sample was lost or repeated, and each of the 112 fits that were left equaled that of a new field with the same samples, shuffled, and the same range. Then 20 restarts during a search.
- Data from the first release (5e9f408) with fits waiting, and going back to that release. Each of the store's files cut short, damaged or missing, the folder behind a link, two servers on one folder, and a full disk and full memory.
- Uploads that were chunked, compressed or took 70 s, and one whose sender was removed meanwhile. Keys used by a colleague, on another route or after a refusal.
- Calls just after an account is deleted, and deleting the only member of 80 teams of 1,000 fields.
- Converters' logs at neighboring widths, with an outlier and mirrored, and 67 fits with no range, encoded in floats.

### Bug
1. **For about 10 ms after `DELETE /me` has returned 204, the account's teams act as if it hadn't left.** Calls sent one after another by a script hit it every time, and after a pause of 50 ms they never did. The data ends up as if the later call had come first, so the harm is small.
   - Ann and Bob share a team that has samples. Bob sends `DELETE /me` and gets 204. Ann at once lists the members, sees only herself, and sends `DELETE /teams/TEAM/members/ANN`. That should get 409, since NOTES.md says that the last member can't leave. It got 204, and the team was deleted with its samples.
   - Cyd is alone in a team that has samples, and makes an invitation. She sends `DELETE /me` and gets 204, and Dee at once posts the code to `/teams/TEAM/members`. That should get 404, since NOTES.md says that leaving withdraws the invitations, and that deleting an account deletes the teams that have nobody else. It got 201, the team was kept, and Dee could read Cyd's fields.

### For the owner to decide
These add to the five above. The worst is first.

1. **A stored sample can overflow in 64-bit floats too, with no range.** The whole numbers 0 to 256 at width 8 get scale 1.000000000000000000001 and offset 0.5, even with `digits=17`. A double holds that scale as 1, so with C's `round`, 0 gets the code -1 and 256 gets 256. Scale 2 and offset 0.5 have the same error, 0.5, and overflow nothing. It also happened for 0 to 1,024 and 0 to 4,096 at width 8, 0 to 10,000 at width 4, and 200,000 readings of noise at width 12. In exact decimals, all of them hold. README.md's warning about 64-bit floats names only a range's ends. Should a fit leave a margin for samples as well, at least where that costs no error?
2. **One low outlier can hide a converter's step, where a high one doesn't.** Take the readings `k * 3.3 / 65535` for k from 30,000 to 31,999, at width 28. With `9999` added, the fit is optimal in 0.1 s, with an error of 2e-14. With `-9999` added in its place, it took 29 s and had an error of 2e-5, with `optimal` false, though the same scale gives 2e-14. One reading of `0` did the same to `k * 5 / (2^24 - 1)` for k from 16,000,000 to 16,001,999, at width 24: 1e-7 in place of 4e-15. NOTES.md allows that, but it's neither of the two kinds that README.md warns of, and logs often mark a dropout this way.
3. **A field that gets steady uploads never shows a fit.** 2,000 readings of noise at width 24 take 7 s to search. With one more reading every 5 s, the fit was `waiting` for the whole minute, and kept a core busy. It was done 5 s after that. README.md says that uploads have to pause, so a device that logs straight to the service would get no fit.
4. **Someone can be left unable to make a team.** Ann makes ten teams, and a colleague removes her from each. She's then in none and can delete none, and `POST /teams` gets 409. NOTES.md says that they count for as long as they exist.
5. **A search can take longer than README.md's 25 s.** Four random readings with 14 digits before the point and 21 after, at width 32 with no range, took 37 s on an idle server. Another team may have to wait that long.
