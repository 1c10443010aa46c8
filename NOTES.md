# Notes

## Open questions
- **How long may a search take?** SPEC.md asks for the fit with the least error, but the work to rule out every other fit grows with two to the width, and can take years. So a search has a fixed amount of work. If that runs out, it returns the best fit that it found, says that it may not be the best, and gives an error that no fit can get below. That can cost a lot on two kinds of grid. With 100 readings of a 32-bit heading, the error was 26,000 times that of the sensor's own step. With 100,000 of a 16-bit converter whose calibration bends by 1% of a step, it was 80 times.
- **What becomes of a fit when more samples arrive?** SPEC.md says that a fit holds any stored sample. So an upload withdraws the field's fits, and they're searched for again. A search that's under way begins again too, so a field that's uploaded to every few seconds may never get a fit. The alternative is a fit that says which samples it was made for.
- **May a reading be rounded to 21 places?** It's refused instead, along with its whole file. Floats that are logged to every digit have more places than that when they're under about 0.00001, so a long log of a signal around zero, such as a gyro's, is usually refused.
- **How many teams may be busy at once?** Turns are exact while the busy teams times the workers is at most 512, which is how many searches are kept in line in memory. Past that, a team still gets its turn, but with 700 busy teams and 3 workers, it waited for up to three searches of some of them.
- **What kind of number is a scale?** "Fixed-point" is taken to describe the encoded integer. A scale is any positive decimal, and not only a power of two.

## Rules that must always hold
1. With the scale and offset that I'm given, every stored sample encodes to an integer from 0 to 2^width - 1, without clamping. The width is from 1 to 32.
2. The worst-case error that I'm told is the largest difference between a stored sample and the decoded value of its encoding. It's never more than half a step.
3. If I'm told that a fit is the best, no other scale and offset has a smaller error. None gets under the lower bound that I'm told.
4. My samples are stored exactly as I wrote them. An upload is kept whole, or not at all.
5. A fit that I asked for gets done, even if the server restarts, and another team's backlog doesn't block it.
6. Only my team can see or change its samples and fits.

## Other rules
- Any member of a team may do anything with it, including inviting and removing members.
- An invitation's code works once, for seven days. When anyone leaves a team, all of its open invitations are withdrawn.
- The last member can't leave a team, but can delete it. Deleting an account deletes the teams that have nobody else.
- A team counts toward its maker's ten for as long as it exists, even if they have left it.
- A team that you aren't in gets 404, as if it didn't exist.
- A field has one fit for each width. Asking again starts no new search, and the same history always gets the same fit.
- If several fits have no error, the one with the largest scale is chosen, and its offset is the lowest sample. A field whose samples are all equal gets a scale of 1. Other ties go to the fit that's found first.
- No stored sample lies exactly halfway between two steps, so it doesn't matter which way firmware rounds a tie.
- Teams take turns with the workers, and a team that's alone can use them all, but a search that has begun isn't interrupted. So a team may wait for one search of each other team that has some waiting.
- An upload that repeats an `idempotency-key` adds nothing, and gets 409 `already_done`, even if it has another file or is for another field.
- An upload is refused if it has a second file, or `samples` as a text field. Its other text fields are ignored.
- A search that fails is logged and tried again for as long as it takes, and its fit stays `waiting`.
- A team with 100,000 searches outstanding, counting those of fits that it has deleted, gets 429 for another.
