# Notes

## Rules that must always hold
1. With the scale and offset that I'm given, every stored sample encodes to an integer from 0 to 2^width - 1, without clamping. The width is from 1 to 32.
2. The worst-case error that I'm told is the largest difference between a stored sample and the decoded value of its encoding. It's never more than half a step.
3. If I'm told that a fit is the best, no other scale and offset that holds the samples, any range and the margin has a smaller error. None gets under the lower bound that I'm told.
4. A reading of up to 21 places is stored exactly as I wrote it. Any other is stored as the nearest number of 21 places, and the reply counts it. An upload is kept whole, or not at all.
5. A fit that I asked for gets done once uploads to its field and changes to its range pause, even if the server restarts, and another team's backlog doesn't block it.
6. Only my team can see or change its samples, ranges and fits.
7. With any fit or row that I'm shown, every sample, every value in the field's current range and the margin beyond them encode from 0 to 2^width - 1, without clamping, whichever way firmware rounds a tie.
8. Once deleting an account has been answered, no reply treats it as a member, or honors an invitation that its leaving withdraws.

## Other rules
- Any member of a team may do anything with it, including inviting and removing members.
- An invitation's code works once, for seven days. When anyone leaves a team, all of its open invitations are withdrawn.
- The last member can't leave a team, but can delete it. Deleting an account deletes the teams that have nobody else.
- An account and those teams are deleted in one step, or not at all. If they're too much for one request, as 600 teams of 1,000 fields were and 200 weren't, it's refused, and some of the teams have to be deleted first.
- A team counts toward its maker's ten for as long as it exists, even if they have left it.
- A team that you aren't in gets 404, as if it didn't exist.
- A reading that's exactly halfway between two numbers of 21 places goes to the one whose last digit is even. Every digit counts, however far out it is.
- A reading that's too small to reach the last place is stored as 0, whatever its exponent, and is never shown as `-0`. That includes a zero with a huge exponent, such as `0e99999999999`.
- A reading that has more than 15 digits before the point once it's rounded refuses its whole file, with its line number.
- Only the reply to an upload has `rounded`: how many readings of that file were stored as a different value. Trailing zeros change no value.
- A field's `samples`, `min` and `max`, and a fit's `worst_error`, are about the stored samples. A range's ends aren't samples.
- Each end of a range is a string with one reading in it, and no spaces around it. An end that's too large or would have to be rounded gets 400, and so does a `min` that isn't below `max`.
- A range outlasts uploads and restarts, and is deleted with its field.
- Samples outside the range are accepted, and fits hold them too. A range that lies between the lowest and highest samples gives the same fits as none, except that an exact fit's scale is halved.
- A scale is any positive decimal, and not only a power of two.
- A search has a fixed amount of work. If that runs out, it returns the best fit that it found, says that it may not be the best, and gives an error that no fit can get below. That goes for a converter's log too, with a range or without.
- A fit's error is never more than if all that it must hold were cut into 2^width equal parts, give or take 1e-21. A row that `digits` has rounded may be further off.
- An upload withdraws the field's fits, and they're searched for again. So does setting, changing or removing its range, but not setting the same values again, however they're spelled. A search that's under way begins again too.
- A field has one fit for each width. Asking again starts no new search, and every search of the same history and range gets the same fit.
- A fit that an earlier release saved is searched for again if it lacks the margin, and is `waiting` from when the server starts. Any other stays, even if a search would now break a tie another way.
- If several fits have no error, the one with the largest scale is chosen, with the highest offset that holds the samples, the range and the margin. If the field has a range, that scale is first halved for as long as the result has at most 21 places and can hold all of those. Other ties go to the fit that's found first.
- But a fit that gives all of the samples one code has the smallest scale that does so with that error and holds the range and the margin, and then the highest offset. With no range, equal samples get a scale of 1.
- No stored sample lies exactly halfway between two steps, so it doesn't matter which way firmware rounds a tie. In a row that `digits` has rounded, one may, but only where the width has both codes.
- With `digits`, a row's scale and offset are rounded to that many significant digits, and a tie goes to the even digit. If they wouldn't then hold every sample, the range and the margin, whichever way firmware rounds a tie, both are rounded from the stored fit to the fewest further digits that do. No column marks such a row.
- A row's `worst_error` and `optimal` are about the scale and offset in that row (rules 2 and 3), so `digits` can change them. It doesn't change `error_lower_bound`.
- An empty `digits=` gets 400, though an empty `width=` means every width.
- Teams take turns with the workers, and a team that's alone can use them all, but a search that has begun isn't interrupted. So a team may wait for one search of each other team that has some waiting.
- Turns are exact while the busy teams times the workers is at most 512. Past that, a team still gets its turn, but may wait for several searches of some of the others.
- An upload that repeats one of its account's `idempotency-key`s within 24 hours of the first adds nothing, and gets 409 `already_done`, even if it has another file or is for another field. After that the key is forgotten, so a repeat gets 201 and adds its samples again.
- An upload is refused if it has a second file, or `samples` as a text field. Its other text fields are ignored.
- A search that fails is logged and tried again for as long as it takes, and its fit stays `waiting`, even if it's short of memory. There's no `failed` status.
- A team with 100,000 searches outstanding, counting those of fits that it has deleted, gets 429 for another.
