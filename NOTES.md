# Notes

## Rules that must always hold
1. With any fit or row that I'm shown, every stored sample, every value in the field's current range and the margin beyond them encode to an integer from 0 to 2^width - 1, without clamping, whichever way firmware rounds a tie. The width is from 1 to 32.
2. The worst-case error that I'm told is the largest difference between a stored sample and the decoded value of its encoding. It's never more than half a step.
3. If I'm told that a fit is the best, no other scale and offset that holds the samples, any range and the margin has a smaller error. None gets under the lower bound that I'm told.
4. A reading of up to 21 places is stored exactly as I wrote it. Any other is stored as the nearest number of 21 places, and the reply counts it. An upload is kept whole, or not at all.
5. A fit that I asked for gets done once uploads to its field and changes to its range pause, even if the server restarts, and another team's backlog doesn't block it.
6. Only my team can see or change its samples, ranges and fits.
7. Once deleting an account has been answered, no reply treats it as a member, or honors an invitation that its leaving withdraws.

## Other rules
These are the ones that neither SPEC.md nor README.md gives.

### Teams and accounts
- Any member of a team may do anything with it, including inviting and removing members. To anyone else it gives 404, as if it didn't exist.
- An invitation's code works once, for seven days. When anyone leaves a team, all of its open invitations are withdrawn.
- The last member can't leave a team, but can delete it.
- Deleting an account also deletes the teams that have nobody else, in one step or not at all. If they're too much for one request, as 600 teams of 1,000 fields were and 200 weren't, it's refused, and some of the teams have to be deleted first.
- A team counts toward its maker's ten for as long as it exists, even if they have left it.

### Uploads and ranges
- An upload is refused if it has a second file, or `samples` as a text field. Its other text fields are ignored.
- Every digit of a reading counts toward its rounding, however far out it is. One that's too small to reach the last place is stored as 0, whatever its exponent, and is never shown as `-0`. That includes a zero with a huge exponent, such as `0e99999999999`.
- Only the reply to an upload has `rounded`.
- A range's end gets 400 if it has spaces around it, or is too large for a reading.
- A range outlasts uploads and restarts, and is deleted with its field.
- A range that lies between the lowest and highest samples gives the same fits as none, except that an exact fit's scale is halved.

### Fits
- A scale is any positive decimal, and not only a power of two.
- A field has one fit for each width. Asking again starts no new search, and every search of the same history and range gets the same fit.
- If samples that differ can be fitted exactly, they get the largest scale that does so, which is halved if there's a range, and then the highest offset that holds the extent.
- A fit that gives all of the samples one code has the smallest scale that does so with that error and holds the extent, and then the highest offset. But with no range, equal samples get a scale of 1.
- Other ties go to the fit that's found first.

### The sheet
- If a row needs more digits than `digits` asks for, its scale and offset are both rounded to that many from the stored fit. No column marks such a row.
- In a row that `digits` has rounded, a sample may lie exactly halfway between two steps, but only where the width has both codes.
- An empty `digits=` gets 400, though an empty `width=` means every width.

### Searches
- Teams take turns with the workers, and a team that's alone can use them all, but a search that has begun isn't interrupted. So a team may wait for one search of each other team that has some waiting.
- Turns are exact while the busy teams times the workers is at most 512. Past that, a team still gets its turn, but may wait for several searches of some of the others.
- There's no `failed` status. A search that fails for any reason is logged and tried again for as long as it takes.
- A team with 100,000 searches outstanding, counting those of fits that it has deleted, gets 429 for another.
