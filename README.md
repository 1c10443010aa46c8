# Telemetry Field Scale Fitter

An HTTP service for firmware teams who pack telemetry into small packets. Upload a field's sample history, declare its range if you know it, and name a bit width. It searches in the background for the scale and offset with the least worst-case error, where

    code    = round((sample - offset) / scale)    // from 0 to 2^width - 1, with no clamping
    decoded = offset + code * scale

## Running it

    stet build
    tmp/main

It listens on 127.0.0.1:8080 and keeps its data in data/. HOST, PORT and DATA change those. Samples are also held in memory, at about 25 bytes each.

A search of a million samples needs about 65 MB more while it runs, and each core but one may be running a search. With too little memory, the search is logged and tried again, and its fit stays `waiting`. STET_MEMORY sets the server's limit, which needs room to spare: with just that field stored, one such search finished under `160M`, and not under `128M`.

    api=http://127.0.0.1:8080
    token=$(curl -s $api/join --json '{"name": "ann", "password": "a long password"}' | sed 's/.*"token":"\([^"]*\)".*/\1/')
    call() { curl -s -H "Authorization: Bearer $token" "$@"; }
    team=$api/teams/$(call $api/teams --json '{"name": "Radio"}' | cut -d '"' -f 4)

    printf '%s\n' 0 0.2 9.9 10.1 19.8 20 29.7 29.9 | call $team/fields/volts/samples -F samples=@-
    call $team/fields/volts/fits --json '{"width": 2}'
    sleep 1
    call $team/fits.csv

The last line prints:

    field,width,status,scale,offset,worst_error,optimal,error_lower_bound,range_min,range_max
    volts,2,done,9.9,0.1,0.1,true,0.1,,

With that fit, a reading of 35 would overflow. If the sensor can give anything from 0 to 36, say so:

    call -X PUT $team/fields/volts/range --json '{"min": "0", "max": "36"}'
    sleep 1
    call $team/fits.csv

The field's row is now:

    volts,2,done,10.525018,-0.837526999999999999999,1.037527000000000000001,true,1.037527000000000000001,0,36

For a sheet that people will read, ask for fewer significant digits:

    printf '%s\n' 4.9 5.1 | call $team/fields/level/samples -F samples=@-
    call -X PUT $team/fields/level/range --json '{"min": "1", "max": "9"}'
    call $team/fields/level/fits --json '{"width": 2}'
    sleep 1
    call "$team/fits.csv?digits=3"

That field's scale is 2.666672666666666666667 and its offset 2.333327333333333333333, and its row is:

    level,2,done,2.67,2.33,0.1,true,0.1,1,9

The row for `volts` gets four digits, 10.53 and -0.8375, as 36 would overflow with three.

## Routes

| Route | What it does |
|-|-|
| `POST /join`, `POST /login` | Take `{"name", "password"}`, and return a `token` |
| `POST /logout`, `DELETE /me` | End the session, or delete the account, which leaves its teams in the same step |
| `POST /teams`, `GET /teams`, `DELETE /teams/TEAM` | Make a team from `{"name"}`, list yours, or delete one with all its data |
| `POST /teams/TEAM/invitations` | Returns a `{"code"}` to pass to a colleague |
| `POST /teams/TEAM/members` | Joins the team, given that `{"code"}` |
| `GET /teams/TEAM/members`, `DELETE /teams/TEAM/members/ID` | List the members, or remove one |
| `POST /teams/TEAM/fields/NAME/samples` | Adds the form file `samples` to the field's history, and returns the field with a count of the readings that were `rounded`. Its fits are searched for again |
| `PUT` or `DELETE /teams/TEAM/fields/NAME/range` | Sets the field's range from `{"min", "max"}` and returns the field, or removes its range. Its fits are searched for again |
| `GET /teams/TEAM/fields` | Lists the fields, each with its sample count, its lowest and highest samples as `min` and `max`, its `range` if it has one, and its fits |
| `GET` or `DELETE /teams/TEAM/fields/NAME` | Shows or deletes one field |
| `POST /teams/TEAM/fields/NAME/fits` | Asks for a fit at `{"width"}`, from 1 to 32. It gives 202 while the fit is `waiting`, and 200 once it's `done` |
| `GET` or `DELETE /teams/TEAM/fields/NAME/fits/WIDTH` | Shows or deletes one fit |
| `GET /teams/TEAM/fits.csv` | Downloads the team's fits, or with `?width=12`, those of one width. `?digits=4` shortens the scales and offsets |

A file has one number on each line, such as `3.3` or `-1.2e-05`, and no header. A field's name has up to 100 letters, digits, `_`, `-` and `.`, and begins with a letter or `_`.

A reading of up to 21 places is stored exactly. Any other is stored as the nearest number of 21 places, and a tie goes to the one whose last digit is even. The reply's `rounded` says how many of that file's readings were stored as a different value. **The stored sample is the rounded one.** A field's `min` and `max`, and a fit's errors, are about stored samples, and a reading as it was written may be up to 5e-22 from its sample. A reading that has more than 15 digits before the point once it's rounded refuses the whole file, with its line number.

An upload may have 48 MiB, counting the form around its file, and a field 1,000,000 samples. A team may have 1,000 fields, 20,000,000 samples and 200 members, and an account may make 10 teams.

An upload or a change of range withdraws the field's fits, and a search that's under way begins again. So the promise that a fit gets done holds once those pause. Setting the same range again withdraws nothing.

If you send an `idempotency-key`, give each upload a key of its own. For 24 hours, a key that your account has used gets 409 `already_done`, even with another file or field, so that reply doesn't show that this file was stored. **After 24 hours the key is forgotten,** and a repeat gets 201 and adds its samples again. So before a later retry, look at the field's count.

## Ranges

A fit *holds* a range if every value in it, ends included, encodes to an integer from 0 to 2^width - 1, whichever way firmware rounds a tie. Of the fits that hold a field's range and its margin, you get the one with the least worst error over the stored samples. Samples outside the range are still accepted, and fits hold them too.

The ends aren't samples, so they don't count in `worst_error`. **A reading in the range that isn't in the history may be off by half a step,** even if `worst_error` is 0.

So if a field has a range, and its samples differ but can be fitted exactly, the largest scale that does so is halved for as long as it can hold everything. The samples 0 and 100, with the range 0 to 100 at width 16, get a scale of 0.0030517578125, where with no range they get 100. About half of the codes or more are then in use. **But halving stops at 21 places,** which can leave most of the width unused: 0 and 1 get no finer than 2^-21 however wide the field is, and a scale whose 21st place is odd, such as 3e-21, isn't halved at all.

Each end is a string, written as a reading is. It's never rounded, so one with more than 21 places gets 400, as does a `min` that isn't below `max`.

## The margin, and floats

Every fit, with a range or without, also holds a *margin* beyond the lowest and the highest of the samples and the range's ends. So does every row that `digits` has rounded. Call the larger of those two values' magnitudes M, and their difference D. The margin is M / 1,000,000, or a quarter of D / 2^width if that's less, rounded down to 21 places.

It's for firmware that holds the reading, the scale and the offset in floats, and works out `(sample - offset) / scale` as written. No sample and nothing in the range then overflows:

| In | If the margin is at least | Which it is if | For a field from 0 to 100, that's |
|-|-|-|-|
| 32-bit floats | 0.96 millionths of M | D / 2^width is over M / 250,000, and M is at least 1e-13 | Up to 17 bits |
| 64-bit floats | 2e-15 of M | D / 2^width is over both 1e-14 of M and 1e-19 | Every width |

**With less, a value near an end can still overflow,** so use wider floats, or integers. Floats also add an error of their own, which `worst_error` doesn't count.

A fit that an earlier release saved without the margin is searched for again when the server starts, and is `waiting` until that's done. Other saved fits stay as they were, so to have an old exact fit halved, delete it and ask again.

## Reading a fit

- **The numbers are exact decimals** of up to 21 places, which JSON sends as strings. Keep every digit that you're given, and use `digits` to get fewer: a best fit often leaves only the margin between a sample and the edge of the first or last code, so rounding the scale by hand can push it over. Nor does a fit leave any more room for readings outside the history and the field's range.
- **`optimal` is true** if no scale and offset of up to 21 places that holds the samples, the range and the margin has a smaller error. A search stops after a fixed amount of work, which takes 3 to 40 seconds, or up to half as long again with a range. If it hasn't ruled everything out by then, `optimal` is false, and the least possible error is between `error_lower_bound` and `worst_error`.
- **Readings on a grid,** such as a converter's, usually get an optimal fit within seconds, even if there are a million, and at once if the width can hold them exactly. The grid's own step has to be able to hold the range and the margin, and any stray reading, such as a dropout that's logged as -9999. One below the rest does no more harm than one above. These can still hide the step, and get a far larger error than they need to, with `optimal` false:
  - Stray readings far out on both sides, such as -999 and 999 around a log of 1.5 to 1.6.
  - A stray reading, on either side, that's millions of times further away than the log is wide.
  - A few readings on a very fine grid, such as 100 at 32 bits.
  - Tens of thousands on a grid that's slightly bent, logged to every digit.
- **For noise** with no grid to it, a search finishes for about 1,000 samples at 16 bits, or 10,000 at 8. Longer histories of noise came within 1% of the least possible error at up to 16 bits. Toward 32 bits, the lower bound may say very little.

## Shortening the sheet

`digits=N`, from 1 to 17, rounds each scale and offset in the sheet to N significant digits, and a tie goes to the even digit. Errors and a range's ends are written in full. It can be given with `width`, and changes nothing that's stored. Each row can be pasted as it is:

- **A row has more than N digits if N would overflow.** Its scale and offset then get the fewest digits that hold every sample, the range and the margin, whichever way firmware rounds a tie. That's usually one or two more, but may be all of them.
- **`worst_error` and `optimal` are about the row's own scale and offset.** Rounding often makes the error larger, up to half a step, so look at it before you settle on N. `error_lower_bound` stays the same.

Each rounded row is measured against its field's whole history, which takes about 30 ms for a million samples. A download needs up to about 20 MB for the history that it's measuring. The most that a team can have, 20,000,000 samples fitted at all 32 widths, took 18 seconds. A download that takes over 30 gets 504, and one of too many long ones at once gets 429. Asking for one `width` makes it shorter.

## What's proved, and what isn't

All that's proved is about exact decimal arithmetic. That the margin is enough for floats is only tested.

**Proved of finding a fit,** for every width, every history of 1 to 2^30 samples, and any range or none (src/fit.stet):
- It always returns a fit. It never panics, overflows or runs forever, though it could run out of memory.
- Each sample encodes to an integer from 0 to 2^width - 1, and no other integer decodes closer to it.
- Every value of up to 21 places in the range or the margin encodes to such an integer too, whichever way a tie is rounded. The margin is the one that's described above (src/extent.stet).
- The worst error equals the largest difference between a sample and its decoded value, and is less than half a step. So no sample lies halfway between two steps.
- No scale and offset of up to 21 places that holds the samples, the range and the margin has a worst error under the lower bound, or beats a fit that's called optimal. That holds even if the search runs out of work.
- If some fit that holds all of those has no error, the error is 0. Otherwise it's no more than if their whole span were cut into 2^width equal parts, give or take 10^-21.
- With a range, an exact fit of samples that differ has a scale of at most twice that span divided by 2^width - 1, unless half of it would need a 22nd place.

Those are about the samples and the range that the search is given. They don't say how long it takes, how often a fit is optimal, or how close the lower bound is.

**Proved of rounding a reading,** however long it is, once it has been split into its digits and an exponent of up to 2^60 either way (src/numbers.stet):
- The result is the nearest number of 21 places, or the even one in a tie. So a reading that has no more places is unchanged.
- It's marked as rounded just when its value changed.
- It's refused just when it would round to more than 15 digits before the point, and rounding never panics.

**Proved of shortening a fit with `digits`,** if it's given the field's samples and range, and a fit that was found for them (src/shortening.stet and src/numbers.stet):
- With the shortened scale and offset, no sample and no value in the range or the margin overflows, whichever way a tie is rounded.
- The worst error is the largest difference between a sample and its decoded value, and is at most half a step. The lower bound still holds.
- Rounding a number to N significant digits gives the nearest such number, or the even one in a tie.
- If the rounded scale and offset hold all of those, they're the ones that you get. That both are rounded to the N that you asked for is only tested.

**Proved of every route and job,** and also checked at every write (src/state_rules.stet):
- Only a team's members change its data, except that the server can finish a waiting fit or withdraw one that lacks the margin, and someone can join by using up an invitation.
- A change to a field's samples or its range withdraws its fits. That they're then searched for again is only tested.

A search's answer is dropped if the field's samples or range changed while it ran. The step that compares the field's version with the answer's is proved (src/field.stet), and the rest of that rule is only tested.

**Proved of each GET under /teams** (src/privacy.stet): its reply or refusal is the same whatever the teams that you aren't in hold, and whether or not they exist. That assumes that sign-in works, and that each route passes on its real caller. It leaves out timing, the replies to writes, and looking up the names in a list of members.

The proofs about stored data assume that Stet's store works as its authors say.

**Checked at every write,** which saves nothing if the check fails:
- A fit is measured against every stored sample of its field as it's saved. None may need clamping, and the largest error has to be the one that's reported, and under half a step.
- Each of a field's fits holds the range that the field has, and the margin.
- A field's count, lowest and highest are those of its stored samples. A stored sample never changes, and is only deleted with its field.
- The limits on fields, samples and teams.

**Only tested:**
- Splitting a line into its sign, digits and exponent, applying the sign, reading an exponent past 2^60, and adding up `rounded`.
- Printing numbers exactly, storing all that was uploaded, and reading a range's ends.
- Giving a search the field's whole history and current range. `optimal` and `error_lower_bound` depend on that, and aren't checked again when a fit is saved.
- Reading `digits`, and giving shortening the field's whole history. That shortening never panics, and that a row which needs more digits gets the fewest that will do.
- That searches of a real size finish with `optimal` true, that their work on a grid stays in proportion to the history, which fit wins a tie, including the smallest scale for samples that share one code and where halving stops, and that a range between the lowest and highest samples changes only an exact fit.
- That a stray reading on one side doesn't hide a converter's step.
- That each saved fit that lacks the margin is withdrawn before the server answers, and searched for again.
- That a deleted account has left its teams by the time that's answered, and that an `idempotency-key` lasts 24 hours.
- That uploads, ranges and waiting fits survive crashes and disk faults, and that a search that's stopped is tried again.
- That teams take fair turns, with up to 15 workers or 80 busy teams in simulation, and up to 3 workers on the built server.
- That an invitation needs its code and expires, that the reply to a write gives nothing away about another team, and that valid requests are accepted.
