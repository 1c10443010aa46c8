# Telemetry Field Scale Fitter

This is an HTTP service for firmware teams who pack telemetry into small packets. You upload a field's history of samples and name a bit width. The service searches in the background for the *fit*, which is the scale and offset with the least worst-case error when firmware encodes like this:

    code    = round((sample - offset) / scale)    // from 0 to 2^width - 1, with no clamping
    decoded = offset + code * scale

## Fitting a field

Build and start the server:

    stet build
    tmp/main

In another terminal, sign up and make a team:

    api=http://127.0.0.1:8080
    token=$(curl -s $api/join --json '{"name": "ann", "password": "a long password"}' | sed 's/.*"token":"\([^"]*\)".*/\1/')
    call() { curl -s -H "Authorization: Bearer $token" "$@"; }
    team=$api/teams/$(call $api/teams --json '{"name": "Radio"}' | cut -d '"' -f 4)

Then upload some samples, ask for a fit at two bits, and download the team's sheet:

    printf '%s\n' 0 0.2 9.9 10.1 19.8 20 29.7 29.9 | call $team/fields/volts/samples -F samples=@-
    call $team/fields/volts/fits --json '{"width": 2}'
    sleep 1
    call $team/fits.csv

The last command prints:

    field,width,status,scale,offset,worst_error,optimal,error_lower_bound,range_min,range_max
    volts,2,done,9.9,0.1,0.1,true,0.1,,

So with a scale of 9.9 and an offset of 0.1, no sample is off by more than 0.1, and no other fit does better. But a reading of 35 would overflow. If the sensor can give anything from 0 to 36, declare that as the field's *range*:

    call -X PUT $team/fields/volts/range --json '{"min": "0", "max": "36"}'
    sleep 1
    call $team/fits.csv

The field's row is now:

    volts,2,done,10.525018,-0.837526999999999999999,1.037527000000000000001,true,1.037527000000000000001,0,36

A fit *holds* a value if that value gets a code that the width has, whichever way firmware rounds a tie. Every fit holds the field's *extent*, which is its samples, any range, and a small [margin](#the-margin-and-floats) beyond them for firmware that uses floats.

## What's proved, and what's only tested

The proofs are about exact decimals of up to 21 places. Those about stored data assume that Stet's store works as its authors say.

**Finding a fit is proved** for every width, any range, and any history of 1 to 2^30 samples that the search is given (src/fit.stet):
- The search always returns a fit, unless it runs out of memory. The fit holds the whole extent, and each sample gets its nearest code.
- The worst error is the largest difference between a sample and its decoded value, and is less than half a step.
- No scale and offset that holds the extent gets under the lower bound, or beats a fit that's called optimal, even if the search runs out of work.
- If any such fit has no error, the error is 0. Otherwise it's no more than if the extent were cut into 2^width equal parts, give or take 1e-21.
- With a range, an exact fit of samples that differ has a scale of at most twice the extent's length divided by 2^width - 1, unless half of it would need a 22nd place.

**Rounding a reading is proved,** once it has been split into its digits and an exponent of up to 2^60 either way (src/numbers.stet). The result is the nearest number of 21 places, or the even one in a tie, and is marked as rounded just when its value changed. It's refused just when it would have more than 15 digits before the point, and rounding never panics.

**Shortening a fit with `digits` is proved,** given the field's samples and range, and a fit that was found for them (src/shortening.stet). The shortened fit holds the extent, its worst error is true and at most half a step, and the lower bound still applies. Rounding gives the nearest number with that many digits, or the even one in a tie, and you get the rounded scale and offset whenever they hold the extent.

**Access is proved** for every route and job (src/state_rules.stet and src/privacy.stet):
- Only a team's members change its data, except that someone can join by using up an invitation, and the server can finish a waiting fit or withdraw one that lacks the margin.
- The reply to a GET under /teams doesn't depend on the teams that you aren't in, or on whether they exist. That assumes that sign-in works, and that each route passes on its real caller. It leaves out timing, and looking up the names in a list of members.

**Withdrawing fits is proved.** Any change to a field's samples or range withdraws its fits, and the step that records a search's answer drops one that's for another version of the field (src/field.stet).

**These are checked at every write,** which saves nothing if one fails:
- The rules above on changing a team's data and on withdrawing fits are kept.
- Each fit has the width that it's saved under, and holds its field's extent. A new fit is measured against every stored sample, and its error has to be the one that's reported, and under half a step.
- A field's count, lowest and highest are those of its samples. A stored sample never changes, and is only deleted with its field.
- The limits on fields, samples and teams are kept.

**The rest is only tested.** That includes:
- **Floats:** that the margin is enough for them.
- **Reading and printing:** splitting a line into its sign, digits and exponent, applying the sign, reading an exponent past 2^60, adding up `rounded`, storing all that was uploaded, reading a range's ends, and printing numbers exactly.
- **A search's inputs:** that it's given the whole history and the current range, and that its answer is dropped if they change. `optimal` and `error_lower_bound` depend on that, and aren't checked again when a fit is saved.
- **A search's quality:** how long it takes, how often it's optimal, how close its lower bound is, which fit wins a tie, where halving stops, and that a stray reading on one side doesn't hide a converter's step.
- **Shortening:** that it's given the whole history and the `digits` that you asked for, that it never panics, and that a row which needs more digits gets the fewest that will do.
- **Background work:** that withdrawn fits and stopped searches are searched for again, and that old fits which lack the margin are withdrawn before the server answers. Fair turns are tested with up to 15 workers or 80 busy teams in simulation, and up to 3 workers on the built server.
- **Crashes:** that uploads, ranges and waiting fits survive them, and disk faults too.
- **Accounts and requests:** that a deleted account has left its teams by the time that's answered, that an invitation needs its code and expires, that an `idempotency-key` lasts 24 hours, that the reply to a write gives nothing away about another team, and that valid requests are accepted.

## Uploading samples

A file has one number on each line, such as `3.3` or `-1.2e-05`, and no header. A field's name has up to 100 letters, digits, `_`, `-` and `.`, and begins with a letter or `_`.

A reading of up to 21 places is stored exactly. Any other is stored as the nearest number of 21 places, or the even one in a tie, and the reply's `rounded` counts the readings whose value changed. **The stored sample is the rounded one,** which may be 5e-22 from what you wrote, and a field's `min` and `max` and a fit's errors are about stored samples. A reading that has more than 15 digits before the point once it's rounded refuses the whole file, with its line number.

An upload or a change of range withdraws the field's fits, and they're searched for again. A search that's under way begins again too, so **a fit only gets done once those changes pause.**

If you send an `idempotency-key`, give each upload a key of its own. For 24 hours, a key that your account has used gets 409 `already_done` and adds nothing, even with another file or field, so that reply doesn't show that this file was stored. **After 24 hours the key is forgotten,** and a repeat gets 201 and adds its samples again. So before a later retry, look at the field's count.

## Reading a fit

The numbers are exact decimals of up to 21 places, which JSON sends as strings. **Keep every digit,** or [ask for fewer](#shortening-the-sheet). A best fit often leaves only the margin to spare, so rounding it by hand can make a sample overflow, and so can a reading outside the history and the range.

`optimal` is true if no scale and offset of up to 21 places that holds the extent has a smaller error. A search stops after a fixed amount of work, which takes 3 to 40 seconds, or up to half as long again with a range. If it hasn't ruled everything out by then, you get the best fit that it found, with `optimal` false. The least possible error is then between `error_lower_bound` and `worst_error`.

For noise, a search finishes for about 1,000 samples at 16 bits, or 10,000 at 8. Longer histories came within 1% of the least possible error at up to 16 bits. Toward 32 bits, the lower bound may say very little.

Readings on a grid, such as a converter's, usually get an optimal fit within seconds, even if there are a million, and at once if the width can hold them exactly. The grid's step has to be able to hold the extent, including any stray reading, such as a dropout that's logged as -9999. **These can still hide the step,** and get a far larger error than they need to, with `optimal` false:
- Stray readings far out on both sides, such as -999 and 999 around a log of 1.5 to 1.6.
- A stray reading that's millions of times further away than the log is wide.
- A few readings on a very fine grid, such as 100 at 32 bits.
- Tens of thousands on a grid that's slightly bent, logged to every digit.

## Ranges

A range includes both of its ends, and samples outside it are still accepted and held. Each end is a string, written as a reading is. An end is never rounded, so one with more than 21 places gets 400, as does a `min` that isn't below `max`. Setting the same values again withdraws no fits.

The ends aren't samples, so they don't count in `worst_error`. **A reading in the range that isn't in the history may be off by half a step,** even if `worst_error` is 0.

So if a field has a range, and its samples differ but can be fitted exactly, the largest exact scale is halved for as long as it holds the extent. That puts about half of the codes or more to use. At width 16, the samples 0 and 100 get a scale of 100 with no range, and 0.0030517578125 with the range 0 to 100. **But halving stops at 21 places,** which can leave most of the width unused. The samples 0 and 1 get no finer than 2^-21, and a scale whose 21st place is odd, such as 3e-21, isn't halved at all.

## The margin, and floats

The margin lies beyond the lowest and the highest of the samples and any range's ends. Call the larger of those two values' magnitudes M, and their difference D. The margin is M / 1,000,000, or a quarter of D / 2^width if that's less, rounded down to 21 places.

It's for firmware that keeps the reading, the scale and the offset in floats, and works out `(sample - offset) / scale` as written. No sample and nothing in the range then overflows:

| In | If the margin is at least | Which it is if | For a field from 0 to 100, that's |
|-|-|-|-|
| 32-bit floats | 0.96 millionths of M | D / 2^width is over M / 250,000, and M is at least 1e-13 | Up to 17 bits |
| 64-bit floats | 2e-15 of M | D / 2^width is over both 1e-14 of M and 1e-19 | Every width |

**With less, a value near an end can still overflow,** so use wider floats, or integers. Floats also add an error of their own, which `worst_error` doesn't count.

## Shortening the sheet

For a sheet that people will read, add `digits=N`, from 1 to 17. That rounds each scale and offset to N significant digits, with a tie going to the even digit. Errors and a range's ends are written in full, and nothing that's stored changes. To go on with the example:

    call "$team/fits.csv?digits=3"

The field's row is now:

    volts,2,done,10.53,-0.8375,1.0525,false,1.037527000000000000001,0,36

- **A row has more than N digits if N wouldn't hold the extent.** Here 36 would overflow with three. The row gets the fewest digits that do, which is usually one or two more, but may be all of them. So each row can be pasted as it is.
- **`worst_error` and `optimal` are about the row's own scale and offset.** Rounding often makes the error larger, up to half a step, so look at it before you settle on N. `error_lower_bound` stays the same.

Each rounded row is measured against its field's whole history, which takes about 30 ms for a million samples. The most that a team can have, fitted at all 32 widths, took 18 seconds. A download that takes over 30 gets 504, and one of too many long ones at once gets 429. Asking for one `width` makes it shorter.

## Limits

An upload may have 48 MiB, counting the form around its file, and a field may have 1,000,000 samples. A team may have 1,000 fields, 20,000,000 samples and 200 members, counting its open invitations. An account may make 10 teams.

## Routes

| Route | What it does |
|-|-|
| `POST /join`, `POST /login` | Take `{"name", "password"}`, and return a `token` |
| `POST /logout`, `DELETE /me` | End the session, or delete the account, which leaves its teams in the same step |
| `POST /teams`, `GET /teams`, `DELETE /teams/TEAM` | Make a team from `{"name"}`, list yours, or delete one with all its data |
| `POST /teams/TEAM/invitations` | Returns a `{"code"}` to pass to a colleague |
| `POST /teams/TEAM/members` | Joins the team, given that `{"code"}` |
| `GET /teams/TEAM/members`, `DELETE /teams/TEAM/members/ID` | List the members, or remove one |
| `POST /teams/TEAM/fields/NAME/samples` | Adds the form file `samples` to the field's history, and returns the field with the count `rounded` |
| `PUT` or `DELETE /teams/TEAM/fields/NAME/range` | Sets the field's range from `{"min", "max"}` and returns the field, or removes its range |
| `GET /teams/TEAM/fields` | Lists the fields, each with its sample count, its lowest and highest samples as `min` and `max`, its `range` if it has one, and its fits |
| `GET` or `DELETE /teams/TEAM/fields/NAME` | Shows or deletes one field |
| `POST /teams/TEAM/fields/NAME/fits` | Asks for a fit at `{"width"}`, from 1 to 32. It gives 202 while the fit is `waiting`, and 200 once it's `done` |
| `GET` or `DELETE /teams/TEAM/fields/NAME/fits/WIDTH` | Shows or deletes one fit |
| `GET /teams/TEAM/fits.csv` | Downloads the team's fits. It takes `width=12` for those of one width, and `digits=4` to shorten them |

## Running the server

The server listens on 127.0.0.1:8080 and keeps its data in data/. HOST, PORT and DATA change those.

Samples are also held in memory, at about 25 bytes each. A shortened download needs up to about 20 MB more, and a search of a million samples about 65 MB. Each core but one may be running a search. With too little memory, a search is logged and tried again, and its fit stays `waiting`. STET_MEMORY sets the server's limit, which needs room to spare: with just that field stored, one such search finished under `160M`, and not under `128M`.

When the server starts, any fit that an earlier release saved without the margin is searched for again, and is `waiting` until that's done. Other saved fits stay as they were, so to have an old exact fit halved, delete it and ask again.
