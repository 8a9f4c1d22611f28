# Notes

## Rules that must always hold
1. A pour is never accepted on a prediction. The lab's 28-day results accept it, or an engineer does.
2. A command records all that it was given or none of it, and loses nothing that was recorded before. A sample has one result, which nothing changes or removes.
3. A pour fails if a 28-day result is under its limit or was voided, or if it's in a running average that fails. An average fails exactly when its true value is under the limit.
4. Running averages follow the order of pouring, whatever order the results arrive in.
5. A failed pour stays flagged until an engineer releases it, and a decision covers only the failures that were known by then. It then stays released until it has a new failure, or an engineer rejects it.
6. Everything that rests on a flagged pour is held, however far up it is, and whatever was decided about the pours between. Held work is never READY or PERMITTED.
7. Only the lab's results meet a need, never a forecast. Voiding a 7-day or extra sample never meets a need that wasn't met.
8. A withdrawn permit never comes back. Someone has to sign again.
9. Extra samples never change a pour's status, flag, forecast or averages, or a mix's gain.
10. Cancelled work is never upcoming again, and nothing waits for it. Cancelling removes no link or need but that work's own, and frees nothing else from a flagged pour.
11. Work that's done stays done until a row says `no`.

## Other rules that a user would notice

### Strengths and averages
- A result counts if it's from day 6 to 8, or day 26 to 30, and its sample isn't void. A pour's strength at each age is the mean of the results that count. The limit on single results applies to each 28-day sample, whenever it was crushed.
- Expected averages use exact 28-day means too. Gains and forecasts are worked out from strengths that are rounded down to 0.01, as all printed strengths are, and are rounded down themselves.
- An average is judged only when every pour in it has all its 28-day results. It leaves out a pour that has no result that counts, but not one that was released. A low average fails every pour in it, even one that's strong by itself, so the next few pours can still fail one that was accepted.
- A pour's running average is the one that ends with it. The first pours of a mix pass on the average of the pours so far, or else on the first full one. An average of too few pours fails none of them, though it warns of them all if it's low.

### Failures and decisions
- A failure stays on record even if a void, or a pour that was loaded late, changes the average that caused it. One that goes away and then comes back is a new failure, and needs a new decision. So is a low average whose figure changes, even upward.
- A void 28-day sample that has a result fails its pour, whichever came first and whenever it was crushed. A result that's under the limit has failed already, and doesn't fail twice.
- A second, different result for a sample is refused, even after a void. Voiding can't be undone.
- An engineer can reject a pour at any time, but can release it only if it's flagged or has all its 28-day results.

### Forecasts and warnings
- Until three pours of a mix have had both tests, the starting gain counts as one more pour. Of two middle gains, the lower is used.
- A 7-day sample from the wrong day teaches nothing about the gain. Unless it's void, it's used for its pour's forecast if there's no other, and the forecast says so. A 28-day result that counts takes the place of the forecast.
- A pour is likely to fall short if its forecast is under the limit on single results, or it's in an average of results and forecasts that's under the limit on averages. Those averages skip pours that have no results yet.
- A flagged pour gets no warning. Nor does an average of results alone, once it has failed its pours or an engineer has ruled on them all.

### Work and needs
- Work is upcoming until it's marked as done or cancelled, or a pour of its name is loaded, even when its date has passed.
- Held work has one reason for each flagged pour below it, and no others. Other work waits for what's directly below it and is upcoming, or is under the link's need, or is a pour that's neither accepted nor released on a link with no need. It also waits for any pour below, however far, that's likely to fall short or still awaits a 28-day result after day 30. Reasons of one kind are in order of name, character by character, so P10 is before P2.
- Take the latest day on which a pour has a result that isn't void, on time or not. The pour has shown the lowest result from that day or later, counting void 7-day and extra results, but not void 28-day ones. A pour with no such day has shown nothing, and nor has work that's done but isn't a pour.
- A need applies even to a pour that's accepted or released. A need of 0 is always met, so its link doesn't wait for acceptance either.
- Cancelled work keeps its name for good, though a sample or a mix can take it. Held work can be cancelled if that frees nothing else, so a whole stack can be dropped from the top down.

### Permits
- Work can be permitted however far ahead it's planned. A permit decides nothing about any pour. It covers the reasons that the work had then, word for word, so a better result that's still under the need withdraws it.
- The command that causes a withdrawal records it. If time alone causes it, `ready` shows that at once, and the next command that saves records it, even one that cures the reason, marks the work as done or cancels it. Until then `show` doesn't list it.
- A withdrawal is dated by the command that records it, and keeps the first reason that wasn't covered. It's announced unless that command permits the work again.
- A permit isn't withdrawn once its work is done, poured or cancelled. If the work is marked as not done again, the permit is judged by the reasons that the work has then.

### Sheets
- A pour or a result can't be dated after today, and a result has to be from after its pour's day. A pour needs a 28-day sample. Supports can't go round in a circle, and a sheet can't give one link two different needs. Strengths are from 0 to 100,000, and a starting gain from 1 to 10.
- Names ignore case, and have no spaces, commas or semicolons. A sample's name is unique in the project. A new name is refused if it differs from a recorded one only by invisible characters, or by how an accent was typed.
- Extra samples are among a pour's details, so a row that leaves them out differs from the recorded one, and none can be added once the pour has a 28-day result.
- Amendments are made a row at a time, so a sample has to leave one pour before it joins another. To swap two samples, first give one a temporary name.
- A cell is blank if it has only white space, such as a no-break space. That goes for a heading, a `done`, a `description` and the cells of a blank row.
- A date may be followed by the `00:00:00` or `0:00:00` that a spreadsheet adds, or by a time zone such as `Z` or `+01:00`, which is ignored.

### What's printed
- A load's lines are in the order `Loaded`, `Ignored columns`, `Newly FAILED`, `Built on a failed pour` and `Permit withdrawn`. `Built on` is in order of name, and includes what the sheet added by failing a pour.
- Ignored columns are named as written but trimmed, in the sheet's order, and only by a load that succeeds. Blank headings are left out, and a control character is printed as U+FFFD. Messages give the file's own line numbers, and hours are printed with two digits.
- The report names up to three of the pours that something rests on, and `show` names them all. `--today` doesn't hide what was recorded after that date.

### Files from earlier versions
- Earlier versions rounded each pour's strength before averaging. A failure that they recorded stays, with its figure, even if the exact average passes. It's no new failure or warning that the exact figure is 0.01 higher.
- A result that an earlier version voided flags its pour as soon as the file is read. The first command that saves announces it, unless it's a decision on that pour.
