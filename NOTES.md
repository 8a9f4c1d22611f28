# Notes

## Rules that must always hold
1. A pour is never accepted on a prediction. The lab's 28-day results accept it, or an engineer does.
2. A sample has one result. Once it's recorded, nothing changes or removes it.
3. A pour with a result or a running average under the project's limits is flagged.
4. A failed pour stays flagged until an engineer's decision is recorded, and a decision covers only the failures that were known by then.
5. Everything that rests on a flagged pour is flagged too, however far up it is.
6. Running averages follow the order of pouring, whatever order the results arrive in.
7. A command records all that it was given or none of it, and loses nothing that was recorded before.
8. A pour with a voided 28-day result stays flagged until an engineer has released it.
9. An average fails exactly when its true value is under the limit.
10. A released pour stays released until it has a new failure, or an engineer rejects it.
11. Only the lab's results meet a need, never a forecast.
12. Held work is never READY or PERMITTED.
13. A withdrawn permit never comes back. Someone has to sign again.
14. Extra samples never change a pour's status, flag, forecast or averages, or a mix's gain.
15. Cancelled work is never upcoming again, and nothing waits for it.
16. Cancelling removes no link or need but that work's own.
17. Cancelling frees nothing else from a flagged pour.
18. Voiding a 7-day or extra sample never meets a need that wasn't met.
19. Work that's done stays done until a row says `no`.

## Other rules that a user would notice
- A pour's strength is the mean of its results that count. Every average, expected ones too, uses the exact mean of a pour's 28-day results. Figures are printed rounded down to 0.01. Gains and forecasts are worked out from the rounded strengths, and are rounded down themselves.
- A result counts if it's from day 6 to 8, or day 26 to 30. The limit on single results applies to each 28-day sample, whenever it was crushed, and not to the pour's mean.
- Averages are of pours' means, within one mix. A low average fails every pour in it, even one that's strong by itself, so the next few pours can still fail one that was accepted.
- If a mix has too few pours for a full average, and they average under the limit, they're all warned of, and the latest isn't accepted. An earlier one that was accepted stays so. They don't fail on it, so nothing is held.
- Pours of one mix with the same date and time are in the order they were loaded. One with no time is the first of its day.
- An average is judged only when every pour in it has all its 28-day results. A pour with no result that counts is flagged, and is left out of the averages.
- A pour is accepted when its own results pass and so does the average that ends with it. For the first pours of a mix, the average of the pours so far will do, or else the first full one.
- A failure stays on record even if a voided sample, or a pour that was loaded late, changes the average that caused it. One that goes away and then comes back is a new failure, and needs a new decision. So is a low average whose figure changes, even upward.
- Earlier versions rounded each pour's strength before averaging. A failure that they recorded stays, with its figure, even if the exact average passes. It's no new failure or warning that the exact figure is 0.01 higher.
- A void sample's result doesn't count toward any strength, gain or forecast. A void 28-day sample that has a result is a failure of its pour, whichever came first and whenever it was crushed, even if the pour was released. A result that's under the limit has failed already, and doesn't fail twice. Voiding can't be undone.
- A result that an earlier version voided flags its pour as soon as the file is read. The first command that saves announces it, unless it's a decision on that pour.
- A second, different result for a sample is refused, even after a void. If the first is wrong, void the sample, and an engineer decides.
- An engineer can reject a pour at any time, even one that was released, but can accept or repair it only if it's flagged or has all its 28-day results. A released pour's strength stays in the averages.
- A rejection keeps the pour flagged, with all that it supports, until a later decision releases it.
- Names and dates on decisions, permits and cancellations are taken as given.
- A decision on a pour doesn't lift the hold from a failed pour below it.
- Until three pours of a mix have had both tests, the starting gain counts as one more pour. Of two middle gains, the lower is used.
- A 7-day sample from the wrong day teaches nothing about the gain, but is used for its pour's forecast if there's no other. The forecast then says so, and has no gain if any sample that it's made from was crushed after day 8. Samples that were crushed early keep the whole gain.
- A pour is likely to fall short if its forecast is under the limit on single results, or it's in an average of results and forecasts that's under the limit on averages. Those averages skip pours that have no results yet, and a new mix's is taken over the pours so far.
- A flagged pour gets no warning. Nor does an average of results alone, once it has failed its pours or an engineer has ruled on them all.
- A 28-day result that counts takes the place of the forecast.
- Work is upcoming until it's marked as done or cancelled, or a pour of its name is loaded, even when its date has passed. A description can be replaced, but not removed.
- The report names up to three of the pours that something rests on, and `show` names them all. `--today` doesn't hide what was recorded after that date.
- A pour or a result can't be dated after today, and a result has to be from after its pour's day. A pour needs a 28-day sample. Supports can't go round in a circle.
- Ignored columns are named as written but trimmed, in the sheet's order, and only by a load that succeeds. Blank headings are left out, and a control character is printed as U+FFFD.
- `Built on a failed pour` names all that a pours, work or supports sheet added to that list in the report, in order of name, even if the sheet did so by failing a pour. No other sheet or command prints it. The order of lines is `Loaded`, `Ignored columns`, `Newly FAILED`, `Built on` and `Permit withdrawn`.
- A cell is blank if it has only white space, such as a no-break space. That goes for a heading, a `done`, a `description` and the cells of a blank row. A row of commas above the headings, or with the wrong number of cells, still refuses the sheet. Messages give the file's own line numbers.
- An hour under ten may have one digit, and is printed with two. That includes the `0:00:00` that a spreadsheet may put after a date.
- Amendments are made a row at a time, so a sample has to leave one pour before it joins another. To swap two samples, first give one a temporary name.
- Names ignore case, and have no spaces, commas or semicolons. A sample's name is unique in the project. A new name is refused if it differs from a recorded one only by invisible characters, or by how an accent was typed. Strengths are from 0 to 100,000, and a starting gain from 1 to 10.
- Extra samples may be crushed on any day after the pour's, and are never due. They're among a pour's details, so a row that leaves them out differs from the recorded one. They're amended like 7-day samples, so none can be added to a pour that has a 28-day result.
- Take the latest day on which a pour has a result that isn't void, on time or not. The pour has shown the lowest result from that day or later, counting void 7-day and extra results, but not void 28-day ones. If all its results are void, it has shown nothing. Permits from earlier versions are judged by this too. Work that's done, and isn't a pour, has shown nothing.
- A link's need is replaced by a figure, left by a blank, and removed with the link. Two different figures for one link refuse the sheet.
- Held work has one reason for each flagged pour below it, and no others. Other work waits for what's directly below it and is upcoming, or is under the link's need, or is a pour that's neither accepted nor released on a link with no need. It also waits for any pour below, however far, that's likely to fall short or still awaits a 28-day result after day 30.
- A need applies even to a pour that's accepted or released. A need of 0 is always met, so its link doesn't wait for acceptance either.
- Reasons of one kind are in order of name, character by character, so P10 is before P2.
- Anyone may permit READY work, and an engineer may also permit work that's at WAIT, however far ahead it's planned. A permit covers the reasons that the work had then, and decides nothing about any pour.
- A permit on upcoming work stops standing when the work is held, or has a reason that the permit didn't cover, word for word. So a better result that's still under the need withdraws it too.
- The command that causes a withdrawal records it. If time alone causes it, `ready` shows that at once, and the next command that saves records it, even one that cures the reason, marks the work as done or cancels it. Until then `show` doesn't list it.
- A withdrawal is dated by the command that records it, and keeps the first reason that wasn't covered. It's announced unless that command permits the work again.
- A permit isn't withdrawn once its work is done, poured or cancelled. If the work is marked as not done again, the permit is judged by the reasons that the work has then.
- Held work can be cancelled if that frees nothing else from a flagged pour, so a whole stack can be dropped from the top down.
- Cancelled work keeps its name for good, so no new work or pour can take it. A sample or a mix still can.
- Cancelling cuts what the work carried off from all that was below it, so a pour there that's overdue or likely to fall short is no longer a reason to wait, unless another link leads to it.
