# Reviews

## 2027-01-09, at 8970db5

**No bug found.** The owner has some gaps to decide on, below.

### What was tried
- 600 random sites, with up to 90 commands each, against a model written afresh from NOTES.md and the ticket. It agreed with the built program on every refusal, withdrawal and line of `ready`, and on the report's failed and doubtful pours. Each site had one mix, five pours and five pieces of work.
- Sheets with a byte order mark, CR line ends, blank rows, stray quotes, repeated columns, short and long rows, and odd numbers, dates, times and names. Cancelled names in each kind of sheet.
- A project file that's cut short, empty, another program's, from an earlier version, reached through a symbolic link, or has a key twice. Sixty commands at once, commands killed partway, and a full disk for the output.
- 20,000 pours in 500 mixes, and 3,000 failing pours with averages of 300. No command took over 6 s.

### For the owner to decide
Each of these was seen in the built program, and README.md or NOTES.md allows it. The likeliest to hurt come first. The mix has `min_result` 26.5, `min_average` 30, `average_of` 3 and `starting_gain` 1.35. P is a pour, and W and X are work.

1. **Cancelling can cut work off from a pour that's about to fail.** P carries W, and W carries X. P gives 15 at 7 days, so X waits with `P is likely to fall short`. After `cancel W`, anyone can permit X. When P fails, X stays PERMITTED. `cancel` says only that X no longer rests on W. Should it name the doubtful pours that X loses?
2. **A misspelled optional column is dropped without a word.** A supports sheet headed `support,carries,need`, with the row `P,W,40`, prints `Loaded 1 row.` P is accepted at 31, and W is READY. Should `load` name the columns that it ignores?
3. **Anyone can void the results that make work wait.** W needs 20 from P, which gave 15 at 7 days, and then 14 and 21 from two extra samples on one day. Voiding the 14 and the 15 takes no engineer. The need is then met, the warning goes, and W is READY.
4. **Lowering or unlinking a need takes no signature.** The owner has settled this one. Loading an old supports sheet again also puts its old figure back, unannounced.
5. **Held work can be poured with no warning.** With W HELD, loading a pour named W prints only `Loaded 1 row.` It shows later, in the report. Marking work as done needs no permit either, and X, which rests on P through W, is then READY while P has no results at all.
6. **A very low extra sample warns nobody.** P gives 31 and 31 on day 27, and an extra sample gives 10 on day 28. The report lists no failed or doubtful pour, and work on a link with no need is READY.
7. **A 28-day sample can be voided before its result is loaded.** With one result of 31, and the other sample voided, P is accepted with no engineer. It fails only if someone loads the second result.
8. **An earlier `--today` brings back a permit that time had ended.** P was poured on 2026-12-12, and an engineer permitted W. `ready --today 2027-01-13` shows WAIT, since P is overdue. After P's results are loaded with `--today 2027-01-09`, the same command shows PERMITTED, and nobody has signed again.
9. **Two lines of NOTES.md disagree about a new mix.** Its only two pours give 31 and then 27. One line says that they're "warned of and not accepted". By another, the first is accepted on its own average. The program warns of both, and accepts the first.
10. **`cancel` has a refusal that the ticket doesn't list.** It's the open question in NOTES.md, and works as described there.

### What's called proved
Four slips were made in a scratch copy, and `stet prove` passed with all of them. README.md now says that these parts aren't proved. The committed code has none of the slips.

| Slip | Caught by `stet test`? |
|-|-|
| Reading the file takes every old failure for a new one, which flags released pours again | yes |
| Work that's done counts as upcoming, so it can be cancelled | yes |
| A need is stored under the wrong link | yes |
| `unlink` also removes the needs on the support's other links | **no** |

## 2027-01-09, at e7f3325

**No bug found.** This second review looked where the first didn't. It has more gaps for the owner to decide on.

### What was tried
- 500 random sites, with up to 130 steps each and two or three mixes, against a second model. They had amendments, pours that were loaded late or at the same time, samples from the wrong day, and results on the limits. The model agreed with the built program on every refusal, failure, decision, gain, forecast, warning and due date, and on every line of `pours`.
- 800 project files that were written by builds of four earlier versions, with averages near the limit. No history was lost, and the only new failures were voided results. Five released pours had a new warning, each from a rule that has changed since, and none from exact averages.
- Every character up to U+1FFFF in a name, saved, printed and loaded again. Names such as `-1`, `#2` and `help`, options that are repeated or lack a value, control characters, the years 0000 and 9999, and seven settings of `TZ`.
- Sheets through a pipe, in other encodings, with line breaks in cells, and with headings that differ only in case. The project file given as a sheet, and a sheet as the project file.
- A tower of 5,000 pours, with 250,000 needs and 5,000 permits, and one pour that carries 20,000 pieces of work. No command took over 2 s.

### For the owner to decide
Each was seen in the built program, and none breaks a rule in the documents. The mix is as above, and the numbers carry on from there. The likeliest to hurt come first.

11. **One missing result keeps a run of weak pours from failing.** Five pours in a row give 27, and the third still awaits its second sample, 39 days late. All five are warned of, but none fails and nothing is held. Voiding that sample fails all five at once. Should an average wait for ever?
12. **Amending takes no signature, and leaves no record.** W needs 15 from P, which gave 16 at 7 days, so W waits with `P is likely to fall short`. After `starting_gain` is amended to 2, W is READY. A pour's second 28-day sample can also be amended away, and the pour is then accepted on the first. That's gap 7, but with no void on record.
13. **Loading an old work sheet marks done work as not done, unannounced.** W is done, and X, which rests on it, is permitted. Loading the first sheet again, which has no `done` column, makes W upcoming and withdraws X's permit for good. Should a missing column leave `done` alone, as a blank leaves a need?
14. **A permit can outlast a rejection.** W is permitted and marked as done. P, below it, is rejected and then repaired. When W is marked as not done, it's PERMITTED on the signature from before the rejection.
15. **A result from the future counts.** P was poured on 2026-12-20. A result dated 2027-01-17 is loaded with `--today 2027-02-01`. On 2027-01-09, with no `--today`, P is accepted at 20 days old and the work on it is READY.
16. **A pour with a slip in its name loses its planned links, with no warning.** SLAB-2 is planned on P, and is poured as `SLAB–2`, with a long dash. When P fails, the report has `Already built on a failed pour: none`, and lists SLAB-2 as upcoming and HELD. No command removes or renames a pour.
17. **A wrong pour date can't be mended once a 28-day result is in.** P is entered a month early, so its two results of 31 are from day 58, and it fails. The amendment is refused. An engineer can release it, but its results never count toward an average.
18. **A better average flags released pours again.** A, B and C average 27.83, and an engineer accepts all three. Voiding B's result of 20 raises that to 29.66, and all three are `Newly FAILED`. NOTES.md doesn't say that a changed figure is a new failure.
19. **Ditto marks can swallow a row.** In a results sheet that's typed by hand, with a lone `"` in the notes of two rows, CSV makes the second row part of the first one's note. It prints `Loaded 1 row.`, and a result of 20 is left out. That sample stays in the list of those due.
20. **`load mixes` in the wrong folder starts a second project without saying so.** It prints only `Loaded 1 row.`, and `report` there has `Failed pours: none`.
