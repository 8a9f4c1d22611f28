# Reviews

## 2027-01-09, at 8970db5

**No bug found.** The owner has some gaps to decide on, below.

### What was tried
- 600 random sites, with up to 90 commands each, against a model written afresh from NOTES.md and the ticket. It agreed with the built program on every refusal, withdrawal and line of `ready`, and on the report's failed and doubtful pours. Each site had one mix, five pours and five pieces of work.
- Sheets with a byte order mark, CR line ends, blank rows, stray quotes, repeated columns, short and long rows, and odd numbers, dates, times and names. Cancelled names in each kind of sheet.
- A project file that's cut short, empty, another program's, from an earlier version, reached through a symbolic link, or has a key twice. Sixty commands at once, commands killed partway, and a full disk for the output.
- 20,000 pours in 500 mixes, and 3,000 failing pours with averages of 300. No command took over 6 s.

### For the owner to decide
Each of these was seen in the built program, and README.md or NOTES.md allows it. The likeliest to hurt come first. The mix has `min_result` 26.5, `min_average` 30, `average_of` 3 and `starting_gain` 1.35. P is a pour, and W and X are work.

1. **Cancelling can cut work off from a pour that's about to fail.** P carries W, and W carries X. P gives 15 at 7 days, so X waits with `P is likely to fall short`. After `cancel W`, anyone can permit X. When P fails, X stays PERMITTED. `cancel` says only that X no longer rests on W. Should it name the doubtful pours that X loses?
2. **A misspelled optional column is dropped without a word.** A supports sheet headed `support,carries,need`, with the row `P,W,40`, prints `Loaded 1 row.` P is accepted at 31, and W is READY. Should `load` name the columns that it ignores?
3. **Anyone can void the results that make work wait.** W needs 20 from P, which gave 15 at 7 days, and then 14 and 21 from two extra samples on one day. Voiding the 14 and the 15 takes no engineer. The need is then met, the warning goes, and W is READY.
4. **Lowering or unlinking a need takes no signature.** The owner has settled this one. Loading an old supports sheet again also puts its old figure back, unannounced.
5. **Held work can be poured with no warning.** With W HELD, loading a pour named W prints only `Loaded 1 row.` It shows later, in the report. Marking work as done needs no permit either, and X, which rests on P through W, is then READY while P has no results at all.
6. **A very low extra sample warns nobody.** P gives 31 and 31 on day 27, and an extra sample gives 10 on day 28. The report lists no failed or doubtful pour, and work on a link with no need is READY.
7. **A 28-day sample can be voided before its result is loaded.** With one result of 31, and the other sample voided, P is accepted with no engineer. It fails only if someone loads the second result.
8. **An earlier `--today` brings back a permit that time had ended.** P was poured on 2026-12-12, and an engineer permitted W. `ready --today 2027-01-13` shows WAIT, since P is overdue. After P's results are loaded with `--today 2027-01-09`, the same command shows PERMITTED, and nobody has signed again.
9. **Two lines of NOTES.md disagree about a new mix.** Its only two pours give 31 and then 27. One line says that they're "warned of and not accepted". By another, the first is accepted on its own average. The program warns of both, and accepts the first.
10. **`cancel` has a refusal that the ticket doesn't list.** It's the open question in NOTES.md, and works as described there.

### What's called proved
Four slips were made in a scratch copy, and `stet prove` passed with all of them. README.md now says that these parts aren't proved. The committed code has none of the slips.

| Slip | Caught by `stet test`? |
|-|-|
| Reading the file takes every old failure for a new one, which flags released pours again | yes |
| Work that's done counts as upcoming, so it can be cancelled | yes |
| A need is stored under the wrong link | yes |
| `unlink` also removes the needs on the support's other links | **no** |
