# Notes

## Open questions about the spec
- **Which pours does a low running average fail?** All the pours in it, even one that is strong by itself. That is the safer reading, but it means that an accepted pour can still be failed by the results of the next few pours of its mix.
- **Does every decision lift a flag?** No. A decision that a pour is accepted or repaired does. A rejection keeps the pour flagged, with all that it supports, until a later decision.
- **What is averaged?** One strength for each pour, within one mix. The limit on single results applies to each 28-day sample, and not to the pour's mean.
- **How late may a sample be crushed?** The spec gives no tolerance. A result counts if it's from day 6 to 8, or day 26 to 30. A 28-day sample that's under the limit fails its pour whenever it was crushed.

## Rules that must always hold
1. A pour is never accepted on a prediction. The lab's 28-day results accept it, or an engineer does.
2. A sample has one result. Once it's recorded, nothing changes or removes it.
3. A pour with a result or a running average under the project's limits is flagged.
4. A failed pour stays flagged until an engineer's decision is recorded, and a decision covers only the failures that were known by then.
5. Everything that rests on a flagged pour is flagged too, however far up it is.
6. Running averages follow the order of pouring, whatever order the results arrive in.
7. A command records all that it was given or none of it, and loses nothing that was recorded before.
