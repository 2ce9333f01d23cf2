# Notes

## Open questions about the spec
None.

## Rules that must always hold
README.md defines the terms.

1. Correcting a meter's clock never swaps or merges two of its times. At deployment and at collection, it gives exactly the time that the officer noted.
2. No verdict rests on a clock that moved further than drift allows, or on a sample from a log that was set aside.
3. A window's equivalent level is never below its quietest sample or above its loudest.
4. A window is never held to a lower limit than one that applied during it.
5. Nobody is blamed without evidence, and no exceedance is overlooked. A complaint matches if, and only if, a corrected window at its address overlaps its band and is above the limit. No gap makes, changes or takes away a match.
6. Lost time never helps to blame anyone. A match would still be a match, whatever the noise was while samples were lost.
7. No complaint is dismissed because a log couldn't be read, or for a time that nobody measured, with one exception: a near miss may skip some of its band. It lists all that it skipped. Neither it nor a window ever loses more than the loss allowance.
8. Cutting an address's only log into two files, with the same marks, never turns a match into a near miss.
9. Where no sample is above the lowest limit, nothing is too loud to clear.
10. A complaint that gets a verdict when it's checked alone gets that same verdict when carrying on through a list.
11. The logs are never modified.

## Other rules
- Where SPEC.md says that a corrected time equals "the raw time" at a sync mark, it means the true time that was noted there.
- The drift that a clock is allowed counts parts of a true day in proportion. Any more is the problem `:clock_jumped`, at the `collected` row. Marks that are out of order, or at under half speed or over double, are `:marks_disagree` instead.
- Samples have to be in order and not overlap, so a log whose clock was put back is refused.
- A last level with no line ending looks cut off if it has fewer decimal places than a level above it, or it's a whole number up to 20, or it's the only level and has fewer than two places. A cut that this misses can only be in a log whose levels vary in their places, and lowers one level by less than 1 dB. A log that is cut between rows just has no coverage from there on.
- A log that is a link fails the call if it leads nowhere, or out of the folder.
- Of several bad logs, `check` and `check_all` fail with the first by name.
- The lookup's failure for any minute that it's asked about fails the call, even for a complaint that would match or be held.
- A window that only touches the band, at either end, doesn't overlap it, and is never reported.
- Skipped time is measured in true time. A complaint with no tolerance is about its one moment, and can't skip it.
- Each level, least level and stretch's level is rounded once, to the nearest 0.01 dB, before it's compared with a limit. A level at the limit isn't above it.
- A window length that isn't a whole number of minutes has no periods.
