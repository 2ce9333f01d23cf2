# Notes

## Open questions about the spec
None.

## Rules that must always hold
1. Correcting a meter's clock never swaps or merges two of its times.
2. At deployment and at collection, the corrected time is exactly the time that the officer noted.
3. A window's equivalent level is never below its quietest sample or above its loudest.
4. Nobody is blamed without evidence: a complaint matches only if its tolerance band overlaps a corrected window that is above the limit.
5. No exceedance is overlooked: if a window at that address overlaps the band and is above the limit, the complaint matches.
6. No complaint is dismissed because a log couldn't be read, or for a time that nobody measured, with one exception: a near miss may skip some of its band. It lists all of its band that went unmeasured, and that's never more than the loss allowance.
7. The logs are never modified.
8. No verdict rests on a clock that moved further than drift allows.
9. A window is never held to a lower limit than one that applied during it.
10. Lost time never helps to blame anyone. A match would still be a match, whatever the noise was while samples were lost.
11. With no loss allowance, or 0, no window has lost time, and nothing is doubtful or skipped.
12. A complaint that gets a verdict when it's checked alone gets that same verdict when carrying on through a list.
13. No verdict uses a sample from a log that was set aside.
14. A gap for a loud sample or a loud stretch never makes, changes or takes away a match.
15. Cutting an address's only log into two files, with the same marks, never turns a match into a near miss.
16. Where no sample is above the lowest limit, there are no gaps for loud samples or loud stretches.

## Other rules
- A sync mark is a pair: the meter's reading, and the true time that was noted beside it. Where SPEC.md says that a corrected time equals "the raw time" at a mark, it means that noted time.
- Between its marks, a clock may gain or lose up to two minutes, plus one minute for each true day, counting parts of a day in proportion. Any more makes the marks bad, with the problem `:clock_jumped` at the `collected` row. Marks that are out of order, or at under half speed or over double, have the problem `:marks_disagree` instead.
- The *loss allowance* is a whole percentage from 0 to 10, and is 0 unless one is given. One call has one allowance, for all of its complaints.
- A *break* is the time, on the meter's clock, between two neighboring usable samples of one log. Blank levels and absent rows count alike. The time before a log's first usable sample, or after its last, isn't a break.
- An ordinary window starts where a usable sample starts, and ends where one ends, exactly the window's length later on the meter's clock. Its *lost time* is the total of the breaks inside it.
- A window of either kind exists only if its lost time is at most the allowance's share of the length that was asked for.
- A window's level is that of the samples that it has. Its *least level* is that of those samples together with its lost time as silence, rounded once, and never below 0 dB. "Above its limit" means that the least level is, and a finding's excess goes by the least level too.
- A window is *doubtful* if its level is higher than its limit, but its least level isn't. The part of the band that it overlaps is a gap, whatever other windows cover it.
- A moment of the band is *skipped* if windows cover it, but it's in a break in every one of them. So a second meter fills in for the first only where it has a window.
- A sample's *own limit* is the limit for the minute that holds its middle, in corrected time. If a sample is in any windows, of either kind, and all of them have a level above its own limit, the part of the band that it overlaps is a gap, whatever other windows or logs cover it.
- A *stretch* of a log lasts the window's length on the meter's clock, and starts where a usable sample starts, or ends where one ends, but isn't an ordinary window. It's cut short at the log's sync marks. Its level is that of the log's usable samples that lie wholly inside it, rounded as a window's is. If that's above the highest limit that it touches, the part of the band that it overlaps is a gap, at any allowance, and whatever windows or logs cover it. A stretch is never a finding, and covers nothing.
- A near miss needs there to be no gap, and the skipped time to total at most the allowance's share of the band, in true time. So a complaint with no tolerance can't skip its one moment. The gaps of no coverage take in the skipped time.
- A near miss has no margin: a fully measured band with no exceedance and no gap is one, however quiet it was. A loud window just outside the band isn't reported.
- If only part of the band was measured, an exceedance in that part is a match. Otherwise any gap, however short, makes it no coverage.
- A note that isn't valid CSV, such as an unquoted `mic,1/2" free field`, fails every check, with its file and line.
- The lookup is asked about every minute of a stretch that overlaps the band, and its failure there fails the call, even for a complaint that would match.
- A window that only touches the band, at either end, doesn't overlap it. A complaint with no tolerance is about its one moment.
- A window's level and least level are rounded to the nearest 0.01 dB before they're compared with the limit. A level at the limit isn't above it.
- An ordinary window's length is counted on the meter's clock, so its true length differs by the drift. It's held to the highest limit that it touches, even for a second.
- A *period* is a span of time for which the lookup gives one limit for exactly the window's length, with a higher limit in both the minute before and the minute after. So a window that isn't a whole number of minutes has no periods.
- If a log has a usable sample that starts at or before a period's start, and one that ends at or after its end, in corrected time, then its samples that lie wholly inside, if there are any, make one more window, held to the period's limit. Its lost time is the total of the breaks that overlap the period, each counted in full. It overlaps a band, covers it and is reported like any other.
- If no log gives such a window for a period, the part of the band inside the period is a gap, whatever other windows cover it. An exceedance in any window that overlaps the band still matches.
- A window never spans two logs, but several logs for one address can cover a band between them. If their meters disagree, an exceedance on either is a match.
- Of windows that are equally far above or below their limits, the one in the first file by name is reported, then the earliest, then the shorter, and then the one with less lost time.
- Samples have to be in order and not overlap, so a log whose clock was put back is refused.
- A damaged log fails the call if it might bear on a complaint: always if its addresses can't be read, for its addresses if its interval or marks are bad or missing, and for its addresses and dates if a sample is bad or the window doesn't fit its interval. In `check_all`, that fails the whole list, at the first such log by name.
- When carrying on, each log that would fail `check_all` for that list with a `BadLog` is *set aside* whole, and is listed once, in order of file name, with that line and problem. Other damage isn't listed. A failure of the disk or of the lookup still fails the call, even if it's the lookup for a complaint that would be held.
- A complaint is *held* if a log that was set aside might bear on it, as above, and the other logs give no match. It waits for just those logs, in order of file name. By rule 6, it can't be a near miss or no coverage, however well the other logs cover its band. So a file whose addresses can't be read, such as a stray spreadsheet, holds every complaint that doesn't match.
- A match stands whatever was set aside, and its finding is the worst in the other logs. A log that was set aside still names its addresses, if they could be read.
- A last level with no line ending is a bad sample if it could have been cut off: it has fewer decimal places than a level above it, or it's a whole number up to 20, or it's the only level and has fewer than two places. A cut that this misses can only be in a log whose levels vary in their places, and lowers one level by less than 1 dB. A log that is cut between rows just has no coverage from there on.
- A log that changes while it's being read gives the verdict of one whole version of it, or fails the call. The failure is an `io.Error` whose reason is `:changed`, or a `BadLog` if the mixture didn't parse, and the call can be tried again. When carrying on, that `BadLog` sets the log aside like any other.
- An address that no log names has no coverage, and isn't a failure. No coverage always says whether any log in the folder names the complaint's address, whatever that log's dates.
- A log that is a link is read. One that leads nowhere, or out of the folder, fails the call. A link to a folder isn't followed.
