# Reviews

## 2027-01-07, at 154e5de: no bug found

### What I tried
All of it went through a built caller of `check_all_carrying_on`, on a real disk.
- 18,000 complaints on 1,500 generated folders, against a model that I wrote from NOTES.md. They had drift, ties, lost samples, periods, dates before 1970, and bad logs among good ones. Every entry, window and gap agreed, and so did the file and line of every fault.
- Odd file names, links, a pipe, a BOM, CR and CRLF, UTF-16, notes that look like a header, odd levels and intervals, and a log that was copied or pasted twice.
- One log cut at each of its bytes, which never made its match a near miss, and one replaced during 300 calls, which never gave a verdict from a mixture.
- Size: 2,000 logs with 8,000 complaints took 8 s. On a month of one-second samples, 600 complaints took 0.7 s, or 10 s with windows of a day. A damaged file of 200 MB took under a second.

### For the owner to decide
Each of these keeps the written rules, but could hurt someone. The limit is 45 from 23:00 to 07:00, and 55 otherwise. Logs run for a day from 10:00, unless it says otherwise.

1. **With long samples, two seconds of drift change the verdict.** The sample marked 23:00 truly starts a second before the night, so all of it is held to the day's limit. README.md says that the night's window "may be a little short", but it can lack a whole sample. Should a sample that is nearly all in the night count for it, or be a gap?

   | Samples | Window | Complaint | With a right clock | With one that gained 2 s |
   |-|-|-|-|-|
   | 15m, all 52.0 | 8h | 23:07 ± 5m | match | near miss, 52 against 55 |
   | 15m, 65.0 at 23:00, else 36.0 | 8h | 23:08 ± 5m | match, 50.11 | near miss, 50.11 against 55 |
   | 1h, 54.0 at 23:00, else 36.0 | 1h | 23:30 ± 10m | match | near miss, 54 against 55 |
   | 1h, 45.4 from 00:00 to 07:00, else 30.0 | 8h | 02:00 ± 10m | near miss, 44.84 | match, 45.40 over seven hours |

2. **A loud log that is overlooked leaves no sign if a quiet meter covers the band.** Only no coverage has `is_address_named`. With one log at 58.0 and another at 36.0, a complaint at 02:00 was a near miss, with nothing set aside, if the loud log:
   - had the address in an `Address:` row, or in one row with its neighbor's
   - was behind a link to a folder
   - had the wrong year in both of its true times, or in all of its samples

   It was also a near miss if the loud log was pasted below a neighbor's, even when that very file was set aside for the neighbor's complaint. Should any of these be a fault, above all a log with no sample between its marks?
3. **A night that is shorter than the window is dismissed.** With a steady 52.0, a window of 8h and a night of seven hours, as when the clocks go forward, 02:00 is a near miss, 52 against 55. Should it be no coverage?
4. **A slip in the marks can still blame a quiet time.** With 60.0 from 02:00 to 02:05 on the meter, and both true times written `+01:00` for `Z`, a complaint at 02:00 is a near miss and one at 01:00 matches, with a drift of 0. A mark that is an hour out after 60 days does the same, and shows only as a drift of 60 s a day.
5. **A level of 0.0 counts as measured.** If a meter writes that for "no reading", two hours of it amid 58.0 give a near miss at 0.00, with nothing skipped.
6. **A good log that is replaced mid-read can be set aside** for a fault that neither version has. That happened in 32 of the 300 calls above, while 56 failed with `:changed`. The complaint is held, so the harm is a search for a fault that isn't there.
7. **One stray spreadsheet holds every complaint that doesn't match,** at every address, and so does one Latin-1 `°` in a note of any log. A near miss may also skip a short noise that someone blanked out. README.md warns of the spreadsheet and the skip.

## 2027-01-07, at 78e9106: two bugs, both small

### Bugs
1. **README.md's example of carrying on doesn't compile for a program that imports the package.**
   - Input: a new tool, with the package added as README.md says, by `stet add DIR council/noisematch`. Its `main` is the program under "Using it", with the block under "Carrying on past a bad log" at the end.
   - Right answer: it builds, and prints the entry. The ticket asks that README.md "shows how to carry on, and how to read the answer".
   - What happened: `stet check` fails at `:judged(verdict) => Console.print("{verdict}")`, with `not-printable`. Without that interpolation, the program runs. The same text passes `stet check` in demo/, so try any cure from a separate project.
2. **Some shapes of apostrophes, dashes and commas do matter in an address.**
   - Input: a log for `4 St John's Road, Otley` at a steady 58.0, and a complaint at 02:00 ± 10m, with a window of 5m and a limit of 45. The complaint has `´` (U+00B4) for the apostrophe.
   - Right answer: a match at 58.00. README.md says that commas and "the shapes of apostrophes and dashes don't matter".
   - What happened: no coverage, saying that no log names the address. With the `´` in the loud log instead, and a second log at 36.0 that has `'`, it was a near miss at 36.00, with no warning.
   - `` ` ``, `′` (U+2032), `‛` (U+201B) and the full-width `＇` (U+FF07) also gave no coverage. So did the full-width comma (U+FF0C), and U+FF0D, U+FE63 and U+FE58 for the dash in `1-3 Kiln Row`. Unicode calls `´` and `` ` `` accents, but they're the ones that people are likely to type.

### What I tried
All of it went through a separate project that imports the package, on a real disk.
- README.md's two examples, as they're written.
- `check` and `check_all`, which the last review only read, against carrying on: 5,000 complaints on 500 generated folders, with drift, lost samples and bad logs. The verdicts and faults all agreed, also with the list reversed and repeated. 200 calls of `check`, 16 at a time on one handle, gave what `check_all` gives.
- Tolerances and windows from 1 µs to 36,000 years, times at both ends of their range, a leap second, an empty list, and a lookup that reads a file or fails to. Nothing panicked.
- A folder that is missing, is a file or is a hidden link; absolute and looping links; 30 nested folders; the order of names across folders; an unclosed quote, a note of several lines, and NULs at a log's end.
- Size: on a week of 125 ms samples, 100 complaints took 1 s, or 13 s with windows of a day. On a month that lost 5% of its samples, 100 complaints of ± 7 days took 16 s.

### For the owner to decide
Each of these keeps the written rules, but gives a near miss with nothing skipped and nothing set aside, when the logs show an exceedance. The limit is 45, the samples are one second long unless it says otherwise, the background is 36.0, and the tolerance is 10m. They're numbered on from the last review's.

8. **One lost second outside the band can dismiss a complaint.** With 50.0 from 01:30 to 01:52 and a window of 15m, a complaint at 02:00 matches at 50.00. Without the row for 01:48:00, it's a near miss at 44.70, since the loudest windows are gone and later ones still cover the band. An allowance of 1% restores the match. Should a window that overlaps the band, but can't be made, count as a gap?
9. **A noise that straddles two logs is averaged away.** With 48.0 from 23:55 to 00:05 and a window of 15m, a complaint at 00:00 matches at 46.37. Export the same samples as a file for each day, with the same marks, and it's a near miss at 43.74, even with an allowance of 10%. Should the join be a gap, or should such logs be joined?
10. **A quiet meter clears a complaint while a loud one has samples in the band but no window.** With one log at 70.0, another at 36.0 and a window of 5m, 02:00 is a near miss at 36.00 if the loud log drops one second in every four minutes and no allowance is given. It's the same, even at 10%, if the loud log has a sample each minute, but its header says `interval,1s`. Should samples that are in no window stop a near miss, or at least be reported?
