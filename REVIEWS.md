# Reviews

## 2027-01-07, at 154e5de: no bug found

### What I tried
All of it went through a built caller of `check_all_carrying_on`, on a real disk.
- 18,000 complaints on 1,500 generated folders, against a model that I wrote from NOTES.md. They had drift, ties, lost samples, periods, dates before 1970, and bad logs among good ones. Every entry, window and gap agreed, and so did the file and line of every fault.
- Odd file names, links, a pipe, a BOM, CR and CRLF, UTF-16, notes that look like a header, odd levels and intervals, and a log that was copied or pasted twice.
- One log cut at each of its bytes, which never made its match a near miss, and one replaced during 300 calls, which never gave a verdict from a mixture.
- Size: 2,000 logs with 8,000 complaints took 8 s. On a month of one-second samples, 600 complaints took 0.7 s, or 10 s with windows of a day. A damaged file of 200 MB took under a second.

### For the owner to decide
Each of these keeps the written rules, but could hurt someone. The limit is 45 from 23:00 to 07:00, and 55 otherwise. Logs run for a day from 10:00, unless it says otherwise.

1. **With long samples, two seconds of drift change the verdict.** The sample marked 23:00 truly starts a second before the night, so all of it is held to the day's limit. README.md says that the night's window "may be a little short", but it can lack a whole sample. Should a sample that is nearly all in the night count for it, or be a gap?

   | Samples | Window | Complaint | With a right clock | With one that gained 2 s |
   |-|-|-|-|-|
   | 15m, all 52.0 | 8h | 23:07 ± 5m | match | near miss, 52 against 55 |
   | 15m, 65.0 at 23:00, else 36.0 | 8h | 23:08 ± 5m | match, 50.11 | near miss, 50.11 against 55 |
   | 1h, 54.0 at 23:00, else 36.0 | 1h | 23:30 ± 10m | match | near miss, 54 against 55 |
   | 1h, 45.4 from 00:00 to 07:00, else 30.0 | 8h | 02:00 ± 10m | near miss, 44.84 | match, 45.40 over seven hours |

2. **A loud log that is overlooked leaves no sign if a quiet meter covers the band.** Only no coverage has `is_address_named`. With one log at 58.0 and another at 36.0, a complaint at 02:00 was a near miss, with nothing set aside, if the loud log:
   - had the address in an `Address:` row, or in one row with its neighbor's
   - was behind a link to a folder
   - had the wrong year in both of its true times, or in all of its samples

   It was also a near miss if the loud log was pasted below a neighbor's, even when that very file was set aside for the neighbor's complaint. Should any of these be a fault, above all a log with no sample between its marks?
3. **A night that is shorter than the window is dismissed.** With a steady 52.0, a window of 8h and a night of seven hours, as when the clocks go forward, 02:00 is a near miss, 52 against 55. Should it be no coverage?
4. **A slip in the marks can still blame a quiet time.** With 60.0 from 02:00 to 02:05 on the meter, and both true times written `+01:00` for `Z`, a complaint at 02:00 is a near miss and one at 01:00 matches, with a drift of 0. A mark that is an hour out after 60 days does the same, and shows only as a drift of 60 s a day.
5. **A level of 0.0 counts as measured.** If a meter writes that for "no reading", two hours of it amid 58.0 give a near miss at 0.00, with nothing skipped.
6. **A good log that is replaced mid-read can be set aside** for a fault that neither version has. That happened in 32 of the 300 calls above, while 56 failed with `:changed`. The complaint is held, so the harm is a search for a fault that isn't there.
7. **One stray spreadsheet holds every complaint that doesn't match,** at every address, and so does one Latin-1 `°` in a note of any log. A near miss may also skip a short noise that someone blanked out. README.md warns of the spreadsheet and the skip.
