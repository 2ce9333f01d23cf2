# noisematch
noisematch is a Stet package that says whether a noise limit was exceeded at the time of a complaint. It's for a case-management tool whose officers leave sound meters on site, and keep the meters' logs in a folder.

You give it that folder, a complaint, and a function that looks up the limit. It finds the logs for the complaint's address, corrects each meter's drifting clock, and works out the equivalent level (Leq), which is the level of the mean sound energy, around the time of the complaint. It never changes a log.

## Checking a complaint
A log is a CSV file from one meter's stay at one site. demo/logs/mill-lane.csv starts like this:

```csv
meter,NL-52 no. 417
address,"12 Mill Lane, Otley"
address,"14 Mill Lane, Otley"
interval,1m
deployed,2026-11-02 10:00:00,2026-11-02T10:00:00Z
collected,2026-11-09 10:00:42,2026-11-09T10:00:00Z
time,level
2026-11-06 22:30:00,48.0
2026-11-06 22:31:00,49.2
```

The `deployed` and `collected` rows are the *sync marks*. Each gives what the meter's clock showed, and then the true time, so this clock gained 42 seconds in a week. Each row after `time,level` is a *sample*, which has the meter's time at its start and a level in decibels, and lasts for the `interval`.

To try the package, start a program with `stet new app tool empty`, and do this in its folder:
1. Run `stet add DIR council/noisematch`, where DIR is this package's folder.
2. In package.stet, add an indented line `may use files.read` below the package's entry, and `may read logs` below the program's own limits.
3. Copy this package's demo/logs to a folder named logs.
4. Save this as src/main.stet, and run `stet run src/main.stet`.

```stet
import council/noisematch { Complaint, Level }
import grants
import time

// This is the lookup. It may read a zoning file, say, but it can't change anything.
fn limit_at(_address: Str, _minute: Moment) -> Level { 45 }

fn main() {
  heard = time.parse("2026-11-06T23:15:00Z") else panic("that's a time")
  complaint = Complaint { address: "12 Mill Lane, Otley", time: heard, tolerance: 10m }

  // 5m is the time that the limit is averaged over, as in LAeq,5min.
  match noisematch.check(grants.readable("logs"), complaint, 5m, limit_at) {
    :matched(found) => {
      Console.print("{found.window.level} dB is {found.excess()} dB over, in {found.file}")
      Console.print("from {found.window.span}")
    }
    :near_miss(closest, skipped) => {
      Console.print("{-closest.excess()} dB under at the closest")
      for span in skipped { Console.print("not measured: {span}") }
    }
    :no_coverage(_, _, false) => Console.print("no log names this address")
    :no_coverage(gaps, _, true) => Console.print("couldn't be judged: {gaps}")
  }
}
```

It prints:

```text
55.50 dB is 10.50 dB over, in mill-lane.csv
from 2026-11-06T23:18:32.672731Z to 2026-11-06T23:23:32.651899Z
```

`check` fails with the lookup's own failure, an `io.Error`, or a `BadLog` that gives the file, the line and the problem.

## Reading the verdict
The complaint's *band* is its time, give or take its tolerance. A *window* is some consecutive samples of one log that last for the length that you asked for, and one is tried at every sample. It never spans two logs, though several logs can cover a band between them.

The lookup is asked for the limit at the start of each minute that a window touches. If the limit changes during a window, the highest applies.

A *finding* reports one window. It has the log's `file`, its meter's `drift_per_day`, the `limit`, and the `window`, with its `level`, its corrected `span` and the `meter_start` to look for in the log. Its `excess()` is how far the window is above its limit.

A *gap* is a part of the band in which the logs can't clear the complaint, most often because no window covers it.

| Verdict | What it means |
|-|-|
| `:matched(finding)` | A window overlaps the band and is above its limit. The finding is the one furthest above. No gap takes a match away. |
| `:near_miss(finding, skipped)` | No window is above its limit, and the band has no gap. The finding is the closest, which may be well below. `skipped` lists any parts of the band that went unmeasured, and is empty unless you allow that. |
| `:no_coverage(gaps, closest, is_address_named)` | No window is above its limit, but these parts of the band are gaps or went unmeasured. `closest` is the closest window that overlaps the band, if there is any. `is_address_named` says whether any log in the folder names the complaint's address, whatever its dates. |

Your program can print a whole verdict, as in `Console.print("{verdict}")`.

## Checking a list of complaints
`check_all` takes a list of complaints, returns their verdicts in order, and reads each log only once. 600 complaints against a month of one-second samples take under a second with five-minute windows, and about ten with windows of a day.

It fails as `check` does, so one bad log fails the whole list. To get what verdicts you can, and find all of the bad logs in one run, call `check_all_carrying_on` with the same arguments. It returns a *report*, which has an *entry* for each complaint. Your program can't print an entry or a report whole, so it has to take them apart. Add this to the end of `main`:

```stet
complaints = [complaint, Complaint { ..complaint, address: "7 Bridge Street" }]
report = noisematch.check_all_carrying_on(grants.readable("logs"), complaints, 5m, limit_at)
for bad in report.set_aside { Console.print("set aside: {bad}") }
for entry in report.entries {
  match entry {
    :judged(verdict) => Console.print("{verdict}")
    :held(files) => Console.print("held: waiting for {files.join(", ")}")
  }
}
```

The log for Bridge Street has a mistyped mark, so it goes on to print:

```text
set aside: bridge-street.csv, line 6: the clock gained 1h0m12s between the marks, which is too much for drift. Look for a mistyped mark, or a change to summer time
matched(Finding { file: "mill-lane.csv", drift_per_day: 6s, window: Window { span: 2026-11-06T23:18:32.672731Z to 2026-11-06T23:23:32.651899Z, meter_start: 2026-11-06 23:19:00, level: 55.50, least_level: 55.50, lost: 0s }, limit: 45.00 })
held: waiting for bridge-street.csv
```

A bad log only matters to the complaints that it *might bear on*, and which those are depends on its fault:

| Its fault | It might bear on |
|-|-|
| A bad sample, or an interval that doesn't fit the window | Those at its addresses whose bands overlap its deployment |
| A bad or missing interval or mark | All at its addresses |
| No address, no `time,level` row, or a header that isn't valid CSV | All, since it could be anyone's log |

Each log that would have failed the list is *set aside*, and none of its samples is used, wherever its fault is. The report's `set_aside` has their `BadLog`s, in order of file name. Damage that wouldn't fail this list isn't listed.

| Entry | What it means |
|-|-|
| `:judged(verdict)` | No log that was set aside might bear on the complaint, and this is the verdict that `check` gives. Or one might, but another log gives a match. That stays a match once the log is mended, though the finding may change. |
| `:held(files)` | These logs, in order of file name, were set aside and might bear on the complaint, and no other gives a match. Mend them and check again. |

A complaint is held even if a good meter was quiet throughout, since the bad log may have the noise. A failure of the disk or of the lookup still fails the whole call, and each log is still read only once.

demo/main.stet is a small case tool that carries on, and runs from this folder.

## What a log has to be
Every .csv file in the folder or below it, unless it's hidden, has to be a log of one deployment, in UTF-8.

- `address` can be repeated, for each address that the meter stands for. Case, commas, extra spaces, invisible characters and some shapes of punctuation don't matter. Otherwise the words have to be the complaint's, so `St. John's` isn't `St John's`, and `LS211AB` isn't `LS21 1AB`.
- `interval` is a time such as `125ms` or `1s`. The window has to be a whole number of intervals.
- A sync mark's true time ends with `Z` or an offset.
- A log is refused if its clock gained or lost more than two minutes, plus one for each day, between the marks. That catches most mistyped marks and changes to summer time.
- Any other row above `time,level` is a note. It still has to be valid CSV, so `1/2" mic` is written `"1/2"" mic"`.
- A sample's time is to a millisecond at most, and its level is from 0 to 200 dB, with up to two decimal places. A blank level means that nothing was measured.
- A sample is *usable* if it has a level and lies wholly between the marks. No other sample is used.
- A last row with no line ending is refused if its level looks cut off, as when 58.2 has become 5.

In an address, whether it's a complaint's or a log's, just these shapes count:

| As | Shapes |
|-|-|
| An apostrophe | `'` U+0027, `` ` `` U+0060, `´` U+00B4, `ʼ` U+02BC, `‘` U+2018, `’` U+2019, `‛` U+201B, `′` U+2032, `＇` U+FF07 |
| A dash | `-` U+002D, `‐` U+2010, `‑` U+2011, `‒` U+2012, `–` U+2013, `—` U+2014, `―` U+2015, `−` U+2212, `﹘` U+FE58, `﹣` U+FE63, `－` U+FF0D |
| A comma | `,` U+002C, `，` U+FF0C |

Only the first of those commas separates a log's cells.

## Lost samples
Meters drop samples, and officers blank out a passing siren. A *break* is the time between two neighboring usable samples of a log, whether the levels there are blank or the rows are absent. By default, a window can't have a break, so any break is a gap unless another log covers it.

To judge a complaint in spite of that, give any of the three calls a *loss allowance*, as in `allowance: 1`. It's a whole percentage from 0 to 10, and is 0 if you leave it out. A window may lose that share of its length in breaks, so at 1%, a five-minute window may lose three seconds. Add this to the end of `main`:

```stet
allowing = noisematch.check(grants.readable("logs"), complaint, 5m, limit_at, allowance: 1)
if allowing is :matched(found) {
  window = found.window
  Console.print("{window.level} dB, at least {window.least_level} with {window.lost} lost")
}
```

The log for Mill Lane lost nothing during the noise, so it prints:

```text
55.50 dB, at least 55.50 with 0s lost
```

| A finding's | What it means |
|-|-|
| `window.level` | The level of the samples that the window has. |
| `window.lost` | The total of its breaks, on the meter's clock. |
| `window.least_level` | Its level if the lost time was silent, and never below 0 dB. With nothing lost, it's the level. |
| `excess()` | The least level minus the limit. A window is only *above its limit* if this is above zero, so lost time never helps to blame anyone. |

- A window is *doubtful* if its level is over the limit, but its least level isn't. The part of the band that it overlaps is a gap, whatever other windows cover it.
- A moment is *skipped* if windows cover it, but it's in a break in every one of them. So a second meter can fill in for the first, where it has a window. A near miss may skip the allowance's share of the band, and lists those spans in order. With any more, it's no coverage.

A month with one sample in a hundred lost takes little longer than a whole one.

## A limit for the whole night
The windows so far are *ordinary* ones, whose length is counted on the meter's clock. A limit such as LAeq,8h from 23:00 to 07:00 needs another kind, since drift would push every ordinary window a little into the day, where the limit is higher.

A *period* is a span of time that has one limit for exactly the window's length, with a higher limit in the minute before and the minute after. To find periods, the lookup is also asked about minutes up to a window's length either side of the band, even ones that no log covers.

- A log *lasts through* a period if it has a usable sample that starts at or before the period's start, and one that ends at or after its end. If it also lost no more there than the allowance, its samples that lie wholly inside make one more window, which is held to the period's limit. Each break that overlaps the period counts in full.
- If no log gives that window, the part of the band inside the period is a gap, whatever other windows cover it.
- A night of any other length, as when the clocks change, has only ordinary windows. So a seven-hour night with an eight-hour window is held to the day's limit.

## Too loud to clear
A log can be loud where no window is above its limit. That blames nobody, but it's *too loud to clear* the complaint, so that part of the band is a gap, whatever other windows or logs cover it. It happens in two ways.

**A sample's windows are all above its own limit.** A sample's *own limit* is the limit for the minute that holds its middle, in corrected time. If a sample is in any windows, ordinary or a period's, and all of them have a level above its own limit, it's a gap. So the day's limit doesn't clear a loud sample that starts a second before the night, or a loud night that is shorter than the window.

**A stretch is above its limit.** A *stretch* is where a window would be, but for lost samples or the end of its log. It lasts the window's length on the meter's clock, and starts where a usable sample starts, or ends where one ends, but isn't an ordinary window. It's cut short at the log's sync marks. Its level is that of the log's usable samples that lie wholly inside it. If that's above the highest limit that the stretch touches, it's a gap, at any allowance. So a noise isn't averaged away because a second of it was lost, or because it runs from one day's file into the next.

A stretch is never a finding, and covers nothing. The lookup is asked about each minute that one touches, even in a break.

## Limitations
**A log can be overlooked.** Before you close a case, look for:
- a different spelling of the address, such as `12 Mill Lane` for `12 Mill Lane, Otley`
- a mistyped address row, such as `Address:`, which is taken for a note
- two addresses in one row, which are read as one
- logs behind a link to a folder, which isn't followed
- two logs pasted into one file, where only the first one's addresses are read, even if the file is set aside
- the wrong year in both of a log's true times, or in all of its samples

Only no coverage says whether a log names the address. So if a quiet meter covers the band, the verdict is a near miss, and nothing shows that a loud log was overlooked.

**A slip in the marks can blame a quiet time.** One that is within the drift that's allowed, such as an hour in 58 days or more, passes for drift, so look at a finding's `drift_per_day`. The same wrong offset in both marks, such as `+01:00` for `Z`, moves every sample and shows no drift at all.

**A near miss can miss a noise.**
- It may have skipped a short loud one. Compare `skipped` with what the complaint describes, above all if someone blanked those levels.
- A level of 0.0 counts as measured. If a meter writes that for "no reading", blank those levels, or they pass for silence.

**Long samples blur a change of limit.**
- A sample that straddles one goes by its middle, though nearly half of it may have had a lower limit.
- A period's window can lack nearly a whole sample at each end, so it can read higher or lower than the night really was.

**It takes little to make a gap.**
- A stretch may have very few samples. So one loud sample beside a long break, or at a log's end, can be enough for no coverage.
- No ordinary window spans the break where a meter resumed off its beat, such as half a second late with one-second samples, since no sample would end where the window does. That break is a gap, however short, unless a period's window or another log covers it, or a second break in the same window puts the meter back on its beat.

**One file can hold up every case.** A stray spreadsheet holds every complaint that doesn't match, at every address, until you move it out of the folder. So does one byte that isn't UTF-8, such as a Latin-1 `°`, in a note of any log.

**A log that is replaced while it's being read may need another try.** The call gives the verdict of one whole version, or fails with an `io.Error` whose reason is `:changed`, or finds a fault that neither version has. That fault fails the call with a `BadLog`, or sets a good log aside when carrying on.

## What's proved
The proofs cover `check`, `check_all` and `check_all_carrying_on`, from the list of files and what was parsed out of them, to the answer. They don't rule out a failure, a panic, or a good log being taken for a bad one.

The rules about limits and verdicts are proved for a lookup that only computes its answer. For one that reads a file, say, it's still proved that a match overlaps the band and is above the limit in its finding.

**Clocks**
- Between the sync marks, corrected times increase strictly as the meter's times do, and drift is spread evenly. At each mark, the corrected time is the true time that was noted. A clock that was right at both marks is left as it is.
- No time is corrected by a clock that gained or lost more than two minutes, plus one for each day. Marks within that are accepted, if they're in order and the clock ran at between half speed and double.

**Logs**
- Every .csv file that is found is looked at, even a link, unless it's hidden. A fault that is found in one fails `check` and `check_all`.
- A *complaint's logs* are just those that have no fault, name its address, and were on site during some of its band. Its verdict uses no other log's samples.
- Each of their samples that has a level and lies between the marks is kept at its own time, and none is made up.
- The package only reads files. The compiler checks that, and that the lookup changes nothing.

**Windows**
- An ordinary window runs from the start of one sample to the end of one, and is as long as you asked, on the meter's clock. A period's window has just the samples that lie wholly inside the period, from a log that lasts through it. There are no other windows.
- A window's lost time is the total of the breaks inside it, or of those that overlap its period. A window counts if, and only if, that's within the loss allowance.
- A window's level is that of its samples' mean energy, and is never below the quietest of them or above the loudest.
- Its least level is that of the same energy, spread over the lost time as well. Whatever the noise was in that time, the level would have been at least this.
- A window's limit is the highest that the lookup gives for the complaint's address, over the minutes that the window touches.

**Too loud to clear**
- A moment of the band is too loud to clear if, and only if, one of the complaint's logs has it in a sample that is in some window but only in ones above its own limit, or in a stretch that is above the highest limit that it touches.
- A stretch lasts a window's length from a sample's start or up to a sample's end, where there's no ordinary window, and is cut short at the marks. Its level is that of all of the log's usable samples that lie wholly inside it.

**Verdicts**
- A complaint matches if, and only if, a window in its logs overlaps its band and is above its limit. So a gap never makes or takes away a match.
- Otherwise it's a near miss if, and only if, those windows cover all of the band, none is doubtful, every period in the band has a window, no moment is too loud to clear, and the skipped time is within the loss allowance.
- A verdict's finding is the window with the greatest excess, of those that overlap the band. Within one log, a tie goes to the earliest, then the shortest, and then the one that lost least.
- A near miss lists exactly what it skipped, in order, with spans that touch joined. That includes every moment of its band at which none of its logs has a sample.
- No coverage lists exactly the parts of the band that have no window, are in a doubtful one, are in a period that has no window, are too loud to clear, or were skipped.
- No coverage says that the address is named if, and only if, some log's header has it. That includes a log that was set aside, if its header could be read.

**Carrying on**
- `set_aside` has just the faults that were found. Those logs give no samples, and every verdict keeps the rules above.
- A complaint is held if, and only if, a log that was set aside might bear on it, and its other logs give no match. It waits for just those logs.
- What a log might bear on goes by its header, as in the table of faults. So a second log that is pasted below it doesn't hold complaints at that second log's address.

## What's only tested
These are tested, but not proved:
- That good logs get a verdict and aren't set aside, and that damage is noticed, such as a level that was cut off.
- That a failing disk fails the call, and is never taken for the end of a log or for a fault in it.
- That a longer list of complaints doesn't make it read the logs more often. Each is parsed once, and then read again to see that it hasn't changed.
- That a log which is replaced during a check never gives a mixture of its two versions.
- That the allowance is 0 if it's left out.
- Walking the folder, and which names are hidden.
- Turning a file into rows, a header and samples, and whether two addresses are the same. The table of shapes is checked against every character.
- The table of each level's energy, and so that a level is the textbook Leq to the nearest 0.01 dB.
- That a match is still a match once a log's lost samples are filled in, whatever their levels.
- That cutting a log into two files, or losing quiet samples from inside a match's window, never turns the match into a near miss.
- That nothing is too loud to clear where no sample is above the lowest limit.
- That the lookup isn't asked about the middle of a long break, or for a stretch's minutes beyond its log's marks.
- That a tie between logs goes to the first file by name, and a finding's drift per day.
- The file, the line and the message of a fault, such as how much a clock gained.
- That carrying on gives a complaint the very verdict that it gets alone, if it gets one, and sets aside the logs that would fail `check_all`.
- That logs are set aside and waited for in order of file name, each once, and that the lookup's failure still fails a call that carries on.
- Limits and verdicts with a lookup that reads a file.
- That this page's examples run in a new program, and print what it shows.

The tests compare whole verdicts with a plain model on generated logs, with shared meters, lost samples, meters that go off their beat, faults in headers and in samples, and limits that rise and fall and make periods.

That a tolerance isn't negative, that a window's length is above zero, and that an allowance is from 0 to 10, is checked at run time, with a panic. For numbers from outside, use `Tolerance.of`, `WindowLength.of` and `LossAllowance.of`.

NOTES.md has the rules that must always hold, and a few finer ones that aren't on this page.
