// What bad logs mean for a list of complaints, when its check carries on without them.
import ./problems { BadLog }
import ./verdicts { Verdict }

// A log's fault, with the positions of the complaints that the log might bear on.
pub data Damage { fault: BadLog, concerns: Set<Int> }

pub data Report {
  entries: List<Entry>,     // one for each complaint, in order
  set_aside: List<BadLog>,  // in order of file name
}

pub type Entry =
  | judged(Verdict)
  // It can't have a verdict until these logs are mended. They're in order of file name.
  | held(waiting_for: List<Text>)

// Takes the verdicts that the good logs gave, and the damaged logs in order of file name.
pub fn report_on(verdicts: [Verdict], damaged: [Damage]) -> Report {
  claim result.set_aside == damaged.map(damage => damage.fault)
  claim result.entries.size == verdicts.size
  claim every at, entry in result.entries { is_entry_for(entry, at, verdicts[at], damaged) }

  Report {
    entries: List.filled_by(verdicts.size, at => entry_for(at, verdicts[at], damaged)),
    set_aside: damaged.map(damage => damage.fault),
  }
}

// No other log could undo a match. But any other verdict would dismiss the complaint, and a damaged
// log may have the exceedance, however well the good ones cover the band.
fn entry_for(at: Int, verdict: Verdict, damaged: [Damage]) -> Entry {
  claim is_entry_for(result, at, verdict, damaged)

  if verdict is :matched(_) { return :judged(verdict) }

  // A `filter` would copy each log's set of complaints, once for every complaint.
  awaited = damaged.filter_map(damage => if damage.concerns.has(at) {
    Text(damage.fault.file)
  } else {
    none
  })

  if awaited.is_empty() { :judged(verdict) } else { :held(waiting_for: awaited) }
}

// Whether an entry gives this verdict or holds it back, which it never does to a match.
pub spec fn Entry.stands_for(self, verdict: Verdict) -> Bool {
  if self is :judged(given) { given == verdict } else { verdict is not :matched(_) }
}

spec fn is_entry_for(entry: Entry, at: Int, verdict: Verdict, damaged: [Damage]) -> Bool {
  entry.stands_for(verdict) and match entry {
    :judged(:matched(_)) => true
    :judged(_) => every damage in damaged { not damage.concerns.has(at) }
    :held(files) => not files.is_empty() and every file: Text {
      files.has(file)
        == any damage in damaged { damage.concerns.has(at) and damage.fault.file == file }
    }
  }
}
