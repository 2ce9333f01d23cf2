// Finds the logs in a folder.
import grants

// Every .csv file in the folder or below it. Hidden ones are left out, since a meter's memory card
// collects files such as ._log.csv from the computers that it's put in.
pub fn list_logs(folder: grants.Readable) -> List<Text> {
  // Nothing that is named like a log is passed over, whatever it is, unless it's a folder.
  claim if succeeds {
    any grants.Readable.walk returned entries {
      every entry in entries {
        if entry.name.lower_ascii().ends_with(".csv") and not is_hidden(entry.name) {
          entry.stat.kind is :folder or result.has(entry.name)
        }
      }
    }
  }

  folder
    .walk(below => not is_hidden(below))
    .filter(entry => entry.stat.kind is not :folder)
    .map(entry => entry.name)
    .filter(name => name.lower_ascii().ends_with(".csv") and not is_hidden(name))
}

fn is_hidden(name: Str) -> Bool { name.split('/').any(part => part.starts_with(".")) }
