// Builds the kitchen's records from its folder of CSV files. One mistake anywhere refuses them all,
// since the row that's wrong could be the one that withdraws a lot.
import io
import ./kitchen { Event, Kitchen }
import ./sheet { Mistake, Row }

const file_names = ["events.csv"]

// The text of each file, by its name.
pub type Files = Map<Text, Text>

pub fn from_folder(folder: Path) -> Kitchen {
  var files = Files()
  for name in file_names {
    files[name] = io.read_text("{folder}/{name}") catch e {
      fail Mistake { file: name, message: "{e.reason}" }
    }
  }

  from_files(files)
}

pub fn from_files(files: Files) -> Kitchen { Kitchen { events: read_events(files) } }

fn rows_of(files: Files, name: Str, columns: [Str]) -> List<Row> {
  sheet.rows(name, files.get(name) else panic("each of `file_names` was read"), columns)
}

fn read_events(files: Files) -> List<Event> {
  rows_of(files, "events.csv", ["event", "date"])
    .map(row => Event { name: row.required("event"), day: row.day("date") })
}
