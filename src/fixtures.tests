// The sample kitchen, and other helpers that several modules' tests share.
import ./days { Day }
import ./kitchen { Kitchen }
import ./load { Files }

const sample_folder = embed "../sample/"

pub fn day(text: Str) -> Day { days.parse(text) else panic("that's not a date") }

// The day of the sample's wedding.
pub fn sample_today() -> Day { day("2027-01-10") }

pub fn sample_files() -> Files {
  Map.of(sample_folder, ((name, bytes)) => (Text(name), bytes.utf8_lossy()))
}

pub fn sample_kitchen() -> Kitchen { load.from_files(sample_files(), sample_today()) }

// The sample kitchen, with `row` added to one of its files.
pub fn sample_with(file: Str, row: Str) -> Kitchen {
  var files = sample_files()
  files.get_or_insert(file, "").add("{row}\n")
  load.from_files(files, sample_today())
}
