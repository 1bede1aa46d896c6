// The sample kitchen, and other helpers that several modules' tests share.
import system { FakeDisk }
import ./days { Day }
import ./deliveries { Acceptance, Basis, Delivery }
import ./findings { Inspection }
import ./kitchen { Event, Kitchen }
import ./load { Files }

const sample_folder = embed "../sample/"

pub fn day(text: Str) -> Day { days.parse(text) else panic("that's not a date") }

// The day of the sample's wedding.
pub fn sample_today() -> Day { day("2027-01-10") }

pub fn sample_files() -> Files {
  Map.of(sample_folder, ((name, bytes)) => (Text(name), bytes.utf8_lossy()))
}

pub fn sample_kitchen() -> Kitchen { load.from_files(sample_files(), sample_today()) }

pub fn breakfast() -> Event { sample_kitchen().events[2] }

// The sample kitchen, with `row` added to one of its files.
pub fn sample_with(file: Str, row: Str) -> Kitchen {
  var files = sample_files()
  files.get_or_insert(file, "").add("{row}\n")
  load.from_files(files, sample_today())
}

// Twelve cartons of chips that were approved for the wedding, on its day.
pub fn chips_delivery() -> Delivery {
  Delivery {
    day: sample_today(),
    event_name: "Adler wedding",
    event_day: sample_today(),
    stock_code: "CHIP-10",
    product_name: "Dark chocolate chips, 10 kg",
    maker_name: "Alder Cocoa",
    typed_code: "L6307-N2",
    count: 12,
    inspection: Inspection { seen: ["Harbor Vaad symbol", "The word PAREVE beside the symbol"] },
    basis: :approved("HV-2611"),
  }
}

pub fn accepted(reason: Str, policy_name: Str = "Meat") -> Basis {
  :accepted(Acceptance { reason, policy_name: Text(policy_name) })
}

// Four cartons of chunks that were referred, since they're from 11 March or 3 November.
pub fn chunks_delivery() -> Delivery {
  Delivery {
    ..chips_delivery(),
    stock_code: "CHUNK-5",
    product_name: "Dark chocolate chunks, 5 kg",
    maker_name: "Brightwater",
    typed_code: "A031126",
    count: 4,
    inspection: Inspection {},
    basis: accepted(`Agency says "3 November", by phone`),
  }
}

// The heading of an older deliveries.csv, without the columns that only an acceptance needs.
pub const older_heading = "day,event,event_date,product,name,maker,code,count,"
  + "marks_seen,marks_absent,let_in_as,certificates,reason,removed\n"

// A row of such a sheet that's like `chips_delivery`.
pub fn chips_row(
  code: Str = "L6307-N2",
  event: Str = "Adler wedding,2027-01-10",
  removed_on: Str = "",
) -> Text {
  "2027-01-10,{event},CHIP-10,\"Dark chocolate chips, 10 kg\",Alder Cocoa,{code},12,"
    + "Harbor Vaad symbol; The word PAREVE beside the symbol,,APPROVED,HV-2611,,{removed_on}\n"
}

// A sheet with a column of her own. Each row is given with the shelf that it's on.
pub fn sheet_with_shelves(rows: [(Text, Text)]) -> Text {
  "{older_heading.trim()},Shelf\n{rows.map(((row, shelf)) => "{row.trim()},{shelf}\n").join("")}"
}

pub fn disk_with_sample() -> FakeDisk { disk_with(sample_files()) }

// The files are in the folder kitchen/.
pub fn disk_with(files: Files) -> FakeDisk {
  var disk = FakeDisk.new()
  for name, text in files { disk.files["kitchen/{name}"] = copy text.bytes }
  disk
}
