// Makes changes to deliveries.csv, taking turns with any other copy of the program.
import io
import ./days { Day }
import ./deliveries { Delivery }
import ./delivery_sheet
import ./kitchen { Kitchen }
import ./ledger { Recorded }
import ./load { Files }
import ./sheet { Mistake }

// Another copy's turn takes a moment, unless that copy has been suspended.
const longest_wait = 5s

pub type Change = let_in(Delivery) | remove(Recorded)

pub type Outcome =
  | saved              // It will outlast a power cut.
  | refused            // The files no longer allow it.
  | failed(Text)       // The sheet is as it was.
  | unconfirmed(Text)  // The disk failed once the sheet may already have been replaced.

pub data Refused {}

// The files are read during this copy's turn, so that a notice that's saved while it waits counts.
pub fn save(folder: Path, change: Change, today: Day) -> Outcome {
  claim if result is :saved { io.update returned _ }

  path: Path = "{folder}/{delivery_sheet.file_name}"
  var meant: Text? = none
  io.update(path, wait: longest_wait, contents => {
    text = changed_sheet(load.read_files(folder, contents), change, today)
    meant = text
    text.into_bytes()
  }) catch e {
    return match e {
      Refused(_) => :refused
      Mistake(mistake) => :failed(mistake.describe())
      io.Error(error) => {
        why = "{delivery_sheet.file_name}: {error.reason}"
        if meant is some(text) and may_hold(path, text) { :unconfirmed(why) } else { :failed(why) }
      }
    }
  }

  :saved
}

// Another copy may have added to it since.
fn may_hold(path: Path, text: Str) -> Bool {
  contents = io.read(path) catch e { return e.reason is not :missing }
  contents.starts_with(text)
}

// Returns the new text of deliveries.csv. Nothing is changed while any file has a mistake.
pub fn changed_sheet(files: Files, change: Change, today: Day) -> Text {
  claim before delivery_sheet.with_delivery(_, delivery) {
    last load.from_files returned records and last admit(_, records) returned some(delivery)
  }

  records = load.from_files(files, today)
  text: Text = files.get(delivery_sheet.file_name) else delivery_sheet.empty()
  match change {
    :let_in(asked) => delivery_sheet.with_delivery(text, admit(asked, records) else fail Refused {})
    :remove(before) => {
      found = records.deliveries[ledger.find_again(records.deliveries, before) else fail Refused {}]
      if found.recorded.removed_on is not none { return text }  // Another copy got there first.
      delivery_sheet.with_removal(text, found.recorded.row, today)
    }
  }
}

fn admit(asked: Delivery, records: Kitchen) -> Delivery? {
  claim if result is some(delivery) {
    any event in records.events {
      any product in records.products {
        asked.is_for(event) and asked.is_of(product) and asked.admitted(event, product) == delivery
      }
    }
  }

  event = try records.events.first_where(one => asked.is_for(one))
  asked.admitted(event, try records.products.first_where(one => asked.is_of(one)))
}
