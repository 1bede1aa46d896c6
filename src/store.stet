// Makes changes to deliveries.csv, taking turns with any other copy of the program.
import io
import unicode { name_key }
import ./days { Day }
import ./deliveries { Delivery }
import ./delivery_sheet
import ./kitchen { Event, Kitchen }
import ./ledger { Recorded }
import ./load { Files }
import ./sheet { Mistake }
import ./twins { Pick, Removal }

// Another copy's turn takes a moment, unless that copy has been suspended.
const longest_wait = 5s

pub type Change = let_in(Delivery) | remove(Removal) | move(Pick, Event)

pub type Outcome =
  | saved              // It will outlast a power cut.
  | refused(Refusal)   // The files no longer allow it.
  | failed(Text)       // The sheet is as it was.
  | unconfirmed(Text)  // The disk failed once the sheet may already have been replaced.

// The first is for letting in, the second for a removal, and the rest for a move.
pub table Refusal        | words: Str {
  answer_changed         | "the answer has changed"
  changed_before_removal | "it or one like it has changed in deliveries.csv. Choose it again"
  changed_before_move    | "it has been changed or removed in deliveries.csv"
  event_changed          | "that event has been changed or removed in events.csv"
  event_passed           | "that event has passed"
}

// The files are read during this copy's turn, so that a notice that's saved while it waits counts.
pub fn save(folder: Path, change: Change, today: Day) -> Outcome {
  claim if result is :saved { io.update returned _ }

  path: Path = "{folder}/{delivery_sheet.file_name}"
  var meant: Replacement? = none
  io.update(path, wait: longest_wait, contents => {
    text = changed_sheet(load.read_files(folder, contents), change, today)
    meant = Replacement { before: copy (contents else []), after: text }
    text.into_bytes()
  }) catch e {
    return match e {
      Refusal(refusal) => :refused(refusal)
      Mistake(mistake) => :failed(mistake.describe())
      io.Error(error) => {
        why = "{delivery_sheet.file_name}: {error.reason}"
        if meant is some(replacement) and may_hold(path, replacement) {
          :unconfirmed(why)
        } else {
          :failed(why)
        }
      }
    }
  }

  :saved
}

data Replacement { before: List<u8>, after: Text }

// Another copy may have added to the sheet since. If it has changed a row, there's no telling.
fn may_hold(path: Path, replacement: Replacement) -> Bool {
  contents = io.read(path) catch e { return e.reason is not :missing }
  contents.starts_with(replacement.after) or not contents.starts_with(replacement.before)
}

// Returns the new text of deliveries.csv. Nothing is changed while any file has a mistake.
pub fn changed_sheet(files: Files, change: Change, today: Day) -> Text {
  claim before delivery_sheet.with_delivery(_, delivery) {
    last load.from_files returned records and last admit(_, records) returned some(delivery)
  }

  claim before delivery_sheet.with_move(_, row, event) {
    change is :move(pick, chosen)
      and event == chosen
      and last load.from_files returned records
      and may_move(pick, event, row, records, today)
  }

  claim before delivery_sheet.with_removal(_, row, _) {
    change is :remove(removal)
      and last load.from_files returned records
      and removal.pick.find(records.deliveries) is some(at)
      and records.deliveries[at].recorded.row == row
  }

  // A removal is never passed over in silence.
  claim if succeeds and change is :remove(_) { delivery_sheet.with_removal returned _ }

  records = load.from_files(files, today)
  text: Text = files.get(delivery_sheet.file_name) else delivery_sheet.empty()
  match change {
    :let_in(asked) =>
      delivery_sheet.with_delivery(text, admit(asked, records) else fail Refusal.answer_changed)
    :remove(removal) => {
      at = removal.find(records.deliveries) else fail Refusal.changed_before_removal
      delivery_sheet.with_removal(text, records.deliveries[at].recorded.row, today)
    }
    :move(pick, event) =>
      delivery_sheet.with_move(text, row_to_move(pick, event, records, today), event)
  }
}

// The cartons are already in the kitchen, so the papers can't stop a move. They're judged for the
// new event as soon as the sheet is read again.
fn row_to_move(pick: Pick, chosen: Event, records: Kitchen, today: Day) -> Size {
  claim if succeeds { may_move(pick, chosen, result, records, today) }
  claim succeeds
    == (pick.find(records.deliveries) is not none and is_still_to_come(chosen, records, today))

  at = pick.find(records.deliveries) else fail Refusal.changed_before_move
  is_unchanged = records.events.any(event => {
    event.is_same(chosen) and name_key(event.policy.name) == name_key(chosen.policy.name)
  })

  if not is_unchanged { fail Refusal.event_changed }
  if chosen.day < today { fail Refusal.event_passed }
  records.deliveries[at].recorded.row
}

spec fn may_move(pick: Pick, chosen: Event, row: Size, records: Kitchen, today: Day) -> Bool {
  is_still_to_come(chosen, records, today)
    and pick.find(records.deliveries) is some(at)
    and records.deliveries[at].recorded is Recorded { row: found, delivery, removed_on: none, .. }
    and found == row
    and delivery == pick.recorded.delivery
}

spec fn is_still_to_come(chosen: Event, records: Kitchen, today: Day) -> Bool {
  any event in records.events {
    name_key(event.name) == name_key(chosen.name)
      and name_key(event.policy.name) == name_key(chosen.policy.name)
      and event.day == chosen.day >= today
  }
}

fn admit(asked: Delivery, records: Kitchen) -> Delivery? {
  claim if result is some(delivery) {
    any event in records.events {
      any product in records.products {
        asked.is_for(event) and asked.is_of(product) and asked.admitted(event, product) == delivery
      }
    }
  }

  event = try records.events.first_where(one => asked.is_for(one))
  asked.admitted(event, try records.products.first_where(one => asked.is_of(one)))
}
