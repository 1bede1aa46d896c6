// The layout of deliveries.csv, which is the one file that this program writes.
import csv
import unicode { name_key }
import ./days { Day }
import ./deliveries { Acceptance, Basis, Delivery }
import ./findings { Inspection }
import ./kitchen { Event }
import ./ledger { Recorded }
import ./sheet { Row }

pub const file_name = "deliveries.csv"

const columns: [Str; 14] = [
  "day", "event", "event_date", "product", "name", "maker", "code", "count", "marks_seen",
  "marks_absent", "let_in_as", "certificates", "reason", "removed",
]

// These hold the policy that an acceptance was given under, and the certificates that she was
// warned of. An older sheet lacks them until its next acceptance. Their names are unlikely to be
// ones that she has given to columns of her own.
const acceptance_columns: [Str; 2] = ["accepted_under", "certificates_shown"]

pub fn read_all(text: Str) -> List<Recorded> {
  sheet.rows(file_name, text, columns, acceptance_columns).map(written => {
    row = written.unescaped()
    Recorded {
      row: row.number,
      delivery: read_delivery(row),
      removed_on: row.optional_day("removed"),
      notes: row.notes,
    }
  })
}

fn read_delivery(row: Row) -> Delivery {
  count = row.required("count")
  Delivery {
    day: row.day("day"),
    event_name: row.required("event"),
    event_day: row.day("event_date"),
    stock_code: row.required("product"),
    product_name: row.required("name"),
    maker_name: row.required("maker"),
    typed_code: row.cell("code"),
    count: deliveries.parse_count(count)
      else fail row.mistake("\"count\" should be a number from 1 to 999, not {count}"),
    inspection: read_inspection(row),
    basis: read_basis(row),
  }
}

fn read_inspection(row: Row) -> Inspection {
  seen = row.items("marks_seen")
  absent = row.items("marks_absent")
  if absent.first_where(mark => seen.any(other => name_key(other) == name_key(mark)))
      is some(mark) {
    fail row.mistake("{mark} is in both \"marks_seen\" and \"marks_absent\"")
  }

  Inspection { seen, absent }
}

fn read_basis(row: Row) -> Basis {
  word = row.required("let_in_as")
  match name_key(word) {
    "approved" => :approved(row.required("certificates"))
    "accepted" => :accepted(Acceptance {
      reason: row.required("reason"),
      policy_name: if row.cell("accepted_under").is_empty() {
        none
      } else {
        row.cell("accepted_under")
      },
      shown: row.items("certificates_shown"),
    })
    else => fail row.mistake("\"let_in_as\" should be APPROVED or ACCEPTED, not {word}")
  }
}

// Excel needs the byte-order mark, to read the sheet as UTF-8.
pub fn empty() -> Text {
  "\u{feff}{columns.join(",")},{acceptance_columns.join(",")}\r\n"
}

// Adds a row. Only an acceptance widens an older sheet, since no other row fills those columns.
pub fn with_delivery(text: Str, delivery: Delivery) -> Text {
  changed(text, (edit draft) => {
    if delivery.basis is :accepted(_) {
      for column in acceptance_columns {
        if not draft.headings.has(column) { draft.add_column(column) }
      }
    }

    cells = cells_of(delivery)
    draft.apply([:append(draft.headings.map(heading => cells.get(heading) else ""))])
  })
}

pub fn with_removal(text: Str, row: Size, today: Day) -> Text {
  with_cells(text, row, [("removed", days.shown(today))])
}

pub fn with_move(text: Str, row: Size, event: Event) -> Text {
  with_cells(text, row, [("event", event.name), ("event_date", days.shown(event.day))])
}

fn with_cells(text: Str, row: Size, cells: [(Str, Text)]) -> Text {
  changed(text, (edit draft) => draft.apply(cells.map(((column, value)) => {
    csv.Change.set(row, draft.headings.find(column) else panic("the sheet has every column"), value)
  })))
}

fn cells_of(delivery: Delivery) -> Map<Text, Text> {
  var cells: Map<Text, Text> = Map.of_pairs([
    ("day", days.shown(delivery.day)),
    ("event", delivery.event_name),
    ("event_date", days.shown(delivery.event_day)),
    ("product", delivery.stock_code),
    ("name", delivery.product_name),
    ("maker", delivery.maker_name),
    ("code", delivery.typed_code),
    ("count", "{delivery.count}"),
    ("marks_seen", delivery.inspection.seen.join("; ")),
    ("marks_absent", delivery.inspection.absent.join("; ")),
  ])
  match delivery.basis {
    :approved(certificates) =>
      (cells["let_in_as"], cells["certificates"]) = ("APPROVED", certificates)
    :accepted(acceptance) => {
      (cells["let_in_as"], cells["reason"]) = ("ACCEPTED", acceptance.reason)
      if acceptance.policy_name is some(name) { cells["accepted_under"] = name }
      cells["certificates_shown"] = acceptance.shown.join("; ")
    }
  }

  cells
}

// A sheet that's being changed. She may have moved the columns or added her own, so a cell is found
// by its heading. All else is kept byte for byte.
type Draft { text: Text, headings: List<Text> }

// `text` has to be a sheet that has been read with no mistake.
fn changed<E>(text: Str, change: fn(edit Draft) fails E) -> Text {
  {
    var reader = csv.reader(text, ',')
    var draft = Draft { text, headings: sheet.read_headings(edit reader) }
    change(edit draft)
    draft.text
  } catch _ {
    panic("the sheet has just been read")
  }
}

fn Draft.apply(edit self, changes: [csv.Change]) {
  writer = csv.Writer.for_people(',', @headings.map(heading => format_of(heading)))
  @text = csv.with_changes(@text, writer, changes)
}

// It goes on the right, and is blank below its heading.
fn Draft.add_column(edit self, heading: Str) {
  var reader = csv.reader(@text, ','), rows = List<Size>()
  while reader.next() { rows.push(reader.row_number) }

  // The library doesn't lengthen a row for a blank, so each cell is filled and then cleared.
  place = @headings.size
  @apply(rows.map(row => csv.Change.set(row, place, heading)))
  @headings.push(heading)
  @apply(rows[1..].map(row => csv.Change.set(row, place, "")))
}

// Left to itself, a spreadsheet would turn a code such as 03NOV26 into a date.
table format_of(heading: Str) -> csv.ColumnFormat {
  "code"                             => :codes
  "day" or "event_date" or "removed" => :general
  else                               => :words
}
