// The layout of deliveries.csv, which is the one file that this program writes.
import csv
import unicode { name_key }
import ./days { Day }
import ./deliveries { Acceptance, Basis, Delivery }
import ./findings { Inspection }
import ./kitchen { Event }
import ./ledger { Recorded }
import ./sheet { Row }

pub const file_name = "deliveries.csv"

const columns: [Str; 14] = [
  "day", "event", "event_date", "product", "name", "maker", "code", "count", "marks_seen",
  "marks_absent", "let_in_as", "certificates", "reason", "removed",
]

// An older sheet lacks these until a delivery needs them. Their names are unlikely to be ones that
// she has given to columns of her own.
const later_columns: [Str; 2] = ["accepted_under", "certificates_shown"]

pub fn read_all(text: Str) -> List<Recorded> {
  sheet.rows(file_name, text, columns, later_columns).map(written => {
    row = written.unescaped()
    Recorded {
      row: row.number,
      delivery: read_delivery(row),
      removed_on: row.optional_day("removed"),
      notes: row.notes,
    }
  })
}

fn read_delivery(row: Row) -> Delivery {
  count = row.required("count")
  Delivery {
    day: row.day("day"),
    event_name: row.required("event"),
    event_day: row.day("event_date"),
    stock_code: row.required("product"),
    product_name: row.required("name"),
    maker_name: row.required("maker"),
    typed_code: row.cell("code"),
    count: deliveries.parse_count(count)
      else fail row.mistake("\"count\" should be a number from 1 to 999, not {count}"),
    inspection: read_inspection(row),
    basis: read_basis(row),
  }
}

fn read_inspection(row: Row) -> Inspection {
  seen = row.items("marks_seen")
  absent = row.items("marks_absent")
  if absent.first_where(mark => seen.any(other => name_key(other) == name_key(mark)))
      is some(mark) {
    fail row.mistake("{mark} is in both \"marks_seen\" and \"marks_absent\"")
  }

  Inspection { seen, absent }
}

fn read_basis(row: Row) -> Basis {
  word = row.required("let_in_as")
  match name_key(word) {
    "approved" => :approved(row.required("certificates"))
    "accepted" => :accepted(Acceptance {
      reason: row.required("reason"),
      policy_name: if row.cell("accepted_under").is_empty() {
        none
      } else {
        row.cell("accepted_under")
      },
      shown: row.items("certificates_shown"),
    })
    else => fail row.mistake("\"let_in_as\" should be APPROVED or ACCEPTED, not {word}")
  }
}

// Excel needs the byte-order mark, to read the sheet as UTF-8.
pub fn empty() -> Text { "\u{feff}{columns.join(",")},{later_columns.join(",")}\r\n" }

// Adds a row to a sheet that has been read with no mistake.
pub fn with_delivery(text: Str, delivery: Delivery) -> Text {
  cells = cells_of(delivery)
  var widened = Text(text)
  for column in later_columns {
    if cells.has(column) { widened = with_column(widened, column) }
  }

  changed(widened, headings => [:append(headings.map(heading => cells.get(heading) else ""))])
}

// Adds the column on the right, unless the sheet has it.
fn with_column(text: Str, column: Str) -> Text {
  var reader = csv.reader(text, ','), below = List<Size>()
  {
    headings = sheet.read_headings(edit reader)
    if headings.has(column) { return text }
    (top, place) = (reader.row_number, headings.size)
    while reader.next() { below.push(reader.row_number) }

    // The library doesn't lengthen a row for a blank, so each cell is filled and then cleared.
    filled = changed(text, _ => ([top] + below).map(row => csv.Change.set(row, place, column)))
    changed(filled, _ => below.map(row => csv.Change.set(row, place, "")))
  } catch _ {
    panic("the sheet has just been read")
  }
}

pub fn with_removal(text: Str, row: Size, today: Day) -> Text {
  with_cells(text, row, [("removed", days.shown(today))])
}

pub fn with_move(text: Str, row: Size, event: Event) -> Text {
  with_cells(text, row, [("event", event.name), ("event_date", days.shown(event.day))])
}

fn with_cells(text: Str, row: Size, cells: [(Str, Text)]) -> Text {
  changed(text, headings => cells.map(((column, value)) => {
    csv.Change.set(row, headings.find(column) else panic("the sheet has every column"), value)
  }))
}

fn cells_of(delivery: Delivery) -> Map<Text, Text> {
  var cells: Map<Text, Text> = Map.of_pairs([
    ("day", days.shown(delivery.day)),
    ("event", delivery.event_name),
    ("event_date", days.shown(delivery.event_day)),
    ("product", delivery.stock_code),
    ("name", delivery.product_name),
    ("maker", delivery.maker_name),
    ("code", delivery.typed_code),
    ("count", "{delivery.count}"),
    ("marks_seen", delivery.inspection.seen.join("; ")),
    ("marks_absent", delivery.inspection.absent.join("; ")),
  ])
  match delivery.basis {
    :approved(certificates) =>
      (cells["let_in_as"], cells["certificates"]) = ("APPROVED", certificates)
    :accepted(acceptance) => {
      (cells["let_in_as"], cells["reason"]) = ("ACCEPTED", acceptance.reason)
      if acceptance.policy_name is some(name) { cells["accepted_under"] = name }
      cells["certificates_shown"] = acceptance.shown.join("; ")
    }
  }

  cells
}

// She may have moved the columns or added her own, so `changes` is given the headings. All else is
// kept byte for byte.
fn changed(text: Str, changes: fn([Text]) -> List<csv.Change>) -> Text {
  {
    var reader = csv.reader(text, ',')
    headings = sheet.read_headings(edit reader)
    writer = csv.Writer.for_people(',', headings.map(heading => format_of(heading)))
    csv.with_changes(text, writer, changes(headings))
  } catch _ {
    panic("the sheet has just been read")
  }
}

// Left to itself, a spreadsheet would turn a code such as 03NOV26 into a date.
table format_of(heading: Str) -> csv.ColumnFormat {
  "code"                             => :codes
  "day" or "event_date" or "removed" => :general
  else                               => :words
}
