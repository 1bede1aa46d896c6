// The layout of deliveries.csv, which is the one file that this program writes.
import unicode { name_key }
import ./deliveries { Basis, Delivery }
import ./findings { Inspection }
import ./ledger { Recorded }
import ./sheet { Row }

pub const file_name = "deliveries.csv"

const columns: [Str; 14] = [
  "day", "event", "event_date", "product", "name", "maker", "code", "count", "marks_seen",
  "marks_absent", "let_in_as", "certificates", "reason", "removed",
]

// `spelled` gives a mark the spelling that the certificates have for it.
pub fn read_all(text: Str, spelled: fn(Str) -> Text) -> List<Recorded> {
  sheet.rows(file_name, text, columns).map(written => {
    row = written.unescaped()
    Recorded {
      row: row.number,
      delivery: read_delivery(row, spelled),
      removed_on: row.optional_day("removed"),
    }
  })
}

fn read_delivery(row: Row, spelled: fn(Str) -> Text) -> Delivery {
  count = row.required("count")
  Delivery {
    day: row.day("day"),
    event_name: row.required("event"),
    event_day: row.day("event_date"),
    stock_code: row.required("product"),
    product_name: row.required("name"),
    maker_name: row.required("maker"),
    typed_code: row.cell("code"),
    count: deliveries.parse_count(count)
      else fail row.mistake("\"count\" should be a number from 1 to 999, not {count}"),
    inspection: read_inspection(row, spelled),
    basis: read_basis(row),
  }
}

fn read_inspection(row: Row, spelled: fn(Str) -> Text) -> Inspection {
  seen = row.items("marks_seen").map(mark => spelled(mark))
  absent = row.items("marks_absent").map(mark => spelled(mark))
  if absent.first_where(mark => seen.has(mark)) is some(mark) {
    fail row.mistake("{mark} is in both \"marks_seen\" and \"marks_absent\"")
  }

  Inspection { seen, absent }
}

fn read_basis(row: Row) -> Basis {
  word = row.required("let_in_as")
  match name_key(word) {
    "approved" => :approved(row.required("certificates"))
    "accepted" => :accepted(row.required("reason"))
    else => fail row.mistake("\"let_in_as\" should be APPROVED or ACCEPTED, not {word}")
  }
}
