import ./papers { Certificate }
import ./wording { tidy }
import ./fixtures { chips_delivery, chips_row, chunks_delivery, day, older_heading }

test "a row is a delivery, and the day on which it was removed" {
  removed = chips_row(removed_on: "2027-01-11")
  expect read_all("{older_heading}{chips_row()}\n{removed}") == [
    Recorded { row: 2, delivery: chips_delivery(), removed_on: none },
    Recorded { row: 4, delivery: chips_delivery(), removed_on: day("2027-01-11") },
  ]
}

test "a mistake is reported with its row" {
  (before, after, message) = each(
    (",12,", ",twelve,", `"count" should be a number from 1 to 999, not twelve`),
    (",12,", ",1000,", `"count" should be a number from 1 to 999, not 1000`),
    ("Adler wedding", "", `"event" is blank`),
    ("2027-01-10,Adler", "today,Adler", `"day" should be a date such as 2027-01-31, not today`),
    (",,\n", ",,yes\n", `"removed" should be a date such as 2027-01-31, not yes`),
    ("APPROVED", "PULL", `"let_in_as" should be APPROVED or ACCEPTED, not PULL`),
    ("APPROVED", "ACCEPTED", `"reason" is blank`),
    ("HV-2611", "", `"certificates" is blank`),
    (
      ",,APPROVED",
      ",Harbor Vaad symbol,APPROVED",
      `Harbor Vaad symbol is in both "marks_seen" and "marks_absent"`,
    ),
  )
  expect read_all(
    older_heading + chips_row() + chips_row().replace(before, after)
  ) fails sheet.Mistake { file: "deliveries.csv", row: 3, message }
}

test "a sheet that has lost its headings isn't taken for one with no deliveries" {
  expect read_all(each("", chips_row())) fails sheet.Mistake { row: none, .. }
  expect read_all(older_heading) == []
}

test "a new sheet has a row for each delivery, which a spreadsheet won't convert or run" {
  sly = Delivery { ..chunks_delivery(), typed_code: "03NOV26", basis: fixtures.accepted("=1+1") }
  expect csv.rows(with_delivery(with_delivery(empty(), chips_delivery()), sly), ',')[1..]
      .map(row => row.join("|"))
    == [
      "2027-01-10|Adler wedding|2027-01-10|CHIP-10|Dark chocolate chips, 10 kg|Alder Cocoa|'L6307-N2|12"
        + "|Harbor Vaad symbol; The word PAREVE beside the symbol||APPROVED|HV-2611||||",
      "2027-01-10|Adler wedding|2027-01-10|CHUNK-5|Dark chocolate chunks, 5 kg|Brightwater|'03NOV26|4"
        + "|||ACCEPTED||'=1+1||Meat|",
    ]
}

test "her own columns and rows are kept as they are, even with no last line break" {
  before = "Shelf,{older_heading.upper_ascii()}\"top,  left\",{chips_row().trim()}"
  after = with_delivery(before, chips_delivery())
  expect after.starts_with(before)
  expect read_all(after).map(one => one.delivery) == [chips_delivery(), chips_delivery()]
}

test "an older sheet gets the columns that an acceptance needs, and keeps all that it had" {
  (heading, row) =
    ("Shelf,{older_heading.upper_ascii().trim()}", "\"top,\nleft\",{chips_row().trim()}")
  (above, blank, end) = (each("", "\u{feff}", "\n"), ",".repeat(14), each("", "\n"))
  after = with_delivery("{above}{heading}\n{row}\n\n{blank}\n{row}{end}", chunks_delivery())
  expect after.starts_with(
    "{above}{heading},accepted_under,certificates_shown\n{row},,\n\n{blank},,\n{row},,\n"
  )
  expect read_all(after).map(one => one.delivery)
    == [chips_delivery(), chips_delivery(), chunks_delivery()]
  expect with_delivery(after, chunks_delivery()).starts_with(after)
}

const awkward: [Str; 18] = [
  "a",
  "0",
  "7",
  " ",
  ",",
  ";",
  "\"",
  "'",
  "=",
  "+",
  "-",
  "@",
  "\n",
  "é",
  "none",
  "1E5",
  "\u{0}",
  "\u{feff}",
]

fn awkward_text(choices: [u8]) -> Text {
  tidy(choices.first_items(8).map(choice => awkward[choice % awkward.size]).join(""))
}

test "whatever she types or names things, it's read back the same" (
  typed: List<u8>,
  named: List<u8>,
  is_accepted: Bool,
) {
  name = if awkward_text(named).is_empty() { "x" } else { awkward_text(named) }
  marks = name.split(';').map(mark => tidy(mark)).filter(mark => not mark.is_empty())
  dairy = fixtures.sample_kitchen().products[0].papers.certificates[1]
  shown = [Certificate { ..dairy, number: name }, Certificate { ..dairy, agency: name }].map(
    one => deliveries.statement(one)
  )
  acceptance = Acceptance { reason: name, policy_name: name, shown }
  delivery = Delivery {
    ..chips_delivery(),
    event_name: name,
    stock_code: name,
    typed_code: awkward_text(typed),
    inspection: if is_accepted { Inspection { absent: marks } } else { Inspection { seen: marks } },
    basis: if is_accepted { :accepted(acceptance) } else { :approved(name) },
  }

  expect read_all(with_delivery(empty(), delivery)).map(one => one.delivery) == [delivery]
}

test "a removal changes one cell, whatever blank rows and line breaks are above it" {
  above = "Notes,{older_heading}\n\"two\nlines\",{chips_row()}\n"
  text = "{above},{chips_row()}"
  expect with_removal(text, read_all(text)[1].row, day("2027-01-11"))
    == "{above},{chips_row().trim()}2027-01-11\n"
}

test "a move changes two cells, wherever their columns are, and keeps her own" {
  heading = older_heading.replace("event,event_date", "Event_Date,Shelf,Event")
  row = chips_row(event: "2027-01-10,\"top,\nleft\",Adler wedding")
  text = "{heading}{row}\n{row}{row}"
  moved = chips_row(event: "2027-01-12,\"top,\nleft\",Day school breakfast")
  expect with_move(text, read_all(text)[1].row, fixtures.breakfast())
    == "{heading}{row}\n{moved}{row}"
}

test "whatever an event is called, a move to it is read back the same" (named: List<u8>) {
  name = if awkward_text(named).is_empty() { "x" } else { awkward_text(named) }
  text = with_delivery(with_delivery(empty(), chunks_delivery()), chips_delivery())
  event = Event { ..fixtures.breakfast(), name }
  expect read_all(with_move(text, 2, event)).map(one => one.delivery)
    == [Delivery { ..chunks_delivery(), event_name: name, event_day: event.day }, chips_delivery()]
}
