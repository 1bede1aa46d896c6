import ./fixtures { chips_delivery, chips_row, day, deliveries_heading }

fn read_text(text: Str) -> List<Recorded> { read_all(text, mark => Text(mark)) }

test "a row is a delivery, and the day on which it was removed" {
  removed = chips_row().replace(",,\n", ",,2027-01-11\n")
  expect read_text("{deliveries_heading}{chips_row()}\n{removed}") == [
    Recorded { row: 2, delivery: chips_delivery(), removed_on: none },
    Recorded { row: 4, delivery: chips_delivery(), removed_on: day("2027-01-11") },
  ]
}

test "a mistake is reported with its row" {
  (before, after, message) = each(
    (",12,", ",twelve,", `"count" should be a number from 1 to 999, not twelve`),
    (",12,", ",1000,", `"count" should be a number from 1 to 999, not 1000`),
    ("Adler wedding", "", `"event" is blank`),
    ("2027-01-10,Adler", "today,Adler", `"day" should be a date such as 2027-01-31, not today`),
    (",,\n", ",,yes\n", `"removed" should be a date such as 2027-01-31, not yes`),
    ("APPROVED", "PULL", `"let_in_as" should be APPROVED or ACCEPTED, not PULL`),
    ("APPROVED", "ACCEPTED", `"reason" is blank`),
    ("HV-2611", "", `"certificates" is blank`),
    (
      ",,APPROVED",
      ",Harbor Vaad symbol,APPROVED",
      `Harbor Vaad symbol is in both "marks_seen" and "marks_absent"`,
    ),
  )
  expect read_text(
    deliveries_heading + chips_row() + chips_row().replace(before, after)
  ) fails sheet.Mistake { file: "deliveries.csv", row: 3, message }
}

test "a sheet that has lost its headings isn't taken for one with no deliveries" {
  expect read_text(each("", chips_row())) fails sheet.Mistake { row: none, .. }
  expect read_text(deliveries_heading) == []
}
