// The warning and the list, for deliveries that are already in the sheet.
import ./deliveries { Delivery }
import ./delivery_sheet
import ./door {
  Door, alert_42, color_of, down, escape, expect_shown, lines_of, list, listed_on, reload,
  verdict_on, warning_on,
}
import ./fixtures { chips_row }

test "every screen warns of a delivery once a notice for it has been read" {
  var door = Door.with_deliveries([chips_row(), chips_row("L6310-N2")])
  expect warning_on(door.press("\rbars\r")) == ""
  door.add_row("withdrawals.csv", alert_42)
  for keys in ["2640g1\r", "\r", "\x1b", "\x1b"] {
    frame = door.press(keys)
    expect warning_on(frame) == "1 delivery is PULL" and color_of(frame, "PULL") == :red
  }

  door.edit_file("withdrawals.csv", "2026-11-02,2026-11-04", "2026-10-02,2026-10-04")
  expect warning_on(door.press(reload)) == ""
}

test "the warning counts both kinds, until each one's event has passed" {
  breakfast = "Day school breakfast,2027-01-12"
  var door = Door.with_deliveries([
    chips_row("L6287-N2"),
    chips_row("L6307-Z9", breakfast),
    chips_row("L6308-Z9", breakfast),
    chips_row("L6287-N2", "Levy bar mitzvah lunch,2027-01-03"),
  ])
  expect warning_on(door.press("")) == "3 deliveries: 1 PULL, 2 LOOK AGAIN"
  door.today += 2
  expect warning_on(door.press("")) == "2 deliveries are LOOK AGAIN"
  door.today += 1
  expect warning_on(door.press("")) == ""
}

test "the title gives way to a long warning, and the date doesn't" {
  var door = Door.with_deliveries(List.filled(100, chips_row("L6287-N2") + chips_row("L6307-Z9")))
  expect door.press("")
    .text()
    .lines()[0]
    .trim()
    .ends_with("200 deliveries: 100 PULL, 100 LOOK AGAIN  Today is 2027-01-10")
}

test "the list opens at any step, and Esc goes back to it without the answer" {
  (keys, question) = each(
    ("", "Which event"),
    ("\rchips", "Which product"),
    ("\rchips\rL63", "What's the lot code"),
    ("\rchips\rL6307-N2\ry", "What's the lot code"),
    ("\rchips\rL6307-N2\ryy", "What's the lot code"),
  )
  var door = Door.new()
  expect door.press(keys + list).text().contains("Nothing has been let in yet.")
  expect door.press(escape).text().contains(question)
}

test "what was typed is still there after the list" {
  var door = Door.with_deliveries([chips_row()])
  _ = door.press("\rbars\r2640{list}abc")
  _ = door.press(escape)
  expect verdict_on(door.press("g1\r")) == "APPROVED"
}

test "those in the warning come first, and each group has the latest recorded first" {
  past = "Levy bar mitzvah lunch,2027-01-03"
  var door = Door.with_deliveries([
    chips_row("L6287-N2"),
    chips_row("L6301-Z9"),
    chips_row("L6301-N2"),
    chips_row("L6288-N2"),
    chips_row("L6302-Z9"),
    chips_row("L6289-N2", past),
    chips_row("L6302-N2"),
  ])
  expect listed_on(door.press(list)) == [
    "PULL L6288-N2",
    "PULL L6287-N2",
    "LOOK AGAIN L6302-Z9",
    "LOOK AGAIN L6301-Z9",
    "APPROVED L6302-N2",
    "PULL L6289-N2",
    "APPROVED L6301-N2",
  ]
}

test "the highlighted delivery is shown whole, with why it's PULL" {
  var door = Door.with_deliveries([chips_row()])
  door.add_row("withdrawals.csv", alert_42)
  frame = door.press(list)
  expect lines_of(frame.text())[14..23] == [
    "Status PULL, since the files would now refuse it",
    "Event Adler wedding, on 2027-01-10",
    "Product Dark chocolate chips, 10 kg, by Alder Cocoa (CHIP-10)",
    "Code L6307-N2",
    "Came in 2027-01-10, 12 cartons, approved by HV-2611",
    "Mark [yes] Harbor Vaad symbol",
    "Mark [yes] The word PAREVE beside the symbol",
    "Newark, made 2026-11-03",
    "Withdrawn by HV alert 42. Shared a line with milk chocolate",
  ]
  expect not frame.text().contains("APPROVED")
}

test "each change to the files shows at Ctrl-L, until it's undone" {
  (name, before, after, status, why) = each(
    ("certificates.csv", "02-28,pareve", "02-28,dairy", "PULL", "HV-2611 says it's dairy"),
    ("events.csv", "10,Meat", "10,Passover", "PULL", "doesn't certify it as Passover"),
    ("certificates.csv", "02-28,pareve", "02-28,", "LOOK AGAIN", "HV-2611 doesn't say whether"),
    ("certificates.csv", "the symbol", "the symbol; Hologram", "LOOK AGAIN", "[ ] Hologram"),
    ("events.csv", "Adler", "Baum", "LOOK AGAIN", "its event has been renamed"),
    ("products.csv", "chips", "drops", "LOOK AGAIN", "its product has been renamed"),
    ("lot_codes.csv", "L[Y]", "M[Y]", "LOOK AGAIN", "None of the maker's patterns reads"),
  )
  var door = Door.with_deliveries([chips_row()])
  _ = door.press("\rchips\r")
  unchanged = copy door.files
  door.edit_file(name, before, after)
  frame = door.press(list)
  expect listed_on(frame) == ["{status} L6307-N2"] and warning_on(frame) == "1 delivery is {status}"
  expect_shown(frame, [why])

  door.files = unchanged
  expect listed_on(door.press(list)) == ["APPROVED L6307-N2"]
}

test "a notice is given even if the delivery's event or product has been renamed" {
  var door = Door.with_deliveries([chips_row()])
  (name, before) = each(("events.csv", "Adler"), ("products.csv", "chips"))
  door.edit_file(name, before, "Other")
  door.add_row("withdrawals.csv", each(alert_42, "HV alert 42,CHIP-10,,,,L6307N2,Shared a line"))
  expect_shown(door.press(list), ["LOOK AGAIN", "HV alert 42", "Shared a line"])
}

test "the list shows the dairy certificate for an approved delivery that a blank now refers" {
  var door = Door.with_deliveries([chips_row()])
  door.edit_file("certificates.csv", "02-28,pareve", "02-28,")
  door.edit_file("certificates.csv", "CHIP-10,Lille", "CHIP-10,Newark")
  expect_shown(door.press(list), ["LOOK AGAIN", "CB-0877 says it's dairy"])
}

test "a delivery in doubt shows its conflicts, notices and readings, and opens just the conflicts" {
  var door = Door.new()
  _ = door.press("\rchips\rL6307-N2\ryy+3\r")
  door.edit_file("plants.csv", "Newark,N2", "Newark,N3")
  door.add_row("withdrawals.csv", "CB alert 5,CHIP-10,Lille,2026-11-03,2026-11-03,,Shared boiler")
  frame = door.press(list)
  expect_shown(frame, ["LOOK AGAIN, since it would now be referred"])
  lines = lines_of(frame.text())
  last_mark = lines.find_last_where(line => line.starts_with("Mark [")) else panic("it has two")
  expect lines[last_mark + 1..23] == [
    "Meat or dairy certificates that could cover it",
    "CB-0877 says it's dairy, which this event doesn't take.",
    "Notices that could cover it",
    "CB alert 5: Lille, made 2026-11-03. Shared boiler",
    "Plant N2, made 2026-11-03",
    "That plant code isn't on file.",
    "Certificate CB-0877, Continental Beth Din",
    "Lille, made 2026-01-01 to 2026-12-31: dairy",
    "Marks: Continental Beth Din symbol",
  ]
}

test "there's no list while a file has a mistake" {
  var door = Door.with_deliveries([chips_row()])
  _ = door.press(each("", list))
  door.add_row("withdrawals.csv", alert_42.replace("Newark", "Nwark"))
  screen = door.press(each(list, reload)).text()
  expect screen.contains("withdrawals.csv, row 4") and not screen.contains("APPROVED")
}

test "the highlight stays on its delivery when the list is reordered or the sheet is sorted" {
  rows = ["L6307-N2", "L6310-N2", "L6311-N2"].map(code => chips_row(code))
  var door = Door.with_deliveries(rows)
  expect_shown(door.press(list + down), ["Code L6310-N2"])
  door.add_row("withdrawals.csv", alert_42)
  expect_shown(door.press(list), ["Code L6310-N2"])
  door.files["deliveries.csv"] = fixtures.older_heading + rows[1] + rows[2] + rows[0]
  expect_shown(door.press(reload), ["Code L6310-N2"])
}

test "the highlight stays on its twin when the rows have shifted by the next reload" {
  var door = Door.with_twins()
  _ = door.press("xy{down}")
  door.keep_lines([0, 2, 3])
  expect_shown(door.press(list), ["Status APPROVED"])
}

test "Right reads on through a delivery that doesn't fit" {
  reason = "{"word ".repeat(400)}the end"
  var door = Door.new()
  door.files["deliveries.csv"] = delivery_sheet.with_delivery(delivery_sheet.empty(), Delivery {
    ..fixtures.chips_delivery(),
    basis: fixtures.accepted(reason),
  })

  frame = door.press(list)
  expect listed_on(frame) == ["ACCEPTED L6307-N2"] and not frame.text().contains("the end")
  expect_shown(door.press("\x1b[C".repeat(30)), ["the end", "The word PAREVE"])
  expect_shown(door.press("\x1b[D".repeat(30)), ["ACCEPTED by the supervisor"])
}

test "the list and the questions can be drawn at any size" (columns: u8, rows: u8) {
  var door = Door.with_deliveries([chips_row("L6287-N2")])
  door.session.resize((Int(columns), Int(rows)))
  for keys in ["\rbars\r26\r+", "1\r", "why\r", list, "m", "\r", "x", "y"] { _ = door.press(keys) }
}
