// The warning and the list, for deliveries that are already in the sheet.
import ./door { Door, alert_42, color_of, reload, warning_on }
import ./fixtures { chips_row }

test "every screen warns of a delivery once a notice for it has been read" {
  var door = Door.with_deliveries([chips_row(), chips_row("L6310-N2")])
  expect warning_on(door.press("\rbars\r")) == ""
  door.add_row("withdrawals.csv", alert_42)
  for keys in ["2640g1\r", "\r", "\x1b", "\x1b"] {
    frame = door.press(keys)
    expect warning_on(frame) == "1 delivery is PULL" and color_of(frame, "PULL") == :red
  }

  door.edit_file("withdrawals.csv", "2026-11-02,2026-11-04", "2026-10-02,2026-10-04")
  expect warning_on(door.press(reload)) == ""
}

test "the warning counts both kinds, until each one's event has passed" {
  breakfast = "Day school breakfast,2027-01-12"
  var door = Door.with_deliveries([
    chips_row("L6287-N2"),
    chips_row("L6307-Z9", breakfast),
    chips_row("L6308-Z9", breakfast),
    chips_row("L6287-N2", "Levy bar mitzvah lunch,2027-01-03"),
  ])
  expect warning_on(door.press("")) == "3 deliveries: 1 PULL, 2 LOOK AGAIN"
  door.today += 2
  expect warning_on(door.press("")) == "2 deliveries are LOOK AGAIN"
  door.today += 1
  expect warning_on(door.press("")) == ""
}

test "the title gives way to a long warning, and the date doesn't" {
  var door = Door.with_deliveries(List.filled(100, chips_row("L6287-N2") + chips_row("L6307-Z9")))
  expect door.press("")
    .text()
    .lines()[0]
    .trim()
    .ends_with("200 deliveries: 100 PULL, 100 LOOK AGAIN  Today is 2027-01-10")
}
