// Moving a delivery, from the keys to the sheet and the list.
import extra/tui
import ./door {
  Door, alert_42, down, escape, expect_shown, lines_of, list, listed_on, reload, up, warning_on,
}
import ./fixtures { chips_row, day, sheet_with_shelves }
import ./store

// A door at which twelve cartons of chips have just been let in for the wedding.
fn door_with_chips() -> Door {
  var door = Door.new()
  expect_shown(door.press("\rchips\rL6307-N2\ryy+12\r"), ["Recorded"])
  door
}

// The name in each row of the list of events.
fn offered_on(frame: tui.Frame) -> List<Text> {
  frame.text()
    .lines()
    .filter(line => line.starts_with(" │ ") and line.contains(" 2027-"))
    .map(line => Text(line.trim_prefix(" │ ").cut_text("  ").0))
}

test "m offers the other events to come, and Enter moves the delivery with all that it had" {
  var door = door_with_chips()
  (before, files) = (door.press(list), copy door.files)
  expect offered_on(door.press("m")) == ["Day school breakfast", "Community seder"]
  expect door.press(escape).text() == before.text() and door.files == files
  expect_shown(door.press("M\r"), ["Moved to Day school breakfast, on 2027-01-12."])

  door.restart()
  frame = door.press(list)
  expect listed_on(frame) == ["APPROVED L6307-N2"]
  expect_shown(frame, [
    "Status APPROVED by HV-2611",
    "Event Day school breakfast, on 2027-01-12",
    "Came in 2027-01-10, 12 cartons",
    "[yes] Harbor Vaad symbol",
    "[yes] The word PAREVE beside the symbol",
  ])
}

test "a delivery that's been moved is warned of until its new event has passed" {
  var door = door_with_chips()
  _ = door.press("{list}m\r")
  door.add_row("withdrawals.csv", alert_42)
  (today, warning) = each(("2027-01-11", "1 delivery is PULL"), ("2027-01-13", ""))
  door.today = day(today)
  door.restart()
  expect warning_on(door.press("")) == warning
  expect listed_on(door.press(list)) == ["PULL L6307-N2"]
}

test "a move ends a LOOK AGAIN for an event that was postponed" {
  var door = door_with_chips()
  door.edit_file("events.csv", "2027-01-10", "2027-01-17")
  expect listed_on(door.press(list)) == ["LOOK AGAIN L6307-N2"]
  expect offered_on(door.press("m")) == ["Day school breakfast", "Adler wedding", "Community seder"]
  frame = door.press("{down}\r")
  expect listed_on(frame) == ["APPROVED L6307-N2"] and warning_on(frame) == ""
  expect_shown(frame, ["Event Adler wedding, on 2027-01-17"])
  expect not frame.text().contains("changed or removed")
}

test "a moved delivery is still judged as on the day that it came in" {
  var door = Door.new()
  door.add_row("events.csv", "Purim feast,2027-03-23,Meat")
  _ = door.press("\rchunks\rA020127\ry+1\r")
  door.add_row("withdrawals.csv", "LK alert 8,CHUNK-5,Albany,2027-02-01,2027-02-01,,Shared boiler")
  door.today = day("2027-02-05")
  door.restart()
  frame = door.press("{list}m\r")
  expect listed_on(frame) == ["APPROVED A020127"] and warning_on(frame) == ""
  expect_shown(frame, ["Event Purim feast", "Came in 2027-01-10"])

  door.today = day("2027-04-22")
  door.restart()
  expect_shown(door.press("{list}m"), ["There's no event to move it to", "Code A020127"])
}

test "of two deliveries that are alike, only the highlighted one moves, and not once it's removed" {
  var door = Door.new()
  _ = door.press("\rchips\rL6307-N2\ryy+3\r\rL6307-N2\ryy+3\r")
  before = door.files["deliveries.csv"].lines().map(line => Text(line))
  frame = door.press("{list}{down}m\r")
  expect lines_of(frame.text())[3].contains("Adler") and lines_of(frame.text())[4].contains("Day")
  expect_shown(frame, ["Event Day school breakfast"])
  after = door.files["deliveries.csv"].lines().map(line => Text(line))
  expect after.size == 3 and after[2] == before[2]

  removed = door.press("xy")
  expect listed_on(removed) == ["APPROVED L6307-N2", "REMOVED L6307-N2"]
  expect door.press("m").text() == removed.text()
}

test "she's told why a delivery wasn't moved, and it's still for the wedding" {
  var door = door_with_chips()
  _ = door.press("{list}m")
  why: Str = match each(0..5) {
    0 => {
      var second = Door { ..Door.new(), files: door.files }
      _ = second.press("{list}xy")
      door.files = second.files
      "it has been changed or removed in deliveries.csv"
    }
    1 => {
      door.edit_file("events.csv", "Day school breakfast,2027-01-12,Dairy\n", "")
      "that event has been changed or removed in events.csv"
    }
    2 => {
      door.forced_outcome = :failed("no room")
      "that couldn't be saved: no room"
    }
    3 => {
      door.edit_file("withdrawals.csv", "Newark", "Nwark")
      "that couldn't be saved: withdrawals.csv, row 2"
    }
    else => {
      door.today += 3
      "that event has passed"
    }
  }

  files = copy door.files
  frame = door.press("\r")
  expect_shown(frame, ["It wasn't moved, since {why}"])
  expect door.files == files and not frame.text().contains("Moved")
}

test "a delivery that has changed since the list was read isn't offered a move" {
  var door = Door.with_deliveries([chips_row(), chips_row()])
  _ = door.press(list)
  door.files["deliveries.csv"] = fixtures.older_heading + chips_row() + chips_row("L6310-N2")
  files = copy door.files
  expect_shown(door.press("m\r"), ["It can't be moved, since it has been changed or removed"])
  expect door.files == files
}

test "a note that's added to a delivery with no twin doesn't stop its move" {
  var door = Door.new()
  door.files["deliveries.csv"] = sheet_with_shelves([(chips_row(), "")])
  _ = door.press("{list}m")
  door.files["deliveries.csv"] = sheet_with_shelves([(chips_row(), "cellar")])
  expect_shown(door.press("\r"), ["Moved to Day school breakfast"])
}

test "a move never makes a delivery stand for an event that wouldn't take it" {
  (keys, status, why) = each(
    ("\rchips\rL6307-N2\ryy+1\r{list}m{down}", "PULL", "doesn't certify it as Passover"),
    ("\rchunks\rA031126\r+1\rBy phone\r{list}m{down}", "PULL", "isn't accepted for pareve"),
    ("{down}\rCREAM-4\r03NOV26 1030\ryy+1\r{list}m", "PULL", "HV-2640 says it's dairy"),
    ("\rbars\r2646G1\r+1\r{list}m{down}", "LOOK AGAIN", "[ ] Passover hologram"),
  )
  var door = Door.new()
  frame = door.press("{keys}\r")
  expect_shown(frame, ["Moved to", "but there it's {status}.", "Status {status}", why])
  expect warning_on(frame) == "1 delivery is {status}"
  expect not frame.text().contains("APPROVED") and not frame.text().contains("ACCEPTED")
  expect warning_on(door.press("m\r")) == ""
}

test "the status names the certificate that approves it now, and the record the one it came in by" {
  var door = door_with_chips()
  door.add_row(
    "certificates.csv",
    "HV-9,Harbor Vaad,CHIP-10,Newark,2026-11-01,2026-11-30,pareve,Passover,Harbor Vaad symbol",
  )
  expect_shown(door.press("{list}m{down}\r"), [
    "Status APPROVED by HV-9 Event Community seder",
    "12 cartons, approved by HV-2611",
  ])
  expect door.files["deliveries.csv"].contains("HV-2611")
    and not door.files["deliveries.csv"].contains("HV-9")
}

test "a move doesn't clear a notice, even one that's saved while she chooses" {
  var door = door_with_chips()
  _ = door.press("{list}m")
  door.add_row("withdrawals.csv", alert_42)
  expect_shown(door.press("\r"), ["but there it's PULL.", "HV alert 42", "1 delivery is PULL"])
}

test "the highlight follows a move up or down the list, and the receipt stays only with it" {
  var door = Door.with_deliveries([chips_row(event: "Gone,2027-01-11"), chips_row("L6310-N2")])
  frame = door.press("{list}m\r")
  expect listed_on(frame) == ["APPROVED L6310-N2", "APPROVED L6307-N2"]
  expect_shown(frame, ["Code L6307-N2", "Moved to Adler wedding"])
  expect not door.press(up).text().contains("Moved")
}

test "a reload or the list takes the question away" {
  var door = Door.with_deliveries([chips_row()])
  before = door.press(list)
  expect door.press("m{each(reload, list)}\r").text() == before.text()
}

test "she's told what became of a move, even if the files then say otherwise" {
  (outcome, plant, words) = each(
    (store.Outcome.saved, "Nwark", "on 2027-01-12. No case can be looked up"),
    (store.Outcome.saved, "Newark", "on 2027-01-12, but it has been changed since."),
    (store.Outcome.unconfirmed("no room"), "Newark", "Its move may not have been saved: no room."),
  )
  var door = door_with_chips()
  _ = door.press("{list}m")
  door.forced_outcome = outcome
  door.edit_file("withdrawals.csv", "Newark", plant)
  expect_shown(door.press("\r"), [words])
}
