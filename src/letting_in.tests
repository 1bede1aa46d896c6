// Counting cartons and recording them, from the keys to the sheet and the list.
import ./door {
  Door, alert_42, color_of, down, escape, expect_shown, lines_of, list, listed_on, reload,
  sentence_on, verdict_on, warning_on,
}
import ./fixtures { day, sample_files }
import ./load
import ./store { Outcome }

const approved_chips = "\rchips\rL6307-N2\ryy"

test "+ does nothing at a refusal, or while a mark is being asked" {
  var door = Door.new()
  before = door.press("\rchips\r{each("L6307-F1\r", "L6307-N2\r", "L6307-N2\ry", "L6307-N2\rn")}")
  expect door.press("+").text() == before.text()
  _ = door.press("12\r")
  expect door.files == sample_files()
}

test "an approved carton is let in once, with a count from 1 to 999" {
  var door = Door.new()
  expect sentence_on(door.press("{approved_chips}+")) == "How many cartons, from 1 to 999?"
  for count in ["0", "1000", "1x", ""] {
    expect sentence_on(door.press("{count}\r")).starts_with("That isn't a number from 1 to 999.")
  }

  expect door.files == sample_files()
  expect sentence_on(door.press("12\r")) == "Recorded: 12 cartons, APPROVED."
  _ = door.press("+5\r")

  door.restart()
  frame = door.press(list)
  expect listed_on(frame) == ["APPROVED L6307-N2"] and warning_on(frame) == ""
  expect_shown(frame, [
    "APPROVED by HV-2611",
    "Adler wedding",
    "CHIP-10",
    "2027-01-10, 12 cartons",
    "[yes] Harbor Vaad symbol",
    "[yes] The word PAREVE beside the symbol",
  ])
  for name, text in sample_files() { expect door.files[name] == text }
}

test "Esc cancels at either question, and leaves the answer to be let in afresh" {
  var door = Door.new()
  answer = door.press("\rchunks\rA031126\r")
  _ = door.press(each("+4", "+4\rby phone"))
  expect door.press(escape).text() == answer.text() and door.files == sample_files()
  expect sentence_on(door.press("+")) == "How many cartons, from 1 to 999?"
}

test "a reload or the list takes the question away with the answer" {
  var door = Door.new()
  _ = door.press("{approved_chips}+12")
  _ = door.press(each(reload, list + escape))
  expect verdict_on(door.press("\r")) == "CHECK THE MARKS" and door.files == sample_files()
}

test "a notice that's added while she counts keeps the cartons out" {
  var door = Door.new()
  _ = door.press("{approved_chips}+")
  door.add_row("withdrawals.csv", alert_42)
  frame = door.press("12\r")
  expect verdict_on(frame) == "NOT APPROVED" and not door.files.has("deliveries.csv")
  expect_shown(frame, ["HV alert 42", "NOT RECORDED, since the answer has changed."])
  expect color_of(frame, "NOT RECORDED") == :red
}

test "a mark that's added while she counts is the only one that's then asked for" {
  var door = Door.new()
  _ = door.press("{approved_chips}+")
  door.edit_file("certificates.csv", "beside the symbol", "beside the symbol; Hologram")
  expect_shown(door.press("12\r"), ["Is this on the carton? Hologram (y/n)", "NOT RECORDED"])
  expect not door.files.has("deliveries.csv")
  expect not door.press("y+12\r").text().contains("NOT RECORDED")
  expect_shown(door.press(list), ["APPROVED by HV-2611", "[yes] Hologram"])
}

test "nothing is let in if a file has a mistake by then, or her choices are gone" {
  (name, before, after, why) = each(
    ("withdrawals.csv", "Newark", "Nwark", "withdrawals.csv, row 2"),
    ("events.csv", "Adler", "Baum", "changed or removed in events.csv"),
    ("products.csv", "chips", "drops", "changed or removed in products.csv"),
  )
  var door = Door.new()
  _ = door.press("{approved_chips}+")
  door.edit_file(name, before, after)
  frame = door.press("12\r")
  expect_shown(frame, ["NOT RECORDED", why])
  expect not frame.text().contains("APPROVED") and not door.files.has("deliveries.csv")
}

test "a delivery isn't read as made on a day that was still to come" {
  var door = Door.new()
  door.add_row("events.csv", "Purim feast,2027-03-23,Meat")
  expect_shown(door.press("{reload}{down}{down}\rchunks\rA020127\ry+1\r"), ["Purim", "Recorded"])
  door.add_row("withdrawals.csv", "LK alert 8,CHUNK-5,Albany,2027-02-01,2027-02-01,,Shared boiler")
  door.today = day("2027-02-05")
  door.restart()
  expect verdict_on(door.press("\rchunks\rA020127\r")) == "REFERRED TO THE SUPERVISOR"
  frame = door.press(list)
  expect listed_on(frame) == ["APPROVED A020127"] and warning_on(frame) == ""
}

test "a carton that's counted after midnight is judged as of the new day" {
  var door = Door.new()
  door.add_row("withdrawals.csv", "LK alert 8,CHUNK-5,Albany,2027-02-01,2027-02-01,,Shared boiler")
  _ = door.press("\rchunks\r")
  door.today = day("2027-01-31")
  expect verdict_on(door.press("A020127\ry+")) == "APPROVED"
  door.today += 1
  expect_shown(door.press("1\r"), ["REFERRED TO THE SUPERVISOR", "NOT RECORDED", "LK alert 8"])
}

test "she can try again if a delivery couldn't be saved, but not if it may have been" {
  (fault, words, count) = each(
    (Outcome.failed("no room"), "NOT RECORDED, since it couldn't be saved: no room.", 1),
    (Outcome.unconfirmed("no room"), "This may NOT be recorded, so look for it with Ctrl-L", 0),
  )
  var door = Door.new()
  door.forced_outcome = fault
  frame = door.press("{approved_chips}+12\r")
  expect_shown(frame, [words])
  expect not frame.text().contains("Recorded")
  door.forced_outcome = none
  expect listed_on(door.press("+12\r{list}")).size == count
}

test "a mark still counts as seen if its capitals are changed while she counts" {
  var door = Door.new()
  _ = door.press("{approved_chips}+")
  door.edit_file("certificates.csv", "Harbor Vaad symbol", "HARBOR VAAD SYMBOL")
  expect_shown(door.press("12\r"), ["Recorded: 12 cartons, APPROVED."])
}

test "no keys or clicks make more deliveries than she was told of, or fewer" (choices: List<u8>) {
  var door = Door.new(), told = 0, was_told = false
  _ = door.press("{each(approved_chips, "\rchunks\rA031126\r")}+1")
  for choice in choices.first_items(30) {
    events = door.session.active_events()
    door.session.send_event(events[choice % events.size])
    is_told = door.press("").text().contains("Recorded: ")
    if is_told and not was_told { told += 1 }
    was_told = is_told
    expect load.from_files(door.files, door.today).deliveries.size == told
  }
}

test "a notice that's saved just after the delivery is, isn't shown beside a plain receipt" {
  var door = Door.new()
  _ = door.press("{approved_chips}+")
  door.forced_outcome = :saved  // This skips the check that the notice came too late for.
  door.add_row("withdrawals.csv", alert_42)
  frame = door.press("12\r")
  expect lines_of(frame.text())[4..6] == ["NOT APPROVED", "Don't use this case at this event."]
  expect_shown(frame, ["The delivery is recorded, but the answer has changed since."])
}
