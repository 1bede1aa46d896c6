// Letting in a referred carton on her own word, and how long that word holds.
import csv
import ./door {
  Door, alert_42, down, escape, expect_shown, list, listed_on, reno_chunks, reno_dairy, sentence_on,
  verdict_on, warning_on,
}
import ./fixtures { chips_row }

test "a referred carton is accepted with a reason, which changes no later look-up" {
  reason = `Agency says "3 November", by phone`
  var door = Door.new()
  expect sentence_on(door.press("\rchunks\rA031126\r+4\r")) == "Your reason for accepting it?"
  expect sentence_on(door.press("{each("", "  ", "\u{a0}")}\r")).starts_with("It can't be blank.")
  frame = door.press("{reason}\r")
  expect sentence_on(frame) == "Recorded: 4 cartons, ACCEPTED."
  expect not frame.text().contains("APPROVED")

  door.restart()
  expect_shown(door.press(list), ["ACCEPTED by the supervisor", "4 cartons", reason])
  _ = door.press(escape)
  expect verdict_on(door.press("\rchunks\rA031126\r")) == "REFERRED TO THE SUPERVISOR"

  door.add_row("withdrawals.csv", "LK alert 7,CHUNK-5,Albany,2026-03-11,2026-03-11,,Mislabeled")
  expect_shown(door.press("\rA031126\r+"), ["It can't be accepted", "LK alert 7", "Mislabeled"])
  _ = door.press("4\r")
  listed = door.press(list)
  expect listed_on(listed) == ["LOOK AGAIN A031126"]
  expect_shown(listed, ["Withdrawn by LK alert 7. Mislabeled"])
  door.edit_file("withdrawals.csv", "2026-03-11", "2026-11-03")
  expect listed_on(door.press(list)) == ["PULL A031126"]
}

test "a notice that's added while she gives her reason keeps her from accepting" {
  var door = Door.new()
  _ = door.press("\rchunks\rA031126\r+4\rby phone")
  door.add_row("withdrawals.csv", "LK alert 7,CHUNK-5,Albany,2026-03-11,2026-03-11,,Mislabeled")
  expect_shown(door.press("\r"), ["It can't be accepted", "LK alert 7", "NOT RECORDED"])
  expect not door.files.has("deliveries.csv")
}

test "a code that can't be read is accepted only while no notice names its product" {
  var door = Door.new()
  expect_shown(door.press("\rchips\rL63\r+"), ["It can't be accepted", "HV alert 31"])
  expect_shown(door.press("pbars\r26\r+2\rSmudged\r"), ["Recorded: 2 cartons, ACCEPTED."])

  door.add_row("withdrawals.csv", "CB alert 2,BAR-2,Parma,2026-05-04,2026-05-08,,Shared boiler")
  frame = door.press(list)
  expect listed_on(frame) == ["LOOK AGAIN 26"]
  expect_shown(frame, ["CB alert 2", "Shared boiler"])
  door.edit_file(
    "withdrawals.csv",
    "Parma,2026-05-04,2026-05-08,,Shared boiler",
    ",,,,Certification ended",
  )
  expect listed_on(door.press(list)) == ["PULL 26"]
  expect_shown(door.press(""), ["Withdrawn by CB alert 2. Certification ended"])
}

test "a plant code that isn't on file is accepted only while its day isn't withdrawn anywhere" {
  var door = Door.new()
  expect verdict_on(door.press("\rchips\rL6287-Z9\r")) == "REFERRED TO THE SUPERVISOR"
  expect sentence_on(door.press("+")) == "It can't be accepted, because of HV alert 31."
  expect verdict_on(door.press("\rL6307-Z9\r")) == "REFERRED TO THE SUPERVISOR"
  expect sentence_on(door.press("+2\rA new plant\r")) == "Recorded: 2 cartons, ACCEPTED."

  door.add_row("withdrawals.csv", alert_42)
  expect verdict_on(door.press("\rL6307-Z9\r")) == "REFERRED TO THE SUPERVISOR"
  frame = door.press(list)
  expect listed_on(frame) == ["LOOK AGAIN L6307-Z9"]
  expect warning_on(frame) == "1 delivery is LOOK AGAIN"
  expect_shown(frame, ["HV alert 42", "Shared a line", "That plant code isn't on file."])
}

test "a mark that she found absent is recorded, and still counts" {
  var door = Door.new()
  door.add_row("certificates.csv", "HV-9,Harbor Vaad,CHIP-10,Newark,,,pareve,none,none")
  _ = door.press("\rchips\rL6307-N2\ryn+1\rThe agency vouches for it\r")
  expect_shown(door.press(list), ["ACCEPTED", "[yes] Harbor Vaad symbol", "[no] The word PAREVE"])
  door.edit_file("certificates.csv", "Newark,,,pareve", "Lille,,,dairy")
  expect listed_on(door.press(list)) == ["PULL L6307-N2"]
}

test "nothing is accepted if the event gets another policy while she gives her reason" {
  var door = Door.new()
  _ = door.press("{down}\rwhipping\r03DEC26 10:1\r+1\rTorn")
  door.edit_file("events.csv", "01-12,Dairy", "01-12,Meat")
  expect_shown(door.press("\r"), ["NOT RECORDED", "Meat policy", "HV-2640 says it's dairy"])
  expect not door.files.has("deliveries.csv")
}

test "an accepted delivery keeps its reason, and is as it was once it's moved back" {
  reason = `Agency says "3 November", by phone`
  var door = Door.new()
  before = door.press("\rchunks\rA031126\r+4\r{reason}\r{list}")
  sheet_text = copy door.files["deliveries.csv"]
  door.add_row("events.csv", "Purim feast,2027-03-23,Meat")
  expect_shown(door.press("m{down}\r"), ["Moved to Purim feast", "Status ACCEPTED", reason])
  expect_shown(door.press("m\r"), ["Moved to Adler wedding"])
  expect door.press(list).text() == before.text() and door.files["deliveries.csv"] == sheet_text
}

test "an acceptance holds only at events that have the policy that it was given under" {
  var door = Door.new()
  expect_shown(door.press("{down}\rwhipping\r03DEC26 10:1\r+1\rTorn\r"), ["Recorded"])
  moved = door.press("{list}m\r")
  expect_shown(moved, ["Moved to Adler wedding, on 2027-01-10, but there it's LOOK AGAIN."])
  door.restart()
  for frame in [moved, door.press(list)] {
    expect_shown(frame, ["Status LOOK AGAIN, since it was accepted under the Dairy policy"])
    expect warning_on(frame) == "1 delivery is LOOK AGAIN"
  }

  door.add_row("events.csv", "Shavuot lunch,2027-06-11,Dairy")
  frame = door.press("m{down}{down}\r")
  expect_shown(frame, ["Moved to Shavuot lunch, on 2027-06-11.", "Status ACCEPTED"])
  expect warning_on(frame) == ""
  door.edit_file("events.csv", "06-11,Dairy", "06-11,Meat")
  expect_shown(door.press(list), [
    "Status LOOK AGAIN, since it was accepted under the Dairy policy",
  ])
}

test "an acceptance from before policies were recorded is LOOK AGAIN, and its sheet still works" {
  old_rows = [
    chips_row(),
    chips_row("L6307-Z9").replace("APPROVED,HV-2611,", "ACCEPTED,,A new plant"),
  ].map(row => "{row.trim()},Meat")
  var door = Door.new()
  door.files["deliveries.csv"] =
    "\u{feff}{fixtures.older_heading.trim()},Policy\r\n{old_rows.join("\r\n")}\r\n"
  before = csv.rows(door.files["deliveries.csv"], ',')
  door.restart()
  frame = door.press(list)
  expect listed_on(frame) == ["LOOK AGAIN L6307-Z9", "APPROVED L6307-N2"]
  expect_shown(frame, ["the policy that it was accepted under wasn't recorded"])

  _ = door.press(escape)
  expect_shown(door.press("\rchunks\rA031126\r+4\rBy phone\r"), ["Recorded: 4 cartons, ACCEPTED."])
  door.restart()
  expect listed_on(door.press(list))
    == ["LOOK AGAIN L6307-Z9", "ACCEPTED A031126", "APPROVED L6307-N2"]
  after = csv.rows(door.files["deliveries.csv"], ',')
  for at, row in before { expect after[at][..row.size] == row }
}

test "an acceptance stands against a dairy certificate only if the referral showed it" {
  was_shown = each(true, false)
  var door = Door.new()
  if was_shown { door.add_row("certificates.csv", reno_dairy) }
  expect_shown(door.press("{reno_chunks}+1\rBy phone\r"), ["Recorded: 1 carton, ACCEPTED."])
  if not was_shown { door.add_row("certificates.csv", reno_dairy) }
  door.restart()
  frame = door.press(list)
  if was_shown {
    expect listed_on(frame) == ["ACCEPTED R121226"] and warning_on(frame) == ""
  } else {
    expect listed_on(frame) == ["LOOK AGAIN R121226"]
    expect warning_on(frame) == "1 delivery is LOOK AGAIN"
    expect_shown(frame, ["LK-4420 says it's dairy", "Certificate LK-4420"])
  }
}

test "a dairy certificate that's added while she gives her reason is shown, and nothing is recorded" {
  var door = Door.new()
  _ = door.press("{reno_chunks}{down.repeat(each(0, 9))}+1\rBy phone")
  door.add_row("certificates.csv", reno_dairy)
  expect_shown(door.press("\r"), ["NOT RECORDED", "LK-4420 says it's dairy", "Certificate LK-4420"])
  expect not door.files.has("deliveries.csv")
  expect_shown(door.press("+1\rStill fine\r"), ["Recorded: 1 carton, ACCEPTED."])
}

test "what she was shown of a certificate holds until it says something else, or isn't the same one" {
  (before, after, status) = each(
    ("LK-4420", "lk-4420", "ACCEPTED"),
    ("2026-06-01", "2026-07-01", "ACCEPTED"),
    ("dairy", "meat", "LOOK AGAIN"),
    ("LK-4420", "LK-4421", "LOOK AGAIN"),
    ("Lakeside Kashrus,", "Far Kosher,", "LOOK AGAIN"),
  )
  var door = Door.new()
  door.add_row("certificates.csv", reno_dairy)
  expect_shown(door.press("{reno_chunks}+1\rBy phone\r{list}"), ["Shown LK-4420"])
  door.edit_file("certificates.csv", reno_dairy, reno_dairy.replace(before, after))
  expect listed_on(door.press(list)) == ["{status} R121226"]
}

test "a certificate that the referral opened but didn't warn of doesn't count as shown" {
  var door = Door.new()
  referral = door.press("{down}\rwhipping\r03DEC26 10:1\r")
  expect verdict_on(referral) == "REFERRED TO THE SUPERVISOR"
  expect_shown(referral, ["Certificate HV-2640"])
  expect not referral.text().contains("says it's")
  expect_shown(door.press("+1\rTorn\r"), ["Recorded: 1 carton, ACCEPTED."])

  door.edit_file("policy.csv", "Dairy,dairy,Harbor Vaad; ", "Dairy,dairy,")
  expect_shown(door.press(list), [
    "LOOK AGAIN, since a meat or dairy certificate that you weren't shown could cover it",
    "HV-2640 says it's dairy. Harbor Vaad isn't accepted for dairy at this event.",
  ])
  door.edit_file("policy.csv", "Dairy,dairy,", "Dairy,dairy,Harbor Vaad; ")
  frame = door.press(list)
  expect_shown(frame, ["Status ACCEPTED"])
  expect warning_on(frame) == ""
}
