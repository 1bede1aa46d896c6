// What counts against a carton is put to her at a referral, and an acceptance goes no further.
import csv
import extra/tui
import ./door {
  Door, down, escape, expect_shown, lines_of, list, listed_on, verdict_on, warning_on,
}
import ./fixtures { chips_row }

const reno_dairy =
  "LK-4420,Lakeside Kashrus,CHUNK-5,Reno,2026-06-01,2027-05-31,dairy,none,Lakeside Kashrus symbol"

const reno_chunks = "\rchunks\rR121226\r"

test "a referral shows the mark that she found missing" {
  var door = Door.new()
  door.edit_file(
    "certificates.csv",
    "11-30,pareve,none,Lakeside Kashrus symbol",
    "11-30,pareve,none,Blue seal",
  )
  frame = door.press("\rchunks\rA121226\rn")
  expect verdict_on(frame) == "REFERRED TO THE SUPERVISOR"
  expect_shown(frame, ["[no] Lakeside Kashrus symbol"])
}

test "a referral for one certificate's blank also opens the one that says dairy" {
  (row, keys, blank, dairy) = each(
    (reno_dairy, reno_chunks, "LK-4415", "LK-4420"),
    (
      "HV-2700,Harbor Vaad,CHIP-10,Lille,2026-01-01,2026-12-31,,none,Harbor Vaad symbol",
      "\rchips\rL6307-F1\r",
      "HV-2700",
      "CB-0877",
    ),
  )
  var door = Door.new()
  door.add_row("certificates.csv", row)
  frame = door.press(keys)
  expect verdict_on(frame) == "REFERRED TO THE SUPERVISOR"
  expect_shown(frame, ["Certificate {blank}", "Certificate {dairy}", "{dairy} says it's dairy"])
}

test "a referral says why a dairy certificate won't do, even at an event that takes dairy" {
  (keys, reason) = each(
    ("chips\rL63", "CB-0877 says it's dairy. Continental Beth Din isn't accepted for dairy"),
    ("heavy\r36-26", "LK-4302 says it's dairy. LK-4302 doesn't certify it as chalav Yisrael"),
  )
  var door = Door.new()
  expect_shown(door.press("{down}\r{keys}\r"), [reason])
}

test "an acceptance from before policies were recorded is LOOK AGAIN, and its sheet still works" {
  old_rows = [
    chips_row(),
    chips_row("L6307-Z9").replace("APPROVED,HV-2611,", "ACCEPTED,,A new plant"),
  ].map(row => "{row.trim()},Meat")
  var door = Door.new()
  door.files["deliveries.csv"] =
    "\u{feff}{fixtures.older_heading.trim()},Policy\r\n{old_rows.join("\r\n")}\r\n"
  before = csv.rows(door.files["deliveries.csv"], ',')
  door.restart()
  frame = door.press(list)
  expect listed_on(frame) == ["LOOK AGAIN L6307-Z9", "APPROVED L6307-N2"]
  expect_shown(frame, ["the policy that it was accepted under wasn't recorded"])

  _ = door.press(escape)
  expect_shown(door.press("\rchunks\rA031126\r+4\rBy phone\r"), ["Recorded: 4 cartons, ACCEPTED."])
  door.restart()
  expect listed_on(door.press(list))
    == ["LOOK AGAIN L6307-Z9", "ACCEPTED A031126", "APPROVED L6307-N2"]
  after = csv.rows(door.files["deliveries.csv"], ',')
  for at, row in before { expect after[at][..row.size] == row }
}

test "nothing is accepted if the event gets another policy while she gives her reason" {
  var door = Door.new()
  _ = door.press("{down}\rwhipping\r03DEC26 10:1\r+1\rTorn")
  door.edit_file("events.csv", "01-12,Dairy", "01-12,Meat")
  expect_shown(door.press("\r"), ["NOT RECORDED", "Meat policy", "HV-2640 says it's dairy"])
  expect not door.files.has("deliveries.csv")
}

test "an acceptance stands against a dairy certificate only if the referral showed it" {
  was_shown = each(true, false)
  var door = Door.new()
  if was_shown { door.add_row("certificates.csv", reno_dairy) }
  expect_shown(door.press("{reno_chunks}+1\rBy phone\r"), ["Recorded: 1 carton, ACCEPTED."])
  if not was_shown { door.add_row("certificates.csv", reno_dairy) }
  door.restart()
  frame = door.press(list)
  if was_shown {
    expect listed_on(frame) == ["ACCEPTED R121226"] and warning_on(frame) == ""
  } else {
    expect listed_on(frame) == ["LOOK AGAIN R121226"]
    expect warning_on(frame) == "1 delivery is LOOK AGAIN"
    expect_shown(frame, ["LK-4420 says it's dairy", "Certificate LK-4420"])
  }
}

test "a dairy certificate that's added while she gives her reason is shown, and nothing is recorded" {
  var door = Door.new()
  _ = door.press("{reno_chunks}{down.repeat(each(0, 9))}+1\rBy phone")
  door.add_row("certificates.csv", reno_dairy)
  expect_shown(door.press("\r"), ["NOT RECORDED", "LK-4420 says it's dairy", "Certificate LK-4420"])
  expect not door.files.has("deliveries.csv")
  expect_shown(door.press("+1\rStill fine\r"), ["Recorded: 1 carton, ACCEPTED."])
}

test "what she was shown of a certificate holds until it says something else, or isn't the same one" {
  (before, after, status) = each(
    ("LK-4420", "lk-4420", "ACCEPTED"),
    ("2026-06-01", "2026-07-01", "ACCEPTED"),
    ("dairy", "meat", "LOOK AGAIN"),
    ("LK-4420", "LK-4421", "LOOK AGAIN"),
    ("Lakeside Kashrus,", "Far Kosher,", "LOOK AGAIN"),
  )
  var door = Door.new()
  door.add_row("certificates.csv", reno_dairy)
  expect_shown(door.press("{reno_chunks}+1\rBy phone\r{list}"), ["Shown LK-4420"])
  door.edit_file("certificates.csv", reno_dairy, reno_dairy.replace(before, after))
  expect listed_on(door.press(list)) == ["{status} R121226"]
}

test "the list shows the dairy certificate for an approved delivery that a blank now refers" {
  var door = Door.with_deliveries([chips_row()])
  door.edit_file("certificates.csv", "02-28,pareve", "02-28,")
  door.edit_file("certificates.csv", "CHIP-10,Lille", "CHIP-10,Newark")
  expect_shown(door.press(list), ["LOOK AGAIN", "CB-0877 says it's dairy"])
}

test "she can't begin to accept what may be dairy without being told, even with no room for reasons" {
  var door = Door.new()
  door.add_row("certificates.csv", reno_dairy)
  door.session.resize((80, 7))
  expect not door.press(reno_chunks).text().contains("dairy")
  expect_shown(door.press("+12"), ["It may be dairy. How many cartons, from 1 to 999? 12"])
}

test "a certificate that the referral opened but didn't warn of doesn't count as shown" {
  var door = Door.new()
  referral = door.press("{down}\rwhipping\r03DEC26 10:1\r")
  expect verdict_on(referral) == "REFERRED TO THE SUPERVISOR"
  expect_shown(referral, ["Certificate HV-2640"])
  expect not referral.text().contains("says it's")
  expect_shown(door.press("+1\rTorn\r"), ["Recorded: 1 carton, ACCEPTED."])

  door.edit_file("policy.csv", "Dairy,dairy,Harbor Vaad; ", "Dairy,dairy,")
  expect_shown(door.press(list), [
    "LOOK AGAIN, since a meat or dairy certificate that you weren't shown could cover it",
    "HV-2640 says it's dairy. Harbor Vaad isn't accepted for dairy at this event.",
  ])
  door.edit_file("policy.csv", "Dairy,dairy,", "Dairy,dairy,Harbor Vaad; ")
  frame = door.press(list)
  expect_shown(frame, ["Status ACCEPTED"])
  expect warning_on(frame) == ""
}

// The number of each certificate that's opened.
fn opened_on(frame: tui.Frame) -> List<Text> {
  lines_of(frame.text())
    .filter_map(line => Text((try line.strip_prefix("Certificate ")).cut(',').0))
}

test "a plant code that isn't on file is warned of by the certificates for its day, at any plant" {
  var door = Door.new()
  frame = door.press("\rchips\rL7005-Z9\r")
  expect verdict_on(frame) == "REFERRED TO THE SUPERVISOR" and opened_on(frame) == ["HV-2611"]
  expect lines_of(door.press("+").text())[5] == "How many cartons, from 1 to 999?"
  _ = door.press(escape)
  expect opened_on(door.press("\rL6307-Z9\r")) == ["HV-2611", "CB-0877"]
  expect lines_of(door.press("+").text())[5].starts_with("It may be dairy.")
  _ = door.press(escape)

  door.add_row(
    "certificates.csv",
    "X-1,Far Kosher,CHIP-10,Tema,2026-11-01,2026-11-30,meat,none,none",
  )
  expect_shown(door.press("\rL6307-Z9\r"), [
    "X-1 says it's meat. Far Kosher isn't accepted for meat at this event.",
  ])
  expect lines_of(door.press("+").text())[5].starts_with("It may be meat or dairy.")
  _ = door.press(escape)
  approved = door.press("\rL6307-N2\ryy")
  expect verdict_on(approved) == "APPROVED" and opened_on(approved) == ["HV-2611"]
}
