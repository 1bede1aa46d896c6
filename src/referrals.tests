// What counts against a carton is put to her at a referral.
import extra/tui
import ./door {
  Door, down, escape, expect_shown, lines_of, reno_chunks, reno_dairy, sentence_on, up, verdict_on,
}

test "a referral shows the mark that she found missing" {
  var door = Door.new()
  door.edit_file(
    "certificates.csv",
    "11-30,pareve,none,Lakeside Kashrus symbol",
    "11-30,pareve,none,Blue seal",
  )
  frame = door.press("\rchunks\rA121226\rn")
  expect verdict_on(frame) == "REFERRED TO THE SUPERVISOR"
  expect_shown(frame, ["[no] Lakeside Kashrus symbol"])
}

test "a referral for one certificate's blank also opens the one that says dairy" {
  (row, keys, blank, dairy) = each(
    (reno_dairy, reno_chunks, "LK-4415", "LK-4420"),
    (
      "HV-2700,Harbor Vaad,CHIP-10,Lille,2026-01-01,2026-12-31,,none,Harbor Vaad symbol",
      "\rchips\rL6307-F1\r",
      "HV-2700",
      "CB-0877",
    ),
  )
  var door = Door.new()
  door.add_row("certificates.csv", row)
  frame = door.press(keys)
  expect verdict_on(frame) == "REFERRED TO THE SUPERVISOR"
  expect_shown(frame, ["Certificate {blank}", "Certificate {dairy}", "{dairy} says it's dairy"])
}

test "a referral says why a dairy certificate won't do, even at an event that takes dairy" {
  (keys, reason) = each(
    ("chips\rL63", "CB-0877 says it's dairy. Continental Beth Din isn't accepted for dairy"),
    ("heavy\r36-26", "LK-4302 says it's dairy. LK-4302 doesn't certify it as chalav Yisrael"),
  )
  var door = Door.new()
  expect_shown(door.press("{down}\r{keys}\r"), [reason])
}

test "she can't begin to accept what may be dairy without being told, even with no room for reasons" {
  var door = Door.new()
  door.add_row("certificates.csv", reno_dairy)
  door.session.resize((80, 7))
  expect not door.press(reno_chunks).text().contains("dairy")
  expect_shown(door.press("+12"), ["It may be dairy. How many cartons, from 1 to 999? 12"])
}

// The number of each certificate that's opened.
fn opened_on(frame: tui.Frame) -> List<Text> {
  lines_of(frame.text())
    .filter_map(line => Text((try line.strip_prefix("Certificate ")).cut(',').0))
}

test "a plant code that isn't on file is warned of by the certificates for its day, at any plant" {
  var door = Door.new()
  frame = door.press("\rchips\rL7005-Z9\r")
  expect verdict_on(frame) == "REFERRED TO THE SUPERVISOR" and opened_on(frame) == ["HV-2611"]
  expect sentence_on(door.press("+")) == "How many cartons, from 1 to 999?"
  _ = door.press(escape)
  expect opened_on(door.press("\rL6307-Z9\r")) == ["HV-2611", "CB-0877"]
  expect sentence_on(door.press("+")).starts_with("It may be dairy.")
  _ = door.press(escape)

  door.add_row(
    "certificates.csv",
    "X-1,Far Kosher,CHIP-10,Tema,2026-11-01,2026-11-30,meat,none,none",
  )
  expect_shown(door.press("\rL6307-Z9\r"), [
    "X-1 says it's meat. Far Kosher isn't accepted for meat at this event.",
  ])
  expect sentence_on(door.press("+")).starts_with("It may be meat or dairy.")
  _ = door.press(escape)
  approved = door.press("\rL6307-N2\ryy")
  expect verdict_on(approved) == "APPROVED" and opened_on(approved) == ["HV-2611"]
}

test "the reasons go back to the top for a new warning, and otherwise stay where she left them" {
  var door = Door.new()
  door.session.resize((80, 12))
  barred = door.press("\rchips\rL6287-Z9\r{down.repeat(9)}+")
  expect lines_of(barred.text())[7].starts_with("Notices that could cover it")

  scrolled = lines_of(door.press("pchunks\rR121226\r{down.repeat(4)}").text())
  expect scrolled[7] != lines_of(door.press(up).text())[7]
  expect lines_of(door.press("{down}+1\rBy phone").text())[7] == scrolled[7]
  door.add_row("certificates.csv", reno_dairy)
  expect lines_of(door.press("\r").text())[7].starts_with("Meat or dairy certificates")
}
