// From a typed code to its verdict, and on to the next carton.
import ./door {
  Door, color_of, down, escape, expect_shown, lines_of, list, listed_on, reload, sentence_on,
  verdict_on,
}

test "the example in README.md runs as shown" {
  var door = Door.new()
  expect_shown(door.press("\rchips\rL6307-N2\r"), [
    "Adler wedding",
    "Newark, made 2026-11-03",
    "Certificate HV-2611",
    "Is this on the carton? Harbor Vaad symbol",
  ])
  expect verdict_on(door.press("yy")) == "APPROVED"
  expect sentence_on(door.press("+12\r")) == "Recorded: 12 cartons, APPROVED."
  expect listed_on(door.press(list)) == ["APPROVED L6307-N2"]
  _ = door.press(escape)
  expect verdict_on(door.press("\x15L6307-F1\r")) == "NOT APPROVED"
  expect verdict_on(door.press("\rL6287-N2\r")) == "NOT APPROVED"
  expect verdict_on(door.press("\rL6307-Z9\r")) == "REFERRED TO THE SUPERVISOR"
}

test "a typed code gets its verdict and its certificate" {
  var door = Door.new()
  expect door.press("\rbars\r").text().contains("[YY][WW][P]#")
  frame = door.press("2640g1\r")
  expect verdict_on(frame) == "APPROVED"
  expect ui.highlighted_text(frame).contains("APPROVED")
  expect frame.text().contains("Certificate CB-0912, Continental Beth Din")
  expect verdict_on(door.press("\r2640p1\r")) == "NOT APPROVED"
  expect verdict_on(door.press("\r2614g1\r")) == "REFERRED TO THE SUPERVISOR"
}

test "the same carton is judged by the policy of the event that's chosen" {
  var door = Door.new()
  expect verdict_on(door.press("{down}{down}\rbars\r2640g1\r")) == "NOT APPROVED"
}

test "Esc goes back to correct the code, and P to another product" {
  var door = Door.new()
  _ = door.press("\rbars\r2640p1\r")
  _ = door.press(escape)
  expect verdict_on(door.press("\x7f\x7fg1\r")) == "APPROVED"
  frame = door.press("P")
  expect frame.text().contains("Crushed tomatoes") and not frame.text().contains("APPROVED")
}

test "every way to the next carton keeps the event" {
  var door = Door.new()
  _ = door.press("{down}{down}\rbars\r2640g1\r")
  (key, rest) = each(("\r", "2640g1\r"), (escape, "\r"), (reload, "\r"), ("p", "bars\r2640g1\r"))
  _ = door.press(key)
  frame = door.press(rest)
  expect verdict_on(frame) == "NOT APPROVED"
  expect lines_of(frame.text())[..4] == [
    "Is This Case Approved Today is 2027-01-10",
    "Event Community seder (in 101 days), Passover policy",
    "Product Bittersweet baking bars, 2 kg, by Corvane (BAR-2)",
    "Code 2640G1",
  ]
}

test "each verdict has its own color and sentence" {
  (keys, title, color, sentence) = each(
    ("chips\rl6307n2\ryy", "APPROVED", Color.green, "This case may be used at this event."),
    (
      "chips\rl6307n2\r",
      "CHECK THE MARKS",
      Color.cyan,
      "Is this on the carton? Harbor Vaad symbol (y/n)",
    ),
    ("chips\rl6307f1\r", "NOT APPROVED", Color.red, "Don't use this case at this event."),
    ("crushed\rsa26230b\r", "NOT APPROVED", Color.red, "This lot is withdrawn by name."),
    (
      "chips\rl6307z9\r",
      "REFERRED TO THE SUPERVISOR",
      Color.yellow,
      "The papers on file don't settle it.",
    ),
    (
      "chunks\ra031126\r",
      "REFERRED TO THE SUPERVISOR",
      Color.yellow,
      "The code has several readings, and they don't agree.",
    ),
    (
      "chips\rl6703n2\r",
      "REFERRED TO THE SUPERVISOR",
      Color.yellow,
      "None of the maker's patterns reads this code as a lot made by today.",
    ),
  )
  var door = Door.new()
  frame = door.press("\r{keys}")
  expect lines_of(frame.text())[4..6] == [title, sentence]
  expect color_of(frame, title) == color
}

test "each reading is in the color of its own finding" {
  var door = Door.new()
  frame = door.press("\rchunks\ra031126\r")
  expect color_of(frame, "Covered by") == :green
    and color_of(frame, "No certificate covers") == :red
  expect color_of(door.press("\rr121526\r"), "doesn't say which plants") == :yellow
}

test "Enter does nothing until there's a product and a code" {
  var door = Door.new()
  expect door.press("\rherring\r").text().contains("No product matches")
  expect door.press("\x15bars\r \r").text().contains("What's the lot code")
}

test "alternatives are offered only when a case is refused or referred" {
  var door = Door.new()
  expect not door.press("\rcrushed\rsa26230a\r").text().contains("alternative")
  expect not door.press("y").text().contains("alternative")
  expect lines_of(door.press("\rfg26230a\r").text())[13..18] == [
    "Approved alternative: Tomato passata, 12 jars, by Corvane",
    "Parma, made 2026-07-01 to 2027-01-10",
    "Approved alternative: Crushed tomatoes, 6 cans, by Fontevale",
    "Salerno, made 2026-07-01 to 2026-10-31",
    "But not lots SA26230B, SA26231A",
  ]
  expect door.press("\rsmudged\r").text().contains("Approved alternative")
  expect door.press("\rsa26230a\rn").text().contains("Approved alternative")
}

test "it says so when nothing can stand in" {
  var door = Door.new()
  expect door.press("{down}{down}\rheavy\r3627a05\r")
    .text()
    .contains("No approved alternative is on file")
}

test "a notice or a policy that's changed meanwhile applies to the next carton" {
  var door = Door.new()
  expect verdict_on(door.press("\rbars\r2640g1\r")) == "APPROVED"
  (name, before, after) = each(
    ("withdrawals.csv", "HV alert 31,", "CB 9,BAR-2,,,,2640G1,\nHV alert 31,"),
    ("events.csv", "2027-01-10,Meat", "2027-01-10,Passover"),
  )
  door.edit_file(name, before, after)
  expect verdict_on(door.press("\r2640g1\r")) == "NOT APPROVED"
}

test "there's no answer while a file has a mistake" {
  var door = Door.new()
  expect verdict_on(door.press("\rbars\r2640g1\r")) == "APPROVED"
  door.edit_file("withdrawals.csv", "Newark", "Nwark")
  screen = door.press(each(reload, "\r2640g1\r")).text()
  expect screen.contains("withdrawals.csv, row 2") and not screen.contains("APPROVED")

  door.edit_file("withdrawals.csv", "Nwark", "Newark")
  frame = door.press("\r")
  expect verdict_on(frame) == "APPROVED" and not frame.text().contains("withdrawals.csv")
}

test "a notice with a mistyped lot doesn't leave the lot that was meant approved" {
  var door = Door.new()
  door.edit_file("withdrawals.csv", "HV alert 34,", "HV 35,CHIP-10,,,,L6703N2,\nHV alert 34,")
  screen = door.press("\rchips\rl6307n2\r").text()
  expect screen.contains("withdrawals.csv, row 3") and screen.contains("What's the lot code")

  door.edit_file("withdrawals.csv", "L6703N2", "L6307N2")
  expect verdict_on(door.press("\r")) == "NOT APPROVED"
}

test "a code that two plants share isn't approved because one's list of codes is mistyped" {
  var door = Door.new()
  door.edit_file("plants.csv", "Lille,F1", each(`Lille,"F1, N2"`, "Lille,F1 N2", "Lille,F1/N2"))
  screen = door.press("\rchips\rl6307n2\ryy").text()
  expect not screen.contains("APPROVED") and screen.contains("plants.csv, row 3")
}

test "an agency is accepted though its name was pasted from a letter" {
  var door = Door.new()
  door.edit_file("policy.csv", "Harbor Vaad", "Harbor Va'ad")
  pasted = each("Harbor\u{a0}Va'ad", "Harbor Va\u{2019}ad", "Harbor Va'ad\u{200f}")
  door.edit_file("certificates.csv", "Harbor Vaad", pasted)
  expect verdict_on(door.press("\rchips\rl6307n2\ryy")) == "APPROVED"
}

test "a lot is withdrawn though the notice has a long dash in it" {
  var door = Door.new()
  door.files["products.csv"].add("H-1,Herring,Seaside,fish\n")
  door.files["withdrawals.csv"].add("W,H-1,,,,77\u{2013}1,\n")
  code = each("77-1", "77\u{2013}1")
  expect verdict_on(door.press("{reload}\rherring\r{code}\r")) == "NOT APPROVED"
}

test "a product that's withdrawn altogether is refused though its code is smudged" {
  var door = Door.new()
  door.add_row("withdrawals.csv", "HV alert 40,CHIP-10,,,,,Certification ended")
  frame = door.press("\rchips\rL63\r")
  expect verdict_on(frame) == "NOT APPROVED" and not frame.text().contains("(y/n)")
  lines = lines_of(frame.text())
  expect lines.has("Withdrawn by HV alert 40. Certification ended")
  expect lines.filter(line => line.starts_with("Approved alternative")) == [
    "Approved alternative: Dark chocolate chunks, 5 kg, by Brightwater",
    "Approved alternative: Bittersweet baking bars, 2 kg, by Corvane",
  ]
  expect verdict_on(door.press("pchunks\rL63\r")) == "REFERRED TO THE SUPERVISOR"
}

test "the notice that withdraws a product is given for any code, beside one that names the lot" {
  var door = Door.new()
  door.add_row("withdrawals.csv", "HV alert 40,CHIP-10; TOM-6,,,,,Certification ended")
  whole = "Withdrawn by HV alert 40. Certification ended"
  frame = door.press("\rchips\r{each("L6307-N2", "L6287-N2", "L6307-Z9", "L7011-N2", "-")}\r")
  expect lines_of(frame.text())[4..6]
    == ["NOT APPROVED", "This product is withdrawn altogether, whatever its code."]
  expect lines_of(frame.text())[7..9] == ["Withdrawal", whole]
  expect lines_of(door.press("pcrushed\rsa26230b\r").text())[8..10]
    == [whole, "Withdrawn by HV alert 34. Symbol printed on cans from an unsupervised"]
}

test "Enter with no code refuses a product that's known to be withdrawn altogether" {
  var door = Door.new()
  door.add_row("withdrawals.csv", "HV alert 40,CHIP-10,,,,,Certification ended")
  expect door.press("\rchips\r\r").text().contains("What's the lot code")
  expect verdict_on(door.press("{reload}\r")) == "NOT APPROVED"
}

test "a notice withdraws every carton until its last day has passed" {
  var door = Door.new()
  door.add_row("withdrawals.csv", "HV alert 40,CHIP-10,,,2027-03-31,,Certification ended")
  expect verdict_on(door.press("\rchips\rL63\r")) == "NOT APPROVED"
  door.edit_file("withdrawals.csv", "2027-03-31", "2027-01-10")
  expect verdict_on(door.press("\rL63\r")) == "NOT APPROVED"
  door.edit_file("withdrawals.csv", "2027-01-10", "2027-01-09")
  expect verdict_on(door.press("\rL63\r")) == "REFERRED TO THE SUPERVISOR"
  expect verdict_on(door.press("\rL7010-N2\ry")) == "CHECK THE MARKS"
  expect verdict_on(door.press("y")) == "APPROVED"
}

test "a smudged code is still referred under a notice with plants or a first day" {
  var door = Door.new()
  scope = each("Newark; Lille; Tema,,", ",2026-01-01,")
  door.add_row("withdrawals.csv", "HV alert 40,CHIP-10,{scope},,Certification ended")
  expect verdict_on(door.press("\rchips\rL63\r")) == "REFERRED TO THE SUPERVISOR"
}

test "a product can be withdrawn altogether though its maker has no pattern" {
  var door = Door.new()
  door.add_row("products.csv", `OIL-20,"Canola oil, 20 L",Prairie Gold,oil`)
  door.add_row("plants.csv", "Prairie Gold,Regina,")
  door.add_row("withdrawals.csv", "HV alert 41,OIL-20,,,,,Symbol used without permission")
  frame = door.press("{reload}\rcanola\r7731\r")
  expect verdict_on(frame) == "NOT APPROVED"
  expect frame.text().contains("HV alert 41. Symbol used without permission")

  door.edit_file("withdrawals.csv", "OIL-20,,,,,", "OIL-20,,,,7731,")
  expect verdict_on(door.press("\r7731\r")) == "NOT APPROVED"
  expect verdict_on(door.press("\r7732\r")) == "REFERRED TO THE SUPERVISOR"
}

test "each step can be drawn at any size" (columns: u8, rows: u8) {
  var door = Door.new()
  door.session.resize((Int(columns), Int(rows)))
  for keys in ["", "\rchips", "\r", "l6307n2\r", "n"] { _ = door.press(keys) }
}
