// The questions about marks. Each has to be seen, and only an answer that she meant counts.
import extra/tui
import ./door { Door, down, escape, expect_shown, lines_of, reload, squeezed, verdict_on }
import ./fixtures { sample_files }

test "a case is approved only after each of its marks is seen" {
  var door = Door.new()
  first = door.press("\rchips\rl6307n2\r")
  expect verdict_on(first) == "CHECK THE MARKS"
  expect lines_of(first.text())[5] == "Is this on the carton? Harbor Vaad symbol (y/n)"
  second = door.press("y")
  expect verdict_on(second) == "CHECK THE MARKS"
  expect lines_of(second.text())[9..12] == [
    "Marks to check by eye",
    "[yes] Harbor Vaad symbol",
    "[ ] The word PAREVE beside the symbol",
  ]
  expect verdict_on(door.press("Y")) == "APPROVED"

  // The next carton has to be looked at too, even if its code is the same.
  expect verdict_on(door.press("\rl6307n2\r")) == "CHECK THE MARKS"
}

test "a mark that isn't there refuses the case, and no later key undoes that" {
  var door = Door.new()
  frame = door.press("\rchips\rl6307n2\rynyy")
  expect verdict_on(frame) == "NOT APPROVED"
  expect frame.text().contains("[no]  The word PAREVE")
}

test "a carton that lacks a mark which all its certificates need is refused, despite a blank" {
  var door = Door.new()
  frame = door.press("\rchunks\rA121226\rn")
  expect verdict_on(frame) == "NOT APPROVED"
  expect_shown(frame, ["needs a mark that isn't there: Lakeside Kashrus symbol"])
  expect door.press("+").text() == frame.text()
  _ = door.press("1\r")
  expect door.files == sample_files()
}

test "seeing the marks doesn't settle a referral or lift a withdrawal" {
  var door = Door.new()
  expect verdict_on(door.press("\rchunks\ra031126\ryyy")) == "REFERRED TO THE SUPERVISOR"
  expect verdict_on(door.press("pcrushed\rsa26230b\ryyy")) == "NOT APPROVED"
}

test "no key or click that the screen offers causes a panic, or ends the questions early" (
  choices: List<u8>,
) {
  var door = Door.new()
  _ = door.press("\rchips\rl6307n2\r")
  for choice in choices.first_items(30) {
    events = door.session.active_events()
    door.session.send_event(events[choice % events.size])
    screen = door.press("").text()
    expect screen.contains("CHECK THE MARKS") == screen.contains("(y/n)")
  }
}

const cream_for_breakfast = "{down}\rwhipping\r03NOV26 10:15\r"

test "the next carton's code doesn't answer for the last mark" {
  var door = Door.new()
  frame = door.press("{cream_for_breakfast}y03MAY26 1015")
  expect verdict_on(frame) == "CHECK THE MARKS" and not frame.text().contains("(y/n)")
  expect_shown(frame, ["Press Enter, and type this carton's code again", "[ ] Unbroken seal"])
  expect door.press(each("y", "n", "+")).text() == frame.text()
  expect verdict_on(door.press("\r03NOV26 10:15\ryy")) == "APPROVED"
}

fn checklist_on(frame: tui.Frame) -> List<Text> {
  lines_of(frame.text()).filter(line => line.starts_with("["))
}

test "once the questions are ended, Esc goes back to the code, and Enter asks them afresh" {
  var door = Door.new()
  expect_shown(door.press("\rchips\rL6307-N2\ry7"), ["That wasn't y or n."])
  expect_shown(door.press(escape), ["What's the lot code", "L6307-N2"])
  frame = door.press("\r")
  expect_shown(frame, ["Is this on the carton? Harbor Vaad symbol (y/n)"])
  expect checklist_on(frame) == ["[ ] Harbor Vaad symbol", "[ ] The word PAREVE beside the symbol"]
}

const code_characters: [Str; 16] = [
  "y", "Y", "n", "N", "p", "P", "0", "7", "a", "L", "q", "é", "ש", " ", "-", "+",
]

test "whatever follows a letter or digit that's no answer, the marks stay as they were" (
  first: u8,
  rest: List<u8>,
) {
  strays = code_characters.filter(key => not "yYnNpP -+".contains(key))
  keys = rest.first_items(12).map(choice => code_characters[choice % code_characters.size])
  var door = Door.new()
  before = door.press(cream_for_breakfast + each("", "y"))
  frame = door.press(strays[first % strays.size] + keys.join(""))
  expect verdict_on(frame) == "CHECK THE MARKS" and checklist_on(frame) == checklist_on(before)
  expect_shown(frame, ["Press Enter, and type this carton's code again"])
}

test "other keys leave the question open, and p still goes to the products" {
  var door = Door.new()
  before = door.press(cream_for_breakfast)
  expect door.press(each(" ", "-", "+", "\t", "\x01", down)).text() == before.text()
  expect_shown(door.press(each("p", "P")), ["Which product?"])
}

test "a question that a short screen hides can't be answered until the screen is enlarged" {
  var door = Door.new()
  door.session.resize((80, 5))
  frame = door.press("\rchunks\rA020127\r")
  expect door.press(each("y", "n")).text() == frame.text()
  expect_shown(frame, ["Make the screen larger"])

  door.session.resize((80, 24))
  enlarged = door.press("")
  expect_shown(enlarged, ["Is this on the carton? Lakeside Kashrus symbol (y/n)"])
  expect not enlarged.text().contains("larger") and verdict_on(door.press("y")) == "APPROVED"
}

test "on any screen, y and n answer exactly when the whole question can be read" (
  columns: u8,
  rows: u8,
  mark_length: u8,
  name_length: u8,
  shape: u8,
) {
  word = ["seal ", "hologram", "菓子", "e\u{301}-", "חותם "][shape % 5]
  mark = "{word.repeat(mark_length % 40)}end"
  var door = Door.new()
  door.edit_file("certificates.csv", "Lakeside Kashrus symbol", mark)
  door.edit_file("products.csv", "5 kg", word.repeat(name_length % 30))
  _ = door.press("{reload}\rchunks\rA020127\r")
  if shape % 2 == 0 {
    door.state.warning = "NOT RECORDED, since the answer has changed."
  }

  size = (1 + Int(columns) % 100, 1 + Int(rows) % 30)
  door.session.resize(size)
  screen = squeezed(door.press("").text())
  is_whole = screen.contains(squeezed("Is this on the carton? {mark} (y/n)"))
  if size.0 >= 30 {
    expect screen.contains(squeezed("Make the screen larger")) == not is_whole
  }

  // The key may come before the screen has been drawn at its new size.
  if each(false, true) {
    door.session.resize((200, 100))
    _ = door.press("")
    door.session.resize(size)
  }

  _ = door.press(each("y", "N"))
  door.session.resize((200, 100))
  expect door.press("").text().contains("(y/n)") == not is_whole
}
