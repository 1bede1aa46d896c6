// Long names can be read on every screen, beside the verdict and the questions.
import random
import unicode
import extra/tui
import ./door { Door, alert_42, down, expect_shown, lines_of, list, reload, up }
import ./fixtures { chips_row }
import ./load

const margarine = "Golden Valley baking margarine, unsalted, 30 one-pound blocks, foil wrapped"

fn Door.add_margarines(edit self) {
  @files["products.csv"].add("""
    MARG-1,"{margarine}, original",Alder Cocoa,margarine
    MARG-2,"{margarine}, buttermilk",Alder Cocoa,margarine
    """)
  @files["certificates.csv"].add("""
    HV-2700,Harbor Vaad,MARG-1,Newark,2026-03-01,2027-02-28,pareve,none,Harbor Vaad symbol
    HV-2701,Harbor Vaad,MARG-2,Newark,2026-03-01,2027-02-28,dairy,none,Harbor Vaad symbol
    """)
}

test "two products whose names differ only at the end can be told apart" {
  var door = Door.new()
  door.add_margarines()
  expect_shown(door.press("{reload}\rmarg"), ["{margarine}, original", "MARG-1"])
  buttermilk: List<Str> = ["{margarine}, buttermilk", "Alder Cocoa", "MARG-2"]
  listed = door.press(down)
  expect_shown(listed, buttermilk)
  expect not listed.text().contains("original")
  expect_shown(door.press("\r"), buttermilk + ["What's the lot code"])
  expect_shown(door.press("L6307-N2\r"), buttermilk + ["NOT APPROVED", "says it's dairy"])
}

test "two events whose names differ only at the end can be told apart" {
  weekend = "Rosenbaum and Goldschmidt wedding weekend at the Lakeside Hotel"
  (dinner, lunch) = ("{weekend}, Friday night dinner", "{weekend}, Friday lunch")
  var door = Door.new()
  door.add_margarines()
  door.files["events.csv"].add("\"{dinner}\",2027-01-15,Meat\n\"{lunch}\",2027-01-15,Dairy\n")
  expect_shown(door.press("{reload}{down}{down}{down}"), [lunch, "Dairy policy"])
  expect_shown(door.press(up), [dinner, "Meat policy"])

  chosen: List<Str> = [dinner, "in 5 days", "Meat policy", "{margarine}, original", "MARG-1"]
  question = "Is this on the carton? Harbor Vaad symbol (y/n)"
  expect_shown(door.press("\rmarg\rL6307-N2\r"), chosen + ["CHECK THE MARKS", question])
  frame = door.press("y")
  expect_shown(frame, chosen)
  expect lines_of(frame.text()).has("APPROVED")
}

test "names of 120 characters are whole, with or without spaces" {
  (event, product) = ("{"Adler wedding, ".repeat(7)}the last dinner", "{"chips".repeat(23)}-dark")
  expect event.size == 120 and product.size == 120
  var door = Door.new()
  door.edit_file("events.csv", "Adler wedding", "\"{event}\"")
  door.edit_file("products.csv", "Dark chocolate chips, 10 kg", product)
  expect_shown(door.press(reload), [event])
  expect_shown(door.press("\r"), [event, product])
  expect_shown(door.press("\rL6307-N2\r"), [
    event,
    product,
    "CHECK THE MARKS",
    "Is this on the carton? Harbor Vaad symbol (y/n)",
  ])
}

// Gives each of these another name, in every file.
fn Door.rename(edit self, old_names: [Str], new_names: [Text]) {
  for file in @files.keys() {
    for at, old_name in old_names { @edit_file(file, old_name, new_names[at]) }
  }
}

// The event, its policy, the product, its maker and its stock code are all on an answer's screen.
const names_at_answer: [Str; 5] = [
  "Adler wedding",
  "Meat",
  "Dark chocolate chips, 10 kg",
  "Alder Cocoa",
  "CHIP-10",
]

test "the reasons give way to five long names and the question" {
  var door = Door.new()
  (name_start, mark) = each(
    ("{"a".repeat(35)} ".repeat(3) + "a".repeat(11), "{"m".repeat(39)} ".repeat(3)),
    ("菓".repeat(119), "Harbor Vaad symbol"),
  )
  names = ["1", "2", "3", "4", "5"].map(last => name_start + last)
  door.rename(names_at_answer, names)
  door.edit_file("certificates.csv", "Harbor Vaad symbol", mark)
  frame = door.press("{reload}\r\rL6307-N2\r")
  expect_shown(frame, names.map(name => name[..]))
  expect_shown(frame, ["CHECK THE MARKS", "Is this on the carton? {mark} (y/n)"])
}

test "the arrows scroll what long names leave no room for" {
  var door = Door.new()
  name = "chips".repeat(24)
  door.edit_file("products.csv", "Dark chocolate chips, 10 kg", name)
  door.edit_file("events.csv", "Adler wedding", "wedding".repeat(17))
  expect not door.press("{reload}\r\rL63\r").text().contains("baking bars")
  expect_shown(door.press(down.repeat(10)), [name, "REFERRED TO THE SUPERVISOR", "baking bars"])
}

test "five names that fill the screen still leave room to say what became of a delivery" {
  var door = Door.with_deliveries([chips_row("L6287-N2")])
  names = ["1", "2", "3", "4", "5"].map(last => "菓".repeat(119) + last)
  door.rename(names_at_answer, names)
  always_shown = names.map(name => name[..]) + ["1 delivery is PULL"]
  expect_shown(door.press("{reload}\r\rL63\r+"), always_shown + ["because of HV alert 31"])
  expect_shown(door.press("\rL6307-N2\ryy+12"), always_shown + ["APPROVED", "999? 12"])
  door.forced_outcome = :failed("deliveries.csv: there's no space left on the disk")

  // Like any warning at the foot of such a screen, this one cuts the last name, as README.md says.
  expect_shown(
    door.press("\r"),
    always_shown.filter(text => text != names[4]) + ["APPROVED", "NOT RECORDED"],
  )
  door.forced_outcome = none
  expect_shown(door.press("+12\r"), always_shown + ["Recorded: 12 cartons"])
}

test "names of 120 characters are whole in the list, beside the notice" {
  (event, product) = ("{"Adler wedding ".repeat(8)}at night", "{"chips".repeat(23)}-dark")
  var door = Door.with_deliveries([chips_row()])
  door.rename(["Adler wedding", "Dark chocolate chips, 10 kg"], [event, product])
  door.add_row("withdrawals.csv", alert_42)
  expect_shown(door.press("{list}x"), [event, product, "milk chocolate", "REMOVED?"])
}

test "names of 120 characters are whole while she chooses an event for a delivery, and once it's moved" {
  letter = each("a", "菓")
  names = ["1", "2", "3"].map(last => letter.repeat(119) + last)
  var door = Door.with_deliveries([chips_row()])
  door.rename(["Day school breakfast", "Dark chocolate chips, 10 kg", "Dairy"], names)
  expect_shown(door.press("{list}m"), [names[0], names[1], names[2], "L6307-N2, 12 cartons"])
  expect_shown(door.press("\r"), ["Moved to {names[0]}, on 2027-01-12.", names[1], "APPROVED"])
}

// README.md promises whole names up to this many characters.
const longest_whole = 120

// These have letters of one byte, of two, with a separate accent, and of two columns.
const alphabets: List<Text> = [
  "abcdefghij",
  "אבגדהוזחטכ",
  "e\u{301}a\u{308}o\u{302}u",
  "菓子乳卵麦米塩",
]

type Dice { rng: random.Rng }

// Its words are all of one length, which may be that of the whole name. Returns the name, and what
// has to be seen of it.
fn Dice.name(edit self, may_be_too_long: Bool) -> (Text, Text) {
  length = match @rng.below(4) {
    0 => 1 + @rng.below(longest_whole)
    1 if may_be_too_long => longest_whole + 1 + @rng.below(2000)
    else => longest_whole
  }

  letters = unicode.graphemes(alphabets[@rng.below(alphabets.size)]).list()
  word_length = 1 + @rng.below(if @rng.below(2) == 0 { 12 } else { longest_whole })
  characters = List.filled_by(length, at => {
    is_gap = (at + 1) % (word_length + 1) == 0 and at + 1 < length
    Text(if is_gap { " " } else { letters[@rng.below(letters.size)] })
  })

  name = characters.join("")
  (name, if length > longest_whole { characters[..longest_whole].join("") + "…" } else { name })
}

test "she can read what she's about to choose, what she chose, and the answer" (seed: u64) {
  var dice = Dice { rng: random.new(seed) }
  (event, policy) = (dice.name(true), dice.name(true))
  (product, maker, stock_code) = (dice.name(true), dice.name(true), dice.name(true))
  (mark, _) = dice.name(false)

  // Each list has other rows above the one that she wants, often more than fit on the screen.
  above = dice.rng.below(30)
  events = List.filled_by(above, at => "Lunch {at},2027-01-10,Plain\n").join("")
  products = List.filled_by(above, at => "F{at},Flour,Acme,flour\n").join("")
  files: load.Files = Map.of_pairs([
    ("events.csv", "event,date,policy\n{events}{event.0},2027-04-21,{policy.0}\n"),
    (
      "policy.csv",
      "policy,status,agencies,standards\nPlain,meat,Vaad,none\n{policy.0},pareve,Vaad,none\n",
    ),
    (
      "products.csv",
      "product,name,maker,kind\n{products}{stock_code.0},{product.0},{maker.0},oil\n",
    ),
    ("plants.csv", "maker,plant,codes\n{maker.0},North,N\n"),
    ("lot_codes.csv", "maker,pattern,plants,used_from,used_to\n{maker.0},[P][DD],,2027-01-01,\n"),
    (
      "certificates.csv",
      "certificate,agency,products,plants,made_from,made_to,status,standards,marks\n"
        + "C,Vaad,{stock_code.0},North,2027-01-01,2027-01-05,pareve,none,{mark}\n",
    ),
    ("withdrawals.csv", "notice,products,plants,made_from,made_to,lots,reason\n"),
    (
      "deliveries.csv",
      fixtures.older_heading
        + "2027-01-10,{event.0},2027-04-21,{stock_code.0},{product.0},{maker.0},N07,1,,,APPROVED,C,,\n",
    ),
  ])

  of_event: List<Text> = [event.1, policy.1]
  of_product: List<Text> = [product.1, maker.1, stock_code.1]
  chosen = of_event + ["in 101 days"] + of_product
  arrows = "\x1b[B".repeat(above)
  steps: List<(Text, List<Text>)> = [
    (arrows, of_event),
    ("\r{arrows}", chosen),
    ("\r", chosen),
    ("n05\r", chosen + ["CHECK THE MARKS", "Is this on the carton? {mark} (y/n)"]),
    ("y", chosen + ["APPROVED", "This case may be used"]),
    ("+", chosen + ["APPROVED", "How many cartons"]),
    ("0\r12", chosen + ["APPROVED", "How many cartons? 12"]),
    ("\r", chosen + ["APPROVED", "Recorded: 12 cartons"]),
    ("\rn06\r", chosen + ["NOT APPROVED"]),
    ("\rn\r", chosen + ["REFERRED TO THE SUPERVISOR"]),
    ("+1\r", chosen + ["REFERRED TO THE SUPERVISOR", "Your reason"]),
  ]

  // Five names in wide letters can leave the question only one row, as README.md says.
  has_wide_name =
    (of_event + of_product).any(name => name.chars.any(c => unicode.char_width(c) > 1))
  is_question_long = unicode.display_width("Is this on the carton? {mark} (y/n)") > 76
  (columns, rows) = (80, if has_wide_name and is_question_long { 28 } else { 24 })
  is_larger = dice.rng.below(3) == 0
  var door = Door { ..Door.new(), files }
  door.restart()
  door.session.resize(
    if is_larger {
      (columns + dice.rng.below(80), rows + dice.rng.below(10))
    } else {
      (columns, rows)
    }
  )

  for (keys, wanted) in steps { expect_beside_warning(door.press(keys), wanted) }

  door.forced_outcome = :failed("deliveries.csv: no space left on the disk")
  expect_beside_warning(
    door.press("Smudged\r"),
    chosen + ["REFERRED TO THE SUPERVISOR", "NOT RECORDED"],
  )
}

fn expect_beside_warning(frame: tui.Frame, texts: [Text]) {
  expect_shown(frame, texts.map(text => text[..]) + ["1 delivery is PULL"])
}
