// Draws kitchens with names of every length and shape, and reads them back from each screen.
import random
import unicode
import extra/term_ui as ui
import ./app { App }
import ./fixtures { sample_today }
import ./load
import ./view

// README.md promises whole names up to this many characters.
const longest_whole = 120

// These have letters of one byte, of two, with a separate accent, and of two columns.
const alphabets: List<Text> = [
  "abcdefghij",
  "אבגדהוזחטכ",
  "e\u{301}a\u{308}o\u{302}u",
  "菓子乳卵麦米塩",
]

type Dice { rng: random.Rng }

// Its words are all of one length, which may be that of the whole name. Returns the name, and what
// has to be seen of it.
fn Dice.name(edit self, may_be_too_long: Bool) -> (Text, Text) {
  length = match @rng.below(4) {
    0 => 1 + @rng.below(longest_whole)
    1 if may_be_too_long => longest_whole + 1 + @rng.below(2000)
    else => longest_whole
  }

  letters = unicode.graphemes(alphabets[@rng.below(alphabets.size)]).list()
  word_length = 1 + @rng.below(if @rng.below(2) == 0 { 12 } else { longest_whole })
  characters = List.filled_by(length, at => {
    is_gap = (at + 1) % (word_length + 1) == 0 and at + 1 < length
    Text(if is_gap { " " } else { letters[@rng.below(letters.size)] })
  })

  name = characters.join("")
  (name, if length > longest_whole { characters[..longest_whole].join("") + "…" } else { name })
}

fn squeezed(text: Str) -> Text { text.words().list().join("") }

test "she can read what she's about to choose, what she chose, and the answer" (seed: u64) {
  var dice = Dice { rng: random.new(seed) }
  (event, policy) = (dice.name(true), dice.name(true))
  (product, maker, stock_code) = (dice.name(true), dice.name(true), dice.name(true))
  (mark, _) = dice.name(false)

  // Each list has other rows above the one that she wants, often more than fit on the screen.
  above = dice.rng.below(30)
  events = List.filled_by(above, at => "Lunch {at},2027-01-10,Plain\n").join("")
  products = List.filled_by(above, at => "F{at},Flour,Acme,flour\n").join("")
  files: load.Files = Map.of_pairs([
    ("events.csv", "event,date,policy\n{events}{event.0},2027-04-21,{policy.0}\n"),
    (
      "policy.csv",
      "policy,status,agencies,standards\nPlain,meat,Vaad,none\n{policy.0},pareve,Vaad,none\n",
    ),
    (
      "products.csv",
      "product,name,maker,kind\n{products}{stock_code.0},{product.0},{maker.0},oil\n",
    ),
    ("plants.csv", "maker,plant,codes\n{maker.0},North,N\n"),
    ("lot_codes.csv", "maker,pattern,plants,used_from,used_to\n{maker.0},[P][DD],,2027-01-01,\n"),
    (
      "certificates.csv",
      "certificate,agency,products,plants,made_from,made_to,status,standards,marks\n"
        + "C,Vaad,{stock_code.0},North,2027-01-01,2027-01-05,pareve,none,{mark}\n",
    ),
    ("withdrawals.csv", "notice,products,plants,made_from,made_to,lots,reason\n"),
    (
      "deliveries.csv",
      fixtures.older_heading
        + "2027-01-10,{event.0},2027-04-21,{stock_code.0},{product.0},{maker.0},N07,1,,,APPROVED,C,,\n",
    ),
  ])

  of_event: List<Text> = [event.1, policy.1]
  of_product: List<Text> = [product.1, maker.1, stock_code.1]
  chosen = of_event + ["in 101 days"] + of_product
  arrows = "\x1b[B".repeat(above)
  steps: List<(Text, List<Text>)> = [
    (arrows, of_event),
    ("\r{arrows}", chosen),
    ("\r", chosen),
    ("n05\r", chosen + ["CHECK THE MARKS", "Is this on the carton? {mark} (y/n)"]),
    ("y", chosen + ["APPROVED", "This case may be used"]),
    ("+", chosen + ["APPROVED", "How many cartons"]),
    ("0\r12", chosen + ["APPROVED", "How many cartons? 12"]),
    ("\r", chosen + ["APPROVED", "Recorded: 12 cartons"]),
    ("\rn06\r", chosen + ["NOT APPROVED"]),
    ("\rn\r", chosen + ["REFERRED TO THE SUPERVISOR"]),
    ("+1\r", chosen + ["REFERRED TO THE SUPERVISOR", "Your reason"]),
    ("Smudged\r", chosen + ["REFERRED TO THE SUPERVISOR", "NOT RECORDED"]),
  ]

  // Five names in wide letters can leave the question only one row, as README.md says.
  has_wide_name =
    (of_event + of_product).any(name => name.chars.any(c => unicode.char_width(c) > 1))
  is_question_long = unicode.display_width("Is this on the carton? {mark} (y/n)") > 76
  (columns, rows) = (80, if has_wide_name and is_question_long { 28 } else { 24 })
  is_larger = dice.rng.below(3) == 0
  var session = ui.Session.new(
    if is_larger {
      (columns + dice.rng.below(80), rows + dice.rng.below(10))
    } else {
      (columns, rows)
    }
  )

  records = load.from_files(files, sample_today())
  var state = App.new(records)
  for (keys, wanted) in steps {
    session.send_keys(keys)
    frame = session.render((edit provider) => with ui.View = edit provider {
      view.show(
        edit state,
        sample_today(),
        () => records,
        change => {
          if change is :let_in(delivery) and delivery.basis is :approved(_) {
            :saved
          } else {
            :failed("deliveries.csv: no space left on the disk")
          }
        },
      )
    })

    screen = squeezed(frame.text())
    expect screen.contains(squeezed("1 delivery is PULL"))
    expect wanted.filter(text => not screen.contains(squeezed(text))) == []
  }
}
