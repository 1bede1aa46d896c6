// Compares whole kitchens, from their files to the last mark and the alternatives, with a model
// that's written from SPEC.md and NOTES.md. model.tests covers codes that swap the day and month.
import random
import ./answers { Verdict }
import ./app { App }
import ./delivery_report
import ./door { Door, down, verdict_on }
import ./fixtures { day }
import ./load
import ./lookups { Lookup }
import ./report
import ./store

// Everything is made on January 1 to 4, 2026, and today is the 4th. A code gives the plant and the
// day, but B stands for both plants, and Z for one that isn't on file.
const factories: List<Text> = ["North", "South"]
const stock: List<Text> = ["Rye", "Spelt", "Salt"]  // The first two are of one kind.
const foods: List<Text> = ["pareve", "dairy", "meat"]
const agencies: List<Text> = ["East Vaad", "West Vaad"]
const standards: List<Text> = ["Passover", "Yoshon"]
const marks: List<Text> = ["Symbol", "Seal", "Stamp"]

data Lot { product: Text, factory: Text, day: Int }

// The lots that a certificate or a notice is about. A none is a blank cell.
data Reach { products: List<Text>, factories: List<Text>?, from: Int?, to: Int? }

data Letter { reach: Reach, agency: Text, food: Text?, standards: List<Text>, marks: List<Text>? }
data Notice { reach: Reach, codes: List<Text> }
data Rule { event: Text, food: Text, agencies: List<Text>, standards: List<Text> }

data World {
  letters: List<Letter>,
  notices: List<Notice>,
  rules: List<Rule>,
  is_swapped: Bool = false,  // Each of the two events has the other's policy.
}

// Draws a world in which most things are in order, so that each flaw often decides a case alone.
type Dice { rng: random.Rng }

fn Dice.one_in(edit self, count: Int) -> Bool { @rng.below(count) == 0 }

fn Dice.some_of(edit self, names: [Text]) -> List<Text> { names.filter(_ => @one_in(2)) }

fn Dice.one_or_more(edit self, names: [Text]) -> List<Text> {
  sure = names[@rng.below(names.size)]
  names.filter(name => name == sure or @one_in(2))
}

fn Dice.food(edit self) -> Text {
  if @one_in(3) { foods[@rng.below(3)] } else { "pareve" }
}

fn Dice.reach(edit self, blank_odds: Int) -> Reach {
  from = 1 + @rng.below(3)
  Reach {
    products: @one_or_more(stock),
    factories: if @one_in(blank_odds) { none } else { @one_or_more(factories) },
    from: if @one_in(blank_odds) { none } else { from },
    to: if @one_in(blank_odds) { none } else { from + @rng.below(4) },
  }
}

fn Dice.letter(edit self) -> Letter {
  Letter {
    reach: @reach(blank_odds: 12),
    agency: agencies[@rng.below(2)],
    food: if @one_in(8) { none } else { @food() },
    standards: @some_of(standards),
    marks: if @one_in(12) { none } else { @some_of(marks) },
  }
}

fn Dice.notice(edit self) -> Notice {
  reach = @reach(blank_odds: 4)
  if @one_in(2) { return Notice { reach, codes: [] } }
  Notice {
    reach: Reach { products: reach.products, factories: none, from: none, to: none },
    codes: @one_or_more(["N02", "S03", "B04"]),
  }
}

fn Dice.rule(edit self, event: Str) -> Rule {
  needed = if @one_in(2) { @some_of(standards) } else { [] }
  Rule { event, food: @food(), agencies: @one_or_more(agencies), standards: needed }
}

fn Dice.world(edit self) -> World {
  World {
    letters: List.filled_by(@rng.below(7), _ => @letter()),
    notices: List.filled_by(@rng.below(3), _ => @notice()),
    rules: List.filled_by(
      2 + @rng.below(4),
      at => @rule(if at % 2 == 0 { "Lunch" } else { "Supper" }),
    ),
  }
}

fn listed(names: [Text]) -> Text {
  if names.is_empty() { "none" } else { names.join("; ") }
}

fn Reach.cells(self) -> Text {
  dates = [@from, @to].map(date => date.map(number => "2026-01-0{number}") else "")
  "{listed(@products)},{@factories?.join(";") else ""},{dates.join(",")}"
}

// Some rows are in capitals, which mustn't matter.
fn sheet(heading: Str, rows: [Text]) -> Text {
  var text = "{heading}\n"
  for at, row in rows {
    text.add("{if at % 3 == 1 { row.upper_ascii() } else { row }}\n")
  }

  text
}

fn World.files(self) -> load.Files {
  letters = List.filled_by(@letters.size, at => {
    letter = @letters[at]
    needed = letter.marks.map(names => listed(names)) else ""
    "C{at},{letter.agency},{letter.reach.cells()},{letter.food else ""},{letter.standards.join(";")},{needed}"
  })

  notices = @notices.map(notice => "W,{notice.reach.cells()},{notice.codes.join(";")},")
  allowed =
    @rules.map(rule => "{rule.event},{rule.food},{listed(rule.agencies)},{listed(rule.standards)}")
  (first, second) = if @is_swapped { ("Supper", "Lunch") } else { ("Lunch", "Supper") }
  Map.of_pairs([
    ("events.csv", "event,date,policy\nA,2026-01-04,{first}\nB,2026-01-05,{second}\n"),
    ("policy.csv", sheet("policy,status,agencies,standards", allowed)),
    (
      "products.csv",
      "product,name,maker,kind\nRye,R,Acme,flour\nSpelt,S,ACME,Flour\nSalt,T,Acme,salt\n",
    ),
    ("plants.csv", "maker,plant,codes\nAcme,North,N; B\nAcme,South,S; B\n"),
    ("lot_codes.csv", "maker,pattern,plants,used_from,used_to\nAcme,[P][DD],,2026-01-01,\n"),
    (
      "certificates.csv",
      sheet("certificate,agency,products,plants,made_from,made_to,status,standards,marks", letters),
    ),
    ("withdrawals.csv", sheet("notice,products,plants,made_from,made_to,lots,reason", notices)),
  ])
}

fn Reach.has(self, lot: Lot) -> Bool {
  @products.has(lot.product)
    and (@factories?.has(lot.factory) else true)
    and (@from else 1) <= lot.day <= (@to else 9)
}

fn Notice.withdraws_all_of(self, product: Str) -> Bool {
  @reach.products.has(product)
    and @codes.is_empty()
    and @reach.factories is none
    and @reach.from is none
    and (@reach.to else 4) >= 4
}

fn World.wants(self, event: Str, letter: Letter) -> Bool {
  @rules.any(rule => {
    rule.event == event
      and (letter.food else rule.food) == rule.food
      and rule.agencies.has(letter.agency)
      and Set.of(letter.standards).has_all(Set.of(rule.standards))
  })
}

// What she may make of one lot, if the carton has just the marks in `present`.
fn World.verdict_for(self, event: Str, lot: Lot, present: [Text]) -> Verdict {
  if @notices.any(notice => notice.codes.is_empty() and notice.reach.has(lot)) {
    return :not_approved
  }

  if not factories.has(lot.factory) { return :referred }

  about = @letters.filter(letter => letter.reach.has(lot))
  is_disputed = Set.of(about.filter_map(letter => letter.food)).size > 1
  var verdict = Verdict.not_approved
  for letter in about {
    if not @wants(event, letter) or (letter.marks else []).any(mark => not present.has(mark)) {
      continue
    }

    if not is_disputed
        and letter is Letter {
          reach: Reach { factories: some(_), from: some(_), to: some(_), .. },
          food: some(_),
          marks: some(_),
          ..,
        } {
      return :approved
    }

    verdict = :referred
  }

  verdict
}

fn World.verdict(self, event: Str, product: Str, code: Str, present: [Text]) -> Verdict {
  if @notices.any(notice => notice.reach.products.has(product) and notice.codes.has(code)) {
    return :not_approved
  }

  if @notices.any(notice => notice.withdraws_all_of(product)) { return :not_approved }

  made = code[1..].to_int() else panic("a code ends with its day")
  if made > 4 { return :referred }
  places: List<Text> = match code[0] {
    'N' => ["North"]
    'S' => ["South"]
    'B' => factories
    else => ["Elsewhere"]
  }

  verdicts =
    places.map(factory => @verdict_for(event, Lot { product, factory, day: made }, present))
  if verdicts.all(verdict => verdict == verdicts[0]) { verdicts[0] } else { :referred }
}

fn World.stand_ins(self, event: Str, product: Str) -> Set<Lot> {
  var lots = Set<Lot>()
  for other in stock.filter(other => (other == "Salt") == (product == "Salt")) {
    for factory in factories {
      for made in 1..=4 {
        lot = Lot { product: other, factory, day: made }
        if @verdict_for(event, lot, marks) == :approved { lots.add(lot) }
      }
    }
  }

  lots
}

fn offered_lots(lookup: Lookup) -> Set<Lot> {
  var lots = Set<Lot>()
  for offer in lookup.offers {
    for source in offer.sources {
      for period in source.periods {
        for made in period.first..=period.last {
          lots.add(Lot {
            product: offer.product.id,
            factory: source.plant,
            day: made - day("2025-12-31"),
          })
        }
      }
    }
  }

  lots
}

fn lookup_in(state: App) -> Lookup {
  :answered(lookup, _) = state.step else panic("there's an answer")
  lookup
}

// Looks up every code for one event and product, and answers each question as the carton has it.
// Returns the verdicts that she saw.
fn check_kitchen(seed: u64) -> Set<Verdict> {
  var dice = Dice { rng: random.new(seed) }, verdicts = Set<Verdict>()
  (world, today) = (dice.world(), day("2026-01-04"))
  records = load.from_files(world.files(), today)
  (event_row, product_row) = (dice.rng.below(2), dice.rng.below(3))
  (event, product) = (["Lunch", "Supper"][event_row], stock[product_row])
  var state = App.new(records)
  for code in ["N", "S", "B", "Z"].flat_map(
    plant => [1, 2, 3, 4, 5].map(made => "{plant}0{made}")
  ) {
    on_carton = dice.one_or_more(marks)
    state.choose_product(records.events[event_row], records.products[product_row])
    state.typed_code = code
    state.look_up(today, () => records)

    var seen = List<Text>(), not_ruled_out = copy marks
    loop {
      // She's asked only while the case would be approved if the other marks were there.
      at_best = world.verdict(event, product, code, not_ruled_out)
      is_settled = at_best != :approved or world.verdict(event, product, code, seen) == :approved
      lookup = lookup_in(state)
      verdicts.add(lookup.answer.verdict)
      expect lookup.answer.verdict == if is_settled { at_best } else { :check_marks }
      expect offered_lots(lookup) == world.stand_ins(event, product)
      asked = lookup.next_mark() else break
      mark = marks.first_where(name => name.equals_no_case_ascii(asked)) else panic("it's on file")
      if on_carton.has(mark) {
        seen.push(mark)
      } else {
        not_ruled_out.retain(other => other != mark)
      }

      state.answer_mark(on_carton.has(mark))
    }

    // If the decision is left to her, every answer that she gave is in front of her.
    last = lookup_in(state)
    if last.answer.verdict == :referred {
      shown = report.marks(last.answer, last.inspection).flat_map(section => section.lines)
      given = seen.map(mark => "[yes] {mark}")
        + marks.filter(mark => not not_ruled_out.has(mark)).map(mark => "[no]  {mark}")
      expect given.all(answer => shown.any(line => line.text.equals_no_case_ascii(answer)))
    }

    // Whatever she was asked, and in whatever order, the carton decides it.
    expect (lookup_in(state).answer.verdict == :approved)
      == (world.verdict(event, product, code, on_carton) == :approved)
  }

  verdicts
}

test "every carton gets the model's verdicts and alternatives" (seed: u64) {
  _ = check_kitchen(seed)
}

test "the kitchens that are drawn often reach every verdict" {
  expect List.filled_by(100, seed => check_kitchen(u64(seed))).count(seen => seen.size == 4) >= 20
}

// A carton, what she answered about its marks, and what she was told against it.
data Carton {
  event: Text,
  product: Text,
  code: Text,
  seen: List<Text>,
  absent: List<Text>,
  told: List<Warning> = [],
}

data Warning { number: Int, agency: Text, food: Text? }

// The carton, under the policy that its event has in this world.
fn World.placed(self, carton: Carton) -> Carton {
  if not @is_swapped { return carton }
  Carton { ..carton, event: if carton.event == "Lunch" { "Supper" } else { "Lunch" } }
}

fn World.verdict_on(self, carton: Carton) -> Verdict {
  not_ruled_out = marks.filter(mark => not carton.absent.has(mark))
  at_best = @verdict(carton.event, carton.product, carton.code, not_ruled_out)
  is_proven = @verdict(carton.event, carton.product, carton.code, carton.seen) == :approved
  if at_best == :approved and not is_proven { :check_marks } else { at_best }
}

fn Reach.could_have(self, carton: Carton) -> Bool {
  made = carton.code[1..].to_int() else panic("a code ends with its day")
  if made > 4 { return @products.has(carton.product) }  // It can't be read, so it could be any lot.
  places = ["North", "South", "Elsewhere"].filter(place => match carton.code[0] {
    'B' => place != "Elsewhere"
    'Z' => true  // It could be any plant.
    else => place[0] == carton.code[0]
  })

  places.any(factory => @has(Lot { product: carton.product, factory, day: made }))
}

fn World.could_withdraw(self, carton: Carton) -> Bool {
  @notices.any(notice => {
    notice.reach.could_have(carton) and (notice.codes.is_empty() or carton.code.ends_with("5"))
  })
}

fn World.counts_against(self, letter: Letter, carton: Carton) -> Bool {
  letter.reach.could_have(carton)
    and (letter.food == "meat" or letter.food == "dairy")
    and not @wants(carton.event, letter)
}

test "a referral opens each certificate that could cover it, and says which are meat or dairy" (
  seed: u64,
) {
  var dice = Dice { rng: random.new(seed) }
  world = dice.world()
  (event_row, product) = (dice.rng.below(2), stock[dice.rng.below(3)])
  var door = Door { ..Door.new(), files: world.files(), today: day("2026-01-04") }
  door.restart()
  door.session.resize((120, 70))
  _ = door.press("{down.repeat(event_row)}\r{product}")
  for code in ["N02", "S03", "B03", "Z02", "N05"] {
    frame = door.press("\r{code}\r{["y", "n"][dice.rng.below(2)].repeat(3)}")
    if verdict_on(frame) != "REFERRED TO THE SUPERVISOR" { continue }
    carton = Carton { event: ["Lunch", "Supper"][event_row], product, code, seen: [], absent: [] }
    screen = frame.text()
    for at, letter in world.letters {
      expect screen.contains("Certificate C{at},") == letter.reach.could_have(carton)
      expect screen.contains("C{at} says it's {letter.food else ""}")
        == world.counts_against(letter, carton)
    }
  }
}

fn World.status(self, carton: Carton, let_in_at: Verdict) -> Text {
  now = @verdict_on(@placed(carton))
  if now == :not_approved { return "PULL" }
  if let_in_at == :approved {
    return if now == :approved { "APPROVED" } else { "LOOK AGAIN" }
  }

  if @upholds_acceptance(carton) { "ACCEPTED" } else { "LOOK AGAIN" }
}

fn World.upholds_acceptance(self, carton: Carton) -> Bool {
  not @is_swapped
    and not @could_withdraw(carton)
    and @warnings(carton).all(warning => carton.told.has(warning))
}

fn World.warnings(self, carton: Carton) -> List<Warning> {
  var found = List<Warning>()
  for number, letter in @letters {
    if @counts_against(letter, carton) {
      found.push(Warning { number, agency: letter.agency, food: letter.food })
    }
  }

  found
}

// The status has to name enough certificates to approve the carton, and none that has no part in
// that.
fn World.check_named(self, carton: Carton, sentence: Str) {
  numbers = sentence.trim_prefix("APPROVED by ").split(';').map(number => Text(number.trim()))
  named = numbers.map(number => {
    at = number[1..].to_int() else panic("it's a C and a position")
    expect at < @letters.size
    @letters[at]
  })

  expect World { ..self, letters: named }.verdict_on(carton) == :approved
  for letter in named {
    expect letter.reach.could_have(carton) and @wants(carton.event, letter)
  }
}

fn Dice.changed(edit self, world: World) -> World {
  match @rng.below(8) {
    0 => world
    1 => World { ..world, letters: world.letters + [@letter()] }
    2 => World {
      ..world,
      letters: world.letters.map(one => Letter { ..one, marks: @some_of(marks) }),
    }
    3 => World { ..world, notices: world.notices + [@notice()] }
    4 => World { ..world, letters: world.letters.reversed() }  // This gives them other numbers.
    5 => World { ..world, is_swapped: true }
    6 => World { ..world, letters: world.letters.map(one => Letter { ..one, food: @food() }) }
    else => @world()
  }
}

// Asks to let in a carton of each code, while the files may change under her. Then they change
// again, and are read on a later day. Returns the statuses that she saw.
fn check_deliveries(seed: u64) -> Set<Text> {
  var dice = Dice { rng: random.new(seed) }, sheet_text: Text? = none
  var expected = List<(Carton, Verdict)>()
  (world, today) = (dice.world(), day("2026-01-04"))
  (at_entry, later) = (dice.changed(world), dice.changed(world))
  records = load.from_files(world.files(), today)
  for code in ["N", "S", "B", "Z"].flat_map(plant => [2, 3, 5].map(made => "{plant}0{made}")) {
    (event_row, product_row) = (dice.rng.below(2), dice.rng.below(3))
    event = ["Lunch", "Supper"][event_row]
    var carton = Carton { event, product: stock[product_row], code, seen: [], absent: [] }
    var state = App.new(records)
    state.choose_product(records.events[event_row], records.products[product_row])
    state.typed_code = code
    state.look_up(today, () => records)
    while lookup_in(state).next_mark() is some(asked) {
      mark = marks.first_where(name => name.equals_no_case_ascii(asked)) else panic("it's on file")
      is_there = not dice.one_in(5)
      if is_there { carton.seen.push(mark) } else { carton.absent.push(mark) }
      state.answer_mark(is_there)
    }

    carton.told = world.warnings(carton)
    state.start_letting_in()
    for reply in ["1", "A reason"] {
      if edit state.step is :answered(_, :asking(question)) { question.typed = reply }
      state.enter_reply(
        today,
        () => records,
        change => {
          var files = at_entry.files()
          if sheet_text is some(text) { files["deliveries.csv"] = text }
          sheet_text = store.changed_sheet(files, change, today) catch _ {
            return :refused(:answer_changed)
          }

          :saved
        },
      )
    }

    verdict = world.verdict_on(carton)
    is_let_in = [world, at_entry].all(papers => {
      papers.verdict_on(papers.placed(carton)) == verdict
        and (verdict == :approved or (verdict == :referred and papers.upholds_acceptance(carton)))
    })

    expect (state.step is :answered(_, :recorded(_))) == is_let_in
    if is_let_in { expected.push((carton, verdict)) }
  }

  var files = later.files()
  if sheet_text is some(text) { files["deliveries.csv"] = text }
  entries = load.from_files(files, day("2026-03-01")).deliveries
  statuses = entries.map(entry => delivery_report.status(entry))
  expect statuses == expected.map(((carton, verdict)) => later.status(carton, verdict))
  for at, entry in entries {
    if statuses[at] == "APPROVED" {
      later.check_named(later.placed(expected[at].0), delivery_report.status_sentence(entry))
    }
  }

  Set.of(statuses)
}

test "what's let in, and how it later stands, are as the model has them" (seed: u64) {
  _ = check_deliveries(seed)
}

test "the deliveries that are drawn often reach every status" {
  seen = List.filled_by(100, seed => check_deliveries(u64(seed)))
  for status in ["APPROVED", "ACCEPTED", "LOOK AGAIN", "PULL"] {
    expect seen.count(statuses => statuses.has(status)) >= 10
  }
}
