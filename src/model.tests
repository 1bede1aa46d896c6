// Compares the whole way from the files to a verdict with a model that's written from SPEC.md. The
// model reads no codes. It prints one for each lot that could exist, and keeps those that match.
import ./answers { Verdict }
import ./fixtures { day }
import ./load
import ./lookups { Lookup }
import ./lot_code { Code }

// The world has two plants, and nine days: the first three of January, February and March 2026.
type Factory = north | south
type Third = Int where 1 <= it <= 3
type Food = pareve | dairy

data Made { month: Third, day: Third }
data Lot { factory: Factory, made: Made }
data Letter { factory: Factory, from: Third, to: Third?, food: Food, is_trusted: Bool }

type Notice = of_lot(Lot) | of_month(Factory?, Third)

data World { letters: List<Letter>, notice: Notice?, swaps_day_and_month: Bool }

fn printed(factory: Factory, first: Int, second: Int) -> Text {
  "{factory.name.first_bytes(1)}-0{first}0{second}26"
}

fn usual_code(lot: Lot) -> Text { printed(lot.factory, lot.made.day, lot.made.month) }

fn World.files(self) -> load.Files {
  var patterns = "maker,pattern,plants,used_from,used_to\nAcme,[P][DD][MM][YY],,2026-01-01,\n"
  if @swaps_day_and_month { patterns.add("Acme,[P][MM][DD][YY],,2026-01-01,\n") }

  var letters = "certificate,agency,products,plants,made_from,made_to,status,standards,marks\n"
  for letter in @letters {
    agency = if letter.is_trusted { "Trusted" } else { "Other" }
    to = if letter.to is some(month) { "2026-0{month}-03" } else { "" }
    letters.add(
      "C,{agency},X,{letter.factory.name},2026-0{letter.from}-01,{to},{letter.food.name},,symbol\n"
    )
  }

  notice = match @notice {
    none => ""
    some(:of_lot(lot)) => "W,X,,,,{usual_code(lot)},\n"
    some(:of_month(factory, month)) =>
      "W,X,{factory?.name else ""},2026-0{month}-01,2026-0{month}-03,,\n"
  }

  Map.of_pairs([
    ("events.csv", "event,date,policy\nFeast,2026-04-01,Meat\n"),
    ("policy.csv", "policy,status,agencies,standards\nMeat,pareve,Trusted,none\n"),
    ("products.csv", "product,name,maker,kind\nX,Flour,Acme,flour\n"),
    ("plants.csv", "maker,plant,codes\nAcme,North,N\nAcme,South,S\n"),
    ("lot_codes.csv", patterns),
    ("certificates.csv", letters),
    ("withdrawals.csv", "notice,products,plants,made_from,made_to,lots,reason\n{notice}"),
  ])
}

fn World.verdict_for(self, lot: Lot, has_symbol: Bool) -> Verdict {
  if @notice is some(:of_month(factory, month))
      and (factory else lot.factory) == lot.factory
      and month == lot.made.month {
    return :not_approved
  }

  about = @letters.filter(
    letter => letter.factory == lot.factory and letter.from <= lot.made.month <= (letter.to else 3)
  )
  wanted = about.filter(letter => letter.is_trusted and letter.food == :pareve)
  if wanted.is_empty() or not has_symbol { return :not_approved }  // Every letter needs the symbol.
  if about.any(letter => letter.food == :dairy) { return :referred }
  if wanted.all(letter => letter.to is none) { :referred } else { :approved }
}

fn World.verdict(self, code: Str, has_symbol: Bool) -> Verdict {
  if @notice is some(:of_lot(lot)) and usual_code(lot) == code { return :not_approved }
  lots = all_lots().filter(lot => {
    usual_code(lot) == code
      or (@swaps_day_and_month and printed(lot.factory, lot.made.month, lot.made.day) == code)
  })

  // She's asked about the symbol only if it's all that's left to know.
  is_asked = lots.all(lot => @verdict_for(lot, has_symbol: true) == :approved)
  verdicts = lots.map(lot => @verdict_for(lot, has_symbol or not is_asked))
  if verdicts.all(verdict => verdict == verdicts[0]) { verdicts[0] } else { :referred }
}

fn all_lots() -> List<Lot> {
  var lots = List<Lot>()
  for factory in Factory.all {
    for month in 1..=3 {
      for day_of_month in 1..=3 {
        lots.push(Lot { factory, made: Made { month, day: day_of_month } })
      }
    }
  }

  lots
}

test "every carton gets the model's verdict" (drawn: World, has_symbol: Bool) {
  // A period that ends before it begins is refused on loading, as load.tests shows.
  letters = drawn.letters.filter(letter => letter.from <= (letter.to else 3)).first_items(4).list()
  world = World { ..drawn, letters }
  records = load.from_files(world.files(), day("2026-04-01"))
  for lot in all_lots() {
    code = usual_code(lot)
    var lookup = Lookup(
      records.events[0],
      records.products[0],
      Code(code),
      records.products,
      day("2026-04-01"),
    )
    lookup.answer_mark(has_symbol)
    expect lookup.answer.verdict == world.verdict(code, has_symbol)
  }
}
