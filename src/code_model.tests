// Compares the way from lot_codes.csv to a code's readings with a model that's written from
// README.md's table. The model has its own calendar, and prints a code for each day in it.
import random
import ./alternatives
import ./days
import ./fixtures { day, sample_files, sample_today }
import ./load
import ./lot_code { Code }
import ./makers { Reading }
import ./sheet { Mistake }

data Date { year: Int, month: Int, day: Int, day_of_year: Int, week_year: Int = 0, week: Int = 0 }

// From Monday 2015-12-28 to a week after the sample's today, so that a decade comes round.
const calendar = whole_weeks(577)

fn whole_weeks(count: Int) -> List<Date> {
  var dates: List<Date> = [Date { year: 2015, month: 12, day: 28, day_of_year: 362 }]
  while dates.size < 7 * count { dates.push(dates[dates.size - 1].next()) }
  List.filled_by(dates.size, at => {
    thursday = dates[at - at % 7 + 3]
    Date { ..dates[at], week_year: thursday.year, week: (thursday.day_of_year + 6) / 7 }
  })
}

fn Date.next(self) -> Date {
  february = if @year % 4 == 0 { 29 } else { 28 }
  lengths = [31, february, 31, 30, 31, 30, 31, 31, 30, 31, 30, 31]
  tomorrow = Date { ..self, day: @day + 1, day_of_year: @day_of_year + 1 }
  if @day < lengths[@month - 1] { return tomorrow }
  if @month < 12 { return Date { ..tomorrow, month: @month + 1, day: 1 } }
  Date { year: @year + 1, month: 1, day: 1, day_of_year: 1 }
}

fn day_at(position: Int) -> Int { day("2015-12-28") + position }

// `from` and `to` are positions in the calendar.
data Style { fields: List<Text>, from: Int, to: Int? }

fn pick(edit rng: random.Rng, choices: [Str]) -> Text { choices[rng.below(choices.size)] }

fn Style.draw(edit rng: random.Rng) -> Style {
  date = pick(edit rng, [
    "[MM] [DD]", "[MMM] [DD]", "[A-L] [DD]", "[A-M] [DD]", "[DDD]", "[WW]", "[MM]", "[DD]", "",
  ])
  year = pick(edit rng, ["[YYYY]", "[YY]", "[Y]", ""])
  plant = pick(edit rng, ["[P]", "[PP]", "[P] [P]", ""])
  other = pick(edit rng, ["L", "7", "#", "?", "# ?"])
  var fields = "{date} {year} {plant} {other}".words().map(word => Text(word))
  rng.shuffle(edit fields)
  from = if rng.below(2) == 0 { 0 } else { rng.below(calendar.size) }
  Style {
    fields,
    from,
    to: if rng.below(3) == 0 { from + rng.below(calendar.size - from) } else { none },
  }
}

fn Style.has_plant(self) -> Bool { @fields.has("[P]") or @fields.has("[PP]") }

fn Style.row(self, edit rng: random.Rng) -> Text {
  pattern = @fields.join(pick(edit rng, ["", "-", " ", "/"]))
  written: Text = if rng.below(2) == 0 { pattern } else { pattern.lower_ascii() }
  plants: Str = if @has_plant() { "" } else { "north; West" }
  to = @to.map(last => days.shown(day_at(last))) else ""
  "Acme,{written},{plants},{days.shown(day_at(@from))},{to}\n"
}

// What's printed on a day, with # and ? left in, and @ for each character of the plant's code.
fn Style.stamp(self, date: Date) -> Text {
  year = if @fields.has("[WW]") { date.week_year } else { date.year }
  month = date.month
  @fields
    .map(field => match field {
      "[YYYY]" => "{year}"
      "[YY]" => Text("{year}"[2..])
      "[Y]" => Text("{year}"[3..])
      "[MM]" => month.zero_pad(2)
      "[MMM]" => Text("JANFEBMARAPRMAYJUNJULAUGSEPOCTNOVDEC"[3 * month - 3..3 * month])
      "[A-L]" => Text("ABCDEFGHIJKL"[month - 1..month])
      "[A-M]" => Text("ABCDEFGHJKLM"[month - 1..month])
      "[DD]" => date.day.zero_pad(2)
      "[DDD]" => date.day_of_year.zero_pad(3)
      "[WW]" => date.week.zero_pad(2)
      "[P]" => "@"
      "[PP]" => "@@"
      else => field
    })
    .join("")
}

// Returns the plant's code, or none if the code isn't one that this stamp could leave.
fn plant_code(code: Str, stamp: Str) -> Text? {
  if code.size != stamp.size { return none }
  var found = ""
  for at, wanted in stamp.bytes {
    match wanted {
      '@' => found.add(code[at..at + 1])
      '?' => {}
      '#' => if code[at] is not '0'..='9' { return none }
      else => if code[at] != wanted { return none }
    }
  }

  found
}

const plant_rows = "Acme,North,n; 1; N-1\nAcme,South,1; 11; 1N\nAcme,East,E\nAcme,West,\n"

// These let plant codes of both lengths be on file. No code that's drawn has an X.
const other_patterns = "Acme,X[P],,2010-01-01,2010-12-31\nAcme,X[PP],,2010-01-01,2010-12-31\n"

table plants_called(code: Str) -> List<Text> {
  ""           => ["North", "West"]
  "N" or "N1"  => ["North"]
  "11" or "1N" => ["South"]
  "1"          => ["North", "South"]
  "E"          => ["East"]
  else         => []
}

fn expected_readings(styles: [Style], code: Str) -> Set<Reading> {
  var found = Set<Reading>()
  for style in styles {
    for at in style.from..min((style.to else calendar.size) + 1, calendar.size - 7) {
      printed = plant_code(code, style.stamp(calendar[at])) else continue
      names = plants_called(printed)
      if names.is_empty() {
        found.add(Reading { origin: :unlisted(printed), day: day_at(at) })
      }

      for name in names { found.add(Reading { origin: :plant(name), day: day_at(at) }) }
    }
  }

  found
}

// A code that this style prints, often near the end of a period, and now and then with a slip in
// it.
fn Style.draw_code(self, edit rng: random.Rng) -> Text {
  edges = [@from, @to else @from, calendar.size - 8, rng.below(calendar.size)]
  at = (edges[rng.below(edges.size)] + rng.below(3) - 1).clamp(0, calendar.size - 1)
  var code = ""
  for wanted in @stamp(calendar[at]).bytes {
    code.add(match wanted {
      '#' => pick(edit rng, ["0", "1", "9"])
      '?' | '@' => pick(edit rng, ["1", "N", "N", "Z"])
      _ if rng.below(20) == 0 => pick(edit rng, ["", "0", "3", "I", "11"])
      else => "{Char(wanted)}"
    })
  }

  code
}

fn draw_styles(edit rng: random.Rng) -> List<Style> {
  first = Style.draw(edit rng)

  // The second pattern has the same fields in another order, so that codes often fit both.
  var second = Style { ..Style.draw(edit rng), fields: first.fields }
  rng.shuffle(edit second.fields)
  if rng.below(2) == 0 { [first, second] } else { [first] }
}

// The sample's files, and a product X whose maker prints in these styles.
fn files_with(styles: [Style], edit rng: random.Rng) -> load.Files {
  var files = sample_files()
  files["plants.csv"].add(plant_rows)
  files["lot_codes.csv"].add(other_patterns)
  files["products.csv"].add("X,Flour,Acme,flour\n")
  for style in styles { files["lot_codes.csv"].add(style.row(edit rng)) }
  files
}

test "a code has the model's readings, and can be withdrawn if one is on file" (seed: u64) {
  var rng = random.new(seed)
  styles = draw_styles(edit rng)
  var files = files_with(styles, edit rng)
  maker = load.from_files(files, sample_today()).products[8].maker

  code = styles[rng.below(styles.size)].draw_code(edit rng)
  expected = expected_readings(styles, code)
  typed = Code(" {code.lower_ascii()}.")
  readings = maker.readings(typed, sample_today())
  expect Set.of(readings) == expected and readings.size == expected.size

  files["withdrawals.csv"].add("W,X,,,,-{code},\n")
  if expected.any(reading => reading.origin is :plant(_)) {
    expect load.from_files(files, sample_today()).products[8].papers.withdrawals[0].scope
      == :lots([typed])
  } else {
    expect load.from_files(files, sample_today()) fails Mistake { file: "withdrawals.csv", .. }
  }
}

// Each plant and day up to today that some carton's code would be read as.
fn readable_lots(styles: [Style]) -> Set<Reading> {
  var found = Set<Reading>()
  for style in styles {
    room = style.stamp(calendar[0]).count("@")
    names = ["", "N", "1", "E", "N1", "11", "1N"]
      .filter(printed => printed.size == room)
      .flat_map(printed => plants_called(printed))
    for at in style.from..min((style.to else calendar.size) + 1, calendar.size - 7) {
      for name in names { found.add(Reading { origin: :plant(name), day: day_at(at) }) }
    }
  }

  found
}

test "certified production is offered exactly where a carton of it could be read" (seed: u64) {
  var rng = random.new(seed)
  styles = List.filled_by(rng.below(4), _ => Style.draw(edit rng))
  var files = files_with(styles, edit rng)
  files["certificates.csv"].add(
    "C,Harbor Vaad,X,North; South; East; West,2015-01-01,2028-01-01,pareve,none,none\n"
  )

  records = load.from_files(files, sample_today())
  offers = alternatives.offers(records.products, "flour", records.events[1].policy, sample_today())
  var offered = Set<Reading>()
  for source in offers.flat_map(offer => offer.sources) {
    for period in source.periods {
      for made in period.first..=period.last {
        offered.add(Reading { origin: :plant(source.plant), day: made })
      }
    }
  }

  expect offered == readable_lots(styles)
}

expect day_at(calendar.size - 8) == sample_today()
