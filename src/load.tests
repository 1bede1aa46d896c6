import random
import ./fixtures { day, sample_with }

// What loading says when `row` is added to one of the sample's files.
fn mistake_with(file: Str, row: Str) -> Text {
  _ = sample_with(file, row) catch e { return e.message }
  "none"
}

test "a product is listed once" {
  expect mistake_with("products.csv", "chip-10,Chips,Corvane,chocolate")
    == "the product chip-10 is listed twice"
}

test "a product has its maker's plants and patterns" {
  maker = fixtures.sample_kitchen().products[6].maker
  expect maker.plants[0] == Plant { name: "Salerno", codes: ["SA", "S1"] }
  expect maker.schemes.map(scheme => scheme.pattern.text) == ["[PP] [YY][DDD]?"]
}

test "a plant is listed once" {
  expect mistake_with("plants.csv", "CORVANE,ghent,H") == "the plant ghent is listed twice"
}

test "a plant's code has to fit a pattern, once its maker has one that prints the plant" {
  expect mistake_with("plants.csv", "Elm Hollow,Utica,7")
    == "the code 7 fits no pattern of Elm Hollow: put ; between codes, and keep any first 0"
  expect mistake_with("plants.csv", each("Seaside,Hull,7", "Dunmere Dairy,Utica,7")) == "none"
}

type CodeCharacter = letter | digit | semicolon | space | slash | comma | ampersand | accented

table typed_as(character: CodeCharacter) -> Str {
  :letter    => "n"
  :digit     => "2"
  :semicolon => ";"
  :space     => " "
  :slash     => "/"
  :comma     => ","
  :ampersand => "&"
  :accented  => "é"
}

test "a plant is loaded exactly when a carton with each of its codes would be read as from it" (
  characters: List<CodeCharacter>,
) {
  cell = characters.first_items(6).map(character => typed_as(character)).join("")
  codes = cell.split(';').filter(code => not code.is_blank())

  // Alder Cocoa's one pattern ends with the plant's code.
  var maker = copy fixtures.sample_kitchen().products[0].maker.value
  maker.plants = [Plant { name: "Lyon", codes: codes.map(code => Code(code).text) }]
  are_all_read = codes.all(code => {
    maker.readings(Code("L6307{code}"), fixtures.sample_today())
      == [makers.Reading { origin: :plant("Lyon"), day: day("2026-11-03") }]
  })

  expect (mistake_with("plants.csv", "Alder Cocoa,Lyon,\"{cell}\"") == "none") == are_all_read
}

test "a pattern that might be left unused is refused" {
  either = `give either a [P] in the pattern or the "plants" that use it`
  (row, message) = each(
    ("Corvain,[P][YY],,2020-01-01,", "Corvain isn't in plants.csv"),
    ("Corvane,[P][YYY],,2020-01-01,", "the pattern can't be read: there's no field [YYY]"),
    ("Corvane,[YY],,2020-01-01,", either),
    ("Corvane,[P][YY],Ghent,2020-01-01,", either),
    ("Corvane,[YY],Reno,2020-01-01,", "plants.csv has no plant Reno for Corvane"),
    ("Corvane,[P][YY],,,", `"used_from" is blank`),
    ("Corvane,[P][YY],,2020-01-02,2020-01-01", `"used_from" is after "used_to"`),
    ("corvane,[YY],ghent; PARMA,2020-01-01,2020-01-01", "none"),
  )
  expect mistake_with("lot_codes.csv", row) == message
}

fn certificate_from(row: Str) -> Frozen<Certificate> {
  sample_with("certificates.csv", row).products[0].papers.certificates.last()
    else panic("it was added")
}

test "a certificate is read with the spellings that the other files use" {
  loaded =
    certificate_from("X,HARBOR vaad,chip-10,tema; LILLE,2026-01-01,2026-02-01,Meat,GLATT,None")
  expect loaded == Frozen.of(Certificate {
    number: "X",
    agency: "Harbor Vaad",
    plants: ["Tema", "Lille"],
    made_from: day("2026-01-01"),
    made_to: day("2026-02-01"),
    status: :meat,
    standards: ["glatt"],
    marks: [],
  })
}

test "a certificate's blanks stay blank" {
  loaded = certificate_from("X,Harbor Vaad,CHIP-10, ; ,,,,, ;")
  expect loaded.plants is none and loaded.made_from is none and loaded.made_to is none
  expect loaded.status is none and loaded.standards.is_empty() and loaded.marks is none
}

test "only the word none, by itself, says that no mark is needed" {
  cell = each("No dairy sticker", "none yet", "none; Seal", "n/a", "-")
  expect certificate_from("X,Harbor Vaad,CHIP-10,,,,,,{cell}").marks?.join("; ") == cell
}

test "capitals don't matter in names that have accents" {
  var files = fixtures.sample_files()
  files["policy.csv"].add("Fête,meat,Vaad Montréal,none\nFÊTE,pareve,VAAD MONTRÉAL,none\n")
  files["events.csv"].add("Gala,2027-02-01,fête\n")
  files["plants.csv"].add("Crémerie,Québec,Q\n")
  files["products.csv"].add("É-1,Butter,CRÉMERIE,butter\n")
  files["withdrawals.csv"].add("W,é-1,QUÉBEC,,,,\n")
  records = from_files(files, fixtures.sample_today())
  expect records.events[4].policy.allowances.flat_map(allowance => allowance.agencies)
    == ["Vaad Montréal", "Vaad Montréal"]
  expect records.products[8].papers.withdrawals[0].scope == :production(["Québec"], none, none)
}

test "a notice with only products withdraws all of each" {
  products = sample_with("withdrawals.csv", "W,BAR-2; CHUNK-5,,,,,").products
  expect products[each(1, 2)].papers.withdrawals[0].scope == :production(none, none, none)
}

test "a notice that might miss its lots is refused" {
  apart = `give "lots" in one row, and plants or dates in another`
  (row, message) = each(
    ("W,,,,,,", `"products" is blank`),
    ("W,BAR-2; BAR-3,,,,,", "BAR-3 isn't in products.csv"),
    ("W,BAR-2,Gent,,,,", "plants.csv has no plant Gent for Corvane"),
    ("W,BAR-2,,2026-02-01,2026-01-01,,", `"made_from" is after "made_to"`),
    ("W,BAR-2,,1/2/26,,,", `"made_from" should be a date such as 2027-01-31, not 1/2/26`),
    ("W,BAR-2,Ghent,,,2640G1,", apart),
    ("W,BAR-2,,2026-01-01,,2640G1,", apart),
    ("W,BAR-2,,,2026-01-01,2640G1,", apart),
    (
      "W,BAR-2,,,,2640G1; 2641G,",
      "the lot 2641G fits no pattern of Corvane: give its whole code, or its plant and dates",
    ),
  )
  expect mistake_with("withdrawals.csv", row) == message
}

test "a withdrawn lot of the right shape is refused if no carton could bear it" {
  no_day = "stands for no day up to 2027-01-10 when Alder Cocoa printed such codes"
  (lot, problem) = each(
    ("L6703N2", no_day),  // There's no day 703.
    ("L6366N2", no_day),  // 2026 had 365 days.
    ("L7011N2", no_day),  // This is tomorrow.
    ("L0366N2", no_day),  // This is the day before the pattern came into use.
    ("L6307N3", "is from a plant that plants.csv doesn't have for Alder Cocoa"),
  )
  expect mistake_with("withdrawals.csv", "W,CHIP-10,,,,L6307N2; {lot},")
    == "the lot {lot} {problem}"
}

test "a lot can be withdrawn if it has any reading, or if its maker has no pattern" {
  lots = each("CHIP-10,,,,L7010N2; L1001F1", "CHUNK-5,,,,A123126; A311226", "BAR-2,,,,2701G1")
  expect mistake_with("withdrawals.csv", "W,{lots},") == "none"

  var files = fixtures.sample_files()
  files["products.csv"].add("H-1,Herring,Seaside,fish\n")
  files["withdrawals.csv"].add("W,H-1,,,,77-x,\n")
  herring = from_files(files, fixtures.sample_today()).products[8]
  expect herring.papers.withdrawals[0].scope == :lots([Code("77X")])
}

test "a mistake in a certificate, a policy or an event is refused" {
  (file, row, message) = each(
    ("certificates.csv", "X,A,BAR-3,,,,,,", "BAR-3 isn't in products.csv"),
    ("certificates.csv", "X,,BAR-2,,,,,,", `"agency" is blank`),
    ("certificates.csv", "X,A,BAR-2,,,,DE,,", `"status" should be meat, dairy or pareve, not DE`),
    ("policy.csv", "Meat,meat,A,", `"standards" is blank: write none if none are needed`),
    ("policy.csv", "Meat,meat,;,none", `"agencies" is blank`),
    ("events.csv", "adler wedding,2027-01-10,Dairy", "the event adler wedding is listed twice"),
    ("events.csv", "Gala,2027-02-01,Fish", "Fish isn't in policy.csv"),
  )
  expect mistake_with(file, row) == message
}

// What a word processor, a web page or a Hebrew keyboard may give for each of these.
table look_alikes(character: Char) -> List<Text> {
  ' '  => ["\u{a0}", "\u{202f}", "\u{2009} "]
  '-'  => ["\u{2010}", "\u{2011}", "\u{2013}", "\u{2014}", "\u{2212}", "\u{5be}"]
  '\'' => ["\u{2018}", "\u{2019}", "\u{2bc}", "\u{5f3}"]
  else => []
}

const invisibles: List<Text> = ["\u{ad}", "\u{200b}", "\u{200f}", "\u{202b}", "\u{feff}"]

fn as_if_pasted(text: Str, edit rng: random.Rng) -> Text {
  var pasted = ""
  for character in text.chars {
    choices = ["{character}"] + look_alikes(character)
    pasted.add(choices[rng.below(choices.size)])
    if unicode.is_letter(character) and rng.below(10) == 0 {
      pasted.add(invisibles[rng.below(invisibles.size)])
    }
  }

  pasted
}

test "files that look the same are loaded the same" (seed: u64) {
  var rng = random.new(seed), files = fixtures.sample_files()
  for name in files.keys() { files[name] = as_if_pasted(files[name], edit rng) }
  expect from_files(files, fixtures.sample_today()) == fixtures.sample_kitchen()
}
