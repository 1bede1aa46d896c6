// Builds the kitchen's records from its folder of CSV files. One mistake anywhere refuses them all,
// since the row that's wrong could be the one that withdraws a lot.
import io
import unicode { name_key }
import ./days { Day }
import ./delivery_sheet
import ./kitchen { Event, Kitchen, Product }
import ./ledger { Recorded }
import ./lot_code { BadPattern, Code, Pattern }
import ./makers { Maker, Plant, Scheme }
import ./papers { Certificate, Scope, Status, Withdrawal }
import ./policies { Allowance, Policy }
import ./sheet { Mistake, Row }

const file_names = [
  "events.csv", "policy.csv", "products.csv", "plants.csv", "lot_codes.csv", "certificates.csv",
  "withdrawals.csv",
]

// The text of each file, by its name. There's no deliveries.csv until something is let in.
pub type Files = Map<Text, Text>

pub fn from_folder(folder: Path, today: Day) -> Kitchen {
  name = delivery_sheet.file_name
  contents = io.read("{folder}/{name}") catch e {
    if e.reason is :missing { return from_files(read_files(folder, none), today) }
    fail Mistake { file: name, message: "{e.reason}" }
  }

  from_files(read_files(folder, contents), today)
}

// The caller reads deliveries.csv, since it may be about to replace it.
pub fn read_files(folder: Path, deliveries: [u8]?) -> Files {
  var files = Files()
  for name in file_names {
    files[name] = io.read_text("{folder}/{name}") catch e {
      fail Mistake { file: name, message: "{e.reason}" }
    }
  }

  if deliveries is some(contents) {
    name = delivery_sheet.file_name
    files[name] = contents.utf8() else fail Mistake { file: name, message: "it isn't UTF-8" }
  }

  files
}

pub fn from_files(files: Files, today: Day) -> Kitchen {
  var spellings = Spellings {}
  events = read_events(files, read_policies(files, edit spellings))
  var products = read_products(files, read_makers(files))
  add_certificates(files, edit products, edit spellings)
  add_withdrawals(files, edit products, today)
  catalog = products.values()
  entries = ledger.judge_all(read_deliveries(files), events, catalog)
  Kitchen { events, products: catalog, deliveries: entries }
}

fn read_deliveries(files: Files) -> List<Recorded> {
  delivery_sheet.read_all(files.get(delivery_sheet.file_name) else return [])
}

fn rows_of(files: Files, name: Str, columns: [Str]) -> List<Row> {
  sheet.rows(name, files.get(name) else panic("each of `file_names` was read"), columns)
}

// Gives each agency, standard and mark the spelling that it first had, whatever its capitals, so
// that the rules can compare them exactly.
type Spellings { by_key: Map<Text, Text> = Map() }

fn Spellings.usual(edit self, name: Str) -> Text { @by_key.get_or_insert(name_key(name), name) }

// Reads a list that's empty only if the cell says "none". Returns none for a blank.
fn stated_list(row: Row, column: Str, edit spellings: Spellings) -> List<Text>? {
  if name_key(row.cell(column)) == "none" { return [] }
  items = row.items(column).map(item => spellings.usual(item))
  if items.is_empty() { none } else { items }
}

fn read_status(row: Row) -> Status {
  text = row.required("status")
  Status.from_name(name_key(text))
    else fail row.mistake("\"status\" should be meat, dairy or pareve, not {text}")
}

// Returns the policies by the `name_key` of their names.
fn read_policies(files: Files, edit spellings: Spellings) -> Map<Text, Policy> {
  var found = Map<Text, Policy>()
  for row in rows_of(files, "policy.csv", ["policy", "status", "agencies", "standards"]) {
    name = row.required("policy")
    allowance = Allowance {
      status: read_status(row),
      agencies: row.required_items("agencies").map(agency => spellings.usual(agency)),
      standards: stated_list(row, "standards", edit spellings)
        else fail row.mistake("\"standards\" is blank: write none if none are needed"),
    }

    found.get_or_insert(name_key(name), Policy { name, allowances: [] }).allowances.push(allowance)
  }

  found
}

fn read_events(files: Files, known_policies: Map<Text, Policy>) -> List<Event> {
  var events = Map<(Text, Day), Event>()
  for row in rows_of(files, "events.csv", ["event", "date", "policy"]) {
    (name, day) = (row.required("event"), row.day("date"))
    if events.has((name_key(name), day)) { fail row.mistake("the event {name} is listed twice") }
    wanted = row.required("policy")
    policy =
      known_policies.get(name_key(wanted)) else fail row.mistake("{wanted} isn't in policy.csv")
    events[(name_key(name), day)] = Event { name, day, policy }
  }

  events.values()
}

// Returns the makers by the `name_key` of their names.
fn read_makers(files: Files) -> Map<Text, Maker> {
  var found = Map<Text, Maker>()
  plant_rows = rows_of(files, "plants.csv", ["maker", "plant", "codes"])
  for row in plant_rows {
    name = row.required("maker")
    edit maker = found.get_or_insert(name_key(name), Maker { name })
    maker.plants.push(read_plant(row, maker))
  }

  for row in rows_of(files, "lot_codes.csv", [
    "maker", "pattern", "plants", "used_from", "used_to",
  ]) {
    name = row.required("maker")
    edit maker = found.get(name_key(name)) else fail row.mistake("{name} isn't in plants.csv")
    maker.schemes.push(read_scheme(row, maker))
  }

  for row in plant_rows { check_codes(row, found[name_key(row.cell("maker"))]) }

  found
}

// A mistyped code would match no carton, and leave another plant that prints it to be judged alone.
fn check_codes(row: Row, maker: Maker) {
  if not maker.schemes.any(scheme => scheme.pattern.tells_plant()) { return }
  for code in row.items("codes") {
    if not maker.schemes.any(scheme => scheme.pattern.has_room_for(Code(code).text)) {
      fail row.mistake(
        "the code {code} fits no pattern of {maker.name}: put ; between codes, and keep any first 0"
      )
    }
  }
}

fn read_plant(row: Row, maker: Maker) -> Plant {
  name = row.required("plant")
  if plant_named(maker, name) is not none { fail row.mistake("the plant {name} is listed twice") }
  Plant { name, codes: row.items("codes").map(code => Code(code).text) }
}

fn plant_named(maker: Maker, name: Str) -> read Plant? {
  maker.plants.first_where(plant => name_key(plant.name) == name_key(name))
}

// The plants that a row lists, spelled as plants.csv has them. Returns none for a blank.
fn listed_plants(row: Row, maker: Maker) -> List<Text>? {
  if row.items("plants").is_empty() { return none }
  row.items("plants").map(name => {
    plant = plant_named(maker, name)
      else fail row.mistake("plants.csv has no plant {name} for {maker.name}")
    plant.name
  })
}

fn read_scheme(row: Row, maker: Maker) -> Scheme {
  pattern = Pattern.parse(row.required("pattern")) catch BadPattern(bad) {
    fail row.mistake("the pattern can't be read: {bad.reason}")
  }

  plants = listed_plants(row, maker) else []
  if pattern.tells_plant() != plants.is_empty() {
    fail row.mistake("give either a [P] in the pattern or the \"plants\" that use it")
  }

  (_, used_to) = row.day_range("used_from", "used_to")
  Scheme { pattern, plants, used_from: row.day("used_from"), used_to }
}

// Returns the products by the `name_key` of their ids.
fn read_products(files: Files, known_makers: Map<Text, Maker>) -> Map<Text, Product> {
  shared_makers = Map.of_pairs(known_makers.map((key, maker) => (key, Frozen.of(maker))))
  var products = Map<Text, Product>()
  for row in rows_of(files, "products.csv", ["product", "name", "maker", "kind"]) {
    id = row.required("product")
    if products.has(name_key(id)) { fail row.mistake("the product {id} is listed twice") }

    // A maker that isn't on file has no patterns, so its cartons are all referred.
    maker = row.required("maker")
    products[name_key(id)] = Product {
      id,
      name: row.required("name"),
      maker: shared_makers.get(name_key(maker)) else Frozen.of(Maker { name: maker }),
      kind: name_key(row.required("kind")),
    }
  }

  products
}

fn add_certificates(files: Files, edit products: Map<Text, Product>, edit spellings: Spellings) {
  columns = [
    "certificate", "agency", "products", "plants", "made_from", "made_to", "status", "standards",
    "marks",
  ]
  for row in rows_of(files, "certificates.csv", columns) {
    (made_from, made_to) = row.day_range("made_from", "made_to")
    for id in row.required_items("products") {
      edit product = products.get(name_key(id)) else fail row.mistake("{id} isn't in products.csv")
      product.papers.certificates.push(Frozen.of(Certificate {
        number: row.required("certificate"),
        agency: spellings.usual(row.required("agency")),
        plants: listed_plants(row, product.maker),
        made_from,
        made_to,
        status: if row.cell("status").is_empty() { none } else { read_status(row) },
        standards: stated_list(row, "standards", edit spellings) else [],
        marks: stated_list(row, "marks", edit spellings),
      }))
    }
  }
}

fn add_withdrawals(files: Files, edit products: Map<Text, Product>, today: Day) {
  columns = ["notice", "products", "plants", "made_from", "made_to", "lots", "reason"]
  for row in rows_of(files, "withdrawals.csv", columns) {
    for id in row.required_items("products") {
      edit product = products.get(name_key(id)) else fail row.mistake("{id} isn't in products.csv")
      product.papers.withdrawals.push(Frozen.of(Withdrawal {
        notice: row.required("notice"),
        scope: read_scope(row, product.maker, today),
        reason: row.cell("reason"),
      }))
    }
  }
}

fn read_scope(row: Row, maker: Maker, today: Day) -> Scope {
  plants = listed_plants(row, maker)
  (made_from, made_to) = row.day_range("made_from", "made_to")
  lots = row.items("lots")
  if lots.is_empty() { return :production(plants, made_from, made_to) }
  if plants is not none or made_from is not none or made_to is not none {
    fail row.mistake("give \"lots\" in one row, and plants or dates in another")
  }

  :lots(lots.map(lot => read_lot(row, lot, maker, today)))
}

// A code that's cut short or mistyped would match no carton, and so withdraw nothing.
fn read_lot(row: Row, lot: Str, maker: Maker, today: Day) -> Code {
  claim succeeds
    == (maker.schemes.is_empty()
      or any scheme in maker.schemes { makers.has_made(maker, scheme, Code(lot), today) })
  claim if succeeds { result == Code(lot) }

  code = Code(lot)
  if maker.schemes.is_empty() or maker.could_have_made(code, today) { return code }
  problem = if maker.schemes.all(scheme => scheme.pattern.read(code) is none) {
    "fits no pattern of {maker.name}: give its whole code, or its plant and dates"
  } else if maker.readings(code, today).is_empty() {
    "stands for no day up to {days.shown(today)} when {maker.name} printed such codes"
  } else {
    "is from a plant that plants.csv doesn't have for {maker.name}"
  }

  fail row.mistake("the lot {lot} {problem}")
}
