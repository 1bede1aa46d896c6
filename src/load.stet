// Builds the kitchen's records from its folder of CSV files. One mistake anywhere refuses them all,
// since the row that's wrong could be the one that withdraws a lot.
import io
import unicode { name_key }
import ./kitchen { Event, Kitchen, Product }
import ./lot_code { BadPattern, Code, Pattern }
import ./makers { Maker, Plant, Scheme }
import ./sheet { Mistake, Row }

const file_names = ["events.csv", "products.csv", "plants.csv", "lot_codes.csv"]

// The text of each file, by its name.
pub type Files = Map<Text, Text>

pub fn from_folder(folder: Path) -> Kitchen {
  var files = Files()
  for name in file_names {
    files[name] = io.read_text("{folder}/{name}") catch e {
      fail Mistake { file: name, message: "{e.reason}" }
    }
  }

  from_files(files)
}

pub fn from_files(files: Files) -> Kitchen {
  products = read_products(files, read_makers(files))
  Kitchen { events: read_events(files), products: products.values() }
}

fn rows_of(files: Files, name: Str, columns: [Str]) -> List<Row> {
  sheet.rows(name, files.get(name) else panic("each of `file_names` was read"), columns)
}

fn read_events(files: Files) -> List<Event> {
  rows_of(files, "events.csv", ["event", "date"])
    .map(row => Event { name: row.required("event"), day: row.day("date") })
}

// Returns the makers by the `name_key` of their names.
fn read_makers(files: Files) -> Map<Text, Maker> {
  var found = Map<Text, Maker>()
  for row in rows_of(files, "plants.csv", ["maker", "plant", "codes"]) {
    name = row.required("maker")
    edit maker = found.get_or_insert(name_key(name), Maker { name })
    maker.plants.push(read_plant(row, maker))
  }

  for row in rows_of(files, "lot_codes.csv", [
    "maker", "pattern", "plants", "used_from", "used_to",
  ]) {
    name = row.required("maker")
    edit maker = found.get(name_key(name)) else fail row.mistake("{name} isn't in plants.csv")
    maker.schemes.push(read_scheme(row, maker))
  }

  found
}

fn read_plant(row: Row, maker: Maker) -> Plant {
  name = row.required("plant")
  if plant_named(maker, name) is not none { fail row.mistake("the plant {name} is listed twice") }
  Plant { name, codes: row.items("codes").map(code => Code(code).text) }
}

fn plant_named(maker: Maker, name: Str) -> read Plant? {
  maker.plants.first_where(plant => name_key(plant.name) == name_key(name))
}

// The plants that a row lists, spelled as plants.csv has them.
fn listed_plants(row: Row, maker: Maker) -> List<Text> {
  row.items("plants").map(name => {
    plant = plant_named(maker, name)
      else fail row.mistake("plants.csv has no plant {name} for {maker.name}")
    plant.name
  })
}

fn read_scheme(row: Row, maker: Maker) -> Scheme {
  pattern = Pattern.parse(row.required("pattern")) catch BadPattern(bad) {
    fail row.mistake("the pattern can't be read: {bad.reason}")
  }

  plants = listed_plants(row, maker)
  if pattern.tells_plant() != plants.is_empty() {
    fail row.mistake("give either a [P] in the pattern or the \"plants\" that use it")
  }

  (_, used_to) = row.day_range("used_from", "used_to")
  Scheme { pattern, plants, used_from: row.day("used_from"), used_to }
}

// Returns the products by the `name_key` of their ids.
fn read_products(files: Files, known_makers: Map<Text, Maker>) -> Map<Text, Product> {
  shared_makers = Map.of_pairs(known_makers.map((key, maker) => (key, Frozen.of(maker))))
  var products = Map<Text, Product>()
  for row in rows_of(files, "products.csv", ["product", "name", "maker", "kind"]) {
    id = row.required("product")
    if products.has(name_key(id)) { fail row.mistake("the product {id} is listed twice") }

    // A maker that isn't on file has no patterns, so its cartons are all referred.
    maker = row.required("maker")
    products[name_key(id)] = Product {
      id,
      name: row.required("name"),
      maker: shared_makers.get(name_key(maker)) else Frozen.of(Maker { name: maker }),
      kind: name_key(row.required("kind")),
    }
  }

  products
}
