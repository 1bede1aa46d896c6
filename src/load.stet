// Builds the kitchen's records from its folder of CSV files. One mistake anywhere refuses them all,
// since the row that's wrong could be the one that withdraws a lot.
import io
import unicode { name_key }
import ./kitchen { Event, Kitchen, Product }
import ./sheet { Mistake, Row }

const file_names = ["events.csv", "products.csv"]

// The text of each file, by its name.
pub type Files = Map<Text, Text>

pub fn from_folder(folder: Path) -> Kitchen {
  var files = Files()
  for name in file_names {
    files[name] = io.read_text("{folder}/{name}") catch e {
      fail Mistake { file: name, message: "{e.reason}" }
    }
  }

  from_files(files)
}

pub fn from_files(files: Files) -> Kitchen {
  Kitchen { events: read_events(files), products: read_products(files).values() }
}

fn rows_of(files: Files, name: Str, columns: [Str]) -> List<Row> {
  sheet.rows(name, files.get(name) else panic("each of `file_names` was read"), columns)
}

fn read_events(files: Files) -> List<Event> {
  rows_of(files, "events.csv", ["event", "date"])
    .map(row => Event { name: row.required("event"), day: row.day("date") })
}

// Returns the products by the `name_key` of their ids.
fn read_products(files: Files) -> Map<Text, Product> {
  var products = Map<Text, Product>()
  for row in rows_of(files, "products.csv", ["product", "name", "maker", "kind"]) {
    id = row.required("product")
    if products.has(name_key(id)) { fail row.mistake("the product {id} is listed twice") }
    products[name_key(id)] = Product {
      id,
      name: row.required("name"),
      maker: row.required("maker"),
      kind: name_key(row.required("kind")),
    }
  }

  products
}
