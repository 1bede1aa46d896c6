import ./fixtures

// What loading says when `row` is added to one of the sample's files.
fn mistake_with(file: Str, row: Str) -> Text {
  var files = fixtures.sample_files()
  files.get_or_insert(file, "").add("{row}\n")
  _ = from_files(files) catch e { return e.message }
  "none"
}

test "a product is listed once" {
  expect mistake_with("products.csv", "chip-10,Chips,Corvane,chocolate")
    == "the product chip-10 is listed twice"
}
