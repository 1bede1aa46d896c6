import ./fixtures

// What loading says when `row` is added to one of the sample's files.
fn mistake_with(file: Str, row: Str) -> Text {
  var files = fixtures.sample_files()
  files.get_or_insert(file, "").add("{row}\n")
  _ = from_files(files) catch e { return e.message }
  "none"
}

test "a product is listed once" {
  expect mistake_with("products.csv", "chip-10,Chips,Corvane,chocolate")
    == "the product chip-10 is listed twice"
}

test "a product has its maker's plants and patterns" {
  maker = fixtures.sample_kitchen().products[6].maker
  expect maker.plants[0] == Plant { name: "Salerno", codes: ["SA", "S1"] }
  expect maker.schemes.map(scheme => scheme.pattern.text) == ["[PP] [YY][DDD]?"]
}

test "a plant is listed once" {
  expect mistake_with("plants.csv", "CORVANE,ghent,H") == "the plant ghent is listed twice"
}

test "a pattern that might be left unused is refused" {
  either = `give either a [P] in the pattern or the "plants" that use it`
  (row, message) = each(
    ("Corvain,[P][YY],,2020-01-01,", "Corvain isn't in plants.csv"),
    ("Corvane,[P][YYY],,2020-01-01,", "the pattern can't be read: there's no field [YYY]"),
    ("Corvane,[YY],,2020-01-01,", either),
    ("Corvane,[P][YY],Ghent,2020-01-01,", either),
    ("Corvane,[YY],Reno,2020-01-01,", "plants.csv has no plant Reno for Corvane"),
    ("Corvane,[P][YY],,,", `"used_from" is blank`),
    ("Corvane,[P][YY],,2020-01-02,2020-01-01", `"used_from" is after "used_to"`),
    ("corvane,[YY],ghent; PARMA,2020-01-01,2020-01-01", "none"),
  )
  expect mistake_with("lot_codes.csv", row) == message
}
