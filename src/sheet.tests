fn mistake_in(text: Str) -> Text {
  {
    for row in rows("a.csv", text, ["name", "date"]) { _ = (row.required("name"), row.day("date")) }
  } catch e {
    return e.describe()
  }

  "none"
}

test "headings are found in any order or case, and cells are tidied" {
  found = rows("a.csv", "\u{feff}Notes, Name \r\nx,\" Rye \n flour\u{a0}\"\r\n , \r\n", ["name"])
  expect found.map(row => row.cell("name")) == ["Rye flour"]
}

test "a row with a cell too many or too few, or a heading given twice, is refused" {
  expect mistake_in(each("name,date\na,2027-01-10,b\n", "name,date\na\n"))
    .starts_with("a.csv: on line 2, ")
  expect mistake_in("name,date,Date\na,2027-01-10,\n").starts_with("a.csv: on line 1, ")
}

test "two columns of her own may have the same heading" {
  expect mistake_in("name,Notes,date,Notes\na,x,2027-01-10,y\n") == "none"
}

test "other columns are only notes, whatever they're called and wherever they are" (
  extras: List<(u8, u8)>,
) {
  own_headings: List<Text> = ["", " ", "notes", "Notes", "name 2"]
  var columns: List<(Text, Text)> = [("name", "Rye"), ("date", "2027-01-10")]
  for (choice, place) in extras.first_items(6) {
    columns.insert(place % (columns.size + 1), (own_headings[choice % own_headings.size], "x"))
  }

  text = "{columns.map(column => column.0).join(",")}\n{columns.map(column => column.1).join(",")}"
  expect rows("a.csv", text, ["name", "date"]).map(row => Row { ..row, notes: [] })
    == rows("a.csv", "name,date\nRye,2027-01-10", ["name", "date"])
}

test "a mistake says where it is" {
  expect mistake_in("") == `a.csv: there's no column "name"`
  expect mistake_in("name,dat\n") == `a.csv: there's no column "date"`
  expect mistake_in("name,date\n\n,2027-01-10\n") == `a.csv, row 3: "name" is blank`
  expect mistake_in("name,date\na,2027-02-30\n")
    == `a.csv, row 2: "date" should be a date such as 2027-01-31, not 2027-02-30`
  expect mistake_in("name,date\n\"a,2027-01-10\n") == "a.csv: on line 2, a quote isn't closed"
  expect mistake_in("name,date\na,2027-01-10\n") == "none"
}
