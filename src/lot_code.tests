import ./fixtures { day }

// The days from 2016 to 2028 that `code` could stand for.
fn dates(pattern: Str, code: Str) -> List<Text> {
  clues = Pattern.parse(pattern).read(Code(code)) else return []
  var found = List<Text>()
  for made in day("2016-01-01")..day("2029-01-01") {
    if clues.fit(made) { found.push(days.shown(made)) }
  }

  found
}

test "each way of printing a date is read" {
  (pattern, code) = each(
    ("[YYYY][MM][DD]", "20261103"),
    ("[DD]/[MM]/[YY]", "031126"),
    ("[yy][ddd]", "26 307"),
    ("[DD][MMM][YY]", "03-nov-26"),
    ("[YY][A-L][DD]", "26k03"),
    ("[YY][A-M][DD]", "26L03"),
    ("l[YY][DDD] ##:## ?", "L26307 14:30 z"),
  )
  expect dates(pattern, code) == ["2026-11-03"]
}

test "a year of one digit comes round every decade" {
  expect dates("[Y][DDD]", "6060") == ["2016-02-29", "2026-03-01"]
}

test "a week or a month stands for each of its days" {
  week = dates("[YY][WW]", "2653")
  expect week.size == 7 and week[0] == "2026-12-28" and week[6] == "2027-01-03"
  expect dates("[YY][WW]", "2501")[0] == "2024-12-30"
  expect dates("[YY][MM]", "2402").size == 29
}

test "a day that doesn't exist isn't read as a nearby one" {
  expect dates("[YY][DDD]", each("26366", "26000")).is_empty()
  expect dates("[YY][DDD]", "24366") == ["2024-12-31"]
  expect dates("[YY][MM][DD]", each("260229", "261301", "260431")).is_empty()
  expect dates("[YY][WW]", each("2553", "2600")).is_empty()
}

test "a code of another shape isn't read" {
  pattern = Pattern.parse("L[YY][A-M][PP]#?")
  expect pattern.read(Code("l26a-n2-1x"))?.plant_code == "N2"
  code = each(
    "",
    "L26AN21",
    "L26AN21XX",
    "X26AN21X",
    "L2OAN21X",
    "L+6AN21X",
    "L26IN21X",
    "L26A?21X",
    "L26AN2XX",
    "L26AN21?",
    "L26AN2é",
  )
  expect pattern.read(Code(code)) is none
}

test "a pattern that can't be understood is refused" {
  text = each("[YY", "[YYY]", "[]", "--", "L*", "[YY]]", "é", "[YY][WW][DD]", "[A-L][WW]")
  expect Pattern.parse(text) fails BadPattern { .. }
}

test "a week can't be mixed with a month or a day" {
  field = each("[MM]", "[MMM]", "[A-L]", "[A-M]", "[DD]", "[DDD]")
  expect Pattern.parse("[YY][WW]{field}") fails BadPattern { .. }
}

test "a printed date fits the day it was printed on, and not the next" (offset: u16) {
  made = day("1990-01-01") + offset
  date = time.Date.from_day_number(made)
  short_year = (date.year % 100).zero_pad(2)
  (pattern, code) = each(
    ("[YYYY]-[MM]-[DD]", "{date}"),
    ("[Y][DDD]", "{date.year % 10}{date.day_of_year().zero_pad(3)}"),
    ("[DD][A-L][YY]", "{date.day.zero_pad(2)}{Char(u8(64 + date.month))}{short_year}"),
  )
  clues = Pattern.parse(pattern).read(Code(code)) else panic("it has that shape")
  expect clues.fit(made) and not clues.fit(made + 1)
}

test "each month's name and letter is read" {
  at = each(0..12)
  (pattern, names) = each(
    ("[YY][MMM][DD]", "jan feb mar apr may jun jul aug sep oct nov dec"),
    ("[YY][A-L][DD]", "a b c d e f g h i j k l"),
    ("[YY][A-M][DD]", "a b c d e f g h j k l m"),
  )
  expect dates(pattern, "26{names.words().list()[at]}05") == ["2026-{(at + 1).zero_pad(2)}-05"]
}

test "typing loses only the separators and the case" (typed: Text) {
  kept = typed.bytes.filter(byte => not " -/.:".has(byte))
  expect Code(typed).text.bytes == kept.map(byte => byte.upper_ascii())
}

test "no pattern or code causes a panic" (text: Text, typed: Text) {
  _ = Pattern.parse("[P][MMM][A-L][DD]").read(Code(typed))
  pattern = Pattern.parse(text) catch _ { return }
  _ = pattern.read(Code(typed))
}
