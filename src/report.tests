import ./alternatives
import ./findings { Inspection }
import ./fixtures { sample_kitchen, sample_today, sample_with }
import ./kitchen { Kitchen }
import ./load
import ./lot_code { Code }

fn answer_for(id: Str, typed: Str, event: Str, records: Kitchen) -> (Answer, Product) {
  product = records.products.first_where(one => one.id == id) else panic("no such product")
  chosen = records.events.first_where(one => one.name.contains(event)) else panic("no such event")
  (
    answers.look_up(
      product.maker,
      product.papers,
      chosen.policy,
      Code(typed),
      Inspection {},
      sample_today(),
    ),
    product,
  )
}

fn flattened(sections: [Section]) -> List<Text> {
  sections.flat_map(section => [section.title] + section.lines.map(line => line.text))
}

fn reasons_for(
  id: Str,
  typed: Str,
  event: Str = "wedding",
  records: Kitchen = sample_kitchen(),
) -> List<Text> {
  (answer, product) = answer_for(id, typed, event, records)
  flattened(explanation(answer, product))
}

fn certificates_for(id: Str, typed: Str) -> List<Text> {
  (answer, product) = answer_for(id, typed, "wedding", sample_kitchen())
  flattened(certificates(answer, product))
}

test "cartons that differ only in their plant get different answers" {
  expect reasons_for("CHIP-10", "L6307-N2") == ["Newark, made 2026-11-03", "Covered by HV-2611."]
  expect reasons_for("CHIP-10", "L6307-F1")
    == ["Lille, made 2026-11-03", "CB-0877 says it's dairy, which this event doesn't take."]
  expect reasons_for("CHIP-10", "L6307-T4")
    == ["Tema, made 2026-11-03", "No certificate covers that plant and date."]
  expect reasons_for("CHIP-10", "L6307-Z9")
    == ["Plant Z9, made 2026-11-03", "That plant code isn't on file."]
}

test "each reason is given in words" {
  expect reasons_for("CHIP-10", "L6287-N2")[1]
    == "Withdrawn by HV alert 31. Run on the milk chocolate line by mistake"
  expect reasons_for("TOM-6", "sa26230b")[1].starts_with("Withdrawn by HV alert 34.")
  expect reasons_for("TOM-6", "FG 26230B")[1]
    == "Southern Coast Kosher isn't accepted for pareve at this event."
  expect reasons_for("CREAM-1", "36-27A05", "breakfast")[1]
    == "LK-4302 doesn't certify it as chalav Yisrael, which this event needs."
  expect reasons_for("CHUNK-5", "R121526")[1] == "LK-4415 doesn't say which plants it covers."
  unsure =
    sample_with("certificates.csv", "X-2,Far Kosher,CHIP-10,Tema,2026-01-01,2026-12-31,,,none")
  expect reasons_for("CHIP-10", "L6307-T4", records: unsure)[1]
    == "Far Kosher isn't accepted at this event."
  reissued = sample_with("certificates.csv", "X-1,Harbor Vaad,CHIP-10,Newark,2026-11-01,,dairy,,")
  expect reasons_for("CHIP-10", "L6307-N2", records: reissued)[1]
    == "HV-2611 and X-1 disagree on whether it's meat, dairy or pareve."
}

test "the days of a week are grouped by how they were judged" {
  expect reasons_for("BAR-2", "2614G1") == [
    "Ghent, made 2026-03-30 to 2026-03-31",
    "No certificate covers that plant and date.",
    "Ghent, made 2026-04-01 to 2026-04-05",
    "Covered by CB-0912.",
  ]
}

test "readings that were judged alike are kept apart if their plants differ or a day is between" {
  expect reasons_for("CHUNK-5", "A071126") == [
    "Albany, made 2026-07-11",
    "Covered by LK-4410.",
    "Albany, made 2026-11-07",
    "Covered by LK-4410.",
  ]

  var files = fixtures.sample_files()
  files["lot_codes.csv"].add(
    "Corvane,[YY],Ghent,2025-01-01,2025-01-01\nCorvane,[YY],Parma,2025-01-02,2025-01-02\n"
  )
  lines = reasons_for("BAR-2", "25", records: load.from_files(files, sample_today()))
  expect lines.filter(line => line.contains("made"))
    == ["Ghent, made 2025-01-01", "Parma, made 2025-01-02"]
}

test "a code that can't be read is shown the patterns and the withdrawals" {
  expect reasons_for("CHIP-10", "6307") == [
    "Lot code patterns of Alder Cocoa",
    "L[Y][DDD]-[PP], used from 2021-01-01",
    "Withdrawals on file",
    "HV alert 31: Newark, made 2026-10-12 to 2026-10-16",
  ]
}

test "a withdrawn product's notice comes before the readings, and in place of the patterns" {
  records = sample_with("withdrawals.csv", "W1,CHIP-10,,,,,Ended")
  expect reasons_for("CHIP-10", "L63", records: records) == ["Withdrawal", "Withdrawn by W1. Ended"]
  expect reasons_for("CHIP-10", "L6287-N2", records: records) == [
    "Withdrawal",
    "Withdrawn by W1. Ended",
    "Newark, made 2026-10-14",
    "Withdrawn by HV alert 31. Run on the milk chocolate line by mistake",
  ]
}

test "the certificate that applies is opened, or else all that are on file" {
  expect certificates_for("CHUNK-5", "R121526") == [
    "Certificate LK-4415, Lakeside Kashrus",
    "(plant not stated), made 2026-12-01 to 2027-11-30: pareve",
    "Marks: Lakeside Kashrus symbol",
  ]
  expect certificates_for("CHIP-10", "L6307-T4").count(line => line.starts_with("On file")) == 2
}

test "a withdrawal opens the certificate that it overrides, and no other" {
  opened_lines = certificates_for("CHIP-10", "L6287-N2")
  expect opened_lines.size == 3 and opened_lines[0] == "Certificate HV-2611, Harbor Vaad"
}

test "both sides of a dispute are opened, and a blank is never shown as a fact" {
  records = sample_with("certificates.csv", "X-1,Far Kosher,CHIP-10,Newark,2026-11-01,,dairy,,")
  (answer, product) = answer_for("CHIP-10", "L6307-N2", "wedding", records)
  lines = flattened(certificates(answer, product))
  expect lines[0] == "Certificate HV-2611, Harbor Vaad"
  expect lines[3..] == [
    "Certificate X-1, Far Kosher",
    "Newark, made 2026-11-01 to (not stated): dairy",
    "Marks: (not stated)",
  ]
}

test "an alternative leaves out each withdrawn period, and names each withdrawn lot" {
  records =
    sample_with("withdrawals.csv", "W1,CHIP-10,,,,L6100N2; L6101N2,\nW2,CHIP-10,,,,L6200N2,")
  offers = alternatives.offers(
    records.products[..1],
    "dark chocolate",
    records.events[1].policy,
    sample_today(),
  )
  expect flattened(offered(offers)) == [
    "Approved alternative: Dark chocolate chips, 10 kg, by Alder Cocoa",
    "Newark, made 2026-10-17 to 2027-01-10 or 2026-03-01 to 2026-10-11",
    "But not lots L6100N2, L6101N2",
    "But not lots L6200N2",
  ]
}

test "a notice with blanks is shown as withdrawing more" {
  records = sample_with("withdrawals.csv", "W1,BAR-2,,,,,\nW2,BAR-2,Ghent,,2026-05-01,,")
  expect flattened(background(records.products[2]))[3..]
    == ["W1: every plant, made at any time", "W2: Ghent, made up to 2026-05-01"]
}
