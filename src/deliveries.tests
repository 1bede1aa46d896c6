import ./fixtures { chips_delivery, chunks_delivery, day, sample_with }

// How the delivery stands at the wedding once `row` is added to one of the sample's files.
fn standing_with(delivery: Delivery, file: Str, row: Str) -> Standing {
  records = sample_with(file, row)
  event = records.events.first_where(one => delivery.is_for(one)) else panic("it's on file")
  product = records.products.first_where(one => delivery.is_of(one)) else panic("it's on file")
  delivery.standing(event, product)
}

fn under_notice(delivery: Delivery, scope: Str) -> Standing {
  standing_with(delivery, "withdrawals.csv", "Alert,{delivery.stock_code},{scope},")
}

test "a count is a whole number from 1 to 999" {
  expect parse_count("1") == 1 and parse_count("999") == 999
  expect parse_count(each("0", "1000", "1x", "", "-1", "+1", "1.5", "9".repeat(30))) is none
}

test "an approved delivery is pulled when a notice covers it, and not otherwise" {
  expect under_notice(chips_delivery(), each("Newark,2026-11-03,,", ",,,L6307N2", ",,,")) == :pull
  expect under_notice(chips_delivery(), each("Newark,2026-11-04,,", "Lille,,,", ",,,L6308N2"))
    == :approved("HV-2611")
}

test "an approved delivery is looked at again if it would be referred, or a mark is unseen" {
  dissent = "X,Harbor Vaad,CHIP-10,Newark,2026-11-01,2026-11-30,dairy,none,none"
  expect standing_with(chips_delivery(), "certificates.csv", dissent) == :look_again(:referred)
  unchecked = Delivery { ..chips_delivery(), inspection: Inspection {} }
  expect standing_with(unchecked, "certificates.csv", "") == :look_again(:unseen_mark)
}

test "an accepted delivery goes by how many of its readings are withdrawn" {
  expect under_notice(chunks_delivery(), "Albany,2026-03-12,2026-11-02,") == :accepted
  expect under_notice(chunks_delivery(), "Albany,2026-03-11,2026-03-11,") == :look_again(:notice)
  expect under_notice(chunks_delivery(), "Albany,2026-11-03,2026-11-03,") == :pull
}

test "any notice for its product could cover an accepted code that can't be read" {
  smudged = Delivery { ..chunks_delivery(), typed_code: "A03" }
  expect standing_with(smudged, "withdrawals.csv", "Alert,WHIP-4,,,,,") == :accepted
  expect under_notice(smudged, each("Reno,2026-01-01,2026-01-01,", ",,,A121526"))
    == :look_again(:notice)
  expect under_notice(smudged, ",,,") == :pull
}

test "a notice for its day at any plant could cover an accepted plant code that isn't on file" {
  unknown = Delivery { ..chunks_delivery(), typed_code: "Z121526" }
  expect under_notice(unknown, each("Reno,2026-12-15,2026-12-15,", "Albany,,,"))
    == :look_again(:notice)
  expect under_notice(unknown, each("Reno,2026-12-16,,", "Reno,,2026-12-14,", ",,,A121526"))
    == :accepted
  expect under_notice(unknown, ",2026-12-15,2026-12-15,") == :pull
}

test "an accepted delivery still stands once the papers are in order, with or without marks" {
  marks = each("none", "Hologram")
  row = "X,Lakeside Kashrus,CHUNK-5,Albany,2026-01-01,2026-12-31,pareve,none,{marks}"
  expect standing_with(chunks_delivery(), "certificates.csv", row) == :accepted
}

test "a delivery wasn't made after the day that it came in" {
  notice = "Albany,2027-02-01,2027-02-01,"
  early = Delivery { ..chunks_delivery(), typed_code: "A020127" }
  expect under_notice(early, notice) == :accepted
  expect under_notice(Delivery { ..early, day: day("2027-02-01") }, notice) == :look_again(:notice)
}

test "an acceptance goes by its policy's name, whatever its capitals, but PULL comes first" {
  under_dairy = Delivery { ..chunks_delivery(), basis: fixtures.accepted("By phone", "Dairy") }
  expect standing_with(under_dairy, "policy.csv", "") == :look_again(:other_policy("Dairy"))
  expect under_notice(under_dairy, ",,,") == :pull
  under_meat = Delivery { ..chunks_delivery(), basis: fixtures.accepted("By phone", "MEAT") }
  expect standing_with(under_meat, "policy.csv", "Meat,pareve,Far Kosher,none") == :accepted
}
