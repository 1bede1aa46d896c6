import ./fixtures { day }

fn scheme(
  pattern: Str,
  plants: List<Text> = [],
  from: Str = "2020-01-01",
  to: Str? = none,
) -> Scheme {
  Scheme {
    pattern: Pattern.parse(pattern),
    plants,
    used_from: day(from),
    used_to: to.map(text => day(text)),
  }
}

fn readings_of(typed: Str, schemes: List<Scheme>) -> List<Text> {
  plants: List<Plant> = [
    Plant { name: "North", codes: ["N", "N2", "X"] },
    Plant { name: "South", codes: ["S", "X"] },
  ]
  Maker { name: "Acme", plants, schemes }.readings(Code(typed), day("2027-01-10")).map(reading => {
    where_made = match reading.origin {
      :plant(name) => name
      :unlisted(code) => "{code}?"
    }

    "{where_made} {days.shown(reading.day)}"
  })
}

test "a plant is found by any of its codes" {
  schemes: List<Scheme> = [scheme("[P][YY][DDD]"), scheme("[PP][YY][DDD]")]
  expect readings_of(each("N26001", "n2 26001"), schemes) == ["North 2026-01-01"]
  expect readings_of("X26001", schemes) == ["North 2026-01-01", "South 2026-01-01"]
  expect readings_of("Q26001", schemes) == ["Q? 2026-01-01"]
}

test "a pattern with no plant in it has a reading for each plant that uses it" {
  expect readings_of("26001", [scheme("[YY][DDD]", ["North", "South"])])
    == ["North 2026-01-01", "South 2026-01-01"]
}

test "each pattern that fits adds its readings, but none after today" {
  schemes: List<Scheme> = [scheme("[P][DD][MM][YY]"), scheme("[P][MM][DD][YY]")]
  expect readings_of("N031126", schemes) == ["North 2026-11-03", "North 2026-03-11"]
  expect readings_of("N111126", schemes) == ["North 2026-11-11"]
  expect readings_of("N100127", schemes) == ["North 2027-01-10"]
  expect readings_of("N110127", schemes).is_empty()
}

test "a pattern reads only the days when it was in use" {
  expect readings_of("N6001", [scheme("[P][Y][DDD]", from: "2016-01-01")])
    == ["North 2016-01-01", "North 2026-01-01"]
  expect readings_of("N6001", [scheme("[P][Y][DDD]", from: "2016-01-02", to: "2026-01-01")])
    == ["North 2026-01-01"]
  expect readings_of("N6001", [scheme("[P][Y][DDD]", to: "2025-12-31")]).is_empty()
}

test "a code with no date could be from any day" {
  expect readings_of("N77", [scheme("[P]##", from: "2027-01-01")]).size == 10
}
