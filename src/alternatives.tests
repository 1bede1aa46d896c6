import ./fixtures { sample_kitchen, sample_today }
import ./kitchen { Kitchen }
import ./load
import ./lot_code { Pattern }
import ./makers { Maker }
import ./papers { Papers, Status }
import ./policies { Allowance }

fn offered(kind: Str, event: Size, records: Kitchen = sample_kitchen()) -> List<Text> {
  var lines = List<Text>()
  for offer in offers(records.products, kind, records.events[event].policy, sample_today()) {
    for source in offer.sources {
      periods = source.periods.map(period => days.shown_range(period.first, period.last))
      lines.push("{offer.product.id} {source.plant} {periods.join(", ")}")
    }
  }

  lines
}

const wedding = 1
const seder = 3

test "offers leave out withdrawn days, and what the event doesn't take" {
  expect offered("dark chocolate", wedding) == [
    "CHIP-10 Newark 2026-03-01 to 2026-10-11, 2026-10-17 to 2027-01-10",
    "CHUNK-5 Albany 2026-06-01 to 2027-01-10",
    "BAR-2 Ghent 2026-04-01 to 2027-01-10",
  ]
  expect offered("dark chocolate", seder) == ["BAR-2 Ghent 2026-11-09 to 2026-11-22"]
  expect offered("cream", seder).is_empty()
}

test "the product whose approval runs latest is offered first" {
  expect offered("tomatoes", wedding)
    == ["PASS-12 Parma 2026-07-01 to 2027-01-10", "TOM-6 Salerno 2026-07-01 to 2026-10-31"]
}

test "a product whose codes can't be read isn't offered" {
  var records = sample_kitchen()
  records.products[7].maker.edit_value(maker => maker.schemes.clear())
  expect offered("tomatoes", wedding, records) == ["TOM-6 Salerno 2026-07-01 to 2026-10-31"]
}

fn tomatoes_offered_with(file: Str, before: Str, after: Str) -> List<Text> {
  var files = fixtures.sample_files()
  files[file] = files[file].replace(before, after)
  offered("tomatoes", wedding, load.from_files(files, sample_today()))
}

test "a plant whose code isn't on file isn't offered" {
  expect tomatoes_offered_with("plants.csv", "Parma,P", "Parma,")
    == ["TOM-6 Salerno 2026-07-01 to 2026-10-31"]
}

test "only the days when a pattern was in use are offered" {
  expect tomatoes_offered_with("lot_codes.csv", "2023-01-01,", "2026-08-03,2026-09-27")
    == ["TOM-6 Salerno 2026-07-01 to 2026-10-31", "PASS-12 Parma 2026-08-03 to 2026-09-27"]
}

// With so few days, the papers often overlap or touch.
type Early = Int where 0 <= it <= 9

test "the periods are exactly the days that are approved one by one" (
  certified: List<(Early, Early, Status)>,
  withdrawn: List<(Early?, Early?)>,
  today: Early,
) {
  policy = Policy {
    name: "P",
    allowances: [Allowance { status: :pareve, agencies: ["A"], standards: [] }],
  }

  on_file = Papers {
    certificates: certified.first_items(4).map(((from, to, status)) => Frozen.of(Certificate {
      number: "1",
      agency: "A",
      plants: ["North"],
      made_from: from,
      made_to: to,
      status,
      standards: [],
      marks: [],
    })),
    withdrawals: withdrawn.first_items(2).map(((from, to)) => Frozen.of(Withdrawal {
      notice: "W",
      scope: :production(none, from, to),
      reason: "",
    })),
  }

  always_used = Scheme {
    pattern: Pattern.parse("#"),
    plants: ["North"],
    used_from: -1,
    used_to: none,
  }

  maker = Frozen.of(Maker { name: "M", schemes: [always_used] })
  product = Product { id: "1", name: "N", maker, kind: "K", papers: on_file }
  periods = approved_periods(product, policy, "North", today)
  for day in -1..=10 {
    finding =
      findings.judge(on_file, policy, Reading { origin: :plant("North"), day }, Inspection {})
    expect periods.any(period => period.first <= day <= period.last)
      == (day <= today and finding is :approved(_))
  }
}
