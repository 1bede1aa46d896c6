import ./fixtures { day }
import ./lot_code { Pattern }
import ./makers { Plant, Scheme }
import ./papers { Certificate, Scope }
import ./policies { Allowance }

const pareve_only = Policy {
  name: "P",
  allowances: [Allowance { status: :pareve, agencies: ["A"], standards: [] }],
}

// This maker prints the day and the month in either order.
fn acme() -> Maker {
  schemes = ["[P][DD][MM][YY]", "[P][MM][DD][YY]"].map(text => Scheme {
    pattern: Pattern.parse(text),
    plants: [],
    used_from: day("2020-01-01"),
    used_to: none,
  })

  Maker { name: "Acme", plants: [Plant { name: "North", codes: ["N"] }], schemes }
}

fn certificate(from: Str, to: Str, marks: List<Text> = []) -> Frozen<Certificate> {
  Frozen.of(Certificate {
    number: from,
    agency: "A",
    plants: ["North"],
    made_from: day(from),
    made_to: day(to),
    status: :pareve,
    standards: [],
    marks,
  })
}

fn answer(typed: Str, on_file: Papers, seen: List<Text> = [], absent: List<Text> = []) -> Answer {
  look_up(acme(), on_file, pareve_only, Code(typed), Inspection { seen, absent }, day("2027-01-10"))
}

fn with_withdrawal(take scope: Scope) -> Papers {
  Papers {
    certificates: [certificate("2026-01-01", "2026-12-31")],
    withdrawals: [Frozen.of(Withdrawal { notice: "W", scope, reason: "" })],
  }
}

test "two readings decide the case only if they agree" {
  on_file = Papers { certificates: [certificate("2026-06-01", "2026-12-31")] }
  expect answer("N071126", on_file).verdict == :approved
  expect answer("N031126", on_file).verdict == :referred
  expect answer("N030426", on_file).verdict == :not_approved
}

test "a code that can't be read, or names an unknown plant, is referred" {
  on_file = Papers { certificates: [certificate("2020-01-01", "2099-12-31")] }
  expect answer(each("", "N0711", "N071128", "X071126"), on_file).verdict == :referred
}

test "a withdrawal of one reading refers the case, and of both refuses it" {
  expect answer("N031126", with_withdrawal(:production(none, day("2026-11-01"), none))).verdict
    == :referred
  expect answer("N031126", with_withdrawal(:production(none, day("2026-03-11"), none))).verdict
    == :not_approved
}

test "a lot that's withdrawn by name is refused however it's typed" {
  on_file = with_withdrawal(:lots([Code("N 031126"), Code("N031128")]))
  expect answer(each("n03-11-26", "N031128"), on_file).verdict == :not_approved
  expect answer("N041126", on_file).verdict == :approved
}

test "readings under different certificates need the marks of both" {
  on_file = Papers {
    certificates: [
      certificate("2026-01-01", "2026-06-30", ["symbol", "old seal"]),
      certificate("2026-07-01", "2026-12-31", ["symbol", "new seal"]),
    ],
  }

  all_marks: List<Text> = ["symbol", "new seal", "old seal"]
  expect answer("N031126", on_file).marks() == all_marks
  expect answer("N031126", on_file, seen: ["symbol", "new seal"]).verdict == :check_marks
  expect answer("N031126", on_file, seen: all_marks).verdict == :approved
  expect answer("N031126", on_file, absent: ["old seal"]).verdict == :referred
  expect answer("N031126", on_file, absent: ["symbol"]).verdict == :not_approved
}
