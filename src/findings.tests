import ./papers { Scope }
import ./policies { Allowance }

const meat_meal = Policy {
  name: "Meat",
  allowances: [
    Allowance { status: :pareve, agencies: ["A", "B"], standards: [] },
    Allowance { status: :meat, agencies: ["A"], standards: ["glatt"] },
    Allowance { status: :pareve, agencies: ["P"], standards: ["Passover"] },
  ],
}

const good = Certificate {
  number: "1",
  agency: "A",
  plants: ["North"],
  made_from: 10,
  made_to: 20,
  status: :pareve,
  standards: [],
  marks: [],
}

fn finding(
  certificates: [Certificate],
  reading: Reading = Reading { origin: :plant("North"), day: 15 },
  scopes: [Scope] = [],
  inspection: Inspection = Inspection {},
) -> Finding {
  on_file = Papers {
    certificates: certificates.map(certificate => Frozen.of(certificate)),
    withdrawals: scopes.map(scope => Frozen.of(Withdrawal { notice: "W", scope, reason: "" })),
  }

  judge(on_file, meat_meal, reading, inspection)
}

test "a certificate covers its own plants, from its first day to its last" {
  expect finding([good], Reading { origin: :plant("North"), day: each(10, 20) }) is :approved(_)
  expect finding([good], Reading { origin: :plant("North"), day: each(9, 21) }) is :uncovered
  expect finding([good], Reading { origin: :plant("South"), day: 15 }) is :uncovered
  expect finding([good], Reading { origin: :unlisted("North"), day: 15 }) is :unknown_plant
  expect finding([]) is :uncovered
}

test "a withdrawal overrides every certificate, but only within its scope" {
  inside: Scope = each(Scope.production(none, none, none), Scope.production(["North"], 15, 15))
  expect finding([good, good], scopes: [inside]) is :withdrawn(_)
  outside: List<Scope> = [
    :production(["South"], none, none),
    :production(none, 16, none),
    :production(none, none, 14),
  ]
  expect finding([good], scopes: outside) is :approved(_)
}

test "the policy's objection is named" {
  expect finding([Certificate { ..good, status: :dairy }]) is :not_accepted(_, :status(:dairy))
  expect finding([Certificate { ..good, agency: "C" }]) is :not_accepted(_, :agency(some(:pareve)))
  expect finding([Certificate { ..good, status: :meat }]) is :not_accepted(_, :standard("glatt"))
  glatt = Certificate { ..good, status: :meat, standards: ["glatt"] }
  expect finding([glatt]) is :approved(_)
  expect finding([Certificate { ..glatt, agency: "B" }]) is :not_accepted(_, :agency(some(:meat)))
}

test "a certificate with a blank approves nothing, and doesn't spoil a complete one" {
  (certificate, blank) = each(
    (Certificate { ..good, plants: none }, Blank.plants),
    (Certificate { ..good, made_from: none }, Blank.dates),
    (Certificate { ..good, made_to: none }, Blank.dates),
    (Certificate { ..good, status: none }, Blank.status),
    (Certificate { ..good, marks: none }, Blank.marks),
  )
  expect finding([certificate]) is :incomplete(_, found) and found == blank
  expect finding([certificate, good]) is :approved(_)
}

test "a certificate with a blank is refused if what it does say isn't acceptable" {
  unstated = Certificate { ..good, status: none }
  expect finding([Certificate { ..unstated, agency: "C" }]) is :not_accepted(_, :agency(none))
  expect finding([Certificate { ..unstated, agency: "P" }])
    is :not_accepted(_, :standard("Passover"))
  expect finding([Certificate { ..unstated, agency: "B" }]) is :incomplete(_, :status)
  expect finding([Certificate { ..good, status: :dairy, marks: none }]) is :not_accepted(_, _)
}

test "a lot isn't pareve if another certificate may call it dairy" {
  dairy = Certificate { ..good, agency: "C", status: :dairy, plants: none }
  expect finding([good, dairy]) is :disputed(_, _)
  expect finding([dairy, good]) is :disputed(_, _)
  expect finding([good, Certificate { ..dairy, made_from: 16 }]) is :approved(_)
}

test "if one certificate's mark is absent, another may still approve" {
  sealed = Certificate { ..good, marks: ["symbol", "seal"] }
  stamped = Certificate { ..good, number: "2", marks: ["stamp"] }
  no_seal = Inspection { seen: ["symbol"], absent: ["seal"] }
  expect finding([sealed], inspection: Inspection { seen: ["symbol"] }) is :awaiting_marks(_)
  expect finding([sealed], inspection: Inspection { seen: ["seal", "symbol"] }) is :approved(_)
  expect finding([sealed], inspection: no_seal) is :mark_absent(_, "seal")
  expect finding([sealed, stamped], inspection: no_seal) is :awaiting_marks(next)
    and next.number == "2"
}

test "a mark that's absent rules out a certificate that has a blank or is disputed" {
  sealed = Certificate { ..good, marks: ["seal"] }
  no_seal = Inspection { absent: ["seal"] }
  expect finding([Certificate { ..sealed, plants: none }], inspection: no_seal)
    is :mark_absent(_, _)
  dairy = Certificate { ..good, status: :dairy }
  expect finding([dairy, sealed], inspection: no_seal) is :mark_absent(_, _)

  // It still disputes what another says.
  meat = Certificate { ..sealed, status: :meat, standards: ["glatt"] }
  expect finding([meat, good], inspection: no_seal) is :disputed(_, _)
}
