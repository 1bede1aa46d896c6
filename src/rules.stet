// The rules of approval in plain terms, for claims to state. None of this runs, and it calls none
// of the code that it judges, so that one slip can't change both.
import ./lot_code { Code }
import ./makers { Reading }
import ./papers { Certificate, Papers, Withdrawal }
import ./policies { Policy }

// The certificate names the plant, and states a period that has the production date in it.
pub spec fn covers(certificate: Certificate, reading: Reading) -> Bool {
  reading.origin is :plant(name)
    and certificate.plants is some(plants)
    and plants.has(name)
    and certificate.made_from is some(first)
    and certificate.made_to is some(last)
    and first <= reading.day <= last
}

pub spec fn is_accepted(certificate: Certificate, policy: Policy) -> Bool {
  any allowance in policy.allowances {
    certificate.status == allowance.status
      and allowance.agencies.has(certificate.agency)
      and every standard in allowance.standards { certificate.standards.has(standard) }
  }
}

spec fn is_outside(reading: Reading, plants: List<Text>?, from: Int?, to: Int?) -> Bool {
  (plants is some(names) and not (reading.origin is :plant(name) and names.has(name)))
    or (from is some(first) and reading.day < first)
    or (to is some(last) and last < reading.day)
}

pub spec fn is_withdrawn(papers: Papers, reading: Reading) -> Bool {
  any withdrawal in papers.withdrawals {
    withdrawal.scope is :production(plants, from, to) and not is_outside(reading, plants, from, to)
  }
}

pub spec fn is_withdrawn_by_name(papers: Papers, code: Code) -> Bool {
  any withdrawal in papers.withdrawals { withdrawal.scope is :lots(codes) and codes.has(code) }
}

// A notice gives no lots, no plants and no first day, and any last day is today or later.
pub spec fn is_withdrawn_altogether(papers: Papers, today: Int) -> Bool {
  any withdrawal in papers.withdrawals {
    withdrawal.scope is :production(none, none, to) and not (to is some(last) and last < today)
  }
}

// A notice withdraws that day's production at some plant.
spec fn is_day_withdrawn(papers: Papers, day: Int) -> Bool {
  any withdrawal in papers.withdrawals {
    withdrawal.scope is :production(_, from, to)
      and not (from is some(first) and day < first)
      and not (to is some(last) and last < day)
  }
}

// A notice could cover a code that has these readings.
pub spec fn could_be_withdrawn(papers: Papers, readings: [Reading]) -> Bool {
  (readings.size == 0 and papers.withdrawals.size > 0) or any reading in readings {
    is_withdrawn(papers, reading)
      or (reading.origin is :unlisted(_) and is_day_withdrawn(papers, reading.day))
  }
}

// The certificate could cover a code that has these readings, in the sense that a notice could.
pub spec fn could_cover(certificate: Certificate, readings: [Reading]) -> Bool {
  readings.size == 0 or any reading in readings {
    may_be_about(certificate, reading)
      or (reading.origin is :unlisted(_)
        and not is_outside(reading, none, certificate.made_from, certificate.made_to))
  }
}

// It could cover the code, it says meat or dairy, and the policy doesn't accept it.
pub spec fn is_conflict(certificate: Certificate, policy: Policy, readings: [Reading]) -> Bool {
  could_cover(certificate, readings)
    and certificate.status is some(:meat | :dairy)
    and not is_accepted(certificate, policy)
}

// Another certificate that could be about the same lot gives it a different status.
pub spec fn is_disputed(certificate: Certificate, papers: Papers, reading: Reading) -> Bool {
  any other in papers.certificates {
    may_be_about(other, reading) and other.status is not none and other.status != certificate.status
  }
}

// Everything on paper says yes. Only the certificate's marks are left to look for.
pub spec fn vouches(
  certificate: Certificate,
  papers: Papers,
  policy: Policy,
  reading: Reading,
) -> Bool {
  covers(certificate, reading)
    and is_accepted(certificate, policy)
    and certificate.marks is not none
    and not is_withdrawn(papers, reading)
    and not is_disputed(certificate, papers, reading)
}

pub spec fn is_approved_on_paper(papers: Papers, policy: Policy, reading: Reading) -> Bool {
  any certificate in papers.certificates { vouches(certificate, papers, policy, reading) }
}

pub spec fn has_marks(certificate: Certificate, seen: [Text]) -> Bool {
  certificate.marks is some(marks) and every mark in marks { seen.has(mark) }
}

pub spec fn is_approved(papers: Papers, policy: Policy, reading: Reading, seen: [Text]) -> Bool {
  any certificate in papers.certificates {
    vouches(certificate, papers, policy, reading) and has_marks(certificate, seen)
  }
}

// A certificate vouches for the lot, and either has had all its marks seen or still may.
pub spec fn is_in_order(
  papers: Papers,
  policy: Policy,
  reading: Reading,
  seen: [Text],
  absent: [Text],
) -> Bool {
  any certificate in papers.certificates {
    vouches(certificate, papers, policy, reading)
      and (has_marks(certificate, seen) or not lacks_a_mark(certificate, absent))
  }
}

pub spec fn lacks_a_mark(certificate: Certificate, absent: [Text]) -> Bool {
  certificate.marks is some(marks) and any mark in marks { absent.has(mark) }
}

pub spec fn needs_mark(certificate: Certificate, mark: Text) -> Bool {
  certificate.marks is some(marks) and marks.has(mark)
}

// Nothing that the certificate states leaves the lot out.
pub spec fn may_be_about(certificate: Certificate, reading: Reading) -> Bool {
  not is_outside(reading, certificate.plants, certificate.made_from, certificate.made_to)
}

pub spec fn has_blank(certificate: Certificate) -> Bool {
  certificate.plants is none
    or certificate.made_from is none
    or certificate.made_to is none
    or certificate.status is none
    or certificate.marks is none
}

// The policy has no objection to anything that the certificate does say.
pub spec fn may_be_accepted(certificate: Certificate, policy: Policy) -> Bool {
  any allowance in policy.allowances {
    (certificate.status is none or certificate.status == allowance.status)
      and allowance.agencies.has(certificate.agency)
      and every standard in allowance.standards { certificate.standards.has(standard) }
  }
}

// A fact is missing or disputed, and the lot might be approved if it were settled.
pub spec fn is_in_doubt(papers: Papers, policy: Policy, reading: Reading, absent: [Text]) -> Bool {
  not is_withdrawn(papers, reading)
    and (reading.origin is :unlisted(_) or any certificate in papers.certificates {
      may_be_about(certificate, reading)
        and may_be_accepted(certificate, policy)
        and not lacks_a_mark(certificate, absent)
        and (has_blank(certificate) or is_disputed(certificate, papers, reading))
    })
}
