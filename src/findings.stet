// Judges one reading of a code: one plant and one production date.
import unicode { name_key }
import ./makers { Reading }
import ./papers { Blank, Certificate, Papers, Withdrawal }
import ./policies { Objection, Policy }
import ./rules

// The marks that the supervisor has looked for on this carton.
pub data Inspection { seen: List<Text> = [], absent: List<Text> = [] }

// Her answers, with each mark spelled as these papers have it. Its capitals may have changed in the
// files since she was asked.
pub fn Inspection.respelled(self, papers: Papers) -> Inspection {
  claim every mark in result.seen {
    not result.absent.has(mark) and any seen in @seen { name_key(seen) == name_key(mark) }
  }

  // No answer is lost.
  claim every mark in @absent { result.absent.has(spelling_in(papers, mark)) }
  claim every mark in @seen {
    result.seen.has(spelling_in(papers, mark)) or result.absent.has(spelling_in(papers, mark))
  }

  absent = @absent.map(mark => spelling_in(papers, mark))
  seen = @seen.map(mark => spelling_in(papers, mark)).filter(mark => not absent.has(mark))
  Inspection { seen, absent }
}

fn spelling_in(papers: Papers, mark: Text) -> Text {
  claim name_key(result) == name_key(mark)

  key = name_key(mark)
  for certificate in papers.certificates {
    marks = certificate.marks else continue
    if marks.first_where(other => name_key(other) == key) is some(found) { return found }
  }

  mark
}

pub type Finding =
  | approved(Frozen<Certificate>)
  | awaiting_marks(Frozen<Certificate>)
  | disputed(Frozen<Certificate>, Frozen<Certificate>)
  | incomplete(Frozen<Certificate>, Blank)
  | unknown_plant
  | mark_absent(Frozen<Certificate>, Text)
  | not_accepted(Frozen<Certificate>, Objection)
  | uncovered
  | withdrawn(Frozen<Withdrawal>)

// :yes still needs the marks to be seen.
pub type Leaning = yes | unsure | no

pub table leaning(finding: Finding) -> Leaning {
  :approved(_) or :awaiting_marks(_)                                       => :yes
  :disputed(_, _) or :incomplete(_, _) or :unknown_plant                   => :unsure
  :mark_absent(_, _) or :not_accepted(_, _) or :uncovered or :withdrawn(_) => :no
}

pub fn judge(papers: Papers, policy: Policy, reading: Reading, inspection: Inspection) -> Finding {
  spec is_in_order = rules.is_in_order(papers, policy, reading, inspection.seen, inspection.absent)

  claim (result is :withdrawn(_)) == rules.is_withdrawn(papers, reading)
  claim (result is :approved(_)) == rules.is_approved(papers, policy, reading, inspection.seen)
  claim if inspection.absent.is_empty() {
    (leaning(result) is :yes) == rules.is_approved_on_paper(papers, policy, reading)
  }

  claim (leaning(result) is :yes) == is_in_order
  claim (leaning(result) is :unsure)
    == (not is_in_order and rules.is_in_doubt(papers, policy, reading, inspection.absent))

  // The certificate that's opened is one that supports the answer.
  claim if result is :approved(certificate) | :awaiting_marks(certificate) {
    papers.certificates.has(certificate) and rules.vouches(certificate, papers, policy, reading)
  }

  claim if result is :awaiting_marks(certificate) {
    not rules.has_marks(certificate, inspection.seen)
      and not rules.lacks_a_mark(certificate, inspection.absent)
  }

  claim if result is :approved(certificate) { rules.has_marks(certificate, inspection.seen) }

  if papers.withdrawals.first_where(notice => notice.applies_to(reading)) is some(withdrawal) {
    return :withdrawn(withdrawal)
  }

  if reading.origin is :unlisted(_) { return :unknown_plant }

  // Any one certificate is enough, so the best of them speaks for the lot.
  papers.certificates
      .filter(certificate => certificate.applies_to(reading))
      .map(certificate => weigh(certificate, papers, policy, reading, inspection))
      .min_by(finding => rank(finding))
    else :uncovered
}

table rank(finding: Finding) -> Int {
  :approved(_)                                       => 0
  :awaiting_marks(_)                                 => 1
  :disputed(_, _) or :incomplete(_, _) or :unknown_plant => 2
  :mark_absent(_, _)                                 => 3
  :not_accepted(_, _) or :uncovered or :withdrawn(_) => 4
}

// What one certificate that may cover the lot says of it.
fn weigh(
  certificate: Frozen<Certificate>,
  papers: Papers,
  policy: Policy,
  reading: Reading,
  inspection: Inspection,
) -> Finding {
  status = certificate.status
  if not policy.accepts(status, certificate.agency, certificate.standards) {
    return :not_accepted(
      certificate,
      policy.objection(status, certificate.agency, certificate.standards),
    )
  }

  doubt = doubt_about(certificate, papers, reading)
  marks = certificate.marks else []
  if doubt is none and marks.all(mark => inspection.seen.has(mark)) {
    return :approved(certificate)
  }

  // Settling a blank or a dispute wouldn't put the mark on the carton.
  if marks.first_where(mark => inspection.absent.has(mark)) is some(mark) {
    return :mark_absent(certificate, mark)
  }

  doubt else :awaiting_marks(certificate)
}

fn doubt_about(certificate: Frozen<Certificate>, papers: Papers, reading: Reading) -> Finding? {
  if certificate.first_blank() is some(blank) { return :incomplete(certificate, blank) }
  dissenting = try papers.certificates.first_where(other => {
    other.applies_to(reading) and other.status is not none and other.status != certificate.status
  })

  :disputed(certificate, dissenting)
}
