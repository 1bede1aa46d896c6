// Answers the question for one carton, from all the readings of its code.
import ./days { Day }
import ./findings { Finding, Inspection, leaning }
import ./lot_code { Code }
import ./makers { Maker, Reading }
import ./papers { Papers, Withdrawal }
import ./policies { Policy }
import ./rules

pub type Verdict = approved | check_marks | referred | not_approved

pub data Judgment { reading: Reading, finding: Finding }

// Only `look_up` can make one.
pub type Answer {
  pub readonly verdict: Verdict,
  // A notice that withdraws the product altogether, and so holds whatever the code is.
  pub readonly product_withdrawal: Frozen<Withdrawal>?,
  // A notice that names this very code, and so holds however the code is read.
  pub readonly lot_withdrawal: Frozen<Withdrawal>?,
  pub readonly judgments: List<Judgment>,
}

pub fn look_up(
  maker: Maker,
  papers: Papers,
  policy: Policy,
  code: Code,
  inspection: Inspection,
  today: Day,
) -> Answer {
  spec readings = maker.readings(code, today)
  spec is_named = rules.is_withdrawn_by_name(papers, code)
  spec is_all_withdrawn = rules.is_withdrawn_altogether(papers, today)
  spec seen = inspection.seen
  spec absent = inspection.absent

  claim (result.verdict is :approved)
    == (not is_named
      and readings.size > 0
      and every reading in readings { rules.is_approved(papers, policy, reading, inspection.seen) })

  // The readings that she's shown are those that were judged.
  claim result.judgments.size == readings.size and every at, one in result.judgments {
    one.reading == readings[at]
      and one.finding == findings.judge(papers, policy, one.reading, inspection)
  }

  // She's sent to check the marks exactly when they're all that's left to know.
  claim (result.verdict is :check_marks)
    == (not is_named
      and (every reading in readings { rules.is_in_order(papers, policy, reading, seen, absent) })
      and any reading in readings { not rules.is_approved(papers, policy, reading, seen) })

  claim if result.verdict is :check_marks { has_marks_to_ask(result, papers, inspection) }

  // A case is refused only if no reading leaves any hope. Whatever is left is referred.
  claim (result.verdict is :not_approved)
    == (is_named
      or is_all_withdrawn
      or (readings.size > 0 and every reading in readings {
        not rules.is_in_order(papers, policy, reading, seen, absent)
          and not rules.is_in_doubt(papers, policy, reading, absent)
      }))

  // Food isn't sent back just because its plant isn't on file.
  claim if not is_named and any reading in readings {
    reading.origin is :unlisted(_) and not rules.is_withdrawn(papers, reading)
  } {
    result.verdict is :referred
  }

  // Nor is she asked to decide on food from a known plant that nobody has certified.
  claim if readings.size > 0 and every reading in readings {
    reading.origin is :plant(_)
      and every certificate in papers.certificates { not rules.may_be_about(certificate, reading) }
  } {
    result.verdict is :not_approved
  }

  // Or on food that lacks a mark which each of its certificates needs, whatever else they say.
  claim if readings.size > 0
      and (every mark in absent { not seen.has(mark) })
      and every reading in readings {
        reading.origin is :plant(_) and every certificate in papers.certificates {
          if rules.may_be_about(certificate, reading) { rules.lacks_a_mark(certificate, absent) }
        }
      } {
    result.verdict is :not_approved
  }

  // A withdrawn lot is refused outright, and so is any carton of a withdrawn product.
  claim if is_named
      or is_all_withdrawn
      or (readings.size > 0 and every reading in readings { rules.is_withdrawn(papers, reading) }) {
    result.verdict is :not_approved
  }

  // Food isn't sent back for a smudged code if it could be from any plant and day, on file or not,
  // that isn't withdrawn.
  claim if not is_named and readings.size == 0 and any reading: Reading {
    reading.day <= today and not rules.is_withdrawn(papers, reading)
  } {
    result.verdict is :referred
  }

  // A code that can't be read is referred under any narrower notice, and so is one whose readings
  // disagree on paper.
  claim if not is_named and not is_all_withdrawn and readings.size == 0 {
    result.verdict is :referred
  }

  claim if not is_named
      and inspection.absent.is_empty()
      and (any reading in readings { rules.is_approved_on_paper(papers, policy, reading) })
      and (any reading in readings { not rules.is_approved_on_paper(papers, policy, reading) }) {
    result.verdict is :referred
  }

  // Whatever the rules above say, guests are never served what any certificate calls dairy at an
  // event that takes no dairy, and likewise for meat.
  claim if result.verdict is :approved | :check_marks {
    every reading in readings {
      every certificate in papers.certificates {
        if rules.covers(certificate, reading) and certificate.status is some(status) {
          any allowance in policy.allowances { allowance.status == status }
        }
      }
    }
  }

  judgments = maker.readings(code, today).map(reading => Judgment {
    reading,
    finding: findings.judge(papers, policy, reading, inspection),
  })

  lot_withdrawal = papers.withdrawals.first_where(withdrawal => withdrawal.names_lot(code))
  product_withdrawal = papers.product_withdrawal(today)
  is_refused_outright = product_withdrawal is not none or lot_withdrawal is not none
  verdict = if is_refused_outright { Verdict.not_approved } else { consensus(judgments) }
  Answer { verdict, product_withdrawal, lot_withdrawal, judgments }
}

// Some mark is unseen. Each is on one of the product's certificates, and none has been found
// absent.
pub spec fn has_marks_to_ask(answer: Answer, papers: Papers, inspection: Inspection) -> Bool {
  (any one in answer.judgments {
    one.finding is :awaiting_marks(certificate)
      and certificate.marks is some(marks)
      and any mark in marks { not inspection.seen.has(mark) }
  })
    and every one in answer.judgments {
      one.finding is :approved(certificate) | :awaiting_marks(certificate)
        and papers.certificates.has(certificate)
        and (rules.has_marks(certificate, inspection.seen)
          or not rules.lacks_a_mark(certificate, inspection.absent))
    }
}

fn consensus(judgments: [Judgment]) -> Verdict {
  if judgments.is_empty() { return :referred }
  if judgments.all(one => one.finding is :approved(_)) { return :approved }
  if judgments.all(one => leaning(one.finding) is :yes) { return :check_marks }
  if judgments.all(one => leaning(one.finding) is :no) { return :not_approved }
  :referred
}

// The notices that keep the supervisor from accepting this carton on her own word.
pub fn Answer.possible_withdrawals(self, papers: Papers) -> List<Frozen<Withdrawal>> {
  papers.possible_withdrawals(@readings())
}

// Each plant and day that the carton could be from.
pub fn Answer.readings(self) -> List<Reading> { @judgments.map(one => one.reading) }

// The marks of each certificate that the readings rest on, once each.
pub fn Answer.marks(self) -> List<Text> {
  claim every mark: Text {
    result.has(mark) == any one in @judgments { rests_on_mark(one.finding, mark) }
  }

  var marks = Set<Text>()
  for at, one in @judgments {
    invariant every mark: Text {
      marks.has(mark) == any done in @judgments[..at] { rests_on_mark(done.finding, mark) }
    }

    if one.finding is :approved(certificate)
        | :awaiting_marks(certificate)
        | :mark_absent(certificate, _) {
      marks.extend(certificate.marks else panic("these findings come from its marks"))
    }
  }

  marks.keys()
}

spec fn rests_on_mark(finding: Finding, mark: Text) -> Bool {
  finding is :approved(certificate) | :awaiting_marks(certificate) | :mark_absent(certificate, _)
    and rules.needs_mark(certificate, mark)
}
