// Chooses the reasons to show, which report.stet puts into words. At the door she's deciding, so
// she gets all that bears on the carton. In the list she gets only what's now wrong with a
// delivery. A conflict is a meat or dairy certificate that could cover it, and that its event
// doesn't accept.
//
//                 At the door                  In the list, for PULL or LOOK AGAIN
//   Conflicts     at a referral                unless it's PULL, or approved but for a mark
//   Notices       once they've barred a +      at a referral, unless a reading names them
//   Readings      always                       unless it waits on a mark
//   Unread code   the maker's patterns         one line that says so
//   Marks         always                       if it waits on one, since her answers are above
//   Certificates  all that bear on it          just the conflicts
//
// A delivery whose event or product has changed gets only the notices that could cover it.
import ./answers { Answer }
import ./deliveries { Delivery }
import ./kitchen { Kitchen, Product }
import ./ledger { Entry }
import ./lookups { Lookup }
import ./papers { Withdrawal }
import ./report { Section }

// These come first. `barring` has the notices that have just kept her from accepting the carton.
pub fn warnings_at_door(lookup: Lookup, barring: [Frozen<Withdrawal>]) -> List<Section> {
  report.possible_withdrawals(barring) + report.conflicts(lookup.conflicts(), lookup.event.policy)
}

pub fn details_at_door(lookup: Lookup) -> List<Section> {
  report.explanation(lookup.answer, lookup.product)
    + report.marks(lookup.answer, lookup.inspection)
    + report.certificates(lookup.answer, lookup.product)
}

pub fn in_list(entry: Entry, records: Kitchen) -> List<Section> {
  if entry.standing is not :pull | :look_again(_) { return [] }
  delivery = entry.recorded.delivery
  product = records.products[entry.product_at else return []]
  if entry.standing is :look_again(:event_changed | :product_changed) {
    return report.possible_withdrawals(notices_for_unjudged(delivery, product))
  }

  event = records.events[entry.event_at else panic("it was judged")]
  answer = delivery.answer(event, product)

  // An acceptance is in doubt over a conflict even if the carton would no longer be referred.
  conflicts = if entry.standing is :pull | :look_again(:unseen_mark) {
    []
  } else {
    event.policy.conflicts(product.papers, answer.readings())
  }

  report.conflicts(conflicts, event.policy)
    + verdict_in_list(answer, delivery, product)
    + conflicts.map(certificate => report.opened("Certificate", certificate))
}

// A delivery whose event or product has changed can't be judged, but a notice for its stock code
// may still be about it.
fn notices_for_unjudged(delivery: Delivery, product: Product) -> List<Frozen<Withdrawal>> {
  readings = product.maker.readings(delivery.code(), delivery.day)
  named = product.papers.withdrawals.filter(notice => notice.names_lot(delivery.code()))
  Set.of(named + product.papers.possible_withdrawals(readings)).keys()
}

// Why the delivery's carton would now get this verdict.
fn verdict_in_list(answer: Answer, delivery: Delivery, product: Product) -> List<Section> {
  match answer.verdict {
    :approved | :not_approved => report.explanation(answer, product)
    :check_marks => report.marks(answer, delivery.inspection.respelled(product.papers))
    :referred => {
      notices = report.possible_withdrawals(unnamed_notices(answer, product))
      if answer.judgments.is_empty() {
        [Section { title: "None of the maker's patterns reads its code.", lines: [] }] + notices
      } else {
        notices + report.explanation(answer, product)
      }
    }
  }
}

// A reading names the notice that withdraws it, but not one that only may, at an unknown plant.
fn unnamed_notices(answer: Answer, product: Product) -> List<Frozen<Withdrawal>> {
  answer.possible_withdrawals(product.papers).filter(notice => {
    not answer.judgments.any(one => notice.applies_to(one.reading))
  })
}
