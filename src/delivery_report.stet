// Puts deliveries into words.
import ./days { Day }
import ./deliveries { Delivery, Doubt }
import ./ledger { Entry }

// Returns none if there's nothing to warn of.
pub fn warning(entries: [Entry], today: Day) -> Text? {
  to_pull = entries.count(entry => entry.urgency(today) is :pull)
  to_look_at = entries.count(entry => entry.urgency(today) is :look_again)
  total = to_pull + to_look_at
  if total == 0 { return none }
  if to_pull > 0 and to_look_at > 0 {
    return "{total} deliveries: {to_pull} PULL, {to_look_at} LOOK AGAIN"
  }

  subject = if total == 1 { "1 delivery is" } else { "{total} deliveries are" }
  "{subject} {if to_pull > 0 { "PULL" } else { "LOOK AGAIN" }}"
}

pub fn receipt(delivery: Delivery) -> Text {
  word: Str = if delivery.basis is :approved(_) { "APPROVED" } else { "ACCEPTED" }
  "Recorded: {delivery.count.with_noun("carton", "cartons")}, {word}."
}

pub fn status(entry: Entry) -> Text {
  match entry.standing {
    :approved(_) => "APPROVED"
    :accepted => "ACCEPTED"
    :pull => "PULL"
    :look_again(_) => "LOOK AGAIN"
    :removed(_) => "REMOVED"
  }
}

pub fn status_sentence(entry: Entry) -> Text {
  rest: Text = match entry.standing {
    :approved(certificates) => " by {certificates}"
    :accepted => " by the supervisor"
    :pull => ", since the files would now refuse it"
    :look_again(doubt) => ", since {doubt_words(doubt)}"
    :removed(day) => " on {days.shown(day)}"
  }

  status(entry) + rest
}

fn doubt_words(doubt: Doubt) -> Text {
  match doubt {
    :event_changed => "its event has been renamed, removed or given another date"
    :product_changed => "its product has been renamed or removed"
    :referred => "it would now be referred"
    :unseen_mark => "it now needs a mark that hasn't been seen"
    :other_policy(some(name)) =>
      "it was accepted under the {name} policy, and its event has another"
    :other_policy(none) => "the policy that it was accepted under wasn't recorded"
    :notice => "a notice could now cover it"
    :unshown_certificate => "a meat or dairy certificate that you weren't shown could cover it"
  }
}

// This has no capitals, so that a delivery that no longer stands can't be taken for one that does.
pub fn arrival(delivery: Delivery) -> Text {
  how: Text = match delivery.basis {
    :approved(certificates) => "approved by {certificates}"
    :accepted(_) => "accepted by the supervisor"
  }

  "{days.shown(delivery.day)}, {delivery.count.with_noun("carton", "cartons")}, {how}"
}
