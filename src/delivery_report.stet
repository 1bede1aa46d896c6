// Puts deliveries into words.
import ./days { Day }
import ./ledger { Entry }

// Returns none if there's nothing to warn of.
pub fn warning(entries: [Entry], today: Day) -> Text? {
  to_pull = entries.count(entry => entry.urgency(today) is :pull)
  to_look_at = entries.count(entry => entry.urgency(today) is :look_again)
  total = to_pull + to_look_at
  if total == 0 { return none }
  if to_pull > 0 and to_look_at > 0 {
    return "{total} deliveries: {to_pull} PULL, {to_look_at} LOOK AGAIN"
  }

  subject = if total == 1 { "1 delivery is" } else { "{total} deliveries are" }
  "{subject} {if to_pull > 0 { "PULL" } else { "LOOK AGAIN" }}"
}
