// Letting in the cartons that an answer is about.
part of app

pub type Intake =
  | open
  | asking(Question)
  // She pressed +, but these notices could cover the carton.
  | barred(List<Frozen<Withdrawal>>)
  | recorded(Delivery)
  // The delivery is in the sheet, or may be, but something went wrong. The warning says what.
  | closed

// It asks for the count, and once it has that, for her reason.
pub data Question { count: Count? = none, typed: Text = "", is_repeated: Bool = false }

pub fn App.can_let_in(self) -> Bool {
  @step is :answered(lookup, :open) and lookup.answer.verdict is :approved | :referred
}

pub fn App.start_letting_in(edit self) {
  if not @can_let_in() { return }
  :answered(lookup, _) = @step else panic("there's an answer")
  @warning = none
  notices = lookup.barring_notices()
  @set_intake(if notices.is_empty() { :asking(Question {}) } else { :barred(notices) })
}

pub fn App.set_intake(edit self, take next: Intake) {
  if edit @step is :answered(_, intake) { intake = next }
}

// Takes what she has typed at the question, and records the delivery if that was the last one.
pub fn App.enter_reply(edit self, today: Day, load: Load, save: Save) {
  :answered(lookup, :asking(question)) = copy @step else return
  reply = tidy(question.typed)
  again = Intake.asking(Question { count: question.count, is_repeated: true })
  count = question.count else deliveries.parse_count(reply) else return @set_intake(again)
  basis: Basis = if lookup.answer.verdict is :approved {
    :approved(deliveries.approving_certificates(lookup.answer))
  } else if question.count is none {
    return @set_intake(:asking(Question { count }))
  } else if reply.is_empty() {
    return @set_intake(again)
  } else {
    :accepted(Acceptance {
      reason: reply,
      policy_name: lookup.event.policy.name,
      shown: lookup.conflicts().map(certificate => deliveries.statement(certificate)),
    })
  }

  delivery = Delivery {
    day: today,
    event_name: lookup.event.name,
    event_day: lookup.event.day,
    stock_code: lookup.product.id,
    product_name: lookup.product.name,
    maker_name: lookup.product.maker.name,
    typed_code: tidy(@typed_code),
    count,
    inspection: lookup.inspection,
    basis,
  }

  outcome = @save_and_reload(:let_in(delivery), load, save)
  @after_letting_in(outcome, lookup, delivery)
}

// Goes back to the carton's answer as the files now give it, if they give one.
fn App.after_letting_in(edit self, outcome: Outcome, before: Lookup, delivery: Delivery) {
  // She's told that it's recorded only if it is, and can't then let it in twice.
  claim if old @step is not :answered(_, _) and @step is :answered(_, intake) {
    (intake is not :recorded(_) or outcome is :saved)
      and (intake is :recorded(_) | :closed) == (outcome is :saved | :unconfirmed(_))
  }

  // Anything else comes with a warning.
  claim @step is :answered(_, :recorded(_)) or @warning is not none

  if @warning is some(warning) {
    @warning = "{outcome_words(outcome)}. {warning}"
    return
  }

  :typing_code(event, product) = @step else panic("a reload that has no warning keeps her choices")
  lookup = before.judged_again(event, product, @kitchen.products, delivery.day)
  notices = lookup.barring_notices()
  is_unchanged = delivery.admitted(event, product) is not none
  (intake, why): (Intake, Text?) = match outcome {
    :saved if is_unchanged => (:recorded(delivery), none)
    :saved => (:closed, "but the answer has changed since")
    :refused(_) if not notices.is_empty() => (:barred(notices), "since a notice could now cover it")
    :refused(refusal) => (:open, "since {refusal.words}")
    :failed(cause) => (:open, "since it couldn't be saved: {cause}")
    :unconfirmed(cause) => (:closed, "so look for it with Ctrl-L: {cause}")
  }

  @step = :answered(lookup, intake)
  @warning = why.map(words => "{outcome_words(outcome)}, {words}.")
}

table outcome_words(outcome: Outcome) -> Str {
  :saved                    => "The delivery is recorded"
  :refused(_) or :failed(_) => "NOT RECORDED"
  :unconfirmed(_)           => "This may NOT be recorded"
}
