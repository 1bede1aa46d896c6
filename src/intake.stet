// Letting in the cartons that an answer is about.
part of app

pub type Intake =
  | open
  | asking(Question)
  | barred  // She pressed +, but a notice could cover the carton.
  | recorded(Delivery)
  | unconfirmed  // The disk failed, and the delivery may or may not be in the sheet.

// It asks for the count, and once it has that, for her reason.
pub data Question { count: Count? = none, typed: Text = "", is_repeated: Bool = false }

pub fn App.can_let_in(self) -> Bool {
  @step is :answered(lookup, :open) and lookup.answer.verdict is :approved | :referred
}

pub fn App.start_letting_in(edit self) {
  if not @can_let_in() { return }
  :answered(lookup, _) = @step else panic("there's an answer")
  @warning = none
  @set_intake(if lookup.is_barred() { :barred } else { :asking(Question {}) })
}

pub fn App.set_intake(edit self, take next: Intake) {
  if edit @step is :answered(_, intake) { intake = next }
}

// Takes what she has typed at the question, and records the delivery if that was the last one.
pub fn App.enter_reply(
  edit self,
  today: Day,
  load: fn() -> Kitchen fails Mistake,
  save: fn(Change) -> Outcome,
) {
  :answered(lookup, :asking(question)) = copy @step else return
  reply = tidy(question.typed)
  again = Intake.asking(Question { count: question.count, is_repeated: true })
  count = question.count else deliveries.parse_count(reply) else return @set_intake(again)
  basis: Basis = if lookup.answer.verdict is :approved {
    deliveries.approval(lookup.answer)
  } else if question.count is none {
    return @set_intake(:asking(Question { count }))
  } else if reply.is_empty() {
    return @set_intake(again)
  } else {
    :accepted(reply)
  }

  delivery = Delivery {
    day: today,
    event_name: lookup.event.name,
    event_day: lookup.event.day,
    stock_code: lookup.product.id,
    product_name: lookup.product.name,
    maker_name: lookup.product.maker.name,
    typed_code: tidy(@typed_code),
    count,
    inspection: lookup.inspection,
    basis,
  }

  outcome = save(:let_in(delivery))
  @reload(load)
  @show_outcome(outcome, lookup, delivery)
}

// Puts the carton's answer back on the screen as the files now give it, if they give one.
fn App.show_outcome(edit self, outcome: Outcome, before: Lookup, delivery: Delivery) {
  // She's told that it's recorded only if it is, and can't then let it in twice.
  claim if old @step is not :answered(_, _) and @step is :answered(_, intake) {
    (intake is :recorded(_)) == (outcome is :saved)
      and (intake is :open | :barred) == (outcome is :refused | :failed(_))
  }

  if @warning is some(warning) {
    @warning = "{outcome_words(outcome)}. {warning}"
    return
  }

  :typing_code(event, product) = @step else panic("a reload that has no warning keeps her choices")
  lookup = before.judged_again(event, product, @kitchen.products, delivery.day)
  (intake, why): (Intake, Text?) = match outcome {
    :saved => (:recorded(delivery), none)
    :refused if lookup.is_barred() => (:barred, "since a notice could now cover it")
    :refused => (:open, "since the answer has changed")
    :failed(cause) => (:open, "since it couldn't be saved: {cause}")
    :unconfirmed(cause) => (:unconfirmed, "so look for it with Ctrl-L: {cause}")
  }

  @step = :answered(lookup, intake)
  @warning = why.map(words => "{outcome_words(outcome)}, {words}.")
}

table outcome_words(outcome: Outcome) -> Str {
  :saved                 => "The delivery is recorded"
  :refused or :failed(_) => "NOT RECORDED"
  :unconfirmed(_)        => "This may NOT be recorded"
}
