// One carton at the door, from its first answer until its marks have been checked.
import ./alternatives { Offer }
import ./answers { Answer }
import ./days { Day }
import ./findings { Inspection }
import ./kitchen { Event, Product }
import ./lot_code { Code }

pub type Lookup {
  pub readonly event: Event,
  pub readonly product: Product,
  pub readonly code: Code,
  pub readonly today: Day,
  pub readonly inspection: Inspection,
  pub readonly answer: Frozen<Answer>,
  pub readonly offers: Frozen<List<Offer>>,
}
  // The answer is never left over from another carton, event or state of the marks.
  claim @answer == Frozen.of(
    answers.look_up(@product.maker, @product.papers, @event.policy, @code, @inspection, @today)
  )
  // Nor are the alternatives.
  claim every offer in @offers {
    alternatives.is_sound(offer, @product.kind, @event.policy, @today)
  }

pub fn Lookup.new(
  take event: Event,
  take product: Product,
  take code: Code,
  catalog: [Product],
  today: Day,
) -> Lookup {
  claim result.event == event and result.product == product
  claim result.code == code and result.today == today
  claim result.offers == Frozen.of(alternatives.offers(catalog, product.kind, event.policy, today))

  // No mark carries over from another carton.
  claim result.inspection.seen.is_empty() and result.inspection.absent.is_empty()

  inspection = Inspection {}
  answer = answers.look_up(product.maker, product.papers, event.policy, code, inspection, today)
  offers = alternatives.offers(catalog, product.kind, event.policy, today)
  Lookup {
    event,
    product,
    code,
    today,
    inspection,
    answer: Frozen.of(answer),
    offers: Frozen.of(offers),
  }
}

pub fn Lookup.needs_alternative(self) -> Bool { @answer.verdict is :not_approved | :referred }

// The mark to ask about now, if the verdict is waiting on one.
pub fn Lookup.next_mark(self) -> Text? {
  if @answer.verdict is not :check_marks { return none }
  @answer.marks().first_where(mark => not @inspection.seen.has(mark))
}

pub fn Lookup.answer_mark(edit self, is_there: Bool) {
  // A mark counts as seen only when she says so of that very mark.
  claim every mark in @inspection.seen {
    (old @inspection).seen.has(mark) or (is_there and (old self).next_mark() == mark)
  }

  // It's still the same carton, for the same event.
  claim identical(self, Lookup { ..old self, inspection: @inspection, answer: @answer })

  mark = @next_mark() else return
  if is_there { @inspection.seen.push(mark) } else { @inspection.absent.push(mark) }
  @answer = Frozen.of(
    answers.look_up(@product.maker, @product.papers, @event.policy, @code, @inspection, @today)
  )
}
