// One carton at the door, from its first answer until its marks have been checked.
import ./alternatives { Offer }
import ./answers { Answer }
import ./days { Day }
import ./findings { Inspection }
import ./kitchen { Event, Product }
import ./lot_code { Code }
import ./papers { Certificate, Withdrawal }
import ./rules

pub type Lookup {
  pub readonly event: Event,
  pub readonly product: Product,
  pub readonly code: Code,
  pub readonly today: Day,
  pub readonly inspection: Inspection,
  pub readonly answer: Frozen<Answer>,
  pub readonly offers: Frozen<List<Offer>>,
}
  // The answer is never left over from another carton, event or state of the marks.
  claim @answer == Frozen.of(
    answers.look_up(@product.maker, @product.papers, @event.policy, @code, @inspection, @today)
  )
  // Nor are the alternatives.
  claim every offer in @offers {
    alternatives.is_sound(offer, @product.kind, @event.policy, @today)
  }
  // A mark that she found absent never counts as seen.
  claim every mark in @inspection.absent { not @inspection.seen.has(mark) }
  // What `look_up` says of a verdict that waits on the marks, kept for the proofs about asking.
  claim if @answer.verdict is :check_marks {
    answers.has_marks_to_ask(@answer, @product.papers, @inspection)
      and not rules.is_withdrawn_by_name(@product.papers, @code)
      and @product.maker.readings(@code, @today).size > 0
      and every reading in @product.maker.readings(@code, @today) {
        rules.is_in_order(
          @product.papers, @event.policy, reading, @inspection.seen, @inspection.absent,
        )
      }
  }

pub fn Lookup.new(
  take event: Event,
  take product: Product,
  take code: Code,
  catalog: [Product],
  today: Day,
) -> Lookup {
  claim result.event == event and result.product == product
  claim result.code == code and result.today == today
  claim result.offers == Frozen.of(alternatives.offers(catalog, product.kind, event.policy, today))

  // No mark carries over from another carton.
  claim result.inspection.seen.is_empty() and result.inspection.absent.is_empty()

  inspection = Inspection {}
  answer = answers.look_up(product.maker, product.papers, event.policy, code, inspection, today)
  offers = alternatives.offers(catalog, product.kind, event.policy, today)
  Lookup {
    event,
    product,
    code,
    today,
    inspection,
    answer: Frozen.of(answer),
    offers: Frozen.of(offers),
  }
}

// The same carton and the same answers about its marks, by records that have been read again.
pub fn Lookup.judged_again(
  self,
  take event: Event,
  take product: Product,
  catalog: [Product],
  today: Day,
) -> Lookup {
  claim result.event == event and result.product == product and result.today == today
  claim result.code == @code and result.inspection == @inspection.respelled(product.papers)

  inspection = @inspection.respelled(product.papers)
  answer = answers.look_up(product.maker, product.papers, event.policy, @code, inspection, today)
  Lookup { ..Lookup(event, product, @code, catalog, today), inspection, answer: Frozen.of(answer) }
}

// If it's referred, the notices that keep her from accepting it.
pub fn Lookup.barring_notices(self) -> List<Frozen<Withdrawal>> {
  if @answer.verdict is :referred { @answer.possible_withdrawals(@product.papers) } else { [] }
}

// If it's referred, the meat or dairy certificates that she has to be told of.
pub fn Lookup.conflicts(self) -> List<Frozen<Certificate>> {
  if @answer.verdict is not :referred { return [] }
  @event.policy.conflicts(@product.papers, @answer.readings())
}

pub fn Lookup.needs_alternative(self) -> Bool { @answer.verdict is :not_approved | :referred }

// The mark to ask about now, if the verdict is waiting on one.
pub fn Lookup.next_mark(self) -> Text? {
  // There's a question for as long as the verdict waits, and it's never one that she has answered.
  claim (result is not none) == (@answer.verdict is :check_marks)
  claim if result is some(mark) {
    not @inspection.seen.has(mark)
      and not @inspection.absent.has(mark)
      and any certificate in @product.papers.certificates { rules.needs_mark(certificate, mark) }
  }

  if @answer.verdict is not :check_marks { return none }
  @answer.marks().first_where(mark => not @inspection.seen.has(mark))
}

pub fn Lookup.answer_mark(edit self, is_there: Bool) {
  // A mark counts as seen only when she says so of that very mark.
  claim every mark in @inspection.seen {
    (old @inspection).seen.has(mark) or (is_there and (old self).next_mark() == mark)
  }

  // Her answer is recorded, and no earlier one is lost.
  claim @inspection == match ((old self).next_mark(), is_there) {
    (none, _) => old @inspection
    (some(mark), true) => Inspection { ..old @inspection, seen: old @inspection.seen + [mark] }
    (some(mark), false) => Inspection { ..old @inspection, absent: old @inspection.absent + [mark] }
  }

  // A yes approves the case or leads to another question, and the questions run out. So a yes to
  // each ends in approval.
  claim if is_there and old @answer.verdict is :check_marks {
    @answer.verdict is :approved | :check_marks and @marks_unseen() < (old self).marks_unseen()
  }

  // It's still the same carton, for the same event.
  claim identical(self, Lookup { ..old self, inspection: @inspection, answer: @answer })

  mark = @next_mark() else return
  if is_there {
    prove all_marks(@product).has(mark)
    prove every reading in @product.maker.readings(@code, @today) {
      rules.is_in_order(
        @product.papers,
        @event.policy,
        reading,
        @inspection.seen + [mark],
        @inspection.absent,
      )
    }

    // This is why the questions run out.
    proof one_fewer(all_marks(@product), @inspection.seen, mark)
    @inspection.seen.push(mark)
  } else {
    @inspection.absent.push(mark)
  }

  @answer = Frozen.of(
    answers.look_up(@product.maker, @product.papers, @event.policy, @code, @inspection, @today)
  )
}

// How many of the marks on the product's certificates she hasn't seen.
spec fn Lookup.marks_unseen(self) -> Int {
  claim result >= 0

  all_marks(@product).count(mark => not @inspection.seen.has(mark))
}

spec fn all_marks(product: Product) -> [Text] {
  claim every certificate in product.papers.certificates {
    if certificate.marks is some(marks) {
      every mark in marks { result.has(mark) }
    }
  }

  product.papers.certificates.flat_map(certificate => certificate.marks else [])
}

proof fn one_fewer(marks: [Text], seen: [Text], next: Text) {
  require not seen.has(next)

  claim marks.count(mark => not (seen + [next]).has(mark)) + marks.count_of(next)
    == marks.count(mark => not seen.has(mark))
}
