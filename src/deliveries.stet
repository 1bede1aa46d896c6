// What's recorded when cartons are let in, and how that stands by the files as they are now.
import unicode { name_key }
import ./answers { Answer }
import ./days { Day }
import ./findings { Inspection }
import ./kitchen { Event, Product }
import ./lot_code { Code }
import ./makers { Reading }
import ./papers { Certificate, Papers }
import ./policies { Policy }
import ./rules

pub type Count = Int where 1 <= it <= 999

pub fn parse_count(text: Str) -> Count? { Count.of(try text.parse_digits(10)) }

// Why the cartons were let in: on the papers, or on the supervisor's own word.
pub type Basis = approved(certificates: Text) | accepted(Acceptance)

// Her own word, and what she gave it for. Older rows don't name the policy.
pub data Acceptance {
  reason: Text,
  policy_name: Text?,
  // The `statement` of each meat or dairy certificate that the referral warned her of.
  shown: List<Text> = [],
}

// It has no semicolon, since the sheet lists these with semicolons between.
pub fn statement(certificate: Certificate) -> Text {
  says: Text = certificate.status?.name else "no status"
  "{certificate.number} ({certificate.agency}) says {says}".replace(";", ",")
}

fn Acceptance.was_shown(self, certificate: Certificate) -> Bool {
  key = name_key(statement(certificate))
  @shown.any(shown => name_key(shown) == key)
}

fn Acceptance.is_under(self, policy: Policy) -> Bool {
  @policy_name is some(name) and name_key(name) == name_key(policy.name)
}

// It holds names and not the records themselves, which may since have changed or gone.
pub data Delivery {
  day: Day,
  event_name: Text,
  event_day: Day,
  stock_code: Text,
  product_name: Text,
  maker_name: Text,
  typed_code: Text,
  count: Count,
  inspection: Inspection,
  basis: Basis,
}

pub fn Delivery.code(self) -> Code { Code(@typed_code) }

pub fn Delivery.is_for(self, event: Event) -> Bool {
  name_key(@event_name) == name_key(event.name) and @event_day == event.day
}

pub fn Delivery.is_of(self, product: Product) -> Bool {
  name_key(@stock_code) == name_key(product.id)
    and name_key(@product_name) == name_key(product.name)
    and name_key(@maker_name) == name_key(product.maker.name)
}

pub fn Delivery.moved_to(self, event: Event) -> Delivery {
  Delivery { ..self, event_name: event.name, event_day: event.day }
}

// Whether they're alike in all but their events.
pub fn Delivery.is_like(self, other: Delivery) -> Bool {
  claim result
    == (@day == other.day
      and (@stock_code, @product_name, @maker_name)
        == (other.stock_code, other.product_name, other.maker_name)
      and (@typed_code, @count) == (other.typed_code, other.count)
      and (@inspection, @basis) == (other.inspection, other.basis))

  // The codes come first since they're quick to compare, and seldom the same.
  @typed_code == other.typed_code
    and other == Delivery { ..self, event_name: other.event_name, event_day: other.event_day }
}

// It's judged as on the day that it came in, since it wasn't made later.
pub fn Delivery.answer(self, event: Event, product: Product) -> Answer {
  claim result.readings() == product.maker.readings(@code(), @day)

  inspection = @inspection.respelled(product.papers)
  answers.look_up(product.maker, product.papers, event.policy, @code(), inspection, @day)
}

pub type Doubt =
  | event_changed
  | product_changed
  | referred
  | unseen_mark
  | other_policy(accepted_under: Text?)
  | notice
  | unshown_certificate

pub type Standing =
  // These approve it now, whichever it came in by.
  | approved(certificates: Text)
  | accepted
  | pull
  | look_again(Doubt)
  | removed(Day)

pub fn Standing.stands(self) -> Bool { self is :approved(_) | :accepted }

// How a delivery stands, given that its event and its product are still on file.
pub fn Delivery.standing(self, event: Event, product: Product) -> Standing {
  spec verdict = @answer(event, product).verdict
  spec readings = product.maker.readings(@code(), @day)

  claim result is not :removed(_)
  claim (result is :pull) == (verdict is :not_approved)
  claim (result is :approved(_)) == (@basis is :approved(_) and verdict is :approved)
  claim (result is :accepted)
    == (verdict is not :not_approved
      and @basis is :accepted(acceptance)
      and is_upheld(acceptance, event.policy, product.papers, readings))

  // Whatever the rule above says, nothing that may have been withdrawn is left to be cooked.
  claim if result.stands() { is_clear_of_notices(self, product) }

  answer = @answer(event, product)
  match (@basis, answer.verdict) {
    (_, :not_approved) => :pull
    (:approved(_), :approved) => :approved(approving_certificates(answer))
    (:approved(_), :referred) => :look_again(:referred)
    (:approved(_), :check_marks) => :look_again(:unseen_mark)
    (:accepted(acceptance), _) => {
      doubt =
        acceptance.doubt(event.policy, product.papers, answer.readings()) else return :accepted
      :look_again(doubt)
    }
  }
}

// Why her word no longer covers a carton that has these readings.
fn Acceptance.doubt(self, policy: Policy, papers: Papers, readings: [Reading]) -> Doubt? {
  claim (result is none) == is_upheld(self, policy, papers, readings)

  if not @is_under(policy) { return :other_policy(@policy_name) }
  if not papers.possible_withdrawals(readings).is_empty() { return :notice }
  if not policy.conflicts(papers, readings).all(one => @was_shown(one)) {
    return :unshown_certificate
  }

  none
}

// She gave it under this policy, no notice could cover the carton, and she was shown each meat or
// dairy certificate that counts against it.
spec fn is_upheld(
  acceptance: Acceptance,
  policy: Policy,
  papers: Papers,
  readings: [Reading],
) -> Bool {
  acceptance.policy_name is some(name)
    and name_key(name) == name_key(policy.name)
    and not rules.could_be_withdrawn(papers, readings)
    and every certificate in papers.certificates {
      if rules.is_conflict(certificate, policy, readings) {
        any shown in acceptance.shown { name_key(shown) == name_key(statement(certificate)) }
      }
    }
}

pub spec fn is_clear_of_notices(delivery: Delivery, product: Product) -> Bool {
  not rules.is_withdrawn_by_name(product.papers, delivery.code())
    and not rules.is_withdrawn_altogether(product.papers, delivery.day)
    and every reading in product.maker.readings(delivery.code(), delivery.day) {
      not rules.is_withdrawn(product.papers, reading)
        // That holds whichever plant a code that isn't on file turns out to be.
        and if reading.origin is :unlisted(_) {
          every name: Text {
            not rules.is_withdrawn(product.papers, Reading { ..reading, origin: :plant(name) })
          }
        }
    }
}

// Judges a delivery that she has asked to let in. Returns it with the certificates that it now
// rests on, or none if the verdict is no longer the one that she saw, or it can't be accepted.
pub fn Delivery.admitted(self, event: Event, product: Product) -> Delivery? {
  spec verdict = @answer(event, product).verdict
  spec readings = product.maker.readings(@code(), @day)

  claim (result is not none) == match @basis {
    :approved(_) => verdict is :approved
    :accepted(acceptance) =>
      verdict is :referred and is_upheld(acceptance, event.policy, product.papers, readings)
  }

  // It's what she gave, and what she accepts is never recorded as approved.
  claim if result is some(delivery) {
    delivery == Delivery { ..self, basis: delivery.basis }
      and if @basis is :accepted(_) {
        delivery.basis == @basis
      } else {
        delivery.basis is :approved(_)
      }
  }

  // Nothing is let in that may have been withdrawn, or that she'd at once be told to look at.
  claim if result is some(delivery) {
    is_clear_of_notices(delivery, product) and delivery.standing(event, product).stands()
  }

  answer = @answer(event, product)
  match (@basis, answer.verdict) {
    (:approved(_), :approved) => Delivery {
      ..self,
      basis: :approved(approving_certificates(answer)),
    }
    (:accepted(acceptance), :referred)
      if acceptance.doubt(event.policy, product.papers, answer.readings()) is none => self
    else => none
  }
}

// Names the certificates that approve the readings, once each.
pub fn approving_certificates(answer: Answer) -> Text {
  var numbers = List<Text>()
  for one in answer.judgments {
    if one.finding is :approved(certificate) { numbers.push_unique(certificate.number) }
  }

  numbers.join("; ")
}
