// Where the supervisor is in a look-up, and what she can do next. This knows nothing of the screen.
part intake, moving, removing, saving

import ./alternatives
import ./days { Day }
import ./deliveries { Acceptance, Basis, Count, Delivery }
import ./delivery_report
import ./kitchen { Event, Kitchen, Product }
import ./lookups { Lookup }
import ./lot_code { Code }
import ./papers { Withdrawal }
import ./sheet { Mistake }
import ./store { Change, Outcome, Refusal }
import ./twins { Pick, Removal }
import ./wording { tidy }

// Each step holds the choices that led to it.
pub type Step =
  | choosing_event
  | choosing_product(Event)
  | typing_code(Event, Product)
  | answered(Lookup, Intake)
  // A stray key ended the questions about marks, so this answer can't come to be approved.
  | interrupted(Lookup)

// The list of deliveries, which is shown in front of the step that she's at.
// `highlighted` is a position in the kitchen's deliveries.
pub data Listing { highlighted: Size? = none, activity: Activity = :browsing }

pub type Activity = browsing | confirming_removal | moving(Move) | moved(receipt: Text)

pub data App {
  // The state is copied at each key, and this keeps the records out of that copy.
  kitchen: Frozen<Kitchen>,
  step: Step = :choosing_event,
  listing: Listing? = none,
  // These aren't row numbers, since the rows move at midnight and at a reload. A none is the top.
  highlighted_event: Event? = none,
  highlighted_stock_code: Text? = none,
  query: Text = "",
  typed_code: Text = "",
  // Why the last reload didn't leave her where she was, until she goes on.
  warning: Text? = none,
}

pub fn App.new(take records: Kitchen) -> App { App { kitchen: Frozen.of(records) } }

// Today's events come first, then those to come, and then past ones, each with the nearest first.
pub fn App.events(self, today: Day) -> List<Event> {
  @kitchen.events.sorted_by(event => (event.day < today, Int(event.day - today).abs()))
}

pub fn App.choose_event(edit self, take event: Event) {
  @narrow("")
  @warning = none
  @step = :choosing_product(event)
}

// The highlight goes back to the top whenever the query changes.
pub fn App.narrow(edit self, query: Str) {
  if query != @query { (@query, @highlighted_stock_code) = (Text(query), none) }
}

pub fn App.choose_product(edit self, take event: Event, take product: Product) {
  @typed_code.clear()
  @warning = none
  @step = :typing_code(event, product)
}

// The files are read again for each carton, so that a notice that was just added isn't missed.
// While they have a mistake there's no answer.
pub fn App.look_up(edit self, today: Day, load: Load) {
  // There's an answer unless she's told why not.
  claim if old @step is :typing_code(_, _) { (@step is :answered(_, _)) == (@warning is none) }

  // It's a new one, for what she chose and typed, by the records that are now held.
  claim if @step is :answered(lookup, _) {
    is_about(old @step, lookup.event, lookup.product)
      and @kitchen.events.has(lookup.event)
      and @kitchen.products.has(lookup.product)
      and lookup.code == Code(tidy(old @typed_code))
      and lookup.today == today
      and lookup.inspection.seen.is_empty()
      and lookup.offers == Frozen.of(
        alternatives.offers(@kitchen.products, lookup.product.kind, lookup.event.policy, today)
      )
  }

  @reload(load)
  if @warning is none and @step is :typing_code(event, product) {
    lookup = Lookup(event, product, Code(tidy(@typed_code)), @kitchen.products, today)
    @step = :answered(lookup, :open)
  }
}

spec fn is_about(step: Step, event: Event, product: Product) -> Bool {
  match step {
    :choosing_event | :choosing_product(_) => false
    :typing_code(chosen, before) => event.is_same(chosen) and product.is_same(before)
    :answered(lookup, _) | :interrupted(lookup) =>
      event.is_same(lookup.event) and product.is_same(lookup.product)
  }
}

// Takes any answer or question off the screen, and finds her choices again in the new records.
pub fn App.reload(edit self, load: Load) {
  if @step is :answered(_, _) | :interrupted(_) { @go_back() }
  if edit @listing is some(listing) { listing.activity = :browsing }
  records = load() catch mistake {
    @warning = "No case can be looked up until this is mended: {mistake.describe()}"
    @listing = none  // It could show a delivery as standing that the files now refuse.
    return
  }

  // If she has just added the stock code that she typed, the highlight goes to it.
  if records.find_stock_code(@query) is not none and @kitchen.find_stock_code(@query) is none {
    @highlighted_stock_code = none
  }

  if edit @listing is some(listing) and listing.highlighted is some(at) {
    listing.highlighted = twins.follow_highlight(@kitchen.deliveries, at, records.deliveries)
  }

  (@step, @warning) = recognize_choices(@step, records)
  @kitchen = Frozen.of(records)
}

pub fn App.list_deliveries(edit self, load: Load) {
  if @listing is none { @listing = Listing {} }
  @reload(load)
}

// If a choice is no longer on file, returns the step at which to make it again, and says so.
fn recognize_choices(step: Step, records: Kitchen) -> (Step, Text?) {
  chosen = match step {
    :choosing_event => return (:choosing_event, none)
    :choosing_product(event) | :typing_code(event, _) => event
    :answered(lookup, _) | :interrupted(lookup) => lookup.event
  }

  event = records.events.first_where(other => other.is_same(chosen))
    else return (:choosing_event, "{chosen.name} has been changed or removed in events.csv.")

  :typing_code(_, before) = step else return (:choosing_product(event), none)
  current = records.products.first_where(other => other.is_same(before))
    else return (
      :choosing_product(event),
      "{before.name} has been changed or removed in products.csv.",
    )
  (:typing_code(event, current), none)
}

pub fn App.answer_mark(edit self, is_there: Bool) {
  if edit @step is :answered(lookup, _) { lookup.answer_mark(is_there) }
}

pub fn App.interrupt_marks(edit self) {
  if @step is :answered(lookup, _) { @step = :interrupted(lookup) }
}

// What was typed at the step before is kept, to be corrected.
pub fn App.go_back(edit self) {
  @step = match @step {
    :choosing_event | :choosing_product(_) => :choosing_event
    :typing_code(event, _) => :choosing_product(event)
    :answered(lookup, _) | :interrupted(lookup) =>
      :typing_code(copy lookup.event, copy lookup.product)
  }
}
