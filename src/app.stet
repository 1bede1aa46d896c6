// Where the supervisor is in a look-up, and what she can do next. This knows nothing of the screen.
import ./days { Day }
import ./kitchen { Event, Kitchen, Product }
import ./lookups { Lookup }
import ./lot_code { Code }

// Each step holds the choices that led to it.
pub type Step =
  | choosing_event
  | choosing_product(Event)
  | typing_code(Event, Product)
  | answered(Lookup)

pub data App {
  // The state is copied at each key, and this keeps the records out of that copy.
  kitchen: Frozen<Kitchen>,
  step: Step = :choosing_event,
  event_row: Size = 0,
  query: Text = "",
  product_row: Size = 0,
  typed_code: Text = "",
}

pub fn App.new(take records: Kitchen) -> App { App { kitchen: Frozen.of(records) } }

// Today's events come first, then those to come, and then past ones, each with the nearest first.
pub fn App.events(self, today: Day) -> List<Event> {
  @kitchen.events.sorted_by(event => (event.day < today, Int(event.day - today).abs()))
}

pub fn App.choose_event(edit self, take event: Event) {
  @narrow("")
  @step = :choosing_product(event)
}

// The selection goes back to the top whenever the list changes under it.
pub fn App.narrow(edit self, query: Str) {
  if query != @query { (@query, @product_row) = (Text(query), 0) }
}

pub fn App.choose_product(edit self, take event: Event, take product: Product) {
  @typed_code.clear()
  @step = :typing_code(event, product)
}

pub fn App.look_up(edit self, take event: Event, take product: Product, today: Day) {
  @step = :answered(Lookup(event, product, Code(@typed_code), @kitchen.products, today))
}

pub fn App.answer_mark(edit self, is_there: Bool) {
  if edit @step is :answered(lookup) { lookup.answer_mark(is_there) }
}

// What was typed at the step before is kept, to be corrected.
pub fn App.go_back(edit self) {
  @step = match @step {
    :choosing_event | :choosing_product(_) => :choosing_event
    :typing_code(event, _) => :choosing_product(event)
    :answered(lookup) => :typing_code(lookup.event, lookup.product)
  }
}
