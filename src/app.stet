// Where the supervisor is in a look-up, and what she can do next. This knows nothing of the screen.
import ./days { Day }
import ./kitchen { Event, Kitchen }

pub data App {
  // The state is copied at each key, and this keeps the records out of that copy.
  kitchen: Frozen<Kitchen>,
  event_row: Size = 0,
}

pub fn App.new(take records: Kitchen) -> App { App { kitchen: Frozen.of(records) } }

// Today's events come first, then those to come, and then past ones, each with the nearest first.
pub fn App.events(self, today: Day) -> List<Event> {
  @kitchen.events.sorted_by(event => (event.day < today, Int(event.day - today).abs()))
}
