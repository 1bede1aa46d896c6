// Moving a delivery to another event.
part of app

// The question of which event a delivery is now for. Its events are fixed when it's asked, so that
// Enter can't land on another at midnight.
pub data Move { pick: Pick, offered: List<Event>, highlighted: Size = 0 }

// The files are read first, so that she's offered an event that she has just added.
pub fn App.start_moving(edit self, position: Size, today: Day, load: Load) {
  pick = Pick(@kitchen.deliveries, position)
  @reload(load)
  edit listing = @listing else return
  at = pick.find(@kitchen.deliveries) else {
    @warning = "It can't be moved, since {Refusal.changed_before_move.words}."
    return
  }

  offered = destinations(@kitchen.events, pick.recorded.delivery, today)
  if offered.is_empty() {
    @warning = "There's no event to move it to, since no other is today or later."
  } else {
    listing.activity = :moving(Move { pick: Pick(@kitchen.deliveries, at), offered })
  }
}

fn destinations(events: [Event], delivery: Delivery, today: Day) -> List<Event> {
  claim every event: Event {
    result.has(event) == (events.has(event) and event.day >= today and not delivery.is_for(event))
  }

  claim every later in 1..result.size { result[later - 1].day <= result[later].day }

  events
    .filter(event => event.day >= today and not delivery.is_for(event))
    .sorted_by(event => event.day)
}

pub fn App.move_delivery(edit self, pick: Pick, event: Event, load: Load, save: Save) {
  outcome = @save_and_reload(:move(pick, event), load, save)
  @after_move(outcome, pick, event)
}

fn App.after_move(edit self, outcome: Outcome, pick: Pick, event: Event) {
  // There's a receipt only for a move that was saved, and a delivery that stands where it now is.
  claim if has_receipt(self) and not has_receipt(old self) {
    outcome is :saved and any at, entry in @kitchen.deliveries {
      @listing?.highlighted == at
        and entry.recorded.delivery == pick.recorded.delivery.moved_to(event)
        and entry.standing.stands()
    }
  }

  // Anything else comes with a warning.
  claim has_receipt(self) or @warning is not none

  if problem_words(outcome, verb: "moved", noun: "move") is some(problem) {
    @warning = problem
  } else {
    @after_saved_move(pick, event)
  }
}

spec fn has_receipt(state: App) -> Bool {
  state.listing is some(listing) and listing.activity is :moved(_)
}

// The highlight follows the delivery, which may now be elsewhere in the list.
fn App.after_saved_move(edit self, pick: Pick, event: Event) {
  words = "Moved to {event.name}, on {days.shown(event.day)}"
  edit listing = @listing else {
    @warning = "{words}. {@warning else panic("only a mistake closes the list")}"
    return
  }

  at = pick.moved_to(event).find(@kitchen.deliveries) else {
    @warning = "{words}, but it has been changed since."
    return
  }

  entry = @kitchen.deliveries[at]
  listing.highlighted = at
  if entry.standing.stands() {
    listing.activity = :moved("{words}.")
  } else {
    @warning = "{words}, but there it's {delivery_report.status(entry)}."
  }
}
