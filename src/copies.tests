// Two copies change one sheet, each going by the list as it last read it. Their deliveries are all
// alike, but a model that's written from the ticket knows which is which.
import ./deliveries { Delivery }
import ./fixtures { chips_delivery, sample_files, sample_kitchen, sample_today }
import ./ledger { Entry }
import ./load
import ./store { Change }
import ./twins { Pick, Removal }

type Target = Int where 1 <= it <= 3  // These are the sample's events that haven't passed.
type Action = read_list | let_in | move(u8, Target) | remove(u8)

data Row { event: Target, is_removed: Bool }

// What one copy last read, as the program and the model have it.
data Seen { entries: List<Entry> = [], rows: List<Row> = [] }

fn check_steps(steps: [(Bool, Action)]) {
  (events, today) = (sample_kitchen().events, sample_today())
  var files = sample_files(), rows = List.filled(3, Row { event: 1, is_removed: false })
  files["deliveries.csv"] = fixtures.older_heading + fixtures.chips_row().repeat(3)
  var copies = List.filled(2, Seen { entries: load.from_files(files, today).deliveries, rows })
  for (is_second, action) in steps {
    edit seen = copies[if is_second { 1 } else { 0 }]
    var is_allowed = true
    change: Change = match action {
      :read_list => {
        seen = Seen { entries: load.from_files(files, today).deliveries, rows }
        continue
      }
      :let_in => {
        rows.push(Row { event: 1, is_removed: false })
        :let_in(chips_delivery())
      }
      :move(choice, event) => {
        at = choice % seen.rows.size
        is_allowed = rows[at] == seen.rows[at] and not rows[at].is_removed
        if is_allowed { rows[at].event = event }
        :move(Pick(seen.entries, at), events[event])
      }
      :remove(choice) => {
        at = choice % seen.rows.size

        // Any row that has changed could be hers, if the sheet had been sorted too.
        is_allowed = not rows[at].is_removed
          and rows == seen.rows + List.filled(rows.size - seen.rows.size, seen.rows[at])
        if is_allowed { rows[at].is_removed = true }
        :remove(Removal(seen.entries, at))
      }
    }

    text: Text? = some(store.changed_sheet(files, change, today)) catch store.Refusal(_) { none }
    expect (text is not none) == is_allowed
    if text is some(saved) { files["deliveries.csv"] = saved }
    found = load.from_files(files, today).deliveries.map(entry => entry.recorded)
    expect found.map(one => (one.delivery, one.removed_on is not none)) == rows.map(row => {
      event = events[row.event]
      (
        Delivery { ..chips_delivery(), event_name: event.name, event_day: event.day },
        row.is_removed,
      )
    })
  }
}

test "each move or removal changes just the delivery that she saw, or nothing" (
  steps: List<(Bool, Action)>,
) {
  check_steps(steps.first_items(30))
}

test "a twin isn't removed or moved in place of a delivery that another copy has moved" {
  check_steps([(true, :move(1, 2)), (false, each(Action.remove(1), Action.move(1, 3)))])
}
