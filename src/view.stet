// What the screen shows, and what each key does.
import extra/term_ui as ui
import extra/tui { Style }
import ./app { App }
import ./days { Day }

const event_columns = [
  ui.TableColumn { title: "Event" },
  ui.TableColumn { title: "Date", width: :fixed(10) },
  ui.TableColumn { title: "When", width: :fixed(14) },
]

pub fn show(edit state: App, today: Day) {
  ui.column(padding: (1, 0), () => {
    title_bar(today)
    choose_event(edit state, today)
    ui.key_help()
  })
}

fn title_bar(today: Day) {
  ui.row(() => {
    ui.label("Is This Case Approved", style: Style { bold: true })
    ui.spacer()
    ui.label("Today is {days.shown(today)}")
  })
}

fn choose_event(edit state: App, today: Day) {
  events = state.events(today)
  ui.panel("Which event is this delivery for?", height: :fill, padding: (1, 0), () => {
    if events.is_empty() { return ui.text("There are no events in events.csv.") }
    state.event_row = ui.table_list(
      "events",
      event_columns,
      events.size,
      state.event_row,
      (row, column) => {
        event = events[row]
        cells = [event.name, days.shown(event.day), how_soon(event.day, today)]
        ui.label(cells[column], style: Style { dim: event.day < today })
      },
    )
  })

  if ui.is_pressed(:char('q'), help: "quit") { ui.quit() }
}

fn how_soon(day: Day, today: Day) -> Text {
  if day == today { return "today" }
  gap = Int(day - today).abs().with_noun("day", "days")
  if day > today { "in {gap}" } else { "{gap} ago" }
}
