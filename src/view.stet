// What the screen shows, and what each key does.
import extra/term_ui as ui
import extra/tui { Style }
import ./app { App }
import ./days { Day }
import ./kitchen { Event }

const event_columns = [
  ui.TableColumn { title: "Event" },
  ui.TableColumn { title: "Date", width: :fixed(10) },
  ui.TableColumn { title: "When", width: :fixed(14) },
]

const product_columns = [
  ui.TableColumn { title: "Product", width: :weighted(2) },
  ui.TableColumn { title: "Maker" },
  ui.TableColumn { title: "Stock code", width: :fixed(12) },
]

pub fn show(edit state: App, today: Day) {
  ui.column(padding: (1, 0), () => {
    title_bar(today)
    match state.step {
      :choosing_event => choose_event(edit state, today)
      :choosing_product(event) => choose_product(edit state, event, today)
    }

    if state.step is not :choosing_event and ui.is_pressed(:escape, help: "back") {
      state.go_back()
    }

    ui.key_help()
  })
}

fn title_bar(today: Day) {
  ui.row(() => {
    ui.label("Is This Case Approved", style: Style { bold: true })
    ui.spacer()
    ui.label("Today is {days.shown(today)}")
  })
}

fn choose_event(edit state: App, today: Day) {
  events = state.events(today)
  ui.panel("Which event is this delivery for?", height: :fill, padding: (1, 0), () => {
    if events.is_empty() { return ui.text("There are no events in events.csv.") }
    state.event_row = ui.table_list(
      "events",
      event_columns,
      events.size,
      state.event_row,
      (row, column) => {
        event = events[row]
        cells = [event.name, days.shown(event.day), how_soon(event.day, today)]
        ui.label(cells[column], style: Style { dim: event.day < today })
      },
    )
  })

  if events.get(state.event_row) is some(event) and ui.is_pressed(:enter, help: "choose") {
    state.choose_event(event)
  }

  if ui.is_pressed(:char('q'), help: "quit") { ui.quit() }
}

fn choose_product(edit state: App, event: Event, today: Day) {
  event_bar(event, today)
  ui.panel("Which product?", height: :fill, padding: (1, 0), () => {
    var query = copy state.query
    _ = ui.text_input("query", edit query, placeholder: "Type part of its name, maker or code")
    state.narrow(query)
    ui.separator()

    found = state.kitchen.search(state.query)
    if found.is_empty() {
      return ui.text("No product matches. One that isn't on file isn't approved.")
    }

    state.product_row = ui.table_list(
      "products",
      product_columns,
      found.size,
      state.product_row,
      takes_focus: false,
      (row, column) => {
        product = state.kitchen.products[found[row]]
        ui.label([product.name, product.maker.name, product.id][column])
      },
    )
  })
}

// An event on another day stands out, in case it's left over from yesterday.
fn event_bar(event: Event, today: Day) {
  style = Style { color: if event.day == today { :usual } else { :yellow } }
  ui.label("Event    {event.name} ({how_soon(event.day, today)})", style: style)
}

fn how_soon(day: Day, today: Day) -> Text {
  if day == today { return "today" }
  gap = Int(day - today).abs().with_noun("day", "days")
  if day > today { "in {gap}" } else { "{gap} ago" }
}
