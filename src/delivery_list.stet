// The list of deliveries.
part of view

const delivery_columns = [
  ui.TableColumn { title: "Status", width: :fixed(10) },
  ui.TableColumn { title: "Came in", width: :fixed(10) },
  ui.TableColumn { title: "Code", width: :fixed(13) },
  ui.TableColumn { title: "Product" },
  ui.TableColumn { title: "Event" },
]

// A border, the headings and one delivery.
const shortest_list = 4

fn show_deliveries(
  edit state: App,
  today: Day,
  load: fn() -> Kitchen fails Mistake,
  save: fn(Change) -> Outcome,
) {
  records = copy state.kitchen
  edit listing = state.listing else return
  ui.with_size((_, rows) => {
    at = choose_delivery(edit listing, records.deliveries, today) else return

    // The list gives way to it. Each delivery has its own name, so that it starts from its top.
    height = ui.Length.at_most(max(rows - shortest_list, 1))
    ui.scroll("delivery {at}", takes_focus: false, height: height, () => {
      show_delivery(records.deliveries[at], records)
    })

    if records.deliveries[at].standing is not :removed(_) and is_letter_pressed('x', "remove") {
      listing.is_confirming = true
    }

    if ui.is_pressed(:right, help: "read on") { ui.scroll_by("delivery {at}", 1) }
    if ui.is_pressed(:left) { ui.scroll_by("delivery {at}", -1) }
  })

  if confirm_removal(edit listing) and listing.highlighted is some(recorded) {
    state.remove_delivery(copy recorded, load, save)
  }

  if ui.is_pressed(:escape, help: "back") { state.listing = none }
}

// Returns true at a y. Any other key only cancels, except that one with Ctrl still does its job.
fn confirm_removal(edit listing: Listing) -> Bool {
  if not listing.is_confirming { return false }
  question = "Mark this delivery REMOVED? Press y, or any other key to cancel."
  ui.text(question, style: Style { bold: true })
  var is_confirmed = false
  ui.intercept_keys(event => {
    listing.is_confirming = false
    is_confirmed = event is :key(:char('y' | 'Y'), :plain)
    event is not :key(:char(_), :ctrl)
  })

  is_confirmed
}

// Returns the position of the one that's highlighted.
fn choose_delivery(edit listing: Listing, entries: [Entry], today: Day) -> Size? {
  var chosen: Size? = none
  ui.panel("Deliveries", height: :fill, padding: (1, 0), () => {
    if entries.is_empty() { return ui.text("Nothing has been let in yet.") }
    order = ledger.listed(entries, today)
    kept = if listing.highlighted is some(one) { ledger.find_again(entries, one) } else { none }
    before = order.find_where(position => position == kept) else 0
    at = ui.table_list("deliveries", delivery_columns, order.size, before, (row, column) => {
      entry = entries[order[row]]
      delivery = entry.recorded.delivery
      cells = [
        delivery_report.status(entry),
        days.shown(delivery.day),
        delivery.typed_code,
        delivery.product_name,
        delivery.event_name,
      ]
      color = if column == 0 { standing_color(entry.standing) } else { Color.usual }
      ui.label(cells[column], style: Style { color })
    })

    if at != before { listing.is_confirming = false }  // The mouse has chosen another.
    listing.highlighted = entries[order[at]].recorded
    chosen = order[at]
  })

  chosen
}

table standing_color(standing: Standing) -> Color {
  :stands        => :green
  :pull          => :red
  :look_again(_) => :yellow
  :removed(_)    => :usual
}

fn show_delivery(entry: Entry, records: Kitchen) {
  delivery = entry.recorded.delivery
  bar("Status", delivery_report.status_sentence(entry), color: standing_color(entry.standing))
  bar("Event", "{delivery.event_name}, on {days.shown(delivery.event_day)}")
  bar("Product", "{delivery.product_name}, by {delivery.maker_name} ({delivery.stock_code})")
  bar("Code", delivery.typed_code)
  bar("Came in", delivery_report.arrival(delivery))
  if delivery.basis is :accepted(reason) { bar("Reason", reason) }
  for mark in delivery.inspection.seen { bar("Mark", "[yes] {mark}") }
  for mark in delivery.inspection.absent { bar("Mark", "[no]  {mark}") }
  show_sections(delivery_report.reasons(entry, records))
}
