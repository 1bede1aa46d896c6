// The list of deliveries.
part of view

const delivery_columns = [
  ui.TableColumn { title: "Status", width: :fixed(10) },
  ui.TableColumn { title: "Came in", width: :fixed(10) },
  ui.TableColumn { title: "Code", width: :fixed(13) },
  ui.TableColumn { title: "Product" },
  ui.TableColumn { title: "Event" },
]

// A border, the headings and one delivery.
const shortest_list = 4

fn show_deliveries(edit state: App, today: Day, load: Load, save: Save) {
  records = copy state.kitchen
  edit listing = state.listing else return
  var to_move: Size? = none
  ui.with_size((_, rows) => {
    at = choose_delivery(edit listing, records.deliveries, today) else return

    // The list gives way to it. Each delivery has its own name, so that it starts from its top.
    height = ui.Length.at_most(max(rows - shortest_list, 1))
    ui.scroll("delivery {at}", takes_focus: false, height: height, () => {
      show_delivery(records.deliveries[at], records)
    })

    if records.deliveries[at].standing is not :removed(_) {
      if is_letter_pressed('m', "move") { to_move = at }
      if is_letter_pressed('x', "remove") { listing.activity = :confirming_removal }
    }

    if ui.is_pressed(:right, help: "read on") { ui.scroll_by("delivery {at}", 1) }
    if ui.is_pressed(:left) { ui.scroll_by("delivery {at}", -1) }
  })

  if listing.activity is :moved(receipt) { ui.text(receipt, style: Style { bold: true }) }
  if confirm_removal(edit listing) and listing.highlighted is some(at) {
    state.remove_delivery(at, load, save)
  }

  if to_move is some(at) { state.start_moving(at, today, load) }
  if ui.is_pressed(:escape, help: "back") { state.listing = none }
}

fn choose_destination(edit state: App, move: Move, today: Day, load: Load, save: Save) {
  edit listing = state.listing else return
  delivery = move.pick.recorded.delivery
  bar("Product", shown_name(delivery.product_name))
  ui.label("Code     {delivery.typed_code}, {delivery.count.with_noun("carton", "cartons")}")
  var at = move.highlighted
  ui.panel("Which event is it now for?", height: :fill, padding: (1, 0), () => {
    at = event_table(move.offered, at, today)
  })

  bar("Selected", event_words(move.offered[at], today))
  listing.activity = :moving(Move { ..move, highlighted: at })
  is_entered = ui.is_pressed(:enter, help: "move")
  if ui.is_pressed(:escape, help: "cancel") { listing.activity = :browsing }
  if is_entered { state.move_delivery(move.pick, move.offered[at], load, save) }
}

// Returns true at a y. Any other key only cancels, except that one with Ctrl still does its job.
fn confirm_removal(edit listing: Listing) -> Bool {
  if listing.activity is not :confirming_removal { return false }
  question = "Mark this delivery REMOVED? Press y, or any other key to cancel."
  ui.text(question, style: Style { bold: true })
  var is_confirmed = false
  ui.intercept_keys(event => {
    listing.activity = :browsing
    is_confirmed = event is :key(:char('y' | 'Y'), :plain)
    event is not :key(:char(_), :ctrl)
  })

  is_confirmed
}

// Returns the position of the one that's highlighted.
fn choose_delivery(edit listing: Listing, entries: [Entry], today: Day) -> Size? {
  var chosen: Size? = none
  ui.panel("Deliveries", height: :fill, padding: (1, 0), () => {
    if entries.is_empty() { return ui.text("Nothing has been let in yet.") }
    order = ledger.listed(entries, today)
    before = order.find_where(position => position == listing.highlighted) else 0
    at = ui.table_list("deliveries", delivery_columns, order.size, before, (row, column) => {
      entry = entries[order[row]]
      delivery = entry.recorded.delivery
      cells = [
        delivery_report.status(entry),
        days.shown(delivery.day),
        delivery.typed_code,
        delivery.product_name,
        delivery.event_name,
      ]
      color = if column == 0 { standing_color(entry.standing) } else { Color.usual }
      ui.label(cells[column], style: Style { color })
    })

    if at != before { listing.activity = :browsing }  // What was asked or said was about another.
    listing.highlighted = order[at]
    chosen = order[at]
  })

  chosen
}

table standing_color(standing: Standing) -> Color {
  :approved(_) or :accepted => :green
  :pull                     => :red
  :look_again(_)            => :yellow
  :removed(_)               => :usual
}

fn show_delivery(entry: Entry, records: Kitchen) {
  delivery = entry.recorded.delivery
  bar("Status", delivery_report.status_sentence(entry), color: standing_color(entry.standing))
  bar("Event", "{delivery.event_name}, on {days.shown(delivery.event_day)}")
  bar("Product", "{delivery.product_name}, by {delivery.maker_name} ({delivery.stock_code})")
  bar("Code", delivery.typed_code)
  bar("Came in", delivery_report.arrival(delivery))
  if delivery.basis is :accepted(acceptance) {
    if acceptance.policy_name is some(name) { bar("Under", "{name} policy") }
    for statement in acceptance.shown { bar("Shown", statement) }
    bar("Reason", acceptance.reason)
  }

  for mark in delivery.inspection.seen + delivery.inspection.absent {
    bar("Mark", report.mark_line(mark, delivery.inspection).text)
  }

  show_sections(reasons.in_list(entry, records))
}
