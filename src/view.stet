// What the screen shows, and what each key does.
part answer_screen, delivery_list

import unicode
import extra/term_ui as ui
import extra/tui { Color, Style }
import ./answers { Verdict }
import ./app { App, Intake, Listing, Load, Move, Question, Save }
import ./days { Day }
import ./deliveries { Standing }
import ./delivery_report
import ./findings { Leaning }
import ./kitchen { Event, Kitchen, Product }
import ./ledger { Entry }
import ./lookups { Lookup }
import ./papers { Withdrawal }
import ./reasons
import ./report { Section }

// A longer name is cut, so that it can't push the verdict off a screen of 80 by 24.
const longest_whole_name = 120

const event_columns = [
  ui.TableColumn { title: "Event" },
  ui.TableColumn { title: "Policy", width: :fixed(14) },
  ui.TableColumn { title: "Date", width: :fixed(10) },
  ui.TableColumn { title: "When", width: :fixed(14) },
]

const product_columns = [
  ui.TableColumn { title: "Product", width: :weighted(2) },
  ui.TableColumn { title: "Maker" },
  ui.TableColumn { title: "Stock code", width: :fixed(12) },
]

pub fn show(edit state: App, today: Day, load: Load, save: Save) {
  ui.column(padding: (1, 0), () => {
    title_bar(state.kitchen, today)
    if state.listing is none {
      show_step(edit state, today, load, save)
    } else if state.listing?.activity is some(:moving(move)) {
      choose_destination(edit state, move, today, load, save)
    } else {
      show_deliveries(edit state, today, load, save)
    }

    if ui.is_pressed(:char('l'), mods: :ctrl, help: "list") {
      state.list_deliveries(load)
      ui.repaint()  // Ctrl-L does this too, as in other programs.
    }

    if ui.is_pressed(:char('r'), mods: :ctrl, help: "reload") { state.reload(load) }
    if state.warning is some(warning) { ui.text(warning, style: Style { color: :red, bold: true }) }
    ui.key_help()  // Its words are short, since the longest names leave it only one row.
  })
}

fn show_step(edit state: App, today: Day, load: Load, save: Save) {
  match state.step {
    :choosing_event => choose_event(edit state, today)
    :choosing_product(event) => choose_product(edit state, event, today)
    :typing_code(event, product) => if type_code(edit state, event, product, today) {
      state.look_up(today, load)
    }
    :answered(lookup, :asking(question)) => if ask_about_delivery(
      edit state,
      lookup,
      question,
      today,
    ) {
      state.enter_reply(today, load, save)
    }
    :answered(lookup, intake) => show_answer(edit state, lookup, intake, today)
    :interrupted(lookup) => show_interrupted(edit state, lookup, today)
  }

  if state.step is not :choosing_event and ui.is_pressed(:escape, help: "back") { state.go_back() }
}

// The warning goes here because the longest names leave it no row of its own.
fn title_bar(records: Kitchen, today: Day) {
  _ = ui.every("clock", 1m)  // This redraws a screen that's left overnight.
  ui.row(gap: 1, () => {
    ui.label("Is This Case Approved", style: Style { bold: true }, width: :fill)
    if delivery_report.warning(records.deliveries, today) is some(warning) {
      ui.label(" {warning} ", style: Style { color: :red, bold: true, reverse: true })
    }

    ui.label("Today is {days.shown(today)}")
  })
}

fn choose_event(edit state: App, today: Day) {
  events = state.events(today)
  var selected: Text? = none
  ui.panel("Which event is this delivery for?", height: :fill, padding: (1, 0), () => {
    if events.is_empty() { return ui.text("There are no events in events.csv.") }
    before = events.find_where(event => state.highlighted_event?.is_same(event) else false) else 0
    at = event_table(events, before, today)
    selected = event_words(events[at], today)
    state.highlighted_event = events[at]
    if ui.is_pressed(:enter, help: "choose") { state.choose_event(events[at]) }
  })

  if selected is some(words) { bar("Selected", words) }
  if is_letter_pressed('q', "quit") { ui.quit() }
}

// Returns the position of the one that's now highlighted.
fn event_table(events: [Event], highlighted: Size, today: Day) -> Size {
  ui.table_list("events", event_columns, events.size, highlighted, (row, column) => {
    event = events[row]
    cells = [event.name, event.policy.name, days.shown(event.day), how_soon(event.day, today)]
    ui.label(cells[column], style: Style { dim: event.day < today })
  })
}

fn choose_product(edit state: App, event: Event, today: Day) {
  event_bar(event, today)
  var selected: Text? = none
  ui.panel(
    "Which product? Choose with the arrows and Enter",
    height: :fill,
    padding: (1, 0),
    () => {
      var query = copy state.query
      is_entered = ui.text_input(
        "query",
        edit query,
        placeholder: "Type part of its name, maker or stock code",
      )
      state.narrow(query)
      ui.separator()

      found = state.kitchen.search(state.query)
      if found.is_empty() {
        return ui.text("No product matches. One that isn't on file isn't approved.")
      }

      records = state.kitchen
      before =
        found.find_where(one => records.products[one].id == state.highlighted_stock_code) else 0
      at = ui.table_list(
        "products",
        product_columns,
        found.size,
        before,
        takes_focus: false,
        (row, column) => {
          product = records.products[found[row]]
          ui.label([product.name, product.maker.name, product.id][column])
        },
      )
      highlighted = records.products[found[at]]
      state.highlighted_stock_code = highlighted.id
      selected = product_words(highlighted)
      if is_entered { state.choose_product(event, highlighted) }
    },
  )

  // This is outside the panel so that the list gives way to it when rows are short.
  if selected is some(words) { bar("Selected", words) }
}

// Returns true when a code is entered.
fn type_code(edit state: App, event: Event, product: Product, today: Day) -> Bool {
  event_bar(event, today)
  product_bar(product)
  var is_entered = false
  title = "What's the lot code on the carton? Type it and press Enter"
  ui.panel(title, height: :fill, padding: (1, 0), () => {
    hint = "Capitals, spaces and - / . : don't matter"
    is_entered = ui.text_input("code", edit state.typed_code, placeholder: hint)
    ui.separator()
    ui.scroll("background", takes_focus: false, () => show_sections(report.background(product)))
  })

  // A product that's withdrawn altogether is refused even if none of its code can be made out.
  needs_code = product.papers.product_withdrawal(today) is none
  is_entered and not (needs_code and state.typed_code.is_blank())
}

// Caps Lock may well be on, for the lot codes.
fn is_letter_pressed(letter: Char, help: Str) -> Bool {
  is_small = ui.is_pressed(:char(letter), help: help)
  ui.is_pressed(:char(letter.upper_ascii())) or is_small
}

table line_color(leaning: Leaning?) -> Color {
  some(:yes)    => :green
  some(:unsure) => :yellow
  some(:no)     => :red
  none          => :usual
}

fn show_sections(sections: [Section]) {
  for section in sections {
    ui.text(section.title, style: Style { bold: true })
    ui.column(padding: (2, 0), () => {
      for line in section.lines {
        ui.text(line.text, style: Style { color: line_color(line.leaning) })
      }
    })
  }
}

fn product_bar(product: Product) { bar("Product", product_words(product)) }

// An event on another day stands out, in case it's left over from yesterday.
fn event_bar(event: Event, today: Day) {
  bar("Event", event_words(event, today), color: if event.day == today { :usual } else { :yellow })
}

// The words take as many rows as they need, since names often differ only at the end.
fn bar(title: Str, words: Str, color: Color = :usual) {
  ui.row(style: Style { color }, () => {
    ui.label(title, width: :fixed(9))
    ui.text(words, width: :fill)
  })
}

fn product_words(product: Product) -> Text {
  "{shown_name(product.name)}, by {shown_name(product.maker.name)} ({shown_name(product.id)})"
}

fn event_words(event: Event, today: Day) -> Text {
  "{shown_name(event.name)} ({how_soon(event.day, today)}), {shown_name(event.policy.name)} policy"
}

fn shown_name(name: Str) -> Text {
  kept = unicode.first_graphemes(name, longest_whole_name)
  if kept == name { name } else { "{kept}…" }
}

fn how_soon(day: Day, today: Day) -> Text {
  if day == today { return "today" }
  gap = Int(day - today).abs().with_noun("day", "days")
  if day > today { "in {gap}" } else { "{gap} ago" }
}
