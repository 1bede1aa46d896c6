// What the screen shows, and what each key does.
part delivery_list

import unicode
import extra/term_ui as ui
import extra/tui { Color, Style }
import ./answers { Verdict }
import ./app { App, Intake, Listing, Move, Question }
import ./days { Day }
import ./deliveries { Standing }
import ./delivery_report
import ./findings { Leaning }
import ./kitchen { Event, Kitchen, Product }
import ./ledger { Entry }
import ./lookups { Lookup }
import ./report { Section }
import ./sheet { Mistake }
import ./store { Change, Outcome }

// A longer name is cut, so that it can't push the verdict off a screen of 80 by 24.
const longest_whole_name = 120

const banner_padding = 1

const event_columns = [
  ui.TableColumn { title: "Event" },
  ui.TableColumn { title: "Policy", width: :fixed(14) },
  ui.TableColumn { title: "Date", width: :fixed(10) },
  ui.TableColumn { title: "When", width: :fixed(14) },
]

const product_columns = [
  ui.TableColumn { title: "Product", width: :weighted(2) },
  ui.TableColumn { title: "Maker" },
  ui.TableColumn { title: "Stock code", width: :fixed(12) },
]

// `load` reads the kitchen's files, and `save` changes the sheet of deliveries.
pub fn show(
  edit state: App,
  today: Day,
  load: fn() -> Kitchen fails Mistake,
  save: fn(Change) -> Outcome,
) {
  ui.column(padding: (1, 0), () => {
    title_bar(state.kitchen, today)
    if state.listing is none {
      show_step(edit state, today, load, save)
    } else if state.listing?.activity is some(:moving(move)) {
      choose_destination(edit state, move, today, load, save)
    } else {
      show_deliveries(edit state, today, load, save)
    }

    if ui.is_pressed(:char('l'), mods: :ctrl, help: "list") {
      state.list_deliveries(load)
      ui.repaint()  // Ctrl-L does this too, as in other programs.
    }

    if ui.is_pressed(:char('r'), mods: :ctrl, help: "reload") { state.reload(load) }
    if state.warning is some(warning) { ui.text(warning, style: Style { color: :red, bold: true }) }
    ui.key_help()  // Its words are short, since the longest names leave it only one row.
  })
}

fn show_step(
  edit state: App,
  today: Day,
  load: fn() -> Kitchen fails Mistake,
  save: fn(Change) -> Outcome,
) {
  match state.step {
    :choosing_event => choose_event(edit state, today)
    :choosing_product(event) => choose_product(edit state, event, today)
    :typing_code(event, product) => if type_code(edit state, event, product, today) {
      state.look_up(today, load)
    }
    :answered(lookup, intake) => if show_answer(edit state, lookup, intake, today) {
      state.enter_reply(today, load, save)
    }
  }

  if state.step is not :choosing_event and ui.is_pressed(:escape, help: "back") { state.go_back() }
}

// The warning goes here because the longest names leave it no row of its own.
fn title_bar(records: Kitchen, today: Day) {
  _ = ui.every("clock", 1m)  // This redraws a screen that's left overnight.
  ui.row(gap: 1, () => {
    ui.label("Is This Case Approved", style: Style { bold: true }, width: :fill)
    if delivery_report.warning(records.deliveries, today) is some(warning) {
      ui.label(" {warning} ", style: Style { color: :red, bold: true, reverse: true })
    }

    ui.label("Today is {days.shown(today)}")
  })
}

fn choose_event(edit state: App, today: Day) {
  events = state.events(today)
  var selected: Text? = none
  ui.panel("Which event is this delivery for?", height: :fill, padding: (1, 0), () => {
    if events.is_empty() { return ui.text("There are no events in events.csv.") }
    before = events.find_where(event => state.highlighted_event?.is_same(event) else false) else 0
    at = event_table(events, before, today)
    selected = event_words(events[at], today)
    state.highlighted_event = events[at]
    if ui.is_pressed(:enter, help: "choose") { state.choose_event(events[at]) }
  })

  if selected is some(words) { bar("Selected", words) }
  if is_letter_pressed('q', "quit") { ui.quit() }
}

// Returns the position of the one that's now highlighted.
fn event_table(events: [Event], highlighted: Size, today: Day) -> Size {
  ui.table_list("events", event_columns, events.size, highlighted, (row, column) => {
    event = events[row]
    cells = [event.name, event.policy.name, days.shown(event.day), how_soon(event.day, today)]
    ui.label(cells[column], style: Style { dim: event.day < today })
  })
}

fn choose_product(edit state: App, event: Event, today: Day) {
  event_bar(event, today)
  var selected: Text? = none
  ui.panel(
    "Which product? Choose with the arrows and Enter",
    height: :fill,
    padding: (1, 0),
    () => {
      var query = copy state.query
      is_entered = ui.text_input(
        "query",
        edit query,
        placeholder: "Type part of its name, maker or stock code",
      )
      state.narrow(query)
      ui.separator()

      found = state.kitchen.search(state.query)
      if found.is_empty() {
        return ui.text("No product matches. One that isn't on file isn't approved.")
      }

      records = state.kitchen
      before =
        found.find_where(one => records.products[one].id == state.highlighted_stock_code) else 0
      at = ui.table_list(
        "products",
        product_columns,
        found.size,
        before,
        takes_focus: false,
        (row, column) => {
          product = records.products[found[row]]
          ui.label([product.name, product.maker.name, product.id][column])
        },
      )
      highlighted = records.products[found[at]]
      state.highlighted_stock_code = highlighted.id
      selected = product_words(highlighted)
      if is_entered { state.choose_product(event, highlighted) }
    },
  )

  // This is outside the panel so that the list gives way to it when rows are short.
  if selected is some(words) { bar("Selected", words) }
}

// Returns true when a code is entered.
fn type_code(edit state: App, event: Event, product: Product, today: Day) -> Bool {
  event_bar(event, today)
  product_bar(product)
  var is_entered = false
  title = "What's the lot code on the carton? Type it and press Enter"
  ui.panel(title, height: :fill, padding: (1, 0), () => {
    hint = "Capitals, spaces and - / . : don't matter"
    is_entered = ui.text_input("code", edit state.typed_code, placeholder: hint)
    ui.separator()
    ui.scroll("background", takes_focus: false, () => show_sections(report.background(product)))
  })

  // A product that's withdrawn altogether is refused even if none of its code can be made out.
  needs_code = product.papers.product_withdrawal(today) is none
  is_entered and not (needs_code and state.typed_code.is_blank())
}

// Returns true when a count or a reason is entered.
fn show_answer(edit state: App, lookup: Lookup, intake: Intake, today: Day) -> Bool {
  event_bar(lookup.event, today)
  product_bar(lookup.product)
  ui.label("Code     {state.typed_code.trim().upper_ascii()}")
  var is_entered = false
  if intake is :asking(question) {
    banner_with(lookup.answer.verdict, () => is_entered = ask(edit state, question, lookup))
  } else if intake is :interrupted {
    sentence = answer_sentence(lookup, intake)
    _ = marks_banner(sentence, if_cut: sentence)
  } else if lookup.next_mark() is some(mark) {
    ask_about_mark(edit state, mark)
  } else {
    banner(lookup.answer.verdict, answer_sentence(lookup, intake))
  }

  // This gets only the rows that are left. A bare panel would take three from the names or the
  // question.
  ui.with_size((_, _) => {
    ui.panel("", height: :fill, padding: (1, 0), () => show_reasons(lookup, intake))
  })

  if intake is :asking(_) { return is_entered }
  if state.can_let_in() and ui.is_pressed(:char('+'), help: "let in") { state.start_letting_in() }
  if ui.is_pressed(:enter, help: "next") { state.choose_product(lookup.event, lookup.product) }

  // The rest of a code, such as 03SEP26, mustn't take away what she's being told.
  if intake is not :interrupted and is_letter_pressed('p', "products") {
    state.choose_event(lookup.event)
  }

  false
}

fn ask_about_mark(edit state: App, mark: Str) {
  is_readable = marks_banner(
    "Is this on the carton? {mark} (y/n)",
    if_cut: "Make the screen larger, to CHECK THE MARKS.",
  )

  // The keys are listed either way, since the rows that they take decide whether the question fits.
  if is_letter_pressed('y', "yes") and is_readable { state.answer_mark(is_there: true) }
  if is_letter_pressed('n', "no") and is_readable { state.answer_mark(is_there: false) }

  // She may be typing the next carton's code, and a Y in that mustn't be taken for a yes.
  ui.intercept_keys(event => {
    :key(:char(key), :plain) = event else return false
    is_stray =
      (unicode.is_letter(key) or unicode.is_digit(key)) and key.lower_ascii() is not 'y' | 'n' | 'p'
    if is_stray { state.set_intake(:interrupted) }
    is_stray
  })
}

fn show_reasons(lookup: Lookup, intake: Intake) {
  // Another name takes it back to the top, where the notices and the conflicts are.
  against = report.conflicts(lookup.conflicts(), lookup.event.policy)
  name: Text = if intake is :barred(_) { "notices" } else { "answer {against}" }
  ui.scroll(name, takes_focus: intake is not :asking(_), () => {
    if intake is :barred(notices) { show_sections(report.possible_withdrawals(notices)) }
    show_sections(against)
    show_sections(report.reasons(lookup.answer, lookup.product))
    show_sections(report.marks(lookup.answer, lookup.inspection))
    show_sections(report.certificates(lookup.answer, lookup.product))
    if lookup.needs_alternative() {
      ui.separator()
      show_sections(report.offered(lookup.offers))
    }
  })
}

// This takes the one row of the banner's sentence, since the longest names leave no more.
fn ask(edit state: App, question: Question, lookup: Lookup) -> Bool {
  var typed = copy question.typed, is_entered = false
  ui.row(gap: 1, () => {
    // The reasons say this too, but they may be out of view.
    if question.count is none
        and not question.is_repeated
        and report.caution(lookup.conflicts()) is some(caution) {
      ui.label(caution, style: Style { bold: true })
    }

    ui.label(question_words(question.count is not none, question.is_repeated))
    is_entered = ui.text_input("reply", edit typed)
  })

  ui.autofocus("reply")
  state.set_intake(:asking(Question { ..question, typed }))
  if ui.is_pressed(:escape, help: "cancel") { state.set_intake(:open) }
  is_entered
}

table question_words(has_count: Bool, is_repeated: Bool) -> Str {
  false | false => "How many cartons, from 1 to 999?"
  false | true  => "That isn't a number from 1 to 999. How many cartons?"
  true  | false => "Your reason for accepting it?"
  true  | true  => "It can't be blank. Your reason?"
}

fn answer_sentence(lookup: Lookup, intake: Intake) -> Text {
  match intake {
    :open | :asking(_) | :closed => report.summary(lookup.answer)
    :interrupted => "That wasn't y or n. Press Enter, and type this carton's code again."
    :barred(notices) => "It can't be accepted, because of {notices[0].notice}."
    :recorded(delivery) => delivery_report.receipt(delivery)
  }
}

// Caps Lock may well be on, for the lot codes.
fn is_letter_pressed(letter: Char, help: Str) -> Bool {
  is_small = ui.is_pressed(:char(letter), help: help)
  ui.is_pressed(:char(letter.upper_ascii())) or is_small
}

table banner_look(verdict: Verdict) -> (Str, Color) {
  :approved     => ("APPROVED", :green)
  :check_marks  => ("CHECK THE MARKS", :cyan)
  :referred     => ("REFERRED TO THE SUPERVISOR", :yellow)
  :not_approved => ("NOT APPROVED", :red)
}

fn banner(verdict: Verdict, sentence: Str) {
  banner_with(verdict, () => ui.text(sentence, align: :center))
}

fn banner_with(verdict: Verdict, below_title: fn()) {
  (title, color) = banner_look(verdict)
  ui.column(padding: (banner_padding, 0), style: Style { color, reverse: true }, () => {
    ui.text(title, style: Style { bold: true }, align: :center)
    below_title()
  })
}

// Returns whether the sentence is whole on the screen. If it isn't, `if_cut` is shown at the foot,
// in front of what's there, so that it can't itself change what fits.
fn marks_banner(sentence: Str, if_cut: Str) -> Bool {
  (title, color) = banner_look(:check_marks)
  var is_whole = false
  ui.with_size(height: :fit, (columns, rows) => {
    banner(:check_marks, sentence)
    width = Size.of(columns - 2 * banner_padding) else return
    needed = tui.wrap([tui.Run { text: "{title}\n{sentence}" }], width)
    is_whole = needed.size <= rows
      and needed.all(row => row.sum(run => tui.display_width(run.text.trim_end())) <= width)
  })

  if not is_whole {
    ui.overlay(:bottom_left, width: :fill, () => {
      ui.text(if_cut, style: Style { color, reverse: true, bold: true }, align: :center)
    })
  }

  is_whole
}

table line_color(leaning: Leaning?) -> Color {
  some(:yes)    => :green
  some(:unsure) => :yellow
  some(:no)     => :red
  none          => :usual
}

fn show_sections(sections: [Section]) {
  for section in sections {
    ui.text(section.title, style: Style { bold: true })
    ui.column(padding: (2, 0), () => {
      for line in section.lines {
        ui.text(line.text, style: Style { color: line_color(line.leaning) })
      }
    })
  }
}

fn product_bar(product: Product) { bar("Product", product_words(product)) }

// An event on another day stands out, in case it's left over from yesterday.
fn event_bar(event: Event, today: Day) {
  bar("Event", event_words(event, today), color: if event.day == today { :usual } else { :yellow })
}

// The words take as many rows as they need, since names often differ only at the end.
fn bar(title: Str, words: Str, color: Color = :usual) {
  ui.row(style: Style { color }, () => {
    ui.label(title, width: :fixed(9))
    ui.text(words, width: :fill)
  })
}

fn product_words(product: Product) -> Text {
  "{shown_name(product.name)}, by {shown_name(product.maker.name)} ({shown_name(product.id)})"
}

fn event_words(event: Event, today: Day) -> Text {
  "{shown_name(event.name)} ({how_soon(event.day, today)}), {shown_name(event.policy.name)} policy"
}

fn shown_name(name: Str) -> Text {
  kept = unicode.first_graphemes(name, longest_whole_name)
  if kept == name { name } else { "{kept}…" }
}

fn how_soon(day: Day, today: Day) -> Text {
  if day == today { return "today" }
  gap = Int(day - today).abs().with_noun("day", "days")
  if day > today { "in {gap}" } else { "{gap} ago" }
}
