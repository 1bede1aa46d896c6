// The screens of an answer. Each has the carton at the top, then a banner, and then the reasons.
part of view

const banner_padding = 1

fn show_answer(edit state: App, lookup: Lookup, intake: Intake, today: Day) {
  carton_bars(lookup, state.typed_code, today)
  if lookup.next_mark() is some(mark) {
    ask_about_mark(edit state, mark)
  } else {
    banner(lookup.answer.verdict, answer_sentence(lookup, intake))
  }

  reasons_panel(lookup, barring: if intake is :barred(notices) { notices } else { [] })
  if state.can_let_in() and ui.is_pressed(:char('+'), help: "let in") { state.start_letting_in() }
  offer_next_carton(edit state, lookup)
  if is_letter_pressed('p', "products") { state.choose_event(lookup.event) }
}

fn answer_sentence(lookup: Lookup, intake: Intake) -> Text {
  match intake {
    :open | :asking(_) | :closed => report.summary(lookup.answer)
    :barred(notices) => "It can't be accepted, because of {notices[0].notice}."
    :recorded(delivery) => delivery_report.receipt(delivery)
  }
}

fn ask_about_mark(edit state: App, mark: Str) {
  is_readable = marks_banner(
    "Is this on the carton? {mark} (y/n)",
    if_cut: "Make the screen larger, to CHECK THE MARKS.",
  )

  // The keys are listed either way, since the rows that they take decide whether the question fits.
  if is_letter_pressed('y', "yes") and is_readable { state.answer_mark(is_there: true) }
  if is_letter_pressed('n', "no") and is_readable { state.answer_mark(is_there: false) }

  // She may be typing the next carton's code, and a Y in that mustn't be taken for a yes.
  ui.intercept_keys(event => {
    :key(:char(key), :plain) = event else return false
    is_stray =
      (unicode.is_letter(key) or unicode.is_digit(key)) and key.lower_ascii() is not 'y' | 'n' | 'p'
    if is_stray { state.interrupt_marks() }
    is_stray
  })
}

// No letter does anything here, since the rest of a code, such as 03SEP26, mustn't take away what
// she's being told.
fn show_interrupted(edit state: App, lookup: Lookup, today: Day) {
  carton_bars(lookup, state.typed_code, today)
  sentence = "That wasn't y or n. Press Enter, and type this carton's code again."
  _ = marks_banner(sentence, if_cut: sentence)
  reasons_panel(lookup)
  offer_next_carton(edit state, lookup)
}

// Returns true when a count or a reason is entered.
fn ask_about_delivery(edit state: App, lookup: Lookup, question: Question, today: Day) -> Bool {
  carton_bars(lookup, state.typed_code, today)
  var is_entered = false
  banner_with(lookup.answer.verdict, () => is_entered = question_row(edit state, question, lookup))
  reasons_panel(lookup, takes_focus: false)
  is_entered
}

// This takes the one row of the banner's sentence, since the longest names leave no more.
fn question_row(edit state: App, question: Question, lookup: Lookup) -> Bool {
  var typed = copy question.typed, is_entered = false
  ui.row(gap: 1, () => {
    // The reasons say this too, but they may be out of view.
    if question.count is none
        and not question.is_repeated
        and report.caution(lookup.conflicts()) is some(caution) {
      ui.label(caution, style: Style { bold: true })
    }

    ui.label(question_words(question.count is not none, question.is_repeated))
    is_entered = ui.text_input("reply", edit typed)
  })

  ui.autofocus("reply")
  state.set_intake(:asking(Question { ..question, typed }))
  if ui.is_pressed(:escape, help: "cancel") { state.set_intake(:open) }
  is_entered
}

table question_words(has_count: Bool, is_repeated: Bool) -> Str {
  false | false => "How many cartons, from 1 to 999?"
  false | true  => "That isn't a number from 1 to 999. How many cartons?"
  true  | false => "Your reason for accepting it?"
  true  | true  => "It can't be blank. Your reason?"
}

fn offer_next_carton(edit state: App, lookup: Lookup) {
  if ui.is_pressed(:enter, help: "next") { state.choose_product(lookup.event, lookup.product) }
}

fn carton_bars(lookup: Lookup, typed_code: Str, today: Day) {
  event_bar(lookup.event, today)
  product_bar(lookup.product)
  ui.label("Code     {typed_code.trim().upper_ascii()}")
}

table banner_look(verdict: Verdict) -> (Str, Color) {
  :approved     => ("APPROVED", :green)
  :check_marks  => ("CHECK THE MARKS", :cyan)
  :referred     => ("REFERRED TO THE SUPERVISOR", :yellow)
  :not_approved => ("NOT APPROVED", :red)
}

fn banner(verdict: Verdict, sentence: Str) {
  banner_with(verdict, () => ui.text(sentence, align: :center))
}

fn banner_with(verdict: Verdict, below_title: fn()) {
  (title, color) = banner_look(verdict)
  ui.column(padding: (banner_padding, 0), style: Style { color, reverse: true }, () => {
    ui.text(title, style: Style { bold: true }, align: :center)
    below_title()
  })
}

// Returns whether the sentence is whole on the screen. If it isn't, `if_cut` is shown at the foot,
// in front of what's there, so that it can't itself change what fits.
fn marks_banner(sentence: Str, if_cut: Str) -> Bool {
  (title, color) = banner_look(:check_marks)
  var is_whole = false
  ui.with_size(height: :fit, (columns, rows) => {
    banner(:check_marks, sentence)
    width = Size.of(columns - 2 * banner_padding) else return
    needed = tui.wrap([tui.Run { text: "{title}\n{sentence}" }], width)
    is_whole = needed.size <= rows
      and needed.all(row => row.sum(run => tui.display_width(run.text.trim_end())) <= width)
  })

  if not is_whole {
    ui.overlay(:bottom_left, width: :fill, () => {
      ui.text(if_cut, style: Style { color, reverse: true, bold: true }, align: :center)
    })
  }

  is_whole
}

fn reasons_panel(lookup: Lookup, barring: [Frozen<Withdrawal>] = [], takes_focus: Bool = true) {
  // This gets only the rows that are left. A bare panel would take three from the names or the
  // question.
  ui.with_size((_, _) => ui.panel("", height: :fill, padding: (1, 0), () => {
    warnings = reasons.warnings_at_door(lookup, barring)
    ui.scroll("reasons", takes_focus: takes_focus, () => {
      show_sections(warnings + reasons.details_at_door(lookup))
      if lookup.needs_alternative() {
        ui.separator()
        show_sections(report.offered(lookup.offers))
      }
    })

    // She may have scrolled down, and mustn't miss a new warning at the top.
    lines = warnings.flat_map(section => section.lines.map(line => line.text))
    if ui.has_changed("warnings", lines.join("\n")) { ui.scroll_by("reasons", -Int.max_value()) }
  }))
}
