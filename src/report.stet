// Puts an answer into words.
import ./alternatives { Offer }
import ./answers { Answer, Judgment }
import ./days { Day }
import ./findings { Finding, Inspection, Leaning, leaning }
import ./kitchen { Product }
import ./makers { Maker, Origin }
import ./papers { Certificate, Status, Withdrawal }
import ./policies { Objection, Policy }

// A line takes its color from its leaning, if it has one.
pub data Line { text: Text, leaning: Leaning? = none }
pub data Section { title: Text, lines: List<Line> }

fn plain(title: Str, texts: [Text]) -> Section {
  Section { title, lines: texts.map(text => Line { text }) }
}

// One sentence on why the verdict is what it is.
pub fn summary(answer: Answer) -> Text {
  if answer.product_withdrawal is not none {
    return "This product is withdrawn altogether, whatever its code."
  }

  if answer.lot_withdrawal is not none { return "This lot is withdrawn by name." }
  if answer.judgments.is_empty() {
    return "None of the maker's patterns reads this code as a lot made by today."
  }

  match answer.verdict {
    :approved => "This case may be used at this event."
    :check_marks => "The papers are in order, but the marks have to be seen."
    :not_approved => "Don't use this case at this event."
    :referred if answer.judgments.all(one => leaning(one.finding) is :unsure) =>
      "The papers on file don't settle it."
    :referred => "The code has several readings, and they don't agree."
  }
}

// What the code means, and what follows from that.
pub fn explanation(answer: Answer, product: Product) -> List<Section> {
  notices = [answer.product_withdrawal, answer.lot_withdrawal].filter_map(notice => {
    Line { text: withdrawn_words(try notice), leaning: :no }
  })

  outright: List<Section> = if notices.is_empty() {
    []
  } else {
    [Section { title: "Withdrawal", lines: notices }]
  }

  if answer.lot_withdrawal is not none { return outright }
  if answer.judgments.is_empty() and outright.is_empty() { return background(product) }
  outright + spans_of(answer.judgments).map(span => Section {
    title: "{origin_words(span.origin)}, made {days.shown_range(span.first, span.last)}",
    lines: [Line { text: finding_words(span.finding), leaning: leaning(span.finding) }],
  })
}

// Readings of one plant on consecutive days, which were all judged alike.
type Span { origin: Origin, first: Day, last: Day, finding: Finding }

fn spans_of(judgments: [Judgment]) -> List<Span> {
  var spans = List<Span>()
  for one in judgments {
    (origin, day) = (one.reading.origin, one.reading.day)
    if spans.last() is some(span)
        and span.origin == origin
        and span.last + 1 == day
        and span.finding == one.finding {
      spans[spans.size - 1].last = day
    } else {
      spans.push(Span { origin, first: day, last: day, finding: one.finding })
    }
  }

  spans
}

fn origin_words(origin: Origin) -> Text {
  match origin {
    :plant(name) => name
    :unlisted(code) => "Plant {code}"
  }
}

fn finding_words(finding: Finding) -> Text {
  match finding {
    :approved(certificate) | :awaiting_marks(certificate) => "Covered by {certificate.number}."
    :disputed(certificate, other) =>
      "{certificate.number} and {other.number} disagree on whether it's meat, dairy or pareve."
    :incomplete(certificate, blank) => "{certificate.number} doesn't say {blank.words}."
    :unknown_plant => "That plant code isn't on file."
    :mark_absent(certificate, mark) => "{certificate.number} needs a mark that isn't there: {mark}."
    :not_accepted(certificate, objection) => objection_words(certificate, objection)
    :uncovered => "No certificate covers that plant and date."
    :withdrawn(withdrawal) => withdrawn_words(withdrawal)
  }
}

fn objection_words(certificate: Certificate, objection: Objection) -> Text {
  match objection {
    :status(status) =>
      "{certificate.number} says it's {status.name}, which this event doesn't take."
    :agency(some(status)) => "{certificate.agency} isn't accepted for {status.name} at this event."
    :agency(none) => "{certificate.agency} isn't accepted at this event."
    :standard(standard) =>
      "{certificate.number} doesn't certify it as {standard}, which this event needs."
  }
}

fn withdrawn_words(withdrawal: Withdrawal) -> Text {
  "Withdrawn by {withdrawal.notice}. {withdrawal.reason}".trim()
}

pub fn possible_withdrawals(withdrawals: [Frozen<Withdrawal>]) -> List<Section> {
  if withdrawals.is_empty() { return [] }
  lines = withdrawals.map(withdrawal => Line {
    text: "{withdrawal.notice}: {scope_words(withdrawal)}. {withdrawal.reason}".trim(),
    leaning: :no,
  })

  [Section { title: "Notices that could cover it", lines }]
}

// Says of each that it's meat or dairy, and why the event doesn't accept it.
pub fn conflicts(against: [Frozen<Certificate>], policy: Policy) -> List<Section> {
  if against.is_empty() { return [] }
  lines = against.map(certificate => {
    objection = policy.objection(certificate.status, certificate.agency, certificate.standards)
    status = certificate.status else panic("it says meat or dairy")
    opening: Text = if objection is :status(_) {
      ""
    } else {
      "{certificate.number} says it's {status.name}. "
    }

    Line { text: opening + objection_words(certificate, objection), leaning: :no }
  })

  [Section { title: "Meat or dairy certificates that could cover it", lines }]
}

// The same in a few words.
pub fn caution(against: [Frozen<Certificate>]) -> Text? {
  statuses = Status.all.filter(status => against.any(certificate => certificate.status == status))
  if statuses.is_empty() { return none }
  "It may be {statuses.map(status => status.name).join(" or ")}."
}

// The checklist, with what she has found so far. A referral may no longer rest on the marks that
// she was asked about, but her answers still bear on what she decides.
pub fn marks(answer: Answer, inspection: Inspection) -> List<Section> {
  var listed = Set.of(answer.marks())
  if answer.verdict is :referred { listed.extend(inspection.seen + inspection.absent) }
  lines = listed.map(mark => mark_line(mark, inspection))
  if lines.is_empty() or answer.lot_withdrawal is not none { return [] }
  [Section { title: "Marks to check by eye", lines }]
}

pub fn mark_line(mark: Text, inspection: Inspection) -> Line {
  if inspection.seen.has(mark) { return Line { text: "[yes] {mark}", leaning: :yes } }
  if inspection.absent.has(mark) { return Line { text: "[no]  {mark}", leaning: :no } }
  Line { text: "[ ]   {mark}" }
}

// What helps to read a carton: the maker's patterns, and the product's withdrawals.
pub fn background(product: Product) -> List<Section> {
  var sections: List<Section> = [pattern_section(product.maker)]
  lines = product.papers.withdrawals.map(withdrawal => Line {
    text: "{withdrawal.notice}: {scope_words(withdrawal)}",
    leaning: :no,
  })

  if not lines.is_empty() {
    sections.push(Section { title: "Withdrawals on file", lines })
  }

  sections
}

fn pattern_section(maker: Maker) -> Section {
  title = "Lot code patterns of {maker.name}"
  if maker.schemes.is_empty() { return plain(title, ["None is on file."]) }
  plain(title, maker.schemes.map(scheme => {
    "{scheme.pattern.text}, used {period_words(scheme.used_from, scheme.used_to)}"
  }))
}

fn scope_words(withdrawal: Withdrawal) -> Text {
  match withdrawal.scope {
    :lots(codes) => "lots {codes.map(code => code.text).join(", ")}"
    :production(plants, from, to) =>
      "{plants?.join(", ") else "every plant"}, made {period_words(from, to)}"
  }
}

fn period_words(from: Day?, to: Day?) -> Text {
  match (from, to) {
    (some(first), some(last)) => days.shown_range(first, last)
    (some(first), none) => "from {days.shown(first)}"
    (none, some(last)) => "up to {days.shown(last)}"
    (none, none) => "at any time"
  }
}

// Opens the certificates that the findings name, or at a referral, all that could cover the carton.
// If there are none, it opens all the product's, to show what the lot falls outside.
pub fn certificates(answer: Answer, product: Product) -> List<Section> {
  on_file = product.papers.certificates
  cited = if answer.verdict is :referred {
    readings = answer.readings()
    on_file.filter(certificate => certificate.could_cover(readings))
  } else {
    on_file.filter(certificate => answer.judgments.any(one => cites(one, certificate)))
  }

  if not cited.is_empty() {
    return cited.map(certificate => opened("Certificate", certificate))
  }

  on_file.map(certificate => opened("On file: certificate", certificate))
}

fn cites(judgment: Judgment, certificate: Frozen<Certificate>) -> Bool {
  match judgment.finding {
    :approved(named)
      | :awaiting_marks(named)
      | :incomplete(named, _)
      | :mark_absent(named, _)
      | :not_accepted(named, _) => named == certificate
    :disputed(one, other) => one == certificate or other == certificate
    :withdrawn(_) => certificate.applies_to(judgment.reading)
    :unknown_plant | :uncovered => false
  }
}

pub fn opened(heading: Str, certificate: Certificate) -> Section {
  status: Text = certificate.status?.name else "(status not stated)"
  plants = certificate.plants?.join(", ") else "(plant not stated)"
  (from, to) = (stated_day(certificate.made_from), stated_day(certificate.made_to))
  needed = if certificate.marks is some(stated) {
    if stated.is_empty() { "none needed" } else { stated.join("; ") }
  } else {
    "(not stated)"
  }

  plain("{heading} {certificate.number}, {certificate.agency}", [
    "{plants}, made {from} to {to}: {([status] + certificate.standards).join(", ")}",
    "Marks: {needed}",
  ])
}

fn stated_day(day: Day?) -> Text {
  if day is some(stated) { days.shown(stated) } else { "(not stated)" }
}

pub fn offered(offers: [Offer]) -> List<Section> {
  if offers.is_empty() { return [plain("No approved alternative is on file", [])] }
  offers.map(offer => Section {
    title: "Approved alternative: {offer.product.name}, by {offer.product.maker.name}",
    lines: offer_lines(offer),
  })
}

fn offer_lines(offer: Offer) -> List<Line> {
  sources = offer.sources.map(source => {
    periods = source.periods.reversed().map(period => days.shown_range(period.first, period.last))
    Line { text: "{source.plant}, made {periods.join(" or ")}" }
  })

  exceptions = offer.product.papers.withdrawals
    .filter(withdrawal => withdrawal.scope is :lots(_))
    .map(withdrawal => Line { text: "But not {scope_words(withdrawal)}", leaning: :no })
  sources + exceptions
}
