import tasks
import ./fixtures {
  breakfast, chips_delivery, chunks_delivery, disk_with_sample, sample_files, sample_today,
}

with Fs, Disk, FileInfo, FileControl = disk_with_sample()

fn let_in(delivery: Delivery) -> Outcome { save("kitchen", :let_in(delivery), sample_today()) }

fn recorded() -> List<Delivery> {
  load.from_folder("kitchen", sample_today()).deliveries.map(entry => entry.recorded.delivery)
}

fn edit_file(name: Str, before: Str, after: Str) {
  io.save("kitchen/{name}", io.read_text("kitchen/{name}").replace(before, after))
}

test "deliveries go in one new sheet, and the others are as they were" {
  expect let_in(chips_delivery()) == :saved and let_in(chunks_delivery()) == :saved
  expect recorded() == [chips_delivery(), chunks_delivery()]
  expect io.list_names("kitchen") == (sample_files().keys() + ["deliveries.csv"]).sorted()
  for name, text in sample_files() { expect io.read_text("kitchen/{name}") == text }
}

test "nothing is let in if the files no longer give the verdict that she saw" {
  (delivery, name, before, after) = each(
    (chips_delivery(), "withdrawals.csv", "2026-10-16", "2026-11-03"),
    (chips_delivery(), "certificates.csv", "02-28,pareve", "02-28,"),
    (chips_delivery(), "certificates.csv", "beside the symbol", "beside the symbol; Hologram"),
    (chips_delivery(), "events.csv", "Adler", "Baum"),
    (chips_delivery(), "products.csv", "chips", "drops"),
    (chunks_delivery(), "certificates.csv", "Albany,2026-06-01", "Albany,2026-01-01"),
    (chunks_delivery(), "certificates.csv", "Albany,2026-06-01", "Albany,2026-12-01"),
    (chunks_delivery(), "withdrawals.csv", "CHIP-10,Newark,2026-10-12", "CHUNK-5,Albany,"),
  )
  edit_file(name, before, after)
  expect let_in(delivery) == :refused(:answer_changed) and not io.exists("kitchen/deliveries.csv")
}

test "the certificate that's recorded is the one that approves it at that moment" {
  edit_file("certificates.csv", "HV-2611", "HV-2711")
  expect let_in(chips_delivery()) == :saved and recorded()[0].basis == :approved("HV-2711")
}

test "nothing is recorded while a file has a mistake" {
  expect let_in(chips_delivery()) == :saved
  edit_file("deliveries.csv", "12", "twelve")
  before = io.read("kitchen/deliveries.csv")
  expect let_in(chunks_delivery()) is :failed(why) and why.starts_with("deliveries.csv, row 2: ")
  expect io.read("kitchen/deliveries.csv") == before
}

test "a full disk is a failure, and loses nothing" {
  expect let_in(chips_delivery()) == :saved
  Fs.free_bytes = 0
  expect let_in(chunks_delivery()) is :failed(_) and recorded() == [chips_delivery()]
}

test "whichever step of a save fails, what she's told is true" {
  has_sheet = each(false, true)
  if has_sheet { expect let_in(chips_delivery()) == :saved }
  before = recorded()
  Fs.failing_changes = [each(0..12)]
  outcome = let_in(chunks_delivery())
  Fs.failing_changes = []
  expect outcome is not :refused(_)
  expect recorded() == if outcome is :failed(_) { before } else { before + [chunks_delivery()] }
}

test "a power cut at any step loses nothing that was saved, and leaves no part of a row" {
  expect let_in(chips_delivery()) == :saved
  Disk.power_loss_after = each(0..12)
  outcome = let_in(chunks_delivery())
  Disk.restart(each(0..10))
  expect recorded() == [chips_delivery(), chunks_delivery()]
    or (outcome is not :saved and recorded() == [chips_delivery()])
}

test "several copies that save at once each have their delivery kept" {
  outcomes = simulate(only: [], () => tasks.map_index(3, copy_number => {
    let_in(Delivery { ..chips_delivery(), count: copy_number + 1 })
  }))

  expect outcomes == [:saved, :saved, :saved]
  expect recorded().map(delivery => delivery.count).sorted() == [1, 2, 3]
}

fn picked(at: Size) -> Pick {
  Pick(load.from_folder("kitchen", sample_today()).deliveries, at)
}

fn move(pick: Pick, event: Event = breakfast()) -> Outcome {
  save("kitchen", :move(pick, event), sample_today())
}

fn at_breakfast(delivery: Delivery) -> Delivery {
  Delivery { ..delivery, event_name: "Day school breakfast", event_day: fixtures.day("2027-01-12") }
}

test "a move changes only its delivery's event, and moving back restores the sheet" {
  for delivery in [chips_delivery(), chunks_delivery(), chunks_delivery()] {
    expect let_in(delivery) == :saved
  }

  before = io.read("kitchen/deliveries.csv")
  var expected = recorded()
  at = each(0..3)
  expected[at] = at_breakfast(expected[at])
  expect move(picked(at)) == :saved and recorded() == expected
  expect move(picked(at), fixtures.sample_kitchen().events[1]) == :saved
  expect io.read("kitchen/deliveries.csv") == before
}

test "nothing moves if the delivery or the event has changed" {
  (name, before, after, refusal) = each(
    ("deliveries.csv", "12", "13", Refusal.changed_before_move),
    ("deliveries.csv", "Adler", "Baum", Refusal.changed_before_move),
    ("events.csv", "Day school", "Night school", Refusal.event_changed),
    ("events.csv", "01-12", "01-13", Refusal.event_changed),
    ("events.csv", "12,Dairy", "12,Meat", Refusal.event_changed),
  )
  expect let_in(chips_delivery()) == :saved
  pick = picked(0)
  edit_file(name, before, after)
  sheet_before = io.read("kitchen/deliveries.csv")
  expect move(pick) == :refused(refusal) and io.read("kitchen/deliveries.csv") == sheet_before
}

test "an event is the same whatever its capitals, but nothing moves to one that has passed" {
  expect let_in(chips_delivery()) == :saved
  edit_file("events.csv", "breakfast", "BREAKFAST")
  edit_file("policy.csv", "Dairy", "DAIRY")
  change = Change.move(picked(0), breakfast())
  expect save("kitchen", change, breakfast().day + 1) == :refused(:event_passed)
  expect save("kitchen", change, breakfast().day) == :saved
}

test "after edits by hand, a move goes by the delivery's rank among its twins, or is refused" {
  (chips, other) = (fixtures.chips_row(), fixtures.chips_row("L6310-N2"))
  removed = fixtures.chips_row(removed_on: "2027-01-10")
  (rows, moved_at): (List<Text>, Size?) = each(
    ([other, chips, chips], some(2)),
    ([chips, "\n", chips, chips], some(1)),
    ([removed, chips], some(1)),
    ([chips, removed], none),
    ([chips, chips.replace("Adler", "Baum"), chips], none),
    ([chips, other], none),
    ([chips], none),
    ([], none),
  )
  io.save("kitchen/deliveries.csv", fixtures.older_heading + chips + chips)
  pick = picked(1)
  io.save("kitchen/deliveries.csv", fixtures.older_heading + rows.join(""))
  var expected = recorded()
  if moved_at is some(at) { expected[at] = at_breakfast(expected[at]) }
  expect move(pick) == if moved_at is none { :refused(:changed_before_move) } else { :saved }
  expect recorded() == expected
}

test "whichever step of a move fails, or loses power, what she's told is true" {
  expect let_in(chips_delivery()) == :saved and let_in(chunks_delivery()) == :saved
  (before, after) = (recorded(), [at_breakfast(chips_delivery()), chunks_delivery()])
  pick = picked(0)
  loses_power = each(false, true)
  if loses_power { Disk.power_loss_after = each(0..12) } else { Fs.failing_changes = [each(0..12)] }
  outcome = move(pick)
  Fs.failing_changes = []
  if loses_power { Disk.restart(each(0..10)) }
  expect match outcome {
    :saved => recorded() == after
    :failed(_) => recorded() == before
    :unconfirmed(_) => recorded() == after or (loses_power and recorded() == before)
    :refused(_) => false
  }
}

test "of several copies that move one delivery at once, just one does, and the rest is kept" {
  expect let_in(chips_delivery()) == :saved and let_in(chips_delivery()) == :saved
  events = fixtures.sample_kitchen().events
  changes: List<Change> = [
    :move(picked(0), events[2]),
    :move(picked(0), events[3]),
    :move(picked(1), events[2]),
    :let_in(chips_delivery()),
  ]
  outcomes =
    simulate(only: [], () => tasks.map(changes, change => save("kitchen", change, sample_today())))
  winner = if outcomes[0] == :saved { 0 } else { 1 }
  expect outcomes[1 - winner] == :refused(:changed_before_move)
    and outcomes.count(one => one == :saved) == 3
  expect recorded().map(delivery => delivery.event_name)
    == [events[2 + winner].name, events[2].name, events[1].name]
}

test "if the disk fails while two copies move deliveries, neither is wrongly told that it failed" {
  before = [chips_delivery(), chunks_delivery()]
  for delivery in before { expect let_in(delivery) == :saved }
  changes = List.filled_by(2, at => Change.move(picked(at), breakfast()))
  Fs.failing_changes = [each(0..12)]
  outcomes =
    simulate(only: [], () => tasks.map(changes, change => save("kitchen", change, sample_today())))
  Fs.failing_changes = []
  for at, outcome in outcomes {
    if outcome is :saved { expect recorded()[at] == at_breakfast(before[at]) }
    if outcome is :failed(_) { expect recorded()[at] == before[at] }
  }
}

test "a save isn't taken for lost because another copy has moved a delivery since" {
  expect let_in(chips_delivery()) == :saved and let_in(chunks_delivery()) == :saved
  before = io.read_text("kitchen/deliveries.csv")
  replacement = Replacement {
    before: copy before.bytes,
    after: delivery_sheet.with_move(before, 2, breakfast()),
  }

  is_replaced = each(false, true)
  if is_replaced { expect move(picked(0)) == :saved }
  expect let_in(chips_delivery()) == :saved
  expect may_hold("kitchen/deliveries.csv", replacement) == is_replaced
  expect move(picked(1)) == :saved and may_hold("kitchen/deliveries.csv", replacement)
}
