// Removing one of several deliveries that are alike, while the sheet changes under the list.
import random
import ./door { Door, down, expect_shown, list, listed_on }
import ./fixtures { chips_row, older_heading }

// One delivery, and then two that are alike, with the latest highlighted in the list.
fn door_with_twins() -> Door {
  var door = Door.new()
  _ = door.press("\rchips\rL6310-N2\ryy+1\r\rL6307-N2\ryy+3\r\rL6307-N2\ryy+3\r{list}")
  door
}

// The headings are line 0.
fn Door.keep_lines(edit self, kept: [Size]) {
  lines = @files["deliveries.csv"].lines()
  @files["deliveries.csv"] = kept.map(at => "{lines[at]}\r\n").join("")
}

test "a twin isn't removed in place of one that has been moved, though the rows have shifted" {
  var door = door_with_twins()
  door.keep_lines([0, 2, 3])
  var second = Door { ..Door.new(), files: door.files }
  expect_shown(second.press("{list}m\r"), ["Moved to Day school breakfast"])
  door.files = second.files
  frame = door.press("xy")
  expect door.files == second.files
  expect_shown(frame, ["It wasn't removed, since", "Event Day school breakfast, on"])
}

test "the twin of a removed delivery is removed too, or she's told, and can try again" {
  var door = door_with_twins()
  _ = door.press("xy{down}")
  is_swapped = each(false, true)
  if is_swapped { door.keep_lines([0, 1, 3, 2]) } else { door.keep_lines([0, 2, 3]) }
  files = copy door.files
  var frame = door.press("xy")
  if is_swapped {
    expect_shown(frame, ["It wasn't removed, since", "Status APPROVED"])
    expect door.files == files
    frame = door.press("xy")
  }

  expect listed_on(frame)[..2] == ["REMOVED L6307-N2", "REMOVED L6307-N2"]
  expect not frame.text().contains("wasn't removed")
}

// The model knows which delivery is which by its `id`. The sheet shows that only if she keeps a
// column of shelves.
data Row { id: Int, is_twin: Bool, event: Text, removed_on: Text }

const wedding = "Adler wedding,2027-01-10"
const breakfast = "Day school breakfast,2027-01-12"

fn Row.line(self, has_shelves: Bool) -> Text {
  cells = chips_row(if @is_twin { "L6307-N2" } else { "L6310-N2" }, @event, @removed_on).trim()
  "{cells},{if has_shelves { "shelf {@id}" } else { "" }}"
}

fn sheet_of(rows: [Row], has_shelves: Bool) -> Text {
  "{older_heading.trim()},Shelf\n{rows.map(row => "{row.line(has_shelves)}\n").join("")}"
}

// Does something to the sheet, as she might by hand or in another copy. Nothing here makes one row
// the very image of what another was, since no program could tell those apart.
fn disturb(edit rows: List<Row>, edit rng: random.Rng, new_id: Int, has_shelves: Bool) {
  (at, other) = (rng.below(rows.size), rng.below(rows.size))
  match rng.below(5) {
    0 => _ = rows.remove(at)
    1 => rows.swap(at, other)
    2 => rows[at].event = "Community seder,2027-04-21"
    3 => rows[at].removed_on = "2027-01-09"
    else => rows.push(Row { id: new_id, is_twin: has_shelves, event: wedding, removed_on: "" })
  }
}

// Returns whether it was removed.
fn check_removal(seed: u64) -> Bool {
  var rng = random.new(seed)
  (chosen, has_shelves) = (rng.below(4), rng.below(2) == 0)
  before = List.filled_by(4, id => Row {
    id,
    is_twin: id == chosen or rng.below(2) == 0,
    event: if rng.below(4) == 0 { breakfast } else { wedding },
    removed_on: if id != chosen and rng.below(4) == 0 { "2027-01-08" } else { "" },
  })

  var door = Door.new(), rows = copy before
  door.files["deliveries.csv"] = sheet_of(rows, has_shelves)
  _ = door.press(list + down.repeat(3 - chosen))
  for count in 0..rng.below(4) { disturb(edit rows, edit rng, 4 + count, has_shelves) }

  edited = sheet_of(rows, has_shelves)
  door.files["deliveries.csv"] = edited
  if door.press("xy").text().contains("It wasn't removed, since") {
    expect door.files["deliveries.csv"] == edited
    expect rows.filter(row => row.is_twin) != before.filter(row => row.is_twin)
    return false
  }

  expect rows.has(before[chosen])
  for edit row in rows {
    if row.id == chosen { row.removed_on = "2027-01-10" }
  }

  // Of rows that are the same in every cell, there's no saying which is where.
  expect door.files["deliveries.csv"].lines().sorted()
    == sheet_of(rows, has_shelves).lines().sorted()
  true
}

test "whatever is done to the sheet, the very one that she chose is removed, or she's told" {
  outcomes = List.filled_by(400, seed => check_removal(u64(seed)))
  expect outcomes.count(is_removed => is_removed) >= 100
    and outcomes.count(is_removed => not is_removed) >= 100
}

test "her own column tells twins apart, though a sort swaps them while she's asked" {
  rows = [0, 1].map(id => Row { id, is_twin: true, event: wedding, removed_on: "" })
  (ask, answer, words) = each(("x", "y", "It wasn't removed"), ("m", "\r", "It wasn't moved"))
  var door = Door.new()
  door.files["deliveries.csv"] = sheet_of(rows, has_shelves: true)
  _ = door.press(list + ask)
  swapped = sheet_of(rows.reversed(), has_shelves: true)
  door.files["deliveries.csv"] = swapped
  expect_shown(door.press(answer), [words])
  expect door.files["deliveries.csv"] == swapped

  // The highlight is still on the one that she chose.
  _ = door.press(ask + answer)
  expect door.files["deliveries.csv"].lines()[1..]
      .map(line => line == rows[0].line(true) or line == rows[1].line(true))
    == [false, true]
}

test "the highlight stays on its twin when the rows have shifted by the next reload" {
  var door = door_with_twins()
  _ = door.press("xy{down}")
  door.keep_lines([0, 2, 3])
  expect_shown(door.press(list), ["Status APPROVED"])
}

test "a note that's added to a delivery with no twin doesn't stop its move" {
  row = Row { id: 0, is_twin: true, event: wedding, removed_on: "" }
  var door = Door.new()
  door.files["deliveries.csv"] = sheet_of([row], has_shelves: false)
  _ = door.press("{list}m")
  door.files["deliveries.csv"] = sheet_of([row], has_shelves: true)
  expect_shown(door.press("\r"), ["Moved to Day school breakfast"])
}

const choose_again =
  "It wasn't removed, since it or one like it has changed in deliveries.csv. Choose it again."

test "a note that's added to a delivery stops its removal, until she chooses it again" {
  var door = Door.new()
  _ = door.press("\rchips\rL6307-N2\ryy+3\r{list}")
  lines = door.files["deliveries.csv"].lines()
  door.files["deliveries.csv"] = "{lines[0]},Shelf\r\n{lines[1]},cellar\r\n"
  files = copy door.files
  expect_shown(door.press("xy"), [choose_again])
  expect door.files == files
  expect_shown(door.press("xy"), ["REMOVED on 2027-01-10"])
  expect door.files["deliveries.csv"].ends_with(",cellar\r\n")
}

test "once another copy has moved its twin, a delivery can still be moved, but not removed" {
  var first = Door.new()
  _ = first.press("\rchips\rL6307-N2\ryy+3\r\rL6307-N2\ryy+3\r{list}m")
  var second = Door { ..Door.new(), files: first.files }
  var third = Door { ..Door.new(), files: first.files }
  _ = second.press(list)
  expect_shown(third.press("{list}{down}m\r"), ["Moved to Day school breakfast"])

  (first.files, second.files) = (third.files, third.files)
  expect_shown(second.press("xy"), [choose_again])
  expect second.files == third.files
  frame = first.press("\r")
  expect_shown(frame, ["Moved to Day school breakfast, on 2027-01-12."])
  expect listed_on(frame) == ["APPROVED L6307-N2", "APPROVED L6307-N2"]
  expect first.files["deliveries.csv"].count("Day school breakfast") == 2
}

test "a mistake in a file stops a removal, and closes the list" {
  var door = Door.new()
  _ = door.press("\rchips\rL6307-N2\ryy+3\r{list}x")
  door.edit_file("withdrawals.csv", "Newark", "Nwark")
  files = copy door.files
  frame = door.press("y")
  expect door.files == files and listed_on(frame) == []
  expect_shown(frame, [
    "What's the lot code",
    "It wasn't removed, since that couldn't be saved:",
    "saved: withdrawals.csv, row 2: plants.csv has no plant Nwark for Alder Cocoa.",
  ])
}
