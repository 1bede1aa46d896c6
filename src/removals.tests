// Removing a delivery, from the keys to the sheet, which may change under the list.
import random
import ./door {
  Door, alert_42, choose_again, down, escape, expect_shown, list, listed_on, reload, warning_on,
}
import ./fixtures { chips_row, sample_today, sheet_with_shelves }

test "a pulled delivery is warned of until its event has passed, or she removes it" {
  var door = Door.new()
  _ = door.press("\rchips\rL6307-N2\ryy+12\r\rL6310-N2\ryy+3\r")
  door.add_row("withdrawals.csv", alert_42)
  expect warning_on(door.press("pbars\r2640g1\r")) == "1 delivery is PULL"
  expect listed_on(door.press(list)) == ["PULL L6307-N2", "APPROVED L6310-N2"]

  door.today += 1
  door.restart()
  later = door.press(list)
  expect warning_on(later) == "" and listed_on(later) == ["APPROVED L6310-N2", "PULL L6307-N2"]

  door.today = sample_today()
  door.restart()
  before = door.press(list)
  expect door.press("xn").text() == before.text()
  expect_shown(door.press("x"), ["Mark this delivery REMOVED?"])
  removed = door.press("y")
  expect_shown(removed, ["REMOVED on 2027-01-10", "Code L6307-N2"])
  door.restart()
  for frame in [removed, door.press(list)] {
    expect warning_on(frame) == "" and listed_on(frame) == ["APPROVED L6310-N2", "REMOVED L6307-N2"]
  }
}

test "any other key cancels a removal, and a later y does nothing" {
  var door = Door.with_deliveries([chips_row(), chips_row("L6310-N2")])
  before = door.press(list)
  _ = door.press("x")
  _ = door.press(each("n", "x", "\r", "\t", down, escape, list, reload))
  expect door.press("y").text() == before.text()
}

test "choosing another delivery with the mouse cancels a removal" {
  var door = Door.with_deliveries([chips_row(), chips_row("L6310-N2")])
  expect_shown(door.press("{list}x\x1b[<0;5;5M"), ["Code L6307-N2"])
  expect listed_on(door.press("y")) == ["APPROVED L6310-N2", "APPROVED L6307-N2"]
}

test "Ctrl-C still quits while a removal is being confirmed" {
  var door = Door.with_deliveries([chips_row()])
  _ = door.press("{list}x\x03")
  expect door.session.has_quit()
}

test "of two deliveries that are alike, only the highlighted one is removed, and only once" {
  var door = Door.with_deliveries([chips_row(), chips_row()])
  _ = door.press("{list}{down}XY")
  door.today += 1
  frame = door.press("xy")
  expect listed_on(frame) == ["APPROVED L6307-N2", "REMOVED L6307-N2"]
  expect_shown(frame, ["REMOVED on 2027-01-10"])
}

test "she's told if a removal can't be saved" {
  var door = Door.with_deliveries([chips_row("L6287-N2")])
  door.forced_outcome = :failed("no room")
  frame = door.press("{list}xy")
  expect listed_on(frame) == ["PULL L6287-N2"]
  expect_shown(frame, ["It wasn't removed, since that couldn't be saved: no room."])
}

test "a mistake in a file stops a removal, and closes the list" {
  var door = Door.new()
  _ = door.press("\rchips\rL6307-N2\ryy+3\r{list}x")
  door.edit_file("withdrawals.csv", "Newark", "Nwark")
  files = copy door.files
  frame = door.press("y")
  expect door.files == files and listed_on(frame) == []
  expect_shown(frame, [
    "What's the lot code",
    "It wasn't removed, since that couldn't be saved:",
    "saved: withdrawals.csv, row 2: plants.csv has no plant Nwark for Alder Cocoa.",
  ])
}

test "a removal goes by the sheet as it is then" {
  (chips, other) = (chips_row(), chips_row("L6310-N2"))
  (rows, listed, words) = each(
    (other + chips, ["REMOVED L6307-N2", "APPROVED L6310-N2"], "REMOVED on 2027-01-10"),
    (
      chips_row(removed_on: "2027-01-09") + chips,
      ["APPROVED L6307-N2", "REMOVED L6307-N2"],
      "REMOVED on 2027-01-09",
    ),
    (other + other, ["APPROVED L6310-N2", "APPROVED L6310-N2"], "It wasn't removed"),
  )
  var door = Door.with_deliveries([chips])
  _ = door.press("{list}x")
  door.files["deliveries.csv"] = fixtures.older_heading + rows
  frame = door.press("y")
  expect listed_on(frame) == listed.map(row => Text(row))
  expect_shown(frame, [words])
}

test "a note that's added to a delivery stops its removal, until she chooses it again" {
  var door = Door.new()
  _ = door.press("\rchips\rL6307-N2\ryy+3\r{list}")
  lines = door.files["deliveries.csv"].lines()
  door.files["deliveries.csv"] = "{lines[0]},Shelf\r\n{lines[1]},cellar\r\n"
  files = copy door.files
  expect_shown(door.press("xy"), [choose_again])
  expect door.files == files
  expect_shown(door.press("xy"), ["REMOVED on 2027-01-10"])
  expect door.files["deliveries.csv"].ends_with(",cellar\r\n")
}

test "a twin isn't removed in place of one that has been moved, though the rows have shifted" {
  var door = Door.with_twins()
  door.keep_lines([0, 2, 3])
  var second = Door { ..Door.new(), files: door.files }
  expect_shown(second.press("{list}m\r"), ["Moved to Day school breakfast"])
  door.files = second.files
  frame = door.press("xy")
  expect door.files == second.files
  expect_shown(frame, ["It wasn't removed, since", "Event Day school breakfast, on"])
}

test "the twin of a removed delivery is removed too, or she's told, and can try again" {
  var door = Door.with_twins()
  _ = door.press("xy{down}")
  is_swapped = each(false, true)
  if is_swapped { door.keep_lines([0, 1, 3, 2]) } else { door.keep_lines([0, 2, 3]) }
  files = copy door.files
  var frame = door.press("xy")
  if is_swapped {
    expect_shown(frame, ["It wasn't removed, since", "Status APPROVED"])
    expect door.files == files
    frame = door.press("xy")
  }

  expect listed_on(frame)[..2] == ["REMOVED L6307-N2", "REMOVED L6307-N2"]
  expect not frame.text().contains("wasn't removed")
}

// The model knows which delivery is which by its `id`. The sheet shows that only if she keeps a
// column of shelves.
data Row { id: Int, is_twin: Bool, event: Text, removed_on: Text }

const wedding = "Adler wedding,2027-01-10"
const breakfast = "Day school breakfast,2027-01-12"

fn sheet_of(rows: [Row], has_shelves: Bool) -> Text {
  sheet_with_shelves(rows.map(row => {
    shelf: Text = if has_shelves { "shelf {row.id}" } else { "" }
    (chips_row(if row.is_twin { "L6307-N2" } else { "L6310-N2" }, row.event, row.removed_on), shelf)
  }))
}

// Does something to the sheet, as she might by hand or in another copy. Nothing here makes one row
// the very image of what another was, since no program could tell those apart.
fn disturb(edit rows: List<Row>, edit rng: random.Rng, new_id: Int, has_shelves: Bool) {
  (at, other) = (rng.below(rows.size), rng.below(rows.size))
  match rng.below(5) {
    0 => _ = rows.remove(at)
    1 => rows.swap(at, other)
    2 => rows[at].event = "Community seder,2027-04-21"
    3 => rows[at].removed_on = "2027-01-09"
    else => rows.push(Row { id: new_id, is_twin: has_shelves, event: wedding, removed_on: "" })
  }
}

// Returns whether it was removed.
fn check_removal(seed: u64) -> Bool {
  var rng = random.new(seed)
  (chosen, has_shelves) = (rng.below(4), rng.below(2) == 0)
  before = List.filled_by(4, id => Row {
    id,
    is_twin: id == chosen or rng.below(2) == 0,
    event: if rng.below(4) == 0 { breakfast } else { wedding },
    removed_on: if id != chosen and rng.below(4) == 0 { "2027-01-08" } else { "" },
  })

  var door = Door.new(), rows = copy before
  door.files["deliveries.csv"] = sheet_of(rows, has_shelves)
  _ = door.press(list + down.repeat(3 - chosen))
  for count in 0..rng.below(4) { disturb(edit rows, edit rng, 4 + count, has_shelves) }

  edited = sheet_of(rows, has_shelves)
  door.files["deliveries.csv"] = edited
  if door.press("xy").text().contains("It wasn't removed, since") {
    expect door.files["deliveries.csv"] == edited
    expect rows.filter(row => row.is_twin) != before.filter(row => row.is_twin)
    return false
  }

  expect rows.has(before[chosen])
  for edit row in rows {
    if row.id == chosen { row.removed_on = "2027-01-10" }
  }

  // Of rows that are the same in every cell, there's no saying which is where.
  expect door.files["deliveries.csv"].lines().sorted()
    == sheet_of(rows, has_shelves).lines().sorted()
  true
}

test "whatever is done to the sheet, the very one that she chose is removed, or she's told" {
  outcomes = List.filled_by(400, seed => check_removal(u64(seed)))
  expect outcomes.count(is_removed => is_removed) >= 100
    and outcomes.count(is_removed => not is_removed) >= 100
}
