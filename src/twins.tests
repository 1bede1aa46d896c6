// A move and a removal, side by side, once the twins have changed under the list.
import ./door { Door, choose_again, down, expect_shown, list, listed_on }
import ./fixtures { chips_row, sheet_with_shelves }

test "once another copy has moved its twin, a delivery can still be moved, but not removed" {
  var first = Door.new()
  _ = first.press("\rchips\rL6307-N2\ryy+3\r\rL6307-N2\ryy+3\r{list}m")
  var second = Door { ..Door.new(), files: first.files }
  var third = Door { ..Door.new(), files: first.files }
  _ = second.press(list)
  expect_shown(third.press("{list}{down}m\r"), ["Moved to Day school breakfast"])

  (first.files, second.files) = (third.files, third.files)
  expect_shown(second.press("xy"), [choose_again])
  expect second.files == third.files
  frame = first.press("\r")
  expect_shown(frame, ["Moved to Day school breakfast, on 2027-01-12."])
  expect listed_on(frame) == ["APPROVED L6307-N2", "APPROVED L6307-N2"]
  expect first.files["deliveries.csv"].count("Day school breakfast") == 2
}

test "her own column tells twins apart, though a sort swaps them while she's asked" {
  rows = ["cellar", "attic"].map(shelf => (chips_row(), Text(shelf)))
  (ask, answer, words) = each(("x", "y", "It wasn't removed"), ("m", "\r", "It wasn't moved"))
  var door = Door.new()
  door.files["deliveries.csv"] = sheet_with_shelves(rows)
  _ = door.press(list + ask)
  swapped = sheet_with_shelves(rows.reversed())
  door.files["deliveries.csv"] = swapped
  expect_shown(door.press(answer), [words])
  expect door.files["deliveries.csv"] == swapped

  // The highlight is still on the one that she chose.
  _ = door.press(ask + answer)
  expect door.files["deliveries.csv"].lines()[1..].map(line => swapped.lines().has(line))
    == [false, true]
}
