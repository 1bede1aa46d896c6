// Removing one of several deliveries that are alike, while the sheet changes under the list.
import ./door { Door, down, expect_shown, list, listed_on }

// One delivery, and then two that are alike, with the latest highlighted in the list.
fn door_with_twins() -> Door {
  var door = Door.new()
  _ = door.press("\rchips\rL6310-N2\ryy+1\r\rL6307-N2\ryy+3\r\rL6307-N2\ryy+3\r{list}")
  door
}

// The headings are line 0.
fn Door.keep_lines(edit self, kept: [Size]) {
  lines = @files["deliveries.csv"].lines()
  @files["deliveries.csv"] = kept.map(at => "{lines[at]}\r\n").join("")
}

test "a twin isn't removed in place of one that has been moved, though the rows have shifted" {
  var door = door_with_twins()
  door.keep_lines([0, 2, 3])
  var second = Door { ..Door.new(), files: door.files }
  expect_shown(second.press("{list}m\r"), ["Moved to Day school breakfast"])
  door.files = second.files
  frame = door.press("xy")
  expect door.files == second.files
  expect_shown(frame, ["It wasn't removed, since", "Event Day school breakfast, on"])
}

test "the twin of a removed delivery is removed too, or she's told, and can try again" {
  var door = door_with_twins()
  _ = door.press("xy{down}")
  is_swapped = each(false, true)
  if is_swapped { door.keep_lines([0, 1, 3, 2]) } else { door.keep_lines([0, 2, 3]) }
  files = copy door.files
  var frame = door.press("xy")
  if is_swapped {
    expect_shown(frame, ["It wasn't removed, since", "Status APPROVED"])
    expect door.files == files
    frame = door.press("xy")
  }

  expect listed_on(frame)[..2] == ["REMOVED L6307-N2", "REMOVED L6307-N2"]
  expect not frame.text().contains("wasn't removed")
}
