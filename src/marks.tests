// The questions about marks: only an answer that she meant counts.
import ./door { Door, down, expect_shown, verdict_on }

const cream_for_breakfast = "{down}\rwhipping\r03NOV26 10:15\r"

test "the next carton's code doesn't answer for the last mark" {
  var door = Door.new()
  frame = door.press("{cream_for_breakfast}y03MAY26 1015")
  expect verdict_on(frame) == "CHECK THE MARKS" and not frame.text().contains("(y/n)")
  expect_shown(frame, ["Press Enter, and type this carton's code again", "[ ] Unbroken seal"])
  expect door.press(each("y", "n", "+")).text() == frame.text()
  expect verdict_on(door.press("\r03NOV26 10:15\ryy")) == "APPROVED"
}
