// What counts against a carton is put to her at a referral, and an acceptance goes no further.
import ./door { Door, expect_shown, verdict_on }
import ./fixtures { sample_files }

test "a carton that lacks a mark which all its certificates need is refused, despite a blank" {
  var door = Door.new()
  frame = door.press("\rchunks\rA121226\rn")
  expect verdict_on(frame) == "NOT APPROVED"
  expect_shown(frame, ["needs a mark that isn't there: Lakeside Kashrus symbol"])
  expect door.press("+").text() == frame.text()
  _ = door.press("1\r")
  expect door.files == sample_files()
}

test "a referral shows the mark that she found missing" {
  var door = Door.new()
  door.edit_file(
    "certificates.csv",
    "11-30,pareve,none,Lakeside Kashrus symbol",
    "11-30,pareve,none,Blue seal",
  )
  frame = door.press("\rchunks\rA121226\rn")
  expect verdict_on(frame) == "REFERRED TO THE SUPERVISOR"
  expect_shown(frame, ["[no] Lakeside Kashrus symbol"])
}
