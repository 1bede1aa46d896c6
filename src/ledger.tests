import ./fixtures { chips_row, day, older_heading, sample_files, sample_today }
import ./load

// The chips' delivery, once `before` is made `after` in each of the seven other files.
fn entry_after(before: Str, after: Str, row: Str = chips_row()) -> Entry {
  var files = sample_files()
  for _, edit text in files { text = text.replace(before, after) }
  files["deliveries.csv"] = older_heading + row
  load.from_files(files, sample_today()).deliveries[0]
}

test "a folder without the sheet has no deliveries" {
  expect fixtures.sample_kitchen().deliveries == []
}

test "a delivery follows the files" {
  (before, after, standing) = each(
    ("2027-02-28,pareve", "2027-02-28,dairy", Standing.pull),
    ("2027-01-10,Meat", "2027-01-10,Passover", Standing.pull),
    ("2027-02-28,pareve", "2027-02-28,", Standing.look_again(:referred)),
    ("beside the symbol", "beside the symbol; Hologram", Standing.look_again(:unseen_mark)),
    ("Adler", "Baum", Standing.look_again(:event_changed)),
    ("2027-01-10,Meat", "2027-01-11,Passover", Standing.look_again(:event_changed)),
    ("Adler wedding,2027-01-10,Meat\n", "", Standing.look_again(:event_changed)),
    ("Dark chocolate chips", "Milk chocolate chips", Standing.look_again(:product_changed)),
    ("CHIP-10", "CHIP-11", Standing.look_again(:product_changed)),
    ("Alder Cocoa", "Elder Cocoa", Standing.look_again(:product_changed)),
    ("HV-2611", "HV-2711", Standing.approved("HV-2711")),
  )
  expect entry_after(before, after).standing == standing
}

test "a change of capitals changes nothing" {
  name = each("Adler wedding", "CHIP-10", "chocolate chips", "Alder Cocoa", "The word PAREVE")
  expect entry_after(name, each(name.upper_ascii(), name.lower_ascii())).standing
    == :approved("HV-2611")
}

test "a delivery that's removed isn't judged" {
  removed = chips_row("L6287-N2", removed_on: "2027-01-11")
  expect entry_after("Adler", each("Adler", "Baum"), removed).standing
    == :removed(day("2027-01-11"))
}

test "a delivery is needed until its event, even if that's been postponed" {
  (after, last) = each(
    ("Adler wedding,2027-01-20", "2027-01-20"),
    ("Adler wedding,2027-01-05", "2027-01-10"),
    ("Baum wedding,2027-01-20", "2027-01-10"),
    ("Adler wedding,2027-01-10,Meat\nAdler wedding,2027-01-20", "2027-01-10"),
  )
  expect entry_after("Adler wedding,2027-01-10", after).needed_until == day(last)
}
