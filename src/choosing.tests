// Choosing the event and the product, while the lists may change under her.
import unicode
import extra/term_ui as ui
import extra/tui
import ./door { Door, color_of, down, escape, expect_shown, lines_of, reload, verdict_on }

test "today's event is first and selected, and past ones are last" {
  var door = Door.new()
  frame = door.press("")
  expect lines_of(ui.highlighted_text(frame)) == ["Adler wedding Meat 2027-01-10 today"]
  expect lines_of(frame.text())[4..7] == [
    "Day school breakfast Dairy 2027-01-12 in 2 days",
    "Community seder Passover 2027-04-21 in 101 days",
    "Levy bar mitzvah lunch Dairy 2027-01-03 7 days ago",
  ]
  expect ui.highlighted_text(door.press(down)).contains("Day school breakfast")
}

test "typing narrows the products, and the selection returns to the top" {
  var door = Door.new()
  expect door.press("\r").text().contains("Adler wedding (today)")
  expect ui.highlighted_text(door.press("choc{down}{down}")).contains("Bittersweet")
  frame = door.press(" dark")
  expect ui.highlighted_text(frame).contains("chips") and not frame.text().contains("tomato")
  expect door.press("q").text().contains("No product matches") and not door.session.has_quit()
  expect door.press(escape).text().contains("Which event")
}

const milk_chips = `CHIP-1,"Milk chocolate chips, 1 kg",Alder Cocoa,milk chocolate`

test "a whole stock code comes before a longer one that begins with it" {
  var door = Door.new()
  door.add_row("products.csv", milk_chips)
  (typed, listed) =
    each(("chip-1", "CHIP-1 CHIP-10"), ("CHIP-10", "CHIP-10"), ("chips", "CHIP-10 CHIP-1"))
  rows = lines_of(door.press("{reload}\r{typed}").text())
  expect rows.filter_map(row => row.cut_text("kg Alder Cocoa ").1).join(" ") == listed
  expect_shown(door.press("\r"), ["({listed.cut(' ').0})", "What's the lot code"])
}

// These are so short that one is often part of another, or of another product's name.
fn drawn_stock_code(choice: u8) -> Text {
  ["a", "a-1", "a 1", "1", "é"][choice % 5] + ["", "0", "1", " a"][choice / 5 % 4]
}

test "a whole stock code chooses its product, whatever else is on file or was highlighted" (
  choices: List<u8>,
  wanted: u8,
) {
  codes = Set.of((choices + [wanted]).map(choice => drawn_stock_code(choice))).keys()
  code = drawn_stock_code(wanted)
  var door = Door.new()
  for other in codes {
    if other != code {
      door.add_row("products.csv", "{other},Not {code},Acme,flour")
    }
  }

  _ = door.press("{reload}\r{down}")
  typed = each(code, " {unicode.upper(code)} ")
  (before_adding, after_adding) = each((Text(), typed), (typed, Text()))
  _ = door.press(before_adding)
  door.add_row("products.csv", "{code},Wanted,Acme,flour")
  frame = door.press(reload + after_adding)
  expect lines_of(frame.text())[6].starts_with("Wanted")
  expect_shown(door.press("\r"), ["Product Wanted, by Acme ({code})"])
}

test "the arrows still choose among the products that a whole stock code lists" {
  var door = Door.new()
  door.add_row("products.csv", milk_chips)
  expect_shown(door.press("{reload}\rchip-1{down}{reload}\r"), ["(CHIP-10)", "What's the lot code"])
}

test "the product that's judged is the one that's selected" {
  var door = Door.new()
  expect verdict_on(door.press("\rchoc{down}{down}\r2640g1\r")) == "APPROVED"
}

test "an event on another day stands out" {
  var door = Door.new()
  expect color_of(door.press("\r"), "Adler wedding") == :usual
  _ = door.press(escape)
  expect color_of(door.press("{down}\r"), "Day school breakfast") == :yellow
}

test "an event or a product that has changed has to be chosen again" {
  var door = Door.new()
  _ = door.press("\rbars\r2640g1")
  (name, before, after, question) = each(
    ("events.csv", "Adler", "Baum", "Which event"),
    ("events.csv", "2027-01-10", "2027-01-11", "Which event"),
    ("products.csv", "Bittersweet", "Milk", "Which product"),
  )
  door.edit_file(name, before, after)
  screen = door.press("\r").text()
  expect screen.contains(question) and screen.contains("changed or removed in {name}")
}

test "Ctrl-R shows a product that was just added" {
  var door = Door.new()
  expect door.press("\rherring").text().contains("No product matches")
  door.edit_file("products.csv", "TOM-6,", "H-1,Herring,Seaside,fish\nTOM-6,")
  expect ui.highlighted_text(door.press(reload)).contains("Seaside")
  expect verdict_on(door.press("\r26001\r")) == "REFERRED TO THE SUPERVISOR"
}

test "the selection stays in the list when a reload shortens it" {
  var door = Door.new()
  _ = door.press("\rtomato{down}")
  door.edit_file(
    "products.csv",
    "Tomato passata, 12 jars\",Corvane,tomatoes",
    "Passata\",Corvane,sauce",
  )
  expect door.press("{reload}\r").text().contains("Product  Crushed tomatoes")
}

test "Enter in the morning takes the event that was highlighted the night before" {
  var door = Door.new()
  expect ui.highlighted_text(door.press(down)).contains("Day school breakfast")
  door.today += 1
  expect door.press("\r").text().contains("Event    Day school breakfast (in 1 day)")
}

test "the highlight stays on its product when a reload adds one above it" {
  var door = Door.new()
  expect ui.highlighted_text(door.press("\rchoc{down}")).contains("chunks")
  door.edit_file("products.csv", "CHIP-10,", "MILK-1,Milk chocolate,Corvane,milk\nCHIP-10,")
  expect door.press("{reload}\r").text().contains("Product  Dark chocolate chunks")
}

// What may happen while a list is on the screen. A row is moved to the top of its file, or removed.
type Meanwhile = arrow_down | days_pass(u8) | row_moves(u8) | row_goes(u8)

fn Door.rearrange(edit self, name: Str, choice: u8, keeps_row: Bool) {
  var rows = @files[name].lines().map(line => Text(line))
  if rows.size <= 2 { return }
  row = rows.remove(1 + choice % (rows.size - 1))
  if keeps_row { rows.insert(1, row) }
  @files[name] = rows.join("\n")
}

// This much of a name tells the sample's events and products apart.
fn highlighted_name(frame: tui.Frame) -> Text { ui.highlighted_text(frame).first_bytes(18).trim() }

test "only she moves the highlight, and Enter takes what it's on" (happenings: List<Meanwhile>) {
  (keys, file, bar) = each(("", "events.csv", "Event    "), ("\r", "products.csv", "Product  "))
  var door = Door.new()
  for name in ["certificates.csv", "withdrawals.csv"] {
    door.files[name] = door.files[name].lines()[0]  // Any product can then be removed.
  }

  var shown = highlighted_name(door.press(keys))
  for happening in happenings.first_items(12) {
    match happening {
      :arrow_down => shown = highlighted_name(door.press(down))
      :days_pass(count) => door.today += count % 8
      :row_moves(choice) | :row_goes(choice) => {
        door.rearrange(file, choice, keeps_row: happening is :row_moves(_))
        after = highlighted_name(door.press(reload))
        if door.files[file].contains(shown) { expect after == shown }
        shown = after
      }
    }
  }

  expect door.press("\r").text().contains("{bar}{shown}")
}
