// Runs the view on the sample kitchen, with no terminal, for the tests of the screens.
import io
import extra/term_ui as ui
import extra/tui { Color }
import ./app { App }
import ./fixtures { sample_files, sample_kitchen, sample_today }
import ./days { Day }
import ./load { Files }
import ./store { Outcome }
import ./view

pub const up = "\x1b[A"
pub const down = "\x1b[B"
pub const reload = "\x12"
pub const list = "\x0c"
pub const escape = "\x1b"

pub data Door {
  state: App,
  session: ui.Session,
  files: Files = sample_files(),
  today: Day = sample_today(),
  forced_outcome: Outcome? = none,
}

pub fn Door.new() -> Door {
  Door { state: App.new(sample_kitchen()), session: ui.Session.new((80, 24)) }
}

// The files are put on a fake disk while the keys are handled.
pub fn Door.press(edit self, keys: Str) -> tui.Frame {
  @session.send_keys(keys)
  with Fs, Disk, FileInfo, FileControl = fixtures.disk_with(@files) {
    frame = @session.render((edit provider) => with ui.View = edit provider {
      view.show(
        edit @state,
        @today,
        () => load.from_folder("kitchen", @today),
        change => { @forced_outcome else store.save("kitchen", change, @today) },
      )
    })

    for name in io.list_names("kitchen") { @files[name] = io.read_text("kitchen/{name}") }

    frame
  }
}

pub fn Door.edit_file(edit self, name: Str, before: Str, after: Str) {
  @files[name] = @files[name].replace(before, after)
}

pub fn Door.add_row(edit self, name: Str, row: Str) { @files[name].add("{row}\n") }

// The rows of the screen, without borders or extra spaces.
pub fn lines_of(text: Str) -> List<Text> {
  text.lines().map(line => line.replace("│", " ").words().list().join(" "))
}

pub fn verdict_on(frame: tui.Frame) -> Text { lines_of(frame.text())[4] }

// The row below the verdict.
pub fn sentence_on(frame: tui.Frame) -> Text { lines_of(frame.text())[5] }

pub fn color_of(frame: tui.Frame, words: Str) -> Color? {
  frame.runs().flat_map(row => row).first_where(run => run.text.contains(words))?.style.color
}

// The screen's text without spaces, borders or scroll bars, so that a name is found wherever its
// rows break.
pub fn squeezed(text: Str) -> Text {
  text.replace("│", "").replace("┃", "").words().list().join("")
}

pub fn expect_shown(frame: tui.Frame, texts: [Str]) {
  screen = squeezed(frame.text())
  expect texts.filter(text => not screen.contains(squeezed(text))) == []
}

// A door whose kitchen has these rows in deliveries.csv.
pub fn Door.with_deliveries(rows: [Text]) -> Door {
  var door = Door.new()
  door.files["deliveries.csv"] = fixtures.older_heading + rows.join("")
  _ = door.press(reload)
  door
}

// One delivery, and then two that are alike, with the latest highlighted in the list.
pub fn Door.with_twins() -> Door {
  var door = Door.new()
  _ = door.press("\rchips\rL6310-N2\ryy+1\r\rL6307-N2\ryy+3\r\rL6307-N2\ryy+3\r{list}")
  door
}

// The headings are line 0.
pub fn Door.keep_lines(edit self, kept: [Size]) {
  lines = @files["deliveries.csv"].lines()
  @files["deliveries.csv"] = kept.map(at => "{lines[at]}\r\n").join("")
}

// What the top row says between the title and the date.
pub fn warning_on(frame: tui.Frame) -> Text {
  lines_of(frame.text())[0].trim_prefix("Is This Case Approved").cut_text("Today is").0.trim()
}

// The status and the code in each row of the list of deliveries.
pub fn listed_on(frame: tui.Frame) -> List<Text> {
  frame.text().lines().filter_map(line => {
    (status, rest) = (try line.strip_prefix(" │ ")).cut_text(" 2027-")
    "{status.trim()} {try (try rest).words().get(1)}"
  })
}

// As if the program were killed, and started again.
pub fn Door.restart(edit self) {
  @state = App.new(load.from_files(@files, @today))
  @session = ui.Session.new((80, 24))
}

pub const alert_42 =
  "HV alert 42,CHIP-10,Newark,2026-11-02,2026-11-04,,Shared a line with milk chocolate"

pub const reno_dairy =
  "LK-4420,Lakeside Kashrus,CHUNK-5,Reno,2026-06-01,2027-05-31,dairy,none,Lakeside Kashrus symbol"

pub const reno_chunks = "\rchunks\rR121226\r"

pub const choose_again =
  "It wasn't removed, since it or one like it has changed in deliveries.csv. Choose it again."
