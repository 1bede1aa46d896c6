// Runs whole copies of the program on one simulated machine, whose processes and disk fail.
import tasks
import extra/tui
import server/scenarios { HostProcess, becomes_true, start_command }
import ./fixtures { sample_files }
import ./main

fn screen(program: HostProcess) -> Text {
  var pane = tui.Pane.new(80, 24, 0)
  _ = pane.push(program.terminal_output().bytes)
  pane.frame(0).text()
}

// Returns whether the screen comes to show the text.
fn press(program: HostProcess, keys: Str, shown: Str) -> Bool {
  program.type_text(keys)
  becomes_true(1m, () => screen(program).contains(shown))
}

fn started() -> HostProcess {
  program = start_command("kitchen --today 2027-01-10", has_terminal: true)
  expect press(program, "", "Which event")
  program
}

// Leaves only Enter to be pressed.
fn counting(code: Str) -> HostProcess {
  program = started()
  expect press(program, "\rbars\r{code}\r+12", "How many")
  program
}

fn in_sample_kitchen(story: fn()) {
  files = sample_files().map((name, text) => ("kitchen/{name}", copy text.bytes))
  scenarios.run(
    main.main,
    autostart: false,
    files: files.map(file => (file.0[..], file.1[..])),
    story,
  )
}

test "whatever fails, a delivery is in the list if she was told so, and not if she was told not"
    with scenarios {
  in_sample_kitchen(() => {
    expect press(counting("2640G1"), "\r", "Recorded")
    codes = ["2641G1", "2642G1"]
    copies = codes.map(code => counting(code))
    simulate(() => {
      for program in copies { program.type_text("\r") }
      scenarios.wait(1m)
    })

    told = copies.map(program => screen(program))
    scenarios.power_loss()
    reader = started()
    expect press(reader, "\x0c", "2640G1")
    for at, code in codes {
      if told[at].contains("Recorded") or told[at].contains("is recorded") {
        expect screen(reader).contains(code)
      }

      if told[at].contains("NOT RECORDED") { expect not screen(reader).contains(code) }
    }
  })
}

test "whatever fails, a delivery has moved if she was told so, and not if she was told not"
    with scenarios {
  in_sample_kitchen(() => {
    codes = ["2640G1", "2641G1"]
    for code in codes { expect press(counting(code), "\r", "Recorded") }
    copies = ["\x0c\x1b[Bm", "\x0cm"].map(keys => {
      program = started()
      expect press(program, keys, "now for?")
      program
    })

    simulate(() => {
      for program in copies { program.type_text("\r") }
      scenarios.wait(1m)
    })

    told = copies.map(program => screen(program))
    scenarios.power_loss()
    reader = started()
    expect press(reader, "\x0c", "2640G1")
    listed = screen(reader)
    for at, code in codes {
      rows = listed.lines().filter(line => line.contains("APPROVED   2027-01-10 {code}"))
      expect rows.size == 1
      if told[at].contains("Moved to") { expect rows[0].contains("Day school") }
      if told[at].contains("wasn't moved") { expect rows[0].contains("Adler wedding") }
    }
  })
}
