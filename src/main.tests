// These tests run the real main on a fake terminal and disk.
import sockets { FakeSignals }
import system { FakeEnv, FakeLog, FakeStdin, FakeStdout }
import unix { FakeTerminal }
import ./fixtures { disk_with_sample }

with Env = FakeEnv { vars: Map(), arguments: ["kitchen", "--today", "2027-01-10"] },
  Fs, Disk = disk_with_sample(),
  Log = FakeLog.new(),
  Signals = FakeSignals.new(),
  Stdin = FakeStdin { input: [], stays_open: true },
  Stdout, Console = FakeStdout.new(),
  Terminal = FakeTerminal.new()

test "q quits, and the terminal is put back" {
  run_as_written()  // If the q were lost, the program would rightly keep running.
  Stdin.after(1s, "q")
  expect main() == 0 and Terminal.mode is :normal
  expect Stdout.out.contains("Adler wedding")
}

test "a carton is judged as of today, and not a day later" {
  run_as_written()
  Stdin.after(1s, "\rchips\rl7010n2\r")
  Stdin.after(2s, "\rl7011n2\r")
  Stdin.after(3s, "\x03")
  expect main() == 130
  expect Stdout.out.contains("Newark, made 2027-01-10") and not Stdout.out.contains("2027-01-11")
}

test "a screen that's left overnight moves on to the new day" {
  run_as_written()
  Env.arguments = ["kitchen"]
  expect "{Clock.now()}".starts_with("2027-03-01T09:00")
  Signals.after(15h + 1m, :term)
  _ = main()

  // The wedding was on January 10.
  expect Stdout.out.contains("50 days ago") and Stdout.out.contains("51 days ago")
}

test "Ctrl-C isn't a success" {
  run_as_written()
  Stdin.after(1s, "\x03")
  expect main() == 130
}

test "the terminal is put back after SIGTERM" {
  run_as_written()  // If the signal were lost, the program would rightly keep running.
  Signals.after(1s, :term)
  _ = main()
  expect Terminal.mode is :normal and Signals.exit_signal == :term
}

test "it says so if there's no terminal" {
  Terminal.attached = false
  expect main() == 1 and Log.lines.any(line => line.contains("can't use the terminal"))
}

test "it doesn't start without every one of its files" {
  Terminal.attached = false
  name = each(fixtures.sample_files().keys())
  _ = Fs.files.swap_remove("kitchen/{name}")
  expect main() == 1 and Log.lines == ["case-approved: {name}: no such file or folder"]
}

test "it doesn't start with a sheet of deliveries that can't be read" {
  Terminal.attached = false
  Fs.files["kitchen/deliveries.csv"] = [0xff]
  expect main() == 1 and Log.lines[0].starts_with("case-approved: deliveries.csv: ")
}

test "today is the date in the kitchen's own time zone" {
  east = zone.parse_posix("EAST-14") else panic("that's a zone")
  expect Calendar.local(east).today() == time.date(Clock.now() + 14h).day_number()
}
