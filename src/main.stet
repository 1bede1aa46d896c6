// case-approved FOLDER
//
// Looks up delivered cases in the kosher certificates that FOLDER holds, and records there
// those that are let in.
import cli
import io
import screen_io { ScreenIo }
import system
import terminal
import time
import zone
import extra/term_ui as ui
import ./app { App }
import ./days { Day }
import ./load
import ./store
import ./view

// Looks up a delivered case in the kitchen's kosher certificates.
data Options {
  folder: cli.File,
  today: time.Date?,  // use this date in place of the computer's
}

Options is cli.Cli { folder as "FOLDER", today as "--today DATE" }

// How long the program has to finish after a signal such as SIGTERM.
const time_to_stop = 5s

type Calendar = fixed(time.Date) | local(zone.Zone)

fn Calendar.new(today: time.Date?) -> Calendar {
  if today is some(date) { :fixed(date) } else { :local(zone.local(system.time_zone())) }
}

// This is asked each time that the screen is drawn, since the program may be left running
// overnight.
fn Calendar.today(self) -> Day {
  match self {
    :fixed(date) => date.day_number()
    :local(here) => here.to_local(Clock.now()).date.day_number()
  }
}

fn run_on_screen(edit state: App, folder: Path, calendar: Calendar) -> ui.Ending {
  (ending, received) = terminal.full_screen(time_to_stop, screen => with ScreenIo = screen.io() {
    ui.run(edit state, (edit draft, edit provider) => with ui.View = edit provider {
      today = calendar.today()
      view.show(
        edit draft,
        today,
        () => load.from_folder(folder, today),
        change => store.save(folder, change, today),
      )
    })
  })

  // If a signal stopped the program, it exits by that signal once main has returned.
  if received is some(signal) { Signals.exit_with_signal(signal) }
  ending
}

fn main() -> u8 {
  options = cli.read<Options>("case-approved") catch e { return cli.report(e) }
  calendar = Calendar.new(options.today) catch e { return io.report(1, "case-approved: {e}") }
  folder = options.folder.path()
  records = load.from_folder(folder, calendar.today()) catch mistake {
    return io.report(1, "case-approved: {system.unquoted_line(mistake.describe())}")
  }

  var state = App.new(records)
  ending = run_on_screen(edit state, folder, calendar) catch e {
    return io.report(1, "case-approved: can't use the terminal: {e}")
  }

  match ending {
    :quit => 0
    :interrupted => 130  // as a shell reports Ctrl-C
  }
}
