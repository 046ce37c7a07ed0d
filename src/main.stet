// blockers DUMP...
//
// Shows who is blocking whom in the thread dumps of a frozen system.
import cli
import io
import screen_io { ScreenIo }
import system
import terminal
import extra/term_ui as ui
import ./app { App }
import ./freeze { Freeze }
import ./loading
import ./report { Report }
import ./view

// Shows who is blocking whom in the thread dumps of a frozen system.
data Options {
  dumps: Files,  // one or more dumps or kernel logs of the same freeze
}

type Files = List<cli.File> where it.size > 0

Options is cli.Cli { dumps as "DUMP" }

type LoadError { message: LogLine }

// How long the program has to finish after a signal such as SIGTERM.
const time_to_stop = 5s

// With the mouse off, the terminal still lets the user select a function's name and copy it.
const screen_options = ui.Options { uses_mouse: false, uses_alt: false }

fn load(file: cli.File) -> List<Report> {
  name = system.unquoted_line(file.text())
  contents = io.read(file.path()) catch e { fail LoadError { message: "{e}" } }
  reports = loading.reports_in(file.text(), contents) catch bad {
    fail LoadError { message: "{name}:{bad.number}: {bad.problem.message}" }
  }

  if reports.is_empty() {
    fail LoadError { message: "{name}: there are no threads in it" }
  }

  reports
}

fn load_all(files: Files) -> Freeze {
  reports = files.flat_map(file => load(file))

  // If a dump were compared with itself, every thread would seem to have stayed put.
  for at, file in files {
    is_repeated = files[..at].any(earlier => io.is_same_file(earlier.path(), file.path())) catch e {
      fail LoadError { message: "{e}" }
    }

    if is_repeated {
      fail LoadError { message: "{system.unquoted_line(file.text())}: this dump is named twice" }
    }
  }

  Freeze(reports)
}

// Takes over the terminal, runs the view until it ends, and then puts the terminal back.
fn run_on_screen(edit app: App) -> ui.Ending {
  (ending, received) = terminal.full_screen(time_to_stop, screen => with ScreenIo = screen.io() {
    ui.run(edit app, screen_options, (edit draft, edit provider) => with ui.View = edit provider {
      view.show(edit draft)
    })
  })

  // If a signal stopped the program, it exits by that signal once main has returned.
  if received is some(signal) { Signals.exit_with_signal(signal) }
  ending
}

fn main() -> u8 {
  options = cli.read<Options>("blockers") catch e { return cli.report(e) }
  freeze = load_all(options.dumps) catch e { return io.report(1, "blockers: {e.message}") }
  var app = App(freeze)
  ending = run_on_screen(edit app) catch e {
    return io.report(1, "blockers: can't use the terminal: {e}")
  }

  match ending {
    :quit => 0
    :interrupted => 130  // as a shell reports Ctrl-C
  }
}
