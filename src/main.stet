// repairs FILE [--glossary FILE] [--from DATE] [--to DATE]
//
// Loads a workshop's job history, and searches it on the terminal until the user quits.
import cli
import io
import screen_io { ScreenIo }
import system
import terminal
import time
import extra/term_ui as ui
import ./app { App }
import ./episodes { Distance }
import ./glossary { Glossary }
import ./glossary_file
import ./job_file
import ./period { Period }
import ./refusal { Refused }
import ./view

// Ranks the repairs in a workshop's job history, a CSV file, by whether the fault stayed away.
data Options {
  file: cli.File,
  distance: Distance = 10_000,  // how far a truck has to go without the fault
  miles: Bool,                  // the history's odometers count miles, not kilometers
  glossary: cli.File?,          // the workshop's own words for faults and parts
  from: time.Date?,             // count only repairs made on or after this day, such as 2026-03-31
  to: time.Date?,               // count only repairs made on or before this day
} where not (from is some(first) and to is some(last) and first > last), "--from is after --to"

Options is cli.Cli {
  file as "FILE",
  distance as "-d --distance N",
  glossary as "--glossary FILE",
  from as "--from DATE",
  to as "--to DATE"
}

// How long the program has to finish after a signal such as SIGTERM.
const time_to_stop = 5s

// Takes over the terminal, runs the view until it ends, and then puts the terminal back.
fn run_on_screen(edit app: App) -> ui.Ending {
  (ending, received) = terminal.full_screen(time_to_stop, screen => with ScreenIo = screen.io() {
    ui.run(edit app, (edit draft, edit provider) => with ui.View = edit provider {
      view.show(edit draft)
    })
  })

  // If a signal stopped the program, it exits by that signal once main has returned.
  if received is some(signal) { Signals.exit_with_signal(signal) }
  ending
}

fn report(prefix: LogLine, refused: Refused) {
  for problem in refused.problems {
    Log.line("{prefix}: line {problem.line}: {system.unquoted_line(problem.message)}")
  }
}

// Says why, and returns none, if it can't be used.
fn read_glossary(named: cli.File?) -> Glossary? {
  file = named else return Glossary {}
  text = io.read_text(file.path()) catch e {
    Log.line("repairs: {e}")
    return none
  }

  glossary_file.read(text) catch refused {
    report("repairs: {file}", refused)
    return none
  }
}

fn main() -> u8 {
  options = cli.read<Options>("repairs") catch e { return cli.report(e) }
  known = read_glossary(options.glossary) else return 1
  text = io.read_text(options.file.path()) catch e { return io.report(1, "repairs: {e}") }
  past = job_file.read(text, known) catch refused {
    report("repairs", refused)
    return 1
  }

  period = Period { from: options.from, to: options.to }
  var app = App.new(past, options.distance, if options.miles { "mi" } else { "km" }, period)
  ending = run_on_screen(edit app) catch e {
    return io.report(1, "repairs: can't use the terminal: {e}")
  }

  match ending {
    :quit => 0
    :interrupted => 130  // as a shell reports Ctrl-C
  }
}
