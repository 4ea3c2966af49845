// These tests run the real main on a fake terminal. Time is simulated, so waiting takes no time.
import sockets { FakeSignals }
import system { FakeDisk, FakeEnv, FakeLog, FakeStdin, FakeStdout }
import unix { FakeTerminal }
import extra/tui
import ./helpers { file_of, header, our_words, small_file, two_visit_rows, two_years_file }

fn disk_with_history() -> FakeDisk {
  var disk = FakeDisk.new()
  disk.files["jobs.csv"] = copy small_file.bytes
  disk
}

with Env = FakeEnv { vars: Map(), arguments: ["jobs.csv"] },
  Fs, Disk = disk_with_history(),
  Log = FakeLog.new(),
  Signals = FakeSignals.new(),
  Stdin = FakeStdin { input: [], stays_open: true },
  Stdout, Console = FakeStdout.new(),
  Terminal = FakeTerminal.new()

// Plays the output on a terminal emulator, up to where the program gives the screen back.
fn last_screen() -> Text {
  var pane = tui.Pane.new(80, 24, 0)
  _ = pane.push(Stdout.out.cut_bytes("\x1b[?1049l").0)
  pane.frame(0).text()
}

test "q quits, and the terminal is put back" {
  // If the q were lost, the program would rightly keep running.
  run_as_written()
  Stdin.after(1s, "power\r")
  Stdin.after(2s, "q")
  expect main() == 0 and Terminal.mode is :normal
  expect last_screen().contains("boost hose") and last_screen().contains("10,000 km")
}

test "Ctrl-C isn't a success" {
  run_as_written()
  Stdin.after(1s, "\x03")
  expect main() == 130
}

test "the terminal is put back after SIGTERM" {
  run_as_written()  // If the signal were lost, the program would rightly keep running.
  Signals.after(1s, :term)
  _ = main()
  expect Terminal.mode is :normal and Signals.exit_signal == :term
}

test "a missing terminal is reported" {
  Terminal.attached = false
  expect main() == 1 and Log.lines.any(line => line.contains("can't use the terminal"))
}

test "the distance and its unit can be chosen" {
  run_as_written()
  Env.arguments = ["jobs.csv", "--distance", "6000", "--miles"]
  Stdin.after(1s, "\rq")
  expect main() == 0 and last_screen().contains("6,000 mi")
}

// Searches for a fault that came back once, and opens its best repair with the Right key.
fn open_repair_in_miles() {
  run_as_written()
  Fs.files["jobs.csv"] = file_of(two_visit_rows(("smoke", ""), ("smoke", ""))).into_bytes()
  Env.arguments = ["jobs.csv", "--miles"]
  Stdin.after(1s, "smoke\r")
  Stdin.after(2s, "\x1b[C")
}

test "Right opens a repair, which is shown in the chosen unit, and q quits from there" {
  open_repair_in_miles()
  Stdin.after(3s, "q")
  expect main() == 0 and last_screen().contains("first: failed, back after 2,000 mi")
  expect last_screen().contains("second: held, clear for 48,000 mi, as of 2026-06-01")
}

test "/ goes from an opened repair to the search box, which keeps the search" {
  open_repair_in_miles()
  Stdin.after(3s, "/")
  Stdin.after(4s, ", q")
  Stdin.after(5s, "\x03")
  expect main() == 130 and last_screen().contains("smoke, q")
}

test "a distance of nothing is refused" {
  run_as_written()
  Env.arguments = ["jobs.csv", "--distance", "0"]
  expect main() == 2
}

test "a history that's missing is reported" {
  run_as_written()
  Env.arguments = ["other.csv"]
  expect main() == 1 and Log.lines.any(line => line.contains("no such file"))
}

test "a history with a bad row gives no verdicts" {
  run_as_written()
  Fs.files["jobs.csv"].extend("\nJ11,2026-07-01,T3,,,,soon,loses power,,")
  expect main() == 1 and Stdout.out.is_empty()
  expect Log.lines == [`repairs: line 13: the odometer "soon" isn't a whole number`]
}

fn use_glossary(contents: [u8]) {
  run_as_written()
  Env.arguments = ["jobs.csv", "--glossary", "words.txt"]
  Fs.files["words.txt"] = copy contents
}

fn search_and_quit() {
  Stdin.after(1s, "losing power\r")
  Stdin.after(2s, "q")
}

test "a glossary is used, and isn't changed" {
  use_glossary(our_words)
  search_and_quit()
  expect main() == 0 and last_screen().contains("boost hose + turbocharger")
  expect Fs.files["words.txt"] == our_words.bytes
}

test "an empty glossary changes nothing" {
  use_glossary("")
  search_and_quit()
  expect main() == 0
  with_empty = last_screen()

  Stdout.out.clear()
  Env.arguments = ["jobs.csv"]
  search_and_quit()
  expect main() == 0 and last_screen() == with_empty and with_empty.contains("6 attempts")
}

test "a glossary that's missing, or isn't UTF-8, is named and gives no verdicts" {
  use_glossary([0xff])
  (name, reason) = each(("other.txt", "no such file"), ("words.txt", "UTF-8"))
  Env.arguments[2] = name
  expect main() == 1 and Stdout.out.is_empty()
  expect Log.lines is [line] and line.contains(name) and line.contains(reason)
}

test "each bad line of a glossary is named, and it gives no verdicts" {
  use_glossary("""
    fault: loses power; sluggish
    falt: smoke; fumes
    fault: gutless; power loss
    part: turbo; turbocharger
    routine: Turbo
    fault: P0299; underboost
    phrase: steering
    fault: knocks, rattles; noisy
    """)
  expect main() == 1 and Stdout.out.is_empty()
  expect Log.lines == [
    `repairs: words.txt: line 2: the keyword "falt" isn't one of these: fault, phrase, part, routine`,
    `repairs: words.txt: line 3: "power loss" has the same words as an entry on an earlier fault line`,
    `repairs: words.txt: line 5: an earlier line has the name "Turbo"`,
    `repairs: words.txt: line 6: "P0299" has a standard code`,
    `repairs: words.txt: line 7: "steering" isn't two or more words`,
    `repairs: words.txt: line 8: "knocks, rattles" isn't read as just one symptom`,
  ]
}

test "a bad history is only reported once the glossary is good" {
  (keyword, reported) = each(
    ("falt", `g.txt: line 1: the keyword "falt" isn't one of these: fault, phrase, part, routine`),
    ("fault", "line 3: the engine of T1 is D16 here, but D13 on line 2"),
  )
  rows = """
    J1,2026-01-05,T1,Volvo,FH,D13,100000,smoke,,first
    J2,2026-01-20,T1,,,D16,102000,smoke,,second
    """
  run_as_written()
  Env.arguments = ["jobs.csv", "--glossary", "g.txt"]
  Fs.files["jobs.csv"] = concat([header, rows])
  Fs.files["g.txt"] = concat([keyword, ": smoke; fumes"])
  expect main() == 1 and Log.lines == ["repairs: {reported}"]
}

fn use_period(options: Str) {
  run_as_written()
  Fs.files["jobs.csv"] = copy two_years_file.bytes
  Env.arguments = "jobs.csv {options}".words().map(word => "{word}")
}

test "a period can be chosen by either end, or by both" {
  (options, shown, heading) = each(
    ("--from 2025-01-01 --to 2026-12-31", "from 2025-01-01 to 2026-12-31", "6 attempts in 4"),
    ("--from 2026-01-01", "from 2026-01-01", "4 attempts in 3"),
    ("--to 2025-12-31", "up to 2025-12-31", "2 attempts in 1"),
    ("--from 2026-12-31 --to 2026-12-31", "from 2026-12-31 to 2026-12-31", "1 attempt in 1"),
  )
  use_period(options)
  search_and_quit()
  expect main() == 0 and last_screen().contains(shown) and last_screen().contains(heading)
}

test "a date that can't be read or doesn't exist is refused, and so is a period that runs backward" {
  (options, reason) = each(
    ("--from 2026-02-30", "--from must be a date"),
    ("--to 31/12/2026", "--to must be a date"),
    ("--from 2026-06-02 --to 2026-06-01", "--from is after --to"),
  )
  use_period(options)
  expect main() == 2 and Stdout.out.is_empty()
  expect Log.lines is [line] and line.contains(reason)
}

test "--help describes both ends of the period" {
  use_period("--help")
  _ = cli.read<Options>("repairs", prints_help: false) catch e {
    help = e.help.map(line => "{line}").join("\n")
    expect help.contains("--from DATE") and help.contains("on or after this day")
    expect help.contains("--to DATE") and help.contains("on or before this day")
    return
  }

  panic("it should have stopped for the help")
}
