// A Session runs the view with no terminal.
import extra/tui { Frame }
import ./findings
import ./helpers {
  back, driven_on, history_of, hose_visit, last_reading, listed, our_words, period_of, sensor_visit,
  small_history, two_visit_rows, two_years,
}
import ./history { History }
import ./job_file
import ./period { Period }

const down = "\x1b[B"
const escape = "\x1b"

fn render(edit session: ui.Session, edit state: App) -> Frame {
  session.render((edit provider) => with ui.View = edit provider { show(edit state) })
}

fn frame_after(groups: [Str]) -> Frame { frame_for(small_history(), groups) }

fn frame_for(past: History, groups: [Str], period: Period = Period {}) -> Frame {
  var state = App.new(past, 10_000, "km", period), session = ui.Session.new((80, 40))
  for keys in groups { session.send_keys(keys) }
  render(edit session, edit state)
}

// Leaves out the borders and the spacing.
fn squeezed(text: Str) -> Text { text.replace("│", " ").words().list().join(" ") }

fn screen_after(groups: [Str]) -> Text { squeezed(frame_after(groups).text()) }

fn screen_for_complaints(first: Str, second: Str, groups: [Str]) -> Text {
  squeezed(frame_for(history_of(two_visit_rows((first, ""), (second, ""))), groups).text())
}

test "typing lists the repairs, with how each one did" {
  screen = screen_after(["keeps losing power"])
  expect screen.contains("6 attempts in 4 episodes")
  expect screen.contains(
    "Repair Held Failed Undecided Attempts boost hose 2 0 1 3 boost hose + turbo 1 0 0 1 fuel filter 0 2 0 2"
  )
}

const readme: [u8] = embed "../README.md"
const example_file: [u8] = embed "../sample/example.csv"

test "README.md's example gives the list that it shows" {
  shown = squeezed(readme.utf8_lossy())
  file = example_file.utf8_lossy()
  list = "Repair Held Failed Undecided Attempts boost hose 1 0 0 1 boost hose + turbo 0 0 1 1 "
    + "fuel filter 0 1 0 1"
  expect shown.contains(squeezed(file)) and shown.contains(list)
  expect squeezed(frame_for(job_file.read(file), ["losing power"]).text()).contains("{list} ╰")
}

test "the arrows choose a repair" {
  expect squeezed(ui.highlighted_text(frame_after(["power\r", down, down])))
    == "fuel filter 0 2 0 2"
}

test "the search can be narrowed afterward" {
  expect screen_after(["power\r", "/", ", P0299"]).contains("3 attempts in 2 episodes")
}

test "an empty list says why" {
  expect screen_after([]).contains("Type what's wrong")
  expect screen_after(["flat tire"]).contains("No episode has all of that")
}

test "an empty list says if there are no jobs, or if nothing was ever done" {
  expect squeezed(frame_for(history_of([]), ["smoke"]).text()).contains("has no jobs yet")
  expect squeezed(frame_for(history_of(["J1,1,100,smoke,,"]), ["smoke"]).text())
    .contains("no repair was recorded")
}

test "an empty list suggests more trucks if one was picked" {
  expect screen_for_complaints("smoke", "smoke", ["rattle\r", "vT1\r"])
    .contains("No episode on these trucks has all of that. Try more trucks, or fewer words.")
}

test "q is a letter in the search box, and quits from the list" {
  var state = App.new(small_history(), 10_000, "km"), session = ui.Session.new((80, 24))
  session.send_keys("squeal{escape}")
  _ = render(edit session, edit state)
  expect state.typed == "squeal" and not session.has_quit()
  session.send_keys("q")
  _ = render(edit session, edit state)
  expect session.has_quit()
}

test "opening a repair shows its episodes, the latest first, and what each verdict rests on" {
  expect screen_after(["power\r\r"]).contains(squeezed("""
    3 attempts: 2 held, 0 failed, 1 undecided, in 3 episodes.
    T3 DAF XF MX-13
    2026-06-15 loses power, P0299 (job J10)
    80,000 km boost hose: undecided, not seen since
    T3 DAF XF MX-13
    2026-02-10 loses power (job J9)
    50,000 km boost hose: held, though it came back after 30,000 km
    T1 Volvo FH D13
    2026-01-05 loses power (job J1)
    100,000 km fuel filter: failed, back after 1,500 km
    2026-01-09 still losing power, P0299 (job J2)
    101,500 km boost hose: held, clear for 13,500 km, as of 2026-03-02
    2026-02-02 Another fault: door rattles (job J3)
    106,000 km door latch
    """))
}

fn best_repair_opened(typed: Str, rows: [Str]) -> Text {
  squeezed(frame_for(history_of(rows), [typed, "\r\r"]).text())
}

test "the same lamp with another code is shown as another fault" {
  expect best_repair_opened("P0299", [hose_visit, sensor_visit, last_reading]).contains(squeezed("""
    2026-01-01 check engine light, P0299 (job J1)
    100,000 km boost hose: held, clear for 50,000 km, as of 2026-12-01
    2026-01-02 Another fault: check engine light, P20EE (job J2)
    101,000 km NOx sensor
    """))
  expect best_repair_opened("P0299", [hose_visit, sensor_visit])
    .contains("boost hose: undecided, clear for 1,000 km")
}

test "other work is shown until the distance is up, and gets no credit" {
  screen = best_repair_opened("smoke", [
    "J1,1,100000,smoke,,injector",
    "J2,2,110000,,,air filter",
    "J3,3,110001,,,wipers",
  ])
  expect screen.contains("injector: held")
  expect screen.contains("Other work (job J2) 110,000 km air filter")
  expect not screen.contains("wipers") and not screen.contains("air filter: held")
}

test "a later return of a code that wasn't typed is mentioned" {
  expect best_repair_opened("smoke", ["J1,1,100000,smoke,P0299,boost hose", "J2,2,110001,,P0299,"])
    .contains("boost hose: held, though it came back after 10,001 km")
}

test "the fault is never said to have come back for the same lamp with another code" {
  late = "J2,2,120000,check engine light,P20EE,NOx sensor"
  expect best_repair_opened("P0299", [hose_visit, late, last_reading])
    .contains("boost hose: held, clear for 50,000 km")
  expect best_repair_opened("P0299", [hose_visit, late, "J3,3,130000,check engine light,,"])
    .contains("boost hose: held, though it came back after 30,000 km")

  expect best_repair_opened("P0299", [
    "J1,1,100000,check engine light,P0299,air filter",
    sensor_visit,
    "J3,3,103000,check engine light,P0299 and P20EE,boost hose",
    last_reading,
  ])
    .contains(squeezed("""
      1 attempt: 1 held, 0 failed, 0 undecided, in 1 episode.
      T1 Volvo FH
      2026-01-01 check engine light, P0299 (job J1)
      100,000 km air filter: failed, back after 3,000 km
      2026-01-02 Another fault: check engine light, P20EE (job J2)
      101,000 km NOx sensor
      2026-01-03 check engine light, P0299, P20EE (job J3)
      103,000 km boost hose: held, clear for 47,000 km
      """))
}

test "the other half of a sentence is shown as another fault" {
  first = "J1,1,100000,loses power and check engine light on,P0299,boost hose"
  expect best_repair_opened("losing power", [first, sensor_visit, last_reading])
    .contains(squeezed("""
      2026-01-01 loses power and check engine light on, P0299 (job J1)
      100,000 km boost hose: held, clear for 50,000 km, as of 2026-12-01
      2026-01-02 Another fault: check engine light, P20EE (job J2)
      101,000 km NOx sensor
      """))
}

test "only the half that was typed is said to have come back later" {
  (later, grounds) = each(
    ("brakes squeal,,brake pads", "clear for 50,000 km"),
    ("low power,,", "though it came back after 20,000 km"),
  )
  expect best_repair_opened("losing power", [
    "J1,1,100000,Loses power. Brakes squeal.,,boost hose",
    "J2,2,120000,{later}",
    last_reading,
  ]).contains("boost hose: held, {grounds}")
}

test "a part that was never replaced by itself is named, and gets no record" {
  screen = screen_after(["power\r", down, "\r"])
  expect screen.contains("only ever replaced alongside something else: turbo (with boost hose) T2")
  expect screen.contains("By itself, boost hose had 3 attempts: 2 held, 0 failed, 1 undecided.")
  expect not screen.contains("By itself, turbo")
  expect screen.contains("No repair: back after 400 km")
}

test "a part that was never replaced by itself is named under its episode's other repairs too" {
  expect screen_after(["power\r", down, down, "\r"]).contains("turbo (with boost hose)")
}

test "closing a repair goes back to its row" {
  frame = frame_after(["power\r", down, "\r", each(escape, "\x1b[D")])
  expect squeezed(ui.highlighted_text(frame)) == "boost hose + turbo 1 0 0 1"
}

test "there's nothing to open in an empty list" {
  expect screen_after(["flat tire\r\r"]).contains("No episode")
}

test "choosing a truck leaves those like it, and w takes in more" {
  own = screen_after(["power\r", "v", each("t1", "volvo fh", down + down), "\r"])
  expect own.contains("like Volvo FH D13: same model and engine (1 of 3)")
  expect own.contains("2 attempts in 1 episode")

  wider = screen_after(["power\r", "vt1\r", "w"])
  expect wider.contains("same engine (2 of 3)") and wider.contains("4 attempts in 2 episodes")
}

test "the first choice of truck goes back to all trucks" {
  expect screen_after(["power\r", "vt1\r", "v\r"]).contains("6 attempts in 4 episodes")
}

test "canceling, or naming no known truck, leaves the choice as it was" {
  expect screen_after(["power\r", "vt1\r", each("vdaf", "vscania\r"), escape])
    == screen_after(["power\r", "vt1\r"])
}

test "+ and - step through round distances" {
  expect screen_after(["power\r", "+"]).contains("Held 20,000 km")
  expect screen_after(["power\r", "--"]).contains("Held 2,000 km")
  expect screen_after(["power\r", "d7500\r", "-"]).contains("Held 5,000 km")
  expect screen_after(["power\r", "d1\r", "-"]).contains("Held 1 km")
}

test "= lengthens the distance as + does, as far as 200,000" {
  key = each("=", "+")
  expect screen_for_complaints("smoke", "smoke", ["smoke\r", key]).contains("Held 20,000 km")
  longest = screen_for_complaints("smoke", "smoke", ["smoke\r", key.repeat(6)])
  expect longest.contains("Held 200,000 km")
  expect longest.contains("Attempts second 0 0 1 1 first 0 1 0 1 ")
}

test "a new distance judges the repairs again, and the selection follows its repair" {
  frame = frame_after(["power\r", "d50,000\r"])
  expect squeezed(ui.highlighted_text(frame)) == "boost hose 0 1 2 3"
}

test "a distance has to be a whole number above 0" {
  screen = screen_after(["power\r", "d", each("0", "-5", "1.5", "far", "9".repeat(30)), "\r"])
  expect screen.contains("Type a whole number above 0.") and screen.contains("Held 10,000 km")
  expect screen_after(["power\r", "d", each("\r", "5{escape}")]) == screen_after(["power\r"])
}

test "Tab completes a term, and then offers another to narrow by" {
  expect screen_after(["los"]).contains("tab loses power")
  screen = screen_after(["los\t\t"])
  expect screen.contains("loses power, P0299,") and screen.contains("3 attempts in 2 episodes")
}

test "Tab keeps what comes before an and or a semicolon" {
  (typed, completed) =
    each(("smoke and rat", "smoke and rattle, "), ("smoke;rat", "smoke; rattle, "))
  past = history_of(two_visit_rows(("smoke; rattle", ""), ("rattle", "")))
  var state = App.new(past, 10_000, "km"), session = ui.Session.new((80, 24))
  session.send_keys("{typed}\t")
  _ = render(edit session, edit state)
  expect state.typed == completed and listed(state.found.value) == back
}

test "Down leaves the search box for the list" {
  expect screen_after(["power", down, "\r"]).contains("in 3 episodes.")
}

const tried_keys: [Str; 16] = [
  "power",
  ", p0299",
  "\t",
  "\r",
  "\r",
  escape,
  down,
  "\x7f",
  "\x15",
  "/",
  "v",
  "w",
  "d",
  "2000",
  "+",
  "-",
]

test "whatever is pressed, the repairs are those for what the screen says" (choices: [u8; 24]) {
  period = each(Period {}, period_of("2026-01-09", "2026-02-10"))
  var state = App.new(small_history(), 10_000, "km", period), session = ui.Session.new((60, 16))
  for choice in choices {
    session.send_keys(tried_keys[choice % tried_keys.size])
    _ = render(edit session, edit state)
    expect state.found.value
      == findings.find(state.past.value, state.search(), state.scope, state.distance, period)
    if state.mode is :opened(opened) { expect opened.repair == state.found.repairs[state.selected] }
  }
}

test "every screen can be drawn at any size" (columns: u8, rows: u8) {
  var state = App.new(small_history(), 10_000, "km")
  var session = ui.Session.new((Int(columns), Int(rows)))
  for keys in ["power", "\r", "\r", escape, "v", escape, "d"] {
    session.send_keys(keys)
    _ = render(edit session, edit state)
  }
}

test "a visit has the date of its job, not that of an earlier reading at the same odometer" {
  past = driven_on([",1,100000,,,", "J1,9,100000,loses power,,turbo"])
  screen = squeezed(frame_for(past, ["losing power", "\r\r"]).text())
  expect screen.contains("1 attempt: 1 held, 0 failed, 0 undecided")
  expect screen.contains("2026-01-09 loses power (job J1) 100,000 km turbo: held")
}

fn screen_in_our_words(rows: [Str], groups: [Str]) -> Text {
  squeezed(frame_for(driven_on(rows, our_words), groups).text())
}

test "a part that was replaced alone under another name isn't said to have never been" {
  rows = [
    "J1,1,100000,loses power,,Turbo",
    "J2,2,101000,loses power,,turbo hose",
    "J3,3,102000,loses power,,turbo assy; TURBOCHARGER; clamp",
  ]
  expect screen_in_our_words(rows, ["losing power\r\r"])
    .contains("only ever replaced alongside something else: clamp (with turbocharger) T1")
}

test "an opened repair names the routine work at each visit" {
  rows = [
    "J1,1,100000,loses power,,filter; road test",
    "J2,2,101000,loses power,,No fault found",
    "J3,3,102000,loses power,,hose; Road Test",
    "J4,4,103000,rattle,,road test; no fault found",
    "J5,5,104000,,,road test",
  ]
  screen = screen_in_our_words(rows, ["losing power\r\r"])
  expect not screen.contains("alongside")
  expect screen.contains(squeezed("""
    2026-01-01 loses power (job J1)
    100,000 km filter: failed, back after 1,000 km
    Routine: road test
    2026-01-02 loses power (job J2)
    101,000 km No repair: back after 1,000 km
    Routine: No fault found
    2026-01-03 loses power (job J3)
    102,000 km hose: held, clear for 48,000 km, as of 2026-12-01
    Routine: road test
    2026-01-04 Another fault: rattle (job J4)
    103,000 km Routine: road test; No fault found
    2026-01-05 Other work
    104,000 km Routine: road test
    """))
}

test "routine work on a row of its own is named at the visit that it joins" {
  rows = ["J1,1,100000,smoke,,filter", "J1,1,100005,,,road test", "J1,2,100010,,,hose"]
  expect squeezed(frame_for(driven_on(rows, our_words), ["smoke\r\r"]).text())
    .contains("filter + hose: held, clear for 49,990 km, as of 2026-12-01 Routine: road test")
}

test "a suggestion finds its own symptom, whatever phrases are in it" {
  (symptom, typed) = each(
    ("power steering leak", "steer"),
    ("power steering leak P0299", "power st"),
    ("No power. Steering heavy P0299", "heav"),
    ("stop and go stall", "stop and go"),
  )
  past = driven_on(["J1,1,100000,{symptom},,pump"], "phrase: power steering; stop and go")
  expect squeezed(frame_for(past, ["{typed}\t"]).text()).contains("pump 1 0 0 1")
}

test "the screen names the wordings that were added, in every mode" {
  keys = each("losing power", "losing power\r", "losing power\r\r")
  expect screen_in_our_words(["J1,1,100000,sluggish,,hose"], [keys])
    .contains("Also no power · sluggish Trucks")
  expect not screen_in_our_words(["J1,1,100000,smoke,,hose"], ["smoke"]).contains("Also")
}

test "the screen names all the added wordings, even if they take more than a line" {
  entries = List.filled_by(12, at => "wording w{at}x")
  past = driven_on(["J1,1,100000,smoke,,hose"], "fault: smoke; {entries.join(";")}")
  expect squeezed(frame_for(past, ["smoke"]).text()).contains(entries.join(" · "))
}

fn screen_between(from: Str, to: Str, groups: [Str], past: History = two_years()) -> Text {
  squeezed(frame_for(past, groups, period_of(from, to)).text())
}

test "the period is shown beside the trucks and the distance, in every mode, if one was given" {
  keys = each("", "losing power\r", "losing power\r\r")
  (from, to, shown) = each(
    ("2025-01-01", "2026-12-31", "from 2025-01-01 to 2026-12-31"),
    ("2026-01-01", "", "from 2026-01-01"),
    ("", "2025-12-31", "up to 2025-12-31"),
  )
  expect screen_between(from, to, [keys])
    .contains("Trucks all 4 Held 10,000 km without the fault Period {shown} ")
  expect not screen_between("", "", [keys]).lower_ascii().contains("period")
}

test "the heading counts the attempts and episodes in the period" {
  expect screen_between("", "", ["losing power"]).contains("6 attempts in 4 episodes")
  expect screen_between("2026-01-01", "", ["losing power"]).contains("4 attempts in 3 episodes")
}

test "the period stays when the truck and the distance are changed" {
  expect screen_between("2026-01-01", "", ["losing power\r", "vT2\r"])
    .contains("Attempts hose 1 0 0 1 sensor 0 0 1 1 ")
  expect screen_between("2026-01-01", "", ["losing power\r", "vT2\r", "d60,000\r"])
    .contains("Attempts hose 0 0 1 1 sensor 0 0 1 1 ")
}

test "an empty list mentions the period, whatever else it says" {
  expect screen_between("2027-01-01", "", ["losing power"]).contains(
    "No repair was found for all of that in the period from 2027-01-01. Try a longer period, or fewer"
  )
  expect screen_between("2027-01-01", "", ["losing power\r", "vT2\r"])
    .contains("in the period from 2027-01-01. Try a longer period, more trucks, or fewer words.")
  expect screen_between("2027-01-01", "", [])
    .contains("Only the repairs in the period from 2027-01-01 are counted.")
  expect screen_between("2026-01-01", "", ["smoke"], history_of([]))
    .contains("no jobs in the period from 2026-01-01")
  expect screen_between("2026-01-01", "", ["smoke"], history_of(["J1,1,100,smoke,,"]))
    .contains("no repair was recorded for it in the period from 2026-01-01.")
}

test "an opened repair shows just the episodes of the attempts that were counted" {
  screen = screen_between("2026-01-01", "", ["losing power\r\r"])
  expect screen.contains("2 attempts: 2 held, 0 failed, 0 undecided, in 2 episodes.")
  expect screen.contains("T2 Volvo") and screen.contains("T3 DAF") and not screen.contains("T1")
}

test "an opened repair shows its episodes whole, and says which attempts are outside the period" {
  expect screen_between("2025-03-02", "2025-12-31", ["losing power\r\r"]).contains(squeezed("""
    1 attempt: 1 held, 0 failed, 0 undecided, in 1 episode.
    T1 Volvo FH
    2025-03-01 loses power (job J1)
    100,000 km hose: failed, back after 1,000 km
    Not counted: made on 2025-03-01, outside the period
    2025-03-10 loses power (job J2)
    101,000 km turbo: held, clear for 49,000 km, as of 2025-09-01 ╰
    """))
}

test "an opened repair says why a visit that began before the period is counted" {
  past = driven_on(["J1,1,100000,smoke,,", "J1,9,100000,,,hose"])
  expect screen_between("2026-01-05", "", ["smoke\r\r"], past).contains(squeezed("""
    2026-01-01 smoke (job J1)
    100,000 km hose: held, clear for 50,000 km, as of 2026-12-01
    Counted: made on 2026-01-09
    """))
}

test "what an opened repair says of parts that were replaced alone is about the period" {
  past = history_of([
    "J1,1,100000,smoke,,turbo",
    "J2,2,101000,smoke,,filter",
    "J3,3,102000,smoke,,hose",
    "J4,4,103000,smoke,,hose; turbo",
    last_reading,
  ])
  expect screen_between("2026-01-03", "", ["smoke\r\r"], past).contains(squeezed("""
    By itself in this period, hose had 1 attempt: 0 held, 1 failed, 0 undecided.
    For this fault in this period, only ever replaced alongside something else:
    turbo (with hose)
    T1 Volvo FH
    """))
}
