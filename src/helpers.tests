// Short ways to write a truck's history in a test, and to read the list that a search gives.
import time
import ./episodes { Distance }
import ./findings { Findings }
import ./glossary { Glossary }
import ./glossary_file
import ./history { History, Odometer, Truck, Vehicle, Visit }
import ./job_file
import ./period { Period }
import ./search { Search }
import ./signs { Sign }
import ./similar { Scope }

// Jobs at different readings get different dates, unless they're a multiple of 100,003 apart.
pub fn job(odometer: Odometer, complaint: Str, parts: Str) -> Visit {
  date = time.Date.from_day_number(odometer % 100_003)
  Visit {
    date,
    last_date: date,
    repair_date: date,
    job_numbers: [],
    arrived: odometer,
    left: odometer,
    signs: signs.read(complaint, :symptom),
    parts: parts.split(';').filter(part => not part.is_empty()).map(part => "{part}").sorted(),
  }
}

pub fn truck_with(jobs: [Visit]) -> Truck {
  var truck = Truck.new("T1", Vehicle { make: "Volvo", model: "FH", engine: "D13" })
  for each_job in jobs {
    truck.add(each_job) catch _ { panic("the jobs are in order") }
  }

  truck
}

pub const header = "job,date,truck,make,model,engine,odometer,symptoms,codes,repairs\n"

pub const small_file = """
  job,date,truck,make,model,engine,odometer,symptoms,codes,repairs
  J1,2026-01-05,T1,Volvo,FH,D13,100000,loses power,,fuel filter
  J2,2026-01-09,T1,,,,101500,still losing power,P0299,boost hose
  J3,2026-02-02,T1,,,,106000,door rattles,,door latch
  J4,2026-03-02,T1,,,,115000,,,
  J5,2026-01-12,T2,Volvo,FM,D13,200000,low power; black smoke,,fuel filter
  J6,2026-01-20,T2,,,,203000,low power,,
  J7,2026-01-22,T2,,,,203400,low power,,turbo
  J7,2026-01-22,T2,,,,203400,,,boost hose
  J8,2026-04-01,T2,,,,220000,,,
  J9,2026-02-10,T3,DAF,XF,MX-13,50000,loses power,,boost hose
  J10,2026-06-15,T3,,,,80000,loses power,P0299,boost hose
  """

pub fn small_history() -> History {
  job_file.read(small_file) catch _ { panic("it's valid") }
}

// One truck's history. Each row is "job,day,odometer,symptoms,codes,repairs", and day 1 is
// 2026-01-01.
pub fn file_of(rows: [Str]) -> Text {
  new_year = time.Date.of(2026, 1, 1) else panic("it's a date")
  var file = "job,date,truck,make,model,odometer,symptoms,codes,repairs\n"
  for row in rows {
    [number, day, ..] = row.split(',').list() else panic("it has a job and a day")
    days = day.to_int() else panic("the day is a number")
    date = time.Date.from_day_number(new_year.day_number() + days - 1)
    file.add("{number},{date},T1,Volvo,FH,{row.trim_prefix("{number},{day},")}\n")
  }

  file
}

pub fn history_of(rows: [Str], glossary_text: Str = "") -> History {
  job_file.read(file_of(rows), glossary_of(glossary_text)) catch _ { panic("it's valid") }
}

// On 2026-12-01.
pub const last_reading = ",335,150000,,,"

// Like `history_of`, but the truck is then seen at 150,000, so a repair can have held.
pub fn driven_on(rows: [Str], glossary_text: Str = "") -> History {
  history_of(rows + [last_reading], glossary_text)
}

pub const turbo_job = "J1,1,100000,loses power,,turbo"

// Two faults that light the same lamp.
pub const hose_visit = "J1,1,100000,check engine light,P0299,boost hose"
pub const sensor_visit = "J2,2,101000,check engine light,P20EE,NOx sensor"

pub fn glossary_of(text: Str) -> Glossary {
  glossary_file.read(text) catch _ { panic("it's valid") }
}

pub const our_words = """
  # Our words
  fault: loses power; no power; sluggish
  phrase: power steering; no power loss
  part: turbocharger; turbo; turbo assy
  routine: road test; no fault found
  """

pub const two_years_file = """
  job,date,truck,make,model,odometer,symptoms,codes,repairs
  J1,2025-03-01,T1,Volvo,FH,100000,loses power,,hose
  J2,2025-03-10,T1,Volvo,FH,101000,loses power,,turbo
  ,2025-09-01,T1,Volvo,FH,150000,,,
  J3,2026-01-01,T2,Volvo,FH,100000,loses power,,hose
  ,2026-06-01,T2,Volvo,FH,150000,,,
  J4,2026-02-01,T3,DAF,XF,100000,loses power,,filter
  J5,2026-02-10,T3,DAF,XF,101000,loses power,,hose
  ,2026-06-30,T3,DAF,XF,150000,,,
  J6,2026-12-31,T4,Volvo,FH,100000,loses power,,sensor
  """

pub fn two_years() -> History {
  job_file.read(two_years_file) catch _ { panic("it's valid") }
}

// An end that's "" is open.
pub fn period_of(from: Str, to: Str) -> Period { Period { from: end_of(from), to: end_of(to) } }

fn end_of(text: Str) -> time.Date? {
  if text.is_empty() { return none }
  time.Date.parse(text) else panic("it's a date")
}

pub fn found_in(
  past: History,
  typed: Str,
  scope: Scope = :all_trucks,
  distance: Distance = 10_000,
  period: Period = Period {},
) -> Findings {
  findings.find(past, Search.read(typed, past.glossary), scope, distance, period)
}

// The list, with a line such as "hose 2/1/0" for each repair's held, failed and undecided.
pub fn listed(found: Findings) -> List<Text> {
  found.repairs.map(repair => "{repair.name()} {repair.held}/{repair.failed}/{repair.undecided}")
}

// The list at a distance of 10,000, once the truck has been driven on.
pub fn tallies(typed: Str, rows: [Str], glossary_text: Str = "") -> List<Text> {
  listed(found_in(driven_on(rows, glossary_text), typed))
}

// Two visits, each given as its symptoms and its codes, and a reading on 2026-06-01. The second is
// within the distance of the first, and their repairs are named "first" and "second".
pub fn two_visit_rows(first: (Str, Str), second: (Str, Str)) -> List<Text> {
  [
    "J1,5,100000,\"{first.0}\",\"{first.1}\",first",
    "J2,20,102000,\"{second.0}\",\"{second.1}\",second",
    ",152,150000,,,",
  ]
}

pub fn two_visits(typed: Str, first: (Str, Str), second: (Str, Str)) -> List<Text> {
  listed(found_in(history_of(two_visit_rows(first, second)), typed))
}

// What `two_visits` gives if the second visit is another fault, and if it's a return.
pub const held: List<Text> = ["first 1/0/0"]
pub const back: List<Text> = ["second 1/0/0", "first 0/1/0"]

pub fn two_complaints(typed: Str, first: Str, second: Str) -> List<Text> {
  two_visits(typed, (first, ""), (second, ""))
}

pub fn two_codes(typed: Str, first: Str, second: Str) -> List<Text> {
  two_visits(typed, ("", first), ("", second))
}

// Only their codes could make the second complaint a return.
pub fn power_then_wiper(first: Str, second: Str) -> List<Text> {
  two_visits("losing power", ("loses power", first), ("wiper broken", second))
}

// Returns the signs of a row with these cells.
pub fn signs_in(symptoms: Str, codes: Str) -> List<Sign> {
  history_of([",1,5,\"{symptoms}\",\"{codes}\","]).trucks[0].visits[0].signs
}

pub fn labels(complaint: Str) -> List<Text> {
  signs.read(complaint, :symptom).map(sign => sign.label)
}

// Returns the roots of each code, in order.
pub fn codes_in(text: Str) -> List<List<Text>> {
  signs.read(text, :code).filter(sign => sign.kind is :code).map(sign => sign.roots).sorted()
}

pub const standard_codes: List<Text> = ["P0401", "SPN 102 FMI 18", "SPN 94"]

// Punctuation that may come before and after what a cell says.
pub const surroundings: [(Str, Str); 6] = [
  ("", ""),
  ("", "."),
  ("(", ")"),
  ("--", "--"),
  ("—", " "),
  ("?", "?"),
]
