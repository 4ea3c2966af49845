// Compares the whole path from CSV to tallies with a slow, plain version that shares none of its
// code. The values are few and small, so that visits often tie and land on the distance.
import ./episodes { Distance }
import ./findings
import ./job_file
import ./search { Search }

type Mark = smoke | black_smoke | white_smoke | rattle | black_smoke_and_rattle | p0001 | p0002
type Part = hose | turbo | filter
type Small = Int where 0 <= it <= 4

data Job { is_second_truck: Bool, driven: Small, marks: List<Mark>, parts: List<Part> }
data Stop { odometer: Int, marks: Set<Mark>, parts: Set<Part> }

fn Mark.is_code(self) -> Bool { self is :p0001 | :p0002 }

fn Mark.says(self, other: Mark) -> Bool {
  self == other
    or (other is :smoke and self is :black_smoke | :white_smoke)
    or (other is :smoke | :black_smoke | :rattle and self is :black_smoke_and_rattle)
}

fn Mark.is_like(self, others: [Mark]) -> Bool {
  others.any(other => @says(other) or other.says(self))
}

// Each job has a day of its own, and the newest row comes first.
fn as_csv(jobs: [Job]) -> Text {
  var rows = List<Text>(), odometers = [0, 0]
  for day, job in jobs {
    truck = if job.is_second_truck { 1 } else { 0 }
    odometers[truck] += job.driven
    symptoms = job.marks.filter(mark => not mark.is_code()).map(mark => "{mark.name}").join(";")
    codes = job.marks.filter(mark => mark.is_code()).map(mark => "{mark.name}").join(" ")
    parts = job.parts.map(part => "{part.name}").join(";")
    rows.push("{2000 + day}-01-01,T{truck},DAF,XF,{odometers[truck]},{symptoms},{codes},{parts}")
  }

  "date,truck,make,model,odometer,symptoms,codes,repairs\n" + rows.reversed().join("\n")
}

fn stops_of(jobs: [Job]) -> List<Stop> {
  var stops = List<Stop>(), odometer = 0
  for job in jobs {
    odometer += job.driven
    if stops.is_empty() or job.driven > 0 {
      stops.push(Stop { odometer, marks: Set(), parts: Set() })
    }

    stops[stops.size - 1].marks.extend(job.marks)
    stops[stops.size - 1].parts.extend(job.parts)
  }

  stops
}

fn Stop.says(self, typed: Mark) -> Bool { @marks.any(mark => mark.says(typed)) }

// `as_typed` has the symptoms that were what was typed, in some detail. They never make a return.
data Fault { codes: List<Mark> = [], as_typed: List<Mark> = [], beside: List<Mark> = [] }

fn grown(fault: Fault, stop: Stop, typed: [Mark]) -> Fault {
  known = stop.marks.keys().filter(
    mark => typed.any(term => mark.says(term))
      or (mark.is_like(typed) and mark.is_like(fault.as_typed))
      or mark.is_like(fault.codes + fault.beside)
  )
  (codes, symptoms) = (
    stop.marks.keys().filter(mark => mark.is_code()),
    stop.marks.keys().filter(mark => not mark.is_code()),
  )

  has_own_code = known.any(mark => mark.is_code())
  var added = copy known
  if not has_own_code { added.extend(codes) }
  if has_own_code and known.all(mark => mark.is_code()) { added.extend(symptoms) }
  Fault {
    codes: fault.codes + added.filter(mark => mark.is_code()),
    as_typed: fault.as_typed + added.filter(mark => not mark.is_code() and mark.is_like(typed)),
    beside: fault.beside + added.filter(mark => not mark.is_code() and not mark.is_like(typed)),
  }
}

// Returns a line for each attempt, such as "hose + turbo held".
fn attempts_of(stops: [Stop], typed: [Mark], distance: Int) -> List<Text> {
  var episodes = List<List<Stop>>(), fault = Fault {}
  for stop in stops {
    has_codes = stop.marks.any(mark => mark.is_code())
    counted = if has_codes { fault.codes } else { fault.codes + fault.beside }
    is_back = episodes.last() is some(open)
      and stop.odometer - open[open.size - 1].odometer <= distance
      and stop.marks.any(mark => mark.is_like(typed + counted))
    if not is_back {
      if not typed.any(term => stop.says(term)) { continue }
      episodes.push([])
      fault = Fault {}
    }

    episodes[episodes.size - 1].push(stop)
    fault = grown(fault, stop, typed)
  }

  var lines = List<Text>()
  for episode in episodes {
    if not typed.all(term => episode.any(stop => stop.says(term))) { continue }
    for at, stop in episode {
      is_far = stops.any(other => other.odometer >= stop.odometer + distance)
      verdict = if at + 1 < episode.size { "failed" } else if is_far { "held" } else { "undecided" }
      name = stop.parts.keys().map(part => "{part.name}").sorted().join(" + ")
      if not name.is_empty() { lines.push("{name} {verdict}") }
    }
  }

  lines
}

fn expect_same_tallies(jobs: [Job], typed: [Mark], distance: Distance) {
  expected = attempts_of(stops_of(jobs.filter(job => job.is_second_truck)), typed, distance)
    + attempts_of(stops_of(jobs.filter(job => not job.is_second_truck)), typed, distance)

  search = Search.read(typed.map(mark => "{mark.name}").join(", "))
  var counted = List<Text>()
  for repair in findings.find(job_file.read(as_csv(jobs)), search, :all_trucks, distance).repairs {
    counted.grow_by(repair.held, "{repair.name()} held")
    counted.grow_by(repair.failed, "{repair.name()} failed")
    counted.grow_by(repair.undecided, "{repair.name()} undecided")
  }

  expect counted.sorted() == expected.sorted()
}

test "the tallies match a plain version's" (
  jobs: List<Job>,
  first: Mark,
  second: Mark?,
  extra: Small,
) {
  typed: List<Mark> = if second is some(mark) { [first, mark] } else { [first] }
  expect_same_tallies(jobs, typed, extra + 1)
}

// Generated jobs seldom have just one symptom and one code, which is when faults get mixed up.
const usual_complaints: List<List<Mark>> = [
  [:smoke],
  [:black_smoke],
  [:white_smoke],
  [:rattle],
  [:black_smoke_and_rattle],
  [:p0001],
  [:smoke, :p0001],
  [:black_smoke, :p0001],
  [:rattle, :p0001],
  [:smoke, :rattle, :p0001],
  [:black_smoke_and_rattle, :p0001],
  [:smoke, :p0002],
  [:white_smoke, :p0002],
  [:rattle, :p0002],
]

test "they match for every three usual complaints in a row" {
  typed = each<List<Mark>>([:p0001], [:rattle], [:black_smoke], [:black_smoke, :p0001])
  for first in usual_complaints {
    for second in usual_complaints {
      for third in usual_complaints {
        jobs = [(first, Part.hose), (second, Part.turbo), (third, Part.filter)].map(
          ((marks, part)) => Job { is_second_truck: false, driven: 1, marks, parts: [part] }
        )
        expect_same_tallies(jobs, typed, 2)
      }
    }
  }
}
