// Compares the whole path from CSV to tallies with a slow, plain version that shares none of its
// code. The values are few and small, so that visits often tie and land on the distance.
import ./findings
import ./job_file
import ./search { Search }

type Mark = smoke | rattle | p0001 | p0002
type Part = hose | turbo | filter
type Small = Int where 0 <= it <= 4

data Job { is_second_truck: Bool, driven: Small, marks: List<Mark>, parts: List<Part> }
data Stop { odometer: Int, marks: Set<Mark>, parts: Set<Part> }

fn Mark.is_code(self) -> Bool { self is :p0001 | :p0002 }

// Each job has a day of its own, and the newest row comes first.
fn as_csv(jobs: [Job]) -> Text {
  var rows = List<Text>(), odometers = [0, 0]
  for day, job in jobs {
    truck = if job.is_second_truck { 1 } else { 0 }
    odometers[truck] += job.driven
    symptoms = job.marks.filter(mark => not mark.is_code()).map(mark => "{mark.name}").join(";")
    codes = job.marks.filter(mark => mark.is_code()).map(mark => "{mark.name}").join(" ")
    parts = job.parts.map(part => "{part.name}").join(";")
    rows.push("{2000 + day}-01-01,T{truck},DAF,XF,{odometers[truck]},{symptoms},{codes},{parts}")
  }

  "date,truck,make,model,odometer,symptoms,codes,repairs\n" + rows.reversed().join("\n")
}

fn stops_of(jobs: [Job]) -> List<Stop> {
  var stops = List<Stop>(), odometer = 0
  for job in jobs {
    odometer += job.driven
    if stops.is_empty() or job.driven > 0 {
      stops.push(Stop { odometer, marks: Set(), parts: Set() })
    }

    stops[stops.size - 1].marks.extend(job.marks)
    stops[stops.size - 1].parts.extend(job.parts)
  }

  stops
}

// Returns a line for each attempt, such as "hose + turbo held".
fn attempts_of(stops: [Stop], typed: [Mark], distance: Int) -> List<Text> {
  var episodes = List<List<Stop>>(), fault = Set<Mark>()
  for stop in stops {
    is_back = episodes.last() is some(open)
      and stop.odometer - open[open.size - 1].odometer <= distance
      and stop.marks.has_any(fault)
    if not is_back {
      if not stop.marks.has_any(Set.of(typed)) { continue }
      episodes.push([])
      fault = Set.of(typed)
    }

    episodes[episodes.size - 1].push(stop)
    for is_code in [false, true] {
      of_kind = stop.marks.keys().filter(mark => mark.is_code() == is_code)
      if not of_kind.any(mark => fault.has(mark)) { fault.extend(of_kind) }
    }
  }

  var lines = List<Text>()
  for episode in episodes {
    if not typed.all(mark => episode.any(stop => stop.marks.has(mark))) { continue }
    for at, stop in episode {
      is_far = stops.any(other => other.odometer >= stop.odometer + distance)
      verdict = if at + 1 < episode.size { "failed" } else if is_far { "held" } else { "undecided" }
      name = stop.parts.keys().map(part => "{part.name}").sorted().join(" + ")
      if not name.is_empty() { lines.push("{name} {verdict}") }
    }
  }

  lines
}

test "the tallies match a plain version's" (
  jobs: List<Job>,
  first: Mark,
  second: Mark?,
  extra: Small,
) {
  distance = extra + 1
  typed: List<Mark> = if second is some(mark) { [first, mark] } else { [first] }
  expected = attempts_of(stops_of(jobs.filter(job => job.is_second_truck)), typed, distance)
    + attempts_of(stops_of(jobs.filter(job => not job.is_second_truck)), typed, distance)

  search = Search.read(typed.map(mark => "{mark.name}").join(", "))
  var counted = List<Text>()
  for repair in findings.find(job_file.read(as_csv(jobs)), search, :all_trucks, distance).repairs {
    counted.grow_by(repair.held, "{repair.name()} held")
    counted.grow_by(repair.failed, "{repair.name()} failed")
    counted.grow_by(repair.undecided, "{repair.name()} undecided")
  }

  expect counted.sorted() == expected.sorted()
}
