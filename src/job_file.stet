// Reads the job history from CSV. One bad row refuses the whole file, since the row that was left
// out could be the return visit that shows a repair to have failed.
import csv
import time
import unicode
import ./glossary { Glossary }
import ./history { History, Odometer, Truck, Vehicle, Visit }
import ./numbers
import ./refusal { Problem, Refused }
import ./remarks
import ./signs { Sign }
import ./words

const required_columns: [Str; 8] = [
  "date", "truck", "make", "model", "odometer", "symptoms", "codes", "repairs",
]

// What people and exports put in a cell to say that it's empty, without its punctuation.
const placeholders: [Str; 5] = ["", "none", "nil", "na", "null"]

type Row { line: Int, truck: Text, vehicle: Vehicle, job: Visit }

pub fn read(text: Str, known: Glossary = Glossary {}) -> History {
  var problems = List<Problem>()
  rows = read_rows(text, known, edit problems) catch e {
    problems.push(Problem { line: e.line, message: "{e.kind.message()}" })
    fail Refused { problems }
  }

  var trucks = List<Truck>()
  for _, truck_rows in rows.group_by(row => row.truck) {
    trucks.push(assemble(truck_rows)) catch problem { problems.push(problem) }
  }

  refusal.refuse_if_any(problems)
  History { trucks, glossary: known }
}

fn read_rows(text: Str, known: Glossary, edit problems: List<Problem>) -> List<Row> {
  var reader = csv.named_reader(text, separator_of(text))
  reader.rename_columns(name => name.trim().lower_ascii())
  missing = required_columns.filter(name => not reader.names.any(found => found == name))
  if not missing.is_empty() {
    problems.push(Problem {
      line: 1,
      message: "the header lacks these columns: {missing.join(", ")}",
    })

    return []
  }

  var rows = List<Row>(), names = Names { parts: Spellings { by_key: known.parts } }
  while reader.next() {
    if reader.row.all(cell => cell.is_blank()) { continue }
    rows.push(read_row(reader, known, edit names)) catch problem { problems.push(problem) }
  }

  rows
}

// Only the header decides, since cells are full of semicolons and may have tabs.
fn separator_of(text: Str) -> csv.Separator {
  header = text.trim_start().cut('\n').0
  commas = header.count(",")
  if header.count("\t") > commas { '\t' } else if header.count(";") > commas { ';' } else { ',' }
}

fn read_row(reader: csv.Reader, known: Glossary, edit names: Names) -> Row {
  line = reader.line
  written_date = cell(reader, "date")
  date = time.Date.parse(written_date)
    else fail Problem { line, message: "the date \"{written_date}\" isn't like 2026-03-31" }
  written_odometer = cell(reader, "odometer")
  odometer = read_odometer(written_odometer)
    else fail Problem { line, message: "the odometer \"{written_odometer}\" isn't a whole number" }

  truck = names.trucks.usual(cell(reader, "truck"))
  if truck.is_empty() { fail Problem { line, message: "the truck has no name" } }

  written =
    signs.read(cell(reader, "symptoms"), :symptom, known) + read_codes(cell(reader, "codes"), known)
  reported = written.filter(sign => sign.names_something())
  (parts, routine) = read_work(cell(reader, "repairs"), known, edit names.parts)

  // A bare reading may join the visit before, where its number would hide that job's return.
  job_number = if reported.is_empty() and parts.is_empty() { "" } else { cell(reader, "job") }
  Row {
    line,
    truck,
    vehicle: Vehicle {
      make: names.vehicles.usual(cell(reader, "make")),
      model: names.vehicles.usual(cell(reader, "model")),
      engine: names.vehicles.usual(cell(reader, "engine")),
    },
    job: Visit {
      date,
      last_date: date,
      repair_date: date,
      job_numbers: if job_number.is_empty() { [] } else { [job_number.upper_ascii()] },
      arrived: odometer,
      left: odometer,
      signs: reported,
      parts,
      routine,
    },
  }
}

// An optional column that the file lacks reads as empty.
fn cell(reader: csv.Reader, column: Str) -> Str { content(reader.get(column) else "") }

fn content(text: Str) -> Str {
  // Most cells are too long to be one, and making their keys would slow the loading.
  could_be_placeholder = text.bytes.count(byte => byte.is_letter() or byte.is_digit()) <= 4
  if could_be_placeholder and placeholders.has(words.name_key(text)) {
    ""
  } else {
    unicode.trim(text)
  }
}

// What the remarks leave may be a placeholder.
fn read_codes(text: Str, known: Glossary) -> List<Sign> {
  signs.read(content(remarks.removed_from_cell(text)), :code, known)
}

fn read_odometer(text: Str) -> Odometer? { Odometer.of(try numbers.read_whole(text)) }

// Returns the repairs, and the routine work.
fn read_work(text: Str, known: Glossary, edit spellings: Spellings) -> (List<Text>, List<Text>) {
  var parts = List<Text>(), routine = List<Text>()
  for written in unicode.split_where(text, c => c is ';' | '\n') {
    name = content(written)
    key = words.part_key(name)
    usual = spellings.usual_for(key, name)
    if usual.is_empty() { continue }
    if known.routine.has(key) { routine.push_unique(usual) } else { parts.push_unique(usual) }
  }

  (parts.sorted(), routine)
}

// Puts one truck's rows in order.
fn assemble(rows: [Row]) -> Truck {
  claim if succeeds {
    every row in rows { history.is_recorded(row.job, result.visits) }
  }

  in_order = rows.sorted_by(row => (row.job.date, row.job.arrived))
  vehicle = Vehicle {
    make: agreed(rows, "make", row => row.vehicle.make),
    model: agreed(rows, "model", row => row.vehicle.model),
    engine: agreed(rows, "engine", row => row.vehicle.engine),
  }

  if vehicle.make.is_empty() or vehicle.model.is_empty() {
    fail Problem {
      line: rows[0].line,
      message: "no row gives the make and model of {rows[0].truck}",
    }
  }

  var truck = Truck.new(rows[0].truck, vehicle)
  ties = in_order.chunks_by(row => (row.job.date, row.job.arrived))
  for at, tied in ties {
    spec before = truck.visits
    truck.add_tied(tied.map(row => row.job)) catch e {
      row = tied[0]
      message = "the odometer of {row.truck} runs backward: {row.job.arrived.with_commas()} here, "
        + "after {e.previous.with_commas()} on line {ties[at - 1][0].line}"
      fail Problem { line: row.line, message }
    }

    prove every done in ties[..at] {
      every row in done { history.is_recorded(row.job, truck.visits) }
    } by {
      history.stays_recorded(row.job, before, truck.visits)
    }
  }

  prove identical(ties.flat_map(tied => tied), in_order)
  prove every row in in_order {
    any tied in ties { tied.has(row) }
  }

  prove every row in in_order { history.is_recorded(row.job, truck.visits) }
  truck
}

// Returns what the rows say in a column, where they aren't blank. If they disagree, two trucks may
// have one name, and one's mileage mustn't vouch for the other's repairs.
fn agreed(rows: [Row], column: Str, value: fn(Row) -> Text) -> Text {
  first = rows.first_where(row => not value(row).is_empty()) else return ""
  if rows.first_where(row => not value(row).is_empty() and value(row) != value(first))
      is some(other) {
    message = "the {column} of {other.truck} is {value(other)} here, but {value(first)} on line {first.line}"
    fail Problem { line: other.line, message }
  }

  value(first)
}

type Names {
  trucks: Spellings = Spellings {},
  vehicles: Spellings = Spellings {},
  parts: Spellings,
}

// The first spelling of each name, so that the rest of the program can compare names with ==.
type Spellings { by_key: Map<Text, Text> = Map() }

// Returns "" if the name has no letters or digits.
fn Spellings.usual(edit self, name: Str) -> Text { @usual_for(words.name_key(name), name) }

fn Spellings.usual_for(edit self, key: Text, name: Str) -> Text {
  if key.is_empty() { "" } else { @by_key.get_or_insert(key, "{name}") }
}
