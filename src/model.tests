// Compares the whole path from CSV to tallies with a slow, plain version that shares none of its
// code. The values are few and small, so that visits often tie and land on the distance.
import random
import time
import ./episodes { Distance }
import ./findings
import ./glossary_file
import ./helpers { period_of }
import ./history { Vehicle }
import ./job_file
import ./search { Search }
import ./similar { Likeness, Scope }

// A mark is written as its name. e1_rattle is a maker's code with a symptom's name in it, and those
// after it are only written with the glossary.
table Mark               | is_code: Bool {
  smoke                  | false
  black_smoke            | false
  white_smoke            | false
  rattle                 | false
  black_smoke_and_rattle | false
  p0001                  | true
  p0002                  | true
  spn1                   | true
  spn1_fmi2              | true
  spn1_fmi3              | true
  e1_rattle              | true
  fumes                  | false
  black_fumes            | false
  white_fumes            | false
  soot                   | false
  soot_and_rattle        | false
  smoke_alarm            | false
}

const own_words = """
  fault: smoke; fumes
  fault: black smoke; soot
  phrase: smoke alarm
  part: turbo; blower
  routine: road test
  """

fn Mark.needs_glossary(self) -> Bool { Int(self) > Int(Mark.e1_rattle) }

const plain_marks: List<Mark> = Mark.all.filter(mark => not mark.needs_glossary())

// What else a search for it stands for. Only the longest entry is swapped, and only once.
table Mark.swapped(self) -> Mark? {
  :smoke                  => :fumes
  :fumes                  => :smoke
  :white_smoke            => :white_fumes
  :white_fumes            => :white_smoke
  :black_smoke            => :soot
  :soot or :black_fumes   => :black_smoke
  :black_smoke_and_rattle => :soot_and_rattle
  :soot_and_rattle        => :black_smoke_and_rattle
  else                    => none
}

fn Mark.written(self) -> Text {
  if self is :smoke_alarm { "Smoke-alarm" } else { "{@name}" }
}

// The same mark, as people and fault readers also write it.
fn Mark.written_freely(self, edit rng: random.Rng) -> Text {
  ways: List<Text> = match self {
    :smoke => ["smoking", "keeps smoking", "truck's smoky"]
    :spn1_fmi2 => ["SPN 1/2", "SPN1FMI2", "SPN 1, Bank #1, FMI 2"]
    :spn1_fmi3 => ["SPN 1 / 03", "SPN 1; Aftertreatment 1 NOx; FMI 3", "SPN 1, OC 1, FMI 3"]
    else => [@written()]
  }

  count = if @is_code { pick<Text>(edit rng, ["", ", OC 1", " x3", " (count: 126)"]) } else { "" }
  pick(edit rng, ways) + count
}

// Returns the symptoms and codes cells, with remarks that the plain version never sees.
fn cells_with_remarks(marks: [Mark], edit rng: random.Rng) -> Text {
  var symptoms = List<Text>(), codes = List<Text>()
  for mark in marks {
    if mark is :p0001 | :p0002 | :spn1 and rng.below(2) == 0 {
      symptoms.push(pick<Text>(edit rng, ["fault code ", "intermittent "]) + "{mark.name} light on")
    } else if mark.is_code {
      codes.push(mark.written_freely(edit rng))
    } else {
      symptoms.push(mark.written_freely(edit rng))
    }
  }

  codes.push(pick<Text>(edit rng, ["", "OK", "0 faults", "no other codes stored"]))
  "\"{symptoms.join(";")}\",\"{codes.join(";")}\""
}

table Model  | make: Str | model: Str | engine: Str {
  xf         | "DAF"     | "XF"       | "MX13"
  small_xf   | "DAF"     | "XF"       | "MX11"
  cf         | "DAF"     | "CF"       | "MX13"
  t680       | "KW"      | "T680"     | "MX13"
  unknown_xf | "DAF"     | "XF"       | ""
  unknown_fh | "Volvo"   | "FH"       | ""
}

type Part = hose | turbo | filter | blower | road_test

const plain_parts: List<Part> = [:hose, :turbo, :filter]

type Small = Int where 0 <= it <= 4

type Number = j1 | j2 | j3

data Job {
  is_second_truck: Bool = false,
  is_same_day: Bool = false,
  number: Number? = none,
  driven: Small,
  marks: List<Mark>,
  parts: List<Part>,
}

type Scale = Int where 1 <= it <= 200

// `shuffle` decides the order of the rows in the file. Every distance is multiplied by `scale`.
data Workshop {
  models: [Model; 2] = [:xf, :xf],
  jobs: List<Job>,
  shuffle: u8 = 0,
  scale: Scale = 1,
  has_remarks: Bool = false,
}

data Row { day: Int, odometer: Int, number: Text, marks: List<Mark>, parts: List<Part> }

// A visit, and every row that's part of it.
data Stop { rows: List<Row> }

// `other` follows an "or".
data Term { wording: Mark, other: Mark? = none }

// The first and last days that count, if they're given.
data Days { from: Int? = none, to: Int? = none }

data Question {
  terms: List<Term>,
  like: (Model, Likeness)? = none,
  distance: Distance,
  days: Days = Days {},
}

fn Days.has(self, day: Int) -> Bool {
  not (@from is some(first) and day < first) and not (@to is some(last) and day > last)
}

// Days are 20 apart, so that they cross the ends of months and years.
fn date_of(day: Int) -> Text { "{time.Date.from_day_number(20_000 + day * 20)}" }

fn Term.typed(self) -> List<Mark> {
  if @other is some(other) { [@wording, other] } else { [@wording] }
}

fn Term.wordings(self) -> List<Mark> { @typed() + @typed().filter_map(mark => mark.swapped()) }

fn Question.asks_about(self, model: Model) -> Bool {
  (own, likeness) = @like else return true
  model == own
    or (likeness is not :model and model.engine == own.engine and model.engine != "")
    or (likeness is :make and model.make == own.make)
}

fn Mark.says(self, other: Mark) -> Bool {
  self == other
    or (other is :smoke and self is :black_smoke | :white_smoke)
    or (other is :smoke | :black_smoke | :rattle and self is :black_smoke_and_rattle)
    or (other is :spn1 and self is :spn1_fmi2 | :spn1_fmi3)
    or (other is :rattle and self is :e1_rattle)
    or (other is :fumes and self is :black_fumes | :white_fumes)
    or (other is :soot | :rattle and self is :soot_and_rattle)
}

fn Mark.is_like(self, others: [Mark]) -> Bool {
  others.any(other => @says(other) or other.says(self))
}

fn Mark.finds(self, other: Mark) -> Bool {
  other.says(self) or (@swapped() is some(swapped) and other.says(swapped))
}

// Between marks in the history.
fn Mark.repeats(self, others: [Mark]) -> Bool {
  others.any(other => @finds(other) or other.finds(self))
}

// Whatever else is at its visit. No symptom here has a code's number, so none stands for a code.
fn Mark.shows(self, typed: [Mark], codes: [Mark]) -> Bool {
  @is_like(typed) or (@is_code and @is_like(codes))
}

fn Workshop.rows_of(self, truck: Int) -> List<Row> {
  var rows = List<Row>(), day = 0, odometer = 0
  for job in @jobs.filter(job => job.is_second_truck == (truck == 1)) {
    if not job.is_same_day { day += 1 }
    odometer += job.driven * @scale
    number = job.number.map(known => "{known.name}") else ""
    rows.push(Row { day, odometer, number, marks: job.marks, parts: job.parts })
  }

  rows
}

fn as_csv(workshop: Workshop) -> Text {
  var lines = List<Text>(), rng = random.new(workshop.shuffle)
  for at, model in workshop.models {
    truck = "T{at},{model.make},{model.model},{model.engine}"
    for row in workshop.rows_of(at) {
      symptoms = row.marks.filter(mark => not mark.is_code).map(mark => mark.written()).join(";")
      codes = row.marks.filter(mark => mark.is_code).map(mark => "{mark.name}").join(";")
      parts = row.parts.map(part => "{part.name}").join(";")
      cells = if workshop.has_remarks {
        cells_with_remarks(row.marks, edit rng)
      } else {
        "{symptoms},{codes}"
      }

      date = date_of(row.day)
      lines.push("{row.number},{date},{truck},{row.odometer},{cells},{parts}")
    }
  }

  rng.shuffle(edit lines)
  "job,date,truck,make,model,engine,odometer,symptoms,codes,repairs\n" + lines.join("\n")
}

fn Stop.first(self) -> Row { @rows[0] }
fn Stop.last(self) -> Row { @rows[@rows.size - 1] }
fn Stop.marks(self) -> List<Mark> { @rows.flat_map(row => row.marks) }
fn Stop.parts(self) -> List<Part> { Set.of(@rows.flat_map(row => row.parts)).keys() }
fn Stop.is_bare(self) -> Bool { @marks().is_empty() and @parts().is_empty() }
fn Stop.is_work(self) -> Bool { @marks().is_empty() and not @parts().is_empty() }

fn Stop.is_in(self, days: Days) -> Bool {
  last_repair = @rows.filter(row => not row.parts.is_empty()).map(row => row.day).max()
  first_complaint = @rows.filter(row => not row.marks.is_empty()).map(row => row.day).min()
  (last_repair else first_complaint) is some(day) and days.has(day)
}

fn Stop.has_job(self, number: Str) -> Bool {
  number != "" and @rows.any(row => row.number == number)
}

// `job` has one day, reading and number.
fn Stop.takes_in(self, job: Stop) -> Bool {
  row = job.first()
  if row.odometer > @first().odometer + 200 { return false }
  if row.odometer > @last().odometer {
    if job.is_work() and row.day == @last().day { return true }
    return @has_job(row.number) and (job.is_work() or @is_work())
  }

  is_new_job = row.number != "" and not @has_job(row.number)
  before = @rows.filter(other => other.day < row.day).flat_map(other => other.marks)
  not (is_new_job and job.marks().any(mark => mark.repeats(before)))
}

// Returns the jobs of one day and reading, in the order that they're taken.
fn jobs_of(tied: [Row], under_way: Stop?) -> List<Stop> {
  jobs = tied.group_by(row => row.number).map((_, rows) => Stop { rows })
  jobs.sorted_by(job => {
    is_open = under_way is some(stop) and stop.has_job(job.first().number)
    (not is_open, job.marks().is_empty(), job.first().number)
  })
}

fn add_job(edit stops: List<Stop>, job: Stop) {
  busy = stops.find_last_where(stop => not stop.is_bare())
  if busy is some(at) and not job.is_bare() and stops[at].takes_in(job) {
    stops.truncate(at + 1)
  } else if not (stops.last() is some(last) and last.takes_in(job)) {
    stops.push(Stop { rows: [] })
  }

  stops[stops.size - 1].rows.extend(job.rows)
  if not job.parts().is_empty() { gather_job(edit stops, job.first()) }
}

// Makes one stop of the longest run that may be one, begins on the row's job and ends with the row.
fn gather_job(edit stops: List<Stop>, row: Row) {
  for at in 0..stops.size {
    if stops[at].has_job(row.number)
        and row.odometer <= stops[at].first().odometer + 200
        and not says_anything_twice(stops[at..]) {
      rows = stops.split_off(at).flat_map(stop => stop.rows)
      return stops.push(Stop { rows })
    }
  }
}

fn says_anything_twice(stops: [Stop]) -> Bool {
  var said = List<Mark>()
  for stop in stops {
    if stop.marks().any(mark => mark.repeats(said)) { return true }
    said.extend(stop.marks())
  }

  false
}

// A bare reading counts the same under any job number, or none.
fn Row.as_counted(self) -> Row {
  parts = @parts
    .filter(part => part is not :road_test)
    .map(part => if part is :blower { Part.turbo } else { part })
  Row { ..self, parts, number: if @marks.is_empty() and parts.is_empty() { "" } else { @number } }
}

fn stops_of(rows: [Row]) -> List<Stop> {
  var stops = List<Stop>()
  for _, tied in rows.map(row => row.as_counted()).group_by(row => (row.day, row.odometer)) {
    jobs = jobs_of(tied, stops.last_where(stop => not stop.is_bare()))
    for job in jobs { add_job(edit stops, job) }
  }

  stops
}

fn Stop.says(self, wordings: [Mark]) -> Bool {
  @marks().any(mark => wordings.any(wording => mark.says(wording)))
}

data Fault { codes: List<Mark> = [], beside: List<Mark> = [] }

fn grown(fault: Fault, stop: Stop, typed: [Mark]) -> Fault {
  codes = stop.marks().filter(mark => mark.is_code)
  symptoms = stop.marks().filter(mark => not mark.is_code)
  sure = typed + fault.codes
  var own_codes =
    codes.filter(mark => typed.any(wording => mark.says(wording)) or mark.is_like(fault.codes))
  if symptoms.any(mark => mark.is_like(typed)) {
    if own_codes.is_empty() { own_codes = codes }
    return Fault { ..fault, codes: fault.codes + own_codes }
  }

  var own_symptoms = symptoms.filter(mark => mark.repeats(fault.codes + fault.beside))
  if own_symptoms.is_empty() and codes.any(mark => mark.is_like(sure)) { own_symptoms = symptoms }
  Fault {
    codes: fault.codes + own_codes,
    beside: fault.beside + own_symptoms.filter(mark => not mark.is_like(sure)),
  }
}

// Returns a line for each attempt, such as "hose + turbo held", and one for each episode.
fn attempts_of(stops: [Stop], terms: [Term], distance: Int, days: Days) -> List<Text> {
  typed = terms.flat_map(term => term.wordings())
  var episodes = List<List<Stop>>(), fault = Fault {}
  for stop in stops {
    has_codes = stop.marks().any(mark => mark.is_code)
    lamps: List<Mark> = if has_codes { [] } else { fault.codes + fault.beside }
    is_back = episodes.last() is some(open)
      and stop.first().odometer - open[open.size - 1].last().odometer <= distance
      and stop.marks().any(mark => mark.shows(typed, fault.codes) or mark.repeats(lamps))
    if not is_back {
      if not stop.says(typed) { continue }
      episodes.push([])
      fault = Fault {}
    }

    episodes[episodes.size - 1].push(stop)
    fault = grown(fault, stop, typed)
  }

  var lines = List<Text>()
  for episode in episodes {
    if not terms.all(term => episode.any(stop => stop.says(term.wordings()))) { continue }
    is_repaired = episode.any(stop => not stop.parts().is_empty())
    if episode.any(stop => stop.is_in(days) and not (is_repaired and stop.parts().is_empty())) {
      lines.push("episode")
    }

    for at, stop in episode {
      is_far = stops.any(other => other.last().odometer >= stop.last().odometer + distance)
      verdict = if at + 1 < episode.size { "failed" } else if is_far { "held" } else { "undecided" }
      name = stop.parts().map(part => "{part.name}").sorted().join(" + ")
      if not name.is_empty() and stop.is_in(days) { lines.push("{name} {verdict}") }
    }
  }

  lines
}

fn expect_same_tallies(workshop: Workshop, question: Question) {
  distance = question.distance * workshop.scale
  var expected = List<Text>()
  for at, model in workshop.models {
    if not question.asks_about(model) { continue }
    stops = stops_of(workshop.rows_of(at))
    expected.extend(attempts_of(stops, question.terms, distance, question.days))
  }

  typed = question.terms.map(term => term.typed().map(mark => mark.written()).join(" or "))
  scope: Scope = match question.like {
    some((own, likeness)) =>
      :like(Vehicle { make: own.make, model: own.model, engine: own.engine }, likeness)
    none => :all_trucks
  }

  marks = workshop.jobs.flat_map(job => job.marks) + question.terms.flat_map(term => term.typed())
  needs_glossary = marks.any(mark => mark.needs_glossary())
    or workshop.jobs.any(job => job.parts.any(part => not plain_parts.has(part)))
  known = glossary_file.read(if needs_glossary { own_words } else { "" })
  past = job_file.read(as_csv(workshop), known)
  period = period_of(
    question.days.from.map(day => date_of(day)) else "",
    question.days.to.map(day => date_of(day)) else "",
  )
  found = findings.find(past, Search.read(typed.join(", "), known), scope, distance, period)
  var counted = List<Text>.filled(found.cases.size, "episode")
  for repair in found.repairs {
    counted.grow_by(repair.held, "{repair.name()} held")
    counted.grow_by(repair.failed, "{repair.name()} failed")
    counted.grow_by(repair.undecided, "{repair.name()} undecided")
  }

  expect counted.sorted() == expected.sorted()
}

test "the tallies match a plain version's" (
  workshop: Workshop,
  first: Term,
  second: Term?,
  like: (Model, Likeness)?,
  extra: Small,
) {
  terms: List<Term> = if second is some(term) { [first, term] } else { [first] }
  expect_same_tallies(workshop, Question { terms, like, distance: extra + 1 })
}

test "the plain version agrees for every pair of models, however alike they have to be" {
  jobs: List<Job> = [Job { driven: 0, marks: [:smoke], parts: [:hose] }]
  like = (each(Model.all), each(Likeness.all))
  for model in Model.all {
    question = Question { terms: [Term { wording: :smoke }], like, distance: 1 }
    expect_same_tallies(Workshop { models: [model, model], jobs }, question)
  }
}

fn pick<T: Copy>(edit rng: random.Rng, choices: [T]) -> T { choices[rng.below(choices.size)] }

fn some_term(edit rng: random.Rng) -> Term {
  wording = pick(edit rng, plain_marks)
  Term { wording, other: if rng.below(2) == 0 { pick(edit rng, plain_marks) } else { none } }
}

// What jobs are drawn from. A choice that's listed twice is twice as likely.
data Mix {
  jobs: Size = 12,
  is_second_truck: List<Bool> = [false],
  is_same_day: List<Bool> = [true, false, false, false],
  numbers: List<Number?> = [:j1, :j2, :j3],
  driven: List<Small>,
  marks: List<Mark> = plain_marks,
  max_marks: Size = 1,
  parts: List<Part> = plain_parts,
  max_parts: Size = 1,
}

fn some_jobs(edit rng: random.Rng, mix: Mix) -> List<Job> {
  List.filled_by(mix.jobs, _ => Job {
    is_second_truck: pick(edit rng, mix.is_second_truck),
    is_same_day: pick(edit rng, mix.is_same_day),
    number: pick(edit rng, mix.numbers),
    driven: pick(edit rng, mix.driven),
    marks: List.filled_by(rng.below(mix.max_marks + 1), _ => pick(edit rng, mix.marks)),
    parts: List.filled_by(rng.below(mix.max_parts + 1), _ => pick(edit rng, mix.parts)),
  })
}

// With few kinds of complaint, more of them meet.
fn few_marks(edit rng: random.Rng, count: Size) -> List<Mark> {
  List.filled_by(count, _ => pick(edit rng, Mark.all)) + [Mark.p0001]
}

// At these, a road test is far below its limit, or can land on 200, or on 201.
const scales: [Scale; 3] = [1, 50, 67]

const histories_per_seed = 20

// A long episode needs many quiet jobs on one truck, which generated lists seldom have.
test "the plain version agrees on long histories with few complaints at each job" (seed: u16) {
  var rng = random.new(seed)
  for _ in 0..histories_per_seed {
    jobs = some_jobs(edit rng, Mix {
      jobs: 20,
      is_same_day: [false],
      numbers: [none],
      driven: [0, 1, 1, 1, 2],
      max_marks: 3,
      max_parts: 2,
    })

    terms = List.filled_by(1 + rng.below(2), _ => some_term(edit rng))
    distance = pick<Distance>(edit rng, [2, 3, 5])
    expect_same_tallies(Workshop { jobs }, Question { terms, distance })
  }
}

// Most rows here are just work or a reading, on few days and job numbers.
test "the plain version agrees on histories full of road tests, in any order of rows" (seed: u16) {
  var rng = random.new(seed)
  for _ in 0..histories_per_seed {
    jobs = some_jobs(edit rng, Mix {
      is_same_day: [true, false],
      numbers: [none, :j1, :j1, :j2, :j3],
      driven: [0, 0, 1, 2],
      marks: [:smoke, :black_smoke, :rattle],
    })

    distance = pick<Distance>(edit rng, [1, 2, 3])
    question = Question { terms: [Term { wording: :smoke }], distance }
    for scale in scales {
      expect_same_tallies(Workshop { jobs, shuffle: u8.wrap(seed), scale }, question)
    }
  }
}

// A job's parts only reach far back if the complaints between them differ.
test "the plain version agrees on overlapping jobs, with any complaints and remarks" (seed: u16) {
  var rng = random.new(seed)
  for _ in 0..histories_per_seed {
    jobs = some_jobs(edit rng, Mix { driven: [0, 1, 1] })
    workshop = Workshop { jobs, shuffle: u8.wrap(seed), scale: pick(edit rng, scales) }
    question = Question { terms: [some_term(edit rng)], distance: 3 }
    expect_same_tallies(workshop, question)
    expect_same_tallies(Workshop { ..workshop, has_remarks: true }, question)
  }
}

test "the plain version agrees on histories in the workshop's own words" (seed: u16) {
  var rng = random.new(seed)
  for _ in 0..histories_per_seed {
    marks = few_marks(edit rng, 4)
    mix = Mix { driven: [0, 1, 1, 2], marks, max_marks: 2, parts: Part.all, max_parts: 2 }
    jobs = some_jobs(edit rng, mix)
    workshop = Workshop { jobs, shuffle: u8.wrap(seed), scale: pick(edit rng, scales) }
    terms = List.filled_by(1 + rng.below(2), _ => Term { wording: pick(edit rng, marks) })
    expect_same_tallies(workshop, Question { terms, distance: 3 })
  }
}

// Many of these visits last for days, and so lie across an end of the period.
test "the plain version agrees in any period" (seed: u16) {
  var rng = random.new(seed)
  for _ in 0..histories_per_seed {
    marks = few_marks(edit rng, 2)
    jobs = some_jobs(edit rng, Mix {
      is_second_truck: [true, false, false, false],
      driven: [0, 0, 1, 2],
      marks,
      max_marks: 2,
      parts: Part.all,
    })

    first = rng.below(8)
    days = Days {
      from: pick<Int?>(edit rng, [none, first, first]),
      to: pick<Int?>(edit rng, [none, first, first + 3]),
    }

    workshop = Workshop { jobs, shuffle: u8.wrap(seed), scale: pick(edit rng, scales) }
    terms = List.filled_by(1 + rng.below(2), _ => Term { wording: pick(edit rng, marks) })
    expect_same_tallies(workshop, Question { terms, distance: 3, days })
  }
}

test "the plain version agrees for every two complaints, on one job or beside a code" {
  typed = each(Mark.all)
  for first in Mark.all {
    for second in Mark.all {
      jobs: List<Job> = [
        Job { number: :j1, driven: 1, marks: [first, :p0001], parts: [:blower] },
        Job { number: :j1, driven: 1, marks: [second], parts: [:hose, :road_test] },
      ]
      expect_same_tallies(
        Workshop { jobs },
        Question { terms: [Term { wording: typed }], distance: 2 },
      )
    }
  }
}

// Generated jobs seldom have just one symptom and one code, which is when faults get mixed up.
const usual_complaints: List<List<Mark>> = [
  [:smoke],
  [:black_smoke],
  [:white_smoke],
  [:rattle],
  [:black_smoke_and_rattle],
  [:p0001],
  [:smoke, :p0001],
  [:black_smoke, :p0001],
  [:rattle, :p0001],
  [:smoke, :rattle, :p0001],
  [:black_smoke_and_rattle, :p0001],
  [:smoke, :p0002],
  [:white_smoke, :p0002],
  [:rattle, :p0002],
]

test "the plain version agrees for every three usual complaints in a row" {
  terms = each<List<Term>>(
    [Term { wording: :p0001 }],
    [Term { wording: :rattle }],
    [Term { wording: :black_smoke }],
    [Term { wording: :black_smoke }, Term { wording: :p0001 }],
    [Term { wording: :black_smoke, other: :p0001 }],
  )
  for first in usual_complaints {
    for second in usual_complaints {
      for third in usual_complaints {
        jobs = [(first, Part.hose), (second, Part.turbo), (third, Part.filter)].map(
          ((marks, part)) => Job { driven: 1, marks, parts: [part] }
        )
        expect_same_tallies(Workshop { jobs }, Question { terms, distance: 2 })
      }
    }
  }
}
