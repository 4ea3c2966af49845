// The workshop's past jobs: each truck, and its visits in order.
part proofs/history_terms, proofs/history

import time
import ./glossary { Glossary }
import ./period { Period }
import ./signs { Sign }

// In kilometers or miles, whichever the history uses.
pub type Odometer = Int where it >= 0

// How far a visit's last reading may be beyond its first.
const longest_road_test = 200

pub data Vehicle { make: Text, model: Text, engine: Text }

pub fn Vehicle.name(self) -> Text {
  [@make, @model, @engine].filter(part => not part.is_empty()).join(" ")
}

// One stay in the workshop. With no signs and no parts, it's just an odometer reading.
//
// What a stay is made of has this type too, so that `joined` can join any two. A Visit that's named
// `row` is one row of the file, and a `job` is a truck's rows with one day, reading and job number.
// Only those in a Truck are whole stays.
pub data Visit {
  // The day of its first complaint or repair, or else of its first reading, and its last day.
  date: time.Date,
  last_date: time.Date,
  // The day that its last part was fitted, if it has parts. That may be neither of those.
  repair_date: time.Date,
  job_numbers: List<Text>,
  // The odometer on arriving and on leaving, which differ after a road test.
  arrived: Odometer,
  left: Odometer,
  signs: List<Sign>,
  // Those that were reported before its last day.
  earlier_signs: List<Sign> = [],
  // All that was replaced or done, sorted and with no repeats, so that equal repairs are equal
  // lists.
  parts: List<Text>,
  // Work that isn't a repair. It's only for showing, and decides nothing.
  routine: List<Text> = [],
} where arrived <= left

pub fn Visit.has_repair_in(self, period: Period) -> Bool {
  not @parts.is_empty() and period.includes(@repair_date)
}

pub type Truck {
  pub readonly name: Text,
  pub readonly vehicle: Vehicle,
  pub readonly visits: List<Visit> = [],
}
  // The odometer never runs backward.
  claim every later in 0..@visits.size {
    every earlier in 0..later { @visits[earlier].left <= @visits[later].arrived }
  }

  // However its rows were joined, no visit spans more than 200.
  claim every visit in @visits { spans_at_most_200(visit, visit) }

pub fn Truck.new(name: Str, vehicle: Vehicle) -> Truck { Truck { name, vehicle } }

pub data OdometerRanBackward { previous: Odometer }

// Adds the rows that share a day and a reading. Their order in the file means nothing, so each
// job's rows are taken together. A job that's in the latest visit is finished first, and then
// complaints come before other work, which would otherwise draw a return into the visit before it.
pub fn Truck.add_tied(edit self, take rows: List<Visit>) {
  require every row in rows { row.is_at(rows[0].arrived) }
  claim if succeeds {
    every row in old rows { is_recorded(row, @visits) }
  }

  claim if succeeds {
    every visit in old @visits { is_recorded(visit, @visits) }
  }

  var jobs = by_job(rows)
  spec unsorted = jobs
  if jobs.size > 1 {
    jobs.sort_by(job => (not @is_working_on(job), job.signs.is_empty(), job.job_numbers))
  }

  spec sorted = jobs
  for at, job in take jobs {
    invariant every done in sorted[..at] { is_recorded(done, @visits) }

    @add(job)
  }

  prove every row in old rows { is_recorded(row, @visits) } by {
    stays_recorded(row, unsorted, @visits)
  }
}

fn by_job(take rows: List<Visit>) -> List<Visit> {
  proved require every row in rows { row.is_at(rows[0].arrived) }
  claim every job in result { job.arrived == job.left }
  claim every row in old rows { is_recorded(row, result) }

  var jobs = List<Visit>()
  for done, row in take rows {
    invariant every job in jobs { job.is_at((old rows)[0].arrived) }
    invariant every earlier in (old rows)[..done] { is_recorded(earlier, jobs) }

    spec before = jobs
    match jobs.find_where(job => job.job_numbers == row.job_numbers) {
      some(at) => jobs[at] = joined(jobs[at], row)
      none => jobs.push(row)
    }

    prove every at, job in before { is_within(job, jobs[at]) }
    prove every earlier in (old rows)[..done] { is_recorded(earlier, jobs) } by {
      stays_recorded(earlier, before, jobs)
    }
  }

  jobs
}

fn Truck.is_working_on(self, job: Visit) -> Bool {
  @visits.last_where(visit => not visit.is_just_reading()) is some(last) and last.shares_job(job)
}

// Adds a job that comes after all the others, as a new visit or as more of the last ones.
pub fn Truck.add(edit self, take job: Visit) {
  proved require spans_at_most_200(job, job)
  claim fails == ((old @visits).last() is some(last) and job.arrived < last.left)

  claim if fails { @visits == old @visits }
  claim if succeeds { is_recorded(job, @visits) }
  claim if succeeds {
    every visit in old @visits { is_recorded(visit, @visits) }
  }

  // The last visit is just the job and the visits that it joined. The others are unchanged.
  claim if succeeds {
    1 <= @visits.size <= (old @visits).size + 1
      and is_made_of(@visits[@visits.size - 1], old @visits, @visits.size - 1, job)
      and every at in 0..@visits.size - 1 { @visits[at] == (old @visits)[at] }
  }

  // Parts that were fitted without the truck moving share a visit, unless a fault was reported on
  // another day under a new job number.
  claim if succeeds
      and (old @visits).last() is some(last)
      and job.arrived == last.left
      and spans_at_most_200(last, job)
      and (job.date == last.date
        or job.signs.is_empty()
        or job.job_numbers.is_empty()
        or is_on_one_job(last, job)) {
    @visits.size <= (old @visits).size
      and every part in last.parts + job.parts { @visits[@visits.size - 1].parts.has(part) }
  }

  // So do parts that were fitted before and after a road test, whatever readings lie between.
  claim if succeeds {
    every at, visit in old @visits {
      if is_latest_stay(old @visits, at) and is_across_road_test(visit, job) {
        @visits.size <= at + 1
          and every part in visit.parts + job.parts { @visits[@visits.size - 1].parts.has(part) }
      }
    }
  }

  // Only the 200 or a repeated complaint keeps parts from an earlier visit with their job number.
  claim if succeeds and job.parts.size > 0 {
    every at in 0..@visits.size - 1 {
      if is_on_one_job(@visits[at], job) and spans_at_most_200(@visits[at], job) {
        has_repeat(@visits, at)
      }
    }
  }

  // A return is never hidden in the visit whose repair it shows to have failed.
  claim if succeeds {
    every at, visit in old @visits {
      if is_return(visit, job) { at < @visits.size - 1 }
    }
  }

  // Nor is one that already has a visit of its own.
  claim if succeeds { not has_repeat(old @visits, @visits.size - 1) }

  // Only parts reach back past another visit, or bring a new complaint to one that had a complaint
  // before the truck moved. The visit that they join has their job number.
  claim if succeeds {
    every at in @visits.size - 1..(old @visits).size {
      if needs_job_number(old @visits, at, job) {
        job.parts.size > 0 and is_on_one_job((old @visits)[@visits.size - 1], job)
      }
    }
  }

  if @visits.last() is some(last) and job.arrived < last.left {
    fail OdometerRanBackward { previous: last.left }
  }

  start = @start_of_job(job, continued_by(job, @visits) else @visits.size)
  visit = all_joined(@visits, start, job)
  @visits.truncate(start)
  @visits.push(visit)

  // A repeat that stopped the job's parts is still between two visits.
  prove every at in 0..start {
    if comes_back(old @visits, at, old job) { has_repeat(@visits, at) }
  }
}

// Returns the position of the visit that the job is more of. A road test may have a row of its own,
// which mustn't come between the parts that were fitted before and after it.
fn continued_by(job: Visit, visits: [Visit]) -> Size? {
  if not job.is_just_reading()
      and visits.find_last_where(visit => not visit.is_just_reading()) is some(at)
      and continues(visits[at], job) {
    return at
  }

  if continues(try visits.last(), job) { visits.size - 1 } else { none }
}

// Returns the position of the first visit that the job joins, given that it's one with those from
// `continued` on. Its parts also join earlier visits with its number, and whatever lies between.
// That stops at a complaint that was repeated, since the repair before it didn't cure it.
fn Truck.start_of_job(self, job: Visit, continued: Size) -> Size {
  require continued <= @visits.size
  claim result <= continued
  claim if result < continued {
    job.parts.size > 0
      and is_on_one_job(@visits[result], job)
      and spans_at_most_200(@visits[result], job)
  }

  claim every at in result..continued { not comes_back(@visits, at, job) }
  claim every at in 0..result {
    if job.parts.size > 0
        and is_on_one_job(@visits[at], job)
        and spans_at_most_200(@visits[at], job) {
      any between in at..result { comes_back(@visits, between, job) }
    }
  }

  var start = continued
  if job.parts.is_empty() or job.job_numbers.is_empty() { return start }
  for at in reverse 0..continued {
    visit = @visits[at]
    if not visit.can_last_until(job) { break }

    // Where an odometer is stuck, any number of visits are within reach, so look for a repeat now.
    if visit.left == job.left and @is_any_repeated(at, at + 1, job) { break }
    if visit.shares_job(job) {
      if @is_any_repeated(at, start, job) { break }
      start = at
    }
  }

  start
}

// Returns whether a visit in that range has a complaint that a later one or the job repeats.
fn Truck.is_any_repeated(self, from: Size, until: Size, job: Visit) -> Bool {
  require until <= @visits.size
  claim result == any at in from..until { comes_back(@visits, at, job) }

  for at in from..until {
    visit = @visits[at]
    if job.repeats(visit) or @visits[at + 1..].any(later => later.repeats(visit)) { return true }
  }

  false
}

// Exports often have a row for each part, and those parts mustn't look like separate repairs.
fn continues(visit: Visit, job: Visit) -> Bool {
  if not visit.can_last_until(job) { return false }
  is_same_job = visit.shares_job(job)
  if job.arrived == visit.left {
    return is_same_job or job.date == visit.date or not reopens(visit, job)
  }

  is_same_stay = is_same_job or job.date == visit.last_date
  (is_same_stay and job.is_just_work()) or (is_same_job and visit.is_just_work())
}

// A truck that still won't start the next morning has come back without moving. Only its job number
// tells that from the second day of one repair.
fn reopens(visit: Visit, job: Visit) -> Bool {
  not job.job_numbers.is_empty()
    and job.signs.any(sign => visit.signs_before(job.date).any(earlier => earlier.repeats(sign)))
}

// `day` is the visit's last day, or a later one.
fn Visit.signs_before(self, day: time.Date) -> [Sign] {
  if day == @last_date { @earlier_signs } else { @signs }
}

fn Visit.can_last_until(self, job: Visit) -> Bool { job.left - @arrived <= longest_road_test }

fn Visit.repeats(self, earlier: Visit) -> Bool {
  claim result == is_repeat(earlier, self)

  @signs.any(sign => earlier.signs.any(before => before.repeats(sign)))
}

fn Visit.is_at(self, reading: Odometer) -> Bool { @arrived == reading and @left == reading }

fn Visit.shares_job(self, other: Visit) -> Bool {
  other.job_numbers.any(number => @job_numbers.has(number))
}

fn Visit.is_just_reading(self) -> Bool { @signs.is_empty() and @parts.is_empty() }

fn Visit.is_just_work(self) -> Bool { @signs.is_empty() and not @parts.is_empty() }

// Makes one visit of those from `start` on, and the job.
fn all_joined(visits: [Visit], start: Size, take job: Visit) -> Visit {
  require start <= visits.size
  claim is_made_of(result, visits, start, old job)

  var whole = job
  for at in reverse start..visits.size {
    invariant is_made_of(whole, visits, at, old job)

    whole = joined(visits[at], whole)
  }

  whole
}

fn joined(visit: Visit, job: Visit) -> Visit {
  Visit {
    date: if visit.is_just_reading() and not job.is_just_reading() { job.date } else { visit.date },
    last_date: job.last_date,
    repair_date: if job.parts.is_empty() { visit.repair_date } else { job.repair_date },
    job_numbers: union(visit.job_numbers, job.job_numbers),
    arrived: visit.arrived,
    left: job.left,
    signs: union(visit.signs, job.signs),
    earlier_signs: union(visit.signs_before(job.last_date), job.earlier_signs),
    parts: union(visit.parts, job.parts).sorted(),
    routine: union(visit.routine, job.routine),
  }
}

fn union<T: Equal + Copy>(first: [T], second: [T]) -> List<T> {
  claim is_union(result, first, second)

  var all = copy first
  for item in second { all.push_unique(item) }
  all
}

// A search has to be read with the glossary that the jobs were read with.
pub data History { trucks: List<Truck>, glossary: Glossary }
