// The terms that history.stet's claims use. They share no code with the joining that they check.
part of history

// From the start of one to the end of the other.
spec fn spans_at_most_200(first: Visit, last: Visit) -> Bool { last.left - first.arrived <= 200 }

// One visit has all of the row's complaints and parts.
pub spec fn is_recorded(row: Visit, visits: [Visit]) -> Bool {
  is_bare(row) or any visit in visits { is_within(row, visit) }
}

spec fn is_within(row: Visit, visit: Visit) -> Bool {
  (every sign in row.signs { visit.signs.has(sign) })
    and every part in row.parts { visit.parts.has(part) }
}

spec fn is_bare(visit: Visit) -> Bool { visit.signs.size == 0 and visit.parts.size == 0 }

spec fn is_latest_stay(visits: [Visit], at: Int) -> Bool {
  0 <= at < visits.size
    and not is_bare(visits[at])
    and every later in at + 1..visits.size { is_bare(visits[later]) }
}

// The visit has all that's in the job and in the visits from `start` on, and nothing else.
spec fn is_made_of(visit: Visit, visits: [Visit], start: Int, job: Visit) -> Bool {
  first = visits.get(start) else return visit == job
  visit.arrived == first.arrived
    and visit.left == job.left
    and is_dated_by_first_job(visit, visits, start, job)
    and visit.last_date == job.last_date
    and is_dated_by_last_repair(visit, visits, start, job)
    and has_all_of(visit, job)
    and (every at in start..visits.size { has_all_of(visit, visits[at]) })
    and (every number in visit.job_numbers {
      job.job_numbers.has(number)
        or any at in start..visits.size { visits[at].job_numbers.has(number) }
    })
    and (every sign in visit.signs {
      job.signs.has(sign) or any at in start..visits.size { visits[at].signs.has(sign) }
    })
    and every part in visit.parts {
      job.parts.has(part) or any at in start..visits.size { visits[at].parts.has(part) }
    }
}

// It has the date of its first complaint or repair. With neither, it has that of its first reading.
spec fn is_dated_by_first_job(visit: Visit, visits: [Visit], start: Int, job: Visit) -> Bool {
  first = visits.get(start) else return visit.date == job.date
  (every at in start..visits.size {
    if not is_bare(visits[at]) and are_bare(visits, start, at) { visit.date == visits[at].date }
  })
    and if are_bare(visits, start, visits.size) {
      visit.date == if is_bare(job) { first.date } else { job.date }
    }
}

// Its repair has the date of the last of them that has parts.
spec fn is_dated_by_last_repair(visit: Visit, visits: [Visit], start: Int, job: Visit) -> Bool {
  if job.parts.size > 0 { return visit.repair_date == job.repair_date }
  every at, piece in visits {
    if at >= start
        and piece.parts.size > 0
        and every later in at + 1..visits.size { visits[later].parts.size == 0 } {
      visit.repair_date == piece.repair_date
    }
  }
}

spec fn are_bare(visits: [Visit], from: Int, until: Int) -> Bool {
  every at, visit in visits {
    if from <= at < until { is_bare(visit) }
  }
}

spec fn has_all_of(visit: Visit, piece: Visit) -> Bool {
  is_within(piece, visit) and every number in piece.job_numbers { visit.job_numbers.has(number) }
}

spec fn is_union<T: Exact + Equal>(all: [T], first: [T], second: [T]) -> Bool {
  (every item in first + second { all.has(item) })
    and every item in all { first.has(item) or second.has(item) }
}

spec fn is_on_one_job(visit: Visit, job: Visit) -> Bool {
  any number in job.job_numbers { visit.job_numbers.has(number) }
}

// One of the two is work with no complaint of its own.
spec fn is_across_road_test(visit: Visit, job: Visit) -> Bool {
  if not spans_at_most_200(visit, job) { return false }
  if job.signs.size > 0 { return visit.signs.size == 0 and is_on_one_job(visit, job) }
  job.parts.size > 0 and (job.date == visit.last_date or is_on_one_job(visit, job))
}

spec fn needs_job_number(visits: [Visit], at: Int, job: Visit) -> Bool {
  visit = visits.get(at) else return false
  (job.arrived > visit.left and visit.signs.size > 0 and job.signs.size > 0)
    or any later in at + 1..visits.size { not is_bare(visits[later]) }
}

// A complaint is reported again after the truck has moved, or on a later day under a new job
// number.
spec fn is_return(visit: Visit, job: Visit) -> Bool {
  is_repeat(visit, job)
    and (job.arrived > visit.left
      or (job.date != visit.date
        and job.date != visit.last_date
        and job.job_numbers.size > 0
        and not is_on_one_job(visit, job)))
}

spec fn is_repeat(earlier: Visit, later: Visit) -> Bool {
  any sign in later.signs {
    any before in earlier.signs { before.repeats(sign) }
  }
}

// One of the visits from `start` on repeats a complaint of another.
spec fn has_repeat(visits: [Visit], start: Int) -> Bool {
  any later in 0..visits.size {
    any earlier in 0..later {
      earlier >= start and is_repeat(visits[earlier], visits[later])
    }
  }
}

spec fn comes_back(visits: [Visit], at: Int, job: Visit) -> Bool {
  visit = visits.get(at) else return false
  is_repeat(visit, job) or any later in at + 1..visits.size { is_repeat(visit, visits[later]) }
}
