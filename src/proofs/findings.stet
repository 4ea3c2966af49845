// Lemmas about the attempts that `find` counts.
part of findings

proof fn counts_agree(own: [Attempt], all: [Attempt], parts: [Text]) {
  require own == all.filter(attempt => attempt.parts == parts)
  claim every verdict: Verdict {
    own.count(attempt => attempt.verdict == verdict) == count_of(all, parts, verdict)
  }
}

proof fn same_attempts(cases: [Case], past: History, period: Period) {
  require every truck in past.trucks { covers(period, truck) }
  claim attempts_of(cases, past, period) == attempts_of(cases, past, Period {})

  if cases.last() is some(last) {
    same_attempts(cases[..cases.size - 1], past, period)
    same_attempts_at(cases.size - 1, last.truck, last.episode.steps, past, period)
  }
}

proof fn same_attempts_at(case: Int, truck: Int, steps: [Step], past: History, period: Period) {
  require every record in past.trucks { covers(period, record) }
  claim attempts_at(case, truck, steps, past, period)
    == attempts_at(case, truck, steps, past, Period {})

  if steps.size > 0 {
    same_attempts_at(case, truck, steps[..steps.size - 1], past, period)
  }
}

// The very list that `attempts_in` makes, so that two periods can be compared.
spec fn attempts_of(cases: [Case], past: History, period: Period) -> [Attempt] {
  last = cases.last() else return []
  attempts_of(cases[..cases.size - 1], past, period)
    + attempts_at(cases.size - 1, last.truck, last.episode.steps, past, period)
}

spec fn attempts_at(
  case: Int,
  truck: Int,
  steps: [Step],
  past: History,
  period: Period,
) -> [Attempt] {
  last = steps.last() else return []
  before = attempts_at(case, truck, steps[..steps.size - 1], past, period)
  record = past.trucks.get(truck) else return before
  visit = record.visits.get(last.at) else return before
  position = Size.of(case) else return before
  if not is_counted(visit, period) { return before }
  before + [Attempt { parts: visit.parts, verdict: last.verdict, case: position }]
}
