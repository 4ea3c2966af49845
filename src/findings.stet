// Answers the mechanic's question: what was tried for this fault on similar trucks, and did it hold?
part proofs/findings_terms, proofs/findings

import ./episodes { Distance, Episode, Step, Verdict }
import ./history { History, Truck, Visit }
import ./period { Period, is_during }
import ./ranking { Attempt, Repair }
import ./search { Search }
import ./similar { Scope }

// An episode, and its truck's position in the history.
pub data Case { truck: Size, episode: Episode }

pub data Findings { cases: List<Case>, repairs: List<Repair> }

// The period only chooses which attempts count. Episodes and verdicts come from the whole history,
// since a repair has failed even if the fault came back after the period.
pub fn find(
  past: History,
  search: Search,
  scope: Scope,
  distance: Distance,
  period: Period = Period {},
) -> Findings {
  // Each attempt that's counted is a real visit to a similar truck, with just those parts, which
  // were fitted in the period, and its verdict is sound.
  claim every repair in result.repairs {
    every attempt in repair.attempts {
      attempt.parts == repair.parts and is_on_record(attempt, result.cases, past, period)
    }
  }

  claim every found in result.cases { is_fair(found, past, search, scope, distance) }

  claim every found in result.cases {
    is_in_period(found.episode.steps, past.trucks[found.truck], period)
  }

  // Every episode in the period, on a similar truck, that has all the terms is listed, and just
  // once.
  claim every at, truck in past.trucks {
    if episodes.all_of(truck, search, distance) returns own {
      lists_wanted(result.cases, at, own, past, search, scope, period)
    }
  }

  claim is_in_order(result.cases)

  // So however visits are joined into episodes, one that has every term itself is never left out
  // if its repair was made in the period, or the period has all of its truck's visits.
  claim finds_full_matches(result.cases, past, search, scope, period)

  // Held, failed and undecided add up to all the visits in those episodes at which anything was
  // done in the period.
  claim result.repairs.sum(repair => repair.held + repair.failed + repair.undecided)
    == result.cases.sum(found => repair_visits(found, past, period))

  // Each repair has one row, whose numbers count the visits with just its parts.
  claim ranking.has_each_once(result.repairs)
  claim every repair in result.repairs {
    repair.held == tally(result.cases, past, period, repair.parts, :held)
      and repair.failed == tally(result.cases, past, period, repair.parts, :failed)
      and repair.undecided == tally(result.cases, past, period, repair.parts, :undecided)
  }

  claim ranking.is_ranked(result.repairs)

  var cases = find_cases(past, search, scope, distance)
  cases.retain(found => found.falls_in(period, past))
  attempts = attempts_in(cases, past, period)
  repairs = ranking.rank(attempts)
  prove every repair in repairs {
    every verdict: Verdict {
      repair.attempts.count(attempt => attempt.verdict == verdict)
        == count_of(attempts, repair.parts, verdict)
    }
  } by {
    counts_agree(repair.attempts, attempts, repair.parts)
  }

  Findings { repairs, cases }
}

// Returns the episodes of the whole history, and `find` then keeps those in its period. So the
// claims here and on `cases_of` give `Period {}`, which has every day, to the terms that `find`
// shares.
fn find_cases(past: History, search: Search, scope: Scope, distance: Distance) -> List<Case> {
  claim every found in result { is_fair(found, past, search, scope, distance) }
  claim every at, truck in past.trucks {
    if episodes.all_of(truck, search, distance) returns own {
      lists_wanted(result, at, own, past, search, scope, Period {})
    }
  }

  claim is_in_order(result)
  claim finds_full_matches(result, past, search, scope, Period {})

  var cases = List<Case>()
  for at, truck in past.trucks {
    invariant every found in cases {
      found.truck < at and is_fair(found, past, search, scope, distance)
    }

    if scope.includes(truck.vehicle) { cases.append(cases_of(at, past, search, scope, distance)) }
  }

  cases
}

// Returns the episodes of the truck at that position that have every term, whatever their dates.
fn cases_of(
  at: Size,
  past: History,
  search: Search,
  scope: Scope,
  distance: Distance,
) -> List<Case> {
  proved require at < past.trucks.size and scope.includes(past.trucks[at].vehicle)
  claim every found in result {
    found.truck == at and is_fair(found, past, search, scope, distance)
  }

  claim is_in_order(result)
  claim lists_full_matches(result, at, past, search, scope, Period {})
  claim if episodes.all_of(past.trucks[at], search, distance) returns own {
    lists_wanted(result, at, own, past, search, scope, Period {})
  }

  truck = past.trucks[at]
  var cases = List<Case>()
  for episode in episodes.all_of(truck, search, distance) {
    if episode.has_all_terms(truck) { cases.push(Case { truck: at, episode }) }
  }

  cases
}

// An episode goes with its repairs. One in which nothing was done goes by the days of its visits.
fn Case.falls_in(self, period: Period, past: History) -> Bool {
  require @truck < past.trucks.size
  claim result == is_in_period(@episode.steps, past.trucks[@truck], period)

  visits = past.trucks[@truck].visits
  if @episode.steps.all(step => visits[step.at].parts.is_empty()) {
    return @episode.steps.any(step => period.includes(visits[step.at].date))
  }

  @episode.steps.any(step => visits[step.at].has_repair_in(period))
}

// A visit at which nothing was done can show that a fault came back, but isn't an attempt.
fn attempts_in(cases: [Case], past: History, period: Period) -> List<Attempt> {
  claim every attempt in result { is_on_record(attempt, cases, past, period) }
  claim result == attempts_of(cases, past, period)

  claim result.size == cases.sum(found => repair_visits(found, past, period))
  claim every parts: List<Text> {
    every verdict: Verdict {
      count_of(result, parts, verdict) == tally(cases, past, period, parts, verdict)
    }
  }

  var attempts = List<Attempt>()
  for at, found in cases {
    for position, step in found.episode.steps {
      invariant attempts
        == attempts_of(cases[..at], past, period)
          + attempts_at(at, found.truck, found.episode.steps[..position], past, period)
      invariant every wanted: List<Text> {
        every verdict: Verdict {
          count_of(attempts, wanted, verdict)
            == tally(cases[..at], past, period, wanted, verdict) + tally_in(
              found.truck,
              found.episode.steps[..position],
              past,
              period,
              wanted,
              verdict,
            )
        }
      }

      visit = past.trucks[found.truck].visits[step.at]
      if visit.has_repair_in(period) {
        attempts.push(Attempt { parts: visit.parts, verdict: step.verdict, case: at })
      }
    }
  }

  attempts
}

// A period that covers the whole history gives the same list as no period.
pub proof fn covering_changes_nothing(
  past: History,
  search: Search,
  scope: Scope,
  distance: Distance,
  period: Period,
) {
  require every truck in past.trucks { covers(period, truck) }

  claim if find(past, search, scope, distance, period) returns within
      and find(past, search, scope, distance, Period {}) returns all {
    within == all
  }

  if find_cases(past, search, scope, distance) returns cases {
    prove every found in cases {
      is_in_period(found.episode.steps, past.trucks[found.truck], period)
        and is_in_period(found.episode.steps, past.trucks[found.truck], Period {})
    }

    same_attempts(cases, past, period)
  }
}
