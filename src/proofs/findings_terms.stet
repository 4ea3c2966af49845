// The terms that findings.stet's claims use.
part of findings

spec fn is_fair(found: Case, past: History, search: Search, scope: Scope, distance: Int) -> Bool {
  found.truck < past.trucks.size
    and scope.includes(past.trucks[found.truck].vehicle)
    and episodes.has_every_term(found.episode.steps, past.trucks[found.truck], search)
    and episodes.is_one_fault(found.episode.steps, past.trucks[found.truck], search, distance)
    and episodes.misses_no_return(found.episode.steps, past.trucks[found.truck], search, distance)
    and every step in found.episode.steps {
      episodes.is_sound(step, past.trucks[found.truck], search, distance)
    }
}

spec fn is_counted(visit: Visit, period: Period) -> Bool {
  visit.parts.size > 0 and is_during(visit.repair_date, period)
}

// One of its repairs was made in the period, or it had none and one of its visits was.
spec fn is_in_period(steps: [Step], truck: Truck, period: Period) -> Bool {
  (any step in steps {
    truck.visits.get(step.at) is some(visit) and is_counted(visit, period)
  })
    or ((every step in steps {
      truck.visits.get(step.at) is some(visit) and visit.parts.size == 0
    })
      and any step in steps {
        truck.visits.get(step.at) is some(visit) and is_during(visit.date, period)
      })
}

spec fn covers(period: Period, truck: Truck) -> Bool {
  every visit in truck.visits {
    is_during(if visit.parts.size > 0 { visit.repair_date } else { visit.date }, period)
  }
}

spec fn lists_wanted(
  cases: [Case],
  at: Int,
  own: [Episode],
  past: History,
  search: Search,
  scope: Scope,
  period: Period,
) -> Bool {
  truck = past.trucks.get(at) else return false
  every episode in own {
    if scope.includes(truck.vehicle)
        and episodes.has_every_term(episode.steps, truck, search)
        and is_in_period(episode.steps, truck, period) {
      any found in cases { found.truck == at and found.episode == episode }
    }
  }
}

// Truck by truck, and no two share a visit.
spec fn is_in_order(cases: [Case]) -> Bool {
  every later in 0..cases.size {
    every earlier in 0..later {
      cases[earlier].truck < cases[later].truck
        or (cases[earlier].truck == cases[later].truck
          and episodes.is_before(cases[earlier].episode, cases[later].episode))
    }
  }
}

spec fn finds_full_matches(
  cases: [Case],
  past: History,
  search: Search,
  scope: Scope,
  period: Period,
) -> Bool {
  every truck in 0..past.trucks.size {
    lists_full_matches(cases, truck, past, search, scope, period)
  }
}

spec fn lists_full_matches(
  cases: [Case],
  truck: Int,
  past: History,
  search: Search,
  scope: Scope,
  period: Period,
) -> Bool {
  record = past.trucks.get(truck) else return false
  every at, visit in record.visits {
    if scope.includes(record.vehicle)
        and (is_counted(visit, period) or covers(period, record))
        and search.terms.size > 0
        and every term in search.terms { term.finds(visit) } {
      any found in cases {
        found.truck == truck and any step in found.episode.steps { step.at == at }
      }
    }
  }
}

spec fn repair_visits(found: Case, past: History, period: Period) -> Int {
  truck = past.trucks.get(found.truck) else return 0
  found.episode.steps.count(
    step => truck.visits.get(step.at) is some(visit) and is_counted(visit, period)
  )
}

spec fn tally(
  cases: [Case],
  past: History,
  period: Period,
  parts: [Text],
  verdict: Verdict,
) -> Int {
  cases.sum(found => tally_in(found.truck, found.episode.steps, past, period, parts, verdict))
}

spec fn tally_in(
  at: Int,
  steps: [Step],
  past: History,
  period: Period,
  parts: [Text],
  verdict: Verdict,
) -> Int {
  truck = past.trucks.get(at) else return 0
  steps.count(
    step => step.verdict == verdict
      and truck.visits.get(step.at) is some(visit)
      and is_counted(visit, period)
      and visit.parts == parts
  )
}

spec fn count_of(attempts: [Attempt], parts: [Text], verdict: Verdict) -> Int {
  attempts.count(attempt => attempt.parts == parts and attempt.verdict == verdict)
}

spec fn is_on_record(attempt: Attempt, cases: [Case], past: History, period: Period) -> Bool {
  found = cases.get(attempt.case) else return false
  truck = past.trucks.get(found.truck) else return false
  any step in found.episode.steps {
    step.verdict == attempt.verdict
      and step.at < truck.visits.size
      and truck.visits[step.at].parts == attempt.parts
      and is_counted(truck.visits[step.at], period)
  }
}
