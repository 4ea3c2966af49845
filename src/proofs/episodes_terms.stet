// The terms that episodes.stet's claims use. They say afresh what the fault is, and don't call
// Fault's methods, so that one slip can't change both.
part of episodes

// The truck has been seen at least that far beyond where the visit ended.
pub spec fn has_covered(truck: Truck, at: Int, distance: Int) -> Bool {
  any seen in truck.visits { seen.left - truck.visits[at].left >= distance }
}

pub spec fn is_soon_after(truck: Truck, at: Int, later: Int, distance: Int) -> Bool {
  at < later < truck.visits.size and truck.visits[later].arrived - truck.visits[at].left <= distance
}

// What a mechanic relies on, whatever other signs are taken for the fault.
pub spec fn is_sound(step: Step, truck: Truck, search: Search, distance: Int) -> Bool {
  step.at < truck.visits.size and match step.verdict {
    :held => has_covered(truck, step.at, distance) and stayed_away(truck, step.at, search, distance)
    :undecided =>
      not has_covered(truck, step.at, distance) and stayed_away(truck, step.at, search, distance)
    :failed => any later in 0..truck.visits.size {
      is_soon_after(truck, step.at, later, distance) and not truck.visits[later].signs.is_empty()
    }
  }
}

spec fn stayed_away(truck: Truck, at: Int, search: Search, distance: Int) -> Bool {
  every later in 0..truck.visits.size {
    if is_soon_after(truck, at, later, distance) {
      every sign in truck.visits[later].signs { not search.resembles(sign) }
    }
  }
}

// The steps are in order, and skip no report of what was typed.
spec fn is_whole(steps: [Step], truck: Truck, search: Search) -> Bool {
  (every later in 0..steps.size {
    every earlier in 0..later { steps[earlier].at < steps[later].at }
  })
    and every at in 0..truck.visits.size {
      if steps.size > 0
          and steps[0].at <= at <= steps[steps.size - 1].at
          and search.finds(truck.visits[at]) {
        any step in steps { step.at == at }
      }
    }
}

// The fault's own codes, once it has been through these steps.
spec fn own_codes(steps: [Step], truck: Truck, search: Search) -> [Sign] {
  last = steps.last() else return []
  before = own_codes(steps[..steps.size - 1], truck, search)
  visit = truck.visits.get(last.at) else return before
  before + new_codes(visit, before, search)
}

spec fn new_codes(visit: Visit, known: [Sign], search: Search) -> [Sign] {
  visit.signs.filter(sign => is_own_code(sign, visit, known, search))
}

// A code that was neither typed nor known is only the fault's if the visit has no code that was,
// and shows the fault by a symptom. So one that's only stored beside the fault's own never is.
spec fn is_own_code(sign: Sign, visit: Visit, known: [Sign], search: Search) -> Bool {
  opaque
  if sign.kind is not :code { return false }
  if is_known_code(sign, known, search) { return true }
  (every other in visit.signs { not is_known_code(other, known, search) })
    and any other in visit.signs { other.kind is :symptom and is_fault(other, known, search) }
}

spec fn is_known_code(sign: Sign, known: [Sign], search: Search) -> Bool {
  sign.kind is :code and (search.matches(sign) or is_like(sign, known))
}

spec fn is_fault(sign: Sign, codes: [Sign], search: Search) -> Bool {
  search.resembles(sign) or any code in codes { is_that_code(sign, code) }
}

// A symptom with no number may be just the lamp that a maker's code names, which other codes light.
spec fn is_that_code(sign: Sign, code: Sign) -> Bool {
  sign.covers(code) or (code.covers(sign) and (sign.kind is :code or sign.has_number()))
}

spec fn shows_fault(visit: Visit, codes: [Sign], search: Search) -> Bool {
  (any sign in visit.signs { is_fault(sign, codes, search) })
    or (not has_code(visit) and has_like(visit, codes))
}

spec fn written_beside(steps: [Step], truck: Truck, search: Search) -> [Sign] {
  last = steps.last() else return []
  before = written_beside(steps[..steps.size - 1], truck, search)
  visit = truck.visits.get(last.at) else return before
  before + visit.signs.filter(sign => is_beside_code(sign, visit, before, search))
}

// A symptom beside a code, or a rewording of one, at a visit where no symptom is what was typed in
// more or less detail. So the other half of a sentence that has what was typed can't get in.
spec fn is_beside_code(sign: Sign, visit: Visit, before: [Sign], search: Search) -> Bool {
  opaque
  if sign.kind is :code { return false }
  (is_rewording(sign, before) or has_code(visit))
    and every other in visit.signs { other.kind is :code or not search.resembles(other) }
}

spec fn has_same_signs(some_signs: [Sign], others: [Sign]) -> Bool {
  (every sign in some_signs { others.has(sign) }) and every sign in others { some_signs.has(sign) }
}

spec fn has_like(visit: Visit, others: [Sign]) -> Bool {
  any sign in visit.signs { is_like(sign, others) }
}

spec fn has_code(visit: Visit) -> Bool {
  any sign in visit.signs { sign.kind is :code }
}

spec fn is_like(sign: Sign, others: [Sign]) -> Bool {
  any other in others { other.resembles(sign) }
}

spec fn has_rewording(visit: Visit, symptoms: [Sign]) -> Bool {
  any sign in visit.signs { is_rewording(sign, symptoms) }
}

spec fn is_rewording(sign: Sign, symptoms: [Sign]) -> Bool {
  any other in symptoms { other.repeats(sign) }
}

// The visit itself has something that was typed, or one of the fault's own codes. Only if it has no
// codes is something that the earlier steps had beside a code enough.
spec fn belongs(at: Int, earlier: [Step], truck: Truck, search: Search) -> Bool {
  opaque
  visit = truck.visits.get(at) else return false
  shows_fault(visit, own_codes(earlier, truck, search), search)
    or (not has_code(visit) and has_rewording(visit, written_beside(earlier, truck, search)))
}

// No repair is credited for another fault, since each step belongs. None is blamed for one, since
// only a further step within the distance fails it.
pub spec fn is_one_fault(steps: [Step], truck: Truck, search: Search, distance: Int) -> Bool {
  every at, step in steps {
    belongs(step.at, steps[..at], truck, search)
      and (step.verdict is :failed) == (at + 1 < steps.size)
      and if at + 1 < steps.size { is_soon_after(truck, step.at, steps[at + 1].at, distance) }
  }
}

// If what was typed or one of the fault's own codes comes back within the distance after a step,
// the next step is that visit or an earlier one. So neither comes back after a step that didn't
// fail.
pub spec fn misses_no_return(steps: [Step], truck: Truck, search: Search, distance: Int) -> Bool {
  steps.size > 0
    and is_clear(steps, truck.visits.size, truck, search, distance)
    and every next in 1..steps.size {
      is_clear(steps[..next], steps[next].at, truck, search, distance)
    }
}

// The fault isn't shown within the distance after the last of the steps, at any visit before
// `until`.
spec fn is_clear(steps: [Step], until: Int, truck: Truck, search: Search, distance: Int) -> Bool {
  opaque
  last = steps.last() else return true
  every later in 0..until {
    if is_soon_after(truck, last.at, later, distance) {
      not shows_fault(truck.visits[later], own_codes(steps, truck, search), search)
    }
  }
}

spec fn is_return(visit: Visit, fault: Fault) -> Bool {
  shows_fault(visit, fault.codes, fault.search)
    or (not has_code(visit) and has_rewording(visit, fault.beside_codes))
}

spec fn has_learned(after: Fault, before: Fault, visit: Visit) -> Bool {
  after.search == before.search
    and has_same_signs(after.codes, before.codes + new_codes(visit, before.codes, before.search))
    and every sign in after.beside_codes {
      before.beside_codes.has(sign)
        or (visit.signs.has(sign)
          and is_beside_code(sign, visit, before.beside_codes, before.search))
    }
}

pub spec fn Episode.is_for(self, search: Search) -> Bool { @fault.search == search }

pub spec fn is_before(earlier: Episode, later: Episode) -> Bool {
  every a in earlier.steps {
    every b in later.steps { a.at < b.at }
  }
}

pub spec fn has_every_term(steps: [Step], truck: Truck, search: Search) -> Bool {
  every term in search.terms {
    any step in steps {
      step.at < truck.visits.size and term.finds(truck.visits[step.at])
    }
  }
}
