// Joins a truck's repeat visits for one fault into episodes, and judges each visit.
part proofs/episodes

import ./history { Truck, Visit }
import ./search { Search }
import ./signs { Kind, Sign }

// How far a truck has to go without the fault.
pub type Distance = Int where it >= 1

pub type Verdict = held | failed | undecided

// What counts as the same fault: what was typed, and the signs that it has come with.
pub type Fault {
  search: Search,
  codes: List<Sign> = [],
  // Symptoms that are only the fault's because they were written beside one of its codes. Other
  // codes can light the same lamp.
  beside_codes: List<Sign> = [],
}

// Returns whether the sign is already the fault's. A code never is for resembling a symptom, since
// a maker's code may have a lamp's name in it, and the lamp would then be a return beside any other
// code.
fn Fault.has_sign(self, sign: Sign) -> Bool {
  if @search.matches(sign) or @has_code_like(sign) { return true }
  sign.kind is :symptom and @beside_codes.any(known => known.repeats(sign))
}

fn Fault.has_code_like(self, sign: Sign) -> Bool { @codes.any(known => known.resembles(sign)) }

// Returns whether the sign is a return, whatever else is at its visit. What was typed is one even
// in less detail, whether or not it has been reported yet. Resembling an earlier symptom isn't
// enough, since that may be vaguer than what was typed, or a sentence with another complaint in it.
// The lamp that one of the codes names isn't enough either, since other codes light it.
fn Fault.is_shown_by(self, sign: Sign) -> Bool {
  if @search.resembles(sign) { return true }
  if sign.kind is :code or sign.has_number() { return @has_code_like(sign) }
  @codes.any(known => sign.covers(known))
}

pub fn Fault.is_reported(self, visit: Visit) -> Bool {
  claim if @search.finds(visit) { result }
  claim result == is_return(visit, self)

  has_codes = visit.signs.any(sign => sign.kind is :code)
  visit.signs.any(sign => @is_shown_by(sign) or (not has_codes and @has_sign(sign)))
}

// Adds the signs of a visit at which the fault was reported.
fn Fault.learn(edit self, visit: Visit) {
  claim has_learned(self, old self, visit)

  // Each sign is judged by what was known before the visit, so their order doesn't matter.
  roles = visit.signs.map(sign => @role_of(sign, visit))
  for at, sign in visit.signs {
    match roles[at] {
      :code => @codes.push_unique(sign)
      :beside_code => @beside_codes.push_unique(sign)
      :nothing_new => {}
    }
  }
}

type Role = code | beside_code | nothing_new

fn Fault.role_of(self, sign: Sign, visit: Visit) -> Role {
  proved require visit.signs.has(sign)
  claim (result is :code) == is_own_code(sign, visit, @codes, @search)
  claim if result is :beside_code { is_beside_code(sign, visit, @beside_codes, @search) }

  if not @is_telling(sign, visit) { return :nothing_new }
  if sign.kind is :code { return :code }

  // A symptom that was typed, in more or less detail, is a return anyway, and the visit's others
  // are other complaints.
  has_typed = visit.signs.any(other => other.kind is :symptom and @search.resembles(other))
  if has_typed or @has_code_like(sign) { :nothing_new } else { :beside_code }
}

// If a symptom shows the fault, the visit's other symptoms are other complaints. If only a code
// does, any of them could be how the fault feels, and may be all that's written down next time. The
// same goes for codes.
fn Fault.is_telling(self, sign: Sign, visit: Visit) -> Bool {
  if @has_sign(sign) { return true }
  not @shows_in(visit, sign.kind)
    and visit.signs.any(other => other.kind != sign.kind and @is_shown_by(other))
}

fn Fault.shows_in(self, visit: Visit, kind: Kind) -> Bool {
  visit.signs.any(sign => sign.kind == kind and @has_sign(sign))
}

// A visit, by its position in the truck's visits, and what became of the fault afterward.
pub data Step { at: Size, verdict: Verdict }

// The fault came back after each step but the last.
pub data Episode { fault: Fault, steps: List<Step> }

// The truck has been seen at least that far beyond where the visit ended.
pub spec fn has_covered(truck: Truck, at: Int, distance: Int) -> Bool {
  any seen in truck.visits { seen.left - truck.visits[at].left >= distance }
}

pub spec fn is_soon_after(truck: Truck, at: Int, later: Int, distance: Int) -> Bool {
  at < later < truck.visits.size and truck.visits[later].arrived - truck.visits[at].left <= distance
}

// Returns the first visit at which the fault came back within the distance.
fn comeback(truck: Truck, at: Size, fault: Fault, distance: Distance) -> Size? {
  require at < truck.visits.size
  claim if result is some(first) {
    is_soon_after(truck, at, first, distance) and fault.is_reported(truck.visits[first])
  }

  claim every later in at + 1..(result else truck.visits.size) {
    not (is_soon_after(truck, at, later, distance) and fault.is_reported(truck.visits[later]))
  }

  for later in at + 1..truck.visits.size {
    if truck.visits[later].arrived - truck.visits[at].left > distance { break }
    if fault.is_reported(truck.visits[later]) { return later }
  }

  none
}

// How far the truck is known to have gone since a visit.
pub fn driven_since(truck: Truck, at: Size) -> Int {
  require at < truck.visits.size

  truck.visits[truck.visits.size - 1].left - truck.visits[at].left
}

// What a mechanic relies on, whatever other signs are taken for the fault.
pub spec fn is_sound(step: Step, truck: Truck, search: Search, distance: Int) -> Bool {
  step.at < truck.visits.size and match step.verdict {
    :held => has_covered(truck, step.at, distance) and stayed_away(truck, step.at, search, distance)
    :undecided =>
      not has_covered(truck, step.at, distance) and stayed_away(truck, step.at, search, distance)
    :failed => any later in 0..truck.visits.size {
      is_soon_after(truck, step.at, later, distance) and not truck.visits[later].signs.is_empty()
    }
  }
}

spec fn stayed_away(truck: Truck, at: Int, search: Search, distance: Int) -> Bool {
  every later in 0..truck.visits.size {
    if is_soon_after(truck, at, later, distance) {
      every sign in truck.visits[later].signs { not search.resembles(sign) }
    }
  }
}

// The steps are in order, and skip no report of what was typed.
spec fn is_whole(steps: [Step], truck: Truck, search: Search) -> Bool {
  (every later in 0..steps.size {
    every earlier in 0..later { steps[earlier].at < steps[later].at }
  })
    and every at in 0..truck.visits.size {
      if steps.size > 0
          and steps[0].at <= at <= steps[steps.size - 1].at
          and search.finds(truck.visits[at]) {
        any step in steps { step.at == at }
      }
    }
}

// The fault's own codes, once it has been through these steps.
spec fn own_codes(steps: [Step], truck: Truck, search: Search) -> [Sign] {
  last = steps.last() else return []
  before = own_codes(steps[..steps.size - 1], truck, search)
  visit = truck.visits.get(last.at) else return before
  before + new_codes(visit, before, search)
}

spec fn new_codes(visit: Visit, known: [Sign], search: Search) -> [Sign] {
  visit.signs.filter(sign => is_own_code(sign, visit, known, search))
}

// A code that was neither typed nor known is only the fault's if the visit has no code that was,
// and shows the fault by a symptom. So one that's only stored beside the fault's own never is.
spec fn is_own_code(sign: Sign, visit: Visit, known: [Sign], search: Search) -> Bool {
  opaque
  if sign.kind is not :code { return false }
  if is_known_code(sign, known, search) { return true }
  (every other in visit.signs { not is_known_code(other, known, search) })
    and any other in visit.signs { other.kind is :symptom and is_fault(other, known, search) }
}

spec fn is_known_code(sign: Sign, known: [Sign], search: Search) -> Bool {
  sign.kind is :code and (search.matches(sign) or is_like(sign, known))
}

spec fn is_fault(sign: Sign, codes: [Sign], search: Search) -> Bool {
  search.resembles(sign) or any code in codes { is_that_code(sign, code) }
}

// A symptom with no number may be just the lamp that a maker's code names, which other codes light.
spec fn is_that_code(sign: Sign, code: Sign) -> Bool {
  sign.covers(code) or (code.covers(sign) and (sign.kind is :code or sign.has_number()))
}

spec fn shows_fault(visit: Visit, codes: [Sign], search: Search) -> Bool {
  (any sign in visit.signs { is_fault(sign, codes, search) })
    or (not has_code(visit) and has_like(visit, codes))
}

spec fn written_beside(steps: [Step], truck: Truck, search: Search) -> [Sign] {
  last = steps.last() else return []
  before = written_beside(steps[..steps.size - 1], truck, search)
  visit = truck.visits.get(last.at) else return before
  before + visit.signs.filter(sign => is_beside_code(sign, visit, before, search))
}

// A symptom beside a code, or a rewording of one, at a visit where no symptom is what was typed in
// more or less detail. So the other half of a sentence that has what was typed can't get in.
spec fn is_beside_code(sign: Sign, visit: Visit, before: [Sign], search: Search) -> Bool {
  opaque
  if sign.kind is :code { return false }
  (is_rewording(sign, before) or has_code(visit))
    and every other in visit.signs { other.kind is :code or not search.resembles(other) }
}

spec fn has_same_signs(some_signs: [Sign], others: [Sign]) -> Bool {
  (every sign in some_signs { others.has(sign) }) and every sign in others { some_signs.has(sign) }
}

spec fn has_like(visit: Visit, others: [Sign]) -> Bool {
  any sign in visit.signs { is_like(sign, others) }
}

spec fn has_code(visit: Visit) -> Bool {
  any sign in visit.signs { sign.kind is :code }
}

spec fn is_like(sign: Sign, others: [Sign]) -> Bool {
  any other in others { other.resembles(sign) }
}

spec fn has_rewording(visit: Visit, symptoms: [Sign]) -> Bool {
  any sign in visit.signs { is_rewording(sign, symptoms) }
}

spec fn is_rewording(sign: Sign, symptoms: [Sign]) -> Bool {
  any other in symptoms { other.repeats(sign) }
}

// The visit itself has something that was typed, or one of the fault's own codes. Only if it has no
// codes is something that the earlier steps had beside a code enough.
spec fn belongs(at: Int, earlier: [Step], truck: Truck, search: Search) -> Bool {
  opaque
  visit = truck.visits.get(at) else return false
  shows_fault(visit, own_codes(earlier, truck, search), search)
    or (not has_code(visit) and has_rewording(visit, written_beside(earlier, truck, search)))
}

// No repair is credited for another fault, since each step belongs. None is blamed for one, since
// only a further step within the distance fails it.
pub spec fn is_one_fault(steps: [Step], truck: Truck, search: Search, distance: Int) -> Bool {
  every at, step in steps {
    belongs(step.at, steps[..at], truck, search)
      and (step.verdict is :failed) == (at + 1 < steps.size)
      and if at + 1 < steps.size { is_soon_after(truck, step.at, steps[at + 1].at, distance) }
  }
}

// If what was typed or one of the fault's own codes comes back within the distance after a step,
// the next step is that visit or an earlier one. So neither comes back after a step that didn't
// fail.
pub spec fn misses_no_return(steps: [Step], truck: Truck, search: Search, distance: Int) -> Bool {
  steps.size > 0
    and is_clear(steps, truck.visits.size, truck, search, distance)
    and every next in 1..steps.size {
      is_clear(steps[..next], steps[next].at, truck, search, distance)
    }
}

// The fault isn't shown within the distance after the last of the steps, at any visit before
// `until`.
spec fn is_clear(steps: [Step], until: Int, truck: Truck, search: Search, distance: Int) -> Bool {
  opaque
  last = steps.last() else return true
  every later in 0..until {
    if is_soon_after(truck, last.at, later, distance) {
      not shows_fault(truck.visits[later], own_codes(steps, truck, search), search)
    }
  }
}

spec fn is_return(visit: Visit, fault: Fault) -> Bool {
  shows_fault(visit, fault.codes, fault.search)
    or (not has_code(visit) and has_rewording(visit, fault.beside_codes))
}

spec fn has_learned(after: Fault, before: Fault, visit: Visit) -> Bool {
  after.search == before.search
    and has_same_signs(after.codes, before.codes + new_codes(visit, before.codes, before.search))
    and every sign in after.beside_codes {
      before.beside_codes.has(sign)
        or (visit.signs.has(sign)
          and is_beside_code(sign, visit, before.beside_codes, before.search))
    }
}

// Follows the fault from one visit until it stays away, or the history ends.
fn follow(truck: Truck, first: Size, search: Search, distance: Distance) -> Episode {
  require first < truck.visits.size
  proved require search.finds(truck.visits[first])
  claim result.is_for(search)
  claim result.steps.size > 0 and result.steps[0].at == first
  claim is_whole(result.steps, truck, search)
  claim is_one_fault(result.steps, truck, search, distance)
  claim misses_no_return(result.steps, truck, search, distance)
  claim every step in result.steps { is_sound(step, truck, search, distance) }

  var fault = Fault { search }, steps = List<Step>(), at = first
  loop {
    invariant fault.search == search
    invariant is_from(fault, steps, truck)
    invariant every done in steps { is_sound(done, truck, search, distance) }
    invariant belongs(at, steps, truck, search)
    invariant is_clear(steps, at, truck, search, distance)
    invariant every position in 1..steps.size {
      is_clear(steps[..position], steps[position].at, truck, search, distance)
    }

    spec before = fault
    fault.learn(truck.visits[at])
    next = comeback(truck, at, fault, distance)
    step = Step {
      at,
      verdict: if next is none { verdict_if_clear(truck, at, distance) } else { :failed },
    }

    // Proving this for each step as it's made keeps the search short.
    prove is_sound(step, truck, search, distance)
    proof learning_keeps_up(fault, before, steps, step, truck)
    steps.push(step)
    proof nothing_was_missed(fault, steps, next else truck.visits.size, truck, distance)
    at = next else break
    proof a_return_belongs(at, fault, steps, truck)
  }

  Episode { fault, steps }
}

// The verdict on a visit after which the fault hasn't come back.
fn verdict_if_clear(truck: Truck, at: Size, distance: Distance) -> Verdict {
  if driven_since(truck, at) >= distance { :held } else { :undecided }
}

// Returns the episodes in which any of what was typed was reported, the oldest first.
pub fn all_of(truck: Truck, search: Search, distance: Distance) -> List<Episode> {
  claim every episode in result {
    every step in episode.steps { is_sound(step, truck, search, distance) }
  }

  claim every episode in result { episode.is_for(search) }
  claim every episode in result { is_one_fault(episode.steps, truck, search, distance) }
  claim every episode in result { misses_no_return(episode.steps, truck, search, distance) }

  // No report is lost, and no visit is judged twice.
  claim every at, visit in truck.visits {
    if search.finds(visit) {
      any episode in result {
        any step in episode.steps { step.at == at }
      }
    }
  }

  claim every episode in result { is_whole(episode.steps, truck, search) }
  claim every later in 0..result.size {
    every earlier in 0..later { is_before(result[earlier], result[later]) }
  }

  var episodes = List<Episode>(), at = 0
  while at < truck.visits.size {
    invariant every done in episodes {
      every step in done.steps { step.at < at }
    }

    if search.finds(truck.visits[at]) {
      episode = follow(truck, at, search, distance)
      at = episode.steps[episode.steps.size - 1].at
      episodes.push(episode)
    }

    at += 1
  }

  episodes
}

pub spec fn Episode.is_for(self, search: Search) -> Bool { @fault.search == search }

pub spec fn is_before(earlier: Episode, later: Episode) -> Bool {
  every a in earlier.steps {
    every b in later.steps { a.at < b.at }
  }
}

// Returns whether each term was reported at some visit of the episode.
pub fn Episode.has_all_terms(self, truck: Truck) -> Bool {
  claim result == has_every_term(@steps, truck, @fault.search)

  @fault.search.terms.all(term => @steps.any(step => term.finds(truck.visits[step.at])))
}

pub spec fn has_every_term(steps: [Step], truck: Truck, search: Search) -> Bool {
  every term in search.terms {
    any step in steps {
      step.at < truck.visits.size and term.finds(truck.visits[step.at])
    }
  }
}
