// Joins a truck's repeat visits for one fault into episodes, and judges each visit.
part proofs/episodes_terms, proofs/episodes

import ./history { Truck, Visit }
import ./search { Search }
import ./signs { Sign }

// How far a truck has to go without the fault.
pub type Distance = Int where it >= 1

pub type Verdict = held | failed | undecided

// What counts as the same fault: what was typed, and the signs that it has come with.
pub type Fault {
  search: Search,
  codes: List<Sign> = [],
  // Symptoms that are only the fault's because they were written beside one of its codes. Other
  // codes can light the same lamp.
  beside_codes: List<Sign> = [],
}

// Returns whether the sign is already the fault's. A code never is for resembling a symptom, since
// a maker's code may have a lamp's name in it, and the lamp would then be a return beside any other
// code.
fn Fault.owns(self, sign: Sign) -> Bool {
  if @search.matches(sign) or @has_code_like(sign) { return true }
  sign.kind is :symptom and @beside_codes.any(known => known.repeats(sign))
}

fn Fault.has_code_like(self, sign: Sign) -> Bool { @codes.any(known => known.resembles(sign)) }

// Returns whether the sign is a return, whatever else is at its visit. What was typed is one even
// in less detail, whether or not it has been reported yet. Resembling an earlier symptom isn't
// enough, since that may be vaguer than what was typed, or a sentence with another complaint in it.
// The lamp that one of the codes names isn't enough either, since other codes light it.
fn Fault.is_sure_return(self, sign: Sign) -> Bool {
  if @search.resembles(sign) { return true }
  if sign.kind is :code or sign.has_number() { return @has_code_like(sign) }
  @codes.any(known => sign.covers(known))
}

pub fn Fault.is_reported(self, visit: Visit) -> Bool {
  claim if @search.finds(visit) { result }
  claim result == is_return(visit, self)

  has_codes = visit.signs.any(sign => sign.kind is :code)
  visit.signs.any(sign => @is_sure_return(sign) or (not has_codes and @owns(sign)))
}

// Adds the signs of a visit at which the fault was reported.
fn Fault.learn(edit self, visit: Visit) {
  claim has_learned(self, old self, visit)

  // Each sign is judged by what was known before the visit, so their order doesn't matter.
  roles = visit.signs.map(sign => @role_of(sign, visit))
  for at, sign in visit.signs {
    match roles[at] {
      :code => @codes.push_unique(sign)
      :beside_code => @beside_codes.push_unique(sign)
      :nothing_new => {}
    }
  }
}

type Role = code | beside_code | nothing_new

fn Fault.role_of(self, sign: Sign, visit: Visit) -> Role {
  proved require visit.signs.has(sign)
  claim (result is :code) == is_own_code(sign, visit, @codes, @search)
  claim if result is :beside_code { is_beside_code(sign, visit, @beside_codes, @search) }

  if not @can_adopt(sign, visit) { return :nothing_new }
  if sign.kind is :code { return :code }

  // A symptom that was typed, in more or less detail, is a return anyway, and the visit's others
  // are other complaints.
  has_typed = visit.signs.any(other => other.kind is :symptom and @search.resembles(other))
  if has_typed or @has_code_like(sign) { :nothing_new } else { :beside_code }
}

// Returns whether the sign goes with the fault at this visit, and not with another complaint. If a
// symptom shows the fault, the visit's other symptoms are other complaints. If only a code does,
// any of them could be how the fault feels, and may be all that's written down next time. The same
// goes for codes.
fn Fault.can_adopt(self, sign: Sign, visit: Visit) -> Bool {
  if @owns(sign) { return true }
  not visit.signs.any(other => other.kind == sign.kind and @owns(other))
    and visit.signs.any(other => other.kind != sign.kind and @is_sure_return(other))
}

// A visit, by its position in the truck's visits, and what became of the fault afterward.
pub data Step { at: Size, verdict: Verdict }

// The fault came back after each step but the last.
pub data Episode { fault: Fault, steps: List<Step> }

// Returns the first visit at which the fault came back within the distance.
fn comeback(truck: Truck, at: Size, fault: Fault, distance: Distance) -> Size? {
  require at < truck.visits.size
  claim if result is some(first) {
    is_soon_after(truck, at, first, distance) and fault.is_reported(truck.visits[first])
  }

  claim every later in at + 1..(result else truck.visits.size) {
    not (is_soon_after(truck, at, later, distance) and fault.is_reported(truck.visits[later]))
  }

  for later in at + 1..truck.visits.size {
    if truck.visits[later].arrived - truck.visits[at].left > distance { break }
    if fault.is_reported(truck.visits[later]) { return later }
  }

  none
}

// How far the truck is known to have gone since a visit.
pub fn driven_since(truck: Truck, at: Size) -> Int {
  require at < truck.visits.size

  truck.visits[truck.visits.size - 1].left - truck.visits[at].left
}

// Follows the fault from one visit until it stays away, or the history ends.
fn follow(truck: Truck, first: Size, search: Search, distance: Distance) -> Episode {
  require first < truck.visits.size
  proved require search.finds(truck.visits[first])
  claim result.is_for(search)
  claim result.steps.size > 0 and result.steps[0].at == first
  claim is_whole(result.steps, truck, search)
  claim is_one_fault(result.steps, truck, search, distance)
  claim misses_no_return(result.steps, truck, search, distance)
  claim every step in result.steps { is_sound(step, truck, search, distance) }

  var fault = Fault { search }, steps = List<Step>(), at = first
  loop {
    invariant fault.search == search
    invariant is_from(fault, steps, truck)
    invariant every done in steps { is_sound(done, truck, search, distance) }
    invariant belongs(at, steps, truck, search)
    invariant is_clear(steps, at, truck, search, distance)
    invariant every position in 1..steps.size {
      is_clear(steps[..position], steps[position].at, truck, search, distance)
    }

    spec before = fault
    fault.learn(truck.visits[at])
    next = comeback(truck, at, fault, distance)
    step = Step {
      at,
      verdict: if next is none { verdict_if_clear(truck, at, distance) } else { :failed },
    }

    // Proving this for each step as it's made keeps the search short.
    prove is_sound(step, truck, search, distance)
    proof learning_keeps_up(fault, before, steps, step, truck)
    steps.push(step)
    proof nothing_was_missed(fault, steps, next else truck.visits.size, truck, distance)
    at = next else break
    proof a_return_belongs(at, fault, steps, truck)
  }

  Episode { fault, steps }
}

// The verdict on a visit after which the fault hasn't come back.
fn verdict_if_clear(truck: Truck, at: Size, distance: Distance) -> Verdict {
  if driven_since(truck, at) >= distance { :held } else { :undecided }
}

// Returns the episodes in which any of what was typed was reported, the oldest first.
pub fn all_of(truck: Truck, search: Search, distance: Distance) -> List<Episode> {
  claim every episode in result {
    every step in episode.steps { is_sound(step, truck, search, distance) }
  }

  claim every episode in result { episode.is_for(search) }
  claim every episode in result { is_one_fault(episode.steps, truck, search, distance) }
  claim every episode in result { misses_no_return(episode.steps, truck, search, distance) }

  // No report is lost, and no visit is judged twice.
  claim every at, visit in truck.visits {
    if search.finds(visit) {
      any episode in result {
        any step in episode.steps { step.at == at }
      }
    }
  }

  claim every episode in result { is_whole(episode.steps, truck, search) }
  claim every later in 0..result.size {
    every earlier in 0..later { is_before(result[earlier], result[later]) }
  }

  var episodes = List<Episode>(), at = 0
  while at < truck.visits.size {
    invariant every done in episodes {
      every step in done.steps { step.at < at }
    }

    if search.finds(truck.visits[at]) {
      episode = follow(truck, at, search, distance)
      at = episode.steps[episode.steps.size - 1].at
      episodes.push(episode)
    }

    at += 1
  }

  episodes
}

// Returns whether each term was reported at some visit of the episode.
pub fn Episode.has_all_terms(self, truck: Truck) -> Bool {
  claim result == has_every_term(@steps, truck, @fault.search)

  @fault.search.terms.all(term => @steps.any(step => term.finds(truck.visits[step.at])))
}
