// Adds up the attempts at each repair, and puts the repairs in order.
import ./episodes { Verdict }

// All that was done at one visit. `case` is its episode's position among those that the search
// found.
pub data Attempt { parts: List<Text>, verdict: Verdict, case: Size }

// A repair is a whole set of parts. "Turbo", "hose" and "turbo + hose" are three different repairs.
pub type Repair {
  pub readonly parts: List<Text>,
  pub readonly attempts: List<Attempt>,
  pub readonly held: Size,
  pub readonly failed: Size,
  pub readonly undecided: Size,
}
  claim @held + @failed + @undecided == @attempts.size
  claim @held == @attempts.count(attempt => attempt.verdict is :held)
  claim @failed == @attempts.count(attempt => attempt.verdict is :failed)
  claim @undecided == @attempts.count(attempt => attempt.verdict is :undecided)

  // No part gets credit or blame for a visit at which anything else was done.
  claim every attempt in @attempts { attempt.parts == @parts }

fn Repair.new(parts: List<Text>, attempts: List<Attempt>) -> Repair {
  proved require every attempt in attempts { attempt.parts == parts }

  Repair {
    parts,
    attempts,
    held: attempts.count(attempt => attempt.verdict is :held),
    failed: attempts.count(attempt => attempt.verdict is :failed),
    undecided: attempts.count(attempt => attempt.verdict is :undecided),
  }
}

pub fn Repair.name(self) -> Text { @parts.join(" + ") }

pub fn Repair.is_just(self, part: Str) -> Bool { @parts is [only] and only == part }

// Each repair is scored as if it had failed this many more times, so that one lucky cure doesn't
// outrank nine out of ten.
const assumed_failures = 2

// The share of the judged attempts that held, in millionths.
fn Repair.score(self) -> i128 {
  i128(@held) * 1_000_000 / (@held + @failed + assumed_failures)
}

fn Repair.outranks(self, other: Repair) -> Bool {
  if @score() != other.score() { return @score() > other.score() }
  if @failed != other.failed { return @failed < other.failed }
  if @held != other.held { return @held > other.held }
  @undecided > other.undecided
}

// Returns the repairs that were attempted, the best first.
pub fn rank(attempts: [Attempt]) -> List<Repair> {
  claim result.sum(repair => repair.attempts.size) == attempts.size
  claim every repair in result {
    repair.attempts == attempts.filter(attempt => attempt.parts == repair.parts)
  }

  claim every attempt in attempts {
    any repair in result { repair.parts == attempt.parts }
  }

  claim has_each_once(result)
  claim is_ranked(result)

  best_first(gather(attempts))
}

fn gather(attempts: [Attempt]) -> List<Repair> {
  claim result.sum(repair => repair.attempts.size) == attempts.size
  claim every repair in result {
    repair.attempts == attempts.filter(attempt => attempt.parts == repair.parts)
  }

  claim every attempt in attempts {
    any repair in result { repair.parts == attempt.parts }
  }

  claim has_each_once(result)

  groups = attempts.group_by(attempt => attempt.parts)
  proof sum_by_groups(attempts, attempt => attempt.parts, groups, _ => 1)
  var repairs = List<Repair>()
  for group in groups.entry_list() { repairs.push(Repair(group.key, group.value)) }
  repairs
}

fn best_first(take repairs: List<Repair>) -> List<Repair> {
  claim is_permutation(result, old repairs)
  claim is_ranked(result)
  claim if has_each_once(old repairs) { has_each_once(result) }

  repairs.sort_with((a, b) => a.outranks(b))
  prove every a in repairs {
    every b in repairs {
      if is_plainly_better(a, b) { a.outranks(b) }
    }
  } by {
    better_outranks(a, b)
  }

  repairs
}

proof fn better_outranks(a: Repair, b: Repair) {
  claim if is_plainly_better(a, b) { a.outranks(b) }
}

// Each repair was tried, and has one row.
pub spec fn has_each_once(repairs: [Repair]) -> Bool {
  (every repair in repairs { repair.attempts.size > 0 }) and every later in 0..repairs.size {
    every earlier in 0..later { repairs[earlier].parts != repairs[later].parts }
  }
}

// The order is by the rule, and whatever the rule says, nobody is steered to a repair with a
// plainly worse record.
pub spec fn is_ranked(repairs: [Repair]) -> Bool {
  every lower in 0..repairs.size {
    every higher in 0..lower {
      may_precede(repairs[higher], repairs[lower])
        and not is_plainly_better(repairs[lower], repairs[higher])
    }
  }
}

spec fn may_precede(a: Repair, b: Repair) -> Bool {
  if millionths(a) != millionths(b) { return millionths(a) > millionths(b) }
  a.failed < b.failed
    or (a.failed == b.failed
      and (a.held > b.held or (a.held == b.held and a.undecided >= b.undecided)))
}

spec fn millionths(repair: Repair) -> Int {
  1_000_000 * repair.held / (repair.held + repair.failed + 2)
}

spec fn is_plainly_better(a: Repair, b: Repair) -> Bool {
  (a.held >= b.held and a.failed < b.failed) or (a.held > b.held and a.failed <= b.failed)
}
