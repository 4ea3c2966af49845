// What stands behind one repair's numbers: its episodes, and what can't be known about their parts.
import ./episodes { Distance, Episode, Step }
import ./findings { Case, Findings }
import ./history { History, Truck }
import ./period { Period }
import ./ranking { Repair }

// A part that was never a repair by itself, and everything that it was replaced with.
pub data Companion { part: Text, replaced_with: List<Text> }

// `cases` are positions in the findings, the latest first.
pub data Evidence { repair: Repair, cases: List<Size>, companions: List<Companion> }

pub fn gather(repair: Repair, found: Findings, past: History, period: Period) -> Evidence {
  // It shows the episode of each attempt, and no others.
  claim every attempt in repair.attempts { result.cases.has(attempt.case) }
  claim every at in result.cases {
    any attempt in repair.attempts { attempt.case == at }
  }

  // Each of its parts that was never a repair by itself is named, and no part that was.
  claim every part in repair.parts {
    was_alone(part, found.repairs) or any companion in result.companions { companion.part == part }
  }

  claim every companion in result.companions { not was_alone(companion.part, found.repairs) }

  var cases = Set.of(repair.attempts.map(attempt => attempt.case)).keys()
  cases.sort_by(at => -first_day(found.cases[at], past))

  // The list knows nothing of a repair outside the period, so it can't say that it was never alone.
  var parts = Set.of(repair.parts)
  for at in cases {
    truck = past.trucks[found.cases[at].truck]
    for step in found.cases[at].episode.steps {
      visit = truck.visits[step.at]
      if visit.has_repair_in(period) { parts.extend(visit.parts) }
    }
  }

  companions = parts.keys().filter_map(part => as_companion(part, found.repairs))
  Evidence { repair, cases, companions }
}

spec fn was_alone(part: Text, repairs: [Repair]) -> Bool {
  any repair in repairs { repair.parts.size == 1 and repair.parts[0] == part }
}

fn first_day(found: Case, past: History) -> Int {
  past.trucks[found.truck].visits[found.episode.steps[0].at].date.day_number()
}

fn as_companion(part: Text, repairs: [Repair]) -> Companion? {
  claim (result is none) == was_alone(part, repairs)
  claim if result is some(companion) { companion.part == part }

  if repairs.any(repair => repair.is_just(part)) { return none }
  var others = Set<Text>()
  for repair in repairs {
    if repair.parts.has(part) { others.extend(repair.parts.filter(other => other != part)) }
  }

  Companion { part, replaced_with: others.keys() }
}

// Returns the position of each visit from the episode's first until the distance was up, apart from
// bare odometer readings. Work on something else could be the real cure, so it's included.
pub fn timeline(episode: Episode, truck: Truck, distance: Distance) -> List<Size> {
  last = truck.visits[episode.steps[episode.steps.size - 1].at]
  var positions = List<Size>()
  for at in episode.steps[0].at..truck.visits.size {
    visit = truck.visits[at]
    if visit.arrived - last.left > distance { break }
    is_bare = visit.signs.is_empty() and visit.parts.is_empty() and visit.routine.is_empty()
    if not is_bare { positions.push(at) }
  }

  positions
}

// Says what a verdict rests on, such as "back after 1,500 km".
pub fn grounds(step: Step, episode: Episode, truck: Truck, unit: Str) -> Text {
  left = truck.visits[step.at].left
  if episode.steps.first_where(other => other.at > step.at) is some(next) {
    return "back after {(truck.visits[next.at].arrived - left).with_commas()} {unit}"
  }

  later = truck.visits[step.at + 1..]
  if later.first_where(visit => episode.fault.is_reported(visit)) is some(again) {
    return "though it came back after {(again.arrived - left).with_commas()} {unit}"
  }

  latest = later.last() else return "not seen since"
  "clear for {episodes.driven_since(truck, step.at).with_commas()} {unit}, as of {latest.date}"
}
