// Shows the mechanic how the workshop has worded things, since a search only finds those words.
import ./findings { Findings }
import ./glossary { Glossary }
import ./history { History }
import ./search { Search }
import ./separators
import ./signs { Sign }
import ./words

const max_suggestions = 8

// The signs that some visits report, each with its first wording, the commonest first.
pub type Vocabulary { candidates: List<Candidate> }
type Candidate { sign: Sign, spelled: List<Text>, uses: Int }

type Counter { by_roots: Map<List<Text>, Candidate> = Map() }

fn Counter.add(edit self, reported: [Sign]) {
  for sign in reported {
    edit candidate = @by_roots.get_or_insert_by(sign.roots, () => Candidate {
      sign,
      spelled: words.split(sign.label),
      uses: 0,
    })

    candidate.uses += 1
  }
}

fn Counter.finish(self) -> Vocabulary {
  Vocabulary { candidates: @by_roots.values().sorted_by(candidate => -candidate.uses) }
}

pub fn Vocabulary.of_history(past: History) -> Vocabulary {
  var counter = Counter {}
  for truck in past.trucks {
    for visit in truck.visits { counter.add(visit.signs) }
  }

  counter.finish()
}

fn Vocabulary.of_findings(found: Findings, past: History) -> Vocabulary {
  var counter = Counter {}
  for each_case in found.cases {
    for step in each_case.episode.steps {
      counter.add(past.trucks[each_case.truck].visits[step.at].signs)
    }
  }

  counter.finish()
}

fn Vocabulary.first_labels(self, is_wanted: fn(Candidate) -> Bool) -> List<Text> {
  var labels = List<Text>()
  for candidate in @candidates {
    if labels.size == max_suggestions { break }
    if is_wanted(candidate) { labels.push(candidate.sign.label) }
  }

  labels
}

// Returns wordings for the term that's being typed. Between terms, returns what else was reported
// in the episodes that were found, which would narrow them.
pub fn for_typed(typed: Str, known: Vocabulary, found: Findings, past: History) -> List<Text> {
  (finished, unfinished) = separators.split_last_term(typed, past.glossary.phrases)
  starts = words.split(unfinished)
    .filter(word => words.root(word) is not none or unfinished.ends_with(word))
  if starts.is_empty() {
    so_far = Search.read(finished, past.glossary)
    if so_far.terms.is_empty() { return known.first_labels(_ => true) }
    return Vocabulary.of_findings(found, past)
      .first_labels(candidate => not so_far.matches(candidate.sign))
  }

  term = Search.read(unfinished, past.glossary)
  known.first_labels(
    candidate => term.matches(candidate.sign) or starts.all(start => candidate.has_word_like(start))
  )
}

fn Candidate.has_word_like(self, start: Str) -> Bool {
  @spelled.any(word => word.starts_with(start))
    or (words.root(start) is some(root) and @sign.roots.has(root))
}

// Puts a suggestion in place of the term that's being typed.
pub fn accept(typed: Str, label: Str, known: Glossary = Glossary {}) -> Text {
  finished = separators.split_last_term(typed, known.phrases).0.trim_end()
  if finished.is_empty() { "{label}, " } else { "{finished} {label}, " }
}
