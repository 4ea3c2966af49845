// What the mechanic typed. Commas and "and" narrow the search, and "or" gives another wording.
import ./glossary { Glossary }
import ./history { Visit }
import ./separators
import ./signs { Sign }
import ./synonyms { Entry }

pub data Term { wordings: List<Sign> }

pub fn Term.matches(self, sign: Sign) -> Bool {
  claim result == any wording in @wordings { signs.has_words_of(sign, wording) }

  @wordings.any(wording => sign.covers(wording))
}

pub fn Term.finds(self, visit: Visit) -> Bool {
  claim result == any sign in visit.signs {
    any wording in @wordings { signs.has_words_of(sign, wording) }
  }

  visit.signs.any(sign => @matches(sign))
}

// Each episode keeps the search, which a long fault line makes too large to copy.
pub data Search { terms: Frozen<List<Term>> }

// Each wording also stands for the other entries of its fault line, as if they followed an "or".
pub fn Search.read(typed: Str, known: Glossary = Glossary {}) -> Search {
  claim if as_typed(typed, known) returns terms {
    result.terms.size == terms.size and every at, term in terms {
      is_widened(result.terms[at], term) and is_line_if_entry(result.terms[at], term)
    }
  }

  Search { terms: Frozen.of(as_typed(typed, known).map(term => term.widened(known))) }
}

// It matches whatever has a wording that was typed, in any entry of its fault line, and nothing
// else.
spec fn is_widened(wide: Term, typed: Term) -> Bool {
  every sign: Sign {
    has_any(sign, wide.wordings) == is_found_by_any(sign, typed.wordings)
  }
}

// An entry that's typed by itself stands for just its line.
spec fn is_line_if_entry(wide: Term, typed: Term) -> Bool {
  if typed.wordings is [sign]
      and sign.entry is some(entry)
      and synonyms.are_among(sign.roots, entry.roots) {
    signs.is_line(wide.wordings, entry.line.value)
  }
}

spec fn has_any(sign: Sign, wordings: [Sign]) -> Bool {
  any wording in wordings { signs.has_words_of(sign, wording) }
}

spec fn is_found_by_any(sign: Sign, typed: [Sign]) -> Bool {
  any wording in typed { signs.is_found_by(sign, wording) }
}

fn Term.widened(self, known: Glossary) -> Term {
  proved require every wording in @wordings { signs.has_its_entry(wording, known) }
  claim is_widened(result, self)
  claim is_line_if_entry(result, self)

  var wordings = List<Sign>()
  for typed in @wordings {
    more = typed.wordings(known)
    prove every sign: Sign { has_any(sign, more) == signs.is_found_by(sign, typed) } by {
      signs.wordings_find_the_same(sign, typed, more, known)
    }

    wordings.append(more)
  }

  Term { wordings }
}

// Whichever entry of a fault line is typed, the search is the very same, and so the list is too.
pub proof fn any_entry_will_do(
  a: Str,
  b: Str,
  first: Frozen<Entry>,
  second: Frozen<Entry>,
  known: Glossary,
) {
  require known.synonyms.entries.has(first),
    known.synonyms.entries.has(second),
    first.line == second.line

  claim if as_typed(a, known) returns x
      and as_typed(b, known) returns y
      and is_just(x, first)
      and is_just(y, second) {
    if Search.read(a, known) returns one and Search.read(b, known) returns other { one == other }
  }

  if as_typed(a, known) returns x
      and as_typed(b, known) returns y
      and is_just(x, first)
      and is_just(y, second) {
    synonyms.an_entry_keeps_its_line(known.synonyms, first, x[0].wordings[0].entry)
    synonyms.an_entry_keeps_its_line(known.synonyms, second, y[0].wordings[0].entry)
    if Search.read(a, known) returns one and Search.read(b, known) returns other {
      prove one.terms.size == 1 and signs.is_line(one.terms[0].wordings, first.line.value)
      prove other.terms.size == 1 and signs.is_line(other.terms[0].wordings, first.line.value)
      prove one.terms[0].wordings == other.terms[0].wordings
      prove one.terms[0] == other.terms[0]
      prove one.terms.value == other.terms.value
      prove one == other
    }
  }
}

spec fn is_just(terms: [Term], entry: Frozen<Entry>) -> Bool {
  terms is [term]
    and term.wordings is [sign]
    and sign.kind is :symptom
    and sign.roots == entry.roots
}

// Returns the labels of the wordings that are searched for without having been typed.
pub fn added_wordings(typed: Str, known: Glossary) -> List<Text> {
  var added = Map<List<Text>, Text>()
  for term in as_typed(typed, known) {
    for wording in term.widened(known).wordings {
      is_typed = term.wordings.any(own => own.roots == wording.roots)
      if not is_typed and not added.has(wording.roots) { added[wording.roots] = wording.label }
    }
  }

  added.values()
}

pub fn as_typed(typed: Str, known: Glossary) -> List<Term> {
  claim every term in result {
    every wording in term.wordings { signs.has_its_entry(wording, known) }
  }

  var terms = List<Term>()
  for stretch in separators.stretches(typed, known.phrases) {
    for at, sign in signs.read(stretch, :symptom, known) {
      // The first sign of each later stretch follows an "or".
      if at == 0 and edit terms.last() is some(last) {
        last.wordings.push(sign)
      } else {
        terms.push(Term { wordings: [sign] })
      }
    }
  }

  terms
}

// Returns whether the visit reports any of what was typed.
pub fn Search.finds(self, visit: Visit) -> Bool {
  claim result == any sign in visit.signs { @matches(sign) }

  @terms.any(term => term.finds(visit))
}

pub fn Search.matches(self, sign: Sign) -> Bool {
  claim result == any term in @terms {
    any wording in term.wordings { signs.has_words_of(sign, wording) }
  }

  @terms.any(term => term.matches(sign))
}

// Returns whether the sign is any of what was typed, in more or less detail.
pub fn Search.resembles(self, sign: Sign) -> Bool {
  claim result == any term in @terms {
    any wording in term.wordings {
      signs.has_words_of(sign, wording) or signs.has_words_of(wording, sign)
    }
  }

  @terms.any(term => term.wordings.any(wording => wording.resembles(sign)))
}
