// What the mechanic typed. Commas and "and" narrow the search, and "or" gives another wording.
import ./glossary { Glossary }
import ./history { Visit }
import ./signs { Sign }

pub data Term { wordings: List<Sign> }

pub fn Term.matches(self, sign: Sign) -> Bool {
  claim result == any wording in @wordings { signs.has_words_of(sign, wording) }

  @wordings.any(wording => sign.covers(wording))
}

pub fn Term.finds(self, visit: Visit) -> Bool {
  claim result == any sign in visit.signs {
    any wording in @wordings { signs.has_words_of(sign, wording) }
  }

  visit.signs.any(sign => @matches(sign))
}

// Each episode keeps the search, which a long fault line makes too large to copy.
pub data Search { terms: Frozen<List<Term>> }

// Each wording also stands for the other entries of its fault line, as if they followed an "or".
pub fn Search.read(typed: Str, known: Glossary = Glossary {}) -> Search {
  Search { terms: Frozen.of(as_typed(typed, known).map(term => term.widened(known))) }
}

fn Term.widened(self, known: Glossary) -> Term {
  Term { wordings: @wordings.flat_map(wording => wording.wordings(known)) }
}

// Returns the labels of the wordings that are searched for without having been typed.
pub fn added_wordings(typed: Str, known: Glossary) -> List<Text> {
  var added = Map<List<Text>, Text>()
  for term in as_typed(typed, known) {
    for wording in term.widened(known).wordings {
      is_typed = term.wordings.any(own => own.roots == wording.roots)
      if not is_typed and not added.has(wording.roots) { added[wording.roots] = wording.label }
    }
  }

  added.values()
}

pub fn as_typed(typed: Str, known: Glossary) -> List<Term> {
  var terms = List<Term>()
  for stretch in stretches(typed, known) {
    for at, sign in signs.read(stretch, :symptom, known) {
      // The first sign of each later stretch follows an "or".
      if at == 0 and edit terms.last() is some(last) {
        last.wordings.push(sign)
      } else {
        terms.push(Term { wordings: [sign] })
      }
    }
  }

  terms
}

// Cuts the text at each "or", and makes a comma of each "and", unless that's part of a compound.
fn stretches(typed: Str, known: Glossary) -> List<Text> {
  all = typed.words().list()
  var found = List<Text>(), stretch = List<Str>()
  for at, word in all {
    is_or = word.equals_no_case_ascii("or")
    is_separator = (is_or or word.equals_no_case_ascii("and"))
      and not known.compounds.takes_in(all[..at].join(" "), word, all[at + 1..].join(" "))
    if is_separator and is_or {
      found.push(stretch.join(" "))
      stretch.clear()
    } else {
      stretch.push(if is_separator { "," } else { word })
    }
  }

  found.push(stretch.join(" "))
  found
}

// Returns whether the visit reports any of what was typed.
pub fn Search.finds(self, visit: Visit) -> Bool {
  claim result == any sign in visit.signs { @matches(sign) }

  @terms.any(term => term.finds(visit))
}

pub fn Search.matches(self, sign: Sign) -> Bool {
  claim result == any term in @terms {
    any wording in term.wordings { signs.has_words_of(sign, wording) }
  }

  @terms.any(term => term.matches(sign))
}

// Returns whether the sign is any of what was typed, in more or less detail.
pub fn Search.resembles(self, sign: Sign) -> Bool {
  claim result == any term in @terms {
    any wording in term.wordings {
      signs.has_words_of(sign, wording) or signs.has_words_of(wording, sign)
    }
  }

  @terms.any(term => term.wordings.any(wording => wording.resembles(sign)))
}
