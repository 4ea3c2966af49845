// A sign is one symptom or one fault code. The history and the search box are read in the same way.
import ./codes
import ./glossary { Glossary }
import ./numbers
import ./pieces { Piece }
import ./remarks
import ./synonyms { Entry, Wording }
import ./words { has_digit }

pub type Kind = symptom | code

// `label` is for showing. `roots` is for comparing, and is sorted.
pub type Sign {
  pub readonly kind: Kind,
  pub readonly label: Text,
  pub readonly roots: List<Text>,
  // The entry of a fault line that a search for this symptom would swap for the line's others.
  pub readonly entry: Frozen<Entry>? = none,
} where not roots.is_empty()

// Returns whether this says all that `other` says, as "loses power on hills" does for "power loss".
pub fn Sign.covers(self, other: Sign) -> Bool {
  claim result == has_words_of(self, other)

  other.roots.all(root => @roots.has(root))
}

pub spec fn has_words_of(sign: Sign, other: Sign) -> Bool {
  every root in other.roots {
    any own in sign.roots { own == root }
  }
}

pub fn Sign.resembles(self, other: Sign) -> Bool {
  claim result == (has_words_of(self, other) or has_words_of(other, self))

  @covers(other) or other.covers(self)
}

// Returns whether two signs in the history say the same: one is the other in more or less detail,
// or they're symptoms, and a search for either would find the other.
pub fn Sign.repeats(self, other: Sign) -> Bool {
  claim result == (@resembles(other) or is_swap_of(self, other) or is_swap_of(other, self))

  @resembles(other) or @swaps_to(other) or other.swaps_to(self)
}

fn Sign.swaps_to(self, other: Sign) -> Bool {
  claim result == is_swap_of(other, self)

  entry = @entry else return false
  other.kind is :symptom
    and @roots.all(root => entry.roots.has(root) or other.roots.has(root))
    and entry.line.value.any(wording => wording.roots.all(root => other.roots.has(root)))
}

spec fn is_swap_of(sign: Sign, other: Sign) -> Bool {
  sign.kind is :symptom and has_swapped_words_of(sign, other)
}

// The sign has all the words of an entry on the other's fault line, and the other's remaining
// words.
pub spec fn has_swapped_words_of(sign: Sign, other: Sign) -> Bool {
  entry = other.entry else return false
  any wording in entry.line.value {
    (every root in wording.roots { sign.roots.has(root) })
      and every root in other.roots { entry.roots.has(root) or sign.roots.has(root) }
  }
}

// Returns all that it stands for in a search: each entry of its fault line, with its other words.
pub fn Sign.wordings(self, known: Glossary) -> List<Sign> {
  claim are_wordings_of(result, self)

  // An entry with no other words stands for just its line, so it doesn't matter which one it is.
  claim if @entry is some(entry) and synonyms.are_among(@roots, entry.roots) {
    is_line(result, entry.line.value)
  }

  entry = @entry else return [self]
  remaining = @roots.filter(root => not entry.roots.has(root))
  if remaining.is_empty() {
    return entry.line.value.map(wording => Sign {
      kind: :symptom,
      label: wording.label,
      roots: wording.roots,
    })
  }

  ending = @spell(remaining, known)
  entry.line.value.map(wording => Sign {
    kind: :symptom,
    label: "{wording.label}{ending}",
    roots: sorted_once(wording.roots + remaining),
  })
}

pub spec fn are_wordings_of(wordings: [Sign], typed: Sign) -> Bool {
  entry = typed.entry else return wordings.size == 1 and wordings[0] == typed
  wordings.size == entry.line.size
    and every at, wording in entry.line.value { is_swapped(wordings[at], typed, entry, wording) }
}

// The sign has the wording's words and those that were typed beyond the entry, and no others.
spec fn is_swapped(sign: Sign, typed: Sign, entry: Entry, wording: Wording) -> Bool {
  (every root in wording.roots { sign.roots.has(root) })
    and (every root in typed.roots { entry.roots.has(root) or sign.roots.has(root) })
    and every root in sign.roots {
      wording.roots.has(root) or (typed.roots.has(root) and not entry.roots.has(root))
    }
}

pub spec fn is_line(wordings: [Sign], line: [Wording]) -> Bool {
  wordings.size == line.size and every at, sign in wordings {
    sign.kind is :symptom
      and sign.label == line[at].label
      and sign.roots == line[at].roots
      and sign.entry is none
  }
}

pub spec fn is_found_by(sign: Sign, typed: Sign) -> Bool {
  has_words_of(sign, typed) or has_swapped_words_of(sign, typed)
}

pub proof fn wordings_find_the_same(sign: Sign, typed: Sign, wordings: [Sign], known: Glossary) {
  require has_its_entry(typed, known), are_wordings_of(wordings, typed)
  claim is_found_by(sign, typed) == any wording in wordings { has_words_of(sign, wording) }
}

// Returns its words that have those roots, each after a space and its own filler, as " on hills".
fn Sign.spell(self, roots: [Text], known: Glossary) -> Text {
  var spelled = "", filler = ""
  for word in pieces.read(@label, known.phrases).flat_map(piece => piece.words) {
    if words.root(word) is some(root) {
      if roots.has(root) { spelled.add("{filler} {word}") }
      filler.clear()
    } else {
      filler.add(" {word}")
    }
  }

  spelled
}

fn sorted_once(take roots: List<Text>) -> List<Text> {
  claim synonyms.are_same_words(result, old roots)

  roots.sort()
  roots.dedup()
  roots
}

// Returns whether it has a word that could be a code's number, which the "2" in "axle 2" isn't,
// even if that's a phrase.
pub fn Sign.has_number(self) -> Bool {
  @roots.any(root => root.split(' ').any(word => word.size > 1 and has_digit(word)))
}

// "No" or "low" by itself would be every complaint that has that word, in less detail.
pub fn Sign.names_something(self) -> Bool { not @roots.all(root => words.is_qualifier(root)) }

// Reads signs that are separated by commas, semicolons or line breaks. A standard code needs no
// separator, and is a code wherever it's written. Anything else is of the kind `usual`, except that
// a code needs a digit: "cleared" would otherwise link unrelated visits.
pub fn read(text: Str, usual: Kind, known: Glossary = Glossary {}) -> List<Sign> {
  claim every sign in result { has_its_entry(sign, known) }

  spelled = codes.with_modes_spelled_out(text)

  // Among codes, "111,235" is two of them.
  whole = if usual is :code { spelled } else { numbers.without_commas(spelled) }
  pieces.read(whole, known.phrases).flat_map(piece => read_piece(piece, usual, known))
}

pub spec fn has_its_entry(sign: Sign, known: Glossary) -> Bool {
  if sign.kind is :code {
    sign.entry is none
  } else {
    known.synonyms.is_entry_for(sign.entry, sign.roots)
  }
}

// Returns the piece's standard codes, and one sign for all of its other words, in the order
// written.
fn read_piece(piece: Piece, usual: Kind, known: Glossary) -> List<Sign> {
  claim every sign in result { has_its_entry(sign, known) }

  (standard, asides) = codes.take_out_standard(piece.words)
  if standard.is_empty() {
    kind: Kind = if piece.has_number() { usual } else { :symptom }
    whole = sign_of(kind, piece.text, piece.words, known) else return []
    return [whole]
  }

  var found = List<Sign>()
  for code in take standard {
    found.push(Sign { kind: :code, label: take code.label, roots: take code.roots })
  }

  rest = remarks.removed_from_asides(asides, is_codes_cell: usual is :code) else return found

  // Any other number may still be a remark, such as "count 126" or "O2". As a symptom it can be
  // found, but doesn't link one standard code to another.
  kind: Kind = if rest.words.any(word => codes.is_makers_code(word)) { usual } else { :symptom }
  if sign_of(kind, known.phrases.join(rest.words), rest.words, known) is some(other) {
    found.insert(rest.codes_before, other)
  }

  found
}

// Returns none if the words are all filler.
fn sign_of(kind: Kind, take label: Text, written: [Text], known: Glossary) -> Sign? {
  claim if result is some(sign) { has_its_entry(sign, known) }

  roots = sorted_once(written.filter_map(word => words.root(word)))
  if roots.is_empty() { return none }
  entry = if kind is :symptom { known.synonyms.entry_for(roots) } else { none }
  Sign { kind, label, roots, entry }
}
