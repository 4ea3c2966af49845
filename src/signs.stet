// A sign is one symptom or one fault code. The history and the search box are read in the same way.
import ./codes { is_makers_code, is_obd_code, is_unit_or_mode }
import ./glossary { Glossary }
import ./numbers
import ./pieces { Piece }
import ./synonyms { Entry, Wording }
import ./words { has_digit, is_number, is_numbered }

pub type Kind = symptom | code

// `label` is for showing. `roots` is for comparing, and is sorted.
pub type Sign {
  pub readonly kind: Kind,
  pub readonly label: Text,
  pub readonly roots: List<Text>,
  // The entry of a fault line that a search for this symptom would swap for the line's others.
  pub readonly entry: Frozen<Entry>? = none,
} where not roots.is_empty()

// Returns whether this says all that `other` says, as "loses power on hills" does for "power loss".
pub fn Sign.covers(self, other: Sign) -> Bool {
  claim result == has_words_of(self, other)

  other.roots.all(root => @roots.has(root))
}

pub spec fn has_words_of(sign: Sign, other: Sign) -> Bool {
  every root in other.roots {
    any own in sign.roots { own == root }
  }
}

pub fn Sign.resembles(self, other: Sign) -> Bool {
  claim result == (has_words_of(self, other) or has_words_of(other, self))

  @covers(other) or other.covers(self)
}

// Returns whether two signs in the history say the same: one is the other in more or less detail,
// or they're symptoms, and a search for either would find the other.
pub fn Sign.repeats(self, other: Sign) -> Bool {
  claim result == (@resembles(other) or is_swap_of(self, other) or is_swap_of(other, self))

  @resembles(other) or @swaps_to(other) or other.swaps_to(self)
}

fn Sign.swaps_to(self, other: Sign) -> Bool {
  claim result == is_swap_of(other, self)

  entry = @entry else return false
  other.kind is :symptom
    and @roots.all(root => entry.roots.has(root) or other.roots.has(root))
    and entry.line.value.any(wording => wording.roots.all(root => other.roots.has(root)))
}

spec fn is_swap_of(sign: Sign, other: Sign) -> Bool {
  sign.kind is :symptom and has_swapped_words_of(sign, other)
}

// The sign has all the words of an entry on the other's fault line, and the other's remaining
// words.
pub spec fn has_swapped_words_of(sign: Sign, other: Sign) -> Bool {
  entry = other.entry else return false
  any wording in entry.line.value {
    (every root in wording.roots { sign.roots.has(root) })
      and every root in other.roots { entry.roots.has(root) or sign.roots.has(root) }
  }
}

// Returns all that it stands for in a search: each entry of its fault line, with its other words.
pub fn Sign.wordings(self, known: Glossary) -> List<Sign> {
  claim are_wordings_of(result, self)

  // An entry with no other words stands for just its line, so it doesn't matter which one it is.
  claim if @entry is some(entry) and synonyms.are_among(@roots, entry.roots) {
    is_line(result, entry.line.value)
  }

  entry = @entry else return [self]
  remaining = @roots.filter(root => not entry.roots.has(root))
  if remaining.is_empty() {
    return entry.line.value.map(wording => Sign {
      kind: :symptom,
      label: wording.label,
      roots: wording.roots,
    })
  }

  ending = @spell(remaining, known)
  entry.line.value.map(wording => Sign {
    kind: :symptom,
    label: "{wording.label}{ending}",
    roots: sorted_once(wording.roots + remaining),
  })
}

pub spec fn are_wordings_of(wordings: [Sign], typed: Sign) -> Bool {
  entry = typed.entry else return wordings.size == 1 and wordings[0] == typed
  wordings.size == entry.line.size
    and every at, wording in entry.line.value { is_swapped(wordings[at], typed, entry, wording) }
}

// The sign has the wording's words and those that were typed beyond the entry, and no others.
spec fn is_swapped(sign: Sign, typed: Sign, entry: Entry, wording: Wording) -> Bool {
  (every root in wording.roots { sign.roots.has(root) })
    and (every root in typed.roots { entry.roots.has(root) or sign.roots.has(root) })
    and every root in sign.roots {
      wording.roots.has(root) or (typed.roots.has(root) and not entry.roots.has(root))
    }
}

pub spec fn is_line(wordings: [Sign], line: [Wording]) -> Bool {
  wordings.size == line.size and every at, sign in wordings {
    sign.kind is :symptom
      and sign.label == line[at].label
      and sign.roots == line[at].roots
      and sign.entry is none
  }
}

pub spec fn is_found_by(sign: Sign, typed: Sign) -> Bool {
  has_words_of(sign, typed) or has_swapped_words_of(sign, typed)
}

pub proof fn wordings_find_the_same(sign: Sign, typed: Sign, wordings: [Sign], known: Glossary) {
  require has_its_entry(typed, known), are_wordings_of(wordings, typed)
  claim is_found_by(sign, typed) == any wording in wordings { has_words_of(sign, wording) }
}

// Returns its words that have those roots, each after a space and its own filler, as " on hills".
fn Sign.spell(self, roots: [Text], known: Glossary) -> Text {
  var spelled = "", filler = ""
  for word in pieces.read(@label, known.phrases).flat_map(piece => piece.words) {
    if words.root(word) is some(root) {
      if roots.has(root) { spelled.add("{filler} {word}") }
      filler.clear()
    } else {
      filler.add(" {word}")
    }
  }

  spelled
}

fn sorted_once(take roots: List<Text>) -> List<Text> {
  claim synonyms.are_same_words(result, old roots)

  roots.sort()
  roots.dedup()
  roots
}

// Returns whether it has a word that could be a code's number, which the "2" in "axle 2" isn't,
// even if that's a phrase.
pub fn Sign.has_number(self) -> Bool {
  @roots.any(root => root.split(' ').any(word => word.size > 1 and has_digit(word)))
}

// "No" or "low" by itself would be every complaint that has that word, in less detail.
pub fn Sign.names_something(self) -> Bool { not @roots.all(root => words.is_qualifier(root)) }

// Reads signs that are separated by commas, semicolons or line breaks. A standard code needs no
// separator, and is a code wherever it's written. Anything else is of the kind `usual`, except that
// a code needs a digit: "cleared" would otherwise link unrelated visits.
pub fn read(text: Str, usual: Kind, known: Glossary = Glossary {}) -> List<Sign> {
  claim every sign in result { has_its_entry(sign, known) }

  spelled = codes.with_modes_spelled_out(text)

  // Among codes, "111,235" is two of them.
  whole = if usual is :code { spelled } else { numbers.without_commas(spelled) }
  pieces.read(whole, known.phrases).flat_map(piece => read_piece(piece, usual, known))
}

pub spec fn has_its_entry(sign: Sign, known: Glossary) -> Bool {
  if sign.kind is :code {
    sign.entry is none
  } else {
    known.synonyms.is_entry_for(sign.entry, sign.roots)
  }
}

fn read_piece(piece: Piece, usual: Kind, known: Glossary) -> List<Sign> {
  claim every sign in result { has_its_entry(sign, known) }

  var found = List<Sign>(), rest = List<Text>(), position = 0, after_code = 0
  for word in piece.words {
    if rest.is_empty() { position = found.size }
    if add_standard_code(edit found, word, rest[after_code..]) {
      after_code = rest.size
    } else if found.is_empty() or rest.size > after_code or not is_status(word) {
      rest.push(word)
    }
  }

  var label = copy piece.text, could_be_code = rest.any(word => has_digit(word))
  if not found.is_empty() {
    drop_remarks(edit rest, usual)
    label = known.phrases.join(rest)

    // Anything else may be a remark, such as "count 126" or "O2". As a symptom it can still be
    // found, but doesn't link one standard code to another.
    could_be_code = rest.any(word => is_makers_code(word))
  }

  roots = sorted_once(rest.filter_map(word => words.root(word)))
  kind: Kind = if could_be_code { usual } else { :symptom }
  entry = if kind is :symptom { known.synonyms.entry_for(roots) } else { none }
  if not roots.is_empty() { found.insert(position, Sign { kind, label, roots, entry }) }
  found
}

// Returns false if the word isn't a standard code, or a failure mode of the last one. `between` has
// the words since that one.
fn add_standard_code(edit found: List<Sign>, word: Str, between: [Text]) -> Bool {
  if is_numbered(word, "fmi") {
    last = found.last() else return false
    spn = last.roots.first_where(root => is_numbered(root, "spn")) else return false
    if between.any(other => codes.is_j1587_part(other)) { return false }

    code = j1939_code([spn, word])
    if last.roots.size == 1 { _ = found.pop() }
    found.push(code)
  } else if is_numbered(word, "spn") {
    found.push(j1939_code([word]))
  } else if is_obd_code(word) {
    found.push(Sign { kind: :code, label: word.upper_ascii(), roots: [word] })
  } else {
    return false
  }

  true
}

// The end of "P0299-00" or "P0299-1A".
fn is_status(word: Str) -> Bool { word.size <= 2 and word.get(0) is some('0'..='9') }

// `rest` was written beside a standard code. As signs of their own, "x3" or "active" would link
// unrelated faults, and so would a control unit (MID) or a failure mode (FMI) with no component.
fn drop_remarks(edit rest: List<Text>, usual: Kind) {
  rest.retain(word => not is_count(word))
  has_unit = rest.any(word => is_numbered(word, "mid"))
  if rest.any(word => is_number(word) and (word.size > 2 or has_unit)) { return }

  if usual is :code or rest.all(word => is_number(word)) {
    rest.retain(word => has_digit(word) and not is_number(word))
  }

  if rest.all(word => not has_digit(word) or is_unit_or_mode(word)) {
    rest.retain(word => not has_digit(word))
  }

  if rest.all(word => is_about_code(word)) { rest.clear() }
}

const code_words: [Str; 11] = [
  "fault", "code", "dtc", "error", "active", "stored", "logged", "intermittent", "intermittently",
  "light", "lamp",
]

const code_roots: List<Text> = code_words.filter_map(word => words.root(word))

// Filler counts too.
fn is_about_code(word: Str) -> Bool {
  root = words.root(word) else return true
  code_roots.has(root)
}

fn is_count(word: Str) -> Bool {
  is_numbered(word, "x") or (word.strip_suffix("x") is some(times) and is_number(times))
}

fn j1939_code(parts: [Text]) -> Sign {
  label = parts.map(part => "{part[..3].upper_ascii()} {part[3..]}").join(" ")
  Sign { kind: :code, label, roots: parts.sorted() }
}
