// A sign is one symptom or one fault code. The history and the search box are read in the same way.
import ./phrases { Phrase, has_digit, is_number, is_numbered, is_obd_code }
import ./words

pub type Kind = symptom | code

// `label` is for showing. `roots` is for comparing, and is sorted.
pub type Sign { pub readonly kind: Kind, pub readonly label: Text, pub readonly roots: List<Text> }
  where not roots.is_empty()

// Returns whether this says all that `other` says, as "loses power on hills" does for "power loss".
pub fn Sign.covers(self, other: Sign) -> Bool {
  claim result == has_words_of(self, other)

  other.roots.all(root => @roots.has(root))
}

pub spec fn has_words_of(sign: Sign, other: Sign) -> Bool {
  every root in other.roots {
    any own in sign.roots { own == root }
  }
}

pub fn Sign.resembles(self, other: Sign) -> Bool {
  claim result == (has_words_of(self, other) or has_words_of(other, self))

  @covers(other) or other.covers(self)
}

// Reads signs that are separated by commas, semicolons or line breaks. A standard code needs no
// separator, and is a code wherever it's written. Anything else is of the kind `usual`, except that
// a code needs a digit: "no codes stored" would otherwise link unrelated visits.
pub fn read(text: Str, usual: Kind) -> List<Sign> {
  phrases.of(text).flat_map(phrase => read_phrase(phrase, usual))
}

fn read_phrase(phrase: Phrase, usual: Kind) -> List<Sign> {
  var found = List<Sign>(), rest = List<Text>(), position = 0
  for word in phrase.words {
    if rest.is_empty() { position = found.size }
    if not add_standard_code(edit found, word, rest) { rest.push(word) }
  }

  var label = copy phrase.text
  if not found.is_empty() {
    rest.retain(word => not is_remark_on_code(word, usual))
    if not rest.any(word => names_component(word)) { rest.retain(word => not has_digit(word)) }
    label = rest.join(" ")
  }

  var roots = rest.filter_map(word => words.root(word)).sorted()
  roots.dedup()
  kind: Kind = if rest.any(word => has_digit(word)) { usual } else { :symptom }
  if not roots.is_empty() { found.insert(position, Sign { kind, label, roots }) }
  found
}

// Returns false if the word isn't a standard code, or a failure mode of the last one. `rest` has
// the phrase's other words so far.
fn add_standard_code(edit found: List<Sign>, word: Str, rest: [Text]) -> Bool {
  if is_numbered(word, "fmi") {
    last = found.last() else return false
    spn = last.roots.first_where(root => is_numbered(root, "spn")) else return false
    if rest.any(other => is_numbered(other, "pid") or is_numbered(other, "sid")) { return false }

    code = j1939_code([spn, word])
    if last.roots.size == 1 { _ = found.pop() }
    found.push(code)
  } else if is_numbered(word, "spn") {
    found.push(j1939_code([word]))
  } else if is_obd_code(word) {
    found.push(Sign { kind: :code, label: word.upper_ascii(), roots: [word] })
  } else {
    return false
  }

  true
}

// Unrelated faults share a control unit (MID) or a failure mode (FMI).
fn names_component(word: Str) -> Bool {
  has_digit(word) and not is_numbered(word, "mid") and not is_numbered(word, "fmi")
}

// As signs of their own, the ends of "P0299-00" and "P0299 active" would link unrelated faults.
fn is_remark_on_code(word: Str, usual: Kind) -> Bool {
  is_number(word) or (usual is :code and not has_digit(word))
}

fn j1939_code(parts: [Text]) -> Sign {
  label = parts.map(part => "{part[..3].upper_ascii()} {part[3..]}").join(" ")
  Sign { kind: :code, label, roots: parts.sorted() }
}
