// A sign is one symptom or one fault code. The history and the search box are read in the same way.
import unicode
import ./words

pub type Kind = symptom | code

// `label` is for showing. `roots` is for comparing, and is sorted.
pub type Sign { pub readonly kind: Kind, pub readonly label: Text, pub readonly roots: List<Text> }
  where not roots.is_empty()

// Returns whether this says all that `other` says, as "loses power on hills" does for "power loss".
pub fn Sign.covers(self, other: Sign) -> Bool {
  claim result == has_words_of(self, other)

  other.roots.all(root => @roots.has(root))
}

pub spec fn has_words_of(sign: Sign, other: Sign) -> Bool {
  every root in other.roots {
    any own in sign.roots { own == root }
  }
}

pub fn Sign.resembles(self, other: Sign) -> Bool {
  claim result == (has_words_of(self, other) or has_words_of(other, self))

  @covers(other) or other.covers(self)
}

// Reads signs that are separated by commas, semicolons or line breaks. A standard code needs no
// separator, and is a code wherever it's written. Anything else is of the kind `usual`, except that
// a code needs a digit: "no codes stored" would otherwise link unrelated visits.
pub fn read(text: Str, usual: Kind) -> List<Sign> {
  var found = List<Sign>()
  for phrase in unicode.split_where(text, c => c is ',' | ';' | '\n') {
    all_words = join_numbers(words.split(phrase))
    var rest = List<Text>(), position = found.size
    for word in all_words {
      if rest.is_empty() { position = found.size }
      if not add_standard_code(edit found, word) { rest.push(word) }
    }

    var label = "{unicode.trim(phrase)}"
    if rest.size < all_words.size {
      rest.retain(word => not is_remark_on_code(word, usual))
      label = rest.join(" ")
    }

    var roots = rest.filter_map(word => words.root(word)).sorted()
    roots.dedup()
    kind: Kind = if rest.any(word => has_digit(word)) { usual } else { :symptom }
    if not roots.is_empty() { found.insert(position, Sign { kind, label, roots }) }
  }

  found
}

// Returns false if the word isn't a standard code, or the end of the last one.
fn add_standard_code(edit found: List<Sign>, word: Str) -> Bool {
  if is_numbered(word, "fmi") and edit found.last() is some(last) and last.lacks_failure_mode() {
    last = j1939_code([last.roots[0], word])
  } else if is_numbered(word, "spn") {
    found.push(j1939_code([word]))
  } else if is_obd_code(word) {
    found.push(Sign { kind: :code, label: word.upper_ascii(), roots: [word] })
  } else {
    return false
  }

  true
}

// As signs of their own, the ends of "P0299-00" and "P0299 active" would link unrelated faults.
fn is_remark_on_code(word: Str, usual: Kind) -> Bool {
  is_number(word) or (usual is :code and not has_digit(word))
}

// The parts of a J1939 or J1587 code, each of which is followed by a number.
const code_parts: [Str; 5] = ["spn", "fmi", "mid", "pid", "sid"]

// Makes one word of "SPN 102" or "E-12", so that its number can't be taken for another part's.
fn join_numbers(separate: [Text]) -> List<Text> {
  var joined = List<Text>()
  for word in separate {
    if is_number(word) and edit joined.last() is some(last) and takes_number(last) {
      last.add(word)
    } else {
      joined.push(word)
    }
  }

  joined
}

fn takes_number(word: Str) -> Bool {
  code_parts.has(word) or (word.size == 1 and word[0].is_letter())
}

fn has_digit(word: Str) -> Bool { word.bytes.any(byte => byte.is_digit()) }

fn is_number(word: Str) -> Bool {
  not word.is_empty() and word.bytes.all(byte => byte.is_digit())
}

fn is_numbered(word: Str, part: Str) -> Bool {
  word.strip_prefix(part) is some(number) and is_number(number)
}

fn Sign.lacks_failure_mode(self) -> Bool { @roots.size == 1 and is_numbered(@roots[0], "spn") }

fn j1939_code(parts: [Text]) -> Sign {
  label = parts.map(part => "{part[..3].upper_ascii()} {part[3..]}").join(" ")
  Sign { kind: :code, label, roots: parts.sorted() }
}

// A code such as P0299 or U010A.
fn is_obd_code(word: Str) -> Bool {
  word.size == 5
    and word[0] is 'p' | 'b' | 'c' | 'u'
    and word[1].is_digit()
    and word.bytes[2..].all(byte => byte.to_digit(16) is not none)
}
