// How a fault code is written: its parts, the ways that they're spelled, and which words are codes.
import unicode
import ./words { Written, is_number, is_numbered }

// A code such as "MID 128 PID 102 FMI 1" names a control unit, a component and a failure mode.
type Subject = unit | component | mode

// How far a part is understood depends on where it comes from.
type Origin =
  | j1939  // It's taken out of whatever it's written in, as a standard code.
  | j1587  // It's read as one word with its number, but stays among the words around it.
  | maker  // It only keeps a code together across commas. Its number stays a word of its own.

// Each is written with a number after it. The other kinds of code borrow J1939's FMI.
table CodePart | subject: Subject | origin: Origin {
  spn          | :component       | :j1939
  fmi          | :mode            | :j1939
  mid          | :unit            | :j1587
  pid          | :component       | :j1587
  sid          | :component       | :j1587
  ppid         | :component       | :maker
  psid         | :component       | :maker
  cid          | :component       | :maker
}

// Returns the part that a word such as "spn102" has the number of.
fn numbered_part(word: Str) -> CodePart? {
  name_size = word.bytes.find_where(byte => byte.is_digit()) else return none
  if is_number(word[name_size..]) { CodePart.from_name(word[..name_size]) } else { none }
}

// A component counts by its name alone too, since a maker's isn't joined to its number.
fn is_component(word: Str) -> Bool {
  (numbered_part(word) else CodePart.from_name(word))?.subject is some(:component)
}

pub fn is_unit_or_mode(word: Str) -> Bool { numbered_part(word)?.subject is some(:unit | :mode) }

fn is_j1587_part(word: Str) -> Bool { numbered_part(word)?.origin is some(:j1587) }

// A code such as P0299 or U010A.
fn is_obd_code(word: Str) -> Bool {
  word.size == 5
    and word[0] is 'p' | 'b' | 'c' | 'u'
    and word[1].is_digit()
    and word.bytes[2..].all(byte => byte.to_digit(16) is not none)
}

// Returns whether the word is an OBD code, or any part of a code in the table.
pub fn is_in_known_code(word: Str) -> Bool {
  is_component(word) or is_unit_or_mode(word) or is_obd_code(word)
}

// Such as E12 or EDC377.
pub fn is_makers_code(word: Str) -> Bool {
  word.size > 2
    and word[0].is_letter()
    and is_number(word.last_bytes(2))
    and not is_unit_or_mode(word)
    and word is not "j1939" | "j1587"
}

// A number such as 559 may be a maker's code too, though it may also be part of a description.
pub fn may_be_makers_code(word: Str) -> Bool {
  is_makers_code(word) or (is_number(word) and word.size > 1)
}

// Returns whether the word at that position is in an SPN or an FMI, before `join_numbers`. A word
// such as "spn102" is left out, since it's a whole code, which no phrase may have.
pub fn is_in_j1939_part(written: [Written], at: Int) -> Bool {
  word = written[at].text
  if is_j1939_name(word) {
    return written.get(at + 1) is some(next) and is_number(next.text)
  }

  if is_number(word) {
    return written.get(at - 1) is some(before) and is_j1939_name(before.text)
  }

  is_numbered(word, "fmi")
}

fn is_j1939_name(word: Str) -> Bool { CodePart.from_name(word)?.origin is some(:j1939) }

// Returns whether it's the name of a part that's read as one word with its number.
pub fn joins_its_number(word: Str) -> Bool {
  CodePart.from_name(word) is some(part) and part.origin is not :maker
}

// Makes one word of "SPN 102" or "E-12", so that its number can't be taken for another part's.
pub fn join_numbers(separate: [Text]) -> List<Text> {
  var joined = List<Text>()
  for word in separate {
    if is_number(word) and edit joined.last() is some(last) and takes_number(last) {
      last.add(word)
    } else {
      joined.push(word)
    }
  }

  joined.map(word => without_padding(word))
}

fn takes_number(word: Str) -> Bool {
  joins_its_number(word) or (word.size == 1 and word[0].is_letter())
}

// "FMI 03" is "FMI 3".
fn without_padding(word: Str) -> Text {
  part = numbered_part(word) else return word
  if part.origin is :maker { return word }
  number = word.trim_prefix(part.name).to_int() else return word
  "{part.name}{number}"
}

// Writes "SPN 102/18" and "SPN102FMI18" in the usual way, with FMI as a word of its own.
pub fn with_modes_spelled_out(text: Str) -> Text {
  if not could_have_short_mode(text.lower_ascii()) { return text }
  (written, ending) = words.as_written(text)
  var spelled = "", before = "", ends_in_spn = false
  for word in written {
    is_mode = ends_in_spn and unicode.trim(word.gap) == "/" and word.text.to_int() is some(0..=31)
    spelled.add(if is_mode { " FMI " } else { word.gap })

    lower = word.text.lower_ascii()
    (start, mode) = lower.cut_text("fmi")
    has_spn = is_numbered(start, "spn")
      or (is_number(start) and before == "spn" and not word.gap.chars.any(c => words.ends_piece(c)))
    spelled.add(
      if has_spn and mode is some(number) { "{start} FMI{number}" } else { "{word.text}" }
    )
    ends_in_spn = has_spn and mode is none
    before = lower
  }

  spelled + ending
}

// Most cells have none, and going through their words would slow the loading.
fn could_have_short_mode(lower: Str) -> Bool {
  lower.contains("spn") and (lower.has('/') or lower.count("fmi") > lower.count(" fmi"))
}

// Some workshops write "FMI 18 SPN 102".
pub type Order = mode_last | mode_first

// Returns whether the word leaves a code waiting for its other half.
pub fn Order.starts_code(self, word: Str) -> Bool {
  if self is :mode_first { is_numbered(word, "fmi") } else { is_component(word) }
}

pub fn Order.ends_code(self, word: Str) -> Bool {
  is_numbered(word, if self is :mode_first { "spn" } else { "fmi" })
}

// Returns whether two words with only a separator between them are one code. An FMI that comes last
// follows anything, since makers' codes have them too.
pub fn Order.may_follow(self, before: Str, next: Str) -> Bool {
  if is_numbered(before, "mid") { return is_component(next) }
  @ends_code(next) and (self is :mode_last or @starts_code(before))
}

// Returns whether the words end in the likes of "SPN 102 FMI 18", after which a second FMI is
// another code for the same component.
pub fn Order.takes_another_mode(self, written: [Text]) -> Bool {
  self is :mode_last
    and written.last() is some(last)
    and is_numbered(last, "fmi")
    and written.any(word => is_component(word))
}

// Makes "spn102 fmi18" of "fmi18 spn102".
pub fn put_modes_last(edit written: [Text]) {
  var next_spn: Size? = none
  for at in reverse 0..written.size {
    if is_numbered(written[at], "fmi") and next_spn is some(later) { written.swap(at, later) }
    if is_in_known_code(written[at]) {
      next_spn = if is_numbered(written[at], "spn") { at } else { none }
    }
  }
}

// The likes of P0299, SPN 102 or SPN 102 FMI 18. `roots` is sorted.
pub data Standard { label: Text, roots: List<Text> } where not roots.is_empty()

// Words that were written beside standard codes, and how many of those came before them.
pub data Aside { codes_before: Size, words: List<Text> }

// Returns the standard codes among a piece's words, and each run of other words beside them.
pub fn take_out_standard(written: [Text]) -> (List<Standard>, List<Aside>) {
  var found = List<Standard>(), asides = List<Aside>(), start = 0
  for at, word in written {
    codes_before = found.size
    if not add_standard(edit found, word, written[start..at]) { continue }
    if start < at {
      asides.push(Aside { codes_before, words: written[start..at] })
    }

    start = at + 1
  }

  if 0 < start < written.size {
    asides.push(Aside { codes_before: found.size, words: written[start..] })
  }

  (found, asides)
}

// Returns false if the word isn't a standard code, or a failure mode of the last one. `between` has
// the words since that one.
fn add_standard(edit found: List<Standard>, word: Str, between: [Text]) -> Bool {
  if is_numbered(word, "fmi") {
    last = found.last() else return false
    spn = last.roots.first_where(root => is_numbered(root, "spn")) else return false
    if between.any(other => is_j1587_part(other)) { return false }

    code = j1939_code([spn, word])
    if last.roots.size == 1 { _ = found.pop() }
    found.push(code)
  } else if is_numbered(word, "spn") {
    found.push(j1939_code([word]))
  } else if is_obd_code(word) {
    found.push(Standard { label: word.upper_ascii(), roots: [word] })
  } else {
    return false
  }

  true
}

fn j1939_code(parts: [Text]) -> Standard {
  label = parts.map(part => "{part[..3].upper_ascii()} {part[3..]}").join(" ")
  Standard { label, roots: parts.sorted() }
}
