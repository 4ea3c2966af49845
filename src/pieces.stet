// Splits a cell or a search into pieces, without cutting a code in two.
import unicode
import ./phrases { Phrases }
import ./words { has_digit, is_number, is_numbered }

// What lies between commas, semicolons or line breaks, or several of those if one code runs across
// them. In `words`, each part of a code is one word, such as "spn102", and an SPN comes before its
// FMI.
pub data Piece { text: Text, words: List<Text> }

// Its words are then as if there had been no separator, so a number may join the word before it.
fn Piece.extend(edit self, more: Piece) {
  @text.add(" {more.text}")
  last = @words.pop() else panic("it has the start of a code")
  @words.append(join_numbers([last] + more.words))
}

// Commas, semicolons and line breaks separate pieces, except inside a code such as "MID 128, PID
// 102, FMI 1".
pub fn read(text: Str, known: Phrases) -> List<Piece> {
  pieces = cut(text)
    .map(piece => Piece { text: unicode.trim(piece), words: join_numbers(known.split(piece)) })

  is_mode_first = starts_with_failure_mode(pieces)
  var found = List<Piece>()
  for piece in take pieces {
    if described_before(piece, found, is_mode_first) is some(at) {
      rest = found.split_off(at + 1) + [piece]
      for more in rest { found[at].extend(more) }
    } else if continued_by(piece, found, is_mode_first) is some(at) {
      found[at].extend(piece)
    } else {
      found.push(piece)
    }
  }

  if is_mode_first {
    for edit piece in found { put_modes_last(edit piece.words) }
  }

  found
}

pub fn cut(text: Str) -> List<Str> { unicode.split_where(text, c => words.ends_piece(c)) }

// Writes "SPN 102/18" and "SPN102FMI18" in the usual way, with FMI as a word of its own.
pub fn with_modes_spelled_out(text: Str) -> Text {
  if not could_have_short_mode(text.lower_ascii()) { return text }
  (written, ending) = words.as_written(text)
  var spelled = "", before = "", ends_in_spn = false
  for word in written {
    is_mode = ends_in_spn and unicode.trim(word.gap) == "/" and word.text.to_int() is some(0..=31)
    spelled.add(if is_mode { " FMI " } else { word.gap })

    lower = word.text.lower_ascii()
    (start, mode) = lower.cut_text("fmi")
    has_spn = is_numbered(start, "spn")
      or (is_number(start) and before == "spn" and cut(word.gap).size == 1)
    spelled.add(
      if has_spn and mode is some(number) { "{start} FMI{number}" } else { "{word.text}" }
    )
    ends_in_spn = has_spn and mode is none
    before = lower
  }

  spelled + ending
}

// Most cells have none, and going through their words would slow the loading.
fn could_have_short_mode(lower: Str) -> Bool {
  lower.contains("spn") and (lower.has('/') or lower.count("fmi") > lower.count(" fmi"))
}

fn Piece.has_number(self) -> Bool { @words.any(word => has_digit(word)) }

// Some workshops write "FMI 18 SPN 102".
fn starts_with_failure_mode(pieces: [Piece]) -> Bool {
  piece = pieces.first_where(other => other.has_number()) else return false
  piece.words.first_where(word => has_digit(word)) is some(first) and is_numbered(first, "fmi")
}

// What may follow a control unit (MID) in one code.
const components: [Str; 6] = ["spn", "pid", "sid", "ppid", "psid", "cid"]

fn is_component(word: Str) -> Bool {
  components.any(name => word == name or is_numbered(word, name))
}

fn is_in_standard_code(word: Str) -> Bool {
  is_component(word) or is_unit_or_mode(word) or is_obd_code(word)
}

// Returns the position of the piece that has the start of the piece's code, if only a description
// lies between, as in "SPN 102, Manifold #1 Pressure, FMI 3".
fn described_before(piece: Piece, found: [Piece], is_mode_first: Bool) -> Size? {
  end = try piece.words.find_where(word => is_in_standard_code(word))
  if not is_numbered(piece.words[end], if is_mode_first { "spn" } else { "fmi" }) { return none }

  at = try found.find_last_where(earlier => earlier.words.any(word => is_in_standard_code(word)))
  opening = found[at].words
  start = try opening.find_last_where(word => is_in_standard_code(word))
  ends_in_mode = is_numbered(opening[start], "fmi")
  is_unfinished = if is_mode_first { ends_in_mode } else { is_component(opening[start]) }
  between = found[at + 1..].map(earlier => earlier.words[..]) + [piece.words[..end]]

  // Pieces with no digit never cut a code, and stay symptoms. One number is the code's own.
  has_digits = opening[start..].count(word => has_digit(word)) > 1
    or between.any(written => written.any(word => has_digit(word)))
  if not (has_digits or (is_unfinished and end > 0)) { return none }

  // A maker's code may have an FMI too. It's only taken for part of a description if it isn't
  // alone, and the code before would otherwise be left unfinished.
  for written in between {
    if written.any(word => could_be_code(word)) and (written.size == 1 or not is_unfinished) {
      return none
    }
  }

  takes_another_mode =
    not is_mode_first and ends_in_mode and opening.any(word => is_component(word))
  if is_unfinished or takes_another_mode { at } else { none }
}

fn could_be_code(word: Str) -> Bool { is_makers_code(word) or (is_number(word) and word.size > 1) }

// Returns the position of the piece that has the start of the piece's code.
fn continued_by(piece: Piece, found: [Piece], is_mode_first: Bool) -> Size? {
  if not piece.has_number() { return none }
  at = try found.find_last_where(earlier => earlier.has_number())
  before = try found[at].words.last()
  next = try piece.words.first()
  is_one_code = if is_numbered(before, "mid") {
    is_component(next)
  } else if is_mode_first {
    is_numbered(before, "fmi") and is_numbered(next, "spn")
  } else {
    is_numbered(next, "fmi")
  }

  if is_one_code { at } else { none }
}

fn put_modes_last(edit written: [Text]) {
  var next_spn: Size? = none
  for at in reverse 0..written.size {
    if is_numbered(written[at], "fmi") and next_spn is some(later) { written.swap(at, later) }
    if is_in_standard_code(written[at]) {
      next_spn = if is_numbered(written[at], "spn") { at } else { none }
    }
  }
}

// The parts of a J1939 or J1587 code, each of which is followed by a number.
pub const code_parts: [Str; 5] = ["spn", "fmi", "mid", "pid", "sid"]

// Makes one word of "SPN 102" or "E-12", so that its number can't be taken for another part's.
pub fn join_numbers(separate: [Text]) -> List<Text> {
  var joined = List<Text>()
  for word in separate {
    if is_number(word) and edit joined.last() is some(last) and takes_number(last) {
      last.add(word)
    } else {
      joined.push(word)
    }
  }

  joined.map(word => without_padding(word))
}

fn takes_number(word: Str) -> Bool {
  code_parts.has(word) or (word.size == 1 and word[0].is_letter())
}

// "FMI 03" is "FMI 3".
fn without_padding(word: Str) -> Text {
  part = code_parts.first_where(name => is_numbered(word, name)) else return word
  number = word.trim_prefix(part).to_int() else return word
  "{part}{number}"
}

pub fn is_unit_or_mode(word: Str) -> Bool { is_numbered(word, "mid") or is_numbered(word, "fmi") }

// Such as E12 or EDC377.
pub fn is_makers_code(word: Str) -> Bool {
  word.size > 2
    and word[0].is_letter()
    and is_number(word.last_bytes(2))
    and not is_unit_or_mode(word)
    and word is not "j1939" | "j1587"
}

// A code such as P0299 or U010A.
pub fn is_obd_code(word: Str) -> Bool {
  word.size == 5
    and word[0] is 'p' | 'b' | 'c' | 'u'
    and word[1].is_digit()
    and word.bytes[2..].all(byte => byte.to_digit(16) is not none)
}
