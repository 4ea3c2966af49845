// Splits a cell or a search into pieces, without cutting a code in two.
import unicode
import ./codes { is_component, is_in_known_code }
import ./phrases { Phrases }
import ./words { has_digit, is_numbered }

// What lies between commas, semicolons or line breaks, or several of those if one code runs across
// them. In `words`, each part of a code is one word, such as "spn102", and an SPN comes before its
// FMI.
pub data Piece { text: Text, words: List<Text> }

// Its words are then as if there had been no separator, so a number may join the word before it.
fn Piece.extend(edit self, more: Piece) {
  @text.add(" {more.text}")
  last = @words.pop() else panic("it has the start of a code")
  @words.append(codes.join_numbers([last] + more.words))
}

// Commas, semicolons and line breaks separate pieces, except inside a code such as "MID 128, PID
// 102, FMI 1".
pub fn read(text: Str, known: Phrases) -> List<Piece> {
  pieces = cut(text).map(piece => Piece {
    text: unicode.trim(piece),
    words: codes.join_numbers(known.split(piece)),
  })

  is_mode_first = starts_with_failure_mode(pieces)
  var found = List<Piece>()
  for piece in take pieces {
    if described_before(piece, found, is_mode_first) is some(at) {
      rest = found.split_off(at + 1) + [piece]
      for more in rest { found[at].extend(more) }
    } else if continued_by(piece, found, is_mode_first) is some(at) {
      found[at].extend(piece)
    } else {
      found.push(piece)
    }
  }

  if is_mode_first {
    for edit piece in found { codes.put_modes_last(edit piece.words) }
  }

  found
}

pub fn cut(text: Str) -> List<Str> { unicode.split_where(text, c => words.ends_piece(c)) }

fn Piece.has_number(self) -> Bool { @words.any(word => has_digit(word)) }

// Some workshops write "FMI 18 SPN 102".
fn starts_with_failure_mode(pieces: [Piece]) -> Bool {
  piece = pieces.first_where(other => other.has_number()) else return false
  piece.words.first_where(word => has_digit(word)) is some(first) and is_numbered(first, "fmi")
}

// Returns the position of the piece that has the start of the piece's code, if only a description
// lies between, as in "SPN 102, Manifold #1 Pressure, FMI 3".
fn described_before(piece: Piece, found: [Piece], is_mode_first: Bool) -> Size? {
  end = try piece.words.find_where(word => is_in_known_code(word))
  if not is_numbered(piece.words[end], if is_mode_first { "spn" } else { "fmi" }) { return none }

  at = try found.find_last_where(earlier => earlier.words.any(word => is_in_known_code(word)))
  opening = found[at].words
  start = try opening.find_last_where(word => is_in_known_code(word))
  ends_in_mode = is_numbered(opening[start], "fmi")
  is_unfinished = if is_mode_first { ends_in_mode } else { is_component(opening[start]) }
  between = found[at + 1..].map(earlier => earlier.words[..]) + [piece.words[..end]]

  // Pieces with no digit never cut a code, and stay symptoms. One number is the code's own.
  has_digits = opening[start..].count(word => has_digit(word)) > 1
    or between.any(written => written.any(word => has_digit(word)))
  if not (has_digits or (is_unfinished and end > 0)) { return none }

  // A maker's code may have an FMI too. It's only taken for part of a description if it isn't
  // alone, and the code before would otherwise be left unfinished.
  for written in between {
    if written.any(word => codes.may_be_makers_code(word))
        and (written.size == 1 or not is_unfinished) {
      return none
    }
  }

  takes_another_mode =
    not is_mode_first and ends_in_mode and opening.any(word => is_component(word))
  if is_unfinished or takes_another_mode { at } else { none }
}

// Returns the position of the piece that has the start of the piece's code.
fn continued_by(piece: Piece, found: [Piece], is_mode_first: Bool) -> Size? {
  if not piece.has_number() { return none }
  at = try found.find_last_where(earlier => earlier.has_number())
  before = try found[at].words.last()
  next = try piece.words.first()
  is_one_code = if is_numbered(before, "mid") {
    is_component(next)
  } else if is_mode_first {
    is_numbered(before, "fmi") and is_numbered(next, "spn")
  } else {
    is_numbered(next, "fmi")
  }

  if is_one_code { at } else { none }
}
