// Splits a cell or a search into pieces, without cutting a code in two.
import unicode
import ./codes { Order, is_in_known_code, may_be_makers_code }
import ./phrases { Phrases }
import ./words { has_digit, is_numbered }

// What lies between commas, semicolons or line breaks, or several of those if one code runs across
// them. In `words`, each part of a code is one word, such as "spn102", and an SPN comes before its
// FMI.
pub data Piece { text: Text, words: List<Text> }

// Commas, semicolons and line breaks separate pieces, except inside a code such as "MID 128, PID
// 102, FMI 1".
pub fn read(text: Str, known: Phrases) -> List<Piece> {
  written = cut(text).map(piece => Piece {
    text: unicode.trim(piece),
    words: codes.join_numbers(known.split(piece)),
  })

  order = order_of(written)
  var found = List<Piece>()
  for piece in take written {
    if start_of_code(piece, found, order) is some(start) {
      if start.is_described {
        for description in found.split_off(start.at + 1) { found[start.at].extend(description) }
      }

      found[start.at].extend(piece)
    } else {
      found.push(piece)
    }
  }

  if order is :mode_first {
    for edit piece in found { codes.put_modes_last(edit piece.words) }
  }

  found
}

// Cuts at every separator, even inside a code.
pub fn cut(text: Str) -> List<Str> { unicode.split_where(text, c => words.ends_piece(c)) }

// The first number decides for the whole text.
fn order_of(pieces: [Piece]) -> Order {
  piece = pieces.first_where(other => other.has_number()) else return :mode_last
  first = piece.words.first_where(word => has_digit(word))
  if first is some(word) and is_numbered(word, "fmi") { :mode_first } else { :mode_last }
}

// The position of the piece in which a code began. If the code is described, the pieces after that
// one are its description. Otherwise they're symptoms, like the rattle in "E12, rattle, FMI 3".
data Start { at: Size, is_described: Bool }

// Returns none unless the piece has more of a code that began in an earlier one.
fn start_of_code(piece: Piece, earlier: [Piece], order: Order) -> Start? {
  position = try piece.words.find_where(word => is_in_known_code(word))
  next = piece.words[position]
  lead = piece.words[..position]

  // A description may have numbers, so it's passed over to reach the last code of a known kind.
  if order.ends_code(next)
      and earlier.find_last_where(other => other.has_known_code()) is some(at)
      and is_description(earlier[at], earlier[at + 1..], lead, order) {
    return Start { at, is_described: true }
  }

  // With no description, the code goes on from the last number, which may be a maker's code.
  if not lead.is_empty() or not piece.has_number() { return none }
  at = try earlier.find_last_where(other => other.has_number())
  if order.may_follow(try earlier[at].words.last(), next) {
    Start { at, is_described: false }
  } else {
    none
  }
}

// Returns whether only a description lies between the opening's last code and the part that would
// end it, as in "SPN 102, Manifold #1 Pressure, FMI 3". `lead` is what's before that part in its
// own piece.
fn is_description(opening: Piece, pieces: [Piece], lead: [Text], order: Order) -> Bool {
  last = opening.words.find_last_where(word => is_in_known_code(word)) else panic("it has a code")
  between = pieces.map(piece => piece.words[..]) + [lead]

  // Pieces with no digit never cut a code, and stay symptoms. One number is the code's own.
  has_digits = opening.words[last..].count(word => has_digit(word)) > 1
    or between.any(written => written.any(word => has_digit(word)))

  // A maker's code may have an FMI too. It has to stand alone to take one that's still needed.
  if order.starts_code(opening.words[last]) {
    return (has_digits or not lead.is_empty())
      and not between.any(written => written is [word] and may_be_makers_code(word))
  }

  has_digits
    and not between.any(written => written.any(word => may_be_makers_code(word)))
    and order.takes_another_mode(opening.words[..last + 1])
}

// Its words are then as if there had been no separator, so a number may join the word before it.
fn Piece.extend(edit self, more: Piece) {
  @text.add(" {more.text}")
  last = @words.pop() else panic("it has the start of a code")
  @words.append(codes.join_numbers([last] + more.words))
}

pub fn Piece.has_number(self) -> Bool { @words.any(word => has_digit(word)) }

fn Piece.has_known_code(self) -> Bool { @words.any(word => is_in_known_code(word)) }
