// Takes out of a codes cell what would otherwise be read as a sign that unrelated visits share.
import ./codes
import ./pieces
import ./words { is_number }

// Returns the cell without its counts, or its pieces that say there were no codes.
pub fn removed_from(cell: Str) -> Text {
  uncounted = pieces.cut(cell).map(piece => without_counts(piece))
  uncounted.filter(piece => not says_no_codes(piece)).join(";")
}

const no_codes_words: [Str; 10] = [
  "code", "fault", "dtc", "error", "active", "stored", "logged", "found", "present", "other",
]

// It goes by letters and not by words, so that "O.K." and "no code(s)" count.
fn says_no_codes(piece: Str) -> Bool {
  // Most pieces can't, and making their keys would slow the loading.
  first = piece.bytes.first_where(byte => byte.is_letter() or byte.is_digit()) else return false
  if first.lower_ascii() is not '0' | 'n' | 'o' { return false }

  key = words.name_key(piece)
  if key == "ok" { return true }
  var rest = key.strip_prefix("none")
    else key.strip_prefix("no")
    else key.strip_prefix("0")
    else return false
  while no_codes_words.first_where(word => rest.starts_with(word)) is some(word) {
    rest = rest.trim_prefix(word)
    if not rest.starts_with("stored") { rest = rest.trim_prefix("s") }
  }

  rest.is_empty()
}

fn without_counts(piece: Str) -> Text {
  spaced = piece.replace("×", " x ")
  lower = spaced.lower_ascii()
  if not count_names.any(name => lower.contains(name)) { return piece }

  (written, ending) = words.as_written(spaced)
  in_count = mark_counts(written.map(word => word.text.lower_ascii()))
  if not in_count.has(true) { return piece }

  var kept = ""
  for at, word in written {
    is_inside = in_count[at] and in_count.get(at - 1) is some(true)
    if not is_inside { kept.add(word.gap) }
    if not in_count[at] { kept.add(word.text) }
  }

  kept.add(ending)

  // A maker's code is shown as it's written, so the count's punctuation goes too.
  kept.replace("( )", "").replace("()", "").trim_chars(loose_punctuation)
}

const loose_punctuation = ascii_set(" -/:=")

const count_names: [Str; 6] = ["oc", "count", "counts", "occurrence", "occurrences", "x"]

// Returns whether each word is part of a count.
fn mark_counts(piece: [Text]) -> List<Bool> {
  var marked = List.filled(piece.size, false)
  for at in reverse 0..piece.size {
    if is_whole_count(piece[at]) { marked[at] = true }
    if not count_names.has(piece[at]) { continue }

    if marked.get(at + 1) is some(true) {
      // The first word of "occurrence count 3".
      marked[at] = true
    } else if number_of(piece, at) is some(number) {
      marked[at] = true
      marked[number] = true
    }
  }

  marked
}

// Such as x3, 3x or OC1.
fn is_whole_count(word: Str) -> Bool {
  count_names.any(name => {
    (word.strip_prefix(name) else word.strip_suffix(name)) is some(times) and is_number(times)
  })
}

// Returns the position of the number that goes with a count's name. That's the one after it if
// there is one, except in the likes of "2 x 559".
fn number_of(piece: [Text], name: Size) -> Int? {
  is_before = piece.get(name - 1) is some(before)
    and is_number(before)
    and not (piece.get(name - 2) is some(part) and codes.joins_its_number(part))
  is_after = piece.get(name + 1) is some(after) and is_number(after)
  starts_piece = name == 1 and piece is [times, "x", code, ..] and times.size < code.size
  if is_before and (starts_piece or not is_after) { return name - 1 }
  if is_after { name + 1 } else { none }
}
