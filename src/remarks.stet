// Drops the remarks that would otherwise be read as signs that unrelated visits share. Some are
// taken out of a codes cell before it's read, and others from beside a standard code, wherever that
// is.
import ./codes { Aside }
import ./pieces
import ./words { has_digit, is_number, is_numbered }

// Returns a codes cell without its counts, or its pieces that say there were no codes.
pub fn removed_from_cell(cell: Str) -> Text {
  uncounted = pieces.cut(cell).map(piece => without_counts(piece))
  uncounted.filter(piece => not says_no_codes(piece)).join(";")
}

// Returns what's left of the words beside one piece's standard codes, as one aside.
pub fn removed_from_asides(asides: [Aside], is_codes_cell: Bool) -> Aside? {
  first = try asides.first_where(aside => not without_status(aside).is_empty())
  var rest = asides.flat_map(aside => without_status(aside))

  // Each step judges what the earlier ones have left. Counts go first, since "x12" would pass for a
  // maker's code.
  rest.retain(word => not is_count(word, complaint_count_names))
  if not may_have_numeric_code(rest) {
    // A complaint keeps its words, as in "misfire cylinder 3 P0303", but not bare numbers alone.
    if is_codes_cell or rest.all(word => is_number(word)) { drop_description(edit rest) }

    // A description's numbers would have kept a MID or an FMI, which would have kept "active".
    drop_lone_unit_and_mode(edit rest)
    if rest.all(word => is_about_code(word)) { return none }
  }

  Aside { codes_before: first.codes_before, words: rest }
}

// The two lists differ on purpose. "No light" may be a complaint in the codes column, and "present"
// or "other" may be part of one beside a code.
const no_codes_words: [Str; 10] = [
  "code", "fault", "dtc", "error", "active", "stored", "logged", "found", "present", "other",
]

const words_about_code: [Str; 11] = [
  "fault", "code", "dtc", "error", "active", "stored", "logged", "intermittent", "intermittently",
  "light", "lamp",
]

const roots_about_code: List<Text> = words_about_code.filter_map(word => words.root(word))

// Filler counts too.
fn is_about_code(word: Str) -> Bool {
  root = words.root(word) else return true
  roots_about_code.has(root)
}

// It goes by letters and not by words, so that "O.K." and "no code(s)" count.
fn says_no_codes(piece: Str) -> Bool {
  // Most pieces can't, and making their keys would slow the loading.
  first = piece.bytes.first_where(byte => byte.is_letter() or byte.is_digit()) else return false
  if first.lower_ascii() is not '0' | 'n' | 'o' { return false }

  key = words.name_key(piece)
  if key == "ok" { return true }
  var rest = key.strip_prefix("none")
    else key.strip_prefix("no")
    else key.strip_prefix("0")
    else return false
  while no_codes_words.first_where(word => rest.starts_with(word)) is some(word) {
    rest = rest.trim_prefix(word)
    if not rest.starts_with("stored") { rest = rest.trim_prefix("s") }
  }

  rest.is_empty()
}

// A status comes straight after its code.
fn without_status(aside: Aside) -> [Text] {
  if aside.codes_before == 0 { return aside.words }
  aside.words[aside.words.find_where(word => not is_status(word)) else aside.words.size..]
}

// The end of "P0299-00" or "P0299-1A". It's one byte in hex, so two characters at most.
fn is_status(word: Str) -> Bool { word.size <= 2 and word.get(0) is some('0'..='9') }

// The words of "EDC 03779" have to stay together. A number of one or two digits is more likely a
// description's, as in "bank 1", except after a control unit, as in "MID 128 PSID 96".
fn may_have_numeric_code(rest: [Text]) -> Bool {
  has_unit = rest.any(word => is_numbered(word, "mid"))
  rest.any(word => is_number(word) and (word.size > 2 or has_unit))
}

// Keeps only the words that mix letters and digits, as a maker's code does.
fn drop_description(edit rest: List<Text>) {
  rest.retain(word => has_digit(word) and not is_number(word))
}

// With no component, a control unit (MID) or a failure mode (FMI) is shared by unrelated faults.
fn drop_lone_unit_and_mode(edit rest: List<Text>) {
  if rest.all(word => not has_digit(word) or codes.is_unit_or_mode(word)) {
    rest.retain(word => not has_digit(word))
  }
}

const count_names: [Str; 6] = ["oc", "count", "counts", "occurrence", "occurrences", "x"]

// A complaint loses only the likes of "x3" and "3x", and only beside a standard code.
const complaint_count_names: [Str; 1] = ["x"]

// Returns whether the word is one of the names run together with a number, such as x3, 3x or OC1.
fn is_count(word: Str, names: [Str]) -> Bool {
  names.any(name => {
    (word.strip_prefix(name) else word.strip_suffix(name)) is some(times) and is_number(times)
  })
}

fn without_counts(piece: Str) -> Text {
  spaced = piece.replace("×", " x ")
  lower = spaced.lower_ascii()
  if not count_names.any(name => lower.contains(name)) { return piece }

  (written, ending) = words.as_written(spaced)
  in_count = mark_counts(written.map(word => word.text.lower_ascii()))
  if not in_count.has(true) { return piece }

  var kept = ""
  for at, word in written {
    is_inside = in_count[at] and in_count.get(at - 1) is some(true)
    if not is_inside { kept.add(word.gap) }
    if not in_count[at] { kept.add(word.text) }
  }

  kept.add(ending)

  // A maker's code is shown as it's written, so the count's punctuation goes too.
  kept.replace("( )", "").replace("()", "").trim_chars(loose_punctuation)
}

const loose_punctuation = ascii_set(" -/:=")

// Returns whether each word is part of a count.
fn mark_counts(piece: [Text]) -> List<Bool> {
  var marked = List.filled(piece.size, false)
  for at in reverse 0..piece.size {
    if is_count(piece[at], count_names) { marked[at] = true }
    if not count_names.has(piece[at]) { continue }

    if marked.get(at + 1) is some(true) {
      // The first word of "occurrence count 3".
      marked[at] = true
    } else if number_of(piece, at) is some(number) {
      marked[at] = true
      marked[number] = true
    }
  }

  marked
}

// Returns the position of the number that goes with a count's name. That's the one after it if
// there is one, except in the likes of "2 x 559".
fn number_of(piece: [Text], name: Size) -> Int? {
  is_before = piece.get(name - 1) is some(before)
    and is_number(before)
    and not (piece.get(name - 2) is some(part) and codes.joins_its_number(part))
  is_after = piece.get(name + 1) is some(after) and is_number(after)
  starts_piece = name == 1 and piece is [times, "x", code, ..] and times.size < code.size
  if is_before and (starts_piece or not is_after) { return name - 1 }
  if is_after { name + 1 } else { none }
}
