// The glossary's phrases, such as "power steering", each of which is read as one word.
import ./codes
import ./numbers
import ./words { Written }

// A spelling is in lower case, without accents or apostrophes, and has one space for any spaces and
// hyphens.
pub type Phrases {
  // The one word that each spelling is read as. It has a space in it, unlike any other word.
  by_spelling: Map<Text, Text> = Map(),
  // Each spelling up to the end of any word but its last.
  beginnings: Set<Text> = Set(),
}

pub fn Phrases.new() -> Phrases { Phrases {} }

// Returns false if it isn't two or more words.
pub fn Phrases.add(edit self, entry: Str) -> Bool {
  folded = fold(numbers.without_commas(entry))
  written = words.as_written(folded).0
  if written.size < 2 { return false }

  // An entry such as "A/C compressor" is also found with its own punctuation.
  var plain = copy written[0].text, own = copy plain
  for word in written[1..] {
    @beginnings.extend([plain, own])
    plain.add(" {word.text}")
    own.add("{spelled(word.gap)}{word.text}")
  }

  @by_spelling[own] = plain
  @by_spelling[plain] = plain
  true
}

// Like `words.split`, except that each phrase is one word.
pub fn Phrases.split(self, text: Str) -> List<Text> {
  if @by_spelling.is_empty() { return words.split(text) }
  folded = fold(text)
  written = words.as_written(folded).0
  var found = List<Text>(), at = 0
  while at < written.size {
    (word, end) = @longest_at(written, at) else (written[at].text, at + 1)
    found.push(word)
    at = end
  }

  found
}

// Returns the phrase that starts there, and the position after its last word. It takes nothing
// from a standard code, as "5 speed" otherwise would from "SPN 84 FMI 5 speed sensor".
fn Phrases.longest_at(self, written: [Written], start: Int) -> (Text, Int)? {
  if not @beginnings.has(written[start].text) or codes.is_in_j1939_part(written, start) {
    return none
  }

  var spelling = copy written[start].text, longest: (Text, Int)? = none
  for at in start + 1..written.size {
    if codes.is_in_j1939_part(written, at) { break }
    spelling.add("{spelled(written[at].gap)}{written[at].text}")
    if @by_spelling.get(spelling) is some(word) { longest = (word, at + 1) }
    if not @beginnings.has(spelling) { break }
  }

  longest
}

// Writes out words from `split`, without making a phrase of any that were apart.
pub fn Phrases.join(self, separate: [Text]) -> Text {
  joined = separate.join(" ")
  if @by_spelling.is_empty() or @split(joined) == separate { joined } else { separate.join(" / ") }
}

// Returns whether the word between the two texts is part of a phrase, like the "and" in "stop and
// go".
pub fn Phrases.takes_in(self, before: Str, word: Str, after: Str) -> Bool {
  not @by_spelling.is_empty()
    and @split("{before} {word} {after}") != @split(before) + @split(word) + @split(after)
}

// `words.fold` alone would make a hyphen of a dash.
fn fold(text: Str) -> Text { words.fold(text.replace("–", "/").replace("—", "/")) }

// Returns the gap between two words as a spelling has it.
fn spelled(gap: Str) -> Str {
  if gap.chars.all(c => c.is_space() or c == '-') { " " } else { gap }
}
