// What separates the terms and wordings of a search, both when it's read and when Tab completes it.
import ./phrases { Phrases }

// A semicolon counts as a comma.
type SeparatorKind = comma | and_word | or_word

// `start` and `end` are positions in what was typed.
data Separator { kind: SeparatorKind, start: Size, end: Size }

const commas = ascii_set(",;")
const commas_and_spaces = ascii_set_where(c => commas.has(c) or c.is_space())

// Returns them all, even those in a phrase. An "or" may touch a comma, but an "and" that does is
// left as filler, since the comma already narrows the search.
fn all_in(typed: Str) -> List<Separator> {
  var found = List<Separator>(), start = 0
  for word in typed.split_in(commas_and_spaces) {
    end = start + word.size
    if word.equals_no_case_ascii("or") {
      found.push(Separator { kind: :or_word, start, end })
    } else if word.equals_no_case_ascii("and")
        and not is_comma(typed, start - 1)
        and not is_comma(typed, end) {
      found.push(Separator { kind: :and_word, start, end })
    }

    if is_comma(typed, end) {
      found.push(Separator { kind: :comma, start: end, end: end + 1 })
    }

    start = end + 1
  }

  found
}

fn is_comma(typed: Str, at: Int) -> Bool { typed.get(at) is some(byte) and commas.has(byte) }

// Cuts the text at each "or", and makes a comma of each "and", unless that's part of a phrase.
pub fn stretches(typed: Str, known: Phrases) -> List<Text> {
  (all, kinds) = words_of(typed)
  var found = List<Text>(), stretch = List<Str>()
  for at, word in all {
    if not kinds.has(at) or known.takes_in(all[..at].join(" "), word, all[at + 1..].join(" ")) {
      stretch.push(word)
    } else if kinds.get(at) is some(:and_word) {
      stretch.push(",")
    } else {
      found.push(stretch.join(" "))
      stretch.clear()
    }
  }

  found.push(stretch.join(" "))
  found
}

// Returns the words, and the kind of each "and" and "or" by its position among them. The commas
// stay in their words, since one may be inside a number or a code.
fn words_of(typed: Str) -> (List<Str>, Map<Size, SeparatorKind>) {
  var all = List<Str>(), kinds = Map<Size, SeparatorKind>(), done = 0
  for separator in all_in(typed).filter(other => other.kind is not :comma) {
    all.extend(typed[done..separator.start].words().list())
    kinds[all.size] = separator.kind
    all.push(typed[separator.start..separator.end])
    done = separator.end
  }

  all.extend(typed[done..].words().list())
  (all, kinds)
}

// Returns the text up to the end of its last separator, and the term that's being typed after that.
pub fn split_last_term(typed: Str, known: Phrases) -> (Str, Str) {
  for separator in all_in(typed).reversed() {
    (start, end) = separator.finished_span(typed) else continue
    if not known.takes_in(typed[..start], typed[start..end], typed[end..]) {
      return (typed[..end], typed[end..])
    }
  }

  ("", typed)
}

// While it's being typed, a word separates only once it has something before it and a space after
// it, since "or" may be the start of "orange". The span takes in those two characters.
fn Separator.finished_span(self, typed: Str) -> (Size, Size)? {
  if @kind is :comma { return (@start, @end) }
  is_after_term = typed.get(@start - 1) is some(' ') or is_comma(typed, @start - 1)
  if is_after_term and typed.get(@end) is some(' ') { (@start - 1, @end + 1) } else { none }
}
