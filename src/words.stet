// Reduces what people write to words that can be compared, so that "keeps losing power" and
// "Power loss" say the same thing.
import text_search
import unicode

// Returns the words in lower case, without accents or punctuation.
pub fn split(text: Str) -> List<Text> {
  pieces = unicode.split_where(fold(text), c => not is_in_word(c))
  pieces.filter(piece => not piece.is_empty()).map(piece => "{piece}")
}

// Returns the text in lower case, without accents or apostrophes.
pub fn fold(text: Str) -> Text { text_search.fold(text).replace("'", "").replace("’", "") }

fn is_in_word(c: Char) -> Bool { unicode.is_letter(c) or unicode.is_digit(c) }

pub fn has_digit(word: Str) -> Bool { word.bytes.any(byte => byte.is_digit()) }

pub fn is_number(word: Str) -> Bool {
  not word.is_empty() and word.bytes.all(byte => byte.is_digit())
}

// Returns whether the word is that name with a number after it, as "spn102" is for "spn".
pub fn is_numbered(word: Str, name: Str) -> Bool {
  word.strip_prefix(name) is some(number) and is_number(number)
}

// A word just as it's written, and what came between it and the last.
pub data Written { gap: Str, text: Str }

// Returns the words, and what follows the last. Together they're the whole text.
pub fn as_written(text: Str) -> (List<Written>, Str) {
  var found = List<Written>(), rest = text
  loop {
    (gap, start) = unicode.split_prefix_where(rest, c => not is_in_word(c))
    if start.is_empty() { return (found, gap) }
    (word, after) = unicode.split_prefix_where(start, c => is_in_word(c))
    found.push(Written { gap, text: word })
    rest = after
  }
}

pub fn ends_piece(c: Char) -> Bool { c is ',' | ';' | '\n' }

// Names that differ only in case, accents, spaces or punctuation have the same key.
pub fn name_key(name: Str) -> Text { split(name).join("") }

// Like `name_key`, except that "turbo, hose" may be two parts and so isn't a "turbo hose". "A/C" is
// still "AC".
pub fn part_key(name: Str) -> Text {
  var key = "", before = ""
  for item in unicode.split_where(name, c => c is ',' | '+' | '&' | '/') {
    for at, word in split(item) {
      if at == 0 and not key.is_empty() and not (is_initial(before) and is_initial(word)) {
        key.push('+')
      }

      key.add(word)
      before = word
    }
  }

  key
}

fn is_initial(word: Str) -> Bool { word.size == 1 and word[0].is_letter() }

// Returns what's left of a word from `split` without its ending, or none if it carries no meaning.
pub fn root(word: Str) -> Text? {
  if is_filler(word) { return none }
  if not word.bytes.all(byte => byte.is_letter()) { return "{word}" }
  stemmed = stem(if is_negation(word) { "no" } else { word })

  // Unlike other filler, these take endings: "they" isn't a form of "the".
  if stemmed is "truck" | "keep" { none } else { stemmed }
}

table is_filler(word: Str) -> Bool {
  "a" or "an" or "the" or "it" or "its" => true
  "is" or "was" or "has" or "do" or "does" or "doing" or "will" => true
  "of" or "on" or "in" or "at" or "to" or "from" or "with" => true
  "and" or "or" or "when" or "while"    => true
  "still" or "again"                    => true
  else                                  => false
}

// Returns whether the root only says what's wrong with something else.
pub fn is_qualifier(stemmed: Str) -> Bool { stemmed == stem("no") or stemmed == stem("lose") }

// These take no ending, so "noted" isn't one.
fn is_negation(word: Str) -> Bool { word is "not" | "wont" | "doesnt" | "cant" | "isnt" }

// `stem` asks again after each ending, so a word is listed as the last that would be left of it.
fn usual_word(word: Str) -> Str {
  match word {
    "lost" | "low" | "lack" | "reduc" | "reduct" => "lose"
    "leakag" => "leak"
    // These are too short to lose an ending.
    "used" | "using" => "use"
    "iced" | "icing" | "icy" => "ice"
    "aged" | "aging" | "ageing" => "age"
    "toed" => "toe"
    "dyed" => "dye"
    "lied" | "lying" => "lie"
    "died" | "dying" => "die"
    "tied" | "tying" => "tie"
    "dries" | "dried" => "dry"
    "tries" | "tried" => "try"
    "fries" | "fried" => "fry"
    "cries" | "cried" => "cry"
    "pries" | "pried" => "pry"
    "flies" | "flied" => "fly"
    "plies" | "plied" => "ply"
    "goes" | "going" => "go"
    else => word
  }
}

// The "i" is what's left of the "y" in "batteries" or "emptied".
const endings: [Str; 7] = ["ing", "ion", "ed", "s", "e", "y", "i"]
const min_stem_size = 3

// The result needn't be a real word, as long as each form of a word gives the same one.
fn stem(word: Str) -> Text {
  var rest = usual_word(word)
  while without_ending(rest) is some(shorter) { rest = usual_word(shorter) }
  "{rest}"
}

fn without_ending(word: Str) -> Str? {
  for ending in endings {
    if word.strip_suffix(ending) is some(rest) and rest.size >= min_stem_size { return rest }
  }

  // "slipping" has become "slipp" by now.
  is_doubled = word.size > min_stem_size and word[word.size - 1] == word[word.size - 2]
  if is_doubled { word[..word.size - 1] } else { none }
}

expect split(" Won't START (café) ") == ["wont", "start", "cafe"]
expect name_key("AB-12 cde") == name_key("ab12CDE")
expect root(each("loses", "losing", "loss", "lost", "low")) == root("lose")
expect root(each("smoking", "smoky", "smokes")) == root("smoke")
expect root(each("slipping", "slipped", "slips")) == root("slip")
expect root(each("vibrations", "vibrating")) == root("vibrates")
expect root("loose") != root("lose")
expect root("keeps") is none
expect root("p0299") == "p0299"
