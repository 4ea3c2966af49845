import ./helpers { back, held, tallies, two_complaints }

// Words that a workshop uses, of each shape that English spells differently before an ending.
const plain_words: List<Text> = [
  "leak", "stall", "hiss", "flash", "smoke", "rattle", "idle", "use", "ice", "age", "die", "tie",
  "dry", "try", "fry", "vary", "empty", "battery", "supply", "spray", "delay", "toe", "dye",
  "lie", "ply", "fly", "cry", "pry",
]

// Returns the word with -s, -ed and -ing, by the rules of spelling.
fn forms(word: Str) -> List<Text> {
  rest = word[..word.size - 1]
  if word.ends_with("ie") { return ["{word}s", "{word}d", "{word[..word.size - 2]}ying"] }
  if word.last_bytes(2) is "oe" | "ye" { return ["{word}s", "{word}d", "{word}ing"] }
  if word.ends_with("e") { return ["{word}s", "{word}d", "{rest}ing"] }
  if word.ends_with("y") and not word.ends_with("ay") {
    return ["{rest}ies", "{rest}ied", "{word}ing"]
  }

  plural = if word.ends_with("s") or word.ends_with("sh") { "es" } else { "s" }
  ["{word}{plural}", "{word}ed", "{word}ing"]
}

test "each form of a word has that word's root, and no other word's" {
  word = each(plain_words)
  for form in forms(word) {
    expect plain_words.filter(other => root(other) == root(form)) == [word]
  }
}

const same_words: List<List<Text>> = [
  ["lose", "loss", "lost", "low", "lack", "reduce", "reduction"],
  ["leak", "leakage"],
]

test "words that count as one do so in each of their forms" {
  group = each(same_words)
  for word in group {
    for form in forms(word) + [word] { expect (form, root(form)) == (form, root(group[0])) }
  }
}

// The ones that are filler can take an ending too.
const words_with_endings: List<Text> =
  plain_words + same_words.flat_map(group => group) + ["truck", "keep"]

table Ending | spelled: Str {
  plural     | "s"
  past       | "ed"
  present    | "ing"
  noun       | "ion"
  adjective  | "y"
}

test "no run of the ignored endings changes a word's root" (added: List<Ending>) {
  ending = added.map(each_ending => each_ending.spelled).join("")
  for word in words_with_endings {
    for form in forms(word) + [word] {
      expect (form + ending, root(form + ending)) == (form + ending, root(word))
    }
  }
}

expect root(each("do", "doing")) == root("does")

test "a word that only starts like another keeps its own root" {
  (word, other) = each(
    ("loose", "lose"),
    ("lower", "low"),
    ("reducer", "reduce"),
    ("lacquer", "lack"),
    ("noted", "not"),
    ("notes", "not"),
    ("canted", "cant"),
    ("tri", "tries"),
    ("keeper", "keeps"),
  )
  expect root(word) != root(other)
}

test "a symptom is a return in another tense, or in the plural" {
  (first, again) = each(
    ("engine dies", "engine died"),
    ("engine dies", "engine keeps dying"),
    ("uses oil", "still using oil"),
    ("flat battery", "batteries flat"),
  )
  expect tallies(first, ["J1,1,100000,{first},,relay", "J2,2,101000,{again},,"]) == ["relay 0/1/0"]
}

test "power that's lacked or reduced is lost, but a loose cable isn't" {
  typed = each("losing power", "lacked power")
  again = each("lacked power on hills", "reduces power", "reducing power", "power reduction")
  expect two_complaints(typed, "loses power", again) == back
  expect two_complaints(typed, "loses power", "loose power cable") == held
}
