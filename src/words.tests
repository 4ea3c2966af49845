// Words that a workshop uses, of each shape that English spells differently before an ending.
const plain_words: List<Text> = [
  "leak", "stall", "hiss", "flash", "smoke", "rattle", "idle", "use", "ice", "age", "die", "tie",
  "dry", "try", "fry", "vary", "empty", "battery", "supply", "spray", "delay",
]

// Returns the word with -s, -ed and -ing, by the rules of spelling.
fn forms(word: Str) -> List<Text> {
  rest = word[..word.size - 1]
  if word.ends_with("ie") { return ["{word}s", "{word}d", "{word[..word.size - 2]}ying"] }
  if word.ends_with("e") { return ["{word}s", "{word}d", "{rest}ing"] }
  if word.ends_with("y") and not word.ends_with("ay") {
    return ["{rest}ies", "{rest}ied", "{word}ing"]
  }

  plural = if word.ends_with("s") or word.ends_with("sh") { "es" } else { "s" }
  ["{word}{plural}", "{word}ed", "{word}ing"]
}

test "each form of a word has that word's root, and no other word's" {
  word = each(plain_words)
  for form in forms(word) {
    expect plain_words.filter(other => root(other) == root(form)) == [word]
  }
}
