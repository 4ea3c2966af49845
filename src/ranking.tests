// Makes an attempt for each letter: h held, f failed and u is undecided.
fn tried(parts: Str, letters: Str) -> List<Attempt> {
  letters.bytes.map(letter => Attempt {
    parts: parts.split('+').map(part => "{part}"),
    verdict: match letter {
      'h' => :held
      'f' => :failed
      else => :undecided
    },
    case: 0,
  })
}

fn order(attempts: [Attempt]) -> Text { rank(attempts).map(repair => repair.name()).join(", ") }

test "parts that were replaced together are one repair" {
  repairs = rank(tried("hose+turbo", "hh") + tried("turbo", "fu") + tried("hose+turbo", "u"))
  expect repairs.map(repair => (repair.name(), repair.held, repair.failed, repair.undecided))
    == [("hose + turbo", 2, 0, 1), ("turbo", 0, 1, 1)]
}

test "one lucky cure doesn't outrank a long good record" {
  expect order(tried("lucky", "h") + tried("good", "hhhhhhhhhf")) == "good, lucky"
}

test "a repair that hasn't been judged comes after those that held, and before those that only failed" {
  attempts =
    tried("bad", "ff") + tried("new", "uuuuu") + tried("poor", "hfffff") + tried("meh", "f")
  expect order(attempts) == "poor, new, meh, bad"
}

test "undecided attempts only break a tie" {
  expect order(tried("a", "hfuuuuuu") + tried("b", "h") + tried("c", "hu")) == "c, b, a"
}

expect order([]) == ""
