fn problems(text: Str) -> List<Text> {
  _ = read(text) catch e {
    return e.problems.map(problem => "{problem.line}: {problem.message}")
  }

  []
}

test "blank lines, comments and empty entries are skipped, and a keyword may be in any case" {
  expect read("\u{feff}# Ours\r\n\r\n  # part: a\r\n PART : ; turbo;; - ;blower \r\nPart:hose")
    == read("part: turbo; blower\npart: hose")
  expect read(each("", "\n \n", "# part: turbo")) == Glossary {}
}

test "a line needs a keyword and entries" {
  expect problems("turbo; blower\nprat: turbo\npart:\npart: ; ;\npart: hose") == [
    "1: there's no keyword and colon",
    `2: the keyword "prat" isn't one of these: fault, phrase, part, routine`,
    "3: there are no entries",
    "4: there are no entries",
  ]
}

test "a name may be repeated in its line, but not in a later one, even after a bad line" {
  expect problems("part: turbo; TURBO\npart: blower; Tur-bo\npart: blower\npart: turbo hose")
    == [`2: an earlier line has the name "Tur-bo"`, `3: an earlier line has the name "blower"`]
}

test "a name can't be both a part and routine, or routine twice" {
  (first, second) = each(("part", "routine"), ("routine", "part"), ("routine", "routine"))
  expect problems("{first}: wash; check\n{second}: Check")
    == [`2: an earlier line has the name "Check"`]
}

test "a phrase is two or more words, with no standard code" {
  expect problems("phrase: at idle; 5th wheel; anti-lock; at idle\nphrase: at idle").is_empty()
  short = each("steering", "won't", "--")
  coded = each("P0299 boost", "SPN 102", "low spn102")
  expect problems("phrase: at idle; {short}\nphrase: {coded}")
    == ["1: \"{short}\" isn't two or more words", "2: \"{coded}\" has a standard code"]
}

test "a fault entry is one symptom that names something" {
  (entry, reason) = each(
    ("knocks, rattles", "isn't read as just one symptom"),
    ("knocks and rattles", "isn't read as just one symptom"),
    ("knocks OR rattles", "isn't read as just one symptom"),
    ("the truck", "isn't read as just one symptom"),
    ("?", "isn't read as just one symptom"),
    ("Won't", `says only "no" or "low"`),
    ("still low", `says only "no" or "low"`),
    ("P0299", "has a standard code"),
    ("smoke with SPN 102", "has a standard code"),
  )
  expect problems("fault: noisy; {entry}") == ["1: \"{entry}\" {reason}"]
  expect problems("fault: E12; shakes at 1,500 rpm; no start; won't start").is_empty()
}

test "a fault line is read with the phrases, wherever they are" {
  faults = "fault: stalls in stop and go; no power loss\nfault: no low power"
  expect problems(faults).size == 2
  expect problems(faults + "\nphrase: stop and go; no power loss").is_empty()
}

test "the entries of a bad fault line count as earlier ones" {
  expect problems("fault: gutless; low\nfault: still gutless").size == 2
}

test "any text is read or refused" (text: Text) {
  _ = problems("{each(Keyword.all).name}: {text}\n{text}")
}
