// Reads a glossary. One bad line refuses the whole file, since a repair could look held without it.
import unicode
import ./glossary { Glossary }
import ./refusal { Problem }
import ./search
import ./signs
import ./synonyms { Wording }
import ./words

type Keyword = fault | phrase | part | routine

type Line { number: Int, keyword: Keyword, entries: List<Text> }

pub fn read(text: Str) -> Glossary {
  var problems = List<Problem>(), lines = List<Line>()
  for at, written in text.lines() {
    content = unicode.trim(written)
    if content.is_empty() or content.starts_with("#") { continue }
    lines.push(read_line(content, at + 1)) catch problem { problems.push(problem) }
  }

  // Every fault line is read with all of the phrases, even those below it.
  var reader = Reader {}
  for line in lines.sorted_by(line => line.keyword is not :phrase) {
    if reader.add(line).first() is some(message) {
      problems.push(Problem { line: line.number, message })
    }
  }

  refusal.refuse_if_any(problems)
  reader.known
}

fn read_line(text: Str, number: Int) -> Line {
  (start, rest) = text.cut(':')
  listed = rest else fail Problem { line: number, message: "there's no keyword and colon" }
  name = unicode.trim(start)
  keyword = Keyword.from_name(name.lower_ascii()) else {
    expected = Keyword.all.map(known => "{known.name}").join(", ")
    fail Problem { line: number, message: "the keyword \"{name}\" isn't one of these: {expected}" }
  }

  var entries = List<Text>()
  for written in listed.split(';') {
    entry = unicode.trim(written)

    // As in the history, a name that has only punctuation is empty.
    is_empty = if keyword is :part | :routine {
      words.part_key(entry).is_empty()
    } else {
      entry.is_empty()
    }

    if not is_empty { entries.push(entry) }
  }

  if entries.is_empty() {
    fail Problem { line: number, message: "there are no entries" }
  }

  Line { number, keyword, entries }
}

// It keeps what bad lines had too, so that mending one doesn't bring up another.
type Reader { known: Glossary = Glossary {} }

// Returns what's wrong with the line.
fn Reader.add(edit self, line: Line) -> List<Text> {
  match line.keyword {
    :fault => @add_fault(line.entries)
    :phrase => line.entries.filter_map(entry => @add_phrase(entry))
    :part => @add_part(line.entries)
    :routine => @add_routine(line.entries)
  }
}

fn Reader.add_fault(edit self, entries: [Text]) -> List<Text> {
  var wordings = List<Wording>(), reasons = List<Text>()
  for entry in entries {
    wordings.push(@read_wording(entry)) catch bad { reasons.push("\"{entry}\" {bad.reason}") }
  }

  @known.synonyms.add_line(wordings)
  reasons
}

table BadWording | reason: Str {
  has_code       | "has a standard code"
  not_one        | "isn't read as just one symptom"
  names_nothing  | "says only \"no\" or \"low\""
  repeated       | "has the same words as an entry on an earlier fault line"
}

fn Reader.read_wording(self, entry: Str) -> Wording {
  claim if succeeds { not @known.synonyms.has_entry(result.roots) }

  if has_code(entry) { fail BadWording.has_code }
  [sign] =
    search.as_typed(entry, @known).flat_map(term => term.wordings) else fail BadWording.not_one
  if not sign.names_something() { fail BadWording.names_nothing }
  if @known.synonyms.has(sign.roots) { fail BadWording.repeated }
  Wording { label: sign.label, roots: sign.roots }
}

fn Reader.add_phrase(edit self, entry: Str) -> Text? {
  if has_code(entry) { return "\"{entry}\" has a standard code" }
  if @known.phrases.add(entry) { none } else { "\"{entry}\" isn't two or more words" }
}

fn has_code(entry: Str) -> Bool { signs.read(entry, :symptom).any(sign => sign.kind is :code) }

fn Reader.add_part(edit self, names: [Text]) -> List<Text> {
  reasons = @names_used_before(names)
  for name in names { @known.parts[words.part_key(name)] = names[0] }
  reasons
}

fn Reader.add_routine(edit self, names: [Text]) -> List<Text> {
  reasons = @names_used_before(names)
  for name in names { @known.routine.add(words.part_key(name)) }
  reasons
}

fn Reader.names_used_before(self, names: [Text]) -> List<Text> {
  names.filter(name => @has_name(name)).map(name => "an earlier line has the name \"{name}\"")
}

fn Reader.has_name(self, name: Str) -> Bool {
  key = words.part_key(name)
  @known.parts.has(key) or @known.routine.has(key)
}
