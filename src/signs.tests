import ./helpers { codes_in, glossary_of, labels }

fn covers(recorded: Str, typed: Str) -> Bool {
  read(recorded, :symptom)[0].covers(read(typed, :symptom)[0])
}

test "signs are split at commas, semicolons and line breaks" {
  expect labels(" Loses power; won't start,smoke\r\nleak;; the ")
    == ["Loses power", "won't start", "smoke", "leak"]
}

test "a standard code needs no separator" {
  expect labels("losing power p0299 P010A") == ["losing power", "P0299", "P010A"]
  expect labels("spn102/fmi18 SPN 94, FMI 1 spn 157")
    == ["SPN 102 FMI 18", "SPN 94 FMI 1", "SPN 157"]
  expect read("smoke P0299", :symptom).map(sign => sign.kind) == [:symptom, :code]
}

test "a symptom is found whatever its words' order, case and endings" {
  expect covers("Loses power on hills", each("power loss", "keeps losing power", "low POWER"))
  expect covers("won't start", "does not start")
  expect not covers("power steering leak", "losing power")
  expect not covers("loses power", "loses power on hills")
}

test "a code is only found by its whole number" {
  expect covers("SPN 102 FMI 18", each("spn102", "SPN 102 FMI 18"))
  expect not covers("SPN 102 FMI 18", each("SPN 10", "SPN 18", "SPN 102 FMI 1"))
  expect not covers("P0299", each("P029", "P0298"))
}

test "a maker's own code is found by typing it" {
  for code in ["MID 128 PID 102 FMI 1", "EDC 03779", "A 12"] {
    [recorded] = read(code, :code) else panic("it's one code")
    expect recorded.kind is :code and recorded.covers(read(code, :symptom)[0])
  }
}

test "makers' codes with one number and different letters aren't alike" {
  expect not covers("B 12", "A 12")
}

test "words with no digit aren't a code, and can still be searched for" {
  text = each("ABS low", "no codes stored")
  expect read(text, :code) == read(text, :symptom)
}

test "typing a sign's label finds that sign" (text: Text) {
  for sign in read(text, :symptom) {
    expect read(sign.label, :symptom).map(again => again.roots) == [sign.roots]
  }
}

// The ways that a workshop writes two faults of one component, or one fault.
table Layout | pattern: Str                 | codes: Str {
  spn        | "SPN #"                      | "spn#"
  spn_fmi    | "SPN #~FMI @"                | "spn# fmi@"
  described  | "SPN #~boost pressure~FMI @" | "spn# fmi@"
  two_modes  | "SPN #~FMI @~FMI 31"         | "spn# fmi@|spn# fmi31"
  unit_spn   | "MID 128~SPN #~FMI @"        | "spn# fmi@"
  pid        | "MID 128~PID #~FMI @"        | "mid128 pid# fmi@"
  sid        | "SID #~FMI @"                | "sid# fmi@"
  makers     | "E#~FMI @"                   | "e# fmi@"
  obd        | "P0#~FMI @"                  | "p0#"
}

fn filled(pattern: Str, component: Str, mode: Str) -> Text {
  pattern.replace("#", component).replace("@", mode)
}

fn codes_from(listed: Str) -> List<List<Text>> {
  listed.split('|').map(code => words.split(code).sorted()).sorted()
}

test "two codes are read as they were meant, however each is laid out" {
  gap = each(" ", ", ", "/")
  zero = each("", "0")
  for first in Layout.all {
    for second in Layout.all {
      written = "{filled(first.pattern, "102", "{zero}3")}; {filled(second.pattern, "110", "4")}"
      meant = "{filled(first.codes, "102", "3")}|{filled(second.codes, "110", "4")}"
      expect codes_in(written.replace("~", gap)) == codes_from(meant)
    }
  }
}

test "keeping a code together takes in no other sign" {
  expect labels("MID 136; ABS light; E12") == ["MID 136", "ABS light", "E12"]
  expect labels("E12, rattle, FMI 3") == ["E12 FMI 3", "rattle"]
  expect labels("MID 128, PSID 96, FMI 1") == ["MID 128 PSID 96 FMI 1"]
  expect labels("PSID 96, rattle, FMI 1") == ["PSID 96 FMI 1", "rattle"]
}

test "a cell may put its failure modes first" {
  written = "FMI 3{each(" ", ", ")}SPN 102{each(" ", "; ")}FMI 4 SPN 110"
  expect codes_in(written) == codes_from("spn102 fmi3|spn110 fmi4")
}

expect codes_in(each("J1939 SPN 639 FMI 9", "SPN 639 J1939 Network #1 FMI 9"))
  == codes_from("spn639 fmi9")

table Describing | text: Str {
  plain          | "pressure"
  numbered       | "Manifold #1"
  number         | "1 bank"
  large          | "500 kPa"
  gas            | "O2"
  volts          | "24V"
  bus            | "J1939"
  terminal       | "KL15 supply"
  letter         | "sensor A"
}

const gaps: [Str; 4] = [" ", ", ", ";", "\n"]

// Each has a ~ for the description.
const described_codes: List<Text> = [
  "SPN 102~FMI 3",
  "MID 128, SPN 102~FMI 3",
  "MID 128, PID 102~FMI 3",
  "MID 128, PSID 96~FMI 3",
  "SID 21~FMI 3",
  "FMI 3~SPN 102",
]

test "a code reads the same whatever separates the words of a description with a digit" (
  drawn: List<(Describing, u8)>,
  next_gap: u8,
) {
  var apart = "", together = ""
  for (word, gap) in drawn + [(Describing.numbered, next_gap)] {
    apart.add("{gaps[gap % 4]}{word.text}")
    together.add(" {word.text}")
  }

  column = each(Kind.all)
  for code in described_codes {
    meant = read(code.replace("~", "{together} "), column)
    [plain] = read(code.replace("~", " "), :code) else panic("it's one code")
    expect meant.any(sign => sign.covers(plain))
    for gap in gaps {
      written = code.replace("~", "{apart}{gap}")
      expect (written, read(written, column)) == (written, meant)
    }
  }
}

test "a description may come before a second FMI, or share a piece with its FMI" {
  expect codes_in("SPN 102, bank 1 low, FMI 18, bank 1 high, FMI 3")
    == codes_from("spn102 fmi18|spn102 fmi3")
  expect codes_in("SPN 102, {each("boost", "O2", "bank 1")} FMI 3") == codes_from("spn102 fmi3")
}

test "an FMI doesn't reach back past another code" {
  other = each("P0299", "SPN 94", "MID 128", "PID 100", "SID 21", "PSID 96", "E12", "559")
  for layout in ["@, FMI 3", "@ FMI 3", "bank 1, @, FMI 3", "@, bank 1, FMI 3"] {
    rest = layout.replace("@", other)
    expect read("SPN 102, {rest}", :code) == read("SPN 102", :code) + read(rest, :code)
  }
}

test "a maker's code keeps its description and its FMI after a code that needs none" {
  before = each("SPN 102 FMI 18", "P0299", "E47", "100 FMI 1")
  other = "{each("E12 boost low", "EDC 03779", "94")}{each(" ", ", ")}FMI 3"
  expect read("{before}; {other}", :code) == read(before, :code) + read(other, :code)
}

const short_forms: List<Text> = [
  "SPN #/@", "spn#/@", "SPN: # / @", "SPN #/0@", "SPN#FMI@", "spn #fmi @", "SPN#FMI-@",
]

test "an SPN with its FMI is the same code in each form, whatever is around it" (spn: u16) {
  known = glossary_of("phrase: 5 speed")
  around = each("~", "smoke ~ fault", "(~),110", "P0299 ~; ~, FMI 4", "~ speed sensor")
  column = each(Kind.all)
  for mode in 0..=31 {
    meant = read(around.replace("~", "SPN {spn} FMI {mode}"), column, known)
    for form in short_forms {
      written = around.replace("~", filled(form, "{spn}", "{mode}"))
      expect (written, read(written, column, known)) == (written, meant)
    }
  }
}

test "nothing else after a slash is an FMI" {
  (code, after) = each(
    ("SPN 102", "32"),
    ("SPN 102", "110"),
    ("SPN 102", "1A"),
    ("SPN 102", "99999999999999999999"),
    ("SPN 102 FMI 18", "3"),
    ("SPN, 102", "3"),
    ("P0299", "18"),
    ("SPN 94 PID 102", "18"),
  )
  expect read("{code}/{after}", :code).map(sign => sign.roots)
    == read("{code} {after}", :code).map(sign => sign.roots)
}

expect labels("SPN 102/18,110") == labels("SPN 102 FMI 18,110")

expect read("SPN 102 sensor A, 1 bank, FMI 3", :symptom)
  == read("SPN 102 sensor A 1 bank FMI 3", :symptom)
