import ./helpers {
  back, codes_in, glossary_of, held, labels, power_then_wiper, tallies, two_codes, two_complaints,
}
import ./signs { Kind }

// The ways that a workshop writes two faults of one component, or one fault.
table Layout | pattern: Str                 | codes: Str {
  spn        | "SPN #"                      | "spn#"
  spn_fmi    | "SPN #~FMI @"                | "spn# fmi@"
  described  | "SPN #~boost pressure~FMI @" | "spn# fmi@"
  two_modes  | "SPN #~FMI @~FMI 31"         | "spn# fmi@|spn# fmi31"
  unit_spn   | "MID 128~SPN #~FMI @"        | "spn# fmi@"
  pid        | "MID 128~PID #~FMI @"        | "mid128 pid# fmi@"
  sid        | "SID #~FMI @"                | "sid# fmi@"
  makers     | "E#~FMI @"                   | "e# fmi@"
  obd        | "P0#~FMI @"                  | "p0#"
}

fn filled(pattern: Str, component: Str, mode: Str) -> Text {
  pattern.replace("#", component).replace("@", mode)
}

fn codes_from(listed: Str) -> List<List<Text>> {
  listed.split('|').map(code => words.split(code).sorted()).sorted()
}

test "two codes are read as they were meant, however each is laid out" {
  gap = each(" ", ", ", "/")
  zero = each("", "0")
  for first in Layout.all {
    for second in Layout.all {
      written = "{filled(first.pattern, "102", "{zero}3")}; {filled(second.pattern, "110", "4")}"
      meant = "{filled(first.codes, "102", "3")}|{filled(second.codes, "110", "4")}"
      expect codes_in(written.replace("~", gap)) == codes_from(meant)
    }
  }
}

test "keeping a code together takes in no other sign" {
  expect labels("MID 136; ABS light; E12") == ["MID 136", "ABS light", "E12"]
  expect labels("E12, rattle, FMI 3") == ["E12 FMI 3", "rattle"]
  expect labels("MID 128, PSID 96, FMI 1") == ["MID 128 PSID 96 FMI 1"]
  expect labels("PSID 96, rattle, FMI 1") == ["PSID 96 FMI 1", "rattle"]
}

test "a cell may put its failure modes first" {
  written = "FMI 3{each(" ", ", ")}SPN 102{each(" ", "; ")}FMI 4 SPN 110"
  expect codes_in(written) == codes_from("spn102 fmi3|spn110 fmi4")
}

test "two codes aren't one fault for having the same failure mode or control unit" {
  (typed, first, other) = each(
    ("SPN 3364 FMI 18", "SPN 3364 FMI 18", "SPN 102 FMI 16, FMI 18"),
    ("SPN 3364 FMI 18", "SPN 3364 FMI 18", "FMI 18 SPN 102"),
    ("SPN 3364 FMI 18", "SPN 3364 FMI 18", "MID 128, PID 94, FMI 18"),
    ("losing power", "MID 128, PID 102, FMI 1", "MID 128, PID 110, FMI 0"),
  )
  expect tallies(typed, [
    "J1,1,100000,loses power,\"{first}\",boost hose",
    "J2,2,101000,overheats,\"{other}\",thermostat",
  ]) == ["boost hose 1/0/0"]
}

test "codes of one control unit differ by their CID or PPID" {
  expect power_then_wiper("MID 36, CID 168, FMI 1", "MID 36, CID 110, FMI 1") == held
  expect power_then_wiper("MID 128, PPID 270, FMI 2", "MID 128, PPID 271, FMI 2") == held
}

test "a code with a MID is the same without its commas, and a PID even without its spaces" {
  expect power_then_wiper("MID 36, CID 168, FMI 1", "MID 36 CID 168 FMI 1") == back
  expect power_then_wiper("MID 128, PID 102, FMI 1", "mid128 pid102 fmi01") == back
}

test "a single letter takes the number after it, even if it's the word \"a\"" {
  expect two_complaints("1500 rpm vibration", "1500 rpm vibration", "a 1500 rpm vibration") == held
}

test "a maker's code that stands alone takes the FMI after it" {
  expect codes_in("SPN 102; E12, FMI 3") == codes_from("spn102|e12 fmi3")
  expect codes_in("SPN 102; E12 boost low, FMI 3").has(["fmi3", "spn102"])
}

test "a code is a return with zeros before its numbers, or before another code's failure mode" {
  again = each("SPN 94 FMI 03", "SPN 094 FMI 3", "SPN 94; MID 128 PID 102 FMI 1")
  expect tallies("SPN 94 FMI 3", ["J1,1,100000,,SPN 94 FMI 3,filter", "J2,2,101000,,{again},"])
    == ["filter 0/1/0"]
}

// Descriptions between the parts of a code

expect codes_in(each("J1939 SPN 639 FMI 9", "SPN 639 J1939 Network #1 FMI 9"))
  == codes_from("spn639 fmi9")

table Describing | text: Str {
  plain          | "pressure"
  numbered       | "Manifold #1"
  number         | "1 bank"
  large          | "500 kPa"
  gas            | "O2"
  volts          | "24V"
  bus            | "J1939"
  terminal       | "KL15 supply"
  letter         | "sensor A"
}

const gaps: [Str; 4] = [" ", ", ", ";", "\n"]

// Each has a ~ for the description.
const described_codes: List<Text> = [
  "SPN 102~FMI 3",
  "MID 128, SPN 102~FMI 3",
  "MID 128, PID 102~FMI 3",
  "MID 128, PSID 96~FMI 3",
  "SID 21~FMI 3",
  "FMI 3~SPN 102",
]

test "a code reads the same whatever separates the words of a description with a digit" (
  drawn: List<(Describing, u8)>,
  next_gap: u8,
) {
  var apart = "", together = ""
  for (word, gap) in drawn + [(Describing.numbered, next_gap)] {
    apart.add("{gaps[gap % 4]}{word.text}")
    together.add(" {word.text}")
  }

  column = each(Kind.all)
  for code in described_codes {
    meant = signs.read(code.replace("~", "{together} "), column)
    [plain] = signs.read(code.replace("~", " "), :code) else panic("it's one code")
    expect meant.any(sign => sign.covers(plain))
    for gap in gaps {
      written = code.replace("~", "{apart}{gap}")
      expect (written, signs.read(written, column)) == (written, meant)
    }
  }
}

expect signs.read("SPN 102 sensor A, 1 bank, FMI 3", :symptom)
  == signs.read("SPN 102 sensor A 1 bank FMI 3", :symptom)

test "a description may come before a second FMI, or share a piece with its FMI" {
  expect codes_in("SPN 102, bank 1 low, FMI 18, bank 1 high, FMI 3")
    == codes_from("spn102 fmi18|spn102 fmi3")
  expect codes_in("SPN 102, {each("boost", "O2", "bank 1")} FMI 3") == codes_from("spn102 fmi3")
}

test "an FMI doesn't reach back past another code" {
  other = each("P0299", "SPN 94", "MID 128", "PID 100", "SID 21", "PSID 96", "E12", "559")
  for layout in ["@, FMI 3", "@ FMI 3", "bank 1, @, FMI 3", "@, bank 1, FMI 3"] {
    rest = layout.replace("@", other)
    expect signs.read("SPN 102, {rest}", :code)
      == signs.read("SPN 102", :code) + signs.read(rest, :code)
  }
}

test "a maker's code keeps its description and its FMI after a code that needs none" {
  before = each("SPN 102 FMI 18", "P0299", "E47", "100 FMI 1")
  other = "{each("E12 boost low", "EDC 03779", "94")}{each(" ", ", ")}FMI 3"
  expect signs.read("{before}; {other}", :code)
    == signs.read(before, :code) + signs.read(other, :code)
}

test "a description with a digit doesn't cut an SPN from its FMI" {
  first = each("SPN 102 FMI 18", "SPN 102, Intake Manifold #1 Pressure, FMI 18")
  second = "SPN 102, Intake Manifold #1 Pressure, FMI 3"
  expect two_codes("SPN 102 FMI 18", first, second) == held
  expect two_codes("SPN 102", first, second) == back
  expect power_then_wiper(first, second) == held
}

test "a description with a digit doesn't cut a code between semicolons, or after a PID" {
  (first, second) = each(
    ("SPN 3216 FMI 4", "SPN 3216; Aftertreatment 1 Intake NOx; FMI 2"),
    ("MID 128 PID 102 FMI 1", "MID 128, PID 102, Boost #1 pressure, FMI 3"),
  )
  expect two_codes(first, first, second) == held
}

test "another code between an SPN and an FMI leaves a plain SPN" {
  expect two_codes("SPN 102 FMI 18", "SPN 102 FMI 18", "SPN 102; MID 128 PID 100 FMI 1") == back
}

// Short forms of an SPN with its FMI

const short_forms: List<Text> = [
  "SPN #/@", "spn#/@", "SPN: # / @", "SPN #/0@", "SPN#FMI@", "spn #fmi @", "SPN#FMI-@",
]

test "an SPN with its FMI is the same code in each form, whatever is around it" (spn: u16) {
  known = glossary_of("phrase: 5 speed")
  around = each("~", "smoke ~ fault", "(~),110", "P0299 ~; ~, FMI 4", "~ speed sensor")
  column = each(Kind.all)
  for mode in 0..=31 {
    meant = signs.read(around.replace("~", "SPN {spn} FMI {mode}"), column, known)
    for form in short_forms {
      written = around.replace("~", filled(form, "{spn}", "{mode}"))
      expect (written, signs.read(written, column, known)) == (written, meant)
    }
  }
}

test "only 0 to 31, straight after an SPN and a slash, is an FMI" {
  (code, after) = each(
    ("SPN 102", "32"),
    ("SPN 102", "110"),
    ("SPN 102", "1A"),
    ("SPN 102", "99999999999999999999"),
    ("SPN 102 FMI 18", "3"),
    ("SPN, 102", "3"),
    ("P0299", "18"),
    ("SPN 94 PID 102", "18"),
  )
  expect signs.read("{code}/{after}", :code).map(sign => sign.roots)
    == signs.read("{code} {after}", :code).map(sign => sign.roots)
}

expect labels("SPN 102/18,110") == labels("SPN 102 FMI 18,110")

test "an FMI may be run into its SPN, or follow a slash" {
  full = "SPN 102 FMI 18"
  expect two_codes(full, each("SPN 102/18", "SPN102FMI18"), full) == back
  expect two_codes(full, full, "SPN 102/3") == held
  expect two_codes(full, full, "SPN 102/110") == back
}
