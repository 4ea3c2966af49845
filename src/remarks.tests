import ./helpers {
  back, codes_in, header, held, history_of, labels, power_then_wiper, signs_in, standard_codes,
  surroundings, tallies, two_codes, two_complaints, two_visits,
}
import ./job_file
import ./signs { Kind }

// Counts in the codes column

test "a count doesn't make another complaint a return" {
  (first, second) = each(
    ("SPN 102, FMI 18, OC 1", "SPN 84, FMI 2, OC 1"),
    ("P0299, count 3", "B1234, count 3"),
    ("P0299; x3", "B1234; x3"),
    ("E12, occurrences: 126", "E47, occurrences: 126"),
  )
  expect power_then_wiper(first, second) == held
}

test "a code is a return with another count, and any other number is still a code" {
  expect power_then_wiper("SPN 102, FMI 18, OC 1", "SPN 102, FMI 18, OC 4") == back
  expect power_then_wiper("P0299, 559", "B1234, 559") == back
}

// Codes cells, each cut wherever a remark could be put.
const code_cells: List<List<Text>> = [
  [""],
  ["n/a"],
  ["P0299", "559"],
  ["SPN 102", "FMI 18", "FMI 3"],
  ["FMI 18", "SPN 102"],
  ["MID 128", "PID 102", "FMI 1"],
  ["E12", "FMI 3"],
  ["E12 (boost low)", "EDC 03779"],
  ["no boost"],
]

// `layout` has a ~ for the piece of the cell, and is tried on each piece of each cell.
fn expect_cells_unchanged(layout: Str) {
  for pieces in code_cells {
    plain = signs_in("", pieces.join(", "))
    for at, piece in pieces {
      var remarked = copy pieces
      remarked[at] = layout.replace("~", piece)
      cell = remarked.join(", ")
      expect (cell, signs_in("", cell)) == (cell, plain)
    }
  }
}

const counts: List<Text> = [
  "OC #", "oc#", "OC=#", "count #", "Count: #", "occurrences: #", "Occurrence count #",
  "# occurrences", "x#", "X #", "#x", "# x", "×#", "#×", "count x#",
]

test "a codes cell reads the same with a count, however that's set off" (number: u8) {
  layout = each("~ @", "~, @", "~;@", "~\n@", "~ (@)", "~/@", "~ - @", "~: @", "@; ~")
  for count in counts {
    expect_cells_unchanged(layout.replace("@", count.replace("#", "{number}")))
  }
}

test "a count may come just before its code" {
  expect_cells_unchanged("{each("OC 2", "x2", "2x", "2 x", "2×")} ~")
}

test "a count takes no other number, and no word that only looks like one" {
  codes = each("0x1A", "E12 4x4", "SPN 102 FMI 3 count", "count, 559", "DOC 12", "E12 counter 3")
  expect signs_in("", codes) == signs.read(codes, :code)
}

test "a count in a complaint is still part of it" {
  complaint = each("stalls x3", "P0299, count 3")
  expect signs_in(complaint, "") == signs.read(complaint, :symptom)
}

// Remarks that there were no codes

test "a count of no faults isn't a code that two complaints share" {
  remark = each("0 faults", "0 fault codes", "0 active codes", "0 DTCs")
  expect power_then_wiper(remark, remark) == held
}

test "a remark that there were no other codes isn't a symptom of the code" {
  expect two_visits("P0299", ("", "P0299; no other codes"), ("wiper broken", "no codes")) == held
}

test "a count of no codes isn't a code that two jobs share" {
  zero = each("0", "0 codes", "0 CODES")
  expect tallies("losing power", [
    "J1,1,100000,loses power,{zero},turbo",
    "J2,2,101000,brakes squeal,{zero},pads",
  ]) == ["turbo 1/0/0"]
}

fn turbo_then_hose(codes: Str) -> List<Text> {
  tallies("losing power", ["J1,5,100000,loses power,{codes},turbo", "J1,5,100020,,{codes},hose"])
}

test "saying on each row that there were no codes doesn't part a job" {
  remark = each("no codes", "No codes stored", "none stored", "no faults found", "0 faults", "OK")
  expect turbo_then_hose(remark) == ["hose + turbo 1/0/0"]
}

test "a complaint that starts with \"no\" is still repeated" {
  expect turbo_then_hose("no boost") == ["turbo 1/0/0"]
}

test "a row reads the same with a count of no codes as with an empty cell, even a bare reading" {
  (symptoms, repairs) = each(("", ""), ("smoke", ""), ("", "hose"))
  start = "J1,1,5,{symptoms}"
  for count in ["0", "0 codes", "0 Codes", "0  CODES"] {
    for (before, after) in surroundings {
      expect history_of(["{start},{before}{count}{after},{repairs}"])
        == history_of(["{start},,{repairs}"])
    }
  }
}

test "a zero that isn't a count of no codes keeps its meaning" {
  codes = each("FMI 0", "SPN 110 FMI 0", "E0", "10", "00", "10 codes", "0 boost")
  expect signs_in("", codes) == signs.read(codes, :code) and not signs_in("", codes).is_empty()

  truck = job_file.read(header + "0,2026-01-01,0,DAF,XF,,0,0,0,0").trucks[0]
  visit = truck.visits[0]
  expect (truck.name, visit.job_numbers, visit.arrived, visit.parts) == ("0", ["0"], 0, ["0"])
  expect visit.signs == signs.read("0", :symptom)
}

table CodesWord | singular: Str {
  code          | "code"
  fault         | "Fault"
  dtc           | "DTC"
  error         | "error"
  active        | "ACTIVE"
  stored        | "stored"
  logged        | "logged"
  found         | "found"
  present       | "present"
  other         | "other"
}

// Each word comes with whether it's a plural.
fn no_codes(start: Str, more: [(CodesWord, Bool)], gap: Str) -> Text {
  start
    + more
      .map(((word, is_plural)) => "{gap}{word.singular}{if is_plural { "s" } else { "" }}")
      .join("")
}

test "a codes cell reads the same with any remark that there were no codes" (
  more: List<(CodesWord, Bool)>,
) {
  remark = no_codes(each("0", "No", "NONE"), more, each(" ", "-", ". "))
  for layout in ["~, @", "@;~", "~\n(@)", "~; @ x2"] {
    expect_cells_unchanged(layout.replace("@", remark))
  }
}

test "a remark that there were no codes is ignored whatever its punctuation" {
  remark = each("OK", "o.k.", "Ok!", "no code(s)", "no DTC's", "no D.T.C.s stored", "0codes")
  expect_cells_unchanged("~; {remark}")
}

test "a remark that there were no codes is kept if it has a word that isn't listed" (
  before: List<(CodesWord, Bool)>,
  after: List<(CodesWord, Bool)>,
) {
  other = each("boost", "faulty", "P0299", "the ABS")
  remark = no_codes("{no_codes(each("0", "no", "none", "OK"), before, " ")} {other}", after, " ")
  expect signs_in("", remark) == signs.read(remark, :code) and not signs_in("", remark).is_empty()
}

test "a remark about codes is kept if it doesn't start with no, none or 0, or is in the symptoms" {
  remark = each("fault codes", "stored", "not found", "OK codes", "notes", "1 fault", "codes: none")
  expect signs_in("", remark) == signs.read(remark, :code)
  expect signs_in("no codes", "") == signs.read("no codes", :symptom)
}

test "\"no faults\" can be found in the symptoms, but not in the codes" {
  expect two_complaints("no faults", "no faults", "") == held
  expect two_codes("no faults", "no faults", "").is_empty()
}

// Remarks beside a standard code

test "a remark on a code isn't another sign" {
  expect signs.read("P0299-00 (active) EDC377", :code).map(sign => sign.label)
    == ["P0299", "edc377"]
}

test "whatever is remarked on a standard code, it's the only code" {
  code = each(standard_codes)
  remarks = ["", "-00", "-1A", ":7F", " x3", " x12", " (3x)", " count 126", " O2 sensor", " at 24V"]
  for first in remarks {
    for second in remarks { expect codes_in("{code}{first}{second}") == codes_in(code) }
  }
}

test "two codes aren't one fault for having the same status byte, count or description" {
  remark = each("-1A", " x3", " (3x)", " O2 sensor", " 24V supply")
  expect tallies("losing power", [
    "J1,1,100000,loses power,P0299{remark},boost hose",
    "J2,2,101000,ABS light,C0035{remark},wheel sensor",
  ]) == ["boost hose 1/0/0"]
}

test "what can be found by itself can still be found on either side of a standard code" {
  (other, column) = each<(Str, Kind)>(
    ("EDC 03779", :code),
    ("3251", :code),
    ("E-12", :code),
    ("E1", :code),
    ("MID 128 PSID 96 FMI 1", :code),
    ("EDC 03779", :symptom),
    ("misfire cylinder 3", :symptom),
    ("vibration at 80 km/h", :symptom),
  )
  [typed] = signs.read(other, :symptom) else panic("it's one sign")
  for code in standard_codes {
    for text in ["{other} {code}", "{code} / {other}", "{code}-00 {other}"] {
      expect signs.read(text, column).any(sign => sign.roots == typed.roots)
    }
  }
}

test "a maker's code is a return though it's written beside a standard one" {
  again = each("P0401 EDC 03779", "EDC 03779 / P0401")
  expect tallies("EDC 03779", ["J1,1,100000,,EDC 03779,hose", "J2,2,101000,,{again},"])
    == ["hose 0/1/0"]
}

test "a symptom keeps its number beside a standard code" {
  expect tallies("misfire cylinder 3", [
    "J1,1,100000,misfire cylinder 3 P0303,,injector 3",
    "J2,2,101000,misfire cylinder 4 P0304,,injector 4",
  ]) == ["injector 3 1/0/0"]
}

table CodeWord | forms: Str {
  fault        | "fault faults Faulty faulted"
  code         | "code CODES coded"
  dtc          | "DTC DTCs DTC's"
  error        | "error errors"
  active       | "active"
  stored       | "stored stores storing"
  logged       | "logged logs logging"
  intermittent | "intermittent intermittently"
  light        | "light lights lighting"
  lamp         | "lamp lamps"
  filler       | "on is the still with"
}

fn spelled(drawn: [(CodeWord, u8)]) -> Text {
  drawn
    .map(((word, form)) => {
      forms = word.forms.words().list()
      "{forms[Int(form) % forms.size]}"
    })
    .join(" ")
}

test "a standard code with only words about codes beside it is just the code" (
  before: List<(CodeWord, u8)>,
  after: List<(CodeWord, u8)>,
) {
  for code in standard_codes + ["P0299-1A x3", "P0299 and SPN 94", "MID 128 SPN 94"] {
    written = "smoke, {spelled(before)}: {code} ({spelled(after)})"
    expect signs.read(written, :symptom) == signs.read("smoke, {code}", :symptom)
  }
}

test "all that's beside a standard code is a symptom if any word of it isn't about codes" (
  before: List<(CodeWord, u8)>,
  after: List<(CodeWord, u8)>,
) {
  other = each("ABS", "no", "lighter", "axle 2")
  [whole] =
    signs.read("{spelled(before)} {other} {spelled(after)}", :symptom) else panic("it's one")
  for code in standard_codes {
    found = signs.read("{spelled(before)} {code} {other} {spelled(after)}", :symptom)
    expect found.filter(sign => sign.kind is :symptom).map(sign => sign.roots) == [whole.roots]
  }
}

expect labels("P0299, fault; E12 fault") == ["P0299", "fault", "E12 fault"]

test "a word beside a code isn't a complaint of its own" {
  expect two_complaints("ABS fault", "ABS fault", "P0299 fault") == held
  expect two_complaints("check engine light", "check engine light", "P0299 light on") == held
}

test "a word beside a code doesn't make another complaint with that word a return of the code" {
  (first, second) = each(
    ("P0299 fault", "wiper fault"),
    ("intermittent P0299", "intermittent horn"),
    ("P0299 light on", "rear light out"),
  )
  expect two_complaints("P0299", first, second) == held
}

test "a word such as \"fault\" beside a code doesn't narrow a search for the code" {
  expect two_visits("fault code P0299", ("", "P0299"), ("", "P0299")) == back
}

test "a symptom beside a code is still a complaint, and so is \"fault\" by itself" {
  (typed, again) = each(
    ("ABS fault", "C0035 ABS fault"),
    ("ABS fault", "fault"),
    ("check engine light", "check engine light P0299"),
    ("black smoke", "smoke P0299"),
  )
  expect two_complaints(typed, typed, again) == back
}

test "a count in a complaint is dropped only beside a standard code" {
  expect two_complaints("P0299", "P0299 3x", "wiper 3x") == held
  expect two_complaints("stalls x3", "stalls x3", "stalls") == back
  expect two_complaints("stalls x3", "stalls x3", "stalls x2") == held
}

test "a word that's ignored beside a code can't be found there" {
  expect two_complaints("lamp", "P0299 lamp", "").is_empty()
  expect two_complaints("light", "P0299 light on", "").is_empty()
}

test "the words ignored beside a code aren't those that say there were no codes" {
  expect two_codes("no light", "no light", "no light") == back
  expect two_complaints("present", "P0299 present", "") == held
}
