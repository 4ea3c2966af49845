// What the ways of writing a complaint, a code or a search do to the tallies.
import ./helpers { tallies }

// Each visit is its symptoms and its codes. The second is within the distance.
fn two_visits(typed: Str, first: (Str, Str), second: (Str, Str)) -> List<Text> {
  tallies(typed, [
    "J1,5,100000,\"{first.0}\",\"{first.1}\",first",
    "J2,20,102000,\"{second.0}\",\"{second.1}\",second",
  ])
}

const held: List<Text> = ["first 1/0/0"]
const back: List<Text> = ["second 1/0/0", "first 0/1/0"]

// Only their codes could make the second complaint a return.
fn power_then_wiper(first: Str, second: Str) -> List<Text> {
  two_visits("losing power", ("loses power", first), ("wiper broken", second))
}

test "a count doesn't make another complaint a return" {
  (first, second) = each(
    ("SPN 102, FMI 18, OC 1", "SPN 84, FMI 2, OC 1"),
    ("P0299, count 3", "B1234, count 3"),
    ("P0299; x3", "B1234; x3"),
    ("E12, occurrences: 126", "E47, occurrences: 126"),
  )
  expect power_then_wiper(first, second) == held
}

test "a code is a return with another count, and any other number is still a code" {
  expect power_then_wiper("SPN 102, FMI 18, OC 1", "SPN 102, FMI 18, OC 4") == back
  expect power_then_wiper("P0299, 559", "B1234, 559") == back
}

test "a count of no faults isn't a code that two complaints share" {
  remark = each("0 faults", "0 fault codes", "0 active codes", "0 DTCs")
  expect power_then_wiper(remark, remark) == held
}

test "nor is a remark that there were no other codes a symptom of the code" {
  expect two_visits("P0299", ("", "P0299; no other codes"), ("wiper broken", "no codes")) == held
}

fn turbo_then_hose(codes: Str) -> List<Text> {
  tallies("losing power", ["J1,5,100000,loses power,{codes},turbo", "J1,5,100020,,{codes},hose"])
}

test "saying on each row that there were no codes doesn't part a job" {
  remark = each("no codes", "No codes stored", "none stored", "no faults found", "0 faults", "OK")
  expect turbo_then_hose(remark) == ["hose + turbo 1/0/0"]
}

test "a complaint that starts with \"no\" is still repeated" {
  expect turbo_then_hose("no boost") == ["turbo 1/0/0"]
}

fn complaints(typed: Str, first: Str, second: Str) -> List<Text> {
  two_visits(typed, (first, ""), (second, ""))
}

test "power that's lacked or reduced is lost, but a loose cable isn't" {
  typed = each("losing power", "lacked power")
  again = each("lacked power on hills", "reduces power", "reducing power", "power reduction")
  expect complaints(typed, "loses power", again) == back
  expect complaints(typed, "loses power", "loose power cable") == held
}

test "a word beside a code isn't a complaint of its own" {
  expect complaints("ABS fault", "ABS fault", "P0299 fault") == held
  expect complaints("check engine light", "check engine light", "P0299 light on") == held
}

test "nor does it make another complaint with that word a return of the code" {
  (first, second) = each(
    ("P0299 fault", "wiper fault"),
    ("intermittent P0299", "intermittent horn"),
    ("P0299 light on", "rear light out"),
  )
  expect complaints("P0299", first, second) == held
}

test "nor does it narrow a search for the code" {
  expect two_visits("fault code P0299", ("", "P0299"), ("", "P0299")) == back
}

test "anything else beside a code is still a complaint, and so is such a word by itself" {
  (typed, again) = each(
    ("ABS fault", "C0035 ABS fault"),
    ("ABS fault", "fault"),
    ("check engine light", "check engine light P0299"),
    ("black smoke", "smoke P0299"),
  )
  expect complaints(typed, typed, again) == back
}

fn codes(typed: Str, first: Str, second: Str) -> List<Text> {
  two_visits(typed, ("", first), ("", second))
}

test "a description with a digit doesn't cut an SPN from its FMI" {
  first = each("SPN 102 FMI 18", "SPN 102, Intake Manifold #1 Pressure, FMI 18")
  second = "SPN 102, Intake Manifold #1 Pressure, FMI 3"
  expect codes("SPN 102 FMI 18", first, second) == held
  expect codes("SPN 102", first, second) == back
  expect power_then_wiper(first, second) == held
}

test "nor does it between semicolons, or after a PID" {
  (first, second) = each(
    ("SPN 3216 FMI 4", "SPN 3216; Aftertreatment 1 Intake NOx; FMI 2"),
    ("MID 128 PID 102 FMI 1", "MID 128, PID 102, Boost #1 pressure, FMI 3"),
  )
  expect codes(first, first, second) == held
}

test "another code in between leaves a plain SPN" {
  expect codes("SPN 102 FMI 18", "SPN 102 FMI 18", "SPN 102; MID 128 PID 100 FMI 1") == back
}

test "an FMI may be run into its SPN, or follow a slash" {
  full = "SPN 102 FMI 18"
  expect codes(full, each("SPN 102/18", "SPN102FMI18"), full) == back
  expect codes(full, full, "SPN 102/3") == held
  expect codes(full, full, "SPN 102/110") == back
}

test "an or needs no space after a comma" {
  expect complaints(each("smoke,or rattle", "smoke, or rattle"), "smoke", "wiper broken") == held
}
