// How the rows of a file are joined into visits, and so into repairs.
import ./helpers { history_of, tallies, turbo_job }

test "a road test is at most 200, whatever the day or the job" {
  (job, day) = each(("J1", 2), ("J1", 1), ("", 1))
  expect tallies("losing power", [turbo_job, "{job},{day},100200,,,hose"]) == ["hose + turbo 1/0/0"]
  expect tallies("losing power", [turbo_job, "{job},{day},100201,,,hose"]) == ["turbo 1/0/0"]
}

test "the 200 counts from the visit's first reading" {
  expect tallies("losing power", [turbo_job, "J1,2,100150,,,hose", "J1,3,100300,,,clamp"])
    == ["hose + turbo 1/0/0"]
}

test "a stand-in for a job number doesn't bring a distant fault forward" {
  expect tallies("smoke", [
    "J1,1,100,smoke,,injector",
    "TBC,2,5000,,,oil service",
    "TBC,3,35000,smoke,,turbo",
  ]).sorted() == ["injector 1/0/0", "turbo 1/0/0"]
}

test "a job's parts stay together though its number changes case" {
  expect tallies("smoke", ["J1,1,100,smoke,,turbo", "j1,2,104,,,hose"]) == ["hose + turbo 1/0/0"]
}

test "a dash isn't a job number that joins a later service to a repair" {
  job = each("--", "—", "N.A.")
  expect tallies("smoke", ["{job},1,100,smoke,,turbo", "{job},121,30000,,,oil"]) == ["turbo 1/0/0"]
}

test "a job's next part joins it though it has a complaint of its own" {
  later = each<List<Str>>(
    ["J1,2,100012,air leak,,hose"],
    ["J1,2,100012,air leak,,", "J1,3,100012,,,hose"],
    ["J1,2,100012,air leak,,", "J1,3,100012,air leak,,hose"],
  )
  expect tallies(each("losing power", "air leak"), [turbo_job] + later) == ["hose + turbo 1/0/0"]
}

test "whatever lies between a job's parts joins them" {
  expect tallies("losing power", [turbo_job, "J2,2,100005,lamp out,,bulb", "J1,3,100012,,,hose"])
    == ["bulb + hose + turbo 1/0/0"]
}

test "a part doesn't join a job whose complaint it repeats" {
  expect tallies("losing power", [turbo_job, "J1,2,100012,low power,,hose"])
    == ["hose 1/0/0", "turbo 0/1/0"]
}

test "a part doesn't reach back past a complaint that another job repeated" {
  expect tallies("losing power", [turbo_job, "J2,2,100005,low power,,", "J1,3,100012,,,hose"])
    == ["turbo 0/1/0"]
  expect tallies("losing power", [
    turbo_job,
    "J2,2,100005,,SPN 94,filter",
    "J3,3,100008,,SPN 94 FMI 3,pump",
    "J1,4,100012,,,hose",
  ]) == ["turbo 1/0/0"]
}

test "a complaint with no repair doesn't join its job after a road test" {
  expect tallies("losing power or P0299", [turbo_job, "J1,2,100012,,P0299,"]) == ["turbo 0/1/0"]
}

test "a part joins as much of its job as the 200 and a repeat allow" {
  (complaint, odometer, expected) = each<(Str, Int, List<Text>)>(
    ("rattle", 100_200, ["bracket + bulb + hose + turbo 1/0/0"]),
    ("rattle", 100_201, ["bracket + bulb + hose 1/0/0"]),
    ("low power", 100_200, ["bracket + bulb + hose 1/0/0"]),
  )
  expect tallies("air leak", [
    turbo_job,
    "J1,2,100050,{complaint},,",
    "J2,3,100050,,,bracket",
    "J3,4,100100,lamp out,,bulb",
    "J1,5,{odometer},air leak,,hose",
  ]) == expected
}

test "a new job can report any of a joined visit's faults again, before the truck has moved" {
  expect tallies("losing power", [
    turbo_job,
    "J1,2,100012,air leak,,hose",
    "J2,{each(2, 3)},100012,low power,,",
  ]) == ["hose + turbo 0/1/0"]
}

test "the same fault in other words joins its job if it has a repair, unless that's a new job" {
  (job, expected) =
    each<(Str, List<Text>)>(("J1", ["hose + turbo 1/0/0"]), ("J2", ["hose 1/0/0", "turbo 0/1/0"]))
  expect tallies("losing power or P0299", [turbo_job, "{job},2,100012,,P0299,hose"]) == expected
}

test "a return isn't hidden by its job having been booked in the day before" {
  expect tallies("smoke", [
    "J1,1,100,smoke,,turbo",
    "J2,5,100,,,",
    "J2,6,100,smoke,,",
  ]) == ["turbo 0/1/0"]
}

// Returns each visit's repair. The tied rows are tried in both orders.
fn visits_with_tie(first: Str, tied: (Str, Str)) -> List<Text> {
  past = history_of(each([first, tied.0, tied.1], [first, tied.1, tied.0]))
  past.trucks[0].visits.map(visit => visit.parts.join("+"))
}

test "a return isn't hidden by other work that has its day and reading" {
  work = "{each("J3", "J2", "")},1,130,,,clamps"
  expect visits_with_tie("J1,1,100,smoke,,turbo", (work, "J3,1,130,smoke,,hose"))
    == ["turbo", "clamps+hose"]
}

test "a return isn't hidden by another row of its own job, if the truck hasn't moved" {
  other = "J2,2,100,{each("", "rattle")},,cable"
  expect visits_with_tie("J1,1,100,no start,,battery", (other, "J2,2,100,no start,,starter"))
    == ["battery", "cable+starter"]
}

test "a job's work after a road test stays with it, though another job has that day and reading" {
  (complaint, expected) =
    each<(Str, List<Text>)>(("smoke", ["hose+turbo", "valve"]), ("rattle", ["hose+turbo+valve"]))
  other = "J10,2,104,{complaint},,valve"
  expect visits_with_tie("J9,1,100,smoke,,turbo", ("J9,2,104,,,hose", other)) == expected
}
