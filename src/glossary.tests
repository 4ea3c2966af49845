// What a glossary does to the tallies.
import ./glossary_file
import ./job_file
import ./helpers { found_in, our_words, tallies }

// Repairs with equal records stay in the order that they were first tried.
test "a part's names are one part, which is shown as the first and counts once at a visit" {
  expect tallies(
    "losing power",
    [
      "J1,1,100000,loses power,,Turbo",
      "J2,2,101000,loses power,,turbo hose",
      "J3,3,102000,loses power,,turbo assy; TURBOCHARGER; clamp",
    ],
    our_words,
  ) == ["clamp + turbocharger 1/0/0", "turbocharger 0/1/0", "turbo hose 0/1/0"]
}

test "two names for a part count once on separate rows of a visit too" {
  expect tallies("smoke", ["J1,1,100000,smoke,,turbo", "J1,2,100010,,,Turbo-Assy"], our_words)
    == ["turbocharger 1/0/0"]
}

test "routine work isn't a repair, and a complaint on its row still counts" {
  rows = ["J1,1,100000,loses power,,filter; road test", "J2,2,101000,loses power,,No fault found"]
  expect tallies("losing power", rows, our_words) == ["filter 0/1/0"]
  expect tallies("losing power", rows + ["J3,3,102000,loses power,,hose; Road Test"], our_words)
    == ["hose 1/0/0", "filter 0/1/0"]
}

test "only a whole name is routine" {
  expect tallies("smoke", ["J1,1,100000,smoke,,road test kit; Road-test"], our_words)
    == ["road test kit 1/0/0"]
}

test "routine work doesn't extend a visit, or reach back to join its job's parts" {
  work = each("road test", "")
  expect tallies(
    "smoke",
    ["J1,1,100000,smoke,,turbo", "J1,1,100010,,,{work}", "J2,1,100010,smoke,,hose"],
    our_words,
  ) == ["hose 1/0/0", "turbocharger 0/1/0"]
  expect tallies(
    "smoke",
    ["J1,1,100000,smoke,,hose", "J1,2,100010,rattle,,{work}", "J2,3,110005,smoke,,"],
    our_words,
  ) == ["hose 1/0/0"]
}

test "a phrase's words aren't found by themselves" {
  rows = ["J1,1,100000,loses power,,hose", "J2,2,101000,power steering fluid low,,pump"]
  expect tallies("losing power", rows, our_words) == ["hose 1/0/0"]
  expect tallies("power steering", rows, our_words) == ["pump 1/0/0"]
  expect tallies("steering", rows, our_words).is_empty()
}

test "a phrase isn't a return of one of its words, in either column" {
  second = each("no Power-Steering,", "recheck: no power loss,", ",E12 power steering low")
  expect tallies(
    "losing power",
    ["J1,1,100000,loses power,,hose", "J2,2,101000,{second},pump"],
    our_words,
  ) == ["hose 1/0/0"]
}

test "a phrase doesn't hide the same word elsewhere in the sentence" {
  second =
    each("loses power and power steering noise", "No power. Steering heavy", "no power low boost")
  expect tallies(
    "losing power",
    ["J1,1,100000,loses power,,hose", "J2,2,101000,{second},,pump"],
    our_words,
  ) == ["pump 1/0/0", "hose 0/1/0"]
}

test "a phrase is the same with or without its apostrophe" {
  rows = ["J1,1,100000,driver's door rattles,,latch", "J2,2,101000,drivers door rattles,,hinge"]
  expect tallies(each("driver's door", "drivers door"), rows, "phrase: driver's door")
    == ["hinge 1/0/0", "latch 0/1/0"]
}

test "an and or an or in a phrase doesn't part the search" {
  phrase = each("stop and go", "hit OR miss")
  rows = [
    "J1,1,100000,stalls in {phrase},,sensor",
    "J2,2,101000,stop light; go slow; hit; miss,,bulb",
    "J3,3,102000,smoke,,hose",
  ]
  expect tallies(phrase, rows, "phrase: {phrase}") == ["sensor 1/0/0"]
  expect tallies("{phrase} and stalls", rows, "phrase: {phrase}") == ["sensor 1/0/0"]
  expect tallies("smoke or {phrase}", rows, "phrase: {phrase}") == ["hose 1/0/0", "sensor 0/1/0"]
}

test "a phrase with a digit doesn't make a lamp stand for the code that names it" {
  rows = ["J1,1,100000,,E12 axle 2 lamp,sensor", "J2,2,101000,axle 2 lamp,P20EE,hose"]
  expect tallies("E12", rows, "phrase: axle 2") == ["sensor 1/0/0"]
}

test "the list is the same whichever entry of a fault line is typed" {
  rows = [
    "J1,1,100000,loses power,,filter",
    "J2,2,101000,No power,,sensor",
    "J3,3,102000,sluggish when cold,,hose",
  ]
  expect tallies(each("losing power", "sluggish", "no power"), rows, our_words)
    == ["hose 1/0/0", "filter 0/1/0", "sensor 0/1/0"]
  expect tallies("losing power", rows) == ["filter 1/0/0"]
}

test "each entry keeps the remaining words, and only a whole entry is swapped" {
  expect tallies(
    "sluggish on hills",
    ["J1,1,100000,low power on hills,,filter", "J2,2,101000,no power,,hose"],
    our_words,
  ) == ["hose 1/0/0", "filter 0/1/0"]
  expect tallies("sluggish on hills", ["J1,1,100000,no power,,hose"], our_words).is_empty()
  expect tallies("power", ["J1,1,100000,sluggish,,hose"], our_words).is_empty()
}

test "only the entry with the most words is swapped" {
  more_words = our_words + "\nfault: sluggish start; slow cranking"
  expect tallies("sluggish start", ["J1,1,100000,slow cranking,,battery"], more_words)
    == ["battery 1/0/0"]
  expect tallies("sluggish start", ["J1,1,100000,loses power at start,,hose"], more_words)
    .is_empty()
}

test "a complaint that's repeated in other words on the same job is a return" {
  (first, second) = each(
    ("loses power", "sluggish"),
    ("sluggish when cold", "no power"),
    ("sluggish", "no power on hills"),
  )
  rows = ["J1,1,100000,{first},,filter", "J1,2,100012,{second},,hose"]
  expect tallies("losing power", rows, our_words) == ["hose 1/0/0", "filter 0/1/0"]
}

test "other words on the same job are no return without a glossary, or if neither finds the other" {
  rows = ["J1,1,100000,loses power,,filter", "J1,2,100012,sluggish,,hose"]
  expect tallies("losing power", rows) == ["filter + hose 1/0/0"]
  expect tallies(
    "losing power",
    ["J1,1,100000,no power on hills,,filter", "J1,2,100012,sluggish when cold,,hose"],
    our_words,
  ) == ["filter + hose 1/0/0"]
}

test "a truck that hasn't moved can come back in other words" {
  expect tallies(
    "no power",
    ["J1,1,100000,no power,,fuse", "J2,2,100000,sluggish,,relay"],
    our_words,
  ) == ["relay 1/0/0", "fuse 0/1/0"]
}

test "a symptom beside a code is a return in other words, unless that has another code" {
  first = "J1,1,100000,loses power,P0299,filter"
  expect tallies("P0299", [first, "J2,2,101000,sluggish,,hose"], our_words)
    == ["hose 1/0/0", "filter 0/1/0"]
  expect tallies("P0299", [first, "J2,2,101000,sluggish,P20EE,hose"], our_words) == ["filter 1/0/0"]
}

test "a symptom in the history isn't swapped to meet what was typed" {
  expect tallies(
    "power",
    ["J1,1,100000,power cuts out,,relay", "J2,2,101000,sluggish,,hose"],
    our_words,
  ) == ["relay 1/0/0"]
}

const sample_jobs: [u8] = embed "../sample/jobs.csv"
const sample_words: [u8] = embed "../sample/glossary.txt"

test "the sample's glossary finds its lost power by another word" {
  past = job_file.read(sample_jobs.utf8_lossy(), glossary_file.read(sample_words.utf8_lossy()))
  found = found_in(past, "sluggish")
  plain = job_file.read(sample_jobs.utf8_lossy())
  expect found.repairs.size > 0
  expect found.repairs == found_in(plain, "losing power").repairs
}
