// Which later visits are returns of the fault that was typed, and which are other faults.
import ./helpers { found_in, history_of, hose_visit, listed, sensor_visit, tallies }

test "the same lamp with another code is another fault" {
  rows = [hose_visit, sensor_visit]
  expect tallies("P0299", rows) == ["boost hose 1/0/0"]
  expect tallies("P20EE", rows) == ["NOx sensor 1/0/0"]
  expect listed(found_in(history_of([hose_visit, sensor_visit]), "P0299")) == ["boost hose 0/0/1"]
}

test "a lamp that was typed is a return whatever the code" {
  typed = each("check engine light", "check engine light, P0299")
  expect tallies(typed, [hose_visit, sensor_visit]) == ["NOx sensor 1/0/0", "boost hose 0/1/0"]
}

test "a lamp that was beside the fault's code is a return at a visit with no codes" {
  codes = each("", "no codes stored", "reader not working")
  again = "J2,2,101000,check engine light,{codes},NOx sensor"
  expect tallies("P0299", [hose_visit, again]) == ["NOx sensor 1/0/0", "boost hose 0/1/0"]
}

test "an episode goes on past another fault with the same lamp" {
  expect tallies("P0299", [
    "J1,1,100000,check engine light,P0299,air filter",
    sensor_visit,
    "J3,3,103000,check engine light,P0299 and P20EE,boost hose",
  ]) == ["boost hose 1/0/0", "air filter 0/1/0"]
}

test "the same lamp with another code is another fault, even if the first code wasn't typed" {
  expect tallies("losing power", [
    "J1,1,100000,loses power,P0299,air filter",
    "J2,2,101000,check engine light,P0299,boost hose",
    "J3,3,102000,check engine light,P20EE,NOx sensor",
  ]) == ["boost hose 1/0/0", "air filter 0/1/0"]
}

test "any symptom with another code is another fault, unless it was typed" {
  rows = [
    "J1,1,100000,loses power on hills,P0299,boost hose",
    "J2,2,101000,low power,P0401,EGR valve",
  ]
  expect tallies("losing power on hills", rows) == ["EGR valve 1/0/0", "boost hose 0/1/0"]
  expect tallies("P0299", rows) == ["boost hose 1/0/0"]
}

test "a code beside two complaints is taken for the fault's" {
  expect tallies("losing power", [
    "J1,1,100000,loses power; ABS light on,C0035,boost hose",
    "J2,2,101000,ABS light on,C0035,wheel sensor",
  ]) == ["wheel sensor 1/0/0", "boost hose 0/1/0"]
}

test "a lamp that a maker's code names isn't a return beside another code" {
  (codes, expected) = each<(Str, List<Text>)>(
    ("P20EE", ["boost hose 1/0/0"]),
    ("", ["NOx sensor 1/0/0", "boost hose 0/1/0"]),
  )
  expect tallies(each("E12", "losing power"), [
    "J1,1,100000,loses power,E12 engine warning light,boost hose",
    "J2,2,101000,engine warning light,{codes},NOx sensor",
  ]) == expected
}

test "the other half of a sentence isn't the fault" {
  joint = each(" and ", " with ", "/", ". ", "; ")
  rows = ["J1,1,100000,loses power{joint}check engine light on,P0299,boost hose", sensor_visit]
  expect tallies("losing power", rows) == ["boost hose 1/0/0"]
  expect tallies("check engine light", rows) == ["NOx sensor 1/0/0", "boost hose 0/1/0"]
}

test "the other half of a sentence isn't the fault at a visit with no codes" {
  expect tallies("losing power", [
    "J1,1,100000,Loses power. Brakes squeal.,,boost hose",
    "J2,2,101000,brakes squeal,,brake pads",
  ]) == ["boost hose 1/0/0"]
}

test "after a sentence, the fault's code is still a return, and so is what was only beside it" {
  first = "J1,1,100000,loses power{each(" and ", "; ")}check engine light on,P0299,air filter"
  with_code = [first, "J2,2,101000,check engine light,P0299,boost hose"]
  expect tallies("losing power", with_code) == ["boost hose 1/0/0", "air filter 0/1/0"]

  without_code = [first, "J2,2,101000,check engine light,,boost hose"]
  expect tallies("P0299", without_code) == ["boost hose 1/0/0", "air filter 0/1/0"]
  expect tallies("losing power", without_code) == ["air filter 1/0/0"]
}

test "a return in less detail doesn't widen what was typed" {
  rows = [
    "J1,1,100000,black smoke,,injector",
    "J2,2,101000,smoke,,air filter",
    "J3,3,102000,white smoke,,head gasket",
  ]
  expect tallies("black smoke", rows) == ["air filter 1/0/0", "injector 0/1/0"]
  expect tallies("smoke", rows) == ["head gasket 1/0/0", "injector 0/1/0", "air filter 0/1/0"]
}

test "a return in a sentence doesn't widen what was typed" {
  expect tallies("losing power on hills", [
    "J1,1,100000,loses power on hills,,air filter",
    "J2,2,101000,low power,,fuel filter",
    "J3,3,102000,power loss on hills and brakes squeal,,boost hose",
    "J4,4,103000,brakes squeal,,brake pads",
  ]) == ["boost hose 1/0/0", "air filter 0/1/0", "fuel filter 0/1/0"]
}

test "a return in less detail with the fault's code doesn't bring its other complaints" {
  expect tallies("black smoke", [
    "J1,1,100000,black smoke,P0299,air filter",
    "J2,2,101000,smoke; brakes squeal,P0299,boost hose",
    "J3,3,102000,brakes squeal,,brake pads",
  ]) == ["boost hose 1/0/0", "air filter 0/1/0"]
}

test "what was typed, in less detail, keeps another complaint from becoming the fault's" {
  rows = ["J1,1,100000,smoke; rattle,P0299,hose", "J2,2,101000,rattle,,bracket"]
  expect tallies("black smoke or P0299", rows) == ["hose 1/0/0"]
  expect tallies("P0299", rows) == ["bracket 1/0/0", "hose 0/1/0"]
}

test "what was typed keeps out even a sentence that has a symptom from beside the code" {
  expect tallies("black smoke or P0299", [
    "J1,1,100000,lamp,P0299,filter",
    "J2,2,101000,{each("smoke", "black smoke")}; lamp and rattle,{each("", "P0299")},hose",
    "J3,3,102000,rattle,,bracket",
  ]) == ["hose 1/0/0", "filter 0/1/0"]
}

test "the words of a search may come from anywhere in a sentence" {
  expect tallies("air leak", ["J1,1,100000,coolant leak and low air pressure,,radiator"])
    == ["radiator 1/0/0"]
}

test "a maker's code is a return in a sentence, but the rest of the sentence isn't" {
  expect tallies("losing power", [
    "J1,1,100000,loses power,EDC 03779,air filter",
    "J2,2,101000,EDC 03779 and brakes squeal,,boost hose",
    "J3,3,102000,brakes squeal,,brake pads",
  ]) == ["boost hose 1/0/0", "air filter 0/1/0"]
}

test "a maker's code that's stored beside the fault's isn't taken for it because it names the lamp" {
  expect tallies("P0299", [
    "J1,1,100000,warning light,P0299,air filter",
    "J2,2,101000,,P0299; E12 ABS warning light,boost hose",
    "J3,3,102000,{each("warning light,C0035", ",E12 ABS warning light")},wheel sensor",
  ]) == ["boost hose 1/0/0", "air filter 0/1/0"]
}

test "a code in less detail is a return, but isn't widened by a symptom that had what was typed" {
  expect tallies("EDC 03779 boost", [
    "J1,1,100000,EDC 03779 boost,,air filter",
    "J2,2,101000,,EDC 03779,boost hose",
    "J3,3,102000,,EDC 03779 sensor,boost sensor",
  ]) == ["boost hose 1/0/0", "air filter 0/1/0"]
}

test "a maker's code with another description is only a return if it was typed" {
  rows = ["J1,1,100000,loses power,E12 boost low,filter", "J2,2,101000,,E12 underboost,hose"]
  expect tallies("losing power", rows) == ["filter 1/0/0"]
  expect tallies("E12", rows) == ["hose 1/0/0", "filter 0/1/0"]
}

test "an episode only reaches back to a code that was typed" {
  rows = ["J1,1,100000,,P0299,filter", "J2,2,101000,loses power,P0299,hose"]
  expect tallies("losing power", rows) == ["hose 1/0/0"]
  expect tallies("losing power or P0299", rows) == ["hose 1/0/0", "filter 0/1/0"]
}
