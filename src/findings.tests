import ./helpers {
  found_in, history_of, hose_visit, listed, sensor_visit, small_history, tallies, turbo_job,
}

test "repairs are gathered from every truck's episodes" {
  expect listed(found_in(small_history(), "losing power"))
    == ["boost hose 2/0/1", "boost hose + turbo 1/0/0", "fuel filter 0/2/0"]
}

test "another term narrows the episodes, and keeps all of their attempts" {
  expect listed(found_in(small_history(), "losing power, P0299"))
    == ["boost hose 1/0/1", "fuel filter 0/1/0"]
}

test "only similar trucks count" {
  scope = Scope.like(small_history().trucks[2].vehicle, :model)
  expect listed(found_in(small_history(), "losing power", scope)) == ["boost hose 1/0/1"]
}

test "the distance decides what held" {
  expect listed(found_in(small_history(), "losing power", distance: 2000))
    == ["boost hose 2/0/1", "boost hose + turbo 1/0/0", "fuel filter 1/1/0"]
  expect listed(found_in(small_history(), "losing power", distance: 50_000))
    == ["boost hose + turbo 0/0/1", "boost hose 0/1/2", "fuel filter 0/2/0"]
}

expect listed(found_in(small_history(), each("", "flat tire"))).is_empty()

test "the same lamp with another code is another fault" {
  rows = [hose_visit, sensor_visit]
  expect tallies("P0299", rows) == ["boost hose 1/0/0"]
  expect tallies("P20EE", rows) == ["NOx sensor 1/0/0"]
  expect listed(found_in(history_of([hose_visit, sensor_visit]), "P0299")) == ["boost hose 0/0/1"]
}

test "a lamp that was typed is a return whatever the code" {
  typed = each("check engine light", "check engine light, P0299")
  expect tallies(typed, [hose_visit, sensor_visit]) == ["NOx sensor 1/0/0", "boost hose 0/1/0"]
}

test "the lamp is a return at a visit with no codes" {
  codes = each("", "no codes stored", "reader not working")
  again = "J2,2,101000,check engine light,{codes},NOx sensor"
  expect tallies("P0299", [hose_visit, again]) == ["NOx sensor 1/0/0", "boost hose 0/1/0"]
}

test "an episode goes on past another fault with the same lamp" {
  expect tallies("P0299", [
    "J1,1,100000,check engine light,P0299,air filter",
    sensor_visit,
    "J3,3,103000,check engine light,P0299 and P20EE,boost hose",
  ]) == ["boost hose 1/0/0", "air filter 0/1/0"]
}

test "the same goes for a lamp beside a code that wasn't typed" {
  expect tallies("losing power", [
    "J1,1,100000,loses power,P0299,air filter",
    "J2,2,101000,check engine light,P0299,boost hose",
    "J3,3,102000,check engine light,P20EE,NOx sensor",
  ]) == ["boost hose 1/0/0", "air filter 0/1/0"]
}

test "any symptom with another code is another fault, unless it was typed" {
  rows = [
    "J1,1,100000,loses power on hills,P0299,boost hose",
    "J2,2,101000,low power,P0401,EGR valve",
  ]
  expect tallies("losing power on hills", rows) == ["EGR valve 1/0/0", "boost hose 0/1/0"]
  expect tallies("P0299", rows) == ["boost hose 1/0/0"]
}

test "a code beside two complaints is taken for the fault's" {
  expect tallies("losing power", [
    "J1,1,100000,loses power; ABS light on,C0035,boost hose",
    "J2,2,101000,ABS light on,C0035,wheel sensor",
  ]) == ["wheel sensor 1/0/0", "boost hose 0/1/0"]
}

test "the other half of a sentence isn't the fault" {
  joint = each(" and ", " with ", "/", ". ", "; ")
  rows = ["J1,1,100000,loses power{joint}check engine light on,P0299,boost hose", sensor_visit]
  expect tallies("losing power", rows) == ["boost hose 1/0/0"]
  expect tallies("check engine light", rows) == ["NOx sensor 1/0/0", "boost hose 0/1/0"]
}

test "nor is it at a visit with no codes" {
  expect tallies("losing power", [
    "J1,1,100000,Loses power. Brakes squeal.,,boost hose",
    "J2,2,101000,brakes squeal,,brake pads",
  ]) == ["boost hose 1/0/0"]
}

test "after a sentence, the fault's code is still a return, and so is what was only beside it" {
  first = "J1,1,100000,loses power{each(" and ", "; ")}check engine light on,P0299,air filter"
  with_code = [first, "J2,2,101000,check engine light,P0299,boost hose"]
  expect tallies("losing power", with_code) == ["boost hose 1/0/0", "air filter 0/1/0"]

  without_code = [first, "J2,2,101000,check engine light,,boost hose"]
  expect tallies("P0299", without_code) == ["boost hose 1/0/0", "air filter 0/1/0"]
  expect tallies("losing power", without_code) == ["air filter 1/0/0"]
}

test "a return in less detail doesn't widen what was typed" {
  rows = [
    "J1,1,100000,black smoke,,injector",
    "J2,2,101000,smoke,,air filter",
    "J3,3,102000,white smoke,,head gasket",
  ]
  expect tallies("black smoke", rows) == ["air filter 1/0/0", "injector 0/1/0"]
  expect tallies("smoke", rows) == ["head gasket 1/0/0", "injector 0/1/0", "air filter 0/1/0"]
}

test "nor does a return in a sentence" {
  expect tallies("losing power on hills", [
    "J1,1,100000,loses power on hills,,air filter",
    "J2,2,101000,low power,,fuel filter",
    "J3,3,102000,power loss on hills and brakes squeal,,boost hose",
    "J4,4,103000,brakes squeal,,brake pads",
  ]) == ["boost hose 1/0/0", "air filter 0/1/0", "fuel filter 0/1/0"]
}

test "a return in less detail with the fault's code doesn't bring its other complaints" {
  expect tallies("black smoke", [
    "J1,1,100000,black smoke,P0299,air filter",
    "J2,2,101000,smoke; brakes squeal,P0299,boost hose",
    "J3,3,102000,brakes squeal,,brake pads",
  ]) == ["boost hose 1/0/0", "air filter 0/1/0"]
}

test "the words of a search may come from anywhere in a sentence" {
  expect tallies("air leak", ["J1,1,100000,coolant leak and low air pressure,,radiator"])
    == ["radiator 1/0/0"]
}

test "a maker's code is a return in a sentence, but the rest of the sentence isn't" {
  expect tallies("losing power", [
    "J1,1,100000,loses power,EDC 03779,air filter",
    "J2,2,101000,EDC 03779 and brakes squeal,,boost hose",
    "J3,3,102000,brakes squeal,,brake pads",
  ]) == ["boost hose 1/0/0", "air filter 0/1/0"]
}

test "a maker's code that's stored beside the fault's isn't taken for it because it names the lamp" {
  expect tallies("P0299", [
    "J1,1,100000,warning light,P0299,air filter",
    "J2,2,101000,,P0299; E12 ABS warning light,boost hose",
    "J3,3,102000,{each("warning light,C0035", ",E12 ABS warning light")},wheel sensor",
  ]) == ["boost hose 1/0/0", "air filter 0/1/0"]
}

test "a code in less detail is a return, but isn't widened by a symptom that had what was typed" {
  expect tallies("EDC 03779 boost", [
    "J1,1,100000,EDC 03779 boost,,air filter",
    "J2,2,101000,,EDC 03779,boost hose",
    "J3,3,102000,,EDC 03779 sensor,boost sensor",
  ]) == ["boost hose 1/0/0", "air filter 0/1/0"]
}

test "a symptom is a return in another tense, or in the plural" {
  (first, again) = each(
    ("engine dies", "engine died"),
    ("engine dies", "engine keeps dying"),
    ("uses oil", "still using oil"),
    ("flat battery", "batteries flat"),
  )
  expect tallies(first, ["J1,1,100000,{first},,relay", "J2,2,101000,{again},,"]) == ["relay 0/1/0"]
}

test "two codes aren't one fault for having the same failure mode or control unit" {
  (typed, first, other) = each(
    ("SPN 3364 FMI 18", "SPN 3364 FMI 18", "SPN 102 FMI 16, FMI 18"),
    ("SPN 3364 FMI 18", "SPN 3364 FMI 18", "FMI 18 SPN 102"),
    ("SPN 3364 FMI 18", "SPN 3364 FMI 18", "MID 128, PID 94, FMI 18"),
    ("losing power", "MID 128, PID 102, FMI 1", "MID 128, PID 110, FMI 0"),
  )
  expect tallies(typed, [
    "J1,1,100000,loses power,\"{first}\",boost hose",
    "J2,2,101000,overheats,\"{other}\",thermostat",
  ]) == ["boost hose 1/0/0"]
}

test "a code is a return with zeros before its numbers, or before another code's failure mode" {
  again = each("SPN 94 FMI 03", "SPN 094 FMI 3", "SPN 94; MID 128 PID 102 FMI 1")
  expect tallies("SPN 94 FMI 3", ["J1,1,100000,,SPN 94 FMI 3,filter", "J2,2,101000,,{again},"])
    == ["filter 0/1/0"]
}

test "two codes aren't one fault for having the same status byte, count or description" {
  remark = each("-1A", " x3", " (3x)", " O2 sensor", " 24V supply")
  expect tallies("losing power", [
    "J1,1,100000,loses power,P0299{remark},boost hose",
    "J2,2,101000,ABS light,C0035{remark},wheel sensor",
  ]) == ["boost hose 1/0/0"]
}

test "a maker's code is a return though it's written beside a standard one" {
  again = each("P0401 EDC 03779", "EDC 03779 / P0401")
  expect tallies("EDC 03779", ["J1,1,100000,,EDC 03779,hose", "J2,2,101000,,{again},"])
    == ["hose 0/1/0"]
}

test "a symptom keeps its number beside a standard code" {
  expect tallies("misfire cylinder 3", [
    "J1,1,100000,misfire cylinder 3 P0303,,injector 3",
    "J2,2,101000,misfire cylinder 4 P0304,,injector 4",
  ]) == ["injector 3 1/0/0"]
}

test "the end of a number isn't a complaint" {
  rows = [
    "J1,1,100000,\"vibration at 1,500 rpm\",P0299,engine mount",
    "J2,2,101000,\"whine at 2,500 rpm\",,alternator",
  ]
  typed = each("vibration at 1,500 rpm", "vibration at 1500 rpm", "P0299")
  expect tallies(typed, rows) == ["engine mount 1/0/0"]
}

test "nor is \"no\" or \"low\" by itself" {
  (typed, other) = each(("won't start", "service,No"), ("loses power", "\"tyre pressure, low\","))
  expect tallies(typed, ["J1,1,100000,{typed},,filter", "J2,2,101000,{other},oil"])
    == ["filter 1/0/0"]
}

test "a lamp that a maker's code names isn't a return beside another code" {
  (codes, expected) = each<(Str, List<Text>)>(
    ("P20EE", ["boost hose 1/0/0"]),
    ("", ["NOx sensor 1/0/0", "boost hose 0/1/0"]),
  )
  expect tallies(each("E12", "losing power"), [
    "J1,1,100000,loses power,E12 engine warning light,boost hose",
    "J2,2,101000,engine warning light,{codes},NOx sensor",
  ]) == expected
}

test "a part isn't credited with a cure by two parts that spell its name" {
  pair = each("turbo, hose", "turbo + hose", "turbo/hose")
  expect tallies("smoke", ["J1,1,100000,smoke,,turbo hose", "J2,2,101000,smoke,,\"{pair}\""])
    == ["{pair} 1/0/0", "turbo hose 0/1/0"]
}

test "doing nothing isn't a repair, however it's written" {
  expect tallies("smoke", ["J1,1,100,smoke,,{each("None.", "n.a.", "none; -")}"]).is_empty()
}

test "a count of no codes isn't a code that two jobs share" {
  zero = each("0", "0 codes", "0 CODES")
  expect tallies("losing power", [
    "J1,1,100000,loses power,{zero},turbo",
    "J2,2,101000,brakes squeal,{zero},pads",
  ]) == ["turbo 1/0/0"]
}

test "NULL isn't a repair" {
  expect tallies("losing power", [
    "J1,1,100000,loses power,0,turbo",
    "J2,2,101000,loses power,0,{each("Null", "NULL")}",
  ]) == ["turbo 0/1/0"]
}

test "what was typed, in less detail, keeps another complaint from becoming the fault's" {
  rows = ["J1,1,100000,smoke; rattle,P0299,hose", "J2,2,101000,rattle,,bracket"]
  expect tallies("black smoke or P0299", rows) == ["hose 1/0/0"]
  expect tallies("P0299", rows) == ["bracket 1/0/0", "hose 0/1/0"]
}

test "it does so even for a sentence that has a symptom from beside the code" {
  expect tallies("black smoke or P0299", [
    "J1,1,100000,lamp,P0299,filter",
    "J2,2,101000,{each("smoke", "black smoke")}; lamp and rattle,{each("", "P0299")},hose",
    "J3,3,102000,rattle,,bracket",
  ]) == ["hose 1/0/0", "filter 0/1/0"]
}

test "an episode only reaches back to a code that was typed" {
  rows = ["J1,1,100000,,P0299,filter", "J2,2,101000,loses power,P0299,hose"]
  expect tallies("losing power", rows) == ["hose 1/0/0"]
  expect tallies("losing power or P0299", rows) == ["hose 1/0/0", "filter 0/1/0"]
}

test "a maker's code with another description is only a return if it was typed" {
  rows = ["J1,1,100000,loses power,E12 boost low,filter", "J2,2,101000,,E12 underboost,hose"]
  expect tallies("losing power", rows) == ["filter 1/0/0"]
  expect tallies("E12", rows) == ["hose 1/0/0", "filter 0/1/0"]
}
