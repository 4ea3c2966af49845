import ./helpers { job, truck_with }

// Each visit is an odometer reading and a complaint. The distance is 1,000.
fn verdicts(typed: Str, visits: [(history.Odometer, Str)]) -> Text {
  truck = truck_with(visits.map(((odometer, complaint)) => job(odometer, complaint, "part")))
  found = all_of(truck, Search.read(typed), 1000).filter(episode => episode.has_all_terms(truck))
  found.map(episode => episode.steps.map(step => step.verdict.name).join(" ")).join(" | ")
}

test "a repair holds once the truck has been seen at the full distance" {
  expect verdicts("smoke", [(0, "smoke")]) == "undecided"
  expect verdicts("smoke", [(0, "smoke"), (999, "")]) == "undecided"
  expect verdicts("smoke", [(0, "smoke"), (1000, "")]) == "held"
  expect verdicts("smoke", [(0, "smoke"), (500, "rattle"), (1000, "rattle")]) == "held"
}

test "a fault that's reported at the distance has come back, and one beyond it is a new episode" {
  expect verdicts("smoke", [(0, "smoke"), (1000, "smoke")]) == "failed undecided"
  expect verdicts("smoke", [(0, "smoke"), (1001, "smoke")]) == "held | undecided"
}

test "an episode goes on for as long as the fault keeps coming back" {
  expect verdicts("smoke", [(0, "smoke"), (900, "smoky"), (950, ""), (1800, "smoke"), (2800, "")])
    == "failed failed held"
}

test "the distance counts from the end of a road test, to the start of the next stay" {
  tested = Visit { ..job(0, "smoke", "hose"), left: 20 }
  later = each(job(1019, "", ""), Visit { ..job(1020, "smoke", ""), left: 1050 })
  episode = all_of(truck_with([tested, later]), Search.read("smoke"), 1000)[0]
  expect episode.steps[0].verdict == if later.signs.is_empty() { :undecided } else { :failed }
}

test "the fault has come back if only its code has, or only its symptom" {
  typed = each("losing power", "P0299")
  again = each("power loss", "P0299")
  expect verdicts(typed, [(0, "loses power, P0299"), (500, again), (5000, "")]) == "failed held"
}

test "the fault has come back if it's described in less detail" {
  expect verdicts("power loss on hills", [(0, "loses power on hills"), (5, "low power")])
    == "failed undecided"
  expect verdicts("SPN 102 FMI 18", [(0, "SPN 102 FMI 18"), (5, "SPN 102")]) == "failed undecided"
}

test "what was typed is a return in less detail, even if the episode began with something else" {
  (typed, first, again) = each(
    ("power loss on hills or sluggish", "sluggish", "low power"),
    ("SPN 102 FMI 18 or P0299", "P0299", "SPN 102"),
  )
  expect verdicts(typed, [(0, first), (5, again), (5000, "")]) == "failed held"
}

test "another complaint from the same visit isn't the fault" {
  expect verdicts("smoke", [(0, "smoke, rattle"), (500, "rattle"), (1000, "")]) == "held"
  expect verdicts("P0299", [(0, "P0299 U0100"), (500, "U0100"), (1000, "")]) == "held"
}

test "a return in less detail brings its codes to the fault, but not its other complaints" {
  (last, expected) = each(("P0299", "failed failed undecided"), ("rattle", "failed undecided"))
  typed = "power loss on hills or sluggish"
  expect verdicts(typed, [(0, "sluggish"), (5, "low power, rattle, P0299"), (9, last)]) == expected
}

test "a symptom that was only beside the code stays so, however it's reworded" {
  expect verdicts("P0299", [(0, "lamp, P0299"), (5, "amber lamp"), (9, "amber lamp, P20EE")])
    == "failed undecided"
}

test "a symptom beside the code is a return anywhere if it's also what was typed" {
  typed = "power loss on hills or P0299"
  expect verdicts(typed, [(0, "low power, P0299"), (5, "low power, P0401")]) == "failed undecided"
}

test "either half of a sentence that was typed in full is a return" {
  again = each("low power", "squealing brakes")
  expect verdicts("losing power, brakes squeal", [(0, "loses power and brakes squeal"), (5, again)])
    == "failed undecided"
}

test "the other half of a sentence becomes the fault's if it's later all that's beside the code" {
  (last, expected) = each(("lamp", "failed failed undecided"), ("lamp, P20EE", "failed undecided"))
  expect verdicts("smoke", [(0, "smoke and lamp, P0299"), (5, "lamp, P0299"), (9, last)])
    == expected
}

test "a sentence with what was typed isn't a rewording of a symptom that was beside the code" {
  visits: [(history.Odometer, Str); 4] = [
    (0, "smoke, P0299"),
    (5, "lamp, P0299"),
    (7, "smoke and lamp and rattle"),
    (9, "rattle"),
  ]
  expect verdicts("smoke", visits) == "failed failed undecided"
}

test "a symptom that was only beside the code is a return in a sentence, as is then its other half" {
  expect verdicts("P0299", [(0, "lamp, P0299"), (5, "lamp and rattle"), (9, "rattle")])
    == "failed failed undecided"
}

test "less detail keeps other complaints from the code, whatever the episode has had" {
  first = each("black smoke, P0299", "P0299")
  expect verdicts("black smoke or P0299", [(0, first), (5, "smoke, rattle, P0299"), (9, "rattle")])
    == "failed undecided"
}

test "a code in less detail becomes the fault's, and so do those beside it if a symptom shows it" {
  expect verdicts("SPN 102 FMI 18", [(0, "SPN 102 FMI 18"), (5, "SPN 102"), (9, "SPN 102 FMI 3")])
    == "failed failed undecided"
  expect verdicts("smoke or SPN 102 FMI 18", [(0, "smoke, SPN 102, P0401"), (5, "P0401")])
    == "failed undecided"
}

test "another fault's signs don't become the fault's" {
  last = each("P20EE", "rattle")
  expect verdicts("P0299", [(0, "lamp, P0299"), (5, "lamp, rattle, P20EE"), (9, last), (1000, "")])
    == "held"
}

test "an episode has to have every term, though not at one visit" {
  expect verdicts("smoke, P0299", [(0, "smoke"), (500, "P0299")]) == "failed undecided"
  expect verdicts("smoke, P0299", [(0, "smoke"), (5000, "P0299")]) == ""
  expect verdicts("", [(0, "smoke")]) == ""
}

test "the largest readings and distances don't overflow" {
  truck = truck_with([job(0, "smoke", "hose"), job(Int.max_value(), "", "")])
  expect all_of(truck, Search.read("smoke"), Int.max_value())[0].steps[0].verdict is :held
}
