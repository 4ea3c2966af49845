import ./helpers { glossary_of, held, job, our_words, two_complaints }

fn terms(typed: Str) -> List<Text> {
  Search.read(typed).terms.map(term => term.wordings.map(sign => sign.label).join("|"))
}

expect terms("keeps losing power and black smoke, P0299")
  == ["keeps losing power", "black smoke", "P0299"]

expect terms("smoke, low power OR sluggish P0299 or SPN 102, FMI 18")
  == ["smoke", "low power|sluggish", "P0299|SPN 102 FMI 18"]

expect terms("or smoke or") == ["smoke"]
expect terms(each("", " , ", "the and")).is_empty()

test "a visit is found by any term, in any of its wordings" {
  search = Search.read("losing power or sluggish, P0299")
  expect search.finds(job(0, each("Power loss uphill", "sluggish", "rattle, p0299"), ""))
  expect not search.finds(job(0, each("", "P0298", "power steering leak, losing oil"), ""))
}

fn added(typed: Str, more_lines: Str = "") -> Text {
  added_wordings(typed, glossary_of("{our_words}\n{more_lines}")).join("|")
}

test "the wordings that are added keep the remaining words" {
  expect added("keeps losing power") == "no power|sluggish"
  expect added("sluggish on hills") == "loses power on hills|no power on hills"
  expect added("when cold loss of power P0299") == "no power when cold|sluggish when cold"
  expect added("sluggish with power steering")
    == "loses power with power steering|no power with power steering"
}

test "a wording is added once, and not if its term has it" {
  expect added("low power or sluggish") == "no power"
  expect added(each("smoke", "power", "no power loss", "")) == ""
}

test "of two entries with as many words, the earlier is swapped, and swaps aren't chained" {
  lines = "fault: smoke; fumes\nfault: bad fumes; stink\nfault: cold; chilly"
  expect added(each("cold smoke", "smoke cold"), lines) == "fumes cold"
  expect added("bad smoke", lines) == "fumes bad"
}

test "spaces beside a separator change nothing about an and or an or" {
  joint = each("or", "OR", "and")
  (first, last) = each(("smoke", "rattle"), ("SPN 102", "P0299"), ("1,500 rpm", "oil on floor"))
  gaps = [" ", ",", ";", ", ", " ,", ",,"]
  for before in gaps {
    for after in gaps {
      typed = "{first}{before}{joint}{after}{last}"
      expect (typed, roots(typed)) == (typed, roots("{first} {joint} {last}"))
    }
  }
}

fn roots(typed: Str) -> List<List<List<Text>>> {
  Search.read(typed).terms.map(term => term.wordings.map(sign => sign.roots))
}

expect terms("door,orange smoke;or-ring") == ["door", "orange smoke", "or-ring"]

test "an or needs no space after a comma" {
  expect two_complaints(each("smoke,or rattle", "smoke, or rattle"), "smoke", "wiper broken")
    == held
}
