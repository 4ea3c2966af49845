import ./helpers { job }

fn terms(typed: Str) -> List<Text> {
  Search.read(typed).terms.map(term => term.wordings.map(sign => sign.label).join("|"))
}

expect terms("keeps losing power and black smoke, P0299")
  == ["keeps losing power", "black smoke", "P0299"]

expect terms("smoke, low power OR sluggish P0299 or SPN 102, FMI 18")
  == ["smoke", "low power|sluggish", "P0299|SPN 102 FMI 18"]

expect terms("or smoke or") == ["smoke"]
expect terms(each("", " , ", "the and")).is_empty()

test "a visit is found by any term, in any of its wordings" {
  search = Search.read("losing power or sluggish, P0299")
  expect search.finds(job(0, each("Power loss uphill", "sluggish", "rattle, p0299"), ""))
  expect not search.finds(job(0, each("", "P0298", "power steering leak, losing oil"), ""))
}
