import ./helpers { found_in, small_history }

fn suggested(typed: Str) -> List<Text> {
  past = small_history()
  for_typed(typed, Vocabulary.of_history(past), found_in(past, typed), past)
}

test "an empty search offers the commonest signs, each in one wording" {
  expect suggested("") == ["loses power", "P0299", "door rattles", "black smoke"]
}

test "a term that's half typed offers the ways to finish it" {
  expect suggested("p") == ["loses power", "P0299"]
  expect suggested(each("keeps losing pow", "power loss", "smoke, LOS")) == ["loses power"]
  expect suggested("zebra").is_empty()
}

test "a finished term offers what else its episodes had" {
  expect suggested("low power, ") == ["P0299", "black smoke"]
}

expect accept("los", "loses power") == "loses power, "
expect accept("smoke,p0", "P0299") == "smoke, P0299, "
expect accept("smoke OR bl", "black soot") == "smoke OR black soot, "

test "any text has suggestions that can be accepted" (typed: Text) {
  for label in suggested(typed) { expect accept(typed, label).ends_with("{label}, ") }
}

test "taking a suggestion keeps an or, however that's set off" {
  start = "smoke{each(" ", ",", ";", ", ")}{each("or", "OR")}{each(" ", ",", "; ")}"
  expect suggested("{start}rat") == ["door rattles"]
  expect Search.read(accept("{start}rat", "door rattles")) == Search.read("smoke or door rattles")
}
