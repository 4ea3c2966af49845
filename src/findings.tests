import ./helpers {
  found_in, history_of, hose_visit, listed, sensor_visit, small_history, tallies, turbo_job,
}

test "repairs are gathered from every truck's episodes" {
  expect listed(found_in(small_history(), "losing power"))
    == ["boost hose 2/0/1", "boost hose + turbo 1/0/0", "fuel filter 0/2/0"]
}

test "another term narrows the episodes, and keeps all of their attempts" {
  expect listed(found_in(small_history(), "losing power, P0299"))
    == ["boost hose 1/0/1", "fuel filter 0/1/0"]
}

test "only similar trucks count" {
  scope = Scope.like(small_history().trucks[2].vehicle, :model)
  expect listed(found_in(small_history(), "losing power", scope)) == ["boost hose 1/0/1"]
}

test "the distance decides what held" {
  expect listed(found_in(small_history(), "losing power", distance: 2000))
    == ["boost hose 2/0/1", "boost hose + turbo 1/0/0", "fuel filter 1/1/0"]
  expect listed(found_in(small_history(), "losing power", distance: 50_000))
    == ["boost hose + turbo 0/0/1", "boost hose 0/1/2", "fuel filter 0/2/0"]
}

expect listed(found_in(small_history(), each("", "flat tire"))).is_empty()

test "a symptom is a return in another tense, or in the plural" {
  (first, again) = each(
    ("engine dies", "engine died"),
    ("engine dies", "engine keeps dying"),
    ("uses oil", "still using oil"),
    ("flat battery", "batteries flat"),
  )
  expect tallies(first, ["J1,1,100000,{first},,relay", "J2,2,101000,{again},,"]) == ["relay 0/1/0"]
}

test "the end of a number isn't a complaint" {
  rows = [
    "J1,1,100000,\"vibration at 1,500 rpm\",P0299,engine mount",
    "J2,2,101000,\"whine at 2,500 rpm\",,alternator",
  ]
  typed = each("vibration at 1,500 rpm", "vibration at 1500 rpm", "P0299")
  expect tallies(typed, rows) == ["engine mount 1/0/0"]
}

test "nor is \"no\" or \"low\" by itself" {
  (typed, other) = each(("won't start", "service,No"), ("loses power", "\"tyre pressure, low\","))
  expect tallies(typed, ["J1,1,100000,{typed},,filter", "J2,2,101000,{other},oil"])
    == ["filter 1/0/0"]
}

test "a part isn't credited with a cure by two parts that spell its name" {
  pair = each("turbo, hose", "turbo + hose", "turbo/hose")
  expect tallies("smoke", ["J1,1,100000,smoke,,turbo hose", "J2,2,101000,smoke,,\"{pair}\""])
    == ["{pair} 1/0/0", "turbo hose 0/1/0"]
}

test "doing nothing isn't a repair, however it's written" {
  expect tallies("smoke", ["J1,1,100,smoke,,{each("None.", "n.a.", "none; -")}"]).is_empty()
}

test "NULL isn't a repair" {
  expect tallies("losing power", [
    "J1,1,100000,loses power,0,turbo",
    "J2,2,101000,loses power,0,{each("Null", "NULL")}",
  ]) == ["turbo 0/1/0"]
}
