import ./helpers { found_in, listed, small_history }

test "repairs are gathered from every truck's episodes" {
  expect listed(found_in(small_history(), "losing power"))
    == ["boost hose 2/0/1", "boost hose + turbo 1/0/0", "fuel filter 0/2/0"]
}

test "another term narrows the episodes, and keeps all of their attempts" {
  expect listed(found_in(small_history(), "losing power, P0299"))
    == ["boost hose 1/0/1", "fuel filter 0/1/0"]
}

test "only similar trucks count" {
  scope = Scope.like(small_history().trucks[2].vehicle, :model)
  expect listed(found_in(small_history(), "losing power", scope)) == ["boost hose 1/0/1"]
}

test "the distance decides what held" {
  expect listed(found_in(small_history(), "losing power", distance: 2000))
    == ["boost hose 2/0/1", "boost hose + turbo 1/0/0", "fuel filter 1/1/0"]
  expect listed(found_in(small_history(), "losing power", distance: 50_000))
    == ["boost hose + turbo 0/0/1", "boost hose 0/1/2", "fuel filter 0/2/0"]
}

expect listed(found_in(small_history(), each("", "flat tire"))).is_empty()
