import ./helpers { small_history }

fn tallies(typed: Str, scope: Scope, distance: Distance) -> List<Text> {
  repairs = find(small_history(), Search.read(typed), scope, distance).repairs
  repairs.map(repair => "{repair.name()} {repair.held}/{repair.failed}/{repair.undecided}")
}

test "repairs are gathered from every truck's episodes" {
  expect tallies("losing power", :all_trucks, 10_000)
    == ["boost hose 2/0/1", "boost hose + turbo 1/0/0", "fuel filter 0/2/0"]
}

test "another term narrows the episodes, and keeps all of their attempts" {
  expect tallies("losing power, P0299", :all_trucks, 10_000)
    == ["boost hose 1/0/1", "fuel filter 0/1/0"]
}

test "only similar trucks count" {
  scope = Scope.like(small_history().trucks[2].vehicle, :model)
  expect tallies("losing power", scope, 10_000) == ["boost hose 1/0/1"]
}

test "the distance decides what held" {
  expect tallies("losing power", :all_trucks, 2000)
    == ["boost hose 2/0/1", "boost hose + turbo 1/0/0", "fuel filter 1/1/0"]
  expect tallies("losing power", :all_trucks, 50_000)
    == ["boost hose + turbo 0/0/1", "boost hose 0/1/2", "fuel filter 0/2/0"]
}

expect tallies(each("", "flat tire"), :all_trucks, 10_000).is_empty()
