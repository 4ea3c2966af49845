// What a period does to the tallies.
import ./findings { Findings }
import ./helpers { driven_on, found_in, listed, our_words, period_of, two_years }
import ./similar { Scope }

fn between(from: Str, to: Str) -> Findings {
  found_in(two_years(), "losing power", period: period_of(from, to))
}

test "a period that covers the whole history changes nothing" {
  expect listed(between("", "")) == ["hose 2/1/0", "turbo 1/0/0", "sensor 0/0/1", "filter 0/1/0"]
  expect between(each("", "2025-01-01", "2025-03-01"), each("", "2026-12-31", "9999-12-31"))
    == found_in(two_years(), "losing power")
}

test "either end of a period may be given alone" {
  expect listed(between("2026-01-01", "")) == ["hose 2/0/0", "sensor 0/0/1", "filter 0/1/0"]
  expect listed(between("", "2025-12-31")) == ["turbo 1/0/0", "hose 0/1/0"]
  expect listed(between("2027-01-01", "")).is_empty()
}

test "a period includes its first and last days, and none beyond them" {
  expect listed(between("2026-01-02", "2026-12-30")) == ["hose 1/0/0", "filter 0/1/0"]
  expect listed(between("2026-12-31", "2026-12-31")) == ["sensor 0/0/1"]
}

test "a period applies to any trucks and distance" {
  past = two_years()
  period = period_of("2026-01-01", "")
  scope = Scope.like(past.trucks[1].vehicle, :model)
  expect listed(found_in(past, "losing power", scope, 10_000, period))
    == ["hose 1/0/0", "sensor 0/0/1"]
  expect listed(found_in(past, "losing power", scope, 60_000, period))
    == ["hose 0/0/1", "sensor 0/0/1"]
}

test "a return after the period still fails a repair, and a reading after it shows that one held" {
  expect listed(between("", "2025-03-01")) == ["hose 0/1/0"]
  expect listed(between("2025-03-10", "2025-03-10")) == ["turbo 1/0/0"]
}

// The rows are those of `file_of`, and the days are in January 2026.
fn january(rows: [Str], from: Int, to: Int) -> Findings {
  period = period_of("2026-01-{from.zero_pad(2)}", "2026-01-{to.zero_pad(2)}")
  found_in(driven_on(rows, our_words), "losing power", period: period)
}

test "a visit before the period can still show that a repair in it was for this fault" {
  rows = ["J1,1,100000,sluggish,P0299,filter", "J2,9,101000,,P0299,hose"]
  expect listed(january(rows, 5, 31)) == ["hose 1/0/0"]
}

test "a repair counts on the day that it was made, whenever its visit began or ended" {
  last = each(",9,100000,,,", "J1,9,100000,rattle,,", "J1,9,100000,,,road test")
  rows = ["J1,1,100000,loses power,,", "J1,5,100000,,,hose", last]
  expect listed(january(rows, 5, 5)) == ["hose 1/0/0"]
  expect january(rows, 1, 4).cases.is_empty() and january(rows, 6, 31).cases.is_empty()
}

test "a period never parts a set, which counts once, when its last part was fitted" {
  rows = ["J1,1,100000,loses power,,turbo", "J1,5,100020,,,hose"]
  expect listed(january(rows, 1, 4)).is_empty()
  expect listed(january(rows, 5, 31)) == ["hose + turbocharger 1/0/0"]
}

test "an episode is left out with its repairs, and one that had none goes by its visits" {
  repaired = ["J1,1,100000,loses power,,hose", "J2,9,101000,loses power,,"]
  expect january(repaired, 1, 4).cases.size == 1 and january(repaired, 5, 31).cases.is_empty()

  unrepaired = ["J1,1,100000,loses power,,", "J2,9,101000,loses power,,"]
  expect january(unrepaired, 5, 31).cases.size == 1 and january(unrepaired, 2, 8).cases.is_empty()
}
