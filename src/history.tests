import ./helpers { job, truck_with }

fn repairs(jobs: [Visit]) -> List<Text> {
  truck_with(jobs).visits.map(visit => visit.parts.join("+"))
}

fn on_day(day: Int, take visit: Visit) -> Visit {
  date = time.Date.of(2026, 1, day) else panic("it's a date")
  Visit { ..visit, date, last_date: date, repair_date: date }
}

test "rows at one odometer reading are one visit" {
  jobs = [job(100, "smoke", "turbo"), on_day(9, job(100, "smoke", "hose;turbo"))]
  expect repairs(jobs) == ["hose+turbo"]
  expect truck_with(jobs).visits[0].signs.size == 1
}

test "work after a road test belongs to the same visit" {
  first = Visit { ..job(100, "smoke", "turbo"), job_numbers: ["J1"] }
  same_day = Visit { ..job(104, "", "hose"), date: first.date }
  same_job = Visit { ..job(104, "", "hose"), job_numbers: ["J1"] }
  [visit] = truck_with([first, each(same_day, same_job)]).visits else panic("it's one visit")
  expect (visit.arrived, visit.left, visit.parts) == (100, 104, ["hose", "turbo"])
}

test "work after a road test on the last day of a longer stay belongs to that visit" {
  stay = [on_day(1, job(100, "smoke", "")), on_day(2, job(100, "", "turbo"))]
  expect repairs(stay + [on_day(2, job(104, "", "hose"))]) == ["hose+turbo"]
  expect repairs(stay + [on_day(3, job(104, "", "hose"))]) == ["turbo", "hose"]
}

test "a road test that has a row of its own doesn't keep the parts apart" {
  (before, after) = each(("smoke", ""), ("", "smoke"))
  first = Visit { ..job(100, before, "turbo"), job_numbers: ["J1"] }
  road_test = each(job(102, "", ""), job(104, "", ""))
  last = Visit { ..job(104, after, "hose"), job_numbers: ["J1"] }
  [visit] = truck_with([first, road_test, last]).visits else panic("it's one visit")
  expect (visit.arrived, visit.left, visit.parts) == (100, 104, ["hose", "turbo"])
}

test "a reading with no more work after it doesn't move the end of the visit" {
  first = Visit { ..job(100, "smoke", "turbo"), job_numbers: ["J1"] }
  reading = Visit { ..job(600, "", ""), job_numbers: ["J1"] }
  expect truck_with([first, reading]).visits == [first, reading]
}

test "a truck that comes back with a fault makes a new visit, even that day or on that job" {
  first = Visit { ..job(100, "smoke", "turbo"), job_numbers: ["J1"] }
  expect repairs([
    first,
    Visit { ..job(130, "smoke", "hose"), date: first.date, job_numbers: ["J1"] },
  ]) == ["turbo", "hose"]
}

test "work before the road test that found the fault is in that visit, if it's on that job" {
  first = Visit { ..job(100, "", "hose"), job_numbers: ["J1"] }
  expect repairs([first, Visit { ..job(104, "smoke", "turbo"), job_numbers: ["J1"] }])
    == ["hose+turbo"]
}

test "a fault can come back without the truck moving, on a new day and a new job" {
  first = on_day(1, Visit { ..job(100, "won't start", "battery"), job_numbers: ["J1"] })
  again = on_day(2, Visit { ..job(100, "no start", "starter"), job_numbers: ["J2"] })
  expect repairs([first, again]) == ["battery", "starter"]

  unrelated = Visit { ..again, signs: job(0, "rattle", "").signs }
  expect repairs([first, each(on_day(1, again), Visit { ..again, job_numbers: ["J1"] }, unrelated)])
    == ["battery+starter"]
}

test "two jobs that first report a fault on one day aren't a comeback, though the stay began before" {
  parked = on_day(1, job(100, each("", "rattle"), ""))
  first = on_day(4, Visit { ..job(100, "no start", "battery"), job_numbers: ["J1"] })
  second = on_day(4, Visit { ..job(100, "no start", "starter"), job_numbers: ["J2"] })
  expect repairs([parked, first, second]) == ["battery+starter"]
  expect repairs([parked, first, on_day(5, second)]) == ["battery", "starter"]
}

test "a complaint on the day and at the reading where a road test ended is part of that visit" {
  jobs = [job(100, "smoke", "turbo"), job(104, "", "hose"), job(104, "smoke", "valve")]
  expect repairs(jobs.map(each_job => on_day(1, each_job))) == ["hose+turbo+valve"]
}

test "a repair is dated by its last part, and not by a complaint or a reading in its visit" {
  jobs = [
    on_day(1, job(100, "smoke", each("", "turbo"))),
    on_day(5, job(100, "", "hose")),
    on_day(9, job(100, each("", "rattle"), "")),
  ]
  [visit] = truck_with(jobs).visits else panic("it's one visit")
  expect (visit.date.day, visit.repair_date.day, visit.last_date.day) == (1, 5, 9)
}

test "other work on another day is another visit" {
  expect repairs([job(100, "smoke", "turbo"), job(104, "", "oil")]) == ["turbo", "oil"]
}

test "an odometer can't run backward" {
  var truck = truck_with([job(100, "", "")])
  expect truck.add(job(99, "", "")) fails OdometerRanBackward { previous: 100 }
}
