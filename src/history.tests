import ./helpers { job, truck_with }

fn repairs(jobs: [Visit]) -> List<Text> {
  truck_with(jobs).visits.map(visit => visit.parts.join("+"))
}

fn on_day(day: Int, take visit: Visit) -> Visit {
  Visit { ..visit, date: time.Date.of(2026, 1, day) else panic("it's a date") }
}

test "rows at one odometer reading are one visit" {
  jobs = [job(100, "smoke", "turbo"), on_day(9, job(100, "smoke", "hose;turbo"))]
  expect repairs(jobs) == ["hose+turbo"]
  expect truck_with(jobs).visits[0].signs.size == 1
}

test "work after a road test belongs to the same visit" {
  first = Visit { ..job(100, "smoke", "turbo"), job_numbers: ["J1"] }
  same_day = Visit { ..job(104, "", "hose"), date: first.date }
  same_job = Visit { ..job(104, "", "hose"), job_numbers: ["J1"] }
  [visit] = truck_with([first, each(same_day, same_job)]).visits else panic("it's one visit")
  expect (visit.arrived, visit.left, visit.parts) == (100, 104, ["hose", "turbo"])
}

test "a truck that comes back with a fault makes a new visit, even that day or on that job" {
  first = Visit { ..job(100, "smoke", "turbo"), job_numbers: ["J1"] }
  expect repairs([
    first,
    Visit { ..job(130, "smoke", "hose"), date: first.date, job_numbers: ["J1"] },
  ]) == ["turbo", "hose"]
}

test "other work on another day is another visit" {
  expect repairs([job(100, "smoke", "turbo"), job(104, "", "oil")]) == ["turbo", "oil"]
}

test "an odometer can't run backward" {
  var truck = truck_with([job(100, "", "")])
  expect truck.add(job(99, "", "")) fails OdometerRanBackward { previous: 100 }
}
