// Short ways to write a truck's history in a test.
import time
import ./history { Odometer, Truck, Vehicle, Visit }
import ./signs

// Jobs at different readings get different dates, unless they're a multiple of 100,003 apart.
pub fn job(odometer: Odometer, complaint: Str, parts: Str) -> Visit {
  Visit {
    date: time.Date.from_day_number(odometer % 100_003),
    job_numbers: [],
    arrived: odometer,
    left: odometer,
    signs: signs.read(complaint, :symptom),
    parts: parts.split(';').filter(part => not part.is_empty()).map(part => "{part}").sorted(),
  }
}

pub fn truck_with(jobs: [Visit]) -> Truck {
  var truck = Truck.new("T1", Vehicle { make: "Volvo", model: "FH", engine: "D13" })
  for each_job in jobs {
    truck.add(each_job) catch _ { panic("the jobs are in order") }
  }

  truck
}
