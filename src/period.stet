// The days whose repairs are counted.
import time

// Both days are included. An end that isn't given is open.
pub data Period { from: time.Date? = none, to: time.Date? = none }

pub fn Period.includes(self, day: time.Date) -> Bool {
  claim result == is_during(day, self)

  (@from else day) <= day and day <= (@to else day)
}

pub fn Period.is_given(self) -> Bool { @from is not none or @to is not none }

// Returns none if neither end was given.
pub fn Period.describe(self) -> Text? {
  match (@from, @to) {
    (some(first), some(last)) => "from {first} to {last}"
    (some(first), none) => "from {first}"
    (none, some(last)) => "up to {last}"
    (none, none) => none
  }
}

pub spec fn is_during(day: time.Date, period: Period) -> Bool {
  not (period.from is some(first) and is_earlier(day, first))
    and not (period.to is some(last) and is_earlier(last, day))
}

spec fn is_earlier(a: time.Date, b: time.Date) -> Bool {
  if a.year != b.year { return a.year < b.year }
  if a.month != b.month { a.month < b.month } else { a.day < b.day }
}
