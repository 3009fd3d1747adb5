// Runs of days. Each includes both its first day and its last.
import time { Date, DayNumber }

// A date field takes a year such as 0027, which is always a slip of the keys.
pub type Day = Date where 1900 <= it.year <= 2199, "Check the year."

// As people enter it.
pub data Period { first_day: Day, last_day: Day }
  where first_day.day_number() <= last_day.day_number(), "The last day can't be before the first."

// As sums and drawings need it.
pub data Days { first: DayNumber, last: DayNumber } where first <= last

pub fn Period.days(self) -> Days {
  claim result.first == @first_day.day_number() and result.last == @last_day.day_number()

  Days { first: @first_day.day_number(), last: @last_day.day_number() }
}

pub fn Period.overlaps(self, other: Period) -> Bool {
  @days().shared_with(other.days()) is not none
}

pub fn Days.count(self) -> Int { Int(@last) - @first + 1 }

pub fn Days.has(self, day: DayNumber) -> Bool { @first <= day <= @last }

pub fn Days.shared_with(self, other: Days) -> Days? {
  (first, last) = (max(@first, other.first), min(@last, other.last))
  if first <= last { Days { first, last } } else { none }
}

expect Days { first: 5, last: 5 }.count() == 1

expect Days { first: 1, last: 5 }.shared_with(Days { first: 5, last: 9 })
  == Days { first: 5, last: 5 }

expect Days { first: 1, last: 5 }.shared_with(Days { first: 6, last: 9 }) is none
