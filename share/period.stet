// Runs of days. Each includes both its first day and its last.
import time { Date, DayNumber }

// A year such as 2207 is always a slip of the keys.
pub type Day = Date where 1900 <= it.year <= 2199, "Check the year."

// As people enter it.
pub data Period { first_day: Day, last_day: Day }
  where first_day.day_number() <= last_day.day_number(), "The last day can't be before the first."

// As sums and drawings need it.
pub data Days { first: DayNumber, last: DayNumber } where first <= last

pub fn Period.days(self) -> Days {
  claim result.first == @first_day.day_number() and result.last == @last_day.day_number()

  Days { first: @first_day.day_number(), last: @last_day.day_number() }
}

// The year that starts on the next day. It's none at the end of the calendar.
pub fn Period.year_after(self) -> Period? {
  first_day = try Day.of(try @last_day.plus_days(1))

  // Each of these is a day short at one end of a leap year.
  last_day =
    try Day.of(max(try @last_day.plus_months(12), try first_day.plus_months(12)?.plus_days(-1)))
  Period { first_day, last_day }
}

// Whether stopping after this day would keep some of its days, and lose some.
pub fn Period.can_be_cut_after(self, day: Day) -> Bool {
  @first_day.day_number() <= day.day_number() < @last_day.day_number()
}

pub fn Period.overlaps(self, other: Period) -> Bool {
  @days().shared_with(other.days()) is not none
}

pub fn Days.count(self) -> Int { Int(@last) - @first + 1 }

pub fn Days.has(self, day: DayNumber) -> Bool { @first <= day <= @last }

pub fn Days.shared_with(self, other: Days) -> Days? {
  (first, last) = (max(@first, other.first), min(@last, other.last))
  if first <= last { Days { first, last } } else { none }
}

// Those that a cancellation leaves, if there are any.
pub fn Days.cut_after(self, last_covered: Day?) -> Days? {
  day = last_covered?.day_number() else return self
  if @first <= day { Days { first: @first, last: min(@last, day) } } else { none }
}

expect Days { first: 5, last: 5 }.count() == 1

expect Days { first: 1, last: 5 }.shared_with(Days { first: 5, last: 9 })
  == Days { first: 5, last: 5 }

expect Days { first: 1, last: 5 }.shared_with(Days { first: 6, last: 9 }) is none

test "the year after a period starts the next day, and skips no leap day" {
  (last, expected) = each(
    ("2027-12-31", "2028-01-01 2028-12-31"),
    ("2027-02-28", "2027-03-01 2028-02-29"),
    ("2028-02-28", "2028-02-29 2029-02-28"),
  )
  day = Date.parse(last) else never
  next = Period { first_day: day, last_day: day }.year_after() else never
  expect "{next.first_day} {next.last_day}" == expected
}
