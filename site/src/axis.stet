// Where days fall along a timeline, in percent of its width, and which of them get a label.
import locale
import time { Date, DayNumber }
import ../../share/period { Days }

// Where a day begins.
pub fn position(whole: Days, day: DayNumber) -> F64 {
  100.0 * F64(Int(day) - whole.first) / F64(whole.count())
}

pub fn width(whole: Days, part: Days) -> F64 { 100.0 * F64(part.count()) / F64(whole.count()) }

pub data Tick { key day: DayNumber, label: Text }

// More labels than this would run together on a phone.
const most_ticks = 6

// The first label has its year.
pub fn ticks(whole: Days) -> List<Tick> {
  all = if whole.count() <= 70 { day_ticks(whole) } else { month_ticks(whole) }
  all.filter(tick => position(whole, tick.day) <= 90.0)  // A later label wouldn't fit.
}

fn day_ticks(whole: Days) -> List<Tick> {
  dates = Date.from_day_number(whole.first).through(Date.from_day_number(whole.last))
  thinned(dates).map(date => Tick {
    day: date.day_number(),
    label: locale.date(
      date,
      if date.day_number() == whole.first { :medium } else { :month_and_day },
    ),
  })
}

fn month_ticks(whole: Days) -> List<Tick> {
  (first, last) = (Date.from_day_number(whole.first), Date.from_day_number(whole.last))
  starts = first.year_month().through(last.year_month()).map(month => month.first_day())
  var found = List<Tick>(), year: Int? = none
  for date in thinned(starts.filter(start => start >= first)) {
    month = locale.date(date, :short_month)
    found.push(Tick {
      day: date.day_number(),
      label: if year == Int(date.year) { month } else { "{month} {date.year}" },
    })

    year = Int(date.year)
  }

  found
}

fn thinned(dates: [Date]) -> List<Date> {
  dates.chunks(max(1, dates.size.ceil_div(most_ticks))).filter_map(run => run.first())
}
