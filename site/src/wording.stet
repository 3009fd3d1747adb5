// How dates, amounts and counts are written.
import locale
import time { Date, DayNumber }
import ../../share/period { Day, Days }

pub fn dollars(amount: Int) -> Text { "${amount.with_commas()}" }

pub fn day_count(count: Int) -> Text { count.with_noun("day", "days") }

pub fn date(day: DayNumber) -> Text { locale.date(Date.from_day_number(day)) }

pub fn date_range(days: Days) -> Text {
  if days.first == days.last { date(days.first) } else { "{date(days.first)} – {date(days.last)}" }
}

pub fn cancellation(last_covered: Day) -> Text { "Cancelled after {locale.date(last_covered)}" }
