// How a job stands, as of today.
import time { DayNumber }
import ../../src/jobs { ListedJob }
import ../../src/shortfalls { Shortfall }
import ../../share/period

// The most urgent comes first.
pub table Standing | label: Str      | tone: Literal {
  short_today      | "Short today"   | "danger"
  short_ahead      | "Gap ahead"     | "warning"
  was_short        | "Was short"     | "muted"
  covered          | "Fully covered" | "success"
}

pub fn standing_of(gaps: [Shortfall], today: DayNumber) -> Standing {
  match next_short_day(gaps, today) {
    some(day) => if day == today { :short_today } else { :short_ahead }
    none => if gaps.is_empty() { :covered } else { :was_short }
  }
}

pub fn next_short_day(gaps: [Shortfall], today: DayNumber) -> DayNumber? {
  gap = try gaps.first_where(it => it.days.last >= today)
  max(gap.days.first, today)
}

pub fn is_finished(job: ListedJob, today: DayNumber) -> Bool {
  job.details.period.days().last < today
}

pub fn days_short(gaps: [Shortfall]) -> Int { gaps.sum(gap => gap.days.count()) }

pub view StandingBadge(standing: Standing) {
  <span class="badge {standing.tone}">{standing.label}</span>
}

test "a job is short today from a stretch's first day through its last" {
  gaps = [Shortfall { days: period.Days { first: 10, last: 12 }, missing: 1 }]
  expect standing_of(gaps, 9) is :short_ahead and standing_of(gaps, 13) is :was_short
  expect standing_of(gaps, each(10, 12)) is :short_today
  expect standing_of([], 10) is :covered
}
