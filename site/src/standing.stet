// How a job stands, as of today.
import time { DayNumber }
import ../../src/jobs { ListedJob }
import ../../src/shortfalls { Shortfall }
import ../../share/coverage_type { CoverageType }
import ../../share/period

// The most urgent comes first.
pub table Standing | label: Str      | tone: Literal {
  short_today      | "Short today"   | "danger"
  short_ahead      | "Gap ahead"     | "warning"
  was_short        | "Was short"     | "muted"
  covered          | "Fully covered" | "success"
}

// Those of every type, so they're in no order, and may share days.
pub fn gaps_of(job: ListedJob) -> List<Shortfall> { job.needs.flat_map(need => need.shortfalls) }

pub fn standing_of(gaps: [Shortfall], today: DayNumber) -> Standing {
  match next_short_day(gaps, today) {
    some(day) => if day == today { :short_today } else { :short_ahead }
    none => if gaps.is_empty() { :covered } else { :was_short }
  }
}

pub fn next_short_day(gaps: [Shortfall], today: DayNumber) -> DayNumber? {
  gaps.filter(gap => gap.days.last >= today).map(gap => max(gap.days.first, today)).min()
}

pub fn is_finished(job: ListedJob, today: DayNumber) -> Bool {
  job.details.period.days().last < today
}

// A day counts once, however many of the stretches it's in.
pub fn days_short(gaps: [Shortfall]) -> Int {
  var count = 0, counted_through: Int? = none
  for days in gaps.map(gap => gap.days).sorted_by(days => days.first) {
    before = max(Int(days.first) - 1, counted_through else Int.min_value())
    if days.last > before {
      count += days.last - before
      counted_through = Int(days.last)
    }
  }

  count
}

// The largest amount in any one stretch, and its type, which is the first in order on a tie.
pub fn most_missing(job: ListedJob) -> (Int, CoverageType)? {
  amounts =
    job.needs.flat_map(need => need.shortfalls.map(gap => (gap.missing, need.coverage_type)))
  amounts.min_by(((missing, coverage_type)) => (-missing, Int(coverage_type)))
}

pub view StandingBadge(standing: Standing) {
  <span class="badge {standing.tone}">{standing.label}</span>
}

test "a job is short today from a stretch's first day through its last" {
  gaps = [Shortfall { days: period.Days { first: 10, last: 12 }, missing: 1 }]
  expect standing_of(gaps, 9) is :short_ahead and standing_of(gaps, 13) is :was_short
  expect standing_of(gaps, each(10, 12)) is :short_today
  expect standing_of([], 10) is :covered
}

test "stretches in any order give the days that a plain count does" (
  ends: List<(u8, u8)>,
  today: u8,
) {
  gaps = ends.map(((one, other)) => Shortfall {
    days: period.Days { first: Int(min(one, other)), last: Int(max(one, other)) },
    missing: 1,
  })

  short = List.filled_by(256, day => Int(day)).filter(day => gaps.any(gap => gap.days.has(day)))
  expect days_short(gaps) == short.size
  expect next_short_day(gaps, Int(today)).map(day => Int(day))
    == short.first_where(day => day >= today)
}
