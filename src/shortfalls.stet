// Finds the days of a job that fall short of one type of coverage, and by how much.
import time { DayNumber }
import ../share/amount { Dollars }
import ../share/coverage_type { CoverageType }
import ../share/period { Days }
import ./coverage { Layer, Portfolio, coverage_on, layers_of, total_on }

// A stretch of days that are each short by the same amount.
pub data Shortfall { days: Days, missing: Int }

pub fn find(
  job: Days,
  wanted: CoverageType,
  required: Dollars,
  portfolio: Portfolio,
) -> List<Shortfall> {
  // No day that falls short is left out.
  claim every day: DayNumber {
    if job.first <= day <= job.last and coverage_on(portfolio, wanted, day) < required {
      is_listed(result, day)
    }
  }

  // Each listed day is one of the job's, and is short by exactly the listed amount.
  claim every gap in result {
    job.first <= gap.days.first and gap.days.last <= job.last and gap.missing > 0
  }

  claim every gap in result { is_exact(gap, wanted, required, portfolio) }

  // The stretches are in order, share no day, and are each as long as they can be.
  claim is_in_order(result)

  layers = layers_of(portfolio, wanted)
  var found = List<Shortfall>(), first = job.first
  loop {
    invariant every gap in found {
      gap.days.last < first and is_exact(gap, wanted, required, portfolio)
    }

    invariant every day: DayNumber {
      if job.first <= day < first and coverage_on(portfolio, wanted, day) < required {
        is_listed(found, day)
      }
    }

    invariant is_in_order(found)

    last = last_alike(layers, first, job.last)
    missing = required - layers.sum(layer => layer.limit_on(first))
    if missing > 0 {
      add_or_extend(edit found, Shortfall { days: Days { first, last }, missing })
    }

    if last == job.last { return found }
    first = last + 1
  }
}

// All of `find`'s claims together, for its callers to pass on.
pub spec fn are_right(
  gaps: [Shortfall],
  job: Days,
  wanted: CoverageType,
  required: Dollars,
  portfolio: Portfolio,
) -> Bool {
  misses_no_day = every day: DayNumber {
    if job.first <= day <= job.last and coverage_on(portfolio, wanted, day) < required {
      is_listed(gaps, day)
    }
  }

  misses_no_day and is_in_order(gaps) and every gap in gaps {
    job.first <= gap.days.first
      and gap.days.last <= job.last
      and gap.missing > 0
      and is_exact(gap, wanted, required, portfolio)
  }
}

pub spec fn is_listed(gaps: [Shortfall], day: DayNumber) -> Bool {
  any gap in gaps { gap.days.first <= day <= gap.days.last }
}

pub spec fn is_exact(
  gap: Shortfall,
  wanted: CoverageType,
  required: Dollars,
  portfolio: Portfolio,
) -> Bool {
  every day: DayNumber {
    if gap.days.first <= day <= gap.days.last {
      gap.missing == required - coverage_on(portfolio, wanted, day)
    }
  }
}

pub spec fn is_in_order(gaps: [Shortfall]) -> Bool {
  every i in 1..gaps.size {
    gaps[i - 1].days.last < gaps[i].days.first
      and (gaps[i - 1].days.last + 1 < gaps[i].days.first or gaps[i - 1].missing != gaps[i].missing)
  }
}

// The last day, up to `limit`, before any layer has begun or ended since `first`.
fn last_alike(layers: [Layer], first: DayNumber, limit: DayNumber) -> DayNumber {
  require first <= limit
  claim first <= result <= limit
  claim every day: DayNumber {
    if first <= day <= result { total_on(layers, day) == total_on(layers, first) }
  }

  var last = limit
  for at, layer in layers {
    // Each layer so far covers all of the days from `first` to `last`, or none of them.
    invariant every done in layers[..at] {
      done.days.last < first
        or last < done.days.first
        or (done.days.has(first) and done.days.has(last))
    }

    if first < layer.days.first {
      last = min(last, layer.days.first - 1)
    } else if first <= layer.days.last {
      last = min(last, layer.days.last)
    }
  }

  last
}

fn add_or_extend(edit found: List<Shortfall>, next: Shortfall) {
  if found.last() is some(latest)
      and latest.missing == next.missing
      and latest.days.last + 1 == next.days.first {
    found[found.size - 1] = Shortfall {
      ..next,
      days: Days { first: latest.days.first, last: next.days.last },
    }
  } else {
    found.push(next)
  }
}
