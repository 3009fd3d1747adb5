// Policies of one type add up, so one that's on file twice would hide a shortfall. Each of the two
// entries is a duplicate.
import time { DayNumber }
import ../share/coverage_type { CoverageType }
import ../share/period { Day, Days }
import ../share/terms { Kind, Terms }
import ./coverage { Insurance, Portfolio }
import ./spelling

pub const refusal = "That number is already on file with this type for some of these days, or the number of an umbrella over this policy is. Edit the other entry instead, or if this renews or reinstates it, start it after that one's last covered day."

pub const restoring_refusal = "On some of the days that would come back, this number is on file again with this type, or the number of an umbrella over this policy is. Correct or delete the other entry first."

// ## The rule

// One insurer goes by many names, so only the number tells two policies apart.
spec fn share_a_number(one: Terms, other: Terms) -> Bool {
  spelling.key_of(one.number) == spelling.key_of(other.number)
}

// The rule doesn't call `coverage.find_type`, since the code that it checks does.
spec fn type_by_spec(policies: Portfolio, terms: Terms) -> CoverageType? {
  match terms.kind {
    :ordinary(own) => own
    :umbrella(id) => if policies.get(id)?.terms.kind is some(:ordinary(its)) { its } else { none }
  }
}

// Whether two entries with the same number and type would count on this day, if all were verified.
// So a renewal or a reinstatement may keep its number, a package is entered once for each type, and
// an umbrella may be entered over each of two policies that differ in type or follow one another.
spec fn are_duplicates_on(policies: Portfolio, id: Text, other_id: Text, day: DayNumber) -> Bool {
  (some(one), some(other)) = (policies.get(id), policies.get(other_id)) else return false
  id != other_id
    and share_a_number(one.terms, other.terms)
    and type_by_spec(policies, one.terms) == type_by_spec(policies, other.terms)
    and applies_on(policies, one, day)
    and applies_on(policies, other, day)
}

spec fn runs_uncancelled_on(policy: Insurance, day: DayNumber) -> Bool {
  policy.terms.period.days().has(day) and not coverage.is_cancelled_on(policy, day)
}

spec fn applies_on(policies: Portfolio, policy: Insurance, day: DayNumber) -> Bool {
  runs_uncancelled_on(policy, day) and match policy.terms.kind {
    :ordinary(_) => true
    :umbrella(id) => policies.get(id) is some(underlying)
      and underlying.terms.kind is :ordinary(_)
      and runs_uncancelled_on(underlying, day)
  }
}

// Here and below, `after` leaves out that day and those before it.
pub spec fn has_duplicate(policies: Portfolio, id: Text, after: Day?) -> Bool {
  any other_id: Text {
    any day: DayNumber {
      (after is none or (after is some(last) and day > last.day_number()))
        and are_duplicates_on(policies, id, other_id, day)
    }
  }
}

spec fn differ_only_in_review(one: Portfolio, other: Portfolio) -> Bool {
  every id: Text {
    identical(one.get(id)?.terms, other.get(id)?.terms)
      and identical(one.get(id)?.cancelled_after, other.get(id)?.cancelled_after)
  }
}

// A policy with no duplicate isn't in any day's coverage of any type twice, whichever the office
// verifies.
pub proof fn nothing_counts_twice(
  policies: Portfolio,
  portfolio: Portfolio,
  id: Text,
  other_id: Text,
  wanted: CoverageType,
  day: DayNumber,
) {
  require not has_duplicate(policies, id, none)
  require differ_only_in_review(policies, portfolio)
  claim if portfolio.get(id) is some(one)
      and portfolio.get(other_id) is some(other)
      and coverage.share_on(portfolio, one, wanted, day) > 0
      and coverage.share_on(portfolio, other, wanted, day) > 0 {
    id == other_id or not share_a_number(one.terms, other.terms)
  }

  prove not are_duplicates_on(policies, id, other_id, day)
}

// ## The code

// Whether this policy has a duplicate, or an umbrella over it does.
pub fn involves(policies: Portfolio, id: Text, after: Day? = none) -> Bool {
  claim result == any found: Text {
    has_duplicate(policies, found, after)
      and (found == id or policies.get(found)?.terms.kind == Kind.umbrella(id))
  }

  ids_in(policies, after)
    .any(found => found == id or policies.get(found)?.terms.underlying_id() == id)
}

pub fn ids_in(policies: Portfolio, after: Day? = none) -> List<Text> {
  claim every id: Text { result.has(id) == has_duplicate(policies, id, after) }

  entries = entries_of(policies)

  // Two that clash are duplicates on the day that the first of them ends.
  prove every one in entries {
    every other in entries {
      clash(one, other, after)
        == (are_duplicates_on(policies, one.id, other.id, min(one.days.last, other.days.last))
          and is_after(min(one.days.last, other.days.last), after))
    }
  }

  entries.filter(one => entries.any(other => clash(one, other, after))).map(entry => entry.id)
}

// A policy that applies on some days.
data Entry { id: Text, number_key: Text, coverage_type: CoverageType?, days: Days }

spec fn Entry.is_true_to(self, policies: Portfolio) -> Bool {
  policy = policies.get(@id) else return false
  @number_key == spelling.key_of(policy.terms.number)
    and @coverage_type == type_by_spec(policies, policy.terms)
    and every day: DayNumber { @days.has(day) == applies_on(policies, policy, day) }
}

fn entries_of(policies: Portfolio) -> List<Entry> {
  claim result.all_distinct(entry => entry.id)
  claim every entry in result { entry.is_true_to(policies) }
  claim every id, policy in policies {
    every day: DayNumber {
      if applies_on(policies, policy, day) {
        any entry in result { entry.id == id }
      }
    }
  }

  portfolio = as_if_verified(policies)
  var entries = List<Entry>()
  for id, policy in portfolio {
    invariant every entry in entries { entry.is_true_to(policies) and not _rest.has(entry.id) }
    invariant every done, earlier in policies {
      every day: DayNumber {
        if not _rest.has(done) and applies_on(policies, earlier, day) {
          any entry in entries { entry.id == done }
        }
      }
    }

    prove every day: DayNumber {
      coverage.counts_on(portfolio, policy, day) == applies_on(policies, policy, day)
    }

    days = coverage.counted_days(portfolio, policy) else continue
    coverage_type = coverage.find_type(portfolio, policy.terms)
    entries.push(Entry {
      id,
      number_key: spelling.key_of(policy.terms.number),
      coverage_type,
      days,
    })
  }

  entries
}

fn as_if_verified(policies: Portfolio) -> Portfolio {
  claim differ_only_in_review(policies, result)
  claim every _, policy in result { policy.is_verified }

  var portfolio = Portfolio()
  for id, policy in policies { portfolio[id] = Insurance { ..policy, is_verified: true } }
  portfolio
}

fn clash(one: Entry, other: Entry, after: Day?) -> Bool {
  one.days.shared_with(other.days) is some(shared)
    and is_after(shared.last, after)
    and one.coverage_type == other.coverage_type
    and one.number_key == other.number_key
    and one.id != other.id
}

fn is_after(day: DayNumber, after: Day?) -> Bool { day > (after else return true).day_number() }
