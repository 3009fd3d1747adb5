// Policies of one type add up, so one that was entered twice would hide a shortfall.
import time { DayNumber }
import ../share/coverage_type { CoverageType }
import ../share/period { Days }
import ../share/terms { Kind, Terms }
import ./coverage { Insurance, Portfolio }
import ./spelling

pub const refusal = "That number is already on file with this type for some of these days, or the number of an umbrella over this policy is. Edit the other entry instead, or if this is its renewal, start it the day after that one's last day."

// One subcontractor's policies.
pub type TermsById = Map<Text, Terms>

// ## The rule

// One insurer goes by many names, so only the number tells two policies apart.
spec fn share_a_number(one: Terms, other: Terms) -> Bool {
  spelling.key_of(one.number) == spelling.key_of(other.number)
}

spec fn type_of(policies: TermsById, terms: Terms) -> CoverageType? {
  match terms.kind {
    :ordinary(own) => own
    :umbrella(id) => if policies.get(id)?.kind is some(:ordinary(its)) { its } else { none }
  }
}

// Whether two entries with the same number and type would count on this day, if all were verified.
// So a renewal may keep its number, a package is entered once for each type, and an umbrella may be
// entered over each of two policies that differ in type or follow one another.
spec fn are_twins_on(policies: TermsById, id: Text, other_id: Text, day: DayNumber) -> Bool {
  (some(one), some(other)) = (policies.get(id), policies.get(other_id)) else return false
  id != other_id
    and share_a_number(one, other)
    and type_of(policies, one) == type_of(policies, other)
    and applies_on(policies, one, day)
    and applies_on(policies, other, day)
}

spec fn applies_on(policies: TermsById, terms: Terms, day: DayNumber) -> Bool {
  terms.period.days().has(day) and match terms.kind {
    :ordinary(_) => true
    :umbrella(id) => policies.get(id) is some(underlying)
      and underlying.kind is :ordinary(_)
      and underlying.period.days().has(day)
  }
}

pub spec fn has_twin(policies: TermsById, id: Text) -> Bool {
  any other_id: Text {
    any day: DayNumber { are_twins_on(policies, id, other_id, day) }
  }
}

// A policy with no twin isn't in any day's coverage of any type twice, whichever the office
// verifies.
pub proof fn nothing_counts_twice(
  policies: TermsById,
  portfolio: Portfolio,
  id: Text,
  other_id: Text,
  wanted: CoverageType,
  day: DayNumber,
) {
  require not has_twin(policies, id)
  require every key: Text { identical(portfolio.get(key)?.terms, policies.get(key)) }
  claim if portfolio.get(id) is some(one)
      and portfolio.get(other_id) is some(other)
      and coverage.share_on(portfolio, one, wanted, day) > 0
      and coverage.share_on(portfolio, other, wanted, day) > 0 {
    id == other_id or not share_a_number(one.terms, other.terms)
  }

  prove not are_twins_on(policies, id, other_id, day)
}

// ## The code

// Whether this policy has a twin, or an umbrella over it does.
pub fn involves(policies: TermsById, id: Text) -> Bool {
  claim result == any twin: Text {
    has_twin(policies, twin) and (twin == id or policies.get(twin)?.kind == Kind.umbrella(id))
  }

  ids_with_twins(policies).any(twin => twin == id or policies.get(twin)?.underlying_id() == id)
}

pub fn ids_with_twins(policies: TermsById) -> List<Text> {
  claim every id: Text { result.has(id) == has_twin(policies, id) }

  entries = entries_of(policies)

  // Two that clash are twins on the day that the later one starts.
  prove every one in entries {
    every other in entries {
      clash(one, other)
        == are_twins_on(policies, one.id, other.id, max(one.days.first, other.days.first))
    }
  }

  entries.filter(one => entries.any(other => clash(one, other))).map(entry => entry.id)
}

// A policy that applies on some days.
data Entry { id: Text, number_key: Text, coverage_type: CoverageType?, days: Days }

spec fn Entry.is_true_to(self, policies: TermsById) -> Bool {
  terms = policies.get(@id) else return false
  @number_key == spelling.key_of(terms.number)
    and @coverage_type == type_of(policies, terms)
    and every day: DayNumber { @days.has(day) == applies_on(policies, terms, day) }
}

fn entries_of(policies: TermsById) -> List<Entry> {
  claim result.all_distinct(entry => entry.id)
  claim every entry in result { entry.is_true_to(policies) }
  claim every id, terms in policies {
    every day: DayNumber {
      if applies_on(policies, terms, day) {
        any entry in result { entry.id == id }
      }
    }
  }

  portfolio = as_if_verified(policies)
  var entries = List<Entry>()
  for id, policy in portfolio {
    invariant every entry in entries { entry.is_true_to(policies) and not _rest.has(entry.id) }
    invariant every done, terms in policies {
      every day: DayNumber {
        if not _rest.has(done) and applies_on(policies, terms, day) {
          any entry in entries { entry.id == done }
        }
      }
    }

    prove every day: DayNumber {
      coverage.counts_on(portfolio, policy, day) == applies_on(policies, policy.terms, day)
    }

    days = coverage.counted_days(portfolio, policy) else continue
    coverage_type = coverage.type_of(portfolio, policy.terms)
    entries.push(Entry {
      id,
      number_key: spelling.key_of(policy.terms.number),
      coverage_type,
      days,
    })
  }

  entries
}

fn as_if_verified(policies: TermsById) -> Portfolio {
  claim every id: Text { identical(result.get(id)?.terms, policies.get(id)) }
  claim every _, policy in result { policy.is_verified }

  var portfolio = Portfolio()
  for id, terms in policies {
    portfolio[id] = Insurance { terms, is_verified: true, cancelled_after: none }
  }

  portfolio
}

fn clash(one: Entry, other: Entry) -> Bool {
  one.days.shared_with(other.days) is not none
    and one.coverage_type == other.coverage_type
    and one.number_key == other.number_key
    and one.id != other.id
}
