// How much insurance of each type a subcontractor has on each day. The `spec` functions state the
// rules one day at a time, and the code, which works on runs of days, is proved to agree with them.
import time { DayNumber }
import ../share/amount { Dollars }
import ../share/coverage_type { CoverageType }
import ../share/period { Day, Days }
import ../share/terms { Kind, Terms }

// `cancelled_after` is the last covered day. An edit can leave it outside the policy's dates.
pub data Insurance { terms: Terms, is_verified: Bool, cancelled_after: Day? }

// One subcontractor's policies, by id.
pub type Portfolio = Map<Text, Insurance>

// ## The rules

pub spec fn is_cancelled_on(policy: Insurance, day: DayNumber) -> Bool {
  policy.cancelled_after is some(last_covered) and day > last_covered.day_number()
}

pub spec fn is_in_force(policy: Insurance, day: DayNumber) -> Bool {
  period = policy.terms.period
  policy.is_verified
    and period.first_day.day_number() <= day <= period.last_day.day_number()
    and not is_cancelled_on(policy, day)
}

pub spec fn counts_on(portfolio: Portfolio, policy: Insurance, day: DayNumber) -> Bool {
  is_in_force(policy, day) and match policy.terms.kind {
    :ordinary(_) => true
    :umbrella(id) => portfolio.get(id) is some(underlying)
      and underlying.terms.kind is :ordinary(_)
      and is_in_force(underlying, day)
  }
}

pub spec fn is_of_type(portfolio: Portfolio, terms: Terms, wanted: CoverageType) -> Bool {
  match terms.kind {
    :ordinary(own) => own == wanted
    :umbrella(id) =>
      portfolio.get(id) is some(underlying) and underlying.terms.kind == Kind.ordinary(wanted)
  }
}

pub spec fn share_on(
  portfolio: Portfolio,
  policy: Insurance,
  wanted: CoverageType,
  day: DayNumber,
) -> Int {
  if is_of_type(portfolio, policy.terms, wanted) and counts_on(portfolio, policy, day) {
    policy.terms.limit.dollars
  } else {
    0
  }
}

pub spec fn coverage_on(portfolio: Portfolio, wanted: CoverageType, day: DayNumber) -> Int {
  portfolio.values().sum(policy => share_on(portfolio, policy, wanted, day))
}

// Whatever else is on file, a type has no coverage on a day with no verified ordinary policy of it.
pub proof fn nothing_stands_alone(portfolio: Portfolio, wanted: CoverageType, day: DayNumber) {
  require every policy in portfolio.values() {
    not (policy.terms.kind == Kind.ordinary(wanted) and is_in_force(policy, day))
  }

  claim coverage_on(portfolio, wanted, day) == 0
}

// A policy or an umbrella that adds to one type never adds to another, on any day.
pub proof fn nothing_covers_two_types(
  portfolio: Portfolio,
  policy: Insurance,
  one: CoverageType,
  other: CoverageType,
  day: DayNumber,
  other_day: DayNumber,
) {
  claim if share_on(portfolio, policy, one, day) > 0
      and share_on(portfolio, policy, other, other_day) > 0 {
    one == other
  }
}

// After a policy's last covered day, neither it nor an umbrella over it adds to any type.
pub proof fn nothing_outlasts_a_cancellation(
  portfolio: Portfolio,
  id: Text,
  umbrella: Insurance,
  wanted: CoverageType,
  day: DayNumber,
) {
  require umbrella.terms.kind == Kind.umbrella(id)
  claim if portfolio.get(id) is some(policy)
      and policy.cancelled_after is some(last_covered)
      and day > last_covered.day_number() {
    share_on(portfolio, policy, wanted, day) == 0
      and share_on(portfolio, umbrella, wanted, day) == 0
  }
}

// Through its last covered day, a policy adds just what it would with no cancellation.
pub proof fn cancellation_spares_earlier_days(
  portfolio: Portfolio,
  policy: Insurance,
  wanted: CoverageType,
  day: DayNumber,
) {
  require policy.cancelled_after is some(last_covered) and day <= last_covered.day_number()
  claim share_on(portfolio, policy, wanted, day)
    == share_on(portfolio, Insurance { ..policy, cancelled_after: none }, wanted, day)
}

// A renewal that starts the day after expiration leaves no day with less than the lower limit,
// apart from those that a cancellation takes away.
pub proof fn renewal_leaves_no_gap(
  portfolio: Portfolio,
  expiring: Insurance,
  renewal: Insurance,
  wanted: CoverageType,
  day: DayNumber,
) {
  require portfolio.values().has(expiring) and portfolio.values().has(renewal)
  require expiring.is_verified and expiring.terms.kind == Kind.ordinary(wanted)
  require renewal.is_verified and renewal.terms.kind == Kind.ordinary(wanted)
  require renewal.terms.period.days().first == expiring.terms.period.days().last + 1
  require expiring.terms.period.days().first <= day <= renewal.terms.period.days().last

  spec current = if expiring.terms.period.days().has(day) { expiring } else { renewal }

  require not is_cancelled_on(current, day)

  claim coverage_on(portfolio, wanted, day)
    >= min(expiring.terms.limit.dollars, renewal.terms.limit.dollars)
}

// ## The code

// It's none only for an umbrella that isn't on an ordinary policy.
pub fn find_type(portfolio: Portfolio, terms: Terms) -> CoverageType? {
  claim every wanted: CoverageType { (result == wanted) == is_of_type(portfolio, terms, wanted) }

  id = terms.underlying_id() else return terms.own_type()
  portfolio.get(id)?.terms.own_type()
}

// The days on which a policy counts, if there are any.
pub fn counted_days(portfolio: Portfolio, policy: Insurance) -> Days? {
  claim every day: DayNumber {
    (result is some(days) and days.has(day)) == counts_on(portfolio, policy, day)
  }

  if not policy.is_verified { return none }
  own_days = try uncancelled_days(policy)
  :umbrella(id) = policy.terms.kind else return own_days
  underlying = try portfolio.get(id)
  if not underlying.is_verified or underlying.terms.kind is not :ordinary(_) { return none }
  own_days.shared_with(try uncancelled_days(underlying))
}

fn uncancelled_days(policy: Insurance) -> Days? {
  policy.terms.period.days().cut_after(policy.cancelled_after)
}

// What one policy adds to the coverage, and when.
pub data Layer { days: Days, limit: Dollars }

pub fn layers_of(portfolio: Portfolio, wanted: CoverageType) -> List<Layer> {
  claim every day: DayNumber { total_on(result, day) == coverage_on(portfolio, wanted, day) }

  var layers = List<Layer>()
  policies = portfolio.values()
  for at, policy in policies {
    invariant every day: DayNumber {
      total_on(layers, day) == policies[..at].sum(done => share_on(portfolio, done, wanted, day))
    }

    if find_type(portfolio, policy.terms) != wanted { continue }
    days = counted_days(portfolio, policy) else continue
    layers.push(Layer { days, limit: policy.terms.limit.dollars })
  }

  layers
}

pub fn Layer.limit_on(self, day: DayNumber) -> Int {
  if @days.has(day) { @limit } else { 0 }
}

pub spec fn total_on(layers: [Layer], day: DayNumber) -> Int {
  layers.sum(layer => layer.limit_on(day))
}
