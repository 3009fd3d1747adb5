// The proofs tie the code to the rules in coverage.stet. These answers, worked out by hand, tie
// those rules to the brief and the calendar.
import ../share/terms { Kind }
import ./coverage { Insurance }
import ./fixtures { all_year, period }

fn verified(id: Str, dates: Str, limit: Dollars, kind: Kind = :ordinary(:general)) -> Insurance {
  Insurance {
    terms: fixtures.terms_of(id, dates, limit, kind),
    is_verified: true,
    cancelled_after: none,
  }
}

fn cancelled(policy: Insurance, last_covered: Str) -> Insurance {
  Insurance { ..policy, cancelled_after: fixtures.day(last_covered) }
}

// For a job that needs $100. Each policy's id is its number.
fn gaps(
  policies: [Insurance],
  job: Str = "2027-03-01 2027-03-31",
  wanted: CoverageType = :general,
) -> List<Text> {
  portfolio = Map.of(policies, policy => (Text(policy.terms.number), policy))
  find(period(job).days(), wanted, 100, portfolio).map(gap => {
    (first, last) =
      (time.Date.from_day_number(gap.days.first), time.Date.from_day_number(gap.days.last))
    "{first} {last} {gap.missing}"
  })
}

test "with no verified policy, the whole job is short by the whole amount" {
  expect gaps([]) == ["2027-03-01 2027-03-31 100"]
  expect gaps([Insurance { ..verified("a", all_year, 100), is_verified: false }])
    == ["2027-03-01 2027-03-31 100"]
}

test "exactly the job's dates and amount are enough, and any less isn't" {
  expect gaps([verified("a", "2027-03-01 2027-03-31", 100)]).is_empty()
  expect gaps([verified("a", "2027-03-02 2027-03-30", 99)])
    == ["2027-03-01 2027-03-01 100", "2027-03-02 2027-03-30 1", "2027-03-31 2027-03-31 100"]
}

test "a renewal on the next day leaves no gap, and one that skips a leap day does" {
  (job, expiring) = ("2028-02-01 2028-03-31", verified("a", "2027-03-01 2028-02-28", 100))
  expect gaps([verified("b", "2028-02-29 2029-02-28", 100), expiring], job).is_empty()
  expect gaps([verified("b", "2028-03-01 2029-02-28", 100), expiring], job)
    == ["2028-02-29 2028-02-29 100"]
}

test "a renewal that's just as short continues the same stretch" {
  halves = [verified("a", "2027-01-01 2027-03-15", 60), verified("b", "2027-03-16 2027-12-31", 60)]
  expect gaps(halves) == ["2027-03-01 2027-03-31 40"]
}

test "ordinary policies add up where they overlap" {
  both = [verified("a", "2027-01-01 2027-03-20", 60), verified("b", "2027-03-10 2027-12-31", 60)]
  expect gaps(both) == ["2027-03-01 2027-03-09 40", "2027-03-21 2027-03-31 40"]
}

test "an umbrella stops with its underlying policy, even if that's renewed" {
  policies = [
    verified("u", all_year, 70, :umbrella("a")),
    verified("a", "2027-01-01 2027-03-15", 30),
    verified("b", "2027-03-16 2027-12-31", 30),
  ]
  expect gaps(policies) == ["2027-03-16 2027-03-31 70"]
}

test "an umbrella counts only within its own dates" {
  policies = [
    verified("a", all_year, 30),
    verified("u", "2027-03-05 2027-03-25", 70, :umbrella("a")),
  ]
  expect gaps(policies) == ["2027-03-01 2027-03-04 70", "2027-03-26 2027-03-31 70"]
}

test "an umbrella adds nothing to a policy that's unverified, missing or an umbrella" {
  unverified = Insurance { ..verified("a", all_year, 30), is_verified: false }
  umbrella = verified("u", all_year, 500, :umbrella(each("a", "gone", "u")))
  expect gaps([unverified, umbrella]) == ["2027-03-01 2027-03-31 100"]
}

test "a policy and its umbrella count for the policy's type, and for no other" {
  for held in CoverageType.all {
    policies = [
      verified("a", all_year, 30, :ordinary(held)),
      verified("u", all_year, 50, :umbrella("a")),
    ]
    for wanted in CoverageType.all {
      missing = if wanted == held { 20 } else { 100 }
      expect gaps(policies, wanted: wanted) == ["2027-03-01 2027-03-31 {missing}"]
    }
  }
}

test "a cancelled policy counts through its last covered day, wherever that falls" {
  policy = verified("a", "2027-03-01 2027-03-30", 100)
  for (last_covered, first_short) in [
    ("2027-02-28", "2027-03-01"),
    ("2027-03-01", "2027-03-02"),
    ("2027-03-29", "2027-03-30"),
    ("2027-03-30", "2027-03-31"),
    ("2027-04-15", "2027-03-31"),
  ] {
    expect gaps([cancelled(policy, last_covered)]) == ["{first_short} 2027-03-31 100"]
  }
}

test "an umbrella stops at its own cancellation, or at that of the policy under it" {
  (base, umbrella) = (verified("a", all_year, 30), verified("u", all_year, 70, :umbrella("a")))
  expect gaps([cancelled(base, "2027-03-20"), umbrella]) == ["2027-03-21 2027-03-31 100"]
  expect gaps([base, cancelled(umbrella, "2027-03-10")]) == ["2027-03-11 2027-03-31 70"]
  expect gaps([cancelled(base, "2027-03-20"), cancelled(umbrella, "2027-03-10")])
    == ["2027-03-11 2027-03-20 70", "2027-03-21 2027-03-31 100"]
}
