// A policy's number reads as it's saved, and is on file once.
import server/saved_state { Tx }
import ../../share/period { Day }
import ../coverage { Portfolio }
import ../duplicates
import ../records { inside, Policy }
import ../spelling
import ../state { policy_in, State }
import ../truth

pub fn rules(before: State, after: State, edit tx: Tx) {
  // The mutations leave these three tests to the rules, so they have messages, and aren't proved.
  tx.guard_rule(
    "no insurer or number sets the direction of the text",
    disguises_no_policy(before, after),
    message: "The insurer or the number has a hidden character. Clear them, and type them again.",
  )

  tx.guard_rule(
    "no policy counts twice",
    adds_no_duplicate(before, after),
    message: duplicates.refusal,
  )

  tx.guard_rule(
    "no day that comes back after a cancellation counts twice",
    restores_no_duplicate(before, after),
    message: duplicates.restoring_refusal,
  )
}

fn disguises_no_policy(before: State, after: State) -> Bool {
  after.policies.all_new_values(
    before.policies,
    row => inside(row).terms,
    terms => not spelling.sets_direction(terms.insurer + terms.number),
  )
}

// The days on which a change could make a policy count twice. Looking at no others lets the office
// cancel or send back a duplicate that an earlier release let in, though not verify it.
type DaysAtRisk = no_days | all_days | days_after(Day)

fn days_at_risk(earlier: Policy?, policy: Policy) -> DaysAtRisk {
  was = earlier else return :all_days
  if policy.terms != was.terms { return :all_days }
  if policy.cancelled_after != was.cancelled_after {
    // A first cancellation only takes days away. Changing or withdrawing one may bring some back.
    return :days_after(was.cancelled_after else return :no_days)
  }

  if policy.review is :verified { :all_days } else { :no_days }
}

fn adds_no_duplicate(before: State, after: State) -> Bool {
  after.policies.all_changes(before.policies, (id, _, new_row) => {
    row = new_row else return true
    :all_days = days_at_risk(policy_in(before, id), inside(row)) else return true
    not duplicates.involves(portfolio_in(after, row.owner), id)
  })
}

fn restores_no_duplicate(before: State, after: State) -> Bool {
  after.policies.all_changes(before.policies, (id, _, new_row) => {
    row = new_row else return true
    :days_after(day) = days_at_risk(policy_in(before, id), inside(row)) else return true
    not duplicates.involves(portfolio_in(after, row.owner), id, after: day)
  })
}

fn portfolio_in(db: State, company_id: Str) -> Portfolio {
  claim truth.is_portfolio_of(db, company_id, result, none)

  Map.of(db.policy_rows_of(company_id), ((id, row)) => (id, inside(row).insurance()))
}
