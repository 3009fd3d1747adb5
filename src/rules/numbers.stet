// A policy's number reads as it's saved, and is on file once.
import server/saved_state { Tx }
import ../coverage { Portfolio }
import ../duplicates
import ../records { inside }
import ../spelling
import ../state { policy_in, State }
import ../truth

pub fn rules(before: State, after: State, edit tx: Tx) {
  // The mutations leave these three tests to the rules, so they have messages, and aren't proved.
  tx.guard_rule(
    "no insurer or number sets the direction of the text",
    disguises_no_policy(before, after),
    message: "The insurer or the number has a hidden character. Clear them, and type them again.",
  )

  tx.guard_rule(
    "no policy counts twice",
    adds_no_duplicate(before, after),
    message: duplicates.refusal,
  )

  tx.guard_rule(
    "no day that comes back after a cancellation counts twice",
    restores_no_duplicate(before, after),
    message: duplicates.restoring_refusal,
  )
}

fn disguises_no_policy(before: State, after: State) -> Bool {
  after.policies.all_new_values(
    before.policies,
    row => inside(row).terms,
    terms => not spelling.sets_direction(terms.insurer + terms.number),
  )
}

// Duplicates that an earlier release let in can't be verified, and hold up no other policy.
// A cancellation comes with no other change, and is left to `restores_no_duplicate`.
fn adds_no_duplicate(before: State, after: State) -> Bool {
  after.policies.all_changes(before.policies, (id, _, new_row) => {
    row = new_row else return true
    (earlier, policy) = (policy_in(before, id), inside(row))
    adds_nothing = earlier?.terms == policy.terms
      and (policy.review is not :verified or earlier?.cancelled_after != policy.cancelled_after)
    adds_nothing or not duplicates.involves(portfolio_in(after, row.owner), id)
  })
}

// Only the days that come back matter, so even an earlier release's duplicate can be cancelled.
fn restores_no_duplicate(before: State, after: State) -> Bool {
  after.policies.all_changes(before.policies, (id, _, new_row) => {
    row = new_row else return true
    was = policy_in(before, id)?.cancelled_after else return true
    inside(row).cancelled_after == was
      or not duplicates.involves(portfolio_in(after, row.owner), id, after: was)
  })
}

fn portfolio_in(db: State, company_id: Str) -> Portfolio {
  claim truth.is_portfolio_of(db, company_id, result, none)

  Map.of(db.policy_rows_of(company_id), ((id, row)) => (id, inside(row).insurance()))
}
