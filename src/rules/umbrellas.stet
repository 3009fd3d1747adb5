// What an umbrella sits on, and what a change to that policy does to it.
import server/private_rows { Private }
import server/saved_state { Checks, Tx }
import ../../share/terms { Kind }
import ../identity { is_another_policy }
import ../records { inside, Policy }
import ../state { policy_in, State }

pub fn rules(before: State, after: State, edit tx: Tx) {
  kept_ordinary = tx.keeps_rule(
    "a policy under an umbrella stays, and stays ordinary",
    supports_old_umbrellas(before, after),
  )
  proved require kept_ordinary

  kept_umbrellas = tx.keeps_rule(
    "a new insurer, number or type is also an edit of each umbrella over the policy",
    resets_umbrellas(before, after),
  )
  proved require kept_umbrellas
}

pub fn invariants(before: State, after: State, edit checks: Checks) {
  kept_underlying = checks.keeps_rule(
    "an umbrella sits on an ordinary policy of the same subcontractor",
    supports_new_umbrellas(before, after),
  )
  proved require kept_underlying
}

fn supports_old_umbrellas(before: State, after: State) -> Bool {
  after.policies.all_changes(before.policies, (id, old_row, new_row) => {
    if not is_ordinary(old_row else return true) { return true }
    (new_row is some(row) and is_ordinary(row)) or not before.has_umbrella_over(id)
  })
}

fn is_ordinary(row: Private<Policy>) -> Bool { inside(row).terms.kind is :ordinary(_) }

fn resets_umbrellas(before: State, after: State) -> Bool {
  after.policies.all_changes(before.policies, (id, old_row, new_row) => {
    (was, now) = (inside(old_row else return true).terms, inside(new_row else return true).terms)
    was == now or not is_another_policy(was, now) or resets_umbrellas_over(before, after, id)
  })
}

// Even one that was already waiting needs a new revision, or an older screen could verify it.
fn resets_umbrellas_over(before: State, after: State, policy_id: Text) -> Bool {
  claim result == every id: Text {
    if after.policy(id) is some(umbrella) and umbrella.terms.kind == Kind.umbrella(policy_id) {
      umbrella.review is :waiting and before.policy(id)?.revision != umbrella.revision
    }
  }

  after.umbrella_ids_over(policy_id).all(id => {
    umbrella = policy_in(after, id) else return false
    umbrella.review is :waiting and policy_in(before, id)?.revision != umbrella.revision
  })
}

fn supports_new_umbrellas(before: State, after: State) -> Bool {
  after.policies.all_new_values(
    before.policies,
    row => (row.owner, inside(row).terms.kind),
    ((owner, kind)) => {
      :umbrella(id) = kind else return true
      underlying = after.policies.get(id) else return false
      underlying.owner == owner and is_ordinary(underlying)
    },
  )
}
