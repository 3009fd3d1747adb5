// Who verifies a policy, and what takes a verification away.
import server/saved_state { Tx }
import ../records { inside }
import ../roles
import ../state { State }

pub fn rules(before: State, after: State, edit tx: Tx) {
  is_office = roles.is_office(tx.role)

  kept_reviews = tx.keeps_rule(
    "only the office verifies a policy or sends it back",
    is_office or reviews_nothing(before, after),
  )
  proved require kept_reviews

  kept_edits = tx.keeps_rule(
    "editing a policy removes its verification",
    leaves_no_edit_verified(before, after),
  )
  proved require kept_edits

  kept_verified = tx.keeps_rule(
    "only the office deletes a policy that has been verified",
    is_office or keeps_what_was_verified(before, after),
  )
  proved require kept_verified

  kept_memory = tx.keeps_rule(
    "nobody forgets that a policy has been verified",
    forgets_no_verification(before, after),
  )
  proved require kept_memory
}

fn reviews_nothing(before: State, after: State) -> Bool {
  after.policies.all_new_values(
    before.policies,
    row => inside(row).review,
    review => review is :waiting,
  )
}

fn leaves_no_edit_verified(before: State, after: State) -> Bool {
  after.policies.all_changes(before.policies, (_, old_row, new_row) => {
    policy = inside(new_row else return true)
    if policy.review is not :verified { return true }
    earlier = inside(old_row else return false)
    earlier.terms == policy.terms
      and earlier.certificate?.file.sha256 == policy.certificate?.file.sha256
  })
}

fn keeps_what_was_verified(before: State, after: State) -> Bool {
  after.policies.all_changes(before.policies, (_, old_row, new_row) => {
    not inside(old_row else return true).was_verified or new_row is not none
  })
}

fn forgets_no_verification(before: State, after: State) -> Bool {
  after.policies.all_changes(before.policies, (_, old_row, new_row) => {
    not inside(old_row else return true).was_verified
      or inside(new_row else return true).was_verified
  })
}
