// Who may change a policy's last covered day, and how.
import server/saved_state { Tx }
import ../records { inside }
import ../roles
import ../state { policy_in, State }

pub fn rules(before: State, after: State, edit tx: Tx) {
  kept_cancellations = tx.keeps_rule(
    "only the office records, changes or withdraws a cancellation",
    roles.is_office(tx.role) or leaves_cancellations(before, after),
  )
  proved require kept_cancellations

  kept_last_days = tx.keeps_rule(
    "a cancellation changes just as its history entry says",
    records_each_cancellation(before, after),
  )
  proved require kept_last_days
}

// Deleting a cancelled policy doesn't leave its cancellation.
fn leaves_cancellations(before: State, after: State) -> Bool {
  after.policies.all_changes(before.policies, (id, _, _) => {
    policy_in(before, id)?.cancelled_after == policy_in(after, id)?.cancelled_after
  })
}

// Each change has one entry, so an edit, a certificate or a review leaves the cancellation in
// place.
fn records_each_cancellation(before: State, after: State) -> Bool {
  after.history.all_changes(before.history, (key, _, new_row) => {
    event = inside(new_row else return true)
    policy = policy_in(after, key.0) else return false
    (earlier, day) = (policy_in(before, key.0)?.cancelled_after, policy.cancelled_after)
    match event.change {
      :cancelled(was, now) =>
        earlier == was and day == now and was != now and policy.terms.period.can_be_cut_after(now)
      :cancellation_withdrawn(was) => earlier == was and day is none
      else => day == earlier
    }
  })
}
