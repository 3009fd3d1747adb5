// The tests that `State.rules` puts each change through. They compare the State before and after.
import server/private_rows { Private }
import ../share/terms { Kind, Terms }
import ./coverage { Portfolio }
import ./duplicates
import ./identity { is_another_policy }
import ./records { inside, Policy, PolicyChange }
import ./spelling
import ./state { policy_in, State }
import ./truth

// Deleting a cancelled policy doesn't leave its cancellation.
pub fn leaves_cancellations(before: State, after: State) -> Bool {
  after.policies.all_changes(before.policies, (id, _, _) => {
    policy_in(before, id)?.cancelled_after == policy_in(after, id)?.cancelled_after
  })
}

pub fn resets_umbrellas(before: State, after: State) -> Bool {
  after.policies.all_changes(before.policies, (id, old_row, new_row) => {
    (was, now) = (inside(old_row else return true).terms, inside(new_row else return true).terms)
    was == now or not is_another_policy(was, now) or resets_umbrellas_over(before, after, id)
  })
}

// Even one that was already waiting needs a new revision, or an older screen could verify it.
fn resets_umbrellas_over(before: State, after: State, policy_id: Text) -> Bool {
  claim result == every id: Text {
    if after.policy(id) is some(umbrella) and umbrella.terms.kind == Kind.umbrella(policy_id) {
      umbrella.review is :waiting and before.policy(id)?.revision != umbrella.revision
    }
  }

  after.umbrella_ids_over(policy_id).all(id => {
    umbrella = policy_in(after, id) else return false
    umbrella.review is :waiting and policy_in(before, id)?.revision != umbrella.revision
  })
}

pub fn supports_new_umbrellas(before: State, after: State) -> Bool {
  after.policies.all_new_values(
    before.policies,
    row => (row.owner, inside(row).terms.kind),
    ((owner, kind)) => {
      :umbrella(id) = kind else return true
      underlying = after.policies.get(id) else return false
      underlying.owner == owner and is_ordinary(underlying)
    },
  )
}

pub fn supports_old_umbrellas(before: State, after: State) -> Bool {
  after.policies.all_changes(before.policies, (id, old_row, new_row) => {
    if not is_ordinary(old_row else return true) { return true }
    (new_row is some(row) and is_ordinary(row)) or not before.has_umbrella_over(id)
  })
}

// Each change has one entry, so an edit, a certificate or a review leaves the cancellation in
// place.
pub fn records_each_cancellation(before: State, after: State) -> Bool {
  after.history.all_changes(before.history, (key, _, new_row) => {
    event = inside(new_row else return true)
    policy = policy_in(after, key.0) else return false
    (earlier, day) = (policy_in(before, key.0)?.cancelled_after, policy.cancelled_after)
    match event.change {
      :cancelled(was, now) =>
        earlier == was and day == now and was != now and policy.terms.period.can_be_cut_after(now)
      :cancellation_withdrawn(was) => earlier == was and day is none
      else => day == earlier
    }
  })
}

// Each change has one entry, so this covers them all. Deleting the policy adds none.
pub fn keeps_verified_certificates(before: State, after: State) -> Bool {
  after.history.all_changes(before.history, (key, _, new_row) => {
    event = inside(new_row else return true)
    policy = policy_in(after, key.0) else return false
    earlier = policy_in(before, key.0) else return policy.earlier_certificates.is_empty()
    (had, has) = (earlier.earlier_certificates, policy.earlier_certificates)
    if event.change is not :attached(_) {
      return policy.certificate == earlier.certificate and has == had
    }

    was_verified = is_file_verified(before, key.0, earlier.revision)
    if was_verified and earlier.certificate is some(file) {
      has == had + [file]
    } else {
      has == had
    }
  })
}

fn is_file_verified(db: State, id: Text, revision: Int) -> Bool {
  claim result == truth.is_file_verified(db, id, revision)

  for at in reverse 1..=revision {
    stored = db.history.get((id, at)) else continue
    if inside(stored).change is :verified { return true }
    if inside(stored).change is :attached(_) { return false }
  }

  false
}

pub fn disguises_no_policy(before: State, after: State) -> Bool {
  after.policies.all_new_values(
    before.policies,
    row => inside(row).terms,
    terms => not spelling.sets_direction(terms.insurer + terms.number),
  )
}

// Duplicates that an earlier release let in can't be verified, and hold up no other policy.
// A cancellation comes with no other change, and is left to `restores_no_duplicate`.
pub fn adds_no_duplicate(before: State, after: State) -> Bool {
  after.policies.all_changes(before.policies, (id, _, new_row) => {
    row = new_row else return true
    (earlier, policy) = (policy_in(before, id), inside(row))
    adds_nothing = earlier?.terms == policy.terms
      and (policy.review is not :verified or earlier?.cancelled_after != policy.cancelled_after)
    adds_nothing or not duplicates.involves(portfolio_in(after, row.owner), id)
  })
}

// Only the days that come back matter, so even an earlier release's duplicate can be cancelled.
pub fn restores_no_duplicate(before: State, after: State) -> Bool {
  after.policies.all_changes(before.policies, (id, _, new_row) => {
    row = new_row else return true
    was = policy_in(before, id)?.cancelled_after else return true
    inside(row).cancelled_after == was
      or not duplicates.involves(portfolio_in(after, row.owner), id, after: was)
  })
}

fn portfolio_in(db: State, company_id: Str) -> Portfolio {
  claim truth.is_portfolio_of(db, company_id, result, none)

  Map.of(db.policy_rows_of(company_id), ((id, row)) => (id, inside(row).insurance()))
}

fn is_ordinary(row: Private<Policy>) -> Bool { inside(row).terms.kind is :ordinary(_) }
