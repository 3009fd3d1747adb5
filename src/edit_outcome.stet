// What `update` is proved to do. It may change many policies at once, so the proofs of
// `State.rules` go by its claims and not by its code, and those have to say all that it does.
part of policy_changes

import ../share/terms { Kind }
import ./quota
import ./roles
import ./rules/history

spec fn changes_no_policy(before: State, after: State) -> Bool {
  identical(after.policies, before.policies) and identical(after.history, before.history)
}

// The policy is revised, and if it gets another insurer, number or type, so is each umbrella over
// it. Nothing else changes.
// The rules' proofs need the two `every`s written out here, and not in helpers.
spec fn is_edit(before: State, after: State, user: User, tx: Tx, id: Text, terms: Terms) -> Bool {
  saved = before.policies.row(id) else return false
  was = inside(saved).terms
  entry = edit_entry(before, was, terms) else return false
  is_another = is_another_policy(was, terms)
  was != terms
    and is_supported(before, saved.owner, id, terms)
    and identical(after.policy(id)?.terms, some(terms))
    and identical(truth.saved_type_by_spec(after, terms), truth.saved_type_by_spec(before, terms))
    and (every other: Text {
      if other == id or (is_another and sits_on(before, other, id)) {
        is_revised(before.policies.row(other), after.policies.row(other))
          and may_revise(user, before.employers.row(user.id), before.policies.row(other))
          and (other == id or identical(after.policy(other)?.terms, before.policy(other)?.terms))
      } else {
        identical(after.policies.row(other), before.policies.row(other))
      }
    })
    and every key: (Text, Int) {
      if (key.0 == id or (is_another and sits_on(before, key.0, id)))
          and before.policies.row(key.0) is some(row)
          and key.1 == inside(row).revision + 1 {
        before.history.row(key) is none
          and is_entry(
            after.history.row(key),
            row.owner,
            tx,
            if key.0 == id { entry } else { :underlying_renamed(was, terms) },
          )
      } else {
        identical(after.history.row(key), before.history.row(key))
      }
    }
}

// This follows from `is_edit`, and is in the words that the rule about umbrellas needs.
spec fn leaves_umbrellas_waiting(before: State, after: State) -> Bool {
  every id: Text {
    if before.policy(id) is some(was)
        and after.policy(id) is some(now)
        and was.terms != now.terms
        and is_another_policy(was.terms, now.terms) {
      every other: Text {
        if after.policy(other) is some(umbrella) and umbrella.terms.kind == Kind.umbrella(id) {
          umbrella.review is :waiting and before.policy(other)?.revision != umbrella.revision
        }
      }
    }
  }
}

// So does this, for the rule about who may change a cancellation.
spec fn leaves_cancellations(before: State, after: State) -> Bool {
  every id: Text {
    identical(after.policy(id)?.cancelled_after, before.policy(id)?.cancelled_after)
  }
}

// And this, for the rules about each new entry in a history.
spec fn adds_only_true_entries(before: State, after: State) -> Bool {
  every key: (Text, Int) {
    identical(after.history.row(key), before.history.row(key)) or is_true_entry(before, after, key)
  }
}

spec fn is_true_entry(before: State, after: State, key: (Text, Int)) -> Bool {
  row = after.history.row(key) else return false
  entry = inside(row).change
  (some(earlier), some(policy)) = (before.policy(key.0), after.policy(key.0)) else return false
  types =
    (truth.saved_type_by_spec(before, earlier.terms), truth.saved_type_by_spec(after, policy.terms))
  underlying = match policy.terms.kind {
    :umbrella(id) if before.policy(id) is some(was) and after.policy(id) is some(now) =>
      some((was.terms, now.terms))
    else => none
  }

  earlier.revision != key.1
    and policy.revision == key.1
    and identical(policy.cancelled_after, earlier.cancelled_after)
    and identical(policy.certificate, earlier.certificate)
    and identical(policy.earlier_certificates, earlier.earlier_certificates)
    and entry is not :cancelled(_, _) | :cancellation_withdrawn(_) | :attached(_)
    and history.describes(entry, earlier, policy, types, underlying)
}

spec fn edit_entry(db: State, was: Terms, now: Terms) -> PolicyChange? {
  (was_type, now_type) =
    (try truth.saved_type_by_spec(db, was), try truth.saved_type_by_spec(db, now))
  if was_type == now_type { :edited(was, now) } else { :retyped(was, now, was_type, now_type) }
}

spec fn is_supported(db: State, company_id: Str, id: Str, terms: Terms) -> Bool {
  :umbrella(underlying_id) = terms.kind else return true
  underlying_id != id
    and not db.has_umbrella_over(id)
    and truth.policy_of(db, company_id, underlying_id)?.terms.kind is some(:ordinary(_))
}

spec fn sits_on(db: State, id: Text, underlying_id: Text) -> Bool {
  db.policies.row(id) is some(row) and inside(row).terms.kind == Kind.umbrella(underlying_id)
}

// It's waiting at its next revision, and apart from its terms is otherwise as it was.
spec fn is_revised(old_row: Private<Policy>?, new_row: Private<Policy>?) -> Bool {
  opaque
  (some(was), some(now)) = (old_row, new_row) else return false
  (earlier, policy) = (inside(was), inside(now))
  policy.review is :waiting
    and policy.revision == earlier.revision + 1
    and now.owner == was.owner
    and identical(policy.certificate, earlier.certificate)
    and identical(policy.earlier_certificates, earlier.earlier_certificates)
    and policy.was_verified == earlier.was_verified
    and identical(policy.cancelled_after, earlier.cancelled_after)
}

spec fn may_revise(user: User, employer: Text?, stored: Private<Policy>?) -> Bool {
  opaque
  row = stored else return false
  roles.is_office(user.role)
    or (employer == row.owner and inside(row).revision < quota.max_revisions)
}

spec fn is_entry(stored: Private<Event>?, company_id: Str, tx: Tx, entry: PolicyChange) -> Bool {
  row = stored else return false
  event = inside(row)
  row.owner == company_id
    and event.at == tx.now
    and event.author_id == tx.user_id
    and identical(event.change, entry)
}

// ## What `reset_umbrellas` does

spec fn resets_just(before: State, after: State, user: User, is_chosen: fn(Text) -> Bool) -> Bool {
  every id: Text {
    if is_chosen(id) {
      is_revised(before.policies.row(id), after.policies.row(id))
        and may_revise(user, before.employers.row(user.id), before.policies.row(id))
        and identical(after.policy(id)?.terms, before.policy(id)?.terms)
    } else {
      identical(after.policies.row(id), before.policies.row(id))
    }
  }
}

spec fn records_just(
  before: State,
  after: State,
  tx: Tx,
  entry: PolicyChange,
  is_chosen: fn(Text) -> Bool,
) -> Bool {
  every key: (Text, Int) {
    if is_chosen(key.0)
        and before.policies.row(key.0) is some(row)
        and key.1 == inside(row).revision + 1 {
      before.history.row(key) is none and is_entry(after.history.row(key), row.owner, tx, entry)
    } else {
      identical(after.history.row(key), before.history.row(key))
    }
  }
}
