// Submitting, editing, reviewing, cancelling and deleting a policy. The parts have their claims.
part edit_outcome
part policy_outcomes

import calls { Edit, Seen }
import server/backend { Tx, User }
import server/private_rows { Private }
import ../share/coverage_type { CoverageType }
import ../share/period { Day }
import ../share/terms { Reason, Terms }
import ./access { Filed }
import ./identity { is_another_policy }
import ./records { Event, inside, Policy, PolicyChange }
import ./state { State }
import ./truth

// The policy that someone was looking at when they decided. Any change makes a new revision.
pub data Version { id: Text, revision: Int }

export mutation submit(
  user: User,
  edit db: State,
  edit tx: Tx,
  company_id: Text,
  terms: Terms,
) -> Text {
  access.check_may_submit(db, user, company_id)
  id = tx.new_id()
  check_underlying(db, user, company_id, id, terms)
  policy = Policy { terms }
  db.policies.insert(id, Private(company_id, policy))
  record(edit db, tx, Filed { id, company_id, row: policy }, :submitted)
  id
}

export mutation update(
  user: User,
  edit db: State,
  edit tx: Tx,
  id: Text,
  change: Edit<Terms>,
) -> Terms {
  claim if succeeds {
    (old db).policy(id) is some(earlier)
      and result == change.over(earlier.terms)
      and db.policy(id)?.terms == result
  }

  claim if succeeds {
    changes_no_policy(old db, db) or is_edit(old db, db, user, tx, id, result)
  }

  claim if succeeds { leaves_umbrellas_waiting(old db, db) }
  claim if succeeds { leaves_cancellations(old db, db) }
  claim if succeeds { adds_only_true_entries(old db, db) }

  filed = access.policy(db, user, id)
  terms = change.over(filed.row.terms)

  // Saving the form as it was isn't an edit, so it keeps the verification.
  if terms == filed.row.terms { return terms }
  access.check_may_revise(user, filed.row)
  check_underlying(db, user, filed.company_id, id, terms)
  edited = Policy { ..filed.row, terms, review: :waiting }
  entry = entry_for_edit(db, user, filed.row.terms, terms)
  revise(edit db, tx, filed, edited, entry)
  if is_another_policy(filed.row.terms, terms) {
    reset_umbrellas(edit db, tx, user, id, :underlying_renamed(filed.row.terms, terms))
  }

  terms
}

fn entry_for_edit(db: State, user: User, was: Terms, now: Terms) -> PolicyChange {
  claim if succeeds { identical(edit_entry(db, was, now), some(result)) }

  (was_type, now_type) = (saved_type_or_panic(db, user, was), saved_type_or_panic(db, user, now))
  if was_type == now_type { :edited(was, now) } else { :retyped(was, now, was_type, now_type) }
}

// The rules keep a saved umbrella on an ordinary policy, and `check_underlying` does for a new one.
fn saved_type_or_panic(db: State, user: User, terms: Terms) -> CoverageType {
  ordinary = if terms.kind is :umbrella(id) { access.policy(db, user, id).row.terms } else { terms }
  ordinary.own_type() else panic("an umbrella sits on an ordinary policy")
}

// The office hasn't checked that these cover the policy that they now sit on.
fn reset_umbrellas(edit db: State, tx: Tx, user: User, policy_id: Text, entry: PolicyChange) {
  claim if succeeds {
    resets_just(old db, db, user, id => sits_on(old db, id, policy_id))
      and records_just(old db, db, tx, entry, id => sits_on(old db, id, policy_id))
  }

  ids = db.umbrella_ids_over(policy_id)
  for done, id in ids {
    invariant resets_just(old db, db, user, it => ids[..done].has(it))
    invariant records_just(old db, db, tx, entry, it => ids[..done].has(it))

    prove not ids[..done].has(id)
    prove every other: Text {
      ids[..done + 1].has(other) == (other == id or ids[..done].has(other))
    }

    prove identical(db.policies.row(id), (old db).policies.row(id))
    umbrella = access.policy(db, user, id)
    access.check_may_reset(user, umbrella.row)
    revise(edit db, tx, umbrella, Policy { ..umbrella.row, review: :waiting }, entry)
  }
}

export mutation verify(user: User, edit db: State, edit tx: Tx, seen: Seen<Version>) {
  access.check_office(user)
  filed = as_seen(db, user, seen)
  verified = Policy { ..filed.row, review: :verified, was_verified: true }
  revise(edit db, tx, filed, verified, :verified)
}

// This also takes a verification back.
export mutation send_back(
  user: User,
  edit db: State,
  edit tx: Tx,
  seen: Seen<Version>,
  reason: Reason,
) {
  access.check_office(user)
  filed = as_seen(db, user, seen)
  sent_back = Policy { ..filed.row, review: :sent_back(reason) }
  revise(edit db, tx, filed, sent_back, :sent_back(reason))
}

// This also changes the day of a cancellation that's on record.
export mutation cancel(
  user: User,
  edit db: State,
  edit tx: Tx,
  seen: Seen<Version>,
  last_covered_day: Day,
) {
  access.check_office(user)
  filed = as_seen(db, user, seen)
  if not filed.row.terms.period.can_be_cut_after(last_covered_day) {
    fail calls.invalid(
      "Choose a day from the policy's first day to the day before its last.",
      field: "last_covered_day",
    )
  }

  was = filed.row.cancelled_after
  if was == last_covered_day { return }
  cancelled = Policy { ..filed.row, cancelled_after: last_covered_day }
  revise(edit db, tx, filed, cancelled, :cancelled(was, last_covered_day))
}

export mutation withdraw_cancellation(
  user: User,
  edit db: State,
  edit tx: Tx,
  seen: Seen<Version>,
) {
  access.check_office(user)
  filed = as_seen(db, user, seen)
  was = filed.row.cancelled_after else fail calls.invalid("This policy isn't cancelled.")
  restored = Policy { ..filed.row, cancelled_after: none }
  revise(edit db, tx, filed, restored, :cancellation_withdrawn(was))
}

export mutation delete(user: User, edit db: State, seen: Seen<Version>) {
  filed = as_seen(db, user, seen)
  if not access.may_delete(user, filed.row) {
    fail calls.forbidden(
      "Once a policy has been verified or cancelled, only the office can delete it."
    )
  }

  if db.has_umbrella_over(filed.id) {
    fail calls.invalid("An umbrella sits on this policy. Move or delete that first.")
  }

  db.policies.remove(filed.id)
  _ = db.history.remove_range(:under(filed.id))
}

pub fn as_seen(db: State, user: User, seen: Seen<Version>) -> Filed<Policy> {
  filed = access.policy(db, user, seen.value.id)
  seen.check_unchanged(
    Version { id: filed.id, revision: filed.row.revision },
    message: "This policy has changed since you saw it. Look it over again.",
  )

  filed
}

pub fn revise(edit db: State, tx: Tx, filed: Filed<Policy>, changed: Policy, entry: PolicyChange) {
  claim db.policies.differs_only_at(old db.policies, filed.id)
  claim db.policies.row(filed.id)?.owner == filed.company_id
  claim db.policy(filed.id) is some(saved)
    and saved.revision == filed.row.revision + 1
    and identical(saved, Policy { ..changed, revision: saved.revision })
    and db.history.differs_only_at(old db.history, (filed.id, saved.revision))
    and (old db).history.row((filed.id, saved.revision)) is none
    and is_entry(db.history.row((filed.id, saved.revision)), filed.company_id, tx, entry)

  row = Policy { ..changed, revision: filed.row.revision + 1 }
  db.policies.put(filed.id, Private(filed.company_id, row))
  record(edit db, tx, Filed { ..filed, row }, entry)
}

fn record(edit db: State, tx: Tx, filed: Filed<Policy>, entry: PolicyChange) {
  event = Event { at: tx.now, author_id: tx.user_id, change: entry }
  db.history.insert((filed.id, filed.row.revision), Private(filed.company_id, event))
}

fn check_underlying(db: State, user: User, company_id: Str, id: Str, terms: Terms) {
  claim if succeeds { is_supported(db, company_id, id, terms) }

  :umbrella(underlying_id) = terms.kind else return
  if db.has_umbrella_over(id) {
    fail calls.invalid("An umbrella sits on this policy, so it has to stay an ordinary one.")
  }

  refusal = calls.invalid(
    "Choose one of this subcontractor's ordinary policies for the umbrella to sit on."
  )
  underlying = access.policy(db, user, underlying_id) catch _ { fail refusal }
  if underlying.id == id
      or underlying.company_id != company_id
      or underlying.row.terms.kind is not :ordinary(_) {
    fail refusal
  }
}
