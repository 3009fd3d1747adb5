// Submitting, editing, reviewing and deleting a policy. The part has the claims about each.
part policy_outcomes

import calls { Edit, Seen }
import server/backend { Tx, User }
import server/private_rows { Private }
import ../share/terms { Reason, Terms }
import ./access { Filed }
import ./records { Event, Policy, PolicyChange }
import ./state { State }

// The policy that someone was looking at when they decided. Any change makes a new revision.
pub data Version { id: Text, revision: Int }

export mutation submit(
  user: User,
  edit db: State,
  edit tx: Tx,
  company_id: Text,
  terms: Terms,
) -> Text {
  access.check_may_submit(db, user, company_id)
  id = tx.new_id()
  check_underlying(db, user, company_id, id, terms)
  policy = Policy { terms }
  db.policies.insert(id, Private(company_id, policy))
  record(edit db, tx, Filed { id, company_id, row: policy }, :submitted)
  id
}

export mutation update(
  user: User,
  edit db: State,
  edit tx: Tx,
  id: Text,
  change: Edit<Terms>,
) -> Terms {
  filed = access.policy(db, user, id)
  terms = change.over(filed.row.terms)

  // Saving the form as it was isn't an edit, so it keeps the verification.
  if terms == filed.row.terms { return terms }
  access.check_may_revise(user, filed.row)
  check_underlying(db, user, filed.company_id, id, terms)
  edited = Policy { ..filed.row, terms, review: :waiting }
  revise(edit db, tx, filed, edited, :edited(filed.row.terms, terms))
  terms
}

export mutation verify(user: User, edit db: State, edit tx: Tx, seen: Seen<Version>) {
  access.check_office(user)
  filed = as_seen(db, user, seen)
  verified = Policy { ..filed.row, review: :verified, was_verified: true }
  revise(edit db, tx, filed, verified, :verified)
}

// This also takes a verification back, as when an insurer cancels the policy.
export mutation send_back(
  user: User,
  edit db: State,
  edit tx: Tx,
  seen: Seen<Version>,
  reason: Reason,
) {
  access.check_office(user)
  filed = as_seen(db, user, seen)
  sent_back = Policy { ..filed.row, review: :sent_back(reason) }
  revise(edit db, tx, filed, sent_back, :sent_back(reason))
}

export mutation delete(user: User, edit db: State, seen: Seen<Version>) {
  filed = as_seen(db, user, seen)
  if not access.may_delete(user, filed.row) {
    fail calls.forbidden("Once a policy has been verified, only the office can delete it.")
  }

  if db.has_umbrella_over(filed.id) {
    fail calls.invalid("An umbrella sits on this policy. Move or delete that first.")
  }

  db.policies.remove(filed.id)
  _ = db.history.remove_range(:under(filed.id))
}

pub fn as_seen(db: State, user: User, seen: Seen<Version>) -> Filed<Policy> {
  filed = access.policy(db, user, seen.value.id)
  seen.check_unchanged(
    Version { id: filed.id, revision: filed.row.revision },
    message: "This policy has changed since you saw it. Look it over again.",
  )

  filed
}

pub fn revise(edit db: State, tx: Tx, filed: Filed<Policy>, changed: Policy, change: PolicyChange) {
  row = Policy { ..changed, revision: filed.row.revision + 1 }
  db.policies.put(filed.id, Private(filed.company_id, row))
  record(edit db, tx, Filed { ..filed, row }, change)
}

fn record(edit db: State, tx: Tx, filed: Filed<Policy>, change: PolicyChange) {
  event = Event { at: tx.now, author_id: tx.user_id, change }
  db.history.insert((filed.id, filed.row.revision), Private(filed.company_id, event))
}

fn check_underlying(db: State, user: User, company_id: Str, id: Str, terms: Terms) {
  :umbrella(underlying_id) = terms.kind else return
  if db.has_umbrella_over(id) {
    fail calls.invalid("An umbrella sits on this policy, so it has to stay an ordinary one.")
  }

  refusal = calls.invalid(
    "Choose one of this subcontractor's ordinary policies for the umbrella to sit on."
  )
  underlying = access.policy(db, user, underlying_id) catch _ { fail refusal }
  if underlying.id == id
      or underlying.company_id != company_id
      or underlying.row.terms.kind is not :ordinary {
    fail refusal
  }
}
