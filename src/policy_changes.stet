// Submitting, editing, reviewing and deleting a policy.
import calls { Edit, Seen }
import server/backend { Tx, User }
import server/private_rows { Private }
import ../share/terms { Reason, Terms }
import ./access { Filed }
import ./records { Policy }
import ./state { State }

// The policy that someone was looking at when they decided. Any change makes a new revision.
pub data Version { id: Text, revision: Int }

export mutation submit(
  user: User,
  edit db: State,
  edit tx: Tx,
  company_id: Text,
  terms: Terms,
) -> Text {
  _ = access.company(db, user, company_id)
  id = tx.new_id()
  check_underlying(db, user, company_id, id, terms)
  db.policies.insert(id, Private(company_id, Policy { terms }))
  id
}

export mutation update(user: User, edit db: State, id: Text, change: Edit<Terms>) -> Terms {
  filed = access.policy(db, user, id)
  terms = change.over(filed.row.terms)

  // Saving the form as it was isn't an edit, so it keeps the verification.
  if terms == filed.row.terms { return terms }
  check_underlying(db, user, filed.company_id, id, terms)
  revise(edit db, filed, Policy { ..filed.row, terms, review: :waiting })
  terms
}

export mutation verify(user: User, edit db: State, seen: Seen<Version>) {
  access.check_office(user)
  filed = as_seen(db, user, seen)
  revise(edit db, filed, Policy { ..filed.row, review: :verified, was_verified: true })
}

// This also takes a verification back, as when an insurer cancels the policy.
export mutation send_back(user: User, edit db: State, seen: Seen<Version>, reason: Reason) {
  access.check_office(user)
  filed = as_seen(db, user, seen)
  revise(edit db, filed, Policy { ..filed.row, review: :sent_back(reason) })
}

export mutation delete(user: User, edit db: State, seen: Seen<Version>) {
  filed = as_seen(db, user, seen)
  if not access.may_delete(user, filed.row) {
    fail calls.forbidden("Once a policy has been verified, only the office can delete it.")
  }

  if db.has_umbrella_over(filed.id) {
    fail calls.invalid("An umbrella sits on this policy. Move or delete that first.")
  }

  db.policies.remove(filed.id)
}

fn as_seen(db: State, user: User, seen: Seen<Version>) -> Filed<Policy> {
  filed = access.policy(db, user, seen.value.id)
  seen.check_unchanged(
    Version { id: filed.id, revision: filed.row.revision },
    message: "This policy has changed since you saw it. Look it over again.",
  )

  filed
}

fn revise(edit db: State, filed: Filed<Policy>, changed: Policy) {
  revision = filed.row.revision + 1
  db.policies.put(filed.id, Private(filed.company_id, Policy { ..changed, revision }))
}

fn check_underlying(db: State, user: User, company_id: Str, id: Str, terms: Terms) {
  :umbrella(underlying_id) = terms.kind else return
  if db.has_umbrella_over(id) {
    fail calls.invalid("An umbrella sits on this policy, so it has to stay an ordinary one.")
  }

  refusal = calls.invalid(
    "Choose one of this subcontractor's ordinary policies for the umbrella to sit on."
  )
  underlying = access.policy(db, user, underlying_id) catch _ { fail refusal }
  if underlying.id == id
      or underlying.company_id != company_id
      or underlying.row.terms.kind is not :ordinary {
    fail refusal
  }
}
