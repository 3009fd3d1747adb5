// What each mutation of a policy is proved to do. Nothing calls these functions. The claims aren't
// on the mutations themselves, since the proofs of `State.rules` would then see only those claims.
// `update` is the exception, and most of its claims are in edit_outcome.stet.
part of policy_changes

import server/backend_uploads { SavedFile }
import ../share/terms { Review }
import ./certificates { NewCertificate }
import ./roles { Role }

pub spec fn Version.is_current(self, db: State) -> Bool { db.policy(@id)?.revision == @revision }

pub fn submitting(user: User, edit db: State, edit tx: Tx, company_id: Text, terms: Terms) -> Text {
  claim if succeeds {
    db.policy(result)?.terms == terms
      and db.policies.row(result)?.owner == company_id
      and db.policies.differs_only_at(old db.policies, result)
  }

  submit(user, edit db, edit tx, company_id, terms)
}

// Whichever policy is edited, no entry that ends up with another type is left counting.
pub fn updating(user: User, edit db: State, edit tx: Tx, id: Text, change: Edit<Terms>) {
  claim if succeeds {
    every any_id: Text {
      if (old db).policy(any_id) is some(earlier)
          and db.policy(any_id) is some(policy)
          and truth.saved_type_by_spec(old db, earlier.terms) is some(was)
          and truth.saved_type_by_spec(db, policy.terms) is some(now)
          and was != now {
        policy.review is :waiting and policy.revision != earlier.revision
      }
    }
  }

  _ = update(user, edit db, edit tx, id, change)
}

pub fn verifying(user: User, edit db: State, edit tx: Tx, seen: Seen<Version>) {
  claim succeeds == (user.role >= Role.staff.rank() and seen.value.is_current(old db))
  claim if succeeds { is_reviewed_as(old db, db, seen.value.id, :verified) }

  verify(user, edit db, edit tx, seen)
}

pub fn sending_back(user: User, edit db: State, edit tx: Tx, seen: Seen<Version>, reason: Reason) {
  claim succeeds == (user.role >= Role.staff.rank() and seen.value.is_current(old db))
  claim if succeeds {
    is_reviewed_as(old db, db, seen.value.id, :sent_back(reason))
  }

  send_back(user, edit db, edit tx, seen, reason)
}

pub fn cancelling(user: User, edit db: State, edit tx: Tx, seen: Seen<Version>, day: Day) {
  claim succeeds
    == (user.role >= Role.staff.rank()
      and seen.value.is_current(old db)
      and (old db).policy(seen.value.id)?.terms.period.days() is some(days)
      and days.first <= day.day_number() < days.last)
  claim if succeeds { is_cancelled_after(old db, db, seen.value.id, day) }

  cancel(user, edit db, edit tx, seen, day)
}

pub fn withdrawing(user: User, edit db: State, edit tx: Tx, seen: Seen<Version>) {
  claim succeeds
    == (user.role >= Role.staff.rank()
      and seen.value.is_current(old db)
      and (old db).policy(seen.value.id)?.cancelled_after is not none)
  claim if succeeds { is_cancelled_after(old db, db, seen.value.id, none) }

  withdraw_cancellation(user, edit db, edit tx, seen)
}

pub fn deleting(user: User, edit db: State, seen: Seen<Version>) {
  claim if succeeds {
    seen.value.is_current(old db)
      and db.policies.row(seen.value.id) is none
      and db.policies.differs_only_at(old db.policies, seen.value.id)
  }

  delete(user, edit db, seen)
}

pub fn attaching(user: User, edit db: State, edit tx: Tx, sent: NewCertificate, file: SavedFile) {
  claim if succeeds {
    sent.version.is_current(old db)
      and identical(db.policy(sent.version.id)?.certificate, some(file))
  }

  sent.save(user, edit db, edit tx, file)
}

// No evidence is lost. This says so in words that don't depend on the history.
pub fn verifying_then_attaching(
  edit db: State,
  office: User,
  edit office_tx: Tx,
  seen: Seen<Version>,
  sender: User,
  edit sender_tx: Tx,
  sent: NewCertificate,
  file: SavedFile,
) {
  require seen.value.revision >= 1  // `State.rules` allows no other.
  require sent.version.id == seen.value.id
  claim if succeeds and (old db).policy(seen.value.id)?.certificate is some(evidence) {
    db.policy(seen.value.id) is some(policy) and policy.earlier_certificates.has(evidence)
  }

  verify(office, edit db, edit office_tx, seen)
  sent.save(sender, edit db, edit sender_tx, file)
}

// It has that review, with the terms and certificate that it had, and no other policy has changed.
spec fn is_reviewed_as(before: State, after: State, id: Text, review: Review) -> Bool {
  (some(earlier), some(policy)) = (before.policy(id), after.policy(id)) else return false
  policy.review == review
    and policy.terms == earlier.terms
    and identical(policy.certificate, earlier.certificate)
    and after.policies.differs_only_at(before.policies, id)
}

// It has that last covered day, with the terms, certificate and review that it had, and no other
// policy has changed.
spec fn is_cancelled_after(before: State, after: State, id: Text, day: Day?) -> Bool {
  (some(earlier), some(policy)) = (before.policy(id), after.policy(id)) else return false
  policy.cancelled_after == day
    and (policy.terms, policy.review) == (earlier.terms, earlier.review)
    and identical(policy.certificate, earlier.certificate)
    and after.policies.differs_only_at(before.policies, id)
}
