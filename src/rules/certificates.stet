// A certificate that the office verified is evidence, so it outlasts its replacement.
import server/saved_state { Tx }
import ../records { inside }
import ../state { policy_in, State }
import ../truth

pub fn rules(before: State, after: State, edit tx: Tx) {
  kept_certificates = tx.keeps_rule(
    "a replaced certificate stays with its policy just if it was verified",
    keeps_verified_certificates(before, after),
  )
  proved require kept_certificates
}

// Each change has one entry, so this covers them all. Deleting the policy adds none.
fn keeps_verified_certificates(before: State, after: State) -> Bool {
  after.history.all_changes(before.history, (key, _, new_row) => {
    event = inside(new_row else return true)
    policy = policy_in(after, key.0) else return false
    earlier = policy_in(before, key.0) else return policy.earlier_certificates.is_empty()
    (had, has) = (earlier.earlier_certificates, policy.earlier_certificates)
    if event.change is not :attached(_) {
      return policy.certificate == earlier.certificate and has == had
    }

    was_verified = is_file_verified(before, key.0, earlier.revision)
    if was_verified and earlier.certificate is some(file) {
      has == had + [file]
    } else {
      has == had
    }
  })
}

// This repeats `access.is_file_verified` on purpose. That one decides what an upload keeps, which
// this checks, and it opens each row as the user, whom a rule doesn't have.
fn is_file_verified(db: State, id: Text, revision: Int) -> Bool {
  claim result == truth.is_file_verified(db, id, revision)

  for at in reverse 1..=revision {
    stored = db.history.get((id, at)) else continue
    if inside(stored).change is :verified { return true }
    if inside(stored).change is :attached(_) { return false }
  }

  false
}
