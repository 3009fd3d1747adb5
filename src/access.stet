// Who may see and do what. Queries and mutations get their rows from these functions, and don't
// test the user themselves.
import calls
import server/backend { User }
import server/private_rows { Private }
import ./quota
import ./records { Company, Event, Job, Policy }
import ./roles { Role }
import ./state { State }
import ./truth

pub fn check_office(user: User) {
  if not roles.is_office(user.role) { fail calls.forbidden("Only the office can do that.") }
}

fn acts_for(db: State, user: User, company_id: Str) -> Bool {
  roles.is_office(user.role) or db.employers.get(user.id) == company_id
}

// The one way into a private row for a query or a mutation.
pub fn open<T>(db: State, user: User, stored: Private<T>) -> read T? {
  from stored

  claim (result is not none)
    == (user.role >= Role.staff.rank() or db.employers.row(user.id) == stored.owner)

  if not acts_for(db, user, stored.owner) { return none }
  stored.read(private_rows.read_as(stored.owner))
}

// A private row that has been opened, with its key and its owner.
pub data Filed<T> { id: Text, company_id: Text, row: T }

fn opened<T: Copy + Owned>(db: State, user: User, id: Str, stored: Private<T>) -> Filed<T>? {
  Filed { id, company_id: stored.owner, row: try open(db, user, stored) }
}

// ## Companies
// Here and below, another company's row gets the same answer as one that doesn't exist.

pub fn company_ids(db: State, user: User) -> List<Text> {
  claim every id: Text {
    if db.companies.has(id) and truth.may_see(db, user, id) { result.has(id) }
  }

  if roles.is_office(user.role) { return db.companies.all_by(it => it.name).keys() }
  if db.employers.get(user.id) is some(id) { [id] } else { [] }
}

pub fn company(db: State, user: User, id: Str) -> Company {
  if acts_for(db, user, id) and db.companies.get(id) is some(found) { return found }
  fail calls.not_found("That subcontractor isn't on file, or you aren't linked to it.")
}

// ## Jobs

pub fn job(db: State, user: User, id: Str) -> Filed<Job> {
  if db.jobs.get(id) is some(stored) and opened(db, user, id, stored) is some(filed) {
    return filed
  }

  fail calls.not_found("That job has been deleted, or isn't yours.")
}

pub fn jobs_of(db: State, user: User, company_id: Str) -> List<Filed<Job>> {
  claim every filed in result {
    filed.company_id == company_id and truth.is_saved_job(db, filed)
  }

  claim if not truth.may_see(db, user, company_id) {
    result.is_empty()
  } else {
    every id: Text {
      if db.jobs.row(id)?.owner == company_id {
        any filed in result { filed.id == id }
      }
    }
  }

  rows = db.jobs.all_with_key(it => it.company, company_id).to_list()
  rows.filter_map(((id, stored)) => opened(db, user, id, stored))
}

// ## Policies
// Whoever may see a policy may edit it, within the quota.

pub fn policy(db: State, user: User, id: Str) -> Filed<Policy> {
  claim succeeds == (db.policies.row(id) is some(row) and truth.may_see(db, user, row.owner))
  claim if succeeds {
    result.id == id and identical(truth.policy_of(db, result.company_id, id), some(result.row))
  }

  if db.policies.get(id) is some(stored) and opened(db, user, id, stored) is some(filed) {
    return filed
  }

  fail calls.not_found("That policy has been deleted, or isn't yours.")
}

pub fn policies_of(db: State, user: User, company_id: Str) -> List<Filed<Policy>> {
  claim if truth.may_see(db, user, company_id) {
    truth.are_policies_of(db, company_id, result)
  } else {
    result.is_empty()
  }

  db.policy_rows_of(company_id).filter_map(((id, stored)) => opened(db, user, id, stored))
}

// The newest comes first.
pub fn history_of(db: State, user: User, policy_id: Str) -> List<Event> {
  rows = db.history.all().under(policy_id).reversed().values()
  rows.filter_map(stored => copy (try open(db, user, stored)))
}

// An edit or a sending back hides a verification, so only the history can say.
// rules/certificates.stet checks what's done with the answer, so it has its own copy of this loop,
// which reads rows for no user. Both are proved against one spec function.
pub fn is_file_verified(db: State, user: User, filed: Filed<Policy>) -> Bool {
  claim result == truth.is_file_verified(db, filed.id, filed.row.revision)

  for at in reverse 1..=filed.row.revision {
    stored = db.history.get((filed.id, at)) else continue
    event = open(db, user, stored) else panic("a history belongs to its policy's subcontractor")
    if event.change is :verified { return true }
    if event.change is :attached(_) { return false }
  }

  false
}

pub fn check_may_submit(db: State, user: User, company_id: Str) {
  _ = company(db, user, company_id)
  if not roles.is_office(user.role) and db.policy_count(company_id) >= quota.max_policies {
    fail calls.forbidden("Your company has too many policies on file. Ask the office to add this.")
  }
}

fn may_revise(user: User, saved: Policy) -> Bool {
  roles.is_office(user.role) or saved.revision < quota.max_revisions
}

pub fn check_may_revise(user: User, saved: Policy) {
  if not may_revise(user, saved) {
    fail calls.forbidden(
      "This policy has been changed too many times. Ask the office to change it."
    )
  }
}

pub fn check_may_reset(user: User, umbrella: Policy) {
  if not may_revise(user, umbrella) {
    fail calls.forbidden(
      "An umbrella over this policy has been changed too many times. Ask the office to make this edit."
    )
  }
}

// A cancellation would go with its policy, and only the office may withdraw one.
pub fn may_delete(user: User, saved: Policy) -> Bool {
  roles.is_office(user.role) or (not saved.was_verified and saved.cancelled_after is none)
}

// The office reviews what's waiting, and a subcontractor mends what was sent back.
pub fn is_turn_of(user: User, saved: Policy) -> Bool {
  if roles.is_office(user.role) { saved.review is :waiting } else { saved.review is :sent_back(_) }
}
