// What the server saves, and the rules that it follows. Rows are held in memory, and each change is
// synced to a log on disk before the reply is sent.
import server/attachments
import server/members
import server/private_rows { Private }
import server/saved_state
import server/store
import ../share/terms { Kind }
import ./records { Company, CompanyIndexes, Event, Job, JobIndexes, Name, Policy, PolicyIndexes }
import ./roles { Role }
import ./rules/cancellations
import ./rules/certificates
import ./rules/history
import ./rules/numbers
import ./rules/ownership
import ./rules/reviews
import ./rules/umbrellas

// The owner of each private row is a company. access.stet says who may look inside.
pub type State {
  // By user id. Show these to others, and not email addresses.
  pub names: store.Table<Text, Name> = store.Table(),
  pub companies: store.Table<Text, Company, store.InMemory, CompanyIndexes> = store.Table(),

  // The id of the company that each user works for, by user id.
  pub employers: store.Table<Text, Text> = store.Table(),
  pub jobs: store.Table<Text, Private<Job>, store.InMemory, JobIndexes> = store.Table(),
  pub policies: store.Table<Text, Private<Policy>, store.InMemory, PolicyIndexes> = store.Table(),

  // By the policy's id, and the revision that the event made.
  pub history: store.Table<(Text, Int), Private<Event>> = store.Table(),
}

pub State is store.Tables

pub const database = saved_state.Database<State>.new()

// Users sign in with an email address that they've shown is theirs. Their session is in a cookie.
pub const store_options: saved_state.Options = saved_state.Options {
  members: members.Options {
    token_transport: :cookie,
    names: :confirmed_emails,
    // So that an admin who leaves can be removed by another. Any admin can then demote or disable
    // the rest, so say that in your README.
    top_role: Role.admin.rank(),
  },
  // So that one account can't fill the disk with certificates.
  files: attachments.Options { max_bytes_per_owner: 2_000_000_000, max_files_per_owner: 10_000 },
}

pub State is saved_state.Stored {
  keeps_members = true
  keeps_jobs = true
  keeps_files = true
  staff_role = Role.staff.rank()  // The lowest rank for an export that takes `Staff`.

  // This runs after every change, whichever mutation, job or sign-up made it. If a rule is broken,
  // nothing is saved. rules/ has a file for each subject, and each rule there that has a
  // `proved require` is also proved for every mutation.
  fn rules(before: State, after: State, edit tx: saved_state.Tx) {
    // A new table won't compile until it's listed here, which is a reminder to give it a rule.
    State { names: _, companies: _, employers: _, jobs: _, policies: _, history: _ } = after

    ownership.rules(before, after, edit tx)
    reviews.rules(before, after, edit tx)
    history.rules(before, after, edit tx)
    cancellations.rules(before, after, edit tx)
    certificates.rules(before, after, edit tx)
    umbrellas.rules(before, after, edit tx)
    numbers.rules(before, after, edit tx)

    // A function passes on its helpers' `proved require` lines only if it has one too. Without
    // this, they'd have to be proved of any two States, and not of what each mutation does.
    proved require true
  }

  // This holds of all the rows, so a new release also tests it on those that it starts with.
  fn invariants(before: State, after: State, edit checks: saved_state.Checks) {
    ownership.invariants(before, after, edit checks)
    history.invariants(before, after, edit checks)
    umbrellas.invariants(before, after, edit checks)
    proved require true  // As in `rules`.
  }
}

pub fn State.policy_rows_of(self, company_id: Str) -> List<(Text, Private<Policy>)> {
  claim every (id, row) in result {
    row.owner == company_id and identical(@policies.row(id), some(row))
  }

  claim every id: Text {
    if @policies.row(id)?.owner == company_id {
      any (listed_id, _) in result { listed_id == id }
    }
  }

  @policies.all_with_key(it => it.company, company_id).to_list()
}

pub fn State.policy_count(self, company_id: Str) -> Int {
  @policies.count_by(it => it.company, company_id)
}

pub fn State.umbrella_ids_over(self, policy_id: Text) -> List<Text> {
  claim result.all_distinct(id => id)
  claim every id: Text {
    result.has(id) == (@policy(id)?.terms.kind == Kind.umbrella(policy_id))
  }

  @policies.all_with_key(it => it.underlying, policy_id).keys()
}

pub fn State.has_umbrella_over(self, policy_id: Str) -> Bool {
  @policies.count_by(it => it.underlying, policy_id) > 0
}

// The rule that keeps a policy under its umbrella asks that index, and so does the code.
pub proof fn index_misses_no_umbrella(db: State, id: Text) {
  claim if db.policy(id) is some(policy) and policy.terms.kind is :umbrella(underlying_id) {
    db.has_umbrella_over(underlying_id)
  }
}

// The saved policy with this id, for claims.
pub spec fn State.policy(self, id: Str) -> Policy? { records.inside(try @policies.row(id)) }

// The same for the rules, which are code, and so can't call a spec function.
pub fn policy_in(db: State, id: Str) -> Policy? { records.inside(try db.policies.get(id)) }
