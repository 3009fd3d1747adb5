// What the server saves, and the rules that it follows. Rows are held in memory, and each change is
// synced to a log on disk before the reply is sent.
import server/attachments
import server/members
import server/private_rows { Private }
import server/saved_state
import server/store
import ../share/terms { Kind }
import ./change
import ./duplicates
import ./records { Company, CompanyIndexes, Event, Job, JobIndexes, Name, Policy, PolicyIndexes }
import ./roles { Role }

// The owner of each private row is a company. access.stet says who may look inside.
pub type State {
  // By user id. Show these to others, and not email addresses.
  pub names: store.Table<Text, Name> = store.Table(),
  pub companies: store.Table<Text, Company, store.InMemory, CompanyIndexes> = store.Table(),

  // The id of the company that each user works for, by user id.
  pub employers: store.Table<Text, Text> = store.Table(),
  pub jobs: store.Table<Text, Private<Job>, store.InMemory, JobIndexes> = store.Table(),
  pub policies: store.Table<Text, Private<Policy>, store.InMemory, PolicyIndexes> = store.Table(),

  // By the policy's id, and the revision that the event made.
  pub history: store.Table<(Text, Int), Private<Event>> = store.Table(),
}

pub State is store.Tables

pub const database = saved_state.Database<State>.new()

// Users sign in with an email address that they've shown is theirs. Their session is in a cookie.
pub const store_options: saved_state.Options = saved_state.Options {
  members: members.Options {
    token_transport: :cookie,
    names: :confirmed_emails,
    // So that an admin who leaves can be removed by another. Any admin can then demote or disable
    // the rest, so say that in your README.
    top_role: Role.admin.rank(),
  },
  // So that one account can't fill the disk with certificates.
  files: attachments.Options { max_bytes_per_owner: 2_000_000_000, max_files_per_owner: 10_000 },
}

pub State is saved_state.Stored {
  keeps_members = true
  keeps_jobs = true
  keeps_files = true
  staff_role = Role.staff.rank()  // The lowest rank for an export that takes `Staff`.

  // This runs after every change, whichever mutation, job or sign-up made it. If a rule is broken,
  // nothing is saved. Each one that has a `proved require` is also proved for every mutation.
  fn rules(before: State, after: State, edit tx: saved_state.Tx) {
    // A new table won't compile until it's listed here, which is a reminder to give it a rule.
    State { names, companies: _, employers: _, jobs: _, policies: _, history: _ } = after
    is_office = roles.is_office(tx.role)

    only_own_name = names.all_changes(before.names, (member_id, _, _) => member_id == tx.user_id)
    tx.guard_rule("only the office can set someone else's name", only_own_name or is_office)

    kept_records = tx.keeps_rule(
      "only the office changes a subcontractor, who works for it, or a job",
      is_office or change.leaves_office_records(before, after),
    )
    proved require kept_records

    kept_own = tx.keeps_rule(
      "a subcontractor never changes another's policy",
      is_office or change.touches_only_own_policies(before, after, tx.user_id),
    )
    proved require kept_own

    kept_owner = tx.keeps_rule(
      "a policy never moves to another subcontractor",
      change.moves_no_policy(before, after),
    )
    proved require kept_owner

    kept_reviews = tx.keeps_rule(
      "only the office verifies a policy or sends it back",
      is_office or change.reviews_nothing(before, after),
    )
    proved require kept_reviews

    kept_cancellations = tx.keeps_rule(
      "only the office records, changes or withdraws a cancellation",
      is_office or change.leaves_cancellations(before, after),
    )
    proved require kept_cancellations

    kept_edits = tx.keeps_rule(
      "editing a policy removes its verification",
      change.leaves_no_edit_verified(before, after),
    )
    proved require kept_edits

    kept_verified = tx.keeps_rule(
      "only the office deletes a policy that has been verified",
      is_office or change.keeps_what_was_verified(before, after),
    )
    proved require kept_verified

    kept_memory = tx.keeps_rule(
      "nobody forgets that a policy has been verified",
      change.forgets_no_verification(before, after),
    )
    proved require kept_memory

    kept_ordinary = tx.keeps_rule(
      "a policy under an umbrella stays, and stays ordinary",
      change.supports_old_umbrellas(before, after),
    )
    proved require kept_ordinary

    // So two versions of a policy never share a number, which is how a stale decision is noticed.
    kept_revisions = tx.keeps_rule(
      "a policy's revision starts at 1, and goes up by one with each change",
      change.counts_each_revision(before, after),
    )
    proved require kept_revisions

    kept_events = tx.keeps_rule(
      "every change to a policy is in its history",
      change.records_each_revision(before, after),
    )
    proved require kept_events

    kept_history = tx.keeps_rule(
      "a policy's history is never rewritten",
      change.rewrites_no_history(before, after),
    )
    proved require kept_history

    kept_entries = tx.keeps_rule(
      "a history entry is added only when its policy changes",
      change.records_only_revisions(before, after),
    )
    proved require kept_entries

    kept_authors = tx.keeps_rule(
      "a history entry names who made the change, and when",
      change.signs_each_entry(before, after, tx.user_id, tx.now),
    )
    proved require kept_authors

    kept_truth = tx.keeps_rule(
      "a history entry says just what happened",
      change.records_what_happened(before, after),
    )
    proved require kept_truth

    kept_last_days = tx.keeps_rule(
      "a cancellation changes just as its history entry says",
      change.records_each_cancellation(before, after),
    )
    proved require kept_last_days

    kept_certificates = tx.keeps_rule(
      "a replaced certificate stays with its policy just if it was verified",
      change.keeps_verified_certificates(before, after),
    )
    proved require kept_certificates

    kept_umbrellas = tx.keeps_rule(
      "a new insurer, number or type is also an edit of each umbrella over the policy",
      change.resets_umbrellas(before, after),
    )
    proved require kept_umbrellas

    // Policies and their histories are all that the rules above let a subcontractor add.
    kept_quota = tx.keeps_rule(
      "a subcontractor stays within its quota",
      is_office or change.stays_within_quota(before, after),
    )
    proved require kept_quota

    // The mutations leave these three tests to the rules, so they have messages, and aren't proved.
    tx.guard_rule(
      "no insurer or number sets the direction of the text",
      change.disguises_no_policy(before, after),
      message: "The insurer or the number has a hidden character. Clear them, and type them again.",
    )

    tx.guard_rule(
      "no policy counts twice",
      change.adds_no_duplicate(before, after),
      message: duplicates.refusal,
    )

    tx.guard_rule(
      "no day that comes back after a cancellation counts twice",
      change.restores_no_duplicate(before, after),
      message: duplicates.restoring_refusal,
    )
  }

  // This holds of all the rows, so a new release also tests it on those that it starts with.
  fn invariants(before: State, after: State, edit checks: saved_state.Checks) {
    // The lists go company by company, so these two keep a job's gaps from dropping out of them.
    kept_companies = checks.keeps_rule(
      "a subcontractor is never deleted",
      change.removes_no_company(before, after),
    )
    proved require kept_companies

    kept_references = checks.keeps_rule(
      "each job, policy and worker belongs to a subcontractor that's on file",
      change.names_only_known_companies(before, after),
    )
    proved require kept_references

    kept_underlying = checks.keeps_rule(
      "an umbrella sits on an ordinary policy of the same subcontractor",
      change.supports_new_umbrellas(before, after),
    )
    proved require kept_underlying

    kept_entry_owners = checks.keeps_rule(
      "a history entry belongs to its policy's subcontractor",
      change.files_entries_with_policy(before, after),
    )
    proved require kept_entry_owners
  }
}

pub fn State.policy_rows_of(self, company_id: Str) -> List<(Text, Private<Policy>)> {
  claim every (id, row) in result {
    row.owner == company_id and identical(@policies.row(id), some(row))
  }

  claim every id: Text {
    if @policies.row(id)?.owner == company_id {
      any (listed_id, _) in result { listed_id == id }
    }
  }

  @policies.all_with_key(it => it.company, company_id).to_list()
}

pub fn State.policy_count(self, company_id: Str) -> Int {
  @policies.count_by(it => it.company, company_id)
}

pub fn State.umbrella_ids_over(self, policy_id: Text) -> List<Text> {
  claim result.all_distinct(id => id)
  claim every id: Text {
    result.has(id) == (@policy(id)?.terms.kind == Kind.umbrella(policy_id))
  }

  @policies.all_with_key(it => it.underlying, policy_id).keys()
}

pub fn State.has_umbrella_over(self, policy_id: Str) -> Bool {
  @policies.count_by(it => it.underlying, policy_id) > 0
}

// The rule that keeps a policy under its umbrella asks that index, and so does the code.
pub proof fn index_misses_no_umbrella(db: State, id: Text) {
  claim if db.policy(id) is some(policy) and policy.terms.kind is :umbrella(underlying_id) {
    db.has_umbrella_over(underlying_id)
  }
}

// The saved policy with this id, for claims.
pub spec fn State.policy(self, id: Str) -> Policy? { records.inside(try @policies.row(id)) }
