// What the server saves, and the rules that it follows. Rows are held in memory, and each change is
// synced to a log on disk before the reply is sent.
import server/members
import server/private_rows { Private }
import server/saved_state
import server/store
import ./duplicates
import ./records { Company, CompanyIndexes, Event, Job, JobIndexes, Name, Policy, PolicyIndexes }
import ./roles { Role }

// The owner of each private row is a company. access.stet says who may look inside.
pub type State {
  // By user id. Show these to others, and not email addresses.
  pub names: store.Table<Text, Name> = store.Table(),
  pub companies: store.Table<Text, Company, store.InMemory, CompanyIndexes> = store.Table(),

  // The id of the company that each user works for, by user id.
  pub employers: store.Table<Text, Text> = store.Table(),
  pub jobs: store.Table<Text, Private<Job>, store.InMemory, JobIndexes> = store.Table(),
  pub policies: store.Table<Text, Private<Policy>, store.InMemory, PolicyIndexes> = store.Table(),

  // By the policy's id, and the revision that the event made.
  pub history: store.Table<(Text, Int), Private<Event>> = store.Table(),
}

pub State is store.Tables

pub const database = saved_state.Database<State>.new()

// Users sign in with an email address that they've shown is theirs. Their session is in a cookie.
pub const store_options: saved_state.Options = saved_state.Options {
  members: members.Options {
    token_transport: :cookie,
    names: :confirmed_emails,
    // So that an admin who leaves can be removed by another. Any admin can then demote or disable
    // the rest, so say that in your README.
    top_role: Role.admin.rank(),
  },
}

pub State is saved_state.Stored {
  keeps_members = true
  keeps_jobs = true
  staff_role = Role.staff.rank()  // The lowest rank for an export that takes `Staff`.

  // This runs after every change, whichever mutation, job or sign-up made it. If a rule is broken,
  // nothing is saved. Each one that has a `proved require` is also proved for every mutation.
  fn rules(before: State, after: State, edit tx: saved_state.Tx) {
    State { names, companies, employers, jobs, policies, history } = after
    is_office = roles.is_office(tx.role)

    only_own_name = names.all_changes(before.names, (member_id, _, _) => member_id == tx.user_id)
    tx.guard_rule("only the office can set someone else's name", only_own_name or is_office)

    leaves_office_records = companies.all_changes(before.companies, (_, _, _) => false)
      and employers.all_changes(before.employers, (_, _, _) => false)
      and jobs.all_changes(before.jobs, (_, _, _) => false)
    kept_office_records = tx.keeps_rule(
      "only the office changes a subcontractor, who works for it, or a job",
      is_office or leaves_office_records,
    )
    proved require kept_office_records

    employer = before.employers.get(tx.user_id)
    only_own = policies.all_old_rows(before.policies, row => row.owner == employer)
      and policies.all_new_values(before.policies, row => row.owner, owner => owner == employer)
    kept_own =
      tx.keeps_rule("a subcontractor never changes another's policy", is_office or only_own)
    proved require kept_own

    stay_put = policies.all_changes(before.policies, (_, old_row, new_row) => {
      old_row is none or new_row is none or old_row?.owner == new_row?.owner
    })

    kept_owner = tx.keeps_rule("a policy never moves to another subcontractor", stay_put)
    proved require kept_owner

    no_decisions = policies.all_new_values(
      before.policies,
      row => inside(row).review,
      review => review is :waiting,
    )
    kept_decisions =
      tx.keeps_rule("only the office verifies a policy or sends it back", is_office or no_decisions)
    proved require kept_decisions

    edits_unverify = policies.all_changes(before.policies, (_, old_row, new_row) => {
      policy = inside(new_row else return true)
      policy.review is not :verified or (old_row is some(row) and inside(row).terms == policy.terms)
    })

    kept_edits = tx.keeps_rule("editing a policy removes its verification", edits_unverify)
    proved require kept_edits

    verified_stay = policies.all_changes(before.policies, (_, old_row, new_row) => {
      not inside(old_row else return true).was_verified
        or (new_row is some(row) and inside(row).was_verified)
    })

    kept_verified = tx.keeps_rule(
      "only the office deletes a policy that has been verified",
      is_office or verified_stay,
    )
    proved require kept_verified

    underlying_stay = policies.all_changes(before.policies, (id, old_row, new_row) => {
      if not is_ordinary(old_row else return true) { return true }
      (new_row is some(row) and is_ordinary(row)) or not before.has_umbrella_over(id)
    })

    kept_ordinary =
      tx.keeps_rule("a policy under an umbrella stays, and stays ordinary", underlying_stay)
    proved require kept_ordinary

    are_recorded = policies.all_changes(before.policies, (id, _, new_row) => {
      key = (id, inside(new_row else return true).revision)
      history.has(key) and not before.history.has(key)
    })

    kept_record = tx.keeps_rule("every change to a policy is in its history", are_recorded)
    proved require kept_record

    is_fixed = history.all_changes(
      before.history,
      (key, old_row, _) => old_row is none or not policies.has(key.0),
    )
    kept_history = tx.keeps_rule("a policy's history is never rewritten", is_fixed)
    proved require kept_history

    // The mutations leave this test to the rule, so it has a message, and isn't proved.
    count_once = policies.all_new_values(
      before.policies,
      row => (row.owner, inside(row).terms),
      ((owner, _)) => not after.has_duplicates(owner),
    )
    tx.guard_rule("no policy counts twice", count_once, message: duplicates.refusal)
  }

  // These hold of all the rows, so a new release also tests them on those that it starts with.
  fn invariants(before: State, after: State, edit checks: saved_state.Checks) {
    policies = after.policies
    have_underlying = policies.all_new_values(
      before.policies,
      row => (row.owner, inside(row).terms.kind),
      ((owner, kind)) => {
        :umbrella(id) = kind else return true
        policies.get(id) is some(underlying)
          and underlying.owner == owner
          and is_ordinary(underlying)
      },
    )
    kept_underlying = checks.keeps_rule(
      "an umbrella sits on an ordinary policy of the same subcontractor",
      have_underlying,
    )
    proved require kept_underlying
  }
}

pub fn State.has_umbrella_over(self, policy_id: Str) -> Bool {
  @policies.count_by(it => it.underlying, policy_id) > 0
}

fn State.has_duplicates(self, company_id: Str) -> Bool {
  rows = @policies.all_with_key(it => it.company, company_id).to_list()
  duplicates.has_any(Map.of(rows, ((id, row)) => (id, inside(row).terms)))
}

// The rules see every company's rows. A claim in main.stet keeps other code from using this.
fn inside(row: Private<Policy>) -> Policy {
  row.read(private_rows.read_as(row.owner)) else panic("that's the row's own owner")
}

fn is_ordinary(row: Private<Policy>) -> Bool { inside(row).terms.kind is :ordinary }
