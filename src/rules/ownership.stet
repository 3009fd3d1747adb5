// Who may change what, and whose each row is.
import server/saved_state { Checks, Tx }
import ../quota
import ../records { inside }
import ../roles
import ../state { State }

pub fn rules(before: State, after: State, edit tx: Tx) {
  is_office = roles.is_office(tx.role)

  only_own_name =
    after.names.all_changes(before.names, (member_id, _, _) => member_id == tx.user_id)
  tx.guard_rule("only the office can set someone else's name", only_own_name or is_office)

  kept_records = tx.keeps_rule(
    "only the office changes a subcontractor, who works for it, or a job",
    is_office or leaves_office_records(before, after),
  )
  proved require kept_records

  kept_own = tx.keeps_rule(
    "a subcontractor never changes another's policy",
    is_office or touches_only_own_policies(before, after, tx.user_id),
  )
  proved require kept_own

  kept_owner =
    tx.keeps_rule("a policy never moves to another subcontractor", moves_no_policy(before, after))
  proved require kept_owner

  // Policies and their histories are all that the rules above let a subcontractor add.
  kept_quota = tx.keeps_rule(
    "a subcontractor stays within its quota",
    is_office or stays_within_quota(before, after),
  )
  proved require kept_quota
}

pub fn invariants(before: State, after: State, edit checks: Checks) {
  // The lists go company by company, so these two keep a job's gaps from dropping out of them.
  kept_companies =
    checks.keeps_rule("a subcontractor is never deleted", removes_no_company(before, after))
  proved require kept_companies

  kept_references = checks.keeps_rule(
    "each job, policy and worker belongs to a subcontractor that's on file",
    names_only_known_companies(before, after),
  )
  proved require kept_references
}

fn leaves_office_records(before: State, after: State) -> Bool {
  after.companies.all_changes(before.companies, (_, _, _) => false)
    and after.employers.all_changes(before.employers, (_, _, _) => false)
    and after.jobs.all_changes(before.jobs, (_, _, _) => false)
}

fn touches_only_own_policies(before: State, after: State, user_id: Str) -> Bool {
  employer = before.employers.get(user_id)
  after.policies.all_old_rows(before.policies, row => row.owner == employer)
    and after.policies.all_new_values(before.policies, row => row.owner, owner => owner == employer)
}

fn moves_no_policy(before: State, after: State) -> Bool {
  after.policies.all_changes(before.policies, (_, old_row, new_row) => {
    old_row is none or new_row is none or old_row?.owner == new_row?.owner
  })
}

fn stays_within_quota(before: State, after: State) -> Bool {
  after.policies.all_changes(before.policies, (_, old_row, new_row) => {
    row = new_row else return true
    inside(row).revision <= quota.max_revisions
      and (old_row is not none or after.policy_count(row.owner) <= quota.max_policies)
  })
}

fn removes_no_company(before: State, after: State) -> Bool {
  after.companies.all_changes(before.companies, (_, _, new_row) => new_row is not none)
}

fn names_only_known_companies(before: State, after: State) -> Bool {
  after.jobs.all_new_values(before.jobs, row => row.owner, id => after.companies.has(id))
    and after.policies.all_new_values(
      before.policies,
      row => row.owner,
      id => after.companies.has(id),
    )
    and after.employers.all_new_values(before.employers, id => id, id => after.companies.has(id))
}
