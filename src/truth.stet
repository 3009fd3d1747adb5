// What a reply has to say, given the rows that are saved. Only claims use these. They read the
// tables row by row, and not through the indexes that the queries use.
import server/backend { User }
import ../share/coverage_type { CoverageType }
import ../share/terms { Terms }
import ./access { Filed }
import ./coverage { Portfolio }
import ./jobs { ListedJob, Need }
import ./policies { ListedPolicy }
import ./records { inside, Job, Policy, PolicyChange }
import ./roles { Role }
import ./shortfalls
import ./state { State }

pub spec fn may_see(db: State, user: User, company_id: Str) -> Bool {
  user.role >= Role.staff.rank() or db.employers.row(user.id) == company_id
}

// It's none if the policy is another company's.
pub spec fn policy_of(db: State, company_id: Str, id: Str) -> Policy? {
  row = try db.policies.row(id)
  if row.owner == company_id { inside(row) } else { none }
}

// An ordinary policy has its own type, and an umbrella that of the saved policy under it.
pub spec fn saved_type_by_spec(db: State, terms: Terms) -> CoverageType? {
  match terms.kind {
    :ordinary(own) => own
    :umbrella(id) => if db.policy(id)?.terms.kind is some(:ordinary(its)) { its } else { none }
  }
}

pub spec fn are_saved_policies(db: State, on_file: [Filed<Policy>]) -> Bool {
  every filed in on_file {
    identical(policy_of(db, filed.company_id, filed.id), some(filed.row))
  }
}

// It has all of this company's policies and nobody else's, each as it's saved.
pub spec fn are_policies_of(db: State, company_id: Str, on_file: [Filed<Policy>]) -> Bool {
  (every filed in on_file {
    filed.company_id == company_id
      and identical(policy_of(db, company_id, filed.id), some(filed.row))
  })
    and every id: Text {
      if policy_of(db, company_id, id) is not none {
        any filed in on_file { filed.id == id }
      }
    }
}

// Likewise, and just those that the office has verified are marked so, apart from any that's named.
pub spec fn is_portfolio_of(
  db: State,
  company_id: Str,
  portfolio: Portfolio,
  also_verified: Text?,
) -> Bool {
  every id: Text {
    if policy_of(db, company_id, id) is some(saved) {
      portfolio.get(id) is some(policy)
        and identical(policy.terms, saved.terms)
        and identical(policy.cancelled_after, saved.cancelled_after)
        and policy.is_verified == (saved.review is :verified or also_verified == id)
    } else {
      not portfolio.has(id)
    }
  }
}

pub spec fn is_true_policy(db: State, listed: ListedPolicy) -> Bool {
  saved = policy_of(db, listed.company.id, listed.id) else return false
  (listed.revision, listed.terms, listed.review) == (saved.revision, saved.terms, saved.review)
    and listed.cancelled_after == saved.cancelled_after
    and saved_type_by_spec(db, saved.terms) == listed.coverage_type
}

pub spec fn has_each_policy_of(db: State, company_id: Str, listed: [ListedPolicy]) -> Bool {
  every id: Text {
    if policy_of(db, company_id, id) is not none {
      any policy in listed { policy.id == id }
    }
  }
}

// As of this revision, the office has verified the policy, and no file has been attached since.
pub spec fn is_file_verified(db: State, id: Text, revision: Int) -> Bool {
  any at in 1..=revision {
    change_at(db, id, at) is some(:verified)
      and every later in at..=revision { change_at(db, id, later) is not some(:attached(_)) }
  }
}

spec fn change_at(db: State, id: Text, revision: Int) -> PolicyChange? {
  inside(try db.history.row((id, revision))).change
}

pub spec fn is_saved_job(db: State, filed: Filed<Job>) -> Bool {
  db.jobs.row(filed.id) is some(row)
    and row.owner == filed.company_id
    and identical(inside(row), filed.row)
}

// It's a saved job, and has each type that it requires once, in order, with its true shortfalls.
pub spec fn is_true_job(db: State, listed: ListedJob) -> Bool {
  row = db.jobs.row(listed.id) else return false
  job = inside(row)
  listed.company.id == row.owner
    and (listed.details.period, listed.details.required) == (job.period, job.required)
    and listed.needs.map(need => need.coverage_type)
      == CoverageType.all.filter(it => job.required.has(it))
    and every need in listed.needs { is_true_need(db, listed.id, need, none) }
}

// It has the shortfalls that the saved job's own dates, amount and subcontractor give.
pub spec fn is_true_need(db: State, job_id: Str, need: Need, also_verified: Text?) -> Bool {
  row = db.jobs.row(job_id) else return false
  any portfolio: Portfolio {
    is_portfolio_of(db, row.owner, portfolio, also_verified)
      and is_need_of(inside(row), need, portfolio)
  }
}

pub spec fn is_need_of(job: Job, need: Need, portfolio: Portfolio) -> Bool {
  Need { coverage_type, amount, shortfalls: gaps } = need
  job.required.amount_of(coverage_type) == amount
    and shortfalls.are_right(gaps, job.period.days(), coverage_type, amount.dollars, portfolio)
}

pub spec fn has_each_job_of(db: State, company_id: Str, listed: [ListedJob]) -> Bool {
  every id: Text {
    if db.jobs.row(id)?.owner == company_id {
      any job in listed { job.id == id }
    }
  }
}
