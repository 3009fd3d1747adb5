// Jobs and their shortfalls. Those are worked out for each query, so they're never out of date.
import calls { Edit, Seen }
import server/backend { Tx, User }
import server/private_rows { Private }
import ../share/amount { Amount }
import ../share/coverage_type { CoverageType }
import ../share/period { Period }
import ../share/requirements { Requirements }
import ./access { Filed }
import ./companies { CompanyRef }
import ./coverage { Insurance, Portfolio }
import ./policies { ListedPolicy, portfolio_of }
import ./records { Job, Name, Site }
import ./shortfalls { Shortfall }
import ./state { State }
import ./truth

// What the office enters. A form has no company until one is picked, but a saved job always does.
pub data JobDetails {
  name: Name,
  site: Site,
  company_id: Text?,
  period: Period,
  required: Requirements,
}

pub data SavedJob { id: Text, details: JobDetails }

// One type that a job requires, and where it falls short of that.
pub data Need { key coverage_type: CoverageType, amount: Amount, shortfalls: List<Shortfall> }

// `needs` is in the types' order.
pub data ListedJob { key id: Text, details: JobDetails, company: CompanyRef, needs: List<Need> }

// `policies` has those of a required type that share a day with the job, whether or not they count.
pub data JobPage { job: ListedJob, policies: List<ListedPolicy> }

export query list(user: User, db: State) -> List<ListedJob> {
  claim succeeds and every job in result {
    truth.is_true_job(db, job) and truth.may_see(db, user, job.company.id)
  }

  claim succeeds and every id: Text {
    if db.companies.has(id) and truth.may_see(db, user, id) {
      truth.has_each_job_of(db, id, result)
    }
  }

  access.company_ids(db, user).flat_map(company_id => describe_all(db, user, company_id))
}

export query of_company(user: User, db: State, company_id: Text) -> List<ListedJob> {
  claim succeeds == (db.companies.has(company_id) and truth.may_see(db, user, company_id))
  claim if succeeds {
    truth.has_each_job_of(db, company_id, result)
      and every job in result { truth.is_true_job(db, job) and job.company.id == company_id }
  }

  _ = access.company(db, user, company_id)
  describe_all(db, user, company_id)
}

export query one(user: User, db: State, id: Text) -> JobPage {
  claim succeeds == (db.jobs.row(id) is some(row) and truth.may_see(db, user, row.owner))
  claim if succeeds { result.job.id == id and truth.is_true_job(db, result.job) }

  filed = access.job(db, user, id)
  on_file = access.policies_of(db, user, filed.company_id)
  JobPage {
    job: describe(db, filed, portfolio_of(on_file)),
    policies: policies.describe_all(db, on_file)
      .filter(policy => filed.row.required.has(policy.coverage_type))
      .filter(policy => policy.terms.period.overlaps(filed.row.period)),
  }
}

// A job's shortfalls of one policy's type, and what they would be if that policy were verified.
pub data Effect { key job_id: Text, job_name: Text, now: Need, once_verified: Need }

export query touched_by(user: User, db: State, policy_id: Text) -> List<Effect> {
  claim succeeds == (db.policies.row(policy_id) is some(row) and truth.may_see(db, user, row.owner))
  claim if succeeds {
    every effect in result {
      db.policy(policy_id) is some(saved)
        and db.policies.row(policy_id)?.owner == db.jobs.row(effect.job_id)?.owner
        and truth.saved_type_by_spec(db, saved.terms) == effect.now.coverage_type
        and effect.once_verified.coverage_type == effect.now.coverage_type
        and truth.is_true_need(db, effect.job_id, effect.now, none)
        and truth.is_true_need(db, effect.job_id, effect.once_verified, policy_id)
    }
  }

  Filed { company_id, row: policy, .. } = access.policy(db, user, policy_id)
  portfolio = portfolio_of(access.policies_of(db, user, company_id))
  var imagined = copy portfolio
  imagined[policy_id] = Insurance { ..policy.insurance(), is_verified: true }
  prove truth.is_portfolio_of(db, company_id, portfolio, none)
  prove truth.is_portfolio_of(db, company_id, imagined, policy_id)

  coverage_type = policies.type_or_panic(portfolio, policy.terms)
  access.jobs_of(db, user, company_id)
    .filter(filed => filed.row.period.overlaps(policy.terms.period))
    .filter_map(filed => Effect {
      job_id: filed.id,
      job_name: filed.row.name,
      now: try need_of(filed.row, coverage_type, portfolio),
      once_verified: try need_of(filed.row, coverage_type, imagined),
    })
}

export mutation add(user: User, edit db: State, edit tx: Tx, details: JobDetails) -> Text {
  access.check_office(user)
  id = tx.new_id()
  save(edit db, id, details)
  id
}

export mutation update(
  user: User,
  edit db: State,
  id: Text,
  change: Edit<JobDetails>,
) -> JobDetails {
  access.check_office(user)
  details = change.over(details_of(access.job(db, user, id)))
  save(edit db, id, details)
  details
}

export mutation delete(user: User, edit db: State, seen: Seen<SavedJob>) {
  access.check_office(user)
  filed = access.job(db, user, seen.value.id)
  seen.check_unchanged(SavedJob { id: filed.id, details: details_of(filed) })
  db.jobs.remove(filed.id)
}

fn save(edit db: State, id: Str, details: JobDetails) {
  JobDetails { name, site, company_id, period, required } = details
  owner = company_id else fail calls.invalid("Choose a subcontractor.", field: "company_id")
  _ = companies.find(db, owner)
  db.jobs.put(id, Private(owner, Job { name, site, period, required }))
}

fn details_of(filed: Filed<Job>) -> JobDetails {
  Job { name, site, period, required } = filed.row
  JobDetails { name, site, company_id: filed.company_id, period, required }
}

fn describe_all(db: State, user: User, company_id: Str) -> List<ListedJob> {
  claim every job in result { truth.is_true_job(db, job) and job.company.id == company_id }
  claim if truth.may_see(db, user, company_id) {
    truth.has_each_job_of(db, company_id, result)
  } else {
    result.is_empty()
  }

  portfolio = portfolio_of(access.policies_of(db, user, company_id))
  access.jobs_of(db, user, company_id).map(filed => describe(db, filed, portfolio))
}

fn describe(db: State, filed: Filed<Job>, portfolio: Portfolio) -> ListedJob {
  proved require truth.is_saved_job(db, filed)
  proved require truth.is_portfolio_of(db, filed.company_id, portfolio, none)
  claim result.id == filed.id and truth.is_true_job(db, result)

  ListedJob {
    id: filed.id,
    details: details_of(filed),
    company: companies.ref_to(db, filed.company_id),
    needs: CoverageType.all.filter_map(it => need_of(filed.row, it, portfolio)),
  }
}

fn need_of(job: Job, coverage_type: CoverageType, portfolio: Portfolio) -> Need? {
  claim (result is not none) == job.required.has(coverage_type)
  claim if result is some(need) {
    need.coverage_type == coverage_type and truth.is_need_of(job, need, portfolio)
  }

  amount = try job.required.amount_of(coverage_type)
  found = shortfalls.find(job.period.days(), coverage_type, amount.dollars, portfolio)
  Need { coverage_type, amount, shortfalls: found }
}
