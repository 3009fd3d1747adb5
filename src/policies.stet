// Policies as the page shows them. policy_changes.stet has the mutations.
import server/backend { User }
import ../share/coverage_type { CoverageType }
import ../share/period { Day, Days }
import ../share/terms { Review, Terms }
import ./access { Filed }
import ./account
import ./companies { CompanyRef }
import ./coverage { Portfolio }
import ./duplicates
import ./records { Policy, PolicyChange }
import ./reinstatements { Warning }
import ./state { State }
import ./truth

// `cancelled_after` is its last covered day, and `counted` the days on which it adds to the
// coverage.
pub data ListedPolicy {
  key id: Text,
  revision: Int,
  company: CompanyRef,
  terms: Terms,
  coverage_type: CoverageType,
  review: Review,
  cancelled_after: Day?,
  underlying: Underlying?,
  counted: Days?,
}

pub data Underlying { id: Text, number: Text, is_verified: Bool, is_cancelled: Bool }

pub data HistoryEntry { at: Moment, author: Text, change: PolicyChange }

// `cancellations_to_check` are its warnings, under the name that open pages expect.
pub data PolicyPage {
  policy: ListedPolicy,
  umbrellas: List<ListedPolicy>,
  cancellations_to_check: List<Warning>,
  certificate_name: Text?,
  earlier_certificate_names: List<Text>,
  history: List<HistoryEntry>,
  may_delete: Bool,
}

export query list(user: User, db: State) -> List<ListedPolicy> {
  claim succeeds and every policy in result {
    truth.is_true_policy(db, policy) and truth.may_see(db, user, policy.company.id)
  }

  claim succeeds and every id: Text {
    if db.companies.has(id) and truth.may_see(db, user, id) {
      truth.has_each_policy_of(db, id, result)
    }
  }

  access.company_ids(db, user).flat_map(id => describe_all(db, access.policies_of(db, user, id)))
}

export query of_company(user: User, db: State, company_id: Text) -> List<ListedPolicy> {
  claim succeeds == (db.companies.has(company_id) and truth.may_see(db, user, company_id))
  claim if succeeds { truth.has_each_policy_of(db, company_id, result) }
  claim if succeeds {
    every policy in result {
      truth.is_true_policy(db, policy) and policy.company.id == company_id
    }
  }

  _ = access.company(db, user, company_id)
  describe_all(db, access.policies_of(db, user, company_id))
}

// The duplicates that an earlier release let in. Only a person can tell which entry is right.
// A query's name is its address, which open pages call, so this one keeps its older word for them.
export query entered_twice(user: User, db: State) -> List<ListedPolicy> {
  claim succeeds and every policy in result {
    truth.is_true_policy(db, policy) and truth.may_see(db, user, policy.company.id)
  }

  access.company_ids(db, user).flat_map(id => {
    on_file = access.policies_of(db, user, id)
    duplicate_ids = duplicates.ids_in(portfolio_of(on_file))
    describe_all(db, on_file).filter(policy => duplicate_ids.has(policy.id))
  })
}

pub fn count_to_do(db: State, user: User) -> Int {
  access.company_ids(db, user).sum(id => {
    access.policies_of(db, user, id).count(filed => access.is_turn_of(user, filed.row))
  })
}

export query one(user: User, db: State, id: Text) -> PolicyPage {
  claim succeeds == (db.policies.row(id) is some(row) and truth.may_see(db, user, row.owner))

  // The revision that a decision quotes is that of the terms and certificate shown with it.
  claim if succeeds {
    result.policy.id == id
      and truth.is_true_policy(db, result.policy)
      and db.policy(id) is some(saved)
      and result.certificate_name == saved.certificate?.name
      and result.earlier_certificate_names == saved.earlier_certificates.map(file => file.name)
  }

  // No cancelled policy comes back unnoticed, and there's no other warning.
  claim if succeeds {
    db.policies.row(id) is some(row) and any saved: Portfolio {
      truth.is_portfolio_of(db, row.owner, saved, none)
        and reinstatements.are_warnings_for(result.cancellations_to_check, saved, id)
    }
  }

  filed = access.policy(db, user, id)
  on_file = access.policies_of(db, user, filed.company_id)
  portfolio = portfolio_of(on_file)
  prove truth.is_portfolio_of(db, filed.company_id, portfolio, none)

  PolicyPage {
    policy: describe(db, filed, portfolio),
    umbrellas: describe_all(db, on_file).filter(other => other.underlying?.id == id),
    cancellations_to_check: reinstatements.warnings_for(portfolio, id),
    certificate_name: filed.row.certificate?.name,
    earlier_certificate_names: filed.row.earlier_certificates.map(file => file.name),
    history: access.history_of(db, user, id).map(event => HistoryEntry {
      at: event.at,
      author: account.name_of(db, event.author_id),
      change: event.change,
    }),
    may_delete: access.may_delete(user, filed.row),
  }
}

pub fn portfolio_of(on_file: [Filed<Policy>]) -> Portfolio {
  Map.of(on_file, filed => (filed.id, filed.row.insurance()))
}

// `on_file` is all of one company's policies.
pub fn describe_all(db: State, on_file: [Filed<Policy>]) -> List<ListedPolicy> {
  claim every filed in on_file {
    any policy in result { policy.id == filed.id }
  }

  claim every policy in result {
    any filed in on_file { policy.company.id == filed.company_id }
  }

  claim if truth.are_saved_policies(db, on_file) {
    every policy in result { truth.is_true_policy(db, policy) }
  }

  portfolio = portfolio_of(on_file)
  on_file.map(filed => describe(db, filed, portfolio))
}

fn describe(db: State, filed: Filed<Policy>, portfolio: Portfolio) -> ListedPolicy {
  Policy { terms, review, revision, cancelled_after, .. } = filed.row
  ListedPolicy {
    id: filed.id,
    revision,
    company: companies.ref_to(db, filed.company_id),
    terms,
    coverage_type: type_or_panic(portfolio, terms),
    review,
    cancelled_after,
    underlying: underlying_of(terms, portfolio),
    counted: coverage.counted_days(portfolio, filed.row.insurance()),
  }
}

// For a saved policy, since the rules keep each umbrella on an ordinary one.
pub fn type_or_panic(portfolio: Portfolio, terms: Terms) -> CoverageType {
  coverage.find_type(portfolio, terms) else panic("an umbrella sits on an ordinary policy")
}

fn underlying_of(terms: Terms, portfolio: Portfolio) -> Underlying? {
  id = try terms.underlying_id()
  underlying = try portfolio.get(id)
  Underlying {
    id,
    number: underlying.terms.number,
    is_verified: underlying.is_verified,
    is_cancelled: underlying.cancelled_after is not none,
  }
}
