// The tests that `State.rules` puts each change through. They compare the State before and after.
import server/private_rows { Private }
import ../share/coverage_type { CoverageType }
import ../share/terms { Kind, Terms }
import ./coverage { Portfolio }
import ./duplicates
import ./identity { is_another_policy }
import ./quota
import ./records { inside, Policy, PolicyChange }
import ./spelling
import ./state { State }
import ./truth

pub fn leaves_office_records(before: State, after: State) -> Bool {
  after.companies.all_changes(before.companies, (_, _, _) => false)
    and after.employers.all_changes(before.employers, (_, _, _) => false)
    and after.jobs.all_changes(before.jobs, (_, _, _) => false)
}

pub fn removes_no_company(before: State, after: State) -> Bool {
  after.companies.all_changes(before.companies, (_, _, new_row) => new_row is not none)
}

pub fn names_only_known_companies(before: State, after: State) -> Bool {
  after.jobs.all_new_values(before.jobs, row => row.owner, id => after.companies.has(id))
    and after.policies.all_new_values(
      before.policies,
      row => row.owner,
      id => after.companies.has(id),
    )
    and after.employers.all_new_values(before.employers, id => id, id => after.companies.has(id))
}

pub fn touches_only_own_policies(before: State, after: State, user_id: Str) -> Bool {
  employer = before.employers.get(user_id)
  after.policies.all_old_rows(before.policies, row => row.owner == employer)
    and after.policies.all_new_values(before.policies, row => row.owner, owner => owner == employer)
}

pub fn moves_no_policy(before: State, after: State) -> Bool {
  after.policies.all_changes(before.policies, (_, old_row, new_row) => {
    old_row is none or new_row is none or old_row?.owner == new_row?.owner
  })
}

pub fn reviews_nothing(before: State, after: State) -> Bool {
  after.policies.all_new_values(
    before.policies,
    row => inside(row).review,
    review => review is :waiting,
  )
}

// Deleting a cancelled policy doesn't leave its cancellation.
pub fn leaves_cancellations(before: State, after: State) -> Bool {
  after.policies.all_changes(before.policies, (id, _, _) => {
    policy_in(before, id)?.cancelled_after == policy_in(after, id)?.cancelled_after
  })
}

pub fn leaves_no_edit_verified(before: State, after: State) -> Bool {
  after.policies.all_changes(before.policies, (_, old_row, new_row) => {
    policy = inside(new_row else return true)
    if policy.review is not :verified { return true }
    earlier = inside(old_row else return false)
    earlier.terms == policy.terms
      and earlier.certificate?.file.sha256 == policy.certificate?.file.sha256
  })
}

pub fn resets_umbrellas(before: State, after: State) -> Bool {
  after.policies.all_changes(before.policies, (id, old_row, new_row) => {
    (was, now) = (inside(old_row else return true).terms, inside(new_row else return true).terms)
    was == now or not is_another_policy(was, now) or resets_umbrellas_over(before, after, id)
  })
}

// Even one that was already waiting needs a new revision, or an older screen could verify it.
fn resets_umbrellas_over(before: State, after: State, policy_id: Text) -> Bool {
  claim result == every id: Text {
    if after.policy(id) is some(umbrella) and umbrella.terms.kind == Kind.umbrella(policy_id) {
      umbrella.review is :waiting and before.policy(id)?.revision != umbrella.revision
    }
  }

  after.umbrella_ids_over(policy_id).all(id => {
    umbrella = policy_in(after, id) else return false
    umbrella.review is :waiting and policy_in(before, id)?.revision != umbrella.revision
  })
}

pub fn keeps_what_was_verified(before: State, after: State) -> Bool {
  after.policies.all_changes(before.policies, (_, old_row, new_row) => {
    not inside(old_row else return true).was_verified or new_row is not none
  })
}

pub fn forgets_no_verification(before: State, after: State) -> Bool {
  after.policies.all_changes(before.policies, (_, old_row, new_row) => {
    not inside(old_row else return true).was_verified
      or inside(new_row else return true).was_verified
  })
}

pub fn supports_new_umbrellas(before: State, after: State) -> Bool {
  after.policies.all_new_values(
    before.policies,
    row => (row.owner, inside(row).terms.kind),
    ((owner, kind)) => {
      :umbrella(id) = kind else return true
      underlying = after.policies.get(id) else return false
      underlying.owner == owner and is_ordinary(underlying)
    },
  )
}

pub fn supports_old_umbrellas(before: State, after: State) -> Bool {
  after.policies.all_changes(before.policies, (id, old_row, new_row) => {
    if not is_ordinary(old_row else return true) { return true }
    (new_row is some(row) and is_ordinary(row)) or not before.has_umbrella_over(id)
  })
}

pub fn counts_each_revision(before: State, after: State) -> Bool {
  after.policies.all_changes(before.policies, (_, old_row, new_row) => {
    revision = inside(new_row else return true).revision
    if old_row is some(row) { revision == inside(row).revision + 1 } else { revision == 1 }
  })
}

// A deleted policy takes its history with it.
pub fn records_each_revision(before: State, after: State) -> Bool {
  after.policies.all_changes(before.policies, (id, _, new_row) => {
    row = new_row else return after.history.count_under(id) == 0
    key = (id, inside(row).revision)
    after.history.has(key) and not before.history.has(key)
  })
}

pub fn rewrites_no_history(before: State, after: State) -> Bool {
  after.history.all_changes(before.history, (key, old_row, _) => {
    old_row is none or not after.policies.has(key.0)
  })
}

// With `records_each_revision`, this makes it exactly one entry for each change.
pub fn records_only_revisions(before: State, after: State) -> Bool {
  after.history.all_changes(before.history, (key, _, new_row) => {
    (id, revision) = key
    new_row is none
      or (policy_in(after, id)?.revision == revision
        and policy_in(before, id)?.revision != revision)
  })
}

pub fn signs_each_entry(before: State, after: State, user_id: Str, now: Moment) -> Bool {
  after.history.all_changes(before.history, (_, _, new_row) => {
    event = inside(new_row else return true)
    event.author_id == user_id and event.at == now
  })
}

pub fn records_what_happened(before: State, after: State) -> Bool {
  after.history.all_changes(before.history, (key, _, new_row) => {
    event = inside(new_row else return true)
    policy = policy_in(after, key.0) else return false
    earlier = policy_in(before, key.0) else return event.change is :submitted
    types = (type_in(before, earlier.terms), type_in(after, policy.terms))
    describes(event.change, earlier, policy, types, underlying_edit(before, after, policy))
  })
}

fn type_in(db: State, terms: Terms) -> CoverageType? {
  claim identical(result, truth.type_of(db, terms))

  id = terms.underlying_id() else return terms.own_type()
  policy_in(db, id)?.terms.own_type()
}

// The terms of the policy under this umbrella, before and after.
fn underlying_edit(before: State, after: State, umbrella: Policy) -> (Terms, Terms)? {
  id = try umbrella.terms.underlying_id()
  (try policy_in(before, id)?.terms, try policy_in(after, id)?.terms)
}

// Whether this is what happened to a policy's terms, certificate and review, and all that did.
pub fn describes(
  entry: PolicyChange,
  earlier: Policy,
  policy: Policy,
  types: (CoverageType?, CoverageType?),
  underlying: (Terms, Terms)?,
) -> Bool {
  has_same_terms = policy.terms == earlier.terms
  has_same_file = policy.certificate?.file.sha256 == earlier.certificate?.file.sha256
  is_retyped = types is (some(one), some(other)) and one != other
  is_edit = not has_same_terms and has_same_file and policy.review is :waiting
  match entry {
    :submitted => false
    :edited(was, now) => is_edit and (was, now) == (earlier.terms, policy.terms) and not is_retyped
    :retyped(was, now, was_type, now_type) => is_edit
      and (was, now) == (earlier.terms, policy.terms)
      and types == (some(was_type), some(now_type))
      and is_retyped
    :attached(file_name) =>
      policy.certificate?.name == file_name and has_same_terms and policy.review is :waiting
    :verified => has_same_terms and has_same_file and policy.review is :verified
    :sent_back(reason) => has_same_terms and has_same_file and policy.review == :sent_back(reason)
    :underlying_renamed(was, now) => underlying == some((was, now))
      and is_another_policy(was, now)
      and has_same_terms
      and has_same_file
      and policy.review is :waiting
    :cancelled(_, _) | :cancellation_withdrawn(_) =>
      has_same_terms and has_same_file and policy.review == earlier.review
  }
}

// Each change has one entry, so an edit, a certificate or a review leaves the cancellation in
// place.
pub fn records_each_cancellation(before: State, after: State) -> Bool {
  after.history.all_changes(before.history, (key, _, new_row) => {
    event = inside(new_row else return true)
    policy = policy_in(after, key.0) else return false
    (earlier, day) = (policy_in(before, key.0)?.cancelled_after, policy.cancelled_after)
    match event.change {
      :cancelled(was, now) =>
        earlier == was and day == now and was != now and policy.terms.period.can_be_cut_after(now)
      :cancellation_withdrawn(was) => earlier == was and day is none
      else => day == earlier
    }
  })
}

// Each change has one entry, so this covers them all. Deleting the policy adds none.
pub fn keeps_verified_certificates(before: State, after: State) -> Bool {
  after.history.all_changes(before.history, (key, _, new_row) => {
    event = inside(new_row else return true)
    policy = policy_in(after, key.0) else return false
    earlier = policy_in(before, key.0) else return policy.earlier_certificates.is_empty()
    (had, has) = (earlier.earlier_certificates, policy.earlier_certificates)
    if event.change is not :attached(_) {
      return policy.certificate == earlier.certificate and has == had
    }

    was_verified = is_file_verified(before, key.0, earlier.revision)
    if was_verified and earlier.certificate is some(file) {
      has == had + [file]
    } else {
      has == had
    }
  })
}

fn is_file_verified(db: State, id: Text, revision: Int) -> Bool {
  claim result == truth.is_file_verified(db, id, revision)

  for at in reverse 1..=revision {
    stored = db.history.get((id, at)) else continue
    if inside(stored).change is :verified { return true }
    if inside(stored).change is :attached(_) { return false }
  }

  false
}

pub fn files_entries_with_policy(before: State, after: State) -> Bool {
  after.history.all_changes(before.history, (key, _, new_row) => {
    new_row is none or new_row?.owner == after.policies.get(key.0)?.owner
  })
}

pub fn stays_within_quota(before: State, after: State) -> Bool {
  after.policies.all_changes(before.policies, (_, old_row, new_row) => {
    row = new_row else return true
    inside(row).revision <= quota.max_revisions
      and (old_row is not none or after.policy_count(row.owner) <= quota.max_policies)
  })
}

pub fn disguises_no_policy(before: State, after: State) -> Bool {
  after.policies.all_new_values(
    before.policies,
    row => inside(row).terms,
    terms => not spelling.sets_direction(terms.insurer + terms.number),
  )
}

// Duplicates that an earlier release let in can't be verified, and hold up no other policy.
// A cancellation comes with no other change, and is left to `restores_no_duplicate`.
pub fn adds_no_duplicate(before: State, after: State) -> Bool {
  after.policies.all_changes(before.policies, (id, _, new_row) => {
    row = new_row else return true
    (earlier, policy) = (policy_in(before, id), inside(row))
    adds_nothing = earlier?.terms == policy.terms
      and (policy.review is not :verified or earlier?.cancelled_after != policy.cancelled_after)
    adds_nothing or not duplicates.involves(portfolio_in(after, row.owner), id)
  })
}

// Only the days that come back matter, so even an earlier release's duplicate can be cancelled.
pub fn restores_no_duplicate(before: State, after: State) -> Bool {
  after.policies.all_changes(before.policies, (id, _, new_row) => {
    row = new_row else return true
    was = policy_in(before, id)?.cancelled_after else return true
    inside(row).cancelled_after == was
      or not duplicates.involves(portfolio_in(after, row.owner), id, after: was)
  })
}

fn portfolio_in(db: State, company_id: Str) -> Portfolio {
  claim truth.is_portfolio_of(db, company_id, result, none)

  Map.of(db.policy_rows_of(company_id), ((id, row)) => (id, inside(row).insurance()))
}

fn policy_in(db: State, id: Str) -> Policy? { inside(try db.policies.get(id)) }

fn is_ordinary(row: Private<Policy>) -> Bool { inside(row).terms.kind is :ordinary(_) }
