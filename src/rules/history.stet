// Each change to a policy is its next revision, and has one true entry in its history.
import server/saved_state { Checks, Tx }
import ../../share/coverage_type { CoverageType }
import ../../share/terms { Terms }
import ../identity { is_another_policy }
import ../records { inside, Policy, PolicyChange }
import ../state { policy_in, State }
import ../truth

pub fn rules(before: State, after: State, edit tx: Tx) {
  // So two versions of a policy never share a number, which is how a stale decision is noticed.
  kept_revisions = tx.keeps_rule(
    "a policy's revision starts at 1, and goes up by one with each change",
    counts_each_revision(before, after),
  )
  proved require kept_revisions

  kept_events = tx.keeps_rule(
    "every change to a policy is in its history",
    records_each_revision(before, after),
  )
  proved require kept_events

  kept_history =
    tx.keeps_rule("a policy's history is never rewritten", rewrites_no_history(before, after))
  proved require kept_history

  kept_entries = tx.keeps_rule(
    "a history entry is added only when its policy changes",
    records_only_revisions(before, after),
  )
  proved require kept_entries

  kept_authors = tx.keeps_rule(
    "a history entry names who made the change, and when",
    signs_each_entry(before, after, tx.user_id, tx.now),
  )
  proved require kept_authors

  kept_truth =
    tx.keeps_rule("a history entry says just what happened", records_what_happened(before, after))
  proved require kept_truth
}

pub fn invariants(before: State, after: State, edit checks: Checks) {
  kept_entry_owners = checks.keeps_rule(
    "a history entry belongs to its policy's subcontractor",
    files_entries_with_policy(before, after),
  )
  proved require kept_entry_owners
}

fn counts_each_revision(before: State, after: State) -> Bool {
  after.policies.all_changes(before.policies, (_, old_row, new_row) => {
    revision = inside(new_row else return true).revision
    if old_row is some(row) { revision == inside(row).revision + 1 } else { revision == 1 }
  })
}

// A deleted policy takes its history with it.
fn records_each_revision(before: State, after: State) -> Bool {
  after.policies.all_changes(before.policies, (id, _, new_row) => {
    row = new_row else return after.history.count_under(id) == 0
    key = (id, inside(row).revision)
    after.history.has(key) and not before.history.has(key)
  })
}

fn rewrites_no_history(before: State, after: State) -> Bool {
  after.history.all_changes(before.history, (key, old_row, _) => {
    old_row is none or not after.policies.has(key.0)
  })
}

// With `records_each_revision`, this makes it exactly one entry for each change.
fn records_only_revisions(before: State, after: State) -> Bool {
  after.history.all_changes(before.history, (key, _, new_row) => {
    (id, revision) = key
    new_row is none
      or (policy_in(after, id)?.revision == revision
        and policy_in(before, id)?.revision != revision)
  })
}

fn signs_each_entry(before: State, after: State, user_id: Str, now: Moment) -> Bool {
  after.history.all_changes(before.history, (_, _, new_row) => {
    event = inside(new_row else return true)
    event.author_id == user_id and event.at == now
  })
}

fn records_what_happened(before: State, after: State) -> Bool {
  after.history.all_changes(before.history, (key, _, new_row) => {
    event = inside(new_row else return true)
    policy = policy_in(after, key.0) else return false
    earlier = policy_in(before, key.0) else return event.change is :submitted
    types = (find_saved_type(before, earlier.terms), find_saved_type(after, policy.terms))
    describes(event.change, earlier, policy, types, underlying_edit(before, after, policy))
  })
}

// The rule works this out by itself, so that it can't share a mistake with the edit that it checks.
fn find_saved_type(db: State, terms: Terms) -> CoverageType? {
  claim identical(result, truth.saved_type_by_spec(db, terms))

  id = terms.underlying_id() else return terms.own_type()
  policy_in(db, id)?.terms.own_type()
}

// The terms of the policy under this umbrella, before and after.
fn underlying_edit(before: State, after: State, umbrella: Policy) -> (Terms, Terms)? {
  id = try umbrella.terms.underlying_id()
  (try policy_in(before, id)?.terms, try policy_in(after, id)?.terms)
}

// Whether this is what happened to a policy's terms, certificate and review, and all that did.
pub fn describes(
  entry: PolicyChange,
  earlier: Policy,
  policy: Policy,
  types: (CoverageType?, CoverageType?),
  underlying: (Terms, Terms)?,
) -> Bool {
  has_same_terms = policy.terms == earlier.terms
  has_same_file = policy.certificate?.file.sha256 == earlier.certificate?.file.sha256
  is_retyped = types is (some(one), some(other)) and one != other
  is_edit = not has_same_terms and has_same_file and policy.review is :waiting
  match entry {
    :submitted => false
    :edited(was, now) => is_edit and (was, now) == (earlier.terms, policy.terms) and not is_retyped
    :retyped(was, now, was_type, now_type) => is_edit
      and (was, now) == (earlier.terms, policy.terms)
      and types == (some(was_type), some(now_type))
      and is_retyped
    :attached(file_name) =>
      policy.certificate?.name == file_name and has_same_terms and policy.review is :waiting
    :verified => has_same_terms and has_same_file and policy.review is :verified
    :sent_back(reason) => has_same_terms and has_same_file and policy.review == :sent_back(reason)
    :underlying_renamed(was, now) => underlying == some((was, now))
      and is_another_policy(was, now)
      and has_same_terms
      and has_same_file
      and policy.review is :waiting
    :cancelled(_, _) | :cancellation_withdrawn(_) =>
      has_same_terms and has_same_file and policy.review == earlier.review
  }
}

fn files_entries_with_policy(before: State, after: State) -> Bool {
  after.history.all_changes(before.history, (key, _, new_row) => {
    new_row is none or new_row?.owner == after.policies.get(key.0)?.owner
  })
}
