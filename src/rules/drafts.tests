// The tests in this folder break each rule on purpose. The mutations never do, so nothing else
// would notice if a rule were weakened or removed. Each test names its rule, so that it can't pass
// by breaking another.
import server/private_rows { Private }
import server/saved_state
import ../../share/amount { Amount }
import ../../share/coverage_type { CoverageType }
import ../../share/requirements { Requirements }
import ../../share/terms { Kind, Review, Terms }
import ../fixtures
import ../records { Company, Event, inside, Job, Policy, PolicyChange }
import ../roles { Role }
import ../state { State }

// A change that someone is making, without any of the mutations' checks.
pub data Draft { db: State, user_id: Text }

// Ann works for Acme, which has all the policies, and Bo for Bolt.
pub fn sample_state() -> State {
  var draft = Draft { db: State {}, user_id: "ann" }
  draft.db.companies.put("acme", Company { name: "Acme", trade: "" })
  draft.db.companies.put("bolt", Company { name: "Bolt", trade: "" })
  draft.db.employers.put("ann", "acme")
  draft.db.employers.put("bo", "bolt")
  draft.put_job("roof", 100)
  draft.put_policy("verified", review: :verified)
  draft.put_policy("waiting")
  draft.put_policy("base")
  draft.put_policy("umbrella", kind: :umbrella("base"))
  draft.db
}

pub fn base_numbered(number: Str) -> Terms { fixtures.terms_of(number, fixtures.all_year, 100) }

pub fn Draft.put_job(edit self, id: Str, dollars: Int, owner: Str = "acme") {
  period = fixtures.period(fixtures.all_year)
  @db.jobs.put(id, Private(owner, Job {
    name: "Roof",
    site: "",
    period,
    required: Requirements { general: Amount { dollars } },
  }))
}

pub fn Draft.policy(self, id: Str) -> Policy? { inside(try @db.policies.get(id)) }

// Saves a policy, and the entry for its revision.
fn Draft.save(edit self, id: Str, policy: Policy, entry: PolicyChange, owner: Str) {
  event = Event { at: Moment.epoch(), author_id: @user_id, change: entry }
  @db.policies.put(id, Private(owner, policy))
  @db.history.put((id, policy.revision), Private(owner, event))
}

// This adds a true entry to the history.
pub fn Draft.put_policy(
  edit self,
  id: Str,
  owner: Str = "acme",
  limit: Int = 100,
  kind: Kind = :ordinary(:general),
  review: Review = :waiting,
  number: Str? = none,
  dates: Str = fixtures.all_year,
  step: Int = 1,
  insurer: Str = "Granite",
) {
  earlier = @policy(id)
  policy = Policy {
    terms: Terms { ..fixtures.terms_of(number else id, dates, limit, kind), insurer },
    review,
    was_verified: review is :verified or earlier?.was_verified == true,
    revision: (earlier?.revision else 0) + step,
    cancelled_after: earlier?.cancelled_after,
    certificate: earlier?.certificate,
    earlier_certificates: earlier?.earlier_certificates else [],
  }

  entry: PolicyChange = match (earlier, review) {
    (none, _) => :submitted
    (some(was), :waiting) => match (@type_of(was.terms), @type_of(policy.terms)) {
      (some(one), some(other)) if one != other => :retyped(was.terms, policy.terms, one, other)
      else => :edited(was.terms, policy.terms)
    }
    (_, :verified) => :verified
    (_, :sent_back(reason)) => :sent_back(reason)
  }

  @save(id, policy, entry, owner)
}

fn Draft.type_of(self, terms: Terms) -> CoverageType? {
  :umbrella(id) = terms.kind else return terms.own_type()
  @policy(id)?.terms.own_type()
}

// Gives an umbrella this review, and an entry that says the policy under it became another.
pub fn Draft.note_another_underlying(
  edit self,
  id: Str,
  was: Terms,
  now: Terms,
  review: Review = :waiting,
) {
  row = @db.policies.get(id) else never
  umbrella = Policy { ..inside(row), review, revision: inside(row).revision + 1 }
  @save(id, umbrella, :underlying_renamed(was, now), row.owner)
}

// Records, changes or withdraws a cancellation, with a true entry in the history.
pub fn Draft.put_cancellation(edit self, id: Str, last_covered: Str?) {
  row = @db.policies.get(id) else never
  (was, now) = (inside(row).cancelled_after, last_covered.map(fixtures.day))
  policy = Policy { ..inside(row), cancelled_after: now, revision: inside(row).revision + 1 }
  entry: PolicyChange = if now is some(day) {
    :cancelled(was, day)
  } else {
    :cancellation_withdrawn(was else never)
  }

  @save(id, policy, entry, row.owner)
}

// Alters a policy, and leaves its history alone.
pub fn Draft.forge_policy(edit self, id: Str, forge: fn(edit Policy)) {
  var policy = @policy(id) else never
  forge(edit policy)
  @db.policies.put(id, Private("acme", policy))
}

pub fn Draft.remove_policy(edit self, id: Str) {
  @db.policies.remove(id)
  _ = @db.history.remove_range(:under(id))
}

// Alters the newest entry of the policy "waiting".
pub fn Draft.forge_entry(edit self, forge: fn(edit Event), owner: Str = "acme") {
  (key, row) = @db.history.all().under("waiting").to_list().last() else never
  var event = inside(row)
  forge(edit event)
  @db.history.put(key, Private(owner, event))
}

// The first rule that this user would break by this edit. Only "office" is in the office.
pub fn broken_by(user_id: Str, make_edit: fn(edit Draft)) -> Text? {
  broken_from(sample_state(), user_id, make_edit)
}

pub fn broken_from(before: State, user_id: Str, make_edit: fn(edit Draft)) -> Text? {
  role = if user_id == "office" { Role.staff } else { Role.member }
  var draft = Draft { db: copy before, user_id }
  var tx = saved_state.fake_tx(user_id, Moment.epoch(), role.rank())
  make_edit(edit draft)
  saved_state.run_rules(before, draft.db, edit tx)
  tx.broken_rule.map(rule => Text("{rule}"))
}

pub fn is_only_for_office(rule: Str, make_edit: fn(edit Draft)) -> Bool {
  broken_by("office", make_edit) is none and broken_by("ann", make_edit) == rule
}
