// These tests break each rule on purpose. The mutations never do, so nothing else would notice if
// a rule were weakened or removed.
import ../share/amount { Amount }
import ../share/terms { Kind, Review }
import ./change { inside }
import ./fixtures

// Ann works for Acme, which has all the policies, and Bo for Bolt.
fn sample_state() -> State {
  var sample = State {}
  sample.companies.put("acme", Company { name: "Acme", trade: "" })
  sample.companies.put("bolt", Company { name: "Bolt", trade: "" })
  sample.employers.put("ann", "acme")
  sample.employers.put("bo", "bolt")
  put_job(edit sample, "roof", 100)
  put_policy(edit sample, "verified", review: :verified)
  put_policy(edit sample, "waiting")
  put_policy(edit sample, "base")
  put_policy(edit sample, "umbrella", kind: :umbrella("base"))
  sample
}

fn put_job(edit db: State, id: Str, dollars: Int) {
  period = fixtures.period(fixtures.all_year)
  db.jobs.put(id, Private("acme", Job {
    name: "Roof",
    site: "",
    period,
    required: Amount { dollars },
  }))
}

// Saves a policy without any of the mutations' checks.
fn put_policy(
  edit db: State,
  id: Str,
  owner: Str = "acme",
  limit: Int = 100,
  kind: Kind = :ordinary,
  review: Review = :waiting,
) {
  earlier = db.policies.get(id).map(row => inside(row))
  policy = Policy {
    terms: fixtures.terms_of(id, fixtures.all_year, limit, kind),
    review,
    was_verified: review is :verified or earlier?.was_verified == true,
    revision: (earlier?.revision else 0) + 1,
  }

  db.policies.put(id, Private(owner, policy))
  put_event(edit db, id, policy.revision, "ann")
}

fn remove_policy(edit db: State, id: Str) {
  db.policies.remove(id)
  _ = db.history.remove_range(:under(id))
}

fn put_event(edit db: State, id: Str, revision: Int, author_id: Str) {
  db.history.put((id, revision), Private("acme", Event {
    at: Moment.epoch(),
    author_id,
    change: :submitted,
  }))
}

// Whether the rules let this user make this edit. Only "office" is in the office.
fn is_allowed(user_id: Str, make_edit: fn(edit State)) -> Bool {
  before = sample_state()
  role = if user_id == "office" { Role.staff } else { Role.member }
  var after = copy before, tx = saved_state.fake_tx(user_id, Moment.epoch(), role.rank())
  make_edit(edit after)
  saved_state.run_rules(before, after, edit tx)
  tx.broken_rule is none
}

fn is_only_for_office(make_edit: fn(edit State)) -> Bool {
  is_allowed("office", make_edit) and not is_allowed("ann", make_edit)
}

test "only the office can set someone else's name" {
  expect is_allowed("ann", db => db.names.put("ann", "Ann"))
  expect is_only_for_office(db => db.names.put("bo", "Bo"))
}

test "only the office changes a subcontractor" {
  id = each("acme", "new")
  expect is_only_for_office(db => db.companies.put(id, Company { name: "Crest", trade: "" }))
}

test "only the office says who works for a subcontractor" {
  expect is_only_for_office(db => db.employers.put("ann", "bolt"))
  expect is_only_for_office(db => db.employers.put("cy", "acme"))
  expect is_only_for_office(db => db.employers.remove("bo"))
}

test "only the office changes a job" {
  id = each("roof", "new")
  expect is_only_for_office(db => put_job(edit db, id, 1))
  expect is_only_for_office(db => db.jobs.remove("roof"))
}

test "a subcontractor never changes another's policy" {
  (user_id, id) = (each("ann", "bo", "stranger"), each("waiting", "new"))
  expect is_allowed(user_id, db => put_policy(edit db, id, limit: 5)) == (user_id == "ann")
  expect is_allowed(user_id, db => remove_policy(edit db, "waiting")) == (user_id == "ann")
}

test "a policy never moves to another subcontractor" {
  expect not is_allowed("office", db => put_policy(edit db, "waiting", owner: "bolt"))
}

test "only the office verifies a policy or sends it back" {
  review = each(Review.verified, Review.sent_back("No."))
  expect is_only_for_office(db => put_policy(edit db, "waiting", review: review))
}

test "editing a policy removes its verification, whoever edits it" {
  user_id = each("ann", "office")
  expect is_allowed(user_id, db => put_policy(edit db, "verified", limit: 500))
  expect not is_allowed(
    user_id,
    db => put_policy(edit db, "verified", limit: 500, review: :verified),
  )
  expect not is_allowed(user_id, db => put_policy(edit db, "new", review: :verified))
}

test "only the office deletes a policy that has been verified, or forgets that it was" {
  expect is_only_for_office(db => remove_policy(edit db, "verified"))
  expect is_only_for_office(db => {
    put_policy(edit db, "verified")
    policy = inside(db.policies.get("verified") else never)
    db.policies.put("verified", Private("acme", Policy { ..policy, was_verified: false }))
  })
}

test "an umbrella sits on an ordinary policy of the same subcontractor" {
  expect is_allowed("ann", db => put_policy(edit db, "new", kind: :umbrella("base")))
  expect not is_allowed("bo", db => put_policy(edit db, "new", "bolt", kind: :umbrella("base")))
  underlying = each("gone", "umbrella", "waiting")
  expect not is_allowed("ann", db => put_policy(edit db, "waiting", kind: :umbrella(underlying)))
}

test "a policy under an umbrella stays, and stays ordinary" {
  expect not is_allowed("office", db => remove_policy(edit db, "base"))
  expect not is_allowed("office", db => put_policy(edit db, "base", kind: :umbrella("waiting")))
}

test "every change to a policy is in its history, which is never rewritten" {
  expect not is_allowed("office", db => put_event(edit db, "waiting", 1, "bo"))
  expect not is_allowed("office", db => db.history.remove(("waiting", 1)))
  expect not is_allowed("office", db => {
    put_policy(edit db, "waiting", limit: 5)
    db.history.remove(("waiting", 2))
  })
}

test "a deleted policy leaves no history behind" {
  expect not is_allowed("office", db => db.policies.remove("waiting"))
}
