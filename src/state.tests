// These tests break each rule on purpose. The mutations never do, so nothing else would notice if
// a rule were weakened or removed. Each names the rule, so that it can't pass by breaking another.
import ../share/amount { Amount }
import ../share/terms { Kind, Review }
import ./change { inside }
import ./fixtures

// Ann works for Acme, which has all the policies, and Bo for Bolt.
fn sample_state() -> State {
  var sample = State {}
  sample.companies.put("acme", Company { name: "Acme", trade: "" })
  sample.companies.put("bolt", Company { name: "Bolt", trade: "" })
  sample.employers.put("ann", "acme")
  sample.employers.put("bo", "bolt")
  put_job(edit sample, "roof", 100)
  put_policy(edit sample, "verified", review: :verified)
  put_policy(edit sample, "waiting")
  put_policy(edit sample, "base")
  put_policy(edit sample, "umbrella", kind: :umbrella("base"))
  sample
}

fn put_job(edit db: State, id: Str, dollars: Int) {
  period = fixtures.period(fixtures.all_year)
  db.jobs.put(id, Private("acme", Job {
    name: "Roof",
    site: "",
    period,
    required: Amount { dollars },
  }))
}

// Saves a policy without any of the mutations' checks.
fn put_policy(
  edit db: State,
  id: Str,
  owner: Str = "acme",
  limit: Int = 100,
  kind: Kind = :ordinary,
  review: Review = :waiting,
  number: Str? = none,
  step: Int = 1,
) {
  earlier = db.policies.get(id).map(row => inside(row))
  policy = Policy {
    terms: fixtures.terms_of(number else id, fixtures.all_year, limit, kind),
    review,
    was_verified: review is :verified or earlier?.was_verified == true,
    revision: (earlier?.revision else 0) + step,
  }

  db.policies.put(id, Private(owner, policy))
  put_event(edit db, id, policy.revision, "ann")
}

fn remove_policy(edit db: State, id: Str) {
  db.policies.remove(id)
  _ = db.history.remove_range(:under(id))
}

fn put_event(edit db: State, id: Str, revision: Int, author_id: Str) {
  db.history.put((id, revision), Private("acme", Event {
    at: Moment.epoch(),
    author_id,
    change: :submitted,
  }))
}

// The first rule that this user would break by this edit. Only "office" is in the office.
fn broken_by(user_id: Str, make_edit: fn(edit State)) -> Text? {
  before = sample_state()
  role = if user_id == "office" { Role.staff } else { Role.member }
  var after = copy before, tx = saved_state.fake_tx(user_id, Moment.epoch(), role.rank())
  make_edit(edit after)
  saved_state.run_rules(before, after, edit tx)
  tx.broken_rule.map(rule => Text("{rule}"))
}

fn is_only_for_office(rule: Str, make_edit: fn(edit State)) -> Bool {
  broken_by("office", make_edit) is none and broken_by("ann", make_edit) == rule
}

test "only the office can set someone else's name" {
  rule = "only the office can set someone else's name"
  expect broken_by("ann", db => db.names.put("ann", "Ann")) is none
  expect is_only_for_office(rule, db => db.names.put("bo", "Bo"))
}

const office_records = "only the office changes a subcontractor, who works for it, or a job"

test "only the office changes a subcontractor" {
  (id, company) = (each("acme", "new"), Company { name: "Crest", trade: "" })
  expect is_only_for_office(office_records, db => db.companies.put(id, company))
}

test "only the office says who works for a subcontractor" {
  expect is_only_for_office(office_records, db => db.employers.put("ann", "bolt"))
  expect is_only_for_office(office_records, db => db.employers.put("cy", "acme"))
  expect is_only_for_office(office_records, db => db.employers.remove("bo"))
}

test "only the office changes a job" {
  id = each("roof", "new")
  expect is_only_for_office(office_records, db => put_job(edit db, id, 1))
  expect is_only_for_office(office_records, db => db.jobs.remove("roof"))
}

test "a subcontractor never changes another's policy" {
  (user_id, id) = (each("ann", "bo", "stranger"), each("waiting", "new"))
  rule: Text? = if user_id == "ann" {
    none
  } else {
    "a subcontractor never changes another's policy"
  }

  expect broken_by(user_id, db => put_policy(edit db, id, limit: 5)) == rule
  expect broken_by(user_id, db => remove_policy(edit db, "waiting")) == rule
}

test "a policy never moves to another subcontractor" {
  rule = "a policy never moves to another subcontractor"
  expect broken_by("office", db => put_policy(edit db, "waiting", owner: "bolt")) == rule
}

test "only the office verifies a policy or sends it back" {
  rule = "only the office verifies a policy or sends it back"
  review = each(Review.verified, Review.sent_back("No."))
  expect is_only_for_office(rule, db => put_policy(edit db, "waiting", review: review))
}

test "editing a policy removes its verification, whoever edits it" {
  rule = "editing a policy removes its verification"
  user_id = each("ann", "office")
  expect broken_by(user_id, db => put_policy(edit db, "verified", limit: 500)) is none
  expect broken_by(user_id, db => put_policy(edit db, "verified", limit: 500, review: :verified))
    == rule
}

test "no policy begins verified" {
  (user_id, rule) = each(
    ("ann", "only the office verifies a policy or sends it back"),
    ("office", "editing a policy removes its verification"),
  )
  expect broken_by(user_id, db => put_policy(edit db, "new", review: :verified)) == rule
}

test "only the office deletes a policy that has been verified, or forgets that it was" {
  rule = "only the office deletes a policy that has been verified"
  expect is_only_for_office(rule, db => remove_policy(edit db, "verified"))
  expect is_only_for_office(rule, db => {
    put_policy(edit db, "verified")
    policy = inside(db.policies.get("verified") else never)
    db.policies.put("verified", Private("acme", Policy { ..policy, was_verified: false }))
  })
}

test "an umbrella sits on an ordinary policy of the same subcontractor" {
  rule = "an umbrella sits on an ordinary policy of the same subcontractor"
  expect broken_by("ann", db => put_policy(edit db, "new", kind: :umbrella("base"))) is none
  expect broken_by("bo", db => put_policy(edit db, "new", "bolt", kind: :umbrella("base"))) == rule
  underlying = each("gone", "umbrella", "waiting")
  expect broken_by("ann", db => put_policy(edit db, "waiting", kind: :umbrella(underlying))) == rule
}

test "a policy under an umbrella stays, and stays ordinary" {
  rule = "a policy under an umbrella stays, and stays ordinary"
  expect broken_by("office", db => remove_policy(edit db, "base")) == rule
  expect broken_by("office", db => put_policy(edit db, "base", kind: :umbrella("waiting"))) == rule
}

test "a policy's revision starts at 1, and goes up by one with each change" {
  rule = "a policy's revision starts at 1, and goes up by one with each change"
  (id, step) = (each("waiting", "new"), each(-1, 0, 2))
  expect broken_by("office", db => put_policy(edit db, id, limit: 5, step: step)) == rule
}

test "every change to a policy is in its history, and a deleted one leaves none behind" {
  rule = "every change to a policy is in its history"
  expect broken_by("office", db => db.policies.remove("waiting")) == rule
  expect rule == broken_by("office", db => {
    put_policy(edit db, "waiting", limit: 5)
    db.history.remove(("waiting", 2))
  })
}

test "a policy's history is never rewritten" {
  rule = "a policy's history is never rewritten"
  expect broken_by("office", db => put_event(edit db, "waiting", 1, "bo")) == rule
  expect broken_by("office", db => db.history.remove(("waiting", 1))) == rule
}

test "no policy counts twice, whoever enters it and whatever became of the first" {
  (user_id, id, number) = (each("ann", "office"), each("new", "base"), each("verified", "waiting"))
  expect broken_by(user_id, db => put_policy(edit db, id, number: number)) == duplicates.refusal
}

test "two subcontractors may have policies with one number" {
  expect broken_by("bo", db => put_policy(edit db, "new", "bolt", number: "verified")) is none
}
