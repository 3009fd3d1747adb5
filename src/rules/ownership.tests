import ../records { Company }
import ./drafts { Draft, broken_by, broken_from, is_only_for_office, sample_state }

test "only the office can set someone else's name" {
  rule = "only the office can set someone else's name"
  expect broken_by("ann", draft => draft.db.names.put("ann", "Ann")) is none
  expect is_only_for_office(rule, draft => draft.db.names.put("bo", "Bo"))
}

const office_records = "only the office changes a subcontractor, who works for it, or a job"

test "only the office changes a subcontractor" {
  (id, company) = (each("acme", "new"), Company { name: "Crest", trade: "" })
  expect is_only_for_office(office_records, draft => draft.db.companies.put(id, company))
}

test "only the office says who works for a subcontractor" {
  expect is_only_for_office(office_records, draft => draft.db.employers.put("ann", "bolt"))
  expect is_only_for_office(office_records, draft => draft.db.employers.put("cy", "acme"))
  expect is_only_for_office(office_records, draft => draft.db.employers.remove("bo"))
}

test "only the office changes a job" {
  id = each("roof", "new")
  expect is_only_for_office(office_records, draft => draft.put_job(id, 1))
  expect is_only_for_office(office_records, draft => draft.db.jobs.remove("roof"))
}

test "a subcontractor never changes another's policy" {
  (user_id, id) = (each("ann", "bo", "stranger"), each("waiting", "new"))
  rule: Text? = if user_id == "ann" {
    none
  } else {
    "a subcontractor never changes another's policy"
  }

  expect broken_by(user_id, draft => draft.put_policy(id, limit: 5)) == rule
  expect broken_by(user_id, draft => draft.remove_policy("waiting")) == rule
}

test "a policy never moves to another subcontractor" {
  rule = "a policy never moves to another subcontractor"
  expect broken_by("office", draft => draft.put_policy("waiting", owner: "bolt")) == rule
}

const within_quota = "a subcontractor stays within its quota"

test "only the office takes a subcontractor past its quota of policies" {
  var setup = Draft { db: sample_state(), user_id: "bo" }
  for i in 0..quota.max_policies { setup.put_policy("{i}", "bolt") }
  expect broken_from(setup.db, "bo", draft => draft.put_policy("new", "bolt")) == within_quota
  expect broken_from(setup.db, "bo", draft => draft.put_policy("0", "bolt", limit: 5)) is none
  expect broken_from(setup.db, "office", draft => draft.put_policy("new", "bolt")) is none
}

test "only the office takes a policy past its quota of revisions" {
  var setup = Draft { db: sample_state(), user_id: "ann" }
  setup.put_policy("worn", step: quota.max_revisions)
  expect broken_from(setup.db, "ann", draft => draft.put_policy("worn", limit: 5)) == within_quota
  expect broken_from(setup.db, "office", draft => draft.put_policy("worn", limit: 5)) is none
}

test "a subcontractor is never deleted" {
  rule = "a subcontractor is never deleted"
  expect broken_by("office", draft => draft.db.companies.remove("bolt")) == rule
}

test "each job, policy and worker belongs to a subcontractor that's on file" {
  rule = "each job, policy and worker belongs to a subcontractor that's on file"
  id = each("roof", "new")
  expect broken_by("office", draft => draft.put_job(id, 100, owner: "gone")) == rule
  expect broken_by("office", draft => draft.put_policy("new", owner: "gone")) == rule
  expect broken_by("office", draft => draft.db.employers.put("ann", "gone")) == rule
}
