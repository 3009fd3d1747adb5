// These tests break each rule on purpose. The mutations never do, so nothing else would notice if
// a rule were weakened or removed.

// Ann works for Acme, and Bo for Bolt.
fn sample_state() -> State {
  var sample = State {}
  sample.companies.put("acme", Company { name: "Acme", trade: "" })
  sample.companies.put("bolt", Company { name: "Bolt", trade: "" })
  sample.employers.put("ann", "acme")
  sample.employers.put("bo", "bolt")
  sample
}

// Whether the rules let this user make this edit. Only "office" is in the office.
fn is_allowed(user_id: Str, make_edit: fn(edit State)) -> Bool {
  before = sample_state()
  role = if user_id == "office" { Role.staff } else { Role.member }
  var after = copy before, tx = saved_state.fake_tx(user_id, Moment.epoch(), role.rank())
  make_edit(edit after)
  saved_state.run_rules(before, after, edit tx)
  tx.broken_rule is none
}

fn is_only_for_office(make_edit: fn(edit State)) -> Bool {
  is_allowed("office", make_edit) and not is_allowed("ann", make_edit)
}

test "only the office can set someone else's name" {
  expect is_allowed("ann", db => db.names.put("ann", "Ann"))
  expect is_only_for_office(db => db.names.put("bo", "Bo"))
}

test "only the office changes a subcontractor" {
  id = each("acme", "new")
  expect is_only_for_office(db => db.companies.put(id, Company { name: "Crest", trade: "" }))
}

test "only the office says who works for a subcontractor" {
  expect is_only_for_office(db => db.employers.put("ann", "bolt"))
  expect is_only_for_office(db => db.employers.put("cy", "acme"))
  expect is_only_for_office(db => db.employers.remove("bo"))
}
