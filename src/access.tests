import calls { Edit, Seen }
import server/access_test { Customer }
import server/scenarios { TestClient, anonymous }
import server/two_worlds
import ./account { joined, signed_in }
import ./crew { Crew }
import ./fixtures { all_year, job_for, terms_of }
import ./jobs { JobDetails, SavedJob }
import ./main { play }
import ./people { Invitation, invited }
import ./policy_changes { Version }
import ./requests { add_company, add_job, attach_as, seen_by, submit_as, verify_now }

// This fails if a user can see or change what's another's, or use what's only for staff. It finds
// each export by itself.
test "each route keeps users apart" with scenarios {
  set_time_limit(5m)
  access_test.run(play, set_up_users, [
    :shared("/_calls/account/join"),
    :shared("/_calls/reset/*"),
  ])
}

// The test above lets a `:shared` route send anything. This one plays a scene twice, changing only
// a secret, and fails if any route then sends an outsider something different.
test "only staff can tell what a member's email address is" with scenarios {
  set_time_limit(5m)
  two_worlds.run(play, worlds => {
    (admin, (bo, _)) = (signed_in("admin"), invited("bo"))
    _ = worlds.secretly_either(
      owner: admin,
      outsiders: [bo, anonymous()],
      () => admin.post_call(Server.people.invite(Invitation {
        name: "Ann",
        email: "ann@example.com",
      })),
      () => admin.post_call(Server.people.invite(Invitation {
        name: "Ann",
        email: "amy@example.com",
      })),
    )
    try_writes_on([bo], "none")
  })
}

test "nobody outside a subcontractor can tell that it has a job" with scenarios {
  set_time_limit(5m)
  two_worlds.run(play, worlds => {
    (Crew { office, ann, bo, acme, .. }, newcomer) = (Crew(), joined("cy"))
    adding = Server.jobs.add(job_for(acme, "Roof", all_year, 100))
    reply = worlds.secretly(
      owner: ann,
      outsiders: [bo, newcomer, anonymous()],
      () => office.post_call(adding),
    )
    try_writes_on([bo, newcomer], adding.result_in(reply.body) else never)
  })
}

test "nobody outside a subcontractor can tell that it has a policy, even by guessing it"
    with scenarios {
  set_time_limit(5m)
  two_worlds.run(play, worlds => {
    (Crew { ann, bo, acme, bolt, .. }, newcomer) = (Crew(), joined("cy"))
    secret = terms_of("GL-1", all_year, 100)
    submitting = Server.policy_changes.submit(acme, secret)
    reply = worlds.secretly(
      owner: ann,
      outsiders: [bo, newcomer, anonymous()],
      () => ann.post_call(submitting),
    )
    id = submitting.result_in(reply.body) else never
    try_writes_on([copy bo, newcomer], id)
    expect submit_as(bo, bolt, terms_of("UM-1", all_year, 100, :umbrella(id))) fails _
    _ = submit_as(bo, bolt, secret)
  })
}

test "nobody outside a subcontractor can tell what the office made of its policy" with scenarios {
  set_time_limit(5m)
  two_worlds.run(play, worlds => {
    Crew { office, ann, bo, acme, .. } = Crew()
    id = submit_as(ann, acme, terms_of("GL-1", all_year, 100))
    seen = seen_by(office, id)
    _ = worlds.secretly_either(
      owner: ann,
      outsiders: [bo, anonymous()],
      () => office.post_call(Server.policy_changes.verify(seen)),
      () => office.post_call(Server.policy_changes.send_back(seen, "It's forged.")),
    )
    try_writes_on([copy bo], id)
    expect bo.send(Server.policy_changes.delete(Seen.of(Version { id, revision: 2 }))) fails _
  })
}

// These are the writes that two_worlds can't make up by itself.
fn try_writes_on(outsiders: [TestClient], id: Str) {
  details = job_for("none", "Roof", all_year, 100)
  for outsider in outsiders {
    expect attach_as(outsider, Seen.of(Version { id, revision: 1 }), "%PDF-1.4") fails _
    expect outsider.send(Server.jobs.update(id, Edit.of(details, details))) fails _
    expect outsider.send(Server.jobs.add(details)) fails _
    expect outsider.send(Server.jobs.delete(Seen.of(SavedJob { id, details }))) fails _
  }
}

// List what a lower role may use after `except`, so that a route that's added later is refused too.
const only_for_admins = """
  /_calls/people/* except /_calls/people/list /_calls/people/invite /_calls/people/withdraw
  /_calls/people/set_disabled /_calls/people/set_employer
  """

// This is called for each of two users, on one server. If the test can't make an export work, it
// prints a line to add here, and a release waits for that.
fn set_up_users(name: Str) -> Customer {
  (signed_out, admin) = (joined("old-{name}"), signed_in("admin"))
  company_id = add_company(admin, "{name} roofing")
  ((user, _), (mover, mover_id)) =
    (invited(name, :member, company_id), invited("moved-{name}", :member, company_id))
  expect signed_out.post("/_calls/sign_out", "").status() == 204
  ((clerk, _), (leaver, leaver_id)) =
    (invited("clerk-{name}", :staff), invited("left-{name}", :staff))
  add_records(admin, user, company_id, name)
  Customer {
    people: [user],
    staff: [copy admin, copy clerk],  // They may see every user's data.
    staff_only: [
      "/_calls/people/*", "/_calls/companies/*", "/_calls/jobs/add", "/_calls/jobs/update",
      "/_calls/jobs/delete", "/_calls/policy_changes/verify", "/_calls/policy_changes/send_back",
      "/_calls/policy_changes/cancel", "/_calls/policy_changes/withdraw_cancellation",
    ],
    refused: [(signed_out, "/_calls/account/me"), (clerk, only_for_admins)],
    leavers: [
      (leaver, admin.new_call(Server.people.set_disabled(leaver_id, true))),
      (
        mover,
        admin.new_call(Server.people.set_employer(mover_id, Edit.of(some(company_id), none))),
      ),
    ],
  }
}

fn add_records(office: TestClient, user: TestClient, company_id: Str, name: Str) {
  _ = add_job(office, company_id, "{name} house", all_year, 500)
  details = job_for(company_id, "{name} shed", all_year, 500, 500, 500, 500)
  id = office.send(Server.jobs.add(details))
  office.send(Server.jobs.delete(Seen.of(SavedJob { id, details })))
  ordinary = submit_as(user, company_id, terms_of("GL-{name}", all_year, 100))
  attach_as(user, seen_by(user, ordinary), "%PDF-1.4 {name}")
  verify_now(office, ordinary)
  attach_as(user, seen_by(user, ordinary), "%PDF-1.4 newer {name}")
  expect user.get("/certificates/{ordinary}/earlier/0").body == "%PDF-1.4 {name}"
  verify_now(office, ordinary)
  _ = submit_as(user, company_id, terms_of("UM-{name}", all_year, 200, :umbrella(ordinary)))
  mistake = submit_as(user, company_id, terms_of("XX-{name}", all_year, 100))
  user.send(Server.policy_changes.delete(seen_by(user, mistake)))
}
