// What happens between people: races, stale screens, lost replies and restarts.
import calls { Edit, ExportCall }
import tasks
import test_tabs { css }
import server/scenarios { TestClient, becomes_true, kill, start, wait }
import ../share/coverage_type { CoverageType }
import ../share/terms { Review }
import ./certificates
import ./crew { Crew }
import ./fixtures { all_year, contents_of, day, terms_of, upload_of }
import ./jobs
import ./main { play }
import ./policies
import ./policy_changes
import ./requests {
  add_job, add_verified, attach_named, cancel_as, edit_as, review_of, seen_by, stretches_of,
  submit_as, verify_now,
}
import ./screens { fill_in_policy }

with scenarios

// Sends both requests at once, and returns their statuses. The test runs again for each order in
// which they can meet, and in none may the server fail.
fn race<A: Owned, B: Owned>(
  one: TestClient,
  call: ExportCall<A>,
  other: TestClient,
  other_call: ExportCall<B>,
) -> List<Int> {
  replies = simulate(only: [], () => {
    tasks.map_index(2, i => if i == 0 { one.post_call(call) } else { other.post_call(other_call) })
  })

  expect replies.all(reply => reply.status() < 500)
  replies.map(reply => reply.status())
}

test "if an edit races a verification, the edit is never left verified" {
  set_time_limit(2m)
  play(() => {
    Crew { office, ann, acme, .. } = Crew()
    (honest, inflated) = (terms_of("GL-1", all_year, 100), terms_of("GL-1", all_year, 9_000))
    id = submit_as(ann, acme, honest)
    verifying = Server.policy_changes.verify(seen_by(office, id))
    editing = Server.policy_changes.update(id, Edit.of(honest, inflated))
    _ = race(office, verifying, ann, editing)
    policy = office.send(Server.policies.one(id)).policy
    expect policy.terms == inflated and policy.review is :waiting
  })
}

test "if the office and the subcontractor submit the same policy at once, one is saved" {
  set_time_limit(2m)
  play(() => {
    Crew { office, ann, acme, .. } = Crew()
    submitting = Server.policy_changes.submit(acme, terms_of("GL-1", all_year, 100))
    expect race(office, submitting, ann, submitting).sorted() == [200, 409]
    expect ann.send(Server.policies.list()).size == 1
  })
}

test "if two entries of a package are changed to one type at once, one of them is" {
  set_time_limit(2m)
  play(() => {
    Crew { office, ann, acme, .. } = Crew()
    now = terms_of("PKG-1", all_year, 100, :ordinary(:workers))
    edits = [CoverageType.general, :auto].map(coverage_type => {
      was = terms_of("PKG-1", all_year, 100, :ordinary(coverage_type))
      Server.policy_changes.update(submit_as(ann, acme, was), Edit.of(was, now))
    })

    expect race(office, edits[0], ann, edits[1]).sorted() == [200, 409]
    expect ann.send(Server.policies.list()).count(policy => policy.terms == now) == 1
  })
}

test "if an umbrella races the deletion of the policy under it, just one of them happens" {
  set_time_limit(2m)
  play(() => {
    Crew { office, ann, acme, .. } = Crew()
    base = submit_as(ann, acme, terms_of("GL-1", all_year, 100))
    deleting = Server.policy_changes.delete(seen_by(office, base))
    adding = Server.policy_changes.submit(acme, terms_of("UM-1", all_year, 100, :umbrella(base)))
    successes = race(office, deleting, ann, adding).map(status => status < 300)
    outcome = (successes[0], successes[1], ann.send(Server.policies.list()).size)
    expect outcome is (true, false, 0) | (false, true, 2)
  })
}

test "if the server crashes or its disk fails during an edit, the edit is never left verified" {
  set_time_limit(5m)
  play(() => {
    Crew { office, ann, acme, .. } = Crew()
    (honest, inflated) = (terms_of("GL-1", all_year, 100), terms_of("GL-1", all_year, 9_000))
    id = add_verified(office, acme, honest)
    _ = simulate(() => ann.post_call(Server.policy_changes.update(id, Edit.of(honest, inflated))))
    page = office.send(Server.policies.one(id))
    outcome = (page.policy.terms.limit.dollars, page.policy.review, page.history.size)
    expect outcome is (100, :verified, 2) | (9_000, :waiting, 3)
  })
}

test "if a new number or type races a verification of the umbrella, the umbrella is left waiting" {
  set_time_limit(2m)
  play(() => {
    Crew { office, ann, acme, .. } = Crew()
    was = terms_of("GL-1", all_year, 100)
    now = each(terms_of("GL-2", all_year, 100), terms_of("GL-1", all_year, 100, :ordinary(:auto)))
    base = submit_as(ann, acme, was)
    umbrella = submit_as(ann, acme, terms_of("UM-1", all_year, 100, :umbrella(base)))
    verifying = Server.policy_changes.verify(seen_by(office, umbrella))
    editing = Server.policy_changes.update(base, Edit.of(was, now))
    successes = race(office, verifying, ann, editing).map(status => status < 300)
    page = office.send(Server.policies.one(umbrella))
    outcome = (successes[0], successes[1], page.policy.review, page.history.size)
    expect outcome is (true, true, :waiting, 3) | (false, true, :waiting, 2)
  })
}

test "if the server crashes or its disk fails, a policy and its umbrellas change together" {
  set_time_limit(5m)
  play(() => {
    Crew { office, ann, acme, .. } = Crew()
    (was, now) = (terms_of("GL-1", all_year, 100), terms_of("GL-2", all_year, 100))
    base = add_verified(office, acme, was)
    for number in ["UM-1", "UM-2"] {
      _ = add_verified(office, acme, terms_of(number, all_year, 100, :umbrella(base)))
    }

    _ = simulate(() => ann.post_call(Server.policy_changes.update(base, Edit.of(was, now))))
    pages = office.send(Server.policies.list()).map(it => office.send(Server.policies.one(it.id)))
    expected: (Review, Int) = if pages[0].policy.terms == now {
      (:waiting, 3)
    } else {
      (:verified, 2)
    }

    expect pages.map(page => (page.policy.review, Int(page.history.size)))
      == List.filled(3, expected)
  })
}

test "if a withdrawal races a reinstatement, just one of them happens" {
  set_time_limit(2m)
  play(() => {
    Crew { office, ann, acme, .. } = Crew()
    id = add_verified(office, acme, terms_of("GL-1", all_year, 100))
    cancel_as(office, id, "2027-06-30")
    withdrawing = Server.policy_changes.withdraw_cancellation(seen_by(office, id))
    submitting = Server.policy_changes.submit(acme, terms_of("GL-1", "2027-07-15 2027-12-31", 100))
    expect race(office, withdrawing, ann, submitting).sorted() is [200 | 204, 409]
    are_cancelled = ann.send(Server.policies.list()).map(it => it.cancelled_after is not none)
    expect are_cancelled is [false] | [true, false]
  })
}

test "if the server crashes or its disk fails, a cancellation and its entry are saved together" {
  set_time_limit(5m)
  play(() => {
    Crew { office, acme, .. } = Crew()
    id = add_verified(office, acme, terms_of("GL-1", all_year, 100))
    cancelling = Server.policy_changes.cancel(seen_by(office, id), day("2027-06-30"))
    _ = simulate(() => office.post_call(cancelling))
    page = office.send(Server.policies.one(id))
    outcome = (page.policy.cancelled_after, page.policy.review, page.history.size)
    expect outcome is (none, :verified, 2) | (some(_), :verified, 3)
  })
}

test "if a new certificate races a verification, the old one is kept just if it was verified" {
  set_time_limit(2m)
  play(() => {
    Crew { office, ann, acme, .. } = Crew()
    id = submit_as(ann, acme, terms_of("GL-1", all_year, 100))
    attach_named(ann, id, "a.pdf")
    seen = seen_by(office, id)
    verifying = Server.policy_changes.verify(seen)
    replacing = Server.certificates.attach(seen, upload_of(contents_of("b.pdf"), "b.pdf"))
    expect race(office, verifying, ann, replacing).count(status => status < 300) == 1
    kept: List<Text> = if review_of(ann, id) is :verified { ["a.pdf"] } else { [] }
    attach_named(ann, id, "c.pdf")
    expect ann.send(Server.policies.one(id)).earlier_certificate_names == kept
  })
}

test "if the server crashes or its disk fails during a replacement, the verified file is kept" {
  set_time_limit(5m)
  play(() => {
    Crew { office, ann, acme, .. } = Crew()
    id = submit_as(ann, acme, terms_of("GL-1", all_year, 100))
    attach_named(ann, id, "a.pdf")
    verify_now(office, id)
    replacing =
      Server.certificates.attach(seen_by(ann, id), upload_of(contents_of("b.pdf"), "b.pdf"))
    _ = simulate(() => ann.post_call(replacing))
    address = if review_of(office, id) is :verified { "{id}" } else { "{id}/earlier/0" }
    expect office.get("/certificates/{address}").body == contents_of("a.pdf")
  })
}

test "after a restart, a job has the same shortfalls, and only for the same people" {
  play(() => {
    Crew { office, ann, bo, acme, .. } = Crew()
    job = add_job(office, acme, "Roof", "2027-12-30 2028-01-03", 900)
    base = add_verified(office, acme, terms_of("GL-1", all_year, 100))
    _ = add_verified(office, acme, terms_of("UM-1", all_year, 300, :umbrella(base)))
    kill()
    start([])
    expect stretches_of(ann, job) == [(:general, 2, 500), (:general, 3, 900)]
    expect bo.send(Server.jobs.list()).is_empty()
  })
}

test "a policy is submitted once, whatever the network does" with test_tabs {
  set_time_limit(3m)
  play(() => {
    ann = Crew().ann
    tab = ann.open_tab("/policies")
    fill_in_policy(tab, "GL-1")
    tab.set_network(each(:lost_request(1), :lost_reply(1), :repeat(5s)))
    tab.click("Submit for review")
    wait(45s)
    expect ann.send(Server.policies.list()).size == 1
    expect tab.is_visible("GL-1 Waiting for review")
  })
}

test "an open job shows the gap as soon as the subcontractor edits a policy" with test_tabs {
  set_time_limit(2m)
  play(() => {
    Crew { office, ann, acme, .. } = Crew()
    id = add_verified(office, acme, terms_of("GL-1", all_year, 100))
    tab = office.open_tab("/jobs/{add_job(office, acme, "Roof", all_year, 100)}")
    expect tab.is_visible("Roof Fully covered")
    edit_as(ann, id, terms_of("GL-1", all_year, 200))
    expect becomes_true(15s, () => tab.is_visible("Roof Short today"))
  })
}

test "a slow Verify that an edit overtakes is refused, and the office is told why" with test_tabs {
  set_time_limit(2m)
  play(() => {
    Crew { office, ann, acme, .. } = Crew()
    id = submit_as(ann, acme, terms_of("GL-1", all_year, 100))
    tab = office.open_tab("/policies/{id}")
    tab.set_network(:late_request(2s))
    tab.click("Verify")
    edit_as(ann, id, terms_of("GL-1", all_year, 9_000))
    expect becomes_true(
      15s,
      () => tab.has_text(css("body"), "This policy has changed since you saw it."),
    )
    expect review_of(office, id) is :waiting
  })
}
