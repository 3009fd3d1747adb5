// An insurer cancels a policy in mid-term, and the office records its last covered day.
import test_tabs { BrowserTab, css }
import server/scenarios { TestClient, kill, start, wait }
import ../share/period { Day }
import ./crew { Crew }
import ./duplicates
import ./fixtures { all_year, day, million, terms_of }
import ./jobs
import ./main { play }
import ./policies
import ./policy_changes
import ./requests {
  add_cancelled, add_job, add_verified, attach_as, cancel_as, edit_as, review_and_entries, seen_by,
  stretches_of, submit_as, verify_now, withdraw_as,
}
import ./screens { download, fill_in_policy, rows_in }

with scenarios

const gl_1 = terms_of("GL-1", all_year, million)

fn cancellation_of(client: TestClient, id: Str) -> Day? {
  client.send(Server.policies.one(id)).policy.cancelled_after
}

// ## Recording one

test "the office changes the day or withdraws it, and the days come back with no new review" {
  play(() => {
    Crew { office, ann, acme, .. } = Crew()
    (job, id) = add_cancelled(office, acme)
    expect stretches_of(ann, job) == [(:general, 184, million)]
      and review_and_entries(ann, id) is (:verified, 3)

    // The second time, it isn't a change.
    for _ in 0..2 { cancel_as(office, id, "2027-09-30") }
    kill()
    start([])
    expect stretches_of(ann, job) == [(:general, 92, million)]
    withdraw_as(office, id)
    expect withdraw_as(office, id) fails e and e.message == "This policy isn't cancelled."
    expect stretches_of(ann, job).is_empty() and review_and_entries(ann, id) is (:verified, 5)
  })
}

test "an edit, a certificate or a review leaves the cancellation, whatever the dates become" {
  play(() => {
    Crew { office, ann, acme, .. } = Crew()
    (job, id) = add_cancelled(office, acme)
    attach_as(ann, seen_by(ann, id), "%PDF-1.4")
    office.send(Server.policy_changes.send_back(seen_by(office, id), "No."))
    for (dates, days_short) in [
      ("2027-01-01 2028-03-31", 184),
      ("2027-01-01 2027-05-31", 214),
      ("2027-07-01 2027-12-31", 365),
    ] {
      edit_as(ann, id, terms_of("GL-2", dates, million))
      verify_now(office, id)
      expect cancellation_of(ann, id) == day("2027-06-30")
      expect stretches_of(ann, job) == [(:general, days_short, million)]
    }

    withdraw_as(office, id)
    expect stretches_of(ann, job) == [(:general, 181, million)]
      and ann.get("/certificates/{id}").contains("PDF")
  })
}

test "a subcontractor can't record, change or withdraw a cancellation, or delete one with its policy" {
  play(() => {
    Crew { office, ann, acme, .. } = Crew()
    id = submit_as(ann, acme, gl_1)
    expect cancel_as(ann, id, "2027-06-30") fails e and e.kind is :forbidden
    cancel_as(office, id, "2027-06-30")
    expect cancel_as(ann, id, "2027-09-30") fails e and e.kind is :forbidden
    expect withdraw_as(ann, id) fails e and e.kind is :forbidden
    expect ann.send(Server.policy_changes.delete(seen_by(ann, id))) fails e and e.kind is :forbidden
    expect cancellation_of(ann, id) == day("2027-06-30")
    withdraw_as(office, id)
    ann.send(Server.policy_changes.delete(seen_by(ann, id)))
  })
}

test "each is refused if the policy has changed since the office saw it" {
  play(() => {
    Crew { office, ann, acme, .. } = Crew()
    job = add_job(office, acme, "Roof", all_year, million)
    id = add_verified(office, acme, gl_1)
    (seen, stale) = (seen_by(office, id), "changed_elsewhere")
    edit_as(ann, id, terms_of("GL-1", all_year, 2 * million))
    expect office.send(Server.policy_changes.cancel(seen, day("2027-06-30"))) fails e
      and e.code == stale
    cancel_as(office, id, "2027-06-30")
    expect review_and_entries(ann, id) is (:waiting, 4)
      and stretches_of(ann, job) == [(:general, 365, million)]

    seen_later = seen_by(office, id)
    edit_as(ann, id, gl_1)
    expect office.send(Server.policy_changes.cancel(seen_later, day("2027-09-30"))) fails e
      and e.code == stale
    expect office.send(Server.policy_changes.withdraw_cancellation(seen_later)) fails e
      and e.code == stale
  })
}

test "a package is cancelled once for each type" {
  play(() => {
    Crew { office, acme, .. } = Crew()
    job = add_job(office, acme, "Roof", all_year, million, auto: million)
    general = add_verified(office, acme, terms_of("PKG-1", all_year, million))
    _ = add_verified(office, acme, terms_of("PKG-1", all_year, million, :ordinary(:auto)))
    _ = add_verified(office, acme, terms_of("GL-2", "2027-04-01 2027-12-31", 750_000))
    cancel_as(office, general, "2027-03-31")
    expect stretches_of(office, job) == [(:general, 275, 250_000)]
  })
}

test "an umbrella stops and comes back with the policy under it, and keeps its own cancellation" {
  play(() => {
    Crew { office, ann, acme, .. } = Crew()
    job = add_job(office, acme, "Roof", all_year, 3 * million)
    base = add_verified(office, acme, gl_1)
    umbrella = add_verified(office, acme, terms_of("UM-1", all_year, 2 * million, :umbrella(base)))
    cancel_as(office, base, "2027-06-30")
    expect stretches_of(ann, job) == [(:general, 184, 3 * million)]
    withdraw_as(office, base)
    expect stretches_of(ann, job).is_empty() and review_and_entries(ann, umbrella) is (:verified, 2)

    cancel_as(office, umbrella, "2027-09-30")
    edit_as(ann, base, terms_of("GL-2", all_year, million))
    for id in [base, umbrella] { verify_now(office, id) }
    expect stretches_of(ann, job) == [(:general, 92, 2 * million)]
  })
}

// ## Reinstating

const reinstated = terms_of("GL-1", "2027-07-15 2027-12-31", million)

test "a cancelled policy's number is free for the later days" {
  play(() => {
    Crew { office, ann, acme, .. } = Crew()
    (job, _) = add_cancelled(office, acme)
    expect submit_as(ann, acme, terms_of("GL-1", "2027-06-30 2027-12-31", million)) fails e
      and e.message.contains("already on file")
    verify_now(office, submit_as(ann, acme, reinstated))
    gaps = ann.send(Server.jobs.one(job)).job.needs[0].shortfalls
    expect gaps.map(gap => gap.days) == [fixtures.period("2027-07-01 2027-07-14").days()]
    expect office.send(Server.policies.entered_twice()).is_empty()
    _ = submit_as(ann, acme, terms_of("GL-1", "2027-07-01 2027-07-14", million))
  })
}

test "days don't come back while a reinstatement has them, whatever either's review" {
  play(() => {
    Crew { office, ann, acme, .. } = Crew()
    (_, id) = add_cancelled(office, acme)
    again = submit_as(ann, acme, reinstated)
    if each(false, true) { edit_as(ann, id, terms_of("GL-1", all_year, 1)) }
    page = ann.send(Server.policies.one(id))
    expect withdraw_as(office, id) fails e and e.message == duplicates.restoring_refusal
    expect cancel_as(office, id, "2027-07-15") fails e and e.message == duplicates.restoring_refusal
    expect ann.send(Server.policies.one(id)) == page

    cancel_as(office, id, "2027-07-14")
    ann.send(Server.policy_changes.delete(seen_by(ann, again)))
    withdraw_as(office, id)
  })
}

test "an umbrella is entered again over the policy that follows, and then holds those days too" {
  play(() => {
    Crew { office, acme, .. } = Crew()
    job = add_job(office, acme, "Roof", all_year, 3 * million)
    (_, first) = add_cancelled(office, acme)
    second = add_verified(office, acme, terms_of("GL-2", "2027-07-01 2027-12-31", million))
    for id in [copy first, second] {
      _ = add_verified(office, acme, terms_of("UM-1", all_year, million, :umbrella(id)))
    }

    expect withdraw_as(office, first) fails e and e.message == duplicates.restoring_refusal
    expect stretches_of(office, job) == [(:general, 365, million)]
  })
}

// ## Screens

fn save_last_day(tab: BrowserTab, last_covered: Str) {
  tab.type("Last covered day", last_covered)
  tab.click("Save")
}

test "the office records a cancellation, which everyone sees, even after a restart" with test_tabs {
  set_time_limit(2m)
  play(() => {
    Crew { office, ann, acme, .. } = Crew()
    _ = add_job(office, acme, "Roof", all_year, million)
    id = submit_as(ann, acme, gl_1)
    desk = office.open_tab("/policies/{id}")
    desk.click("Verify")
    desk.click("Record a cancellation")
    save_last_day(desk, "2027-06-30")
    expect desk.is_visible("Cancelled after Jun 30, 2027") and desk.count(css("dialog")) == 0
    if each(false, true) {
      kill()
      start([])
    }

    tab = ann.open_tab("/policies/{id}")
    expect tab.is_visible("GL-1 Verified")
    expect tab.texts(css(".stats dd"))[2..5]
      == ["Jan 1, 2027", "Dec 31, 2027", "Cancelled after Jun 30, 2027"]
    expect tab.texts(css(".verdict"))
      == ["This counts only through its last covered day: Jan 1, 2027 – Jun 30, 2027."]
    expect tab.count(css(".verdict button")) == 0
    expect tab.texts(css(".history p")) == [
      "olga recorded a cancellation",
      "Last covered day: Jun 30, 2027",
      "olga verified it",
      "ann submitted it",
    ]
    tab.click("Gaps")
    expect rows_in(tab, ".gap-table", 7).map(row => Text(row.cut('|').1 else never))
      == [" General liability | Jul 1, 2027 | Dec 31, 2027 | 184 | $1,000,000 | Gap ahead"]
    expect download(tab)[1..] == ["Roof|Acme|General liability|2027-07-01|2027-12-31|184|1000000"]
  })
}

test "the last covered day is from the policy's first day to the day before its last"
    with test_tabs {
  set_time_limit(2m)
  play(() => {
    Crew { office, acme, .. } = Crew()
    job = add_job(office, acme, "Roof", all_year, million)
    id = add_verified(office, acme, gl_1)
    tab = office.open_tab("/policies/{id}")
    tab.click("Record a cancellation")
    save_last_day(tab, "")
    expect tab.count(css("dialog .field-error")) == 1
    for outside in ["2026-12-31", "2027-12-31"] {
      save_last_day(tab, outside)
      expect tab.texts(css("dialog .field-error"))
        == ["Choose a day from the policy's first day to the day before its last."]
    }

    expect review_and_entries(office, id) is (:verified, 2)
    save_last_day(tab, "2027-01-01")
    expect stretches_of(office, job) == [(:general, 364, million)]
      and tab.is_visible("GL-1 Verified, not counting")
    tab.click("Change the cancellation")
    expect tab.value("Last covered day") == "2027-01-01"
    save_last_day(tab, "2027-12-30")
    expect stretches_of(office, job) == [(:general, 1, million)]

    tab.click("Withdraw the cancellation")
    tab.click("Withdraw it")
    expect tab.is_visible("Record a cancellation") and tab.count(css(".cancelled")) == 0
    expect tab.texts(css(".history p"))[..4] == [
      "olga withdrew the cancellation",
      "The last covered day was Dec 30, 2027",
      "olga changed the cancellation",
      "Last covered day: Jan 1, 2027 → Dec 30, 2027",
    ]
  })
}

test "an edited policy's screen keeps the cancellation in what verifying it would do"
    with test_tabs {
  set_time_limit(2m)
  play(() => {
    Crew { office, ann, acme, .. } = Crew()
    (_, id) = add_cancelled(office, acme)
    edit_as(ann, id, terms_of("GL-1", "2027-01-01 2028-03-31", 2 * million))
    tab = office.open_tab("/policies/{id}")
    expect tab.is_visible("GL-1 Waiting for review")
      and tab.texts(css(".effects p")) == [
        "Roof",
        "Now: General liability is 365 days short, by up to $1,000,000",
        "Once verified: General liability is 184 days short, by up to $1,000,000",
      ]
    tab.click("Verify")
    expect tab.is_visible("GL-1 Verified") and tab.is_visible("Cancelled after Jun 30, 2027")
  })
}

test "an open form is stopped if the policy changes, and a withdrawal says why it's refused"
    with test_tabs {
  set_time_limit(2m)
  play(() => {
    Crew { office, ann, acme, .. } = Crew()
    id = add_verified(office, acme, gl_1)
    tab = office.open_tab("/policies/{id}")
    tab.click("Record a cancellation")
    edit_as(ann, id, terms_of("GL-1", all_year, 2 * million))
    wait(each(0s, 15s))
    save_last_day(tab, "2027-06-30")
    expect tab.has_text(css("dialog"), "has changed since") and cancellation_of(ann, id) is none
    tab.click("Save")
    expect tab.is_visible("Cancelled after Jun 30, 2027")

    _ = submit_as(ann, acme, reinstated)
    tab.click("Withdraw the cancellation")
    tab.click("Withdraw it")
    expect tab.has_text(css("body"), duplicates.restoring_refusal)
  })
}

test "a screen says which days a cancellation leaves, for an umbrella too" with test_tabs {
  set_time_limit(2m)
  play(() => {
    Crew { office, ann, acme, .. } = Crew()
    (_, base) = add_cancelled(office, acme)
    umbrella = add_verified(office, acme, terms_of("UM-1", all_year, million, :umbrella(base)))
    for (dates, of_base, of_umbrella) in [
      (
        "2027-02-01 2027-05-31",
        "This counts on every one of its days.",
        "This counts on the uncancelled days that it shares with GL-1: Feb 1, 2027 – May 31, 2027.",
      ),
      (
        "2027-07-01 2027-12-31",
        "This never counts, since it starts after its last covered day.",
        "This never counts, since it shares no uncancelled day with GL-1.",
      ),
    ] {
      edit_as(ann, base, terms_of("GL-1", dates, million))
      verify_now(office, base)
      expect ann.open_tab("/policies/{base}").is_visible(of_base)
      expect ann.open_tab("/policies/{umbrella}").is_visible(of_umbrella)
    }
  })
}

test "each list of policies gives the last covered day" with test_tabs {
  set_time_limit(2m)
  play(() => {
    Crew { office, ann, acme, .. } = Crew()
    _ = add_cancelled(office, acme)
    _ = submit_as(ann, acme, reinstated)
    tab = ann.open_tab("/policies")
    for list in [copy tab, office.open_tab("/subcontractors/{acme}")] {
      expect rows_in(list, ".policy-table", 5) == [
        "GL-1 Granite · Ordinary | General liability | $1,000,000 | Jul 15, 2027 – Dec 31, 2027 | Waiting for review",
        "GL-1 Granite · Ordinary | General liability | $1,000,000 | Jan 1, 2027 – Dec 31, 2027 Cancelled after Jun 30, 2027 | Verified",
      ]
    }

    fill_in_policy(tab, "UM-1")
    tab.type("Kind", "umbrella")
    expect tab.texts(css("select[required] option"))[1..] == [
      "GL-1, General liability, Jul 15, 2027 – Dec 31, 2027",
      "GL-1, General liability, Jan 1, 2027 – Dec 31, 2027. Cancelled after Jun 30, 2027",
    ]
  })
}
