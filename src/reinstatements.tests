// A cancelled policy is submitted again, and its screen warns whoever would verify it.
import test_tabs { BrowserTab, css }
import server/scenarios { becomes_true }
import ../share/amount { Amount }
import ../share/terms { Terms }
import ./crew { Crew }
import ./fixtures { all_year, million, terms_of }
import ./main { play }
import ./policy_changes
import ./requests {
  add_cancelled, add_verified, cancel_as, edit_as, review_and_entries, seen_by, stretches_of,
  submit_as, withdraw_as,
}

with scenarios

const from_july = "2027-07-01 2027-12-31"

fn warning(number: Str, last_covered: Str) -> Text {
  "{number} was cancelled after {last_covered}. This entry has its number and type, and runs past that day. Check with the insurer that the policy was reinstated."
}

fn warnings_in(tab: BrowserTab) -> List<Text> { tab.texts(css("main .alert")) }

test "an entry that brings a cancelled policy back has a warning, unless it's verified"
    with test_tabs {
  set_time_limit(2m)
  play(() => {
    Crew { office, ann, acme, .. } = Crew()
    (job, cancelled) = add_cancelled(office, acme)
    terms = Terms { ..terms_of("gl 1", from_july, million), insurer: "Harbor" }
    id = submit_as(ann, acme, terms)
    tab = office.open_tab("/policies/{id}")
    for screen in [copy tab, ann.open_tab("/policies/{id}")] {
      expect warnings_in(screen) == [warning("GL-1", "Jun 30, 2027")]
      expect screen.attribute(css("main .alert a"), "href") == "/policies/{cancelled}"
    }

    expect stretches_of(ann, job) == [(:general, 184, million)]
    tab.click("Verify")
    expect stretches_of(ann, job).is_empty() and warnings_in(tab).is_empty()
    edit_as(ann, id, Terms { ..terms, limit: Amount { dollars: 2 * million } })
    expect becomes_true(15s, () => warnings_in(tab) == [warning("GL-1", "Jun 30, 2027")])
  })
}

test "only a later entry with the same subcontractor, number and type has the warning"
    with test_tabs {
  set_time_limit(2m)
  play(() => {
    Crew { office, ann, bo, acme, bolt } = Crew()
    (_, cancelled) = add_cancelled(office, acme)
    next_year = submit_as(ann, acme, terms_of("GL-1", "2028-01-01 2028-12-31", million))
    edit_as(ann, cancelled, terms_of("GL-1", all_year, 2 * million))
    tab = office.open_tab("/")
    for id in [
      submit_as(ann, acme, terms_of("GL-1", "2026-01-01 2026-12-31", million)),
      submit_as(ann, acme, terms_of("GL-2", from_july, million)),
      submit_as(ann, acme, terms_of("GL-1", from_july, million, :ordinary(:auto))),
      submit_as(bo, bolt, terms_of("GL-1", all_year, million)),
      copy cancelled,
    ] {
      tab.visit("/policies/{id}")
      expect tab.has_text(css("h1"), "Waiting for review") and warnings_in(tab).is_empty()
    }

    tab.visit("/policies/{next_year}")
    expect warnings_in(tab) == [warning("GL-1", "Jun 30, 2027")]
    withdraw_as(office, cancelled)
    expect becomes_true(15s, () => warnings_in(tab).is_empty())
  })
}

test "an entry that was sent back warns of each cancellation, even as an umbrella" with test_tabs {
  set_time_limit(2m)
  play(() => {
    Crew { office, ann, acme, .. } = Crew()
    _ = add_cancelled(office, acme)
    cancel_as(office, submit_as(ann, acme, terms_of("GL 1", from_july, million)), "2027-09-30")
    base = submit_as(ann, acme, terms_of("GL-2", all_year, million))
    id = submit_as(ann, acme, terms_of("GL-1", "2027-10-01 2027-10-01", million, :umbrella(base)))
    office.send(Server.policy_changes.send_back(seen_by(office, id), "No."))
    expect warnings_in(ann.open_tab("/policies/{id}"))
      == [warning("GL-1", "Jun 30, 2027"), warning("GL 1", "Sep 30, 2027")]
  })
}

test "an entry that's cancelled itself still warns of a later cancellation, by its dates"
    with test_tabs {
  set_time_limit(2m)
  play(() => {
    Crew { office, ann, acme, .. } = Crew()
    (job, first) = add_cancelled(office, acme)
    second = add_verified(office, acme, terms_of("GL-1", from_july, million))
    cancel_as(office, second, "2027-09-30")
    edit_as(ann, first, terms_of("GL-1", all_year, 2 * million))
    expect warnings_in(ann.open_tab("/policies/{first}")) == [warning("GL-1", "Sep 30, 2027")]
    expect stretches_of(ann, job) == [(:general, 181, million), (:general, 92, million)]
  })
}

test "the warning follows the cancelled entry's number, and adds nothing to a history"
    with test_tabs {
  set_time_limit(2m)
  play(() => {
    Crew { office, ann, acme, .. } = Crew()
    (_, first) = add_cancelled(office, acme)
    second = submit_as(ann, acme, terms_of("GL-1", from_july, million))
    tab = ann.open_tab("/policies/{second}")
    expect warnings_in(tab) == [warning("GL-1", "Jun 30, 2027")]
    edit_as(ann, first, terms_of("GL-2", all_year, million))
    expect becomes_true(15s, () => warnings_in(tab).is_empty())
    edit_as(ann, first, terms_of("GL-1", all_year, million))
    expect becomes_true(15s, () => warnings_in(tab) == [warning("GL-1", "Jun 30, 2027")])
    expect review_and_entries(ann, second) is (:waiting, 1)
  })
}
