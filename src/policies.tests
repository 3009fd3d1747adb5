import test_tabs { BrowserTab, css }
import server/scenarios { becomes_true }
import ./crew { Crew }
import ./fixtures { all_year, terms_of }
import ./main { play }
import ./policy_changes
import ./requests { add_job, add_verified, edit_as, seen_by, stretches_of, submit_as, verify_now }
import ./screens { fill_in_policy, rows_in }

with scenarios

// This release can't save a duplicate, so old_data.tests has those that are found.
test "another number, or another subcontractor's policy, isn't listed as a duplicate" {
  play(() => {
    Crew { office, acme, bolt, .. } = Crew()
    for (company_id, number) in [(copy acme, "GL-1"), (copy acme, "GL-2"), (bolt, "GL-1")] {
      _ = add_verified(office, company_id, terms_of(number, all_year, 100))
    }

    expect office.send(Server.policies.entered_twice()).is_empty()
  })
}

test "a subcontractor submits an umbrella over one of their ordinary policies" with test_tabs {
  set_time_limit(2m)
  play(() => {
    Crew { ann, bo, acme, bolt, .. } = Crew()
    base = submit_as(ann, acme, terms_of("GL-1", all_year, 100))
    _ = submit_as(ann, acme, terms_of("UM-1", all_year, 100, :umbrella(base)))
    _ = submit_as(bo, bolt, terms_of("GL-9", all_year, 100))
    tab = ann.open_tab("/policies")
    fill_in_policy(tab, "UM-1")
    tab.type("Kind", "umbrella")
    choice = "GL-1, General liability, Jan 1, 2027 – Dec 31, 2027"
    expect tab.texts(css("select[required] option")) == ["Choose one", choice]
    tab.type("Underlying policy", choice)
    tab.click("Submit for review")
    expect tab.has_text(css("dialog"), "That number is already on file")
    tab.type("Policy number", "UM-2")
    tab.click("Submit for review")

    saved = ann.send(Server.policies.list())[2]
    expect saved.terms == terms_of("UM-2", all_year, 1_000_000, :umbrella(base))
    expect tab.address() == "/policies/{saved.id}"
  })
}

test "the list says how each policy stands, and the menu counts those that need you"
    with test_tabs {
  set_time_limit(2m)
  play(() => {
    Crew { office, ann, bo, acme, bolt } = Crew()
    old_one = add_verified(office, acme, terms_of("GL-1", "2026-03-01 2027-02-28", 1_000))
    _ = add_verified(office, acme, terms_of("UM-1", all_year, 2_000, :umbrella(old_one)))
    _ = add_verified(office, acme, terms_of("GL-2", "2027-03-01 2027-03-01", 3_000))
    wrong = submit_as(ann, acme, terms_of("GL-3", all_year, 4_000))
    office.send(Server.policy_changes.send_back(seen_by(office, wrong), "No."))
    for number in ["GL-8", "GL-9"] { _ = submit_as(bo, bolt, terms_of(number, all_year, 5_000)) }

    tab = ann.open_tab("/policies")
    expect rows_in(tab, ".policy-table", 5) == [
      "GL-3 Granite · Ordinary | General liability | $4,000 | Jan 1, 2027 – Dec 31, 2027 | Sent back",
      "UM-1 Granite · Umbrella over GL-1 | General liability | $2,000 | Jan 1, 2027 – Dec 31, 2027 | Verified, not counting",
      "GL-2 Granite · Ordinary | General liability | $3,000 | Mar 1, 2027 | Verified",
      "GL-1 Granite · Ordinary | General liability | $1,000 | Mar 1, 2026 – Feb 28, 2027 | Verified, expired",
    ]
    expect tab.texts(css("nav .badge")) == ["1"]

    desk = office.open_tab("/policies")
    expect desk.texts(css(".row-link")) == ["GL-8", "GL-9", "GL-3", "UM-1", "GL-2", "GL-1"]
    expect desk.texts(css("nav .badge")) == ["2"]
    for each_tab in [tab, desk] { each_tab.click("Jobs") }
    expect tab.is_visible("The office sent back 1 policy")
      and desk.is_visible("2 policies to review")
  })
}

test "the office sends a policy back, and verifies it once it's mended" with test_tabs {
  set_time_limit(2m)
  play(() => {
    Crew { office, ann, acme, .. } = Crew()
    address = "/policies/{submit_as(ann, acme, terms_of("GL-1", all_year, 1_000))}"
    (desk, van) = (office.open_tab(address), ann.open_tab(address))
    expect not van.is_visible("Verify")
      and not van.is_visible("Send back")
      and van.is_visible("Delete")
    desk.click("Send back")
    desk.type("What's wrong?", "The limit is $2,000.")
    desk.click("Send it back")
    expect becomes_true(15s, () => van.has_text(css(".verdict"), "“The limit is $2,000.”"))

    van.click("Edit")
    van.type("Coverage limit", "2000")
    van.click("Save")
    expect becomes_true(15s, () => desk.is_visible("GL-1 Waiting for review"))
    expect desk.texts(css(".stats dd"))
      == ["$2,000", "General liability", "Jan 1, 2027", "Dec 31, 2027", "Ordinary"]

    // The terms changed under Olga's eyes, so her first press only points that out.
    desk.click("Verify")
    expect desk.has_text(css("body"), "has changed since")
      and desk.is_visible("GL-1 Waiting for review")
    desk.click("Verify")
    expect becomes_true(15s, () => van.is_visible("GL-1 Verified")) and not van.is_visible("Delete")
    van.click("Edit")
    expect van.has_text(css("dialog"), "Any change removes its verification")
  })
}

test "Renew suggests dates that leave no gap, and the old policy stays verified" with test_tabs {
  set_time_limit(2m)
  play(() => {
    Crew { office, ann, acme, .. } = Crew()
    job = add_job(office, acme, "Roof", "2027-12-01 2028-01-10", 100)
    tab = ann.open_tab("/policies/{add_verified(office, acme, terms_of("GL-1", all_year, 100))}")
    tab.click("Renew")
    tab.click("Submit for review")
    expect tab.texts(css(".stats dd"))
      == ["$100", "General liability", "Jan 1, 2028", "Dec 31, 2028", "Ordinary"]
    expect stretches_of(ann, job) == [(:general, 10, 100)]
    verify_now(office, ann.send(Server.policies.list())[1].id)
    expect stretches_of(ann, job).is_empty()
  })
}

test "an umbrella's screen says when it counts, and the policy under it can't be deleted"
    with test_tabs {
  set_time_limit(2m)
  play(() => {
    Crew { office, ann, acme, .. } = Crew()
    base = submit_as(ann, acme, terms_of("GL-1", "2026-07-01 2027-06-30", 100))
    tab = office.open_tab(
      "/policies/{add_verified(office, acme, terms_of("UM-1", all_year, 100, :umbrella(base)))}"
    )
    expect tab.is_visible("This doesn't count until GL-1 is verified too.")
    tab.click("GL-1")
    tab.click("Verify")
    tab.click("Delete")
    tab.click("Delete the policy")
    expect tab.has_text(css("body"), "An umbrella sits on this policy.")
    tab.click("UM-1")
    expect tab.has_text(css(".verdict"), "shares with GL-1: Jan 1, 2027 – Jun 30, 2027.")
    tab.click("Delete")
    tab.click("Delete the policy")
    expect tab.texts(css(".row-link")) == ["GL-1"]
  })
}

test "the history says who did what, and just what an edit changed" with test_tabs {
  set_time_limit(2m)
  play(() => {
    Crew { office, ann, acme, .. } = Crew()
    _ = submit_as(office, acme, terms_of("GL-0", all_year, 1_000))
    id = submit_as(ann, acme, terms_of("GL-1", all_year, 1_000))
    verify_now(office, id)
    edit_as(ann, id, terms_of("GL-1", "2027-01-01 2028-01-31", 2_000))
    office.send(Server.policy_changes.send_back(seen_by(office, id), "No."))
    tab = ann.open_tab("/policies/{id}")
    expect tab.texts(css(".history p")) == [
      "olga sent it back",
      "“No.”",
      "ann edited it",
      "Last day: Dec 31, 2027 → Jan 31, 2028",
      "Limit: $1,000 → $2,000",
      "olga verified it",
      "ann submitted it",
    ]
  })
}

test "a policy's screen says what verifying it, and nothing else, would do" with test_tabs {
  set_time_limit(2m)
  play(() => {
    Crew { office, ann, acme, bolt, .. } = Crew()
    _ = add_job(office, acme, "Porch", "2027-03-01 2027-03-10", 100)
    _ = add_job(office, acme, "Barn", "2027-12-31 2028-01-01", 250)
    _ = add_job(office, acme, "Deck", "2027-01-01 2027-01-01", 250)
    _ = add_job(office, acme, "Shed", "2028-01-01 2028-01-02", 100)
    _ = add_job(office, bolt, "Panel", all_year, 100)
    _ = submit_as(ann, acme, terms_of("GL-2", all_year, 900))
    tab = office.open_tab("/policies/{submit_as(ann, acme, terms_of("GL-1", all_year, 100))}")
    expect tab.texts(css(".effects li")) == [
      "Porch Now: General liability is 10 days short, by up to $100 Once verified: General liability is fully covered",
      "Barn Now: General liability is 2 days short, by up to $250 Once verified: General liability is 2 days short, by up to $250",
      "Deck Now: General liability is 1 day short, by up to $250 Once verified: General liability is 1 day short, by up to $150",
    ]
    tab.click("Verify")
    expect tab.texts(css(".effects li")) == [
      "Porch Now: General liability is fully covered",
      "Barn Now: General liability is 2 days short, by up to $250",
      "Deck Now: General liability is 1 day short, by up to $150",
    ]
  })
}
