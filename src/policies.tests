import test_tabs { BrowserTab, css }
import server/scenarios
import ./crew { Crew }
import ./fixtures { all_year, terms_of }
import ./jobs { rows_in }
import ./main { play }
import ./policy_changes { add_verified, seen_by, submit_as }

with scenarios

pub fn fill_in_policy(tab: BrowserTab, number: Str) {
  tab.click("Submit a policy")
  tab.type("Insurer", "Granite")
  tab.type("Policy number", number)
  tab.type("First day", "2027-01-01")
  tab.type("Last day", "2027-12-31")
  tab.type("Coverage limit", "$1,000,000")
}

test "a subcontractor submits an umbrella over one of their ordinary policies" with test_tabs {
  set_time_limit(2m)
  play(() => {
    Crew { ann, bo, acme, bolt, .. } = Crew()
    base = submit_as(ann, acme, terms_of("GL-1", all_year, 100))
    _ = submit_as(ann, acme, terms_of("UM-1", all_year, 100, :umbrella(base)))
    _ = submit_as(bo, bolt, terms_of("GL-9", all_year, 100))
    tab = ann.open_tab("/policies")
    fill_in_policy(tab, "UM-1")
    tab.type("Kind", "umbrella")
    choice = "GL-1, Jan 1, 2027 – Dec 31, 2027"
    expect tab.texts(css("select[required] option")) == ["Choose one", choice]
    tab.type("Underlying policy", choice)
    tab.click("Submit for review")
    expect tab.has_text(css("dialog"), "That insurer and number are already on file")
    tab.type("Policy number", "UM-2")
    tab.click("Submit for review")

    saved = ann.send(Server.policies.list())[2]
    expect saved.terms == terms_of("UM-2", all_year, 1_000_000, :umbrella(base))
    expect tab.address() == "/policies/{saved.id}"
  })
}

test "the list says how each policy stands, and the menu counts those that need you"
    with test_tabs {
  set_time_limit(2m)
  play(() => {
    Crew { office, ann, bo, acme, bolt } = Crew()
    old_one = add_verified(office, acme, terms_of("GL-1", "2026-03-01 2027-02-28", 1_000))
    _ = add_verified(office, acme, terms_of("UM-1", all_year, 2_000, :umbrella(old_one)))
    _ = add_verified(office, acme, terms_of("GL-2", "2027-03-01 2027-03-01", 3_000))
    wrong = submit_as(ann, acme, terms_of("GL-3", all_year, 4_000))
    office.send(Server.policy_changes.send_back(seen_by(office, wrong), "No."))
    for number in ["GL-8", "GL-9"] { _ = submit_as(bo, bolt, terms_of(number, all_year, 5_000)) }

    tab = ann.open_tab("/policies")
    expect rows_in(tab, ".policy-table", 4) == [
      "GL-3 Granite · Ordinary | $4,000 | Jan 1, 2027 – Dec 31, 2027 | Sent back",
      "UM-1 Granite · Umbrella over GL-1 | $2,000 | Jan 1, 2027 – Dec 31, 2027 | Verified, not counting",
      "GL-2 Granite · Ordinary | $3,000 | Mar 1, 2027 | Verified",
      "GL-1 Granite · Ordinary | $1,000 | Mar 1, 2026 – Feb 28, 2027 | Verified, expired",
    ]
    expect tab.texts(css("nav .badge")) == ["1"]

    desk = office.open_tab("/policies")
    expect desk.texts(css(".row-link")) == ["GL-8", "GL-9", "GL-3", "UM-1", "GL-2", "GL-1"]
    expect desk.texts(css("nav .badge")) == ["2"]
  })
}
