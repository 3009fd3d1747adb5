// Each type of coverage is required and counted by itself.
import test_tabs { css }
import server/scenarios
import ../share/coverage_type { CoverageType }
import ../share/terms { Terms }
import ./crew { Crew }
import ./fixtures { all_year, terms_of }
import ./jobs { rows_in }
import ./main { play }
import ./policies { fill_in_policy }
import ./policy_changes { add_verified, edit_as, seen_by, submit_as, verify_now }
import ./umbrellas { standing_of }

with scenarios

fn ordinary(number: Str, coverage_type: CoverageType, limit: Int, dates: Str = all_year) -> Terms {
  terms_of(number, dates, limit, :ordinary(coverage_type))
}

fn umbrella_over(id: Str, number: Str = "UM-1") -> Terms {
  terms_of(number, all_year, 2_000_000, :umbrella(id))
}

// ## A policy's type

test "an ordinary policy's type has to be chosen, and Renew keeps it" with test_tabs {
  set_time_limit(2m)
  play(() => {
    ann = Crew().ann
    tab = ann.open_tab("/policies")
    tab.click("Submit a policy")
    expect tab.value("Kind") == "ordinary" and tab.value("Type") == ""
    expect tab.texts(css("select[required] option")) == [
      "Choose one",
      "General liability",
      "Auto liability",
      "Workers' compensation",
      "Professional liability",
    ]
    tab.click("Cancel")
    fill_in_policy(tab, "AU-1")
    tab.type("Type", "Choose one")
    tab.click("Submit for review")
    expect tab.count(css("dialog .field-error")) == 1
    expect ann.send(Server.policies.list()).is_empty()

    tab.type("Type", "Auto liability")
    tab.click("Submit for review")
    tab.click("Renew")
    expect tab.value("Type") == "auto"
    tab.click("Submit for review")
    expect ann.send(Server.policies.list()).map(it => it.coverage_type.name) == ["auto", "auto"]
  })
}

// A page that was opened before an upgrade would send the first of these.
test "the server itself refuses an ordinary policy with no type" {
  play(() => {
    Crew { ann, acme, .. } = Crew()
    for (kind, status) in [
      (`"kind": "ordinary",`, 400),
      ("", 400),
      (`"kind": {"ordinary": "flood"},`, 400),
      (`"kind": {"ordinary": "auto"},`, 200),
    ] {
      body = """
        \{"company_id": "{acme}", "terms": \{
          "insurer": "Granite", "number": "AU-1", {kind} "limit": "1",
          "period": \{"first_day": "2027-01-01", "last_day": "2027-12-31"}
        }}
        """
      expect ann.post("/_calls/policy_changes/submit", body).status() == status
    }
  })
}

test "an umbrella shows the type of the policy under it" with test_tabs {
  set_time_limit(2m)
  play(() => {
    Crew { ann, acme, .. } = Crew()
    base = submit_as(ann, acme, ordinary("WC-1", :workers, 100))
    tab = ann.open_tab("/policies/{submit_as(ann, acme, umbrella_over(base))}")
    expect tab.has_text(css(".stats"), "Workers' compensation")
    tab.click("Policies")
    expect rows_in(tab, ".policy-table", 5).map(row => Text(row.split_text(" | ").list()[1]))
      == ["Workers' compensation", "Workers' compensation"]
  })
}

// ## Changing a type

test "a new type is one edit of the policy and of its umbrella, and both histories give both types"
    with test_tabs {
  set_time_limit(2m)
  play(() => {
    Crew { office, ann, acme, .. } = Crew()
    base = add_verified(office, acme, ordinary("P-1", :general, 1_000_000))
    umbrella = add_verified(office, acme, umbrella_over(base))
    seen = seen_by(office, umbrella)
    number = each("P-1", "P-2")
    tab = ann.open_tab("/policies/{base}")
    tab.click("Edit")
    tab.type("Type", "Auto liability")
    tab.type("Policy number", number)
    tab.click("Save")
    for id in [base, copy umbrella] { expect standing_of(ann, id) is (:waiting, 3) }
    expect office.send(Server.policy_changes.verify(seen)) fails e and e.code == "changed_elsewhere"

    types = "Type: General liability → Auto liability"
    expect tab.texts(css(".history li:first-child p")).join("; ")
      == if number == "P-1" {
        "ann edited it; {types}"
      } else {
        "ann edited it; {types}; Number: P-1 → P-2"
      }

    verify_now(office, umbrella)
    expect standing_of(ann, umbrella) is (:verified, 4)
    tab.visit("/policies/{umbrella}")
    expect tab.texts(css(".history li:nth-child(2) p")).join("; ")
      == if number == "P-1" {
        "ann changed the policy under it; {types}"
      } else {
        "ann changed the policy under it; Granite P-1 → Granite P-2; {types}"
      }
  })
}

test "an umbrella that's moved onto another type has both in its history, whatever happens later"
    with test_tabs {
  set_time_limit(2m)
  play(() => {
    Crew { office, ann, acme, .. } = Crew()
    general = submit_as(ann, acme, ordinary("GL-1", :general, 100))
    auto = submit_as(ann, acme, ordinary("AU-1", :auto, 100))
    umbrella = add_verified(office, acme, umbrella_over(general))
    edit_as(ann, umbrella, umbrella_over(auto))
    ann.send(Server.policy_changes.delete(seen_by(ann, general)))
    tab = ann.open_tab("/policies/{umbrella}")
    expect tab.texts(css(".history li:first-child p")) == [
      "ann edited it",
      "Type: General liability → Auto liability",
      "Moved to another underlying policy",
    ]

    // If it's made an ordinary policy, it needs a type of its own.
    tab.click("Edit")
    tab.type("Kind", "ordinary")
    tab.click("Save")
    expect tab.count(css("dialog .field-error")) == 1
    tab.type("Type", "Auto liability")
    tab.click("Save")
    expect tab.texts(css(".history li:first-child p"))
      == ["ann edited it", "Kind: umbrella → ordinary"]
  })
}
