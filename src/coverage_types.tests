// Each type of coverage is required and counted by itself.
import test_tabs { css }
import server/scenarios
import ../share/coverage_type { CoverageType }
import ../share/terms { Terms }
import ./crew { Crew }
import ./fixtures { all_year, terms_of }
import ./jobs { rows_in }
import ./main { play }
import ./policies { fill_in_policy }
import ./policy_changes { submit_as }

with scenarios

fn ordinary(number: Str, coverage_type: CoverageType, limit: Int, dates: Str = all_year) -> Terms {
  terms_of(number, dates, limit, :ordinary(coverage_type))
}

fn umbrella_over(id: Str, number: Str = "UM-1") -> Terms {
  terms_of(number, all_year, 2_000_000, :umbrella(id))
}

// ## A policy's type

test "an ordinary policy's type has to be chosen, and Renew keeps it" with test_tabs {
  set_time_limit(2m)
  play(() => {
    ann = Crew().ann
    tab = ann.open_tab("/policies")
    tab.click("Submit a policy")
    expect tab.value("Kind") == "ordinary" and tab.value("Type") == ""
    expect tab.texts(css("select[required] option")) == [
      "Choose one",
      "General liability",
      "Auto liability",
      "Workers' compensation",
      "Professional liability",
    ]
    tab.click("Cancel")
    fill_in_policy(tab, "AU-1")
    tab.type("Type", "Choose one")
    tab.click("Submit for review")
    expect tab.count(css("dialog .field-error")) == 1
    expect ann.send(Server.policies.list()).is_empty()

    tab.type("Type", "Auto liability")
    tab.click("Submit for review")
    tab.click("Renew")
    expect tab.value("Type") == "auto"
    tab.click("Submit for review")
    expect ann.send(Server.policies.list()).map(it => it.coverage_type.name) == ["auto", "auto"]
  })
}

// A page that was opened before an upgrade would send the first of these.
test "the server itself refuses an ordinary policy with no type" {
  play(() => {
    Crew { ann, acme, .. } = Crew()
    for (kind, status) in [
      (`"kind": "ordinary",`, 400),
      ("", 400),
      (`"kind": {"ordinary": "flood"},`, 400),
      (`"kind": {"ordinary": "auto"},`, 200),
    ] {
      body = """
        \{"company_id": "{acme}", "terms": \{
          "insurer": "Granite", "number": "AU-1", {kind} "limit": "1",
          "period": \{"first_day": "2027-01-01", "last_day": "2027-12-31"}
        }}
        """
      expect ann.post("/_calls/policy_changes/submit", body).status() == status
    }
  })
}

test "an umbrella shows the type of the policy under it" with test_tabs {
  set_time_limit(2m)
  play(() => {
    Crew { ann, acme, .. } = Crew()
    base = submit_as(ann, acme, ordinary("WC-1", :workers, 100))
    tab = ann.open_tab("/policies/{submit_as(ann, acme, umbrella_over(base))}")
    expect tab.has_text(css(".stats"), "Workers' compensation")
    tab.click("Policies")
    expect rows_in(tab, ".policy-table", 5).map(row => Text(row.split_text(" | ").list()[1]))
      == ["Workers' compensation", "Workers' compensation"]
  })
}
