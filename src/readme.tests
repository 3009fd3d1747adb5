// Follows the example in README.md, step by step. Change the two together.
import test_tabs { BrowserTab, open_tab }
import server/scenarios
import ./account { sign_in_by_form }
import ./main { play }
import ./screens { rows_in }

fn submit_and_verify(tab: BrowserTab, number: Str, first: Str, last: Str, over: Str? = none) {
  tab.click("Submit a policy")
  tab.type("Insurer", "Granite")
  tab.type("Policy number", number)
  if over is some(underlying) {
    tab.type("Kind", "Umbrella, on top of an ordinary policy")
    tab.type("Underlying policy", underlying)
  } else {
    tab.type("Type", "General liability")
  }

  tab.type("First day", first)
  tab.type("Last day", last)
  tab.type("Coverage limit", "$1,000,000")
  tab.click("Submit for review")
  tab.click("Verify")
  tab.click("Acme")
}

test "the example in README.md ends with the shortfall that it shows" with scenarios, test_tabs {
  set_time_limit(3m)
  play(() => {
    tab = open_tab("/")
    sign_in_by_form(tab, "admin", "a-password")
    tab.click("Subcontractors")
    tab.click("Add a subcontractor")
    tab.type("Company name", "Acme")
    tab.click("Add")
    tab.click("Acme")

    tab.click("Add a job")
    tab.type("Job name", "Roof")
    tab.type("First day", "2027-01-01")
    tab.type("Last day", "2027-12-31")
    tab.type("General liability", "$2,000,000")
    tab.click("Add")
    tab.click("Acme")

    submit_and_verify(tab, "GL-1", "2027-01-01", "2027-06-30")
    submit_and_verify(tab, "GL-2", "2027-07-01", "2027-12-31")
    gl_1 = "GL-1, General liability, Jan 1, 2027 – Jun 30, 2027"
    submit_and_verify(tab, "UM-1", "2027-01-01", "2027-12-31", over: gl_1)

    tab.click("Roof")
    expect rows_in(tab, ".gap-table", 6)
      == ["General liability | Jul 1, 2027 | Dec 31, 2027 | 184 | $1,000,000 | Gap ahead"]

    tab.click("Acme")
    gl_2 = "GL-2, General liability, Jul 1, 2027 – Dec 31, 2027"
    submit_and_verify(tab, "UM-1", "2027-01-01", "2027-12-31", over: gl_2)
    tab.click("Roof")
    expect tab.is_visible("Roof Fully covered")
  })
}
