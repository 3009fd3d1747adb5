import test_tabs { css }
import server/scenarios { TestClient }
import ./account { joined, signed_in }
import ./crew { Crew }
import ./fixtures { all_year, look_alikes, terms_of }
import ./main { play }
import ./requests { add_company, add_job, add_verified }
import ./screens { fill_in_policy, rows_in }

with scenarios

test "the office adds subcontractors, but not two with one name" with test_tabs {
  set_time_limit(2m)
  play(() => {
    tab = signed_in("admin").open_tab("/subcontractors")
    for name in ["Bolt Electric", "Acme Roofing", " acme roofing"] {
      tab.click("Add a subcontractor")
      tab.type("Company name", name)
      tab.click("Add")
    }

    expect tab.is_visible("There's already a subcontractor with that name.")
    tab.click("Cancel")
    expect tab.texts(css("tbody tr > :first-child")) == ["Acme Roofing", "Bolt Electric"]
  })
}

test "a subcontractor isn't made new by a doubled or a no-break space" {
  play(() => {
    office = signed_in("admin")
    _ = add_company(office, "Acme Roofing")
    for name in ["Acme  Roofing", "Acme\u{a0}Roofing"] {
      expect add_company(office, name) fails e and e.message.starts_with("There's already")
    }
  })
}

test "no other way to write a name makes a different subcontractor, by adding or by renaming" {
  set_time_limit(2m)
  id = each("new", "bolt")
  for (one, other) in look_alikes() {
    var db = State {}
    db.companies.put("first", Company { name: one, trade: "" })
    db.companies.put("bolt", Company { name: "Bolt", trade: "" })
    expect save(edit db, id, CompanyDetails { name: other, trade: "" }) fails e
      and e.message.starts_with("There's already")
  }
}

test "a subcontractor can respell its own name, or keep one that an earlier release let in" {
  var db = State {}
  for name in ["A-1", "A 1", "Bolt"] { db.companies.put(name, Company { name, trade: "" }) }
  save(edit db, "A 1", CompanyDetails { name: "A 1", trade: "Roofing" })
  save(edit db, "Bolt", CompanyDetails { name: "B.O.L.T.", trade: "" })
  expect find(db, "A 1").trade == "Roofing" and find(db, "Bolt").name == "B.O.L.T."
}

test "nobody else can list, add or rename subcontractors" {
  play(() => {
    (id, ann) = (add_company(signed_in("admin"), "Acme"), joined("ann"))
    (saved, mine) =
      (CompanyDetails { name: "Acme", trade: "" }, CompanyDetails { name: "Mine", trade: "" })
    expect ann.send(Server.companies.list()) fails e and e.message == "Only the office can do that."
    expect ann.send(Server.companies.add(mine)) fails e and e.kind is :forbidden
    expect ann.send(Server.companies.update(id, Edit.of(saved, mine))) fails e
      and e.kind is :forbidden
  })
}

test "the list counts each one's open jobs, and those with a short day still to come"
    with test_tabs {
  set_time_limit(2m)
  play(() => {
    Crew { office, acme, .. } = Crew()
    _ = add_verified(office, acme, terms_of("GL-1", all_year, 100))
    for dates in ["2026-01-01 2026-12-31", "2026-12-01 2027-03-01", "2027-12-01 2028-01-01"] {
      _ = add_job(office, acme, "Roof", dates, 100)
    }

    expect rows_in(office.open_tab("/subcontractors"), "main", 4)
      == ["Acme | Roofing | 2 | 1", "Bolt | Electrical | 0 | 0"]
  })
}

test "whatever the office adds on a subcontractor's screen is that one's" with test_tabs {
  set_time_limit(2m)
  play(() => {
    Crew { office, acme, bolt, .. } = Crew()
    _ = add_job(office, acme, "Roof", all_year, 100)
    tab = office.open_tab("/subcontractors/{bolt}")
    tab.click("Edit")
    tab.type("Company name", "Bolt & Co")
    tab.click("Save")

    tab.click("Invite someone")
    tab.type("Their name", "Cy")
    tab.type("Their email", "cy@example.com")
    tab.click("Invite")
    expect tab.texts(css("main li")) == ["bo bo@example.com", "Cy Invited cy@example.com"]

    fill_in_policy(tab, "GL-1")
    tab.click("Submit for review")
    tab.click("Bolt & Co")
    tab.click("Add a job")
    tab.type("Job name", "Panel")
    tab.type("First day", "2027-04-01")
    tab.type("Last day", "2027-04-02")
    tab.type("General liability", "5")
    tab.click("Add")
    tab.click("Bolt & Co")
    expect tab.texts(css(".row-link")) == ["Panel", "GL-1"]
  })
}
