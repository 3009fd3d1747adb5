import test_tabs { css }
import server/scenarios { TestClient }
import ./account { joined, signed_in }
import ./main { play }

with scenarios

pub fn add_company(office: TestClient, name: Str, trade: Str = "") -> Text {
  office.send(Server.companies.add(CompanyDetails { name, trade }))
}

test "the office adds subcontractors, but not two with one name" with test_tabs {
  play(() => {
    tab = signed_in("admin").open_tab("/subcontractors")
    for name in ["Bolt Electric", "Acme Roofing", " acme roofing"] {
      tab.click("Add a subcontractor")
      tab.type("Company name", name)
      tab.click("Add")
    }

    expect tab.is_visible("There's already a subcontractor with that name.")
    tab.click("Cancel")
    expect tab.texts(css("tbody tr > :first-child")) == ["Acme Roofing", "Bolt Electric"]
  })
}

test "nobody else can list, add or rename subcontractors" {
  play(() => {
    (id, ann) = (add_company(signed_in("admin"), "Acme"), joined("ann"))
    (saved, mine) =
      (CompanyDetails { name: "Acme", trade: "" }, CompanyDetails { name: "Mine", trade: "" })
    expect ann.send(Server.companies.list()) fails e and e.message == "Only the office can do that."
    expect ann.send(Server.companies.add(mine)) fails e and e.kind is :forbidden
    expect ann.send(Server.companies.update(id, Edit.of(saved, mine))) fails e
      and e.kind is :forbidden
  })
}
