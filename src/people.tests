import test_tabs { BrowserTab, css }
import server/scenarios { TestClient, anonymous, checkpoint }
import ./account { joined, mailed_code, signed_in }
import ./crew { Crew }
import ./fixtures { all_year }
import ./jobs
import ./main { play }
import ./people
import ./requests { add_company, add_job }
import ./reset
import ./roles { Role }

// Returns someone whom the admin has invited, and their account's id.
pub fn invited(name: Str, role: Role = :member, company_id: Text? = none) -> (TestClient, Text) {
  (admin, since) = (signed_in("admin"), checkpoint())
  admin.send(Server.people.invite(Invitation {
    name,
    email: "{name}@example.com",
    role,
    company_id,
  }))

  anonymous().send(Server.reset.set_password(mailed_code(name, since), "a-password"))
  (signed_in(name), id_of(admin, name))
}

pub fn id_of(staff: TestClient, name: Str) -> Text {
  everyone = staff.send(Server.people.list())
  copy (everyone.first_where(it => it.email == "{name}@example.com") else panic("not listed")).id
}

test "an admin invites someone as staff, demotes them, and disables them"
    with scenarios, test_tabs {
  set_time_limit(2m)
  play(() => {
    (office, since) = (signed_in("admin").open_tab("/account"), checkpoint())
    office.click("People")
    office.click("Invite someone")
    office.type("Their name", "ann")
    office.type("Their email", "ann@example.com")
    office.type("Their role", "Office")
    office.click("Invite")
    anonymous().send(Server.reset.set_password(mailed_code("ann", since), "a-password"))

    ann = signed_in("ann")
    expect ann.send(Server.people.list()).size == 2
    office.click("Change ann@example.com")
    office.click("Change role to Subcontractor")
    office.click("Change the role")
    expect ann.send(Server.people.list()) fails e and e.kind is :forbidden
    office.click("Change ann@example.com")
    office.click("Disable")
    expect ann.send(Server.people.list()) fails e and e.kind is :signed_out
  })
}

test "staff can't give a role, or change their equals or an admin" with scenarios {
  play(() => {
    ((ann, _), _) = (invited("ann", :staff), invited("bo", :staff))
    inviting =
      Server.people.invite(Invitation { name: "cy", email: "cy@example.com", role: :staff })
    expect ann.send(inviting) fails e and e.kind is :forbidden
    for person in ann.send(Server.people.list()) {
      expect ann.send(Server.people.set_disabled(person.id, true)) fails e and e.kind is :forbidden
    }
  })
}

test "an admin can disable another, even the first, but not themselves" with scenarios {
  play(() => {
    ((ann, ann_id), first) = (invited("ann", :admin), signed_in("admin"))
    ann.send(Server.people.set_disabled(id_of(ann, "admin"), true))
    expect first.send(Server.people.list()) fails e and e.kind is :signed_out
    expect ann.send(Server.people.set_disabled(ann_id, true)) fails e and e.kind is :forbidden
  })
}

test "the office links someone who has joined to a company, which they can't do"
    with scenarios, test_tabs {
  set_time_limit(2m)
  play(() => {
    (office, ann) = (signed_in("admin"), joined("ann"))
    acme = add_company(office, "Acme")
    linking = Server.people.set_employer(id_of(office, "ann"), Edit.of(none, some(acme)))
    expect ann.send(linking) fails e and e.kind is :forbidden
    expect ann.send(Server.account.me()).employer is none

    tab = office.open_tab("/people")
    tab.click("Link ann to a company")
    tab.type("Works for", "Acme")
    tab.click(css("[role=option]"))
    tab.click("Save")
    expect tab.has_text(css("tbody"), "Acme")
    expect ann.send(Server.account.me()).employer?.name == "Acme"
  })
}

test "nobody is both in the office and a subcontractor's" with scenarios {
  play(() => {
    admin = signed_in("admin")
    acme = add_company(admin, "Acme")
    ((ann, ann_id), (bo, _)) = (invited("ann", :member, acme), invited("bo", :staff, acme))
    admin.send(Server.people.set_role(ann_id, :staff))
    for person in [ann, bo] { expect person.send(Server.account.me()).employer is none }
    expect admin.send(Server.people.set_employer(ann_id, Edit.of(none, some(acme)))) fails e
      and e.message.contains("They're in the office")
  })
}

test "a subcontractor's person becomes an admin only after a question" with scenarios, test_tabs {
  set_time_limit(2m)
  play(() => {
    Crew { office, ann, acme, bolt, .. } = Crew()
    for company_id in [acme, bolt] { _ = add_job(office, company_id, "Roof", all_year, 100) }
    tab = signed_in("admin").open_tab("/people")
    tab.click("Change ann@example.com")
    tab.click("Change role to Admin")
    expect ann.send(Server.jobs.list()).map(job => job.company.name) == ["Acme"]
    expect tab.texts(css("dialog :is(h2, p)")) == [
      "Change the role of ann (ann@example.com) to Admin?",
      "An admin sees every subcontractor's jobs and policies, verifies policies and gives out roles. They can demote or disable any other admin, including you. ann will no longer work for Acme.",
    ]

    tab.click("Cancel")
    expect ann.send(Server.account.me()).employer?.name == "Acme"
    expect ann.send(Server.jobs.list()).map(job => job.company.name) == ["Acme"]
    tab.click("Change ann@example.com")
    tab.click("Change role to Admin")
    tab.click("Change the role")
    me = ann.send(Server.account.me())
    expect me.is_admin and me.employer is none
  })
}

// Inviting someone again, before they've accepted, also sets their role.
type Way = menu | invitation

fn choose_role(tab: BrowserTab, way: Way, label: Str) {
  if way is :menu {
    tab.click("Change zoe@example.com")
    tab.click("Change role to {label}")
    return
  }

  if not tab.is_visible("Their name") { tab.click("Invite someone") }
  tab.type("Their name", "Zoë")
  tab.type("Their email", "Zoe@example.com")
  tab.type("Their role", label)
  tab.click("Invite")
}

table Wording | role: Role | label: Str      | allows: Str {
  member      | :member    | "Subcontractor" | "only their own company's jobs"
  staff       | :staff     | "Office"        | "The office sees every subcontractor's jobs"
  admin       | :admin     | "Admin"         | "gives out roles"
}

test "each way of changing each role asks first, and declining changes nothing"
    with scenarios, test_tabs {
  set_time_limit(3m)
  (way, was) = (each(Way.menu, Way.invitation), each(Wording.member, Wording.staff, Wording.admin))
  play(() => {
    admin = signed_in("admin")
    company_id = add_company(admin, "Acme")
    invitation = Invitation { name: "Zoë", email: "zoe@example.com", role: was.role, company_id }
    for now in Wording.all.filter(it => it != was) {
      admin.send(Server.people.invite(invitation))
      (listed, tab) = (admin.send(Server.people.list()), admin.open_tab("/people"))
      choose_role(tab, way, now.label)
      expect admin.send(Server.people.list()) == listed
      question = tab.texts(css("[role=alertdialog]")).join("")
      expect question.contains("Zoë (zoe@example.com) to {now.label}?")
      expect question.contains(now.allows) and question.contains("Acme") == (was is :member)

      tab.press("escape")
      expect admin.send(Server.people.list()) == listed
      if way is :invitation { expect tab.value("Their email") == "Zoe@example.com" }
      choose_role(tab, way, now.label)
      tab.click("Change the role")
      zoe = admin.send(Server.people.list()).first_where(it => it.name == "Zoë") else never
      expect zoe.role == now.role and zoe.employer is none
    }
  })
}
