// Each type of coverage is required and counted by itself.
import test_tabs { BrowserTab, css }
import server/scenarios { TestClient }
import ./crew { Crew }
import ./fixtures { all_year, terms_of, umbrella_over }
import ./jobs
import ./main { play }
import ./policies
import ./policy_changes
import ./requests {
  add_job, add_patchy_job, add_verified, edit_as, review_and_entries, seen_by, stretches_of,
  submit_as, verify_now,
}
import ./screens { download, fill_in_policy, rows_in }

with scenarios

// ## A policy's type

test "an ordinary policy's type has to be chosen, and Renew keeps it" with test_tabs {
  set_time_limit(2m)
  play(() => {
    ann = Crew().ann
    tab = ann.open_tab("/policies")
    tab.click("Submit a policy")
    expect tab.value("Kind") == "ordinary" and tab.value("Type") == ""
    expect tab.texts(css("select[required] option")) == [
      "Choose one",
      "General liability",
      "Auto liability",
      "Workers' compensation",
      "Professional liability",
    ]
    tab.click("Cancel")
    fill_in_policy(tab, "AU-1")
    tab.type("Type", "Choose one")
    tab.click("Submit for review")
    expect tab.count(css("dialog .field-error")) == 1
    expect ann.send(Server.policies.list()).is_empty()

    tab.type("Type", "Auto liability")
    tab.click("Submit for review")
    tab.click("Renew")
    expect tab.value("Type") == "auto"
    tab.click("Submit for review")
    expect ann.send(Server.policies.list()).map(it => it.coverage_type.name) == ["auto", "auto"]
  })
}

// A page that was opened before an upgrade would send the first of these.
test "the server itself refuses an ordinary policy with no type" {
  play(() => {
    Crew { ann, acme, .. } = Crew()
    for (kind, status) in [
      (`"kind": "ordinary",`, 400),
      ("", 400),
      (`"kind": {"ordinary": "flood"},`, 400),
      (`"kind": {"ordinary": "auto"},`, 200),
    ] {
      body = """
        \{"company_id": "{acme}", "terms": \{
          "insurer": "Granite", "number": "AU-1", {kind} "limit": "1",
          "period": \{"first_day": "2027-01-01", "last_day": "2027-12-31"}
        }}
        """
      expect ann.post("/_calls/policy_changes/submit", body).status() == status
    }
  })
}

test "an umbrella needs no type to be chosen, and has that of the policy under it" with test_tabs {
  set_time_limit(2m)
  play(() => {
    Crew { ann, acme, .. } = Crew()
    _ = submit_as(ann, acme, terms_of("WC-1", all_year, 100, :ordinary(:workers)))
    tab = ann.open_tab("/policies")
    fill_in_policy(tab, "UM-1")
    tab.type("Type", each("Choose one", "Auto liability"))
    tab.type("Kind", "umbrella")
    tab.type("Underlying policy", "WC-1, Workers' compensation, Jan 1, 2027 – Dec 31, 2027")
    tab.click("Submit for review")
    expect tab.has_text(css(".stats"), "Workers' compensation")
    tab.click("Policies")
    expect rows_in(tab, ".policy-table", 5).map(row => Text(row.split_text(" | ").list()[1]))
      == ["Workers' compensation", "Workers' compensation"]
  })
}

// ## A job's requirements

test "a job needs an amount of at least one type, and none may be zero" with test_tabs {
  set_time_limit(2m)
  play(() => {
    Crew { office, acme, .. } = Crew()
    tab = office.open_tab("/subcontractors/{acme}")
    tab.click("Add a job")
    tab.type("Job name", "Roof")
    tab.type("First day", "2027-01-01")
    tab.type("Last day", "2027-12-31")
    tab.click("Add")
    expect tab.has_text(css("dialog"), "Enter an amount for at least one type.")
    tab.type("General liability", "$1,000,000")
    tab.type("Auto liability", "$0")
    tab.click("Add")
    expect tab.has_text(css("dialog"), "whole dollars, such as $1,000,000")
    expect office.send(Server.jobs.list()).is_empty()

    tab.type("General liability", "")
    tab.type("Auto liability", " ")
    tab.type("Professional liability", "$100,000,000,000")
    tab.click("Add")
    id = office.send(Server.jobs.list())[0].id
    expect stretches_of(office, id) == [(:professional, 365, 100_000_000_000)]

    tab.click("Edit")
    tab.type("Professional liability", "")
    tab.click("Save")
    expect tab.has_text(css("dialog"), "Enter an amount for at least one type.")
    tab.type("Workers' compensation", "5")
    tab.click("Save")
    expect stretches_of(office, id) == [(:workers, 365, 5)]
  })
}

test "the server itself holds a job's amounts to their limits" {
  play(() => {
    Crew { office, acme, .. } = Crew()
    for (required, status) in [
      (`{}`, 400),
      (`"5"`, 400),
      (`{"general": "1", "auto": "0"}`, 400),
      (`{"workers": "100000000001"}`, 400),
      (`{"workers": "100000000000"}`, 200),
    ] {
      body = """
        \{"details": \{
          "name": "Roof", "site": "", "company_id": "{acme}", "required": {required},
          "period": \{"first_day": "2027-01-01", "last_day": "2027-12-31"}
        }}
        """
      expect office.post("/_calls/jobs/add", body).status() == status
    }
  })
}

test "policies of other types don't cover a job, and aren't shown with it" with test_tabs {
  set_time_limit(2m)
  play(() => {
    Crew { office, ann, acme, .. } = Crew()
    job = add_job(office, acme, "Roof", all_year, 2_000_000)
    auto = add_verified(office, acme, terms_of("AU-1", all_year, 1_000_000, :ordinary(:auto)))
    workers = add_verified(office, acme, terms_of("WC-1", all_year, 1_000_000, :ordinary(:workers)))
    expect stretches_of(ann, job) == [(:general, 365, 2_000_000)]
    tab = ann.open_tab("/jobs/{job}")
    expect tab.count(css(".band")) == 1 and tab.count(css(".lane.policy")) == 0
    for (id, label) in [(auto, "Auto liability"), (workers, "Workers' compensation")] {
      tab.visit("/policies/{id}")
      expect tab.is_visible("No job in these dates requires {label}.")
        and not tab.is_visible("Roof")
    }
  })
}

test "two types that are short in turn are two stretches, and a tie goes to the first type"
    with test_tabs {
  set_time_limit(2m)
  play(() => {
    Crew { office, acme, .. } = Crew()
    job = add_job(office, acme, "Roof", all_year, 1_000_000, auto: 1_000_000)
    _ = add_verified(office, acme, terms_of("GL-1", "2027-01-01 2027-06-30", 1_000_000))
    _ = add_verified(
      office,
      acme,
      terms_of("AU-1", "2027-07-01 2027-12-31", 1_000_000, :ordinary(:auto)),
    )
    expect stretches_of(office, job) == [(:general, 184, 1_000_000), (:auto, 181, 1_000_000)]
    tab = office.open_tab("/jobs/{job}")
    expect tab.texts(css(".stats dd")) == [
      "General liability $1,000,000 Auto liability $1,000,000",
      "365",
      "365",
      "$1,000,000",
      "General liability",
    ]

    // Today is March 1, when only the second type is short.
    expect tab.is_visible("Roof Short today")
  })
}

// ## Changing a type

test "after a new type, neither the policy nor its umbrella counts until it's verified again" {
  play(() => {
    Crew { office, ann, acme, .. } = Crew()
    job = add_job(office, acme, "Roof", all_year, 3_000_000, auto: 3_000_000)
    base = add_verified(office, acme, terms_of("P-1", all_year, 1_000_000))
    umbrella = add_verified(office, acme, umbrella_over(base))
    expect stretches_of(ann, job) == [(:auto, 365, 3_000_000)]
    edit_as(ann, base, terms_of("P-1", all_year, 1_000_000, :ordinary(:auto)))
    expect stretches_of(ann, job) == [(:general, 365, 3_000_000), (:auto, 365, 3_000_000)]
    verify_now(office, base)
    expect stretches_of(ann, job) == [(:general, 365, 3_000_000), (:auto, 365, 2_000_000)]
    verify_now(office, umbrella)
    expect stretches_of(ann, job) == [(:general, 365, 3_000_000)]
  })
}

test "a new type is one edit of the policy and of its umbrella, and both histories give both types"
    with test_tabs {
  set_time_limit(2m)
  play(() => {
    Crew { office, ann, acme, .. } = Crew()
    base = add_verified(office, acme, terms_of("P-1", all_year, 1_000_000))
    umbrella = add_verified(office, acme, umbrella_over(base))
    seen = seen_by(office, umbrella)
    number = each("P-1", "P-2")
    tab = ann.open_tab("/policies/{base}")
    tab.click("Edit")
    tab.type("Type", "Auto liability")
    tab.type("Policy number", number)
    tab.click("Save")
    for id in [base, copy umbrella] { expect review_and_entries(ann, id) is (:waiting, 3) }
    expect office.send(Server.policy_changes.verify(seen)) fails e and e.code == "changed_elsewhere"

    types = "Type: General liability → Auto liability"
    expect tab.texts(css(".history li:first-child p")).join("; ")
      == if number == "P-1" {
        "ann edited it; {types}"
      } else {
        "ann edited it; {types}; Number: P-1 → P-2"
      }

    verify_now(office, umbrella)
    expect review_and_entries(ann, umbrella) is (:verified, 4)
    tab.visit("/policies/{umbrella}")
    expect tab.texts(css(".history li:nth-child(2) p")).join("; ")
      == if number == "P-1" {
        "ann changed the policy under it; {types}"
      } else {
        "ann changed the policy under it; Granite P-1 → Granite P-2; {types}"
      }
  })
}

test "an umbrella that's moved onto another type has both in its history, whatever happens later"
    with test_tabs {
  set_time_limit(2m)
  play(() => {
    Crew { office, ann, acme, .. } = Crew()
    general = submit_as(ann, acme, terms_of("GL-1", all_year, 100))
    auto = submit_as(ann, acme, terms_of("AU-1", all_year, 100, :ordinary(:auto)))
    umbrella = add_verified(office, acme, umbrella_over(general))
    edit_as(ann, umbrella, umbrella_over(auto))
    ann.send(Server.policy_changes.delete(seen_by(ann, general)))
    tab = ann.open_tab("/policies/{umbrella}")
    expect tab.texts(css(".history li:first-child p")) == [
      "ann edited it",
      "Type: General liability → Auto liability",
      "Moved to another underlying policy",
    ]

    // If it's made an ordinary policy, it needs a type of its own.
    tab.click("Edit")
    tab.type("Kind", "ordinary")
    tab.click("Save")
    expect tab.count(css("dialog .field-error")) == 1
    tab.type("Type", "Auto liability")
    tab.click("Save")
    expect tab.texts(css(".history li:first-child p"))
      == ["ann edited it", "Kind: umbrella → ordinary"]
  })
}

// ## Numbers

test "a package and its umbrella are entered, verified and counted once for each type"
    with test_tabs {
  set_time_limit(2m)
  play(() => {
    Crew { office, ann, acme, .. } = Crew()
    job = add_job(office, acme, "Roof", all_year, 3_000_000, auto: 3_000_000)
    general = add_verified(office, acme, terms_of("PKG-1", all_year, 1_000_000))
    auto = add_verified(office, acme, terms_of("PKG-1", all_year, 1_000_000, :ordinary(:auto)))
    _ = add_verified(office, acme, umbrella_over(general))
    expect stretches_of(ann, job) == [(:auto, 365, 2_000_000)]

    tab = office.open_tab("/policies/{submit_as(ann, acme, umbrella_over(auto))}")
    expect tab.texts(css(".effects p")) == [
      "Roof",
      "Now: Auto liability is 365 days short, by up to $2,000,000",
      "Once verified: Auto liability is fully covered",
    ]
    tab.click("Verify")
    expect stretches_of(ann, job).is_empty()
      and ann.send(Server.policies.entered_twice()).is_empty()

    for duplicate in [
      terms_of("pkg 1", all_year, 1, :ordinary(:auto)),
      umbrella_over(general, "PKG-1"),
    ] {
      expect submit_as(ann, acme, duplicate) fails e and e.message.contains("already on file")
    }

    _ = submit_as(ann, acme, terms_of("pkg 1", all_year, 1, :ordinary(:workers)))
    _ = submit_as(ann, acme, umbrella_over(general, "PKG-1 Umbrella"))
  })
}

test "a change of type is refused whole if the policy or its umbrella would then clash" {
  play(() => {
    Crew { office, ann, acme, .. } = Crew()
    general = add_verified(office, acme, terms_of("GL-1", all_year, 100))
    auto = add_verified(office, acme, terms_of("AU-1", all_year, 100, :ordinary(:auto)))
    package = add_verified(office, acme, terms_of("GL-1", all_year, 100, :ordinary(:workers)))
    [first, second] =
      [copy general, copy auto].map(id => add_verified(office, acme, umbrella_over(id))) else never
    ids = [copy general, copy auto, copy package, first, copy second]
    pages = ids.map(id => ann.send(Server.policies.one(id)))
    for (id, edited) in [
      (copy auto, terms_of("AU-1", all_year, 100)),
      (copy second, umbrella_over(general)),
      (package, terms_of("GL-1", all_year, 100)),
    ] {
      expect edit_as(ann, id, edited) fails e and e.message.contains("already on file")
      expect ids.map(it => ann.send(Server.policies.one(it))) == pages
    }

    office.send(Server.policy_changes.delete(seen_by(office, second)))
    edit_as(ann, auto, terms_of("AU-1", all_year, 100))
    expect review_and_entries(ann, auto) is (:waiting, 3)
  })
}

// ## Screens

test "a job's stretches are in order of date, and a day that's short twice counts once"
    with test_tabs {
  set_time_limit(2m)
  play(() => {
    Crew { office, acme, .. } = Crew()
    tab = office.open_tab("/jobs/{add_patchy_job(office, acme)}")
    expect rows_in(tab, ".gap-table", 6) == [
      "Workers' compensation | Jan 1, 2027 | Jan 31, 2027 | 31 | $500,000 | Was short",
      "Auto liability | Jul 1, 2027 | Dec 31, 2027 | 184 | $250,000 | Gap ahead",
      "General liability | Oct 1, 2027 | Dec 31, 2027 | 92 | $2,000,000 | Gap ahead",
    ]
    expect tab.texts(css(".stats dd"))[1..] == ["365", "215", "$2,000,000", "General liability"]
    tab.click("Edit")
    tab.type("Auto liability", "")
    tab.click("Save")
    expect tab.texts(css(".stats dd"))[1..] == ["365", "123", "$2,000,000", "General liability"]
  })
}

test "Gaps can be filtered by type, and its download follows the filter" with test_tabs {
  set_time_limit(2m)
  play(() => {
    Crew { office, acme, .. } = Crew()
    _ = add_patchy_job(office, acme)
    tab = office.open_tab("/gaps?past=true")
    (heading, auto) = (
      "Job|Subcontractor|Type|From|Through|Days|Missing (USD)",
      "Roof|Acme|Auto liability|2027-07-01|2027-12-31|184|250000",
    )
    expect download(tab) == [
      heading,
      "Roof|Acme|Workers' compensation|2027-01-01|2027-01-31|31|500000",
      auto,
      "Roof|Acme|General liability|2027-10-01|2027-12-31|92|2000000",
    ]
    tab.click(css("button:not(th *)", text: "Type"))
    tab.click(css("label, [role=option], [role=menuitemcheckbox]", text: "Auto liability 1"))
    tab.press("escape")
    expect rows_in(tab, ".gap-table", 7).size == 1 and download(tab) == [heading, auto]
  })
}

test "stretches that begin on one day are in the types' order, whatever their jobs" with test_tabs {
  set_time_limit(2m)
  play(() => {
    Crew { office, acme, .. } = Crew()
    _ = add_job(office, acme, "Barn", all_year, auto: 1, professional: 1)
    job = add_job(office, acme, "Roof", all_year, 1, workers: 1, professional: 1)
    tab = office.open_tab("/gaps")
    expect download(tab)[1..].map(row => row.split('|').list()[..3].join("|")) == [
      "Roof|Acme|General liability",
      "Barn|Acme|Auto liability",
      "Roof|Acme|Workers' compensation",
      "Barn|Acme|Professional liability",
      "Roof|Acme|Professional liability",
    ]
    tab.type(css("input[type=search]"), "compensation")
    expect rows_in(tab, ".gap-table", 7).size == 1
    tab.visit("/jobs/{job}")
    expect rows_in(tab, ".gap-table", 6).map(row => Text(row.cut('|').0.trim()))
      == ["General liability", "Workers' compensation", "Professional liability"]
  })
}

test "the lists of jobs name each type that's ever short, and mark those that are short today"
    with test_tabs {
  set_time_limit(2m)
  play(() => {
    Crew { office, acme, .. } = Crew()
    _ = add_job(office, acme, "Roof", all_year, 100, auto: 100, workers: 100)
    _ = add_verified(office, acme, terms_of("GL-1", "2027-01-01 2027-06-30", 100))
    _ = add_verified(
      office,
      acme,
      terms_of("WC-1", "2027-03-01 2027-12-31", 100, :ordinary(:workers)),
    )
    tab = office.open_tab(each("/", "/subcontractors/{acme}"))
    expect tab.texts(css("td.card-top")) == [
      "Short today 365 days short General liability Auto liability (short today) Workers' compensation",
    ]
    expect tab.texts(css("td.card-top small.danger")) == ["Auto liability (short today)"]
  })
}
