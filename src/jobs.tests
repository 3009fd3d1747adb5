import csv
import test_tabs { BrowserTab, css }
import server/scenarios { TestClient, wait }
import ./crew { Crew }
import ./fixtures { all_year, job_for, terms_of }
import ./main { play }
import ./policy_changes
import ./requests { add_job, add_verified, edit_as, seen_by, stretches_of, submit_as, verify_now }
import ./screens { rows_in }

with scenarios

test "a job's shortfalls follow each change to its own subcontractor's policies" {
  play(() => {
    Crew { office, ann, acme, bolt, .. } = Crew()
    job = add_job(office, acme, "Roof", "2027-03-01 2027-03-31", 500)
    _ = add_verified(office, bolt, terms_of("GL-9", all_year, 500))
    base = submit_as(ann, acme, terms_of("GL-1", "2026-03-21 2027-03-20", 100))
    umbrella = add_verified(office, acme, terms_of("UM-1", all_year, 400, :umbrella(base)))
    expect stretches_of(ann, job) == [(:general, 31, 500)]

    verify_now(office, base)
    expect stretches_of(ann, job) == [(:general, 11, 500)]
    edit_as(ann, base, terms_of("GL-1", all_year, 100))
    expect stretches_of(office, job) == [(:general, 31, 500)]
    verify_now(office, base)
    expect stretches_of(office, job).is_empty()
    office.send(Server.policy_changes.send_back(seen_by(office, umbrella), "It was canceled."))
    expect stretches_of(office, job) == [(:general, 31, 400)]
  })
}

test "a subcontractor sees a job only while it's theirs, and never changes it" {
  play(() => {
    Crew { office, ann, bo, acme, bolt } = Crew()
    (details, moved) = (job_for(acme, "Roof", all_year, 500), job_for(bolt, "Roof", all_year, 500))
    id = office.send(Server.jobs.add(details))
    (moving, deleting) = (
      Server.jobs.update(id, Edit.of(details, moved)),
      Server.jobs.delete(Seen.of(SavedJob { id, details })),
    )
    expect ann.send(Server.jobs.add(details)) fails e and e.kind is :forbidden
    expect ann.send(moving) fails e and e.kind is :forbidden
    expect ann.send(deleting) fails e and e.kind is :forbidden
    expect bo.send(Server.jobs.list()).is_empty()

    _ = office.send(moving)
    expect ann.send(Server.jobs.one(id)) fails e and e.kind is :not_found
    expect ann.send(Server.jobs.list()).is_empty()
      and stretches_of(bo, id) == [(:general, 365, 500)]
  })
}

test "a job isn't edited or deleted from a screen that's out of date" {
  play(() => {
    Crew { office, acme, .. } = Crew()
    [first, second, third] =
      [1, 2, 3].map(dollars => job_for(acme, "Roof", all_year, dollars)) else never
    id = office.send(Server.jobs.add(first))
    _ = office.send(Server.jobs.update(id, Edit.of(first, second)))
    expect office.send(Server.jobs.update(id, Edit.of(first, third))) fails e
      and e.code == "changed_elsewhere"
    expect office.send(Server.jobs.delete(Seen.of(SavedJob { id, details: first }))) fails e
      and e.code == "changed_elsewhere"
    expect stretches_of(office, id) == [(:general, 365, 2)]
  })
}

test "a job needs a subcontractor that's on file" {
  play(() => {
    expect add_job(Crew().office, "gone", "Roof", all_year, 1) fails e
      and e.message == "That subcontractor isn't on file."
  })
}

// ## Through the page

test "the office adds a job, has its mistakes explained, and then edits and deletes it"
    with test_tabs {
  set_time_limit(2m)
  play(() => {
    tab = Crew().office.open_tab("/")
    tab.click("Add a job")
    tab.type("Job name", "Roof")
    tab.type("First day", "2027-04-10")
    tab.type("Last day", "2027-04-09")
    tab.type("General liability", "2,000,00")
    tab.click("Add")
    expect tab.has_text(css("dialog"), "whole dollars, such as $1,000,000")
    tab.type("General liability", "2,000,000")
    tab.click("Add")
    expect tab.has_text(css("dialog"), "The last day can't be before the first.")
    tab.type("Last day", "2027-04-19")
    tab.click("Add")
    expect tab.is_visible("Choose a subcontractor.")
    tab.type("Done by", "Acme")
    tab.click("Add")
    expect tab.is_visible("Acme · Apr 10, 2027 – Apr 19, 2027")

    tab.click("Edit")
    tab.type("Last day", "2027-04-10")
    tab.click("Save")
    expect tab.texts(css(".stats dd"))
      == ["General liability $2,000,000", "1", "1", "$2,000,000", "General liability"]
    tab.click("Delete")
    tab.click("Delete the job")
    expect tab.is_visible("No jobs are under way or coming up.")
  })
}

test "a job's screen lists each stretch, with the amount that's missing" with test_tabs {
  set_time_limit(2m)
  play(() => {
    Crew { office, ann, acme, .. } = Crew()
    id = add_job(office, acme, "Roof", "2027-02-20 2027-03-31", 3_000)
    _ = add_verified(office, acme, terms_of("GL-1", "2027-02-22 2027-03-10", 1_000))
    _ = add_verified(office, acme, terms_of("GL-2", "2027-03-11 2027-03-30", 2_500))
    _ = add_verified(office, acme, terms_of("GL-3", all_year, 500))
    tab = ann.open_tab("/jobs/{id}")
    expect tab.texts(css(".stats dd"))
      == ["General liability $3,000", "40", "20", "$2,500", "General liability"]
    expect rows_in(tab, ".gap-table", 6) == [
      "General liability | Feb 20, 2027 | Feb 21, 2027 | 2 | $2,500 | Was short",
      "General liability | Feb 22, 2027 | Mar 10, 2027 | 17 | $1,500 | Short today",
      "General liability | Mar 31, 2027 | Mar 31, 2027 | 1 | $2,500 | Gap ahead",
    ]
    expect not tab.is_visible("Edit") and not tab.is_visible("Delete")
  })
}

test "the list has the most urgent jobs first, and moves on at midnight" with test_tabs {
  set_time_limit(2m)
  play(() => {
    Crew { office, bo, acme, bolt, .. } = Crew()
    _ = add_verified(office, acme, terms_of("GL-1", "2027-02-01 2027-06-30", 100))
    _ = add_job(office, acme, "Porch", "2027-03-01 2027-06-30", 100)
    _ = add_job(office, acme, "Barn", "2027-03-01 2027-07-02", 100)
    _ = add_job(office, acme, "Shed", "2027-01-29 2027-03-05", 100)
    _ = add_job(office, bolt, "Panel", "2027-04-01 2027-04-05", 100)
    _ = add_job(office, bolt, "Meter", "2027-03-01 2027-03-01", 100)
    _ = add_job(office, bolt, "Lamps", "2027-02-01 2027-02-28", 100)
    tab = office.open_tab("/")
    expect tab.texts(css(".stats dd")) == ["1", "2", "1", "1"]
    expect rows_in(tab, ".job-table", 5) == [
      "Meter | Bolt | General liability $100 | Mar 1, 2027 | Short today 1 day short General liability (short today)",
      "Panel | Bolt | General liability $100 | Apr 1, 2027 – Apr 5, 2027 | Gap ahead 5 days short General liability",
      "Barn | Acme | General liability $100 | Mar 1, 2027 – Jul 2, 2027 | Gap ahead 2 days short General liability",
      "Shed | Acme | General liability $100 | Jan 29, 2027 – Mar 5, 2027 | Was short 3 days short General liability",
      "Porch | Acme | General liability $100 | Mar 1, 2027 – Jun 30, 2027 | Fully covered",
    ]
    expect bo.open_tab("/").texts(css(".row-link")) == ["Meter", "Panel"]

    wait(15h + 2m)
    tab.click("Finished")
    expect tab.texts(css(".row-link")) == ["Lamps", "Meter"]
    expect tab.texts(css(".stats dd")) == ["0", "2", "1", "1"]
  })
}

test "the gaps of all jobs are listed by date, and download as they're shown" with test_tabs {
  set_time_limit(2m)
  play(() => {
    Crew { office, bo, acme, bolt, .. } = Crew()
    _ = add_verified(office, acme, terms_of("GL-1", "2027-03-01 2027-06-30", 1_000))
    _ = add_job(office, acme, "Barn", "2027-02-27 2027-07-03", 1_000)
    _ = add_job(office, bolt, "Panel, east", "2027-02-25 2027-03-01", 2_000)
    tab = office.open_tab("/gaps")
    expect rows_in(tab, ".gap-table", 7) == [
      "Panel, east Bolt | General liability | Feb 25, 2027 | Mar 1, 2027 | 5 | $2,000 | Short today",
      "Barn Acme | General liability | Jul 1, 2027 | Jul 3, 2027 | 3 | $1,000 | Gap ahead",
    ]
    expect bo.open_tab("/gaps").texts(css(".row-link")) == ["Panel, east"]

    tab.click("Include past gaps")
    tab.click("Download as CSV")
    expect csv.rows(tab.downloads()[0].text(), ',').map(cells => cells.join("|")) == [
      "Job|Subcontractor|Type|From|Through|Days|Missing (USD)",
      "Panel, east|Bolt|General liability|2027-02-25|2027-03-01|5|2000",
      "Barn|Acme|General liability|2027-02-27|2027-02-28|2|1000",
      "Barn|Acme|General liability|2027-07-01|2027-07-03|3|1000",
    ]
  })
}
