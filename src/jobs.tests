import server/scenarios { TestClient }
import ./crew { Crew }
import ./fixtures { all_year, terms_of }
import ./main { play }
import ./policy_changes { add_verified, edit_as, seen_by, submit_as, verify_now }

with scenarios

fn job_for(company_id: Str, name: Str, dates: Str, dollars: Int) -> JobDetails {
  JobDetails {
    name,
    site: "",
    company_id,
    period: fixtures.period(dates),
    required: Amount { dollars },
  }
}

pub fn add_job(office: TestClient, company_id: Str, name: Str, dates: Str, dollars: Int) -> Text {
  office.send(Server.jobs.add(job_for(company_id, name, dates, dollars)))
}

// How many days each of a job's stretches has, and what's missing. The list has to agree.
pub fn stretches_of(client: TestClient, id: Str) -> List<(Int, Int)> {
  job = client.send(Server.jobs.one(id)).job
  expect client.send(Server.jobs.list()).has(job)
  job.shortfalls.map(gap => (gap.days.count(), gap.missing))
}

test "a job's shortfalls follow each change to its own subcontractor's policies" {
  play(() => {
    Crew { office, ann, acme, bolt, .. } = Crew()
    job = add_job(office, acme, "Roof", "2027-03-01 2027-03-31", 500)
    _ = add_verified(office, bolt, terms_of("GL-9", all_year, 500))
    base = submit_as(ann, acme, terms_of("GL-1", "2026-03-21 2027-03-20", 100))
    umbrella = add_verified(office, acme, terms_of("UM-1", all_year, 400, :umbrella(base)))
    expect stretches_of(ann, job) == [(31, 500)]

    verify_now(office, base)
    expect stretches_of(ann, job) == [(11, 500)]
    edit_as(ann, base, terms_of("GL-1", all_year, 100))
    expect stretches_of(office, job) == [(31, 500)]
    verify_now(office, base)
    expect stretches_of(office, job).is_empty()
    office.send(Server.policy_changes.send_back(seen_by(office, umbrella), "It was canceled."))
    expect stretches_of(office, job) == [(31, 400)]
  })
}

test "a subcontractor sees a job only while it's theirs, and never changes it" {
  play(() => {
    Crew { office, ann, bo, acme, bolt } = Crew()
    (details, moved) = (job_for(acme, "Roof", all_year, 500), job_for(bolt, "Roof", all_year, 500))
    id = office.send(Server.jobs.add(details))
    (moving, deleting) = (
      Server.jobs.update(id, Edit.of(details, moved)),
      Server.jobs.delete(Seen.of(SavedJob { id, details })),
    )
    expect ann.send(Server.jobs.add(details)) fails e and e.kind is :forbidden
    expect ann.send(moving) fails e and e.kind is :forbidden
    expect ann.send(deleting) fails e and e.kind is :forbidden
    expect bo.send(Server.jobs.list()).is_empty()

    _ = office.send(moving)
    expect ann.send(Server.jobs.one(id)) fails e and e.kind is :not_found
    expect ann.send(Server.jobs.list()).is_empty() and stretches_of(bo, id) == [(365, 500)]
  })
}

test "a job isn't edited or deleted from a screen that's out of date" {
  play(() => {
    Crew { office, acme, .. } = Crew()
    [first, second, third] =
      [1, 2, 3].map(dollars => job_for(acme, "Roof", all_year, dollars)) else never
    id = office.send(Server.jobs.add(first))
    _ = office.send(Server.jobs.update(id, Edit.of(first, second)))
    expect office.send(Server.jobs.update(id, Edit.of(first, third))) fails e
      and e.code == "changed_elsewhere"
    expect office.send(Server.jobs.delete(Seen.of(SavedJob { id, details: first }))) fails e
      and e.code == "changed_elsewhere"
    expect stretches_of(office, id) == [(365, 2)]
  })
}

test "a job needs a subcontractor that's on file" {
  play(() => {
    expect add_job(Crew().office, "gone", "Roof", all_year, 1) fails e
      and e.message == "That subcontractor isn't on file."
  })
}
