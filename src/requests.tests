// What scenes ask of the server, without going through the page.
import calls { Edit, Seen }
import server/scenarios { TestClient }
import ../share/amount { Dollars }
import ../share/coverage_type { CoverageType }
import ../share/terms { Review, Terms }
import ./certificates
import ./companies { CompanyDetails }
import ./fixtures { all_year, contents_of, day, job_for, million, terms_of, upload_of }
import ./jobs
import ./policies
import ./policy_changes { Version }

// ## Subcontractors and jobs

pub fn add_company(office: TestClient, name: Str, trade: Str = "") -> Text {
  office.send(Server.companies.add(CompanyDetails { name, trade }))
}

pub fn add_job(
  office: TestClient,
  company_id: Str,
  name: Str,
  dates: Str,
  general: Dollars? = none,
  auto: Dollars? = none,
  workers: Dollars? = none,
  professional: Dollars? = none,
) -> Text {
  details = job_for(company_id, name, dates, general, auto, workers, professional)
  office.send(Server.jobs.add(details))
}

// Each stretch's type, how many days it has, and what's missing. The list of jobs has to agree.
pub fn stretches_of(client: TestClient, id: Str) -> List<(CoverageType, Int, Int)> {
  job = client.send(Server.jobs.one(id)).job
  expect client.send(Server.jobs.list()).has(job)
  job.needs.flat_map(need => {
    need.shortfalls.map(gap => (need.coverage_type, gap.days.count(), gap.missing))
  })
}

// ## Policies

pub fn submit_as(client: TestClient, company_id: Str, submitted: Terms) -> Text {
  client.send(Server.policy_changes.submit(company_id, submitted))
}

pub fn seen_by(client: TestClient, id: Str) -> Seen<Version> {
  Seen.of(Version { id, revision: client.send(Server.policies.one(id)).policy.revision })
}

pub fn verify_now(office: TestClient, id: Str) {
  office.send(Server.policy_changes.verify(seen_by(office, id)))
}

pub fn add_verified(office: TestClient, company_id: Str, submitted: Terms) -> Text {
  id = submit_as(office, company_id, submitted)
  verify_now(office, id)
  id
}

pub fn edit_as(client: TestClient, id: Str, edited: Terms) {
  saved = client.send(Server.policies.one(id)).policy.terms
  _ = client.send(Server.policy_changes.update(id, Edit.of(saved, edited)))
}

pub fn cancel_as(client: TestClient, id: Str, last_covered: Str) {
  client.send(Server.policy_changes.cancel(seen_by(client, id), day(last_covered)))
}

pub fn withdraw_as(client: TestClient, id: Str) {
  client.send(Server.policy_changes.withdraw_cancellation(seen_by(client, id)))
}

pub fn attach_as(client: TestClient, seen: Seen<Version>, contents: [u8], name: Str = "coi.pdf") {
  client.send(Server.certificates.attach(seen, upload_of(contents, name)))
}

pub fn attach_named(client: TestClient, id: Str, name: Str) {
  attach_as(client, seen_by(client, id), contents_of(name), name)
}

pub fn review_of(client: TestClient, id: Str) -> Review {
  client.send(Server.policies.one(id)).policy.review
}

// A policy's review, and how many entries its history has.
pub fn review_and_entries(client: TestClient, id: Str) -> (Review, Int) {
  page = client.send(Server.policies.one(id))
  (page.policy.review, page.history.size)
}

// ## Records that several features start from

// Returns the ids of a job, and of GL-1, which would cover it but is cancelled after June 30.
pub fn add_cancelled(office: TestClient, company_id: Str) -> (Text, Text) {
  id = add_verified(office, company_id, terms_of("GL-1", all_year, million))
  cancel_as(office, id, "2027-06-30")
  (add_job(office, company_id, "Roof", all_year, million), id)
}

// Returns the id of a job that's short of three types, two of them at once.
pub fn add_patchy_job(office: TestClient, company_id: Str) -> Text {
  for policy in [
    terms_of("GL-1", "2027-01-01 2027-09-30", 5_000_000),
    terms_of("AU-1", "2027-01-01 2027-06-30", 1_000_000, :ordinary(:auto)),
    terms_of("AU-2", "2027-07-01 2027-12-31", 750_000, :ordinary(:auto)),
    terms_of("WC-1", "2027-02-01 2027-12-31", 500_000, :ordinary(:workers)),
  ] {
    _ = add_verified(office, company_id, policy)
  }

  add_job(office, company_id, "Roof", all_year, 2_000_000, auto: 1_000_000, workers: 500_000)
}
