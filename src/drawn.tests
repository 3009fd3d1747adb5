// Four people send drawn requests. The server has to accept each one that model.tests accepts,
// refuse the rest for the same reason, and then show everyone what the model does.
import calls { CallError, Edit, Seen }
import random { Rng }
import time { Date }
import server/scenarios { TestClient, kill, start }
import ../share/amount { Amount }
import ../share/coverage_type { CoverageType }
import ../share/period { Days, Period }
import ../share/requirements { Requirements }
import ../share/terms { Kind, Terms }
import ./jobs { JobDetails, ListedJob, SavedJob }
import ./main { play }
import ./model { Model, ModelPolicy, Person, Refusal, Request, required_by }
import ./people { invited }
import ./policies
import ./policy_changes { Version }
import ./requests { add_company, attach_as }
import ./shortfalls { Shortfall }

with scenarios

test "the server agrees with a plain model" (seed: u32) {
  set_time_limit(5m)
  play(() => { _ = run_requests(seed, 80) })
}

// This would notice if the draws stopped reaching something.
test "in a long run, each kind of request is accepted, and refused in each way that it can be" {
  set_time_limit(5m)
  play(() => {
    answers = run_requests(1, 1_000)
    expect answers.map((kind, names) => "{kind}: {names.sorted().join(" ")}").sorted() == [
      "add_job: accepted forbidden",
      "attach: accepted not_found stale",
      "cancel: accepted duplicate forbidden not_found stale wrong_day",
      "delete: accepted forbidden loose_umbrella not_found stale",
      "delete_job: accepted forbidden not_found stale",
      "link: accepted forbidden stale",
      "send_back: accepted forbidden not_found stale",
      "submit: accepted duplicate loose_umbrella not_found",
      "update: accepted duplicate loose_umbrella not_found stale",
      "update_job: accepted forbidden not_found stale",
      "verify: accepted forbidden not_found stale",
      "withdraw: accepted duplicate forbidden not_cancelled not_found stale",
    ]
  })
}

// `accounts` has each Person's client and id.
type Run { accounts: List<(TestClient, Text)>, company_ids: List<Text>, model: Model, rng: Rng }

fn Run.new(seed: u32) -> Run {
  olga = invited("olga", :staff)
  (acme, bolt) = (add_company(olga.0, "Acme"), add_company(olga.0, "Bolt"))
  var expected = Model {}
  expected.employers[:ann] = acme
  expected.employers[:bo] = bolt
  Run {
    accounts: [olga, invited("ann", :member, acme), invited("bo", :member, bolt), invited("cy")],
    company_ids: [acme, bolt],
    model: expected,
    rng: random.new(seed),
  }
}

// Returns the answers that each kind of request has had.
fn run_requests(seed: u32, count: Int) -> Map<Text, List<Text>> {
  var run = Run(seed), answers = Map<Text, List<Text>>()
  for step in 1..=count {
    (person, kind) =
      (run.one_of([Person.olga, :olga, :olga, :olga, :ann, :ann, :bo, :cy]), run.draw_kind())
    answer = run.compare_answers(person, run.draw_request(kind))
    edit had = answers.get_or_insert(kind.name, [])
    if not had.has(answer) { had.push(answer) }

    if step == count * 3 / 4 {
      kill()
      start([])
    }

    for viewer in Person.all { run.compare_lists(viewer) }
    viewer = run.one_of(Person.all)
    run.compare_policy(viewer, run.draw_policy_id())
    run.compare_job(viewer, run.draw_job_id())
  }

  answers
}

// ## Drawing requests
// There are few days, numbers and amounts, so that they often meet.

table RequestKind | weight: Int {
  submit          | 5
  update          | 3
  attach          | 3
  verify          | 6
  send_back       | 1
  cancel          | 5
  withdraw        | 2
  delete          | 3
  add_job         | 2
  update_job      | 2
  delete_job      | 2
  link            | 1
}

fn Run.one_of<T: Copy + Owned>(edit self, choices: [T]) -> T { choices[@rng.below(choices.size)] }

fn Run.is_slip(edit self) -> Bool { @rng.below(6) == 0 }

fn Run.draw_kind(edit self) -> RequestKind {
  match @one_of(RequestKind.all.flat_map(kind => List.filled(kind.weight, kind))) {
    :submit if @model.policies.size >= 8 => :delete
    :add_job if @model.jobs.size >= 4 => :delete_job
    :delete if @model.policies.size < 3 => :submit
    :delete_job if @model.jobs.size < 2 => :add_job
    kind => kind
  }
}

fn Run.draw_request(edit self, kind: RequestKind) -> Request {
  policy_id = if kind is :submit | :cancel | :withdraw {
    @draw_often_cancelled_id()
  } else {
    @draw_policy_id()
  }

  (job_id, worker) = (@draw_job_id(), @one_of([Person.ann, :bo, :cy]))
  (policy, other_job) = (copy @model.policies.get(policy_id), @draw_job())
  company_id = policy?.company_id else @one_of(@company_ids)
  terms = @draw_terms(company_id)

  // What the sender's screen shows, which is sometimes out of date.
  var seen = Version { id: policy_id, revision: policy?.history.size else 1 }
  var seen_terms = policy?.terms else terms
  var seen_job = @model.jobs.get(job_id) else other_job
  var seen_employer: Text? = @model.employers.get(worker)
  if @is_slip() {
    seen.revision -= 1
    seen_terms.insurer = "Stale"
    seen_job.name = "Stale"
    seen_employer = "stale"
  }

  match kind {
    // This reinstates a cancelled policy.
    :submit if policy?.last_covered_day() is some(last) => {
      first_day = last.plus_days(if @is_slip() { 0 } else { 1 }) else never
      period = Period { first_day, last_day: max(first_day, seen_terms.period.last_day) }
      :submit(company_id, Terms { ..seen_terms, period })
    }
    :submit => {
      owner = @one_of(@company_ids)
      :submit(owner, @draw_terms(owner))
    }
    :update => :update(policy_id, seen_terms, if @is_slip() { seen_terms } else { terms })
    :attach => :attach(seen, "%PDF-1.4 {@rng.below(1_000)} at {seen.revision}.")
    :verify => :verify(seen)
    :send_back => :send_back(seen, "Reason {@rng.below(1_000)}")
    :cancel => :cancel(seen, @draw_day())
    :withdraw => :withdraw(seen)
    :delete => :delete(seen)
    :add_job => :add_job(other_job)
    :update_job => :update_job(job_id, seen_job, other_job)
    :delete_job => :delete_job(job_id, seen_job)
    :link => :link(worker, seen_employer, if @is_slip() { none } else { @one_of(@company_ids) })
  }
}

fn Run.draw_policy_id(edit self) -> Text { @one_of(@model.policies.keys() + ["gone"]) }

fn Run.draw_often_cancelled_id(edit self) -> Text {
  ids = @model.policies.filter((_, policy) => policy.last_covered_day() is not none).keys()
  if ids.is_empty() or @rng.below(2) == 0 { @draw_policy_id() } else { @one_of(ids) }
}

fn Run.draw_job_id(edit self) -> Text { @one_of(@model.jobs.keys() + ["gone"]) }

fn Run.draw_terms(edit self, company_id: Str) -> Terms {
  own_ids = @model.policies.keys().filter(id => @model.policies[id].company_id == company_id)
  kind: Kind = if own_ids.is_empty() or @rng.below(2) == 0 {
    :ordinary(
      if @is_slip() { @one_of(CoverageType.all) } else { @one_of([CoverageType.general, :auto]) }
    )
  } else {
    :umbrella(if @is_slip() { @draw_policy_id() } else { @one_of(own_ids) })
  }

  Terms {
    insurer: if @is_slip() { "Harbor" } else { @one_of<Text>(["Granite", "GRANITE"]) },
    number: @one_of<Text>(["GL-1", "gl 1", "GL-2", "GL-3"]),
    kind,
    period: @draw_period(),
    limit: Amount { dollars: 1 + @rng.below(3) },
  }
}

fn Run.draw_job(edit self) -> JobDetails {
  JobDetails {
    name: "Job {@rng.below(1_000)}",
    site: "Site {@rng.below(1_000)}",
    company_id: @one_of(@company_ids),
    period: @draw_period(),
    required: @draw_requirements(),
  }
}

fn Run.draw_requirements(edit self) -> Requirements {
  certain = @rng.below(4)
  [general, auto, workers, professional] = List.filled_by(4, i => {
    if i == certain or @rng.below(3) > 0 {
      some(Amount { dollars: 1 + @rng.below(6) })
    } else {
      none
    }
  }) else never

  Requirements { general, auto, workers, professional }
}

// It's within a week that has a leap day.
fn Run.draw_day(edit self) -> Date {
  Date.parse("2028-02-26")?.plus_days(@rng.below(7)) else never
}

fn Run.draw_period(edit self) -> Period {
  days = List.filled_by(3, _ => @draw_day()).sorted()
  Period { first_day: days[0], last_day: days[2] }
}

// ## Comparing

fn Run.client(self, person: Person) -> TestClient { @accounts[Int(person)].0 }

fn Run.compare_answers(edit self, person: Person, request: Request) -> Text {
  var refusal: Refusal? = none, expected: Refusal? = none
  new_id = @send(@client(person), request) catch error {
    refusal = refusal_of(error)
    none
  }

  @model = @model.after(person, request, new_id else "new") catch reason {
    expected = reason
    copy @model
  }

  expect refusal == expected
  refusal?.name else "accepted"
}

// Returns the id of anything that it adds.
fn Run.send(self, client: TestClient, request: Request) -> Text? {
  match request {
    :submit(company_id, terms) =>
      return client.send(Server.policy_changes.submit(company_id, terms))
    :update(id, was, now) => _ = client.send(Server.policy_changes.update(id, Edit.of(was, now)))
    :attach(seen, contents) => attach_as(client, Seen.of(seen), contents)
    :verify(seen) => client.send(Server.policy_changes.verify(Seen.of(seen)))
    :send_back(seen, reason) => client.send(Server.policy_changes.send_back(Seen.of(seen), reason))
    :cancel(seen, day) => client.send(Server.policy_changes.cancel(Seen.of(seen), day))
    :withdraw(seen) => client.send(Server.policy_changes.withdraw_cancellation(Seen.of(seen)))
    :delete(seen) => client.send(Server.policy_changes.delete(Seen.of(seen)))
    :add_job(details) => return client.send(Server.jobs.add(details))
    :update_job(id, was, now) => _ = client.send(Server.jobs.update(id, Edit.of(was, now)))
    :delete_job(id, details) => client.send(Server.jobs.delete(Seen.of(SavedJob { id, details })))
    :link(worker, was, now) => {
      _ = client.send(Server.people.set_employer(@accounts[Int(worker)].1, Edit.of(was, now)))
    }
  }

  none
}

fn refusal_of(error: CallError) -> Refusal {
  match error.kind {
    :forbidden => :forbidden
    :not_found => :not_found
    :invalid if error.code == "changed_elsewhere" => :stale
    :invalid if error.message.contains("already on file") => :duplicate
    :invalid if error.message.contains("would come back") => :duplicate
    :invalid if error.message.starts_with("Choose a day") => :wrong_day
    :invalid if error.message.contains("isn't cancelled") => :not_cancelled
    :invalid if error.message.contains("umbrella") => :loose_umbrella
    else => panic("the server failed: {error}")
  }
}

fn is_verified(policy: ModelPolicy) -> Bool { policy.review() is :verified }

fn dates_of(days: Days) -> List<Date> {
  List.filled_by(days.last - days.first + 1, i => Date.from_day_number(days.first + i))
}

fn day_by_day(gaps: [Shortfall]) -> List<(Date, Int)> {
  gaps.flat_map(gap => dates_of(gap.days).map(day => (day, gap.missing)))
}

fn Run.compare_needs(self, listed: ListedJob) {
  job = @model.jobs[listed.id]
  expect listed.needs.map(need => (need.coverage_type, Int(need.amount.dollars)))
    == required_by(job).map((coverage_type, dollars) => (coverage_type, dollars))
  for need in listed.needs {
    expect day_by_day(need.shortfalls) == @model.short_days(job, need.coverage_type, is_verified)
  }
}

fn Run.compare_lists(self, viewer: Person) {
  listed_jobs = @client(viewer).send(Server.jobs.list())
  own_jobs = @model.jobs.filter((_, job) => @model.may_see(viewer, job.company_id else never))
  expect listed_jobs.map(job => job.id).sorted() == own_jobs.keys().sorted()
  for job in listed_jobs {
    expect job.details == own_jobs[job.id] and job.details.company_id == job.company.id
    @compare_needs(job)
  }

  listed_policies = @client(viewer).send(Server.policies.list())
  own_policies = @model.policies.filter((_, policy) => @model.may_see(viewer, policy.company_id))
  expect listed_policies.map(policy => policy.id).sorted() == own_policies.keys().sorted()
  for listed in listed_policies {
    policy = own_policies[listed.id]
    expect (listed.company.id, listed.terms) == (policy.company_id, policy.terms)
    expect listed.coverage_type == @model.type_of(policy.terms)
    expect (listed.review, listed.revision) == (policy.review(), policy.history.size)
    expect listed.cancelled_after == policy.last_covered_day()
    expect (listed.counted.map(dates_of) else []) == @model.days_counted(policy, is_verified)
  }
}

fn Run.compare_job(self, viewer: Person, id: Str) {
  if @model.jobs.get(id) is some(job) and @model.may_see(viewer, job.company_id else never) {
    page = @client(viewer).send(Server.jobs.one(id))
    expect page.job.id == id
    @compare_needs(page.job)
    expect page.policies.map(policy => policy.id).sorted()
      == @model.policies.filter((_, policy) => @model.are_linked(job, policy)).keys().sorted()
  } else {
    expect @client(viewer).send(Server.jobs.one(id)) fails e and e.kind is :not_found
  }
}

fn Run.compare_policy(self, viewer: Person, id: Str) {
  client = @client(viewer)
  download = client.get("/certificates/{id}")
  earlier = @model.policies.get(id)?.earlier_certificates() else []
  expect client.get("/certificates/{id}/earlier/{earlier.size}").status() == 404
  policy = @model.find(viewer, id) catch _ {
    expect client.send(Server.policies.one(id)) fails e and e.kind is :not_found
    expect download.status() == 404
    expect client.get("/certificates/{id}/earlier/0").status() == 404
    return
  }

  for i, contents in earlier {
    expect client.get("/certificates/{id}/earlier/{i}").body == contents
  }

  expect if policy.certificate is some(contents) {
    download.contains(contents)
  } else {
    download.status() == 404
  }

  page = client.send(Server.policies.one(id))
  expect page.cancellations_to_check.map(it => it.policy_id).sorted()
    == @model.warnings_on(id).sorted()

  expect page.earlier_certificate_names.size == earlier.size

  history = page.history.reversed()
  expect history.map(entry => (Person.from_name(entry.author) else never, entry.change))
    == policy.history

  effects = client.send(Server.jobs.touched_by(id))
  expect effects.map(effect => effect.job_id).sorted()
    == @model.jobs.filter((_, job) => @model.are_linked(job, policy)).keys().sorted()
  for effect in effects {
    (job, wanted) = (@model.jobs[effect.job_id], @model.type_of(policy.terms))
    expect day_by_day(effect.now.shortfalls) == @model.short_days(job, wanted, is_verified)
    expect day_by_day(effect.once_verified.shortfalls)
      == @model.short_days(job, wanted, other => other == policy or is_verified(other))
  }
}
