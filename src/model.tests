// A plain version of the server, written from SPEC.md and NOTES.md. It shares the server's types,
// and none of its logic. drawn.tests compares the two.
import time { Date }
import ../share/coverage_type { CoverageType }
import ../share/period { Day, Period }
import ../share/terms { Reason, Review, Terms }
import ./jobs { JobDetails }
import ./policy_changes { Version }
import ./records { PolicyChange }

// Only Olga is in the office.
pub type Person = olga | ann | bo | cy

pub type Request =
  | submit(company_id: Text, terms: Terms)
  | update(id: Text, was: Terms, now: Terms)
  | attach(seen: Version, contents: Text)
  | verify(Version)
  | send_back(seen: Version, reason: Reason)
  | cancel(seen: Version, last_covered: Day)
  | withdraw(Version)
  | delete(Version)
  | add_job(JobDetails)
  | update_job(id: Text, was: JobDetails, now: JobDetails)
  | delete_job(id: Text, was: JobDetails)
  | link(worker: Person, was: Text?, now: Text?)

pub type Refusal =
  | forbidden
  | not_found
  | stale
  | loose_umbrella
  | duplicate
  | wrong_day
  | not_cancelled

// `verified_files` has each file that was attached when the office verified it.
pub data ModelPolicy {
  company_id: Text,
  terms: Terms,
  certificate: Text? = none,
  verified_files: Set<Text> = Set(),
  history: List<(Person, PolicyChange)> = [],
}

pub fn ModelPolicy.review(self) -> Review {
  match @history.last_where(
    ((_, change)) => change is not :cancelled(_, _) | :cancellation_withdrawn(_)
  ) {
    some((_, :verified)) => :verified
    some((_, :sent_back(reason))) => :sent_back(reason)
    else => :waiting
  }
}

pub fn ModelPolicy.last_covered_day(self) -> Day? {
  var last: Day? = none
  for (_, change) in @history {
    if change is :cancelled(_, day) { last = day }
    if change is :cancellation_withdrawn(_) { last = none }
  }

  last
}

// No two drawn files are alike.
pub fn ModelPolicy.earlier_certificates(self) -> List<Text> {
  @verified_files.keys().filter(contents => contents != @certificate)
}

pub data Model {
  employers: Map<Person, Text> = Map(),
  jobs: Map<Text, JobDetails> = Map(),
  policies: Map<Text, ModelPolicy> = Map(),
}

// ## Requests

// `new_id` is for a request that adds something.
pub fn Model.after(self, person: Person, request: Request, new_id: Str) -> Model fails Refusal {
  is_for_anyone = request is :submit(_, _) | :update(_, _, _) | :attach(_, _) | :delete(_)
  if not is_for_anyone and person != :olga { fail Refusal.forbidden }
  var next = copy self
  next.apply(person, request, new_id)
  if next.has_loose_umbrella() { fail Refusal.loose_umbrella }
  if next.has_duplicate() { fail Refusal.duplicate }
  next
}

fn Model.apply(edit self, person: Person, request: Request, new_id: Str) {
  match request {
    :submit(company_id, terms) => {
      if not @may_see(person, company_id) { fail Refusal.not_found }
      @save(new_id, ModelPolicy { company_id, terms }, person, :submitted)
    }
    :update(id, was, now) => {
      policy = @find(person, id)
      if policy.terms != was { fail Refusal.stale }
      (was_type, now_type) = (@type_of(was), @type_of(now))
      if now != was {
        change: PolicyChange = if was_type == now_type {
          :edited(was, now)
        } else {
          :retyped(was, now, was_type, now_type)
        }

        @save(id, ModelPolicy { ..policy, terms: now }, person, change)
      }

      if plain(now.insurer) != plain(was.insurer)
          or plain(now.number) != plain(was.number)
          or now_type != was_type {
        for other_id, other in copy @policies {
          if other.terms.kind == :umbrella(id) {
            @save(other_id, other, person, :underlying_renamed(was, now))
          }
        }
      }
    }
    :attach(seen, contents) => {
      policy = ModelPolicy { ..@find_as_seen(person, seen), certificate: contents }
      @save(seen.id, policy, person, :attached("coi.pdf"))
    }
    :verify(seen) => {
      var policy = @find_as_seen(person, seen)
      if policy.certificate is some(contents) { policy.verified_files.add(contents) }
      @save(seen.id, policy, person, :verified)
    }
    :send_back(seen, reason) =>
      @save(seen.id, @find_as_seen(person, seen), person, :sent_back(reason))
    :cancel(seen, day) => {
      policy = @find_as_seen(person, seen)
      if not days_in(policy.terms.period).has(day) or day == policy.terms.period.last_day {
        fail Refusal.wrong_day
      }

      was = policy.last_covered_day()
      if was != day { @save(seen.id, policy, person, :cancelled(was, day)) }
    }
    :withdraw(seen) => {
      policy = @find_as_seen(person, seen)
      was = policy.last_covered_day() else fail Refusal.not_cancelled
      @save(seen.id, policy, person, :cancellation_withdrawn(was))
    }
    :delete(seen) => {
      policy = @find_as_seen(person, seen)
      was_verified = policy.history.any(((_, change)) => change is :verified)
      if (was_verified or policy.last_covered_day() is not none) and person != :olga {
        fail Refusal.forbidden
      }

      _ = @policies.swap_remove(seen.id)
    }
    :add_job(details) => @jobs[new_id] = details
    :update_job(id, was, now) => {
      @check_job(id, was)
      @jobs[id] = now
    }
    :delete_job(id, was) => {
      @check_job(id, was)
      _ = @jobs.swap_remove(id)
    }
    :link(worker, was, now) => {
      if @employers.swap_remove(worker) != was { fail Refusal.stale }
      if now is some(company_id) { @employers[worker] = company_id }
    }
  }
}

pub fn Model.may_see(self, person: Person, company_id: Str) -> Bool {
  person == :olga or @employers.get(person) == company_id
}

pub fn Model.find(self, person: Person, id: Str) -> ModelPolicy {
  policy = @policies.get(id) else fail Refusal.not_found
  if not @may_see(person, policy.company_id) { fail Refusal.not_found }
  policy
}

fn Model.find_as_seen(self, person: Person, seen: Version) -> ModelPolicy {
  policy = @find(person, seen.id)
  if seen.revision != policy.history.size { fail Refusal.stale }
  policy
}

fn Model.save(edit self, id: Str, take policy: ModelPolicy, author: Person, change: PolicyChange) {
  policy.history.push((author, change))
  @policies[id] = policy
}

fn Model.check_job(self, id: Str, seen: JobDetails) {
  saved = @jobs.get(id) else fail Refusal.not_found
  if saved != seen { fail Refusal.stale }
}

pub fn Model.type_of(self, terms: Terms) -> CoverageType {
  match terms.kind {
    :ordinary(own) => own
    :umbrella(id) => match @policies.get(id)?.terms.kind {
      some(:ordinary(its)) => its
      else => fail Refusal.loose_umbrella
    }
  }
}

fn Model.has_loose_umbrella(self) -> Bool {
  @policies.any((_, policy) => {
    :umbrella(id) = policy.terms.kind else return false
    underlying = @policies.get(id) else return true
    underlying.company_id != policy.company_id or underlying.terms.kind is :umbrella(_)
  })
}

// This is enough for the spellings that are drawn.
fn plain(name: Str) -> Text { name.upper_ascii().replace(" ", "-") }

fn Model.has_duplicate(self) -> Bool {
  var taken = Set<Text>()
  for _, policy in @policies {
    number = plain(policy.terms.number)
    for day in @days_counted(policy, _ => true) {
      if not taken.add("{policy.company_id} {number} {@type_of(policy.terms).name} {day}") {
        return true
      }
    }
  }

  false
}

// The ids of the cancelled entries that this one's screen warns of.
pub fn Model.warnings_on(self, id: Str) -> List<Text> {
  policy = @policies[id]
  if policy.review() is :verified { return [] }
  @policies.keys().filter(other_id => {
    other = @policies[other_id]
    last = other.last_covered_day() else return false
    other_id != id
      and other.company_id == policy.company_id
      and plain(other.terms.number) == plain(policy.terms.number)
      and @type_of(other.terms) == @type_of(policy.terms)
      and days_in(policy.terms.period).any(day => day > last)
  })
}

// ## Coverage

fn days_in(period: Period) -> List<Date> {
  var days = List<Date>(), day: Date = period.first_day
  while day <= period.last_day {
    days.push(day)
    day = day.plus_days(1) else never
  }

  days
}

fn ModelPolicy.covered_days(self) -> List<Date> {
  last = @last_covered_day() else @terms.period.last_day
  days_in(@terms.period).filter(day => day <= last)
}

// `is_verified` is asked about the policy, and about any that it sits on.
pub fn Model.days_counted(
  self,
  policy: ModelPolicy,
  is_verified: fn(ModelPolicy) -> Bool,
) -> List<Date> {
  if not is_verified(policy) { return [] }
  own_days = policy.covered_days()
  :umbrella(id) = policy.terms.kind else return own_days
  underlying = @policies.get(id) else never
  own_days.filter(day => is_verified(underlying) and underlying.covered_days().has(day))
}

pub fn required_by(job: JobDetails) -> Map<CoverageType, Int> {
  var required = Map<CoverageType, Int>()
  if job.required.general is some(amount) { required[:general] = amount.dollars }
  if job.required.auto is some(amount) { required[:auto] = amount.dollars }
  if job.required.workers is some(amount) { required[:workers] = amount.dollars }
  if job.required.professional is some(amount) { required[:professional] = amount.dollars }
  required
}

// Each day that falls short of a type that the job requires, and by how much.
pub fn Model.short_days(
  self,
  job: JobDetails,
  wanted: CoverageType,
  is_verified: fn(ModelPolicy) -> Bool,
) -> List<(Date, Int)> {
  var missing = Map.of(days_in(job.period), day => (day, required_by(job)[wanted]))
  for _, policy in @policies {
    if job.company_id != policy.company_id or @type_of(policy.terms) != wanted { continue }
    for day in @days_counted(policy, is_verified) {
      if edit missing.get(day) is some(dollars) { dollars -= policy.terms.limit.dollars }
    }
  }

  missing.map((day, dollars) => (day, dollars)).filter(((_, dollars)) => dollars > 0)
}

// Whether each is on the other's screen.
pub fn Model.are_linked(self, job: JobDetails, policy: ModelPolicy) -> Bool {
  job.company_id == policy.company_id
    and required_by(job).has(@type_of(policy.terms))
    and days_in(job.period).any(day => days_in(policy.terms.period).has(day))
}
