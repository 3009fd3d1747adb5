#!/usr/bin/env python3
"""Gives the built server five years of a large builder's records, and compares every job's
shortfalls with a count that's made here, one day at a time. It does so again after many of the
records have been changed or deleted, and once more after the server has been killed."""
import contextlib
import http.client
import itertools
import json
import os
import random
import subprocess
import time
from datetime import date, timedelta

COMPANIES, JOBS_EACH, YEARS = 150, 20, 5
MOST_POLICIES = 500  # A subcontractor's quota.
TYPES = ["general", "auto", "workers", "professional"]
START = date(2024, 1, 1)
EMAIL, PASSWORD = "admin@example.com", "a-long-password"


class Office:
    def __init__(self):
        self.connection = http.client.HTTPConnection("127.0.0.1", int(os.environ["PORT"]), timeout=60)
        self.headers = {"content-type": "application/json", "origin": os.environ["URL"]}
        self.wait_for_server()
        self.call("account/sign_in", email=EMAIL, password=PASSWORD)

    def wait_for_server(self):
        for _ in range(300):
            try:
                return self.connection.connect()
            except ConnectionRefusedError:
                time.sleep(0.1)
        raise SystemExit("The server didn't start.")

    def call(self, export, **arguments):
        self.connection.request("POST", f"/_calls/{export}", json.dumps(arguments), self.headers)
        reply = self.connection.getresponse()
        body = reply.read()
        assert reply.status in (200, 204), (export, reply.status, body)
        if cookie := reply.getheader("set-cookie"):
            self.headers["cookie"] = cookie.split(";")[0]
        return json.loads(body or "null")


def period(first, last):
    return {"first_day": str(first), "last_day": str(last)}


def days_of(record):
    """Returns the numbers of a job's or a policy's days."""
    first, last = ((date.fromisoformat(day) - date(1970, 1, 1)).days for day in record["period"].values())
    return range(first, last + 1)


class Policy:
    """One that has been submitted, and what the server should now know of it."""

    def __init__(self, office, company, number, underlying, first, last, coverage_type=None):
        kind = {"umbrella": underlying.id} if underlying else {"ordinary": coverage_type or random.choice(TYPES)}
        limit = random.choice([500_000, 1_000_000, 2_000_000])
        self.terms = dict(insurer="Granite", number=number, kind=kind, period=period(first, last), limit=str(limit))
        self.id = office.call("policy_changes/submit", company_id=company, terms=self.terms)
        self.underlying, self.umbrellas, self.revision, self.is_verified = underlying, [], 1, False
        self.last_covered = None
        if underlying:
            underlying.umbrellas.append(self)
        if random.random() < 0.85:
            self.decide(office, "verify")

    def decide(self, office, decision, **arguments):
        office.call(f"policy_changes/{decision}", seen={"id": self.id, "revision": self.revision}, **arguments)
        self.revision, self.is_verified = self.revision + 1, decision == "verify"

    def cancel(self, office):
        was, self.last_covered = self.last_covered, random.choice(days_of(self.terms)[:-1])
        day = str(date(1970, 1, 1) + timedelta(self.last_covered))
        office.call("policy_changes/cancel", seen={"id": self.id, "revision": self.revision}, last_covered_day=day)
        if self.last_covered != was:
            self.revision += 1

    def withdraw_cancellation(self, office):
        office.call("policy_changes/withdraw_cancellation", seen={"id": self.id, "revision": self.revision})
        self.revision, self.last_covered = self.revision + 1, None

    def edit(self, office, **changes):
        edited = {**self.terms, **changes}
        office.call("policy_changes/update", id=self.id, change={"was": self.terms, "now": edited})
        self.terms, self.revision, self.is_verified = edited, self.revision + 1, False

    def rename(self, office):
        """Gives it the longest insurer and number that are allowed."""
        self.edit(office, insurer="𠀀" * 100, number=self.terms["number"].ljust(60, "𠀀"))
        self.reset_umbrellas()

    def change_type(self, office, coverage_type):
        self.edit(office, kind={"ordinary": coverage_type})
        self.reset_umbrellas()

    def reset_umbrellas(self):
        for umbrella in self.umbrellas:
            umbrella.revision, umbrella.is_verified = umbrella.revision + 1, False

    def coverage_type(self):
        return (self.underlying or self).terms["kind"]["ordinary"]

    def counted_days(self):
        days = set(days_of(self.terms)) if self.is_verified else set()
        if self.last_covered is not None:
            days = {day for day in days if day <= self.last_covered}
        return days & self.underlying.counted_days() if self.underlying else days


def add_policies(office, company):
    policies, first = [], START
    for year in range(YEARS):
        last, shift = first + timedelta(364), timedelta(random.choice([-60, 0, 90]))
        for coverage_type in random.choice([["general"], ["general", "auto"], ["auto", "workers"]]):
            base = Policy(office, company, f"PKG-{year}", None, first, last, coverage_type)
            policies += [base, Policy(office, company, f"UM-{year}", base, first + shift, last + shift)]
        first = last + timedelta(random.choice([-10, 0, 1, 1, 2, 30]))
    return policies


def fill_quota(office, company, policies):
    while len(policies) < MOST_POLICIES:
        first = START + timedelta(random.randrange(YEARS * 365))
        last = first + timedelta(random.randrange(5))
        policies.append(Policy(office, company, f"ST-{len(policies)}", None, first, last))


def add_tower(office, company):
    """Returns one policy, and as many umbrellas over it as the quota allows."""
    last = START + timedelta(YEARS * 365)
    base = Policy(office, company, "GL-0", None, START, last, "general")
    return [base] + [Policy(office, company, f"UM-{n}", base, START, last) for n in range(1, MOST_POLICIES)]


def add_job(office, company):
    """Returns its id and its details."""
    first = START + timedelta(random.randrange(YEARS * 365))
    last = first + timedelta(random.randrange(400))
    types = random.sample(TYPES, random.randint(1, 4))
    required = {it: str(random.choice([1_000_000, 2_000_000, 3_000_000])) for it in types}
    details = dict(name="Job", site="", company_id=company, period=period(first, last), required=required)
    return office.call("jobs/add", details=details), details


def add_records(office):
    """Returns the jobs by id, and each company's policies."""
    jobs, policies = {}, {}
    for number in range(COMPANIES):
        company = office.call("companies/add", details={"name": f"Company {number}", "trade": ""})
        policies[company] = add_policies(office, company) if number > 0 else add_tower(office, company)
        jobs.update(add_job(office, company) for _ in range(JOBS_EACH))
    fill_quota(office, company, policies[company])
    return jobs, policies


def change_policies(office, policies):
    for policy in policies:
        choice = random.randrange(10)
        if (random.randrange(8) == 0 or len(policy.umbrellas) > 1) and len(days_of(policy.terms)) > 1:
            policy.cancel(office)
            if choice % 3 == 0 or len(policy.umbrellas) > 1:
                policy.withdraw_cancellation(office)
            if choice % 2 == 0 or len(policy.umbrellas) > 1:
                policy.cancel(office)
        if choice == 4 or len(policy.umbrellas) > 1:
            policy.rename(office)
            policy.decide(office, "verify")
        # No package has the last type yet, so one entry of each can be given it.
        if policy.coverage_type() == "general" and not policy.underlying and (choice > 6 or len(policy.umbrellas) > 1):
            policy.change_type(office, "professional")
            policy.decide(office, "verify")
        if choice in (0, 1):
            policy.edit(office, limit="750000")
        if choice == 1:
            policy.decide(office, "verify")
        if choice == 2:
            policy.decide(office, "send_back", reason="It was canceled.")
        if choice == 3 and policy.underlying:
            policy.decide(office, "delete")


def change_jobs(office, jobs, companies):
    for job, details in list(jobs.items()):
        choice = random.randrange(10)
        if choice == 0:
            jobs[job] = {**details, "company_id": random.choice(companies)}
            office.call("jobs/update", id=job, change={"was": details, "now": jobs[job]})
        if choice == 1:
            office.call("jobs/delete", seen={"id": job, "details": jobs.pop(job)})


def shortfalls_of(details, required, counted):
    def missing_on(day):
        return max(0, required - sum(limit for limit, days in counted if day in days))

    runs = ((missing, list(run)) for missing, run in itertools.groupby(days_of(details), missing_on))
    return [{"days": {"first": run[0], "last": run[-1]}, "missing": missing} for missing, run in runs if missing]


def check(office, jobs, policies):
    began = time.monotonic()
    listed = office.call("jobs/list")
    print(f"Listed {len(listed)} jobs in {time.monotonic() - began:.2f} s.")
    assert sorted(job["id"] for job in listed) == sorted(jobs)

    counted = {
        (company, wanted): [(int(it.terms["limit"]), it.counted_days()) for it in own if it.coverage_type() == wanted]
        for company, own in policies.items()
        for wanted in TYPES
    }
    for job in listed:
        details = jobs[job["id"]]
        expected = [
            (wanted, shortfalls_of(details, int(details["required"][wanted]), counted[details["company_id"], wanted]))
            for wanted in TYPES
            if wanted in details["required"]
        ]
        assert [(need["coverage_type"], need["shortfalls"]) for need in job["needs"]] == expected, (job, expected)


@contextlib.contextmanager
def running_server():
    settings = {**os.environ, "ADMIN_EMAIL": EMAIL, "ADMIN_PASSWORD": PASSWORD}
    with open("server.log", "a") as log, subprocess.Popen(os.environ["PROGRAM"], env=settings, stderr=log) as server:
        try:
            yield Office()
        finally:
            server.kill()


def main():
    random.seed(1)
    with running_server() as office:
        jobs, policies = add_records(office)
        check(office, jobs, policies)
        change_policies(office, itertools.chain(*policies.values()))
        change_jobs(office, jobs, list(policies))
        check(office, jobs, policies)

    with running_server() as office:
        check(office, jobs, policies)


main()
