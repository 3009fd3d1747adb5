#!/usr/bin/env python3
"""Gives the built server five years of a large builder's records, and compares every job's
shortfalls with a count that's made here, one day at a time."""
import http.client
import itertools
import json
import os
import random
import subprocess
import time
from datetime import date, timedelta

COMPANIES, JOBS_EACH, YEARS = 150, 20, 5
START = date(2024, 1, 1)
EMAIL, PASSWORD = "admin@example.com", "a-long-password"


class Office:
    def __init__(self):
        self.connection = http.client.HTTPConnection("127.0.0.1", int(os.environ["PORT"]), timeout=60)
        self.headers = {"content-type": "application/json", "origin": os.environ["URL"]}
        self.wait_for_server()
        self.call("account/sign_in", email=EMAIL, password=PASSWORD)

    def wait_for_server(self):
        for _ in range(300):
            try:
                return self.connection.connect()
            except ConnectionRefusedError:
                time.sleep(0.1)
        raise SystemExit("The server didn't start.")

    def call(self, export, **arguments):
        self.connection.request("POST", f"/_calls/{export}", json.dumps(arguments), self.headers)
        reply = self.connection.getresponse()
        body = reply.read()
        assert reply.status in (200, 204), (export, reply.status, body)
        if cookie := reply.getheader("set-cookie"):
            self.headers["cookie"] = cookie.split(";")[0]
        return json.loads(body or "null")


def period(first, last):
    return {"first_day": str(first), "last_day": str(last)}


def days_of(first, last):
    return [first + timedelta(n) for n in range((last - first).days + 1)]


def add_policy(office, company, number, kind, first, last):
    """Returns its id, its limit, and the days on which it's verified and in force."""
    limit = random.choice([500_000, 1_000_000, 2_000_000])
    terms = dict(insurer="Granite", number=number, kind=kind, period=period(first, last), limit=str(limit))
    policy = office.call("policy_changes/submit", company_id=company, terms=terms)
    if random.random() < 0.15:
        return policy, limit, set()
    office.call("policy_changes/verify", seen={"id": policy, "revision": 1})
    return policy, limit, set(days_of(first, last))


def add_policies(office, company):
    """Returns each one's limit, and the days on which it should count."""
    counted, first = [], START
    for year in range(YEARS):
        last, shift = first + timedelta(364), timedelta(random.choice([-60, 0, 90]))
        base, limit, base_days = add_policy(office, company, f"GL-{year}", "ordinary", first, last)
        _, extra, days = add_policy(office, company, f"UM-{year}", {"umbrella": base}, first + shift, last + shift)
        counted += [(limit, base_days), (extra, days & base_days)]
        first = last + timedelta(random.choice([-10, 0, 1, 1, 2, 30]))
    return counted


def add_job(office, company, counted):
    """Returns its id, and the shortfalls that it should have."""
    first = START + timedelta(random.randrange(YEARS * 365))
    last = first + timedelta(random.randrange(400))
    required = random.choice([1_000_000, 2_000_000, 3_000_000])
    details = dict(name="Job", site="", company_id=company, period=period(first, last), required=str(required))

    def missing_on(day):
        return max(0, required - sum(limit for limit, days in counted if day in days))

    shortfalls = []
    for missing, run in itertools.groupby(days_of(first, last), missing_on):
        numbers = [(day - date(1970, 1, 1)).days for day in run]
        if missing:
            shortfalls.append({"days": {"first": numbers[0], "last": numbers[-1]}, "missing": missing})
    return office.call("jobs/add", details=details), shortfalls


def check(office):
    expected = {}
    for number in range(COMPANIES):
        company = office.call("companies/add", details={"name": f"Company {number}", "trade": ""})
        counted = add_policies(office, company)
        expected.update(add_job(office, company, counted) for _ in range(JOBS_EACH))

    began = time.monotonic()
    listed = office.call("jobs/list")
    print(f"Listed {len(listed)} jobs in {time.monotonic() - began:.2f} s.")
    assert len(listed) == len(expected)
    for job in listed:
        assert job["shortfalls"] == expected[job["id"]], (job, expected[job["id"]])


random.seed(1)
settings = {**os.environ, "ADMIN_EMAIL": EMAIL, "ADMIN_PASSWORD": PASSWORD}
with open("server.log", "w") as log, subprocess.Popen(os.environ["PROGRAM"], env=settings, stderr=log) as server:
    try:
        check(Office())
    finally:
        server.terminate()
