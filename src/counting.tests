// Whether a policy counts, and why not, as its badge, its screen and a job's timeline each put it.
import test_tabs { css }
import server/scenarios { TestClient }
import ./crew { Crew }
import ./fixtures { all_year, million, period, terms_of }
import ./jobs
import ./main { play }
import ./policy_changes
import ./requests { add_job, add_verified, cancel_as, seen_by, stretches_of }

with scenarios, test_tabs

const from_july = "2027-07-01 2027-12-31"

// The badge and the sentence on a policy's own screen.
fn said_of(client: TestClient, id: Str) -> List<Text> {
  client.open_tab("/policies/{id}").texts(css("h1 .badge, .verdict p"))
}

fn lanes_of(client: TestClient, job: Str) -> List<Text> {
  client.open_tab("/jobs/{job}").texts(css(".lane.policy"))
}

test "an umbrella counts only on the days of its own policy, and not of that one's renewal" {
  set_time_limit(2m)
  play(() => {
    Crew { office, ann, acme, .. } = Crew()
    job = add_job(office, acme, "Roof", all_year, 2 * million)
    base = add_verified(office, acme, terms_of("GL-1", "2027-01-01 2027-06-30", million))
    _ = add_verified(office, acme, terms_of("GL-2", from_july, million))
    first = add_verified(office, acme, terms_of("UM-1", all_year, million, :umbrella(base)))
    needs = ann.send(Server.jobs.one(job)).job.needs
    expect stretches_of(ann, job) == [(:general, 184, million)]
    expect needs[0].shortfalls[0].days == period(from_july).days()
    expect said_of(ann, first) == [
      "Verified",
      "This counts on the days that it shares with GL-1: Jan 1, 2027 – Jun 30, 2027.",
    ]

    second = add_verified(office, acme, terms_of("UM-2", from_july, million, :umbrella(base)))
    expect ann.send(Server.jobs.one(job)).job.needs == needs
    expect said_of(ann, second)
      == ["Verified, not counting", "This never counts, since it shares no day with GL-1."]
    expect lanes_of(ann, job)[2..]
      == ["UM-1 · $1,000,000 Only while GL-1 runs", "UM-2 · $1,000,000 Only while GL-1 runs"]
  })
}

test "an umbrella waits for a policy that was sent back, though that's cancelled too" {
  set_time_limit(2m)
  play(() => {
    Crew { office, ann, acme, .. } = Crew()
    job = add_job(office, acme, "Roof", all_year, 2 * million)
    base = add_verified(office, acme, terms_of("GL-1", all_year, million))
    umbrella = add_verified(office, acme, terms_of("UM-1", all_year, million, :umbrella(base)))
    cancel_as(office, base, "2027-06-30")
    office.send(Server.policy_changes.send_back(seen_by(office, base), "No."))
    expect stretches_of(ann, job) == [(:general, 365, 2 * million)]
    expect lanes_of(ann, job) == [
      "GL-1 · $1,000,000 Sent back Cancelled after Jun 30, 2027",
      "UM-1 · $1,000,000 Needs GL-1 verified",
    ]
    expect said_of(ann, umbrella)
      == ["Verified, not counting", "This doesn't count until GL-1 is verified too."]
    expect said_of(ann, base)
      == ["Sent back", "The office sent this back, so it doesn't count: “No.”"]
  })
}
