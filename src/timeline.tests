// Reads back what the timeline draws. The job is 100 days long, so that a day is one percent.
import test_tabs { BrowserTab, css }
import server/scenarios
import ./crew { Crew }
import ./fixtures { all_year, terms_of }
import ./main { play }
import ./requests { add_job, add_patchy_job, add_verified, cancel_as, submit_as }

with scenarios

// Where each of these elements starts and ends on the screen, in percent of the coverage bar.
fn spans(tab: BrowserTab, selector: Str) -> List<(Int, Int)> {
  whole = tab.bounding_boxes(css(".coverage"))[0]
  tab.bounding_boxes(css(selector)).map(box => {
    (percent(box.x - whole.x, whole.width), percent(box.x + box.width - whole.x, whole.width))
  })
}

fn percent(part: F64, whole: F64) -> Int { (100.0 * part / whole).round().to_int() else never }

test "the timeline draws each shortfall and each policy on its own days" with test_tabs {
  set_time_limit(2m)
  play(() => {
    Crew { office, ann, acme, bolt, .. } = Crew()
    id = add_job(office, acme, "Roof", "2027-02-01 2027-05-11", 400)
    first = add_verified(office, acme, terms_of("GL-1", "2026-03-13 2027-03-12", 100))
    _ = add_verified(office, acme, terms_of("UM-1", all_year, 300, :umbrella(first)))
    waiting = submit_as(ann, acme, terms_of("GL-3", "2027-04-22 2028-04-21", 200))
    _ = add_verified(
      office,
      acme,
      terms_of("UM-2", "2027-05-02 2027-05-06", 50, :umbrella(waiting)),
    )
    _ = add_verified(office, acme, terms_of("GL-2", "2027-03-13 2027-04-21", 100))
    _ = add_verified(office, acme, terms_of("OLD", "2026-01-01 2027-01-31", 100))
    _ = add_verified(office, bolt, terms_of("BOLT", all_year, 100))

    tab = ann.open_tab("/jobs/{id}")
    expect spans(tab, ".gap") == [(40, 80), (80, 100)]
    height = tab.bounding_box(css(".coverage")).height
    expect tab.bounding_boxes(css(".gap")).map(box => percent(box.height, height)) == [75, 100]
    expect tab.attribute(css(".gap:first-child"), "data-amount") == "−$300"
    expect tab.attribute(css(".gap:first-child"), "data-tip")
      == "Mar 13, 2027 – Apr 21, 2027: $300 of General liability missing"
    expect tab.texts(css(".lane.policy")) == [
      "GL-1 · $100 Granite",
      "GL-2 · $100 Granite",
      "GL-3 · $200 Waiting for review",
      "UM-1 · $300 Only while GL-1 runs",
      "UM-2 · $50 Needs GL-3 verified",
    ]
    expect spans(tab, ".bar.dashed") == [(0, 40), (40, 80), (80, 100), (0, 100), (90, 95)]
    expect spans(tab, ".bar.solid") == [(0, 40), (40, 80), (0, 40)]
    expect tab.texts(css(".tick")) == ["Feb 2027", "Mar", "Apr", "May"]
    expect spans(tab, ".tick").map(span => span.0) == [0, 28, 59, 89]
    expect spans(tab, ".today") == [(28, 29)]

    tab.click("Jobs")
    expect spans(tab, ".gap") == [(40, 80), (80, 100)]
  })
}

test "the timeline draws the days after a cancellation as not counting" with test_tabs {
  set_time_limit(2m)
  play(() => {
    Crew { office, ann, acme, .. } = Crew()
    id = add_job(office, acme, "Roof", "2027-02-01 2027-05-11", 300)
    base = add_verified(office, acme, terms_of("GL-1", all_year, 100))
    waiting = submit_as(ann, acme, terms_of("GL-2", all_year, 100))
    _ = add_verified(office, acme, terms_of("UM-1", all_year, 100, :umbrella(base)))
    second = add_verified(office, acme, terms_of("UM-2", all_year, 100, :umbrella(base)))
    for policy in [base, waiting] { cancel_as(office, policy, "2027-03-12") }
    cancel_as(office, second, "2027-02-10")

    tab = ann.open_tab("/jobs/{id}")
    expect tab.texts(css(".lane.policy")) == [
      "GL-1 · $100 Granite Cancelled after Mar 12, 2027",
      "GL-2 · $100 Waiting for review Cancelled after Mar 12, 2027",
      "UM-1 · $100 Only while GL-1 counts",
      "UM-2 · $100 Umbrella over GL-1 Cancelled after Feb 10, 2027",
    ]
    expect spans(tab, ".bar.dashed") == List.filled(4, (0, 100))
    expect spans(tab, ".bar.solid") == [(0, 40), (0, 40), (0, 10)]
    expect spans(tab, ".gap") == [(10, 40), (40, 100)]
  })
}

test "the timeline's labels suit a day, a fortnight or years" with test_tabs {
  set_time_limit(2m)
  play(() => {
    Crew { office, acme, .. } = Crew()
    tab = office.open_tab("/")
    for (dates, labels) in [
      ("2027-06-09 2027-06-09", "Jun 9, 2027"),
      ("2027-06-25 2027-07-08", "Jun 25, 2027, Jun 28, Jul 1, Jul 4, Jul 7"),
      ("2027-12-15 2028-03-31", "Jan 2028, Feb, Mar"),
      ("2027-06-15 2029-06-14", "Jul 2027, Nov, Mar 2028, Jul, Nov, Mar 2029"),
    ] {
      tab.visit("/jobs/{add_job(office, acme, "Roof", dates, 1)}")
      expect tab.texts(css(".tick")).join(", ") == labels
      expect spans(tab, ".gap") == [(0, 100)] and not tab.is_visible("Today")
    }
  })
}

test "each required type has a band with its own policies, and the list marks every short day"
    with test_tabs {
  set_time_limit(2m)
  play(() => {
    Crew { office, ann, acme, .. } = Crew()
    job = add_patchy_job(office, acme)
    _ = add_verified(office, acme, terms_of("PR-1", all_year, 1, :ordinary(:professional)))
    tab = ann.open_tab("/jobs/{job}")
    expect tab.texts(css(".band .two-lines")) == [
      "General liability $2,000,000 required",
      "GL-1 · $5,000,000 Granite",
      "Auto liability $1,000,000 required",
      "AU-1 · $1,000,000 Granite",
      "AU-2 · $750,000 Granite",
      "Workers' compensation $500,000 required",
      "WC-1 · $500,000 Granite",
    ]
    short = [(75, 100), (50, 100), (0, 8)]
    for i, span in short { expect spans(tab, ".band:nth-child({i + 1}) .gap") == [span] }
    height = tab.bounding_boxes(css(".coverage"))[0].height
    expect tab.bounding_boxes(css(".gap")).map(box => percent(box.height, height)) == [100, 25, 100]

    _ = add_job(office, acme, "Barn", all_year, auto: 750_000, workers: 1, professional: 1)
    tab.visit("/")
    expect spans(tab, ".gap") == short[..] + [(0, 8)]
    expect tab.texts(css(".amounts")) == [
      "General liability $2,000,000 Auto liability $1,000,000 Workers' compensation $500,000",
      "Auto liability $750,000 Workers' compensation $1 Professional liability $1",
    ]
    expect tab.texts(css("td.card-top")) == [
      "Gap ahead 215 days short General liability Auto liability Workers' compensation",
      "Was short 31 days short Workers' compensation",
    ]
  })
}

test "on a phone, four types fit the screen, and the first label stays clear of the next"
    with test_tabs {
  set_time_limit(2m)
  play(() => {
    Crew { office, acme, .. } = Crew()
    most = 100_000_000_000
    tab = office.open_tab("/jobs/{add_job(office, acme, "Roof", all_year, most, most, most, most)}")
    tab.resize(360, 800)
    for address in [tab.address(), "/"] {
      tab.visit(address)
      boxes = tab.bounding_boxes(css(".amounts span"))
      expect boxes.size == 4 and boxes.all(box => box.width > 0.0 and box.x + box.width <= 360.0)
    }

    tab.visit("/jobs/{add_job(office, acme, "Porch", "2027-05-25 2027-05-30", 1)}")
    ticks = tab.bounding_boxes(css(".tick"))
    expect ticks[0].x + ticks[0].width <= ticks[1].x
  })
}
