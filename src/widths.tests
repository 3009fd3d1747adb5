// The tables of gaps, jobs and policies, measured in windows from a phone's to a laptop's.
import test_tabs { BrowserTab, css }
import server/scenarios { TestClient }
import ../share/terms { Terms }
import ./account { signed_in }
import ./crew { Crew }
import ./fixtures { all_year, job_for, terms_of }
import ./jobs { JobDetails }
import ./main { play }
import ./people { invited }
import ./requests { add_company, add_job, add_verified, cancel_as, stretches_of, submit_as }

with scenarios, test_tabs

const tablet = 820
const figures = "td :is(.badge, strong, .amounts span)"

// Each table's frame is inside the window, and its cells and what's in them are inside the frame.
fn stays_in_frame(tab: BrowserTab, width: Int) -> Bool {
  frame = tab.bounding_boxes(css(".fitted"))[0]
  boxes = tab.bounding_boxes(css("table, td, td :is(a, small, .badge, .coverage)"))
  frame.x + frame.width <= F64(width)
    and boxes.size > 10
    and boxes.all(box => box.x + box.width <= frame.x + frame.width)
}

// Nothing scrolls sideways or is cut off, and each amount and status is inside the window.
fn shows_figures_whole(tab: BrowserTab, width: Int) -> Bool {
  tab.resize(width, 1_000)
  not tab.overflows_horizontally(css("html, .gap-table, .job-table, .policy-table, td, {figures}"))
    and tab.bounding_boxes(css(figures))
      .all(box => box.width > 0.0 and box.x >= 0.0 and box.x + box.width <= F64(width))
}

test "the missing amounts and each status can be read on a phone, a tablet and a laptop" {
  set_time_limit(3m)
  play(() => {
    Crew { office, acme, .. } = Crew()
    job = add_job(office, acme, "Roof", all_year, 1_250_000, 1_250_000, 1_250_000, 1_250_000)
    cancel_as(
      office,
      add_verified(office, acme, terms_of("WC-1", all_year, 1_000_000, :ordinary(:workers))),
      "2027-02-15",
    )
    whole = "$1,250,000 | Short today"
    gaps: List<Text> = [whole, whole, "$250,000 | Was short", whole, whole]
    tab = office.open_tab("/")
    for (address, shown) in [
      (Text("/gaps?past=true"), gaps.join(" | ")),
      (Text("/jobs/{job}"), gaps.join(" | ")),
      (Text("/"), "$1,250,000 | ".repeat(4) + "Short today"),
      (Text("/policies"), Text("Verified, not counting")),
    ] {
      tab.visit(address)
      expect tab.texts(css(figures)).join(" | ") == shown
      expect [390, tablet, 1_024, 1_180, 1_366]
        .filter(it => not shows_figures_whole(tab, it))
        .is_empty()
    }

    expect stretches_of(office, job).filter(gap => gap.0 is :workers)
      == [(:workers, 46, 250_000), (:workers, 319, 1_250_000)]
  })
}

// It has the longest names and the largest amounts, and each status. Returns a job's id.
fn add_widest_records(office: TestClient, company_id: Str) -> Text {
  (long, most) = ("W".repeat(100), 100_000_000_000)
  details = job_for(company_id, long, "1900-05-28 2199-11-28", most, most, most, most)
  terms = Terms { ..terms_of("W".repeat(60), all_year, most, :ordinary(:workers)), insurer: long }
  base = add_verified(office, company_id, terms)
  cancel_as(office, base, "2027-02-28")
  _ = submit_as(office, company_id, terms_of("UM-1", all_year, most, :umbrella(base)))
  _ = add_verified(office, company_id, terms_of("GL-1", "2026-05-28 2028-11-28", most))
  _ = add_job(office, company_id, "Covered", all_year, 1)
  _ = add_job(office, company_id, "Roof", all_year, most, most, most, most)
  office.send(Server.jobs.add(JobDetails { ..details, site: long + long }))
}

// Whether the menu is beside the screen, and unless the rows are cards, how far a status is inset.
fn layout_at(tab: BrowserTab, width: Int) -> (Bool, F64?) {
  tab.resize(width, 1_000)
  cells = tab.bounding_boxes(css("td"))[..3]
  (status, badge) = (css("td:has(.badge)"), css("td .badge"))
  inset = tab.bounding_boxes(badge)[0].x - tab.bounding_boxes(status)[0].x
  has_columns = cells.all(cell => cell.y == cells[0].y)
  (tab.bounding_box(css("main")).x > 100.0, if has_columns { some(inset.round()) } else { none })
}

// All 977 would take minutes. A layout is tightest where it begins, so this finds that to the
// pixel.
fn widths_to_try(tab: BrowserTab) -> List<Int> {
  var widths: List<Int> = [390], layout = layout_at(tab, 390)
  for next in 451..=1_366 by 61 {
    var low = next - 61, high = next
    next_layout = layout_at(tab, next)
    while next_layout != layout and high - low > 1 {
      middle = (low + high) / 2
      if layout_at(tab, middle) == layout { low = middle } else { high = middle }
    }

    if high != next { widths.extend([low, high]) }
    widths.push(next)
    layout = next_layout
  }

  widths
}

type Screen = jobs | gaps | policies | job | company

test "at every width, each table shows its amounts and statuses, even with the longest names" {
  set_time_limit(5m)
  (screen, is_office) = each<(Screen, Bool)>(
    (:jobs, true),
    (:jobs, false),
    (:gaps, true),
    (:policies, true),
    (:policies, false),
    (:job, true),
    (:company, true),
  )
  play(() => {
    office = signed_in("admin")
    company_id = add_company(office, "W".repeat(100))
    job = add_widest_records(office, company_id)
    client = if is_office { office } else { invited("ann", :member, company_id).0 }
    tab = client.open_tab(match screen {
      :jobs => "/"
      :gaps => "/gaps?past=true"
      :policies => "/policies"
      :job => "/jobs/{job}"
      :company => "/subcontractors/{company_id}"
    })

    expect widths_to_try(tab).filter(width => not shows_figures_whole(tab, width)).is_empty()
    expect shows_figures_whole(tab, tablet) and stays_in_frame(tab, tablet)
  })
}
