// The tables of gaps, jobs and policies, measured in windows from a phone's to a laptop's.
import test_tabs { BrowserTab, css }
import server/scenarios
import ./cancellations { cancel_as }
import ./coverage_types { add_job_needing, ordinary, short_of }
import ./crew { Crew }
import ./main { play }
import ./policy_changes { add_verified }

with scenarios, test_tabs

const figures = "td :is(.badge, strong, .amounts span)"

// Nothing scrolls sideways or is cut off, and each amount and status is inside the window.
fn shows_figures_whole(tab: BrowserTab, width: Int) -> Bool {
  tab.resize(width, 1_000)
  not tab.overflows_horizontally(css("html, .gap-table, .job-table, .policy-table, td, {figures}"))
    and tab.bounding_boxes(css(figures))
      .all(box => box.width > 0.0 and box.x >= 0.0 and box.x + box.width <= F64(width))
}

test "the missing amounts and each status can be read on a phone, a tablet and a laptop" {
  set_time_limit(3m)
  play(() => {
    Crew { office, acme, .. } = Crew()
    job = add_job_needing(office, acme, List.filled(4, 1_250_000))
    cancel_as(
      office,
      add_verified(office, acme, ordinary("WC-1", :workers, 1_000_000)),
      "2027-02-15",
    )
    whole = "$1,250,000 | Short today"
    gaps: List<Text> = [whole, whole, "$250,000 | Was short", whole, whole]
    tab = office.open_tab("/")
    for (address, shown) in [
      (Text("/gaps?past=true"), gaps.join(" | ")),
      (Text("/jobs/{job}"), gaps.join(" | ")),
      (Text("/"), "$1,250,000 | ".repeat(4) + "Short today"),
      (Text("/policies"), Text("Verified, not counting")),
    ] {
      tab.visit(address)
      expect tab.texts(css(figures)).join(" | ") == shown
      expect [390, 820, 1_024, 1_180, 1_366]
        .filter(it => not shows_figures_whole(tab, it))
        .is_empty()
    }

    expect short_of(office, job).filter(gap => gap.0 is :workers)
      == [(:workers, 46, 250_000), (:workers, 319, 1_250_000)]
  })
}
