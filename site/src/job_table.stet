// A table of jobs, each with a small picture of its coverage.
import fields
import time { Date, DayNumber }
import extra/data_table { DataTable, column }
import ../../src/jobs { ListedJob, Need }
import ./required_amounts { RequiredAmounts }
import ./standing { Standing, StandingBadge, days_short, gaps_of, next_short_day, standing_of }
import ./timeline { SmallTimeline }
import ./today
import ./wording

// What the table sorts and searches by.
data JobRow {
  id: Text,
  name: Text,
  site: Text,
  company: Text,
  first_day: Date,
  largest_amount: Int,
  required: Text,
  standing: Standing,
}

JobRow is fields.Fields

fn rows_by_urgency(jobs: [ListedJob], day: DayNumber) -> List<JobRow> {
  sorted = jobs.sorted_by(job => {
    (
      Int(standing_of(gaps_of(job), day)),
      next_short_day(gaps_of(job), day) else job.details.period.days().first,
    )
  })

  sorted.map(job => JobRow {
    id: job.id,
    name: job.details.name,
    site: job.details.site,
    company: job.company.name,
    first_day: job.details.period.first_day,
    largest_amount: job.needs.map(need => need.amount.dollars).max()
      else panic("a job needs a type"),
    required: job.needs.map(need => "{need.coverage_type.label} {need.amount.dollars}").join(" "),
    standing: standing_of(gaps_of(job), day),
  })
}

pub view JobTable(jobs: List<ListedJob>, shows_company: Bool, empty: Str) {
  live by_id = Map.of(jobs, job => (job.id, job))
  live columns = [
    column("name", "Job", cell_class: "wrap", also_shows: ["site"]),
    column("company", "Subcontractor", filter: true, cell_class: "wrap"),
    column("largest_amount", "Required", cell_class: "required", also_shows: ["required"]),
    column("first_day", "Timeline"),
    column("standing", "Status", cell_class: "card-top", searchable: false),
  ].filter(it => shows_company or it.field != "company")
  live table = data_table.table(rows_by_urgency(jobs, today.day), row => row.id, @columns)

  <DataTable table={@table} label="Jobs" empty={empty} class="job-table fitted in-pane">
    view cell(row, field) {
      job = @by_id.get(row.id) else return
      match field {
        "name" => <div class="two-lines">
          <a class="row-link" href="/jobs/{row.id}">{row.name}</a><small>{row.site}</small>
        </div>
        "largest_amount" => <RequiredAmounts job={job}/>
        "first_day" => <div class="two-lines">
          <SmallTimeline job={job}/><small>{wording.date_range(job.details.period.days())}</small>
        </div>
        "standing" => <StatusCell job={job} standing={row.standing}/>
        else => "{@table.cell_text(row, field)}"
      }
    }
  </DataTable>
}

// How the job stands, how many of its days are short, and of which types.
view StatusCell(job: ListedJob, standing: Standing) {
  live gaps = gaps_of(job)

  <div class="two-lines">
    <StandingBadge standing={standing}/>
    if not @gaps.is_empty() {
      <small>"{wording.day_count(days_short(@gaps))} short"</small>
    }
    for need in job.needs if not need.shortfalls.is_empty() { <ShortType need={need}/> }
  </div>
}

view ShortType(need: Need) {
  if standing_of(need.shortfalls, today.day) is :short_today {
    <small class="danger">
      <span>{need.coverage_type.label}</span>" "<span>"(short today)"</span>
    </small>
  } else {
    <small>{need.coverage_type.label}</small>
  }
}
