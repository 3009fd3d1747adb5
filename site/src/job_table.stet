// A table of jobs, each with a small picture of its coverage.
import fields
import time { Date, DayNumber }
import extra/data_table { DataTable, column }
import ../../src/jobs { ListedJob }
import ./standing { Standing, StandingBadge, days_short, next_short_day, standing_of }
import ./timeline { CoverageBar }
import ./today
import ./wording

// What the table sorts and searches by.
data JobRow {
  id: Text,
  name: Text,
  site: Text,
  company: Text,
  first_day: Date,
  required: Int,
  standing: Standing,
}

JobRow is fields.Fields

fn rows_by_urgency(jobs: [ListedJob], day: DayNumber) -> List<JobRow> {
  sorted = jobs.sorted_by(job => {
    (
      Int(standing_of(job.shortfalls, day)),
      next_short_day(job.shortfalls, day) else job.details.period.days().first,
    )
  })

  sorted.map(job => JobRow {
    id: job.id,
    name: job.details.name,
    site: job.details.site,
    company: job.company.name,
    first_day: job.details.period.first_day,
    required: job.details.required.dollars,
    standing: standing_of(job.shortfalls, day),
  })
}

pub view JobTable(jobs: List<ListedJob>, shows_company: Bool, empty: Str) {
  live by_id = Map.of(jobs, job => (job.id, job))
  live columns = [
    column("name", "Job", cell_class: "wrap", also_shows: ["site"]),
    column("company", "Subcontractor", filter: true, cell_class: "wrap"),
    column("required", "Required"),
    column("first_day", "Timeline"),
    column("standing", "Status", cell_class: "card-top", searchable: false),
  ].filter(it => shows_company or it.field != "company")
  live table = data_table.table(rows_by_urgency(jobs, today.day), row => row.id, @columns)

  <DataTable table={@table} label="Jobs" empty={empty} class="job-table">
    view cell(row, field) {
      job = @by_id.get(row.id) else return
      match field {
        "name" => <div class="two-lines">
          <a class="row-link" href="/jobs/{row.id}">{row.name}</a><small>{row.site}</small>
        </div>
        "required" => "{wording.dollars(row.required)}"
        "first_day" => <div class="two-lines">
          <CoverageBar job={job}/><small>{wording.date_range(job.details.period.days())}</small>
        </div>
        "standing" => {
          <div class="two-lines">
            <StandingBadge standing={row.standing}/>
            if not job.shortfalls.is_empty() {
              <small>"{wording.day_count(days_short(job.shortfalls))} short"</small>
            }
          </div>
        }
        else => "{@table.cell_text(row, field)}"
      }
    }
  </DataTable>
}
