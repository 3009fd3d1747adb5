// Tables of the stretches of days that fall short.
import fields
import locale
import time { Date, DayNumber }
import extra/data_table { Column, column }
import ../../share/coverage_type { CoverageType }
import ../../src/jobs { ListedJob }
import ./standing { Standing, StandingBadge, standing_of }
import ./today
import ./type_column { type_column }
import ./wording

pub data GapRow {
  id: Text,
  job_id: Text,
  job: Text,
  company: Text,
  coverage_type: CoverageType,
  first_day: Date,
  last_day: Date,
  days: Int,
  missing: Int,
  standing: Standing,
}

pub GapRow is fields.Fields

pub fn rows_of(job: ListedJob, day: DayNumber) -> List<GapRow> {
  job.needs.flat_map(need => need.shortfalls.map(gap => GapRow {
    id: "{job.id} {need.coverage_type.name} {gap.days.first}",
    job_id: job.id,
    job: job.details.name,
    company: job.company.name,
    coverage_type: need.coverage_type,
    first_day: Date.from_day_number(gap.days.first),
    last_day: Date.from_day_number(gap.days.last),
    days: gap.days.count(),
    missing: gap.missing,
    standing: standing_of([gap], day),
  }))
}

pub const stretch_order = "first_day,coverage_type"

pub fn stretch_columns() -> List<Column> {
  [
    type_column(),
    column("first_day", "From"),
    column("last_day", "Through"),
    column("days", "Days"),
    column("missing", "Missing"),
    column("standing", "Status", searchable: false),
  ]
}

pub view GapTable(job: ListedJob) {
  live table = data_table.table(
    rows_of(job, today.day),
    row => row.id,
    stretch_columns(),
    default_sort: stretch_order,
    is_paged: false,
  )

  <data_table.Table table={@table} label="Shortfalls" class="gap-table fitted in-pane">
    view cell(row, field) { <GapCell row={row} field={field}/> }
  </data_table.Table>
}

pub view GapCell(row: GapRow, field: Text) {
  match field {
    "job" => <div class="two-lines">
      <a class="row-link" href="/jobs/{row.job_id}">{row.job}</a><small>{row.company}</small>
    </div>
    "coverage_type" => "{row.coverage_type.label}"
    "first_day" => "{locale.date(row.first_day)}"
    "last_day" => "{locale.date(row.last_day)}"
    "days" => "{row.days.with_commas()}"
    "missing" => <strong class="danger">{wording.dollars(row.missing)}</strong>
    else => <StandingBadge standing={row.standing}/>
  }
}
