// Tables of the stretches of days that fall short.
import fields
import locale
import time { Date, DayNumber }
import extra/data_table { column }
import ../../src/jobs { ListedJob }
import ./standing { Standing, StandingBadge, standing_of }
import ./today
import ./wording

data GapRow {
  id: Text,
  first_day: Date,
  last_day: Date,
  days: Int,
  missing: Int,
  standing: Standing,
}

GapRow is fields.Fields

fn rows_of(job: ListedJob, day: DayNumber) -> List<GapRow> {
  job.shortfalls.map(gap => GapRow {
    id: "{job.id} {gap.days.first}",
    first_day: Date.from_day_number(gap.days.first),
    last_day: Date.from_day_number(gap.days.last),
    days: gap.days.count(),
    missing: gap.missing,
    standing: standing_of([gap], day),
  })
}

pub view GapTable(job: ListedJob) {
  live columns = [
    column("first_day", "From"),
    column("last_day", "Through"),
    column("days", "Days"),
    column("missing", "Missing"),
    column("standing", "Status"),
  ]
  live table = data_table.table(rows_of(job, today.day), row => row.id, @columns, is_paged: false)

  <data_table.Table table={@table} label="Shortfalls" class="gap-table">
    view cell(row, field) {
      match field {
        "first_day" => "{locale.date(row.first_day)}"
        "last_day" => "{locale.date(row.last_day)}"
        "missing" => <strong class="danger">{wording.dollars(row.missing)}</strong>
        "standing" => <StandingBadge standing={row.standing}/>
        else => "{@table.cell_text(row, field)}"
      }
    }
  </data_table.Table>
}
