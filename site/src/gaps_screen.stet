// Every stretch that falls short, across all the jobs that the user may see.
import csv
import icons { Icon }
import extra/data_table { DataTable, column }
import ../../src/account
import ../../src/jobs
import ./gap_table { GapCell, GapRow, rows_of, stretch_columns, stretch_order }
import ./layout { Shell }
import ./today
import ./unlinked { NotLinked, is_unlinked }

view GapsScreen(edit past: Bool = false) at "/gaps" in Shell {
  live me = await Server.account.me()
  live all = await Server.jobs.list()
  live rows = @all
    .flat_map(job => rows_of(job, today.day))
    .filter(row => @past or row.standing is not :was_short)
  live columns =
    [column("job", "Job", cell_class: "wrap", also_shows: ["company"])] + stretch_columns()
  live table = data_table.table(@rows, row => row.id, @columns, default_sort: stretch_order)

  <title>"Gaps"</title>
  <header>
    <hgroup><h1>"Gaps"</h1><p>"Each stretch of days that falls short, and by how much."</p></hgroup>
    if not is_unlinked(@me) {
      <button
        on.click={Files.download(
          Files.from_bytes("gaps.csv", "text/csv", sheet_of(@table.matching_rows()))
        )}
      >
        <Icon name={icons.download}/>"Download as CSV"
      </button>
    }
  </header>
  if is_unlinked(@me) {
    <NotLinked things="gaps"/>
    return
  }

  <DataTable
    table={@table}
    label="Shortfalls"
    class="gap-table fitted in-pane"
    empty={if @past { "No job falls short." } else { "No job falls short today or later." }}
  >
    view cell(row, field) { <GapCell row={row} field={field}/> }
    view filters() {
      <label><input type="checkbox" role="switch" checked={edit @past}/>"Include past gaps"</label>
    }
  </DataTable>
}

fn sheet_of(rows: [GapRow]) -> Text {
  var sheet = csv.Writer.for_people(',', [:words, :words, :words])
  sheet.write_row(["Job", "Subcontractor", "Type", "From", "Through", "Days", "Missing (USD)"])
  for row in rows {
    sheet.write_row([
      row.job,
      row.company,
      row.coverage_type.label,
      "{row.first_day}",
      "{row.last_day}",
      "{row.days}",
      "{row.missing}",
    ])
  }

  "\u{feff}{sheet.take_text()}"  // Excel needs this mark to read the file as UTF-8.
}
