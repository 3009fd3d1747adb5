// The office's list of subcontractors.
import fields
import icons { Icon }
import time { DayNumber }
import extra/data_table { DataTable, column }
import ../../src/companies { ListedCompany }
import ../../src/jobs { ListedJob }
import ./company_forms { NewCompanyDialog }
import ./layout { Shell }
import ./standing { gaps_of, is_finished, next_short_day }
import ./today

data CompanyRow { id: Text, name: Text, trade: Text, open_jobs: Int, short_jobs: Int }

CompanyRow is fields.Fields

fn rows_of(listed: [ListedCompany], all_jobs: [ListedJob], day: DayNumber) -> List<CompanyRow> {
  open = all_jobs.filter(job => not is_finished(job, day))
  listed.map(company => {
    theirs = open.filter(job => job.company.id == company.id)
    CompanyRow {
      id: company.id,
      name: company.name,
      trade: company.trade,
      open_jobs: theirs.size,
      short_jobs: theirs.count(job => next_short_day(gaps_of(job), day) is not none),
    }
  })
}

view CompaniesScreen() at "/subcontractors" in Shell {
  live listed = await Server.companies.list()
  live all_jobs = await Server.jobs.list()
  live columns = [
    column("name", "Subcontractor"),
    column("trade", "Trade", filter: true),
    column("open_jobs", "Open jobs"),
    column("short_jobs", "Short today or later"),
  ]
  live table = data_table.table(rows_of(@listed, @all_jobs, today.day), row => row.id, @columns)
  var is_adding = false

  <title>"Subcontractors"</title>
  <header>
    <hgroup><h1>"Subcontractors"</h1><p>"Open one for its jobs, policies and people."</p></hgroup>
    <button class="primary" on.click={@is_adding = true}>
      <Icon name={icons.plus}/>"Add a subcontractor"
    </button>
  </header>
  <DataTable
    table={@table}
    label="Subcontractors"
    empty="Add the companies that work on your jobs."
  >
    view cell(row, field) {
      match field {
        "name" => <a class="row-link" href="/subcontractors/{row.id}">{row.name}</a>
        "short_jobs" if row.short_jobs > 0 => <strong class="danger">"{row.short_jobs}"</strong>
        else => "{@table.cell_text(row, field)}"
      }
    }
  </DataTable>
  if @is_adding { <NewCompanyDialog on.close={@is_adding = false}/> }
}
