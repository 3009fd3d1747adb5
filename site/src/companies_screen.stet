// The office's list of subcontractors.
import icons { Icon }
import extra/data_table { DataTable, column }
import ../../src/companies
import ./company_forms { NewCompanyDialog }
import ./layout { Shell }

view CompaniesScreen() at "/subcontractors" in Shell {
  live listed = await Server.companies.list()
  live columns = [column("name", "Subcontractor"), column("trade", "Trade")]
  live table = data_table.table(@listed, company => company.id, @columns)
  var is_adding = false

  <title>"Subcontractors"</title>
  <header>
    <h1>"Subcontractors"</h1>
    <button class="primary" on.click={@is_adding = true}>
      <Icon name={icons.plus}/>"Add a subcontractor"
    </button>
  </header>
  <DataTable
    table={@table}
    label="Subcontractors"
    empty="Add the companies that work on your jobs."
  />
  if @is_adding { <NewCompanyDialog on.close={@is_adding = false}/> }
}
