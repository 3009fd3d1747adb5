// A table of policies, with those that need attention first.
import fields
import time { Date, DayNumber }
import extra/data_table { DataTable, FilterOption, column }
import ../../share/coverage_type { CoverageType }
import ../../src/policies { ListedPolicy }
import ./policy_status { PolicyStatus, StatusBadge, status_of }
import ./today
import ./type_column { type_column }
import ./wording

data PolicyRow {
  id: Text,
  number: Text,
  insurer: Text,
  company: Text,
  coverage_type: CoverageType,
  kind: Text,
  last_day: Date,
  dates: Text,
  limit: Int,
  cancellation: Text,
  status: PolicyStatus,
}

PolicyRow is fields.Fields

fn PolicyRow.new(policy: ListedPolicy, day: DayNumber) -> PolicyRow {
  PolicyRow {
    id: policy.id,
    number: policy.terms.number,
    insurer: policy.terms.insurer,
    company: policy.company.name,
    coverage_type: policy.coverage_type,
    kind: if policy.underlying is some(underlying) {
      "Umbrella over {underlying.number}"
    } else {
      "Ordinary"
    },
    last_day: policy.terms.period.last_day,
    dates: wording.date_range(policy.terms.period.days()),
    limit: policy.terms.limit.dollars,
    cancellation: policy.cancelled_after.map(wording.cancellation) else "",
    status: status_of(policy, day),
  }
}

pub view PolicyTable(policies: List<ListedPolicy>, shows_company: Bool) {
  live statuses = PolicyStatus.all.map(it => FilterOption { value: it.name, label: it.label })
  live columns = [
    column("number", "Policy", cell_class: "wrap", also_shows: ["insurer", "kind"]),
    column("company", "Subcontractor", filter: true, cell_class: "wrap"),
    type_column(),
    column("limit", "Limit"),
    column("last_day", "Dates", cell_class: "wrap words", also_shows: ["dates", "cancellation"]),
    column("status", "Status", options: @statuses),
  ].filter(it => shows_company or it.field != "company")
  live rows = policies.map(policy => PolicyRow(policy, today.day))
  live table = data_table.table(@rows, row => row.id, @columns, default_sort: "status,last_day")

  <DataTable
    table={@table}
    label="Policies"
    empty="No policies have been submitted yet."
    class="policy-table fitted in-pane"
  >
    view cell(row, field) {
      match field {
        "number" => <div class="two-lines">
          <a class="row-link" href="/policies/{row.id}">{row.number}</a>
          <small>"{row.insurer} · {row.kind}"</small>
        </div>
        "limit" => "{wording.dollars(row.limit)}"
        "last_day" => <div class="two-lines">
          <span>{row.dates}</span>
          if not row.cancellation.is_empty() { <small class="danger">{row.cancellation}</small> }
        </div>
        "status" => <StatusBadge status={row.status}/>
        else => "{@table.cell_text(row, field)}"
      }
    }
  </DataTable>
}
