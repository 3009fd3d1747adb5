// The column that shows a row's `coverage_type`, and filters by it.
import extra/data_table { Column, FilterOption, column }
import ../../share/coverage_type { CoverageType }

pub fn type_column() -> Column {
  options = CoverageType.all.map(it => FilterOption { value: it.name, label: it.label })
  column("coverage_type", "Type", options: options, cell_class: "wrap words")
}
