// How much coverage of each type a job needs.
import ./amount { Amount }
import ./coverage_type { CoverageType }

// A type with no amount isn't required.
pub data Requirements {
  general: Amount? = none,
  auto: Amount? = none,
  workers: Amount? = none,
  professional: Amount? = none,
}
  where general is not none or auto is not none or workers is not none or professional is not none,
    "Enter an amount for at least one type."

pub fn Requirements.amount_of(self, coverage_type: CoverageType) -> Amount? {
  match coverage_type {
    :general => @general
    :auto => @auto
    :workers => @workers
    :professional => @professional
  }
}

pub fn Requirements.has(self, coverage_type: CoverageType) -> Bool {
  @amount_of(coverage_type) is not none
}
