// How a policy stands, as of today.
import time { DayNumber }
import ../../src/policies { ListedPolicy }

// Those that need someone's attention come first.
pub table PolicyStatus | label: Str               | tone: Literal {
  waiting              | "Waiting for review"     | "warning"
  sent_back            | "Sent back"              | "danger"
  unsupported          | "Verified, not counting" | "warning"
  verified             | "Verified"               | "success"
  expired              | "Verified, expired"      | "muted"
}

pub fn status_of(policy: ListedPolicy, today: DayNumber) -> PolicyStatus {
  match policy.review {
    :waiting => :waiting
    :sent_back(_) => :sent_back
    :verified if policy.terms.period.days().last < today => :expired
    // An umbrella stops counting with its underlying policy.
    :verified => if policy.counted is some(days) and today <= days.last {
      :verified
    } else {
      :unsupported
    }
  }
}

pub view StatusBadge(status: PolicyStatus) {
  <span class="badge {status.tone}">{status.label}</span>
}
