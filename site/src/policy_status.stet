// Whether a policy counts, and if not, why not. Its badge, its screen and a job's timeline each put
// that in their own words.
import time { DayNumber }
import ../../share/period { Days }
import ../../share/terms { Reason }
import ../../src/policies { ListedPolicy, Underlying }

// The last three are verified, and `days` is none if the policy never counts.
pub type Counting =
  | waiting
  | sent_back(Reason)
  | needs_underlying(Underlying)
  | ordinary(days: Days?)
  | umbrella(underlying: Underlying, days: Days?)

pub fn counting_of(policy: ListedPolicy) -> Counting {
  match (policy.review, policy.underlying) {
    (:waiting, _) => :waiting
    (:sent_back(reason), _) => :sent_back(reason)
    (:verified, none) => :ordinary(policy.counted)
    (:verified, some(underlying)) if underlying.is_verified => :umbrella(underlying, policy.counted)
    (:verified, some(underlying)) => :needs_underlying(underlying)
  }
}

// How a policy stands, as of today. Those that need someone's attention come first.
pub table PolicyStatus | label: Str               | tone: Literal {
  waiting              | "Waiting for review"     | "warning"
  sent_back            | "Sent back"              | "danger"
  not_counting         | "Verified, not counting" | "warning"
  verified             | "Verified"               | "success"
  expired              | "Verified, expired"      | "muted"
}

pub fn status_of(policy: ListedPolicy, today: DayNumber) -> PolicyStatus {
  match counting_of(policy) {
    :waiting => :waiting
    :sent_back(_) => :sent_back
    _ if policy.terms.period.days().last < today => :expired
    :ordinary(some(days)) | :umbrella(_, some(days)) if today <= days.last => :verified
    // A cancellation or the policy under it has stopped it, or kept it from starting.
    else => :not_counting
  }
}

pub view StatusBadge(status: PolicyStatus) {
  <span class="badge {status.tone}">{status.label}</span>
}
