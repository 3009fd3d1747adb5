// A cancellation frees its number for the later days, and the old certificate would still fit them.
// So an entry for those days has to be checked with the insurer.
import time { DayNumber }
import ../share/period { Day }
import ./coverage { Portfolio }
import ./spelling

// One for each cancelled policy that an entry would bring back, with that policy's id and number.
pub data Warning { key policy_id: Text, number: Text, last_covered: Day }

// This entry isn't verified, and has the other's number and type on a day when that's cancelled.
spec fn needs_warning(policies: Portfolio, id: Text, other_id: Text) -> Bool {
  (some(entry), some(other)) = (policies.get(id), policies.get(other_id)) else return false
  id != other_id
    and not entry.is_verified
    and spelling.key_of(entry.terms.number) == spelling.key_of(other.terms.number)
    and coverage.find_type(policies, entry.terms) == coverage.find_type(policies, other.terms)
    and any day: DayNumber {
      entry.terms.period.days().has(day) and coverage.is_cancelled_on(other, day)
    }
}

// It has just the warnings that this entry needs, each with the cancelled policy's number and day.
pub spec fn are_warnings_for(found: [Warning], policies: Portfolio, id: Text) -> Bool {
  (every other_id: Text {
    if needs_warning(policies, id, other_id) {
      any listed in found { listed.policy_id == other_id }
    }
  })
    and every listed in found {
      needs_warning(policies, id, listed.policy_id)
        and policies.get(listed.policy_id)?.terms.number == listed.number
        and policies.get(listed.policy_id)?.cancelled_after == listed.last_covered
    }
}

pub fn warnings_for(policies: Portfolio, id: Text) -> List<Warning> {
  claim are_warnings_for(result, policies, id)

  policies.keys().filter_map(other_id => warning_of(policies, id, other_id))
}

fn warning_of(policies: Portfolio, id: Text, other_id: Text) -> Warning? {
  claim (result is not none) == needs_warning(policies, id, other_id)
  claim if result is some(found) {
    found.policy_id == other_id
      and policies.get(other_id)?.terms.number == found.number
      and policies.get(other_id)?.cancelled_after == found.last_covered
  }

  (entry, other) = (try policies.get(id), try policies.get(other_id))
  last_covered = try other.cancelled_after
  last = entry.terms.period.days().last
  is_needed = id != other_id
    and not entry.is_verified
    and last > last_covered.day_number()
    and coverage.find_type(policies, entry.terms) == coverage.find_type(policies, other.terms)
    and spelling.key_of(entry.terms.number) == spelling.key_of(other.terms.number)
  if not is_needed { return none }
  prove entry.terms.period.days().has(last) and coverage.is_cancelled_on(other, last)

  Warning { policy_id: other_id, number: other.terms.number, last_covered }
}
