import ../../share/period { Day }
import ../../share/terms { Review }
import ../fixtures
import ../records { PolicyChange }
import ./drafts { Draft, broken_by, broken_from, sample_state }

// The policy "waiting" is cancelled after June 30.
fn with_cancellation() -> State {
  var setup = Draft { db: sample_state(), user_id: "office" }
  setup.put_cancellation("waiting", "2027-06-30")
  setup.db
}

test "only the office records, changes or withdraws a cancellation" {
  (user_id, rule) = each<(Str, Text?)>(
    ("office", none),
    ("ann", "only the office records, changes or withdraws a cancellation"),
  )
  (id, day) =
    each<(Str, Str?)>(("verified", "2027-06-30"), ("waiting", "2027-09-30"), ("waiting", none))
  expect broken_from(with_cancellation(), user_id, draft => draft.put_cancellation(id, day)) == rule
  expect broken_from(with_cancellation(), user_id, draft => draft.remove_policy("waiting")) == rule
}

test "a cancellation's entry gives the true days, and the new one is within the policy's dates" {
  rule = "a cancellation changes just as its history entry says"
  (june, july) = (fixtures.day("2027-06-30"), fixtures.day("2027-07-31"))
  (day, truth) = each<(Str?, PolicyChange?)>(
    ("2027-07-31", :cancelled(june, july)),
    (none, :cancellation_withdrawn(june)),
    ("2027-06-30", none),  // Nothing happened.
  )
  entry = each<PolicyChange>(
    :cancelled(june, july),
    :cancelled(none, july),
    :cancelled(june, june),
    :cancellation_withdrawn(june),
    :cancellation_withdrawn(july),
  )
  broken = broken_from(with_cancellation(), "office", draft => {
    draft.put_cancellation("waiting", day)
    draft.forge_entry(event => { event.change = entry })
  })

  expect if entry == truth { broken is none } else { broken == rule }
  for outside in ["2026-12-31", "2027-12-31"] {
    expect broken_by("office", draft => draft.put_cancellation("waiting", outside)) == rule
  }
}

test "a cancellation never comes or goes with another change" {
  rule = "a cancellation changes just as its history entry says"
  (id, limit, review, day) = each<(Str, Int, Review, Day?)>(
    ("waiting", 5, :waiting, none),
    ("waiting", 100, :verified, none),
    ("new", 100, :waiting, fixtures.day("2027-06-30")),
  )
  expect rule == broken_from(with_cancellation(), "office", draft => {
    draft.put_policy(id, limit: limit, review: review)
    draft.forge_policy(id, policy => { policy.cancelled_after = day })
  })

  expect "a history entry says just what happened" == broken_by("office", draft => {
    draft.put_cancellation("verified", "2027-06-30")
    draft.forge_policy("verified", policy => { policy.review = :waiting })
  })
}
