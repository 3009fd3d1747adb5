import ../../share/terms { Kind, Review }
import ../fixtures
import ../records { Event }
import ./drafts { Draft, base_numbered, broken_by, broken_from, sample_state }

test "a policy's revision starts at 1, and goes up by one with each change" {
  rule = "a policy's revision starts at 1, and goes up by one with each change"
  (id, step) = (each("waiting", "new"), each(-1, 0, 2))
  expect broken_by("office", draft => draft.put_policy(id, limit: 5, step: step)) == rule
}

test "every change to a policy is in its history, and a deleted one leaves none behind" {
  rule = "every change to a policy is in its history"
  expect broken_by("office", draft => draft.db.policies.remove("waiting")) == rule
  expect rule == broken_by("office", draft => {
    draft.put_policy("waiting", limit: 5)
    draft.db.history.remove(("waiting", 2))
  })
}

test "a policy's history is never rewritten" {
  rule = "a policy's history is never rewritten"
  expect broken_by("office", draft => draft.forge_entry(event => { event.author_id = "bo" }))
    == rule
  expect broken_by("office", draft => draft.db.history.remove(("waiting", 1))) == rule
}

test "a history entry is added only when its policy changes" {
  rule = "a history entry is added only when its policy changes"
  (id, revision) = each(("base", 2), ("gone", 1), ("waiting", 0), ("waiting", 3))
  expect rule == broken_by("office", draft => {
    draft.put_policy("waiting", limit: 5)
    draft.db.history.put((id, revision), draft.db.history.get(("waiting", 2)) else never)
  })
}

test "a history entry names who made the change, and when" {
  rule = "a history entry names who made the change, and when"
  (author_id, delay) = each(("ann", 0s), ("", 0s), ("office", 1s))
  expect rule == broken_by("office", draft => {
    draft.put_policy("waiting", limit: 5)
    draft.forge_entry(event => { event = Event { ..event, author_id, at: event.at + delay } })
  })
}

fn limit_edited(was: Int, now: Int) -> PolicyChange {
  :edited(
    fixtures.terms_of("waiting", fixtures.all_year, was),
    fixtures.terms_of("waiting", fixtures.all_year, now),
  )
}

test "a history entry says just what happened" {
  (limit, review, truth) = each<(Int, Review, PolicyChange?)>(
    (5, :waiting, limit_edited(100, 5)),
    (100, :verified, :verified),
    (100, :sent_back("No."), :sent_back("No.")),
    (5, :sent_back("No."), none),  // No one entry tells of both.
    (100, :waiting, none),         // Nothing happened.
  )
  entry = each<PolicyChange>(
    :submitted,
    limit_edited(100, 5),
    limit_edited(6, 5),
    limit_edited(100, 100),
    :attached("coi.pdf"),
    :verified,
    :sent_back("No."),
    :sent_back("Never."),
  )
  rule: Text? = if entry == truth { none } else { "a history entry says just what happened" }
  expect rule == broken_by("office", draft => {
    draft.put_policy("waiting", limit: limit, review: review)
    draft.forge_entry(event => { event.change = entry })
  })
}

test "an edit's entry gives both types just if the type changed" {
  var setup = Draft { db: sample_state(), user_id: "ann" }
  setup.put_policy("fleet", kind: :ordinary(:auto))
  (kind, is_auto) = each<(Kind, Bool)>(
    (:ordinary(:auto), true),
    (:umbrella("fleet"), true),
    (:umbrella("base"), false),
  )
  was = base_numbered("waiting")
  now = Terms { ..was, kind }
  (entry, is_true) = each<(PolicyChange, Bool)>(
    (:edited(was, now), not is_auto),
    (:retyped(was, now, :general, :auto), is_auto),
    (:retyped(was, was, :general, :auto), false),
    (:retyped(was, now, :general, :general), false),
    (:retyped(was, now, :workers, :auto), false),
  )
  rule: Text? = if is_true { none } else { "a history entry says just what happened" }
  expect rule == broken_from(setup.db, "ann", draft => {
    draft.put_policy("waiting", kind: kind)
    draft.forge_entry(event => { event.change = entry })
  })
}

test "an umbrella's entry says that the policy under it became another only if it did, and just so" {
  (number, was, now, is_true) = each(
    ("new", "base", "new", true),
    ("new", "old", "new", false),
    ("new", "base", "newer", false),
    ("BASE", "base", "BASE", false),
  )
  (id, review) = (each("umbrella", "waiting"), each(Review.waiting, Review.sent_back("No.")))
  is_allowed = is_true and id == "umbrella" and review is :waiting
  rule: Text? = if is_allowed { none } else { "a history entry says just what happened" }
  expect rule == broken_by("office", draft => {
    draft.put_policy("base", number: number)
    draft.note_another_underlying(id, base_numbered(was), base_numbered(now), review)
  })
}

test "a history entry belongs to its policy's subcontractor" {
  rule = "a history entry belongs to its policy's subcontractor"
  expect rule == broken_by("office", draft => {
    draft.put_policy("waiting", limit: 5)
    draft.forge_entry(_ => {}, owner: "bolt")
  })
}
