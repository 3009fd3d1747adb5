import ../../share/coverage_type { CoverageType }
import ../../share/terms { Review, Terms }
import ./drafts { Draft, base_numbered, broken_by, broken_from, sample_state }

test "a policy under an umbrella stays, and stays ordinary" {
  rule = "a policy under an umbrella stays, and stays ordinary"
  expect broken_by("office", draft => draft.remove_policy("base")) == rule
  expect broken_by("office", draft => draft.put_policy("base", kind: :umbrella("waiting"))) == rule
}

test "a policy can't become another unless every umbrella over it waits, at a new revision" {
  rule = "a new insurer, number or type is also an edit of each umbrella over the policy"
  var setup = Draft { db: sample_state(), user_id: "ann" }
  review = each(Review.verified, Review.waiting, Review.sent_back("No."))
  setup.put_policy("second", kind: :umbrella("base"), review: review)
  (insurer, number, coverage_type) = each<(Str, Str, CoverageType)>(
    ("Oak", "base", :general),
    ("Granite", "new", :general),
    ("Granite", "base", :auto),
  )
  (was, now) = (
    base_numbered("base"),
    Terms { ..base_numbered(number), insurer, kind: :ordinary(coverage_type) },
  )

  for (user_id, left_as) in [
    ("ann", none),
    ("office", none),
    ("office", some(Review.verified)),
    ("ann", some(Review.waiting)),
  ] {
    broken = broken_from(setup.db, user_id, draft => {
      draft.put_policy("base", kind: now.kind, number: number, insurer: insurer)
      draft.note_another_underlying("umbrella", was, now)
      match left_as {
        none => {}
        some(:waiting) => draft.note_another_underlying("second", was, now)
        some(decided) => draft.put_policy("second", kind: :umbrella("base"), review: decided)
      }
    })

    expect if left_as is some(:waiting) { broken is none } else { broken == rule }
  }
}

test "an umbrella sits on an ordinary policy of the same subcontractor" {
  rule = "an umbrella sits on an ordinary policy of the same subcontractor"
  expect broken_by("ann", draft => draft.put_policy("new", kind: :umbrella("base"))) is none
  expect broken_by("bo", draft => draft.put_policy("new", "bolt", kind: :umbrella("base"))) == rule
  underlying = each("gone", "umbrella", "waiting")
  expect broken_by("ann", draft => draft.put_policy("waiting", kind: :umbrella(underlying))) == rule
}
