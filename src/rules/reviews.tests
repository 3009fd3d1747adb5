import ../../share/terms { Review }
import ./drafts { broken_by, is_only_for_office }

test "only the office verifies a policy or sends it back" {
  rule = "only the office verifies a policy or sends it back"
  review = each(Review.verified, Review.sent_back("No."))
  expect is_only_for_office(rule, draft => draft.put_policy("waiting", review: review))
}

test "editing a policy removes its verification, whoever edits it" {
  rule = "editing a policy removes its verification"
  user_id = each("ann", "office")
  expect broken_by(user_id, draft => draft.put_policy("verified", limit: 500)) is none
  expect broken_by(user_id, draft => draft.put_policy("verified", limit: 500, review: :verified))
    == rule
}

test "no policy begins verified" {
  (user_id, rule) = each(
    ("ann", "only the office verifies a policy or sends it back"),
    ("office", "editing a policy removes its verification"),
  )
  expect broken_by(user_id, draft => draft.put_policy("new", review: :verified)) == rule
}

test "only the office deletes a policy that has been verified" {
  rule = "only the office deletes a policy that has been verified"
  expect is_only_for_office(rule, draft => draft.remove_policy("verified"))
}

test "nobody forgets that a policy has been verified" {
  rule = "nobody forgets that a policy has been verified"
  expect rule == broken_by(each("ann", "office"), draft => {
    draft.put_policy("verified", limit: 5)
    draft.forge_policy("verified", policy => { policy.was_verified = false })
  })
}
