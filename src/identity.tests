import ./fixtures { all_year, look_alikes, terms_of }

fn named(insurer: Str, number: Str = "GL-1") -> Terms {
  Terms { ..terms_of(number, all_year, 100), insurer }
}

test "an insurer is the same with any apostrophe, or none" {
  pasted = each("Lloyd\u{2019}s, Inc.", "Lloyd\u{2bc}s, Inc.", "LLOYDS INC")
  expect not is_another_policy(named("Lloyd's, Inc."), named(pasted))
}

test "no other way to write an insurer and a number makes it another policy" {
  set_time_limit(2m)
  for (one, other) in look_alikes() {
    expect not is_another_policy(named(one, one), named(other, other))
  }
}
