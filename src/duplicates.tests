import ./fixtures { all_year, look_alikes, terms_of }

// Each policy's id is its position.
fn any_duplicates(entries: [Terms]) -> Bool {
  var by_id = Portfolio()
  for i, terms in entries {
    by_id["{i}"] = Insurance { terms, is_verified: false, cancelled_after: none }
  }

  not ids_in(by_id).is_empty()
}

const first_half = terms_of("GL-1", "2027-01-01 2027-06-30", 100)
const second_half = terms_of("GL-1", "2027-07-01 2027-12-31", 100)

test "the same number is a duplicate however it's written, and whoever the insurer is" {
  again = terms_of(each("GL-1", "gl 1", " GL1"), all_year, 500)
  expect any_duplicates([first_half, terms_of("GL-2", all_year, 100), again])
  expect any_duplicates([first_half, Terms { ..again, insurer: "Harbor" }])
}

test "a number that's pasted from a certificate is the same as one that's typed" {
  pasted =
    each("GL\u{2013}1", "GL\u{2011}1", "GL\u{a0}1", "GL\t1", "GL-\u{200b}1", "GL_1", "GL:(1)")
  expect any_duplicates([first_half, terms_of(pasted, all_year, 100)])
}

test "a policy isn't made new by a mark that can't be seen, or by wide letters" {
  expect any_duplicates([
    first_half,
    Terms { ..first_half, number: each("GL-1\u{fe0f}", "ＧＬ－１") },
  ])
}

test "no other way to write a number makes a different policy" {
  set_time_limit(2m)
  for (one, other) in look_alikes() {
    expect any_duplicates([one, other].map(number => Terms { ..first_half, number }))
  }
}

test "a different letter or digit makes a different policy, in any script" {
  (one, other) = each(
    ("GL-1", "GL-10"),
    ("GL-1", "GL-01"),
    ("CA-1", "\u{421}A-1"),
    ("GL-1", "GM-1"),
    ("ПЛ-1", "ПК-1"),
    ("保-1", "険-1"),
    ("कि-1", "कु-1"),
  )
  expect not any_duplicates([terms_of(one, all_year, 100), terms_of(other, all_year, 100)])
}

test "a renewal may keep its number, but not share a day" {
  expect not any_duplicates([second_half, first_half])
  expect any_duplicates([terms_of("GL-1", "2027-06-30 2027-12-31", 100), first_half])
}

test "an umbrella may be entered over a policy and its renewal, but not over two at once" {
  twice = [
    terms_of("UM-1", all_year, 100, :umbrella("0")),
    terms_of("UM-1", all_year, 100, :umbrella("1")),
  ]
  expect not any_duplicates([first_half, second_half] + twice)
  expect any_duplicates([first_half, terms_of("GL-2", all_year, 100)] + twice)
}
