import ./fixtures { all_year, terms_of }

// Each policy's id is its position.
fn has_duplicate(entries: [Terms]) -> Bool {
  var by_id = Map<Text, Terms>()
  for i, entry in entries { by_id["{i}"] = entry }
  has_any(by_id)
}

const first_half = terms_of("GL-1", "2027-01-01 2027-06-30", 100)
const second_half = terms_of("GL-1", "2027-07-01 2027-12-31", 100)

test "the same number is a duplicate however it's written, unless it's another insurer's" {
  again = terms_of(each("GL-1", "gl 1", " GL1"), all_year, 500)
  expect has_duplicate([first_half, terms_of("GL-2", all_year, 100), again])
  expect not has_duplicate([first_half, Terms { ..again, insurer: "Harbor" }])
}

test "a renewal may keep its number, but not share a day" {
  expect not has_duplicate([second_half, first_half])
  expect has_duplicate([terms_of("GL-1", "2027-06-30 2027-12-31", 100), first_half])
}

test "an umbrella may be entered over a policy and its renewal, but not over two at once" {
  twice = [
    terms_of("UM-1", all_year, 100, :umbrella("0")),
    terms_of("UM-1", all_year, 100, :umbrella("1")),
  ]
  expect not has_duplicate([first_half, second_half] + twice)
  expect has_duplicate([first_half, terms_of("GL-2", all_year, 100)] + twice)
}
