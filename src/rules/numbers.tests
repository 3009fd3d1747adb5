import ../../share/terms { Kind, Review }
import ../fixtures
import ./drafts { Draft, broken_by, broken_from, sample_state }

test "an insurer or a number may be in any script, but can't set the direction of the text" {
  (user_id, id) = (each("ann", "office"), each("new", "waiting"))
  expect broken_by(user_id, draft => draft.put_policy(id, insurer: "הראל")) is none
  for control in fixtures.characters_with("Bidi_Control") {
    for (insurer, number) in [(Text("A{control}Z"), Text("1")), (Text("A"), Text("1{control}2"))] {
      expect broken_by(user_id, draft => draft.put_policy(id, number: number, insurer: insurer))
          is some(refusal)
        and refusal.contains("hidden character")
    }
  }
}

// Makes an edit to this policy, and if that makes it another, to the umbrellas over it too.
fn Draft.edit_with_umbrellas(edit self, id: Str, make_edit: fn(edit Draft)) {
  earlier = @policy(id)
  make_edit(edit self)
  (was, now) = ((earlier else return).terms, (@policy(id) else never).terms)
  if (was.insurer, was.number, was.kind) == (now.insurer, now.number, now.kind) { return }
  for umbrella_id in @db.umbrella_ids_over(id) { @note_another_underlying(umbrella_id, was, now) }
}

test "no policy counts twice, whoever enters it and whatever became of the first" {
  (user_id, id, number) = (each("ann", "office"), each("new", "base"), each("verified", "waiting"))
  expect duplicates.refusal == broken_by(user_id, draft => {
    draft.edit_with_umbrellas(id, it => it.put_policy(id, number: number))
  })
}

test "two subcontractors may have policies with one number" {
  expect broken_by("bo", draft => draft.put_policy("new", "bolt", number: "verified")) is none
}

test "an umbrella can't come to count twice by an edit to the policy under it" {
  (dates, rule) = each<(Str, Text?)>(
    ("2028-01-01 2028-06-30", none),
    ("2027-12-31 2028-06-30", duplicates.refusal),
  )
  var setup = Draft { db: sample_state(), user_id: "ann" }
  setup.put_policy("renewal", dates: "2028-01-01 2028-12-31")
  for id in ["base", "renewal"] {
    setup.put_policy(
      "over {id}",
      kind: :umbrella(id),
      number: "UM-1",
      dates: "2027-07-01 2028-06-30",
    )
  }

  expect broken_from(setup.db, "ann", draft => draft.put_policy("renewal", dates: dates)) == rule
}

test "a duplicate that an earlier release let in can be sent back, deleted or corrected" {
  var setup = Draft { db: sample_state(), user_id: "ann" }
  setup.put_policy("duplicate", number: "waiting")
  expect broken_from(setup.db, "ann", draft => draft.put_policy("new")) is none
  expect broken_from(setup.db, "ann", draft => draft.put_policy("new", number: "waiting"))
    == duplicates.refusal
  expect broken_from(
    setup.db,
    "office",
    draft => draft.put_policy("waiting", review: :sent_back("No.")),
  ) is none
  expect broken_from(setup.db, "ann", draft => draft.remove_policy("duplicate")) is none
  expect broken_from(setup.db, "ann", draft => draft.put_policy("duplicate")) is none
}

test "a duplicate that an earlier release let in can't be verified" {
  var setup = Draft { db: sample_state(), user_id: "ann" }
  setup.put_policy("duplicate", number: "verified")
  expect duplicates.refusal == broken_from(setup.db, "office", draft => {
    draft.put_policy("duplicate", review: :verified, number: "verified")
  })
}

test "two duplicates that an earlier release let in can be corrected one at a time" {
  var setup = Draft { db: sample_state(), user_id: "ann" }
  setup.put_policy("duplicate", number: "verified")
  setup.put_policy("other duplicate", number: "waiting")
  expect broken_from(setup.db, "ann", draft => draft.put_policy("duplicate")) is none
}

table Span   | dates: Str              | days: u8 {
  first_day  | "2027-01-01 2027-01-01" | 0b01
  second_day | "2027-01-02 2027-01-02" | 0b10
  both_days  | "2027-01-01 2027-01-02" | 0b11
}

type Numeral = one | two | three
data Sketch { insurer: Numeral, number: Numeral, span: Span, is_auto: Bool }

// Bolt's policies 0 and 1 are ordinary, and 2 and 3 are the umbrellas over them, whose own
// `is_auto` is ignored.
fn Draft.put_sketch(edit self, at: Int, sketch: Sketch, limit: Int, review: Review = :waiting) {
  kind: Kind = if at < 2 {
    :ordinary(if sketch.is_auto { :auto } else { :general })
  } else {
    :umbrella("{at - 2}")
  }

  @put_policy(
    "{at}",
    "bolt",
    limit,
    kind,
    review,
    sketch.number.name,
    sketch.span.dates,
    insurer: sketch.insurer.name,
  )
}

test "whatever is on file, an edit or a verification is refused just if it touches a duplicate" (
  saved: [Sketch; 4],
  edited: Sketch?,
) {
  at = each(0..4)
  var setup = Draft { db: sample_state(), user_id: "bo" }, sketches = copy saved
  for i, sketch in saved { setup.put_sketch(i, sketch, 100) }
  sketches[at] = edited else saved[at]

  days = List.filled_by(4, i => sketches[i].span.days & sketches[i % 2].span.days)
  touches_duplicate = [at, at % 2 + 2].any(i => {
    [0, 1, 2, 3].any(
      j => i != j
        and sketches[i].number == sketches[j].number
        and sketches[i % 2].is_auto == sketches[j % 2].is_auto
        and (days[i] & days[j]) != 0
    )
  })

  rule: Text? = if touches_duplicate { duplicates.refusal } else { none }
  expect rule == broken_from(setup.db, "office", draft => if edited is some(sketch) {
    draft.edit_with_umbrellas("{at}", it => it.put_sketch(at, sketch, 200))
  } else {
    draft.put_sketch(at, saved[at], 100, :verified)
  })
}

test "a duplicate that an earlier release let in can be cancelled, and gets back only free days" {
  var setup = Draft { db: sample_state(), user_id: "office" }
  setup.put_policy(
    "duplicate",
    review: :verified,
    number: "verified",
    dates: "2027-01-01 2027-06-30",
  )
  for (day, rule) in each<List<(Str?, Text?)>>(
    [("2027-09-30", none), ("2027-06-30", none), (none, none)],
    [("2027-06-29", none), ("2027-06-30", duplicates.restoring_refusal)],
    [("2027-03-31", none), (none, duplicates.restoring_refusal)],
  ) {
    expect broken_from(setup.db, "office", draft => draft.put_cancellation("verified", day)) == rule
    setup.put_cancellation("verified", day)
  }
}
