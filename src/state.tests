import server/attachments { fake_file }
import server/backend_uploads { SavedFile }
import ../share/coverage_type { CoverageType }
import ../share/period { Day }
import ../share/terms { Kind, Review, Terms }
import ./fixtures
import ./records { PolicyChange }
import ./rules/drafts {
  Draft, base_numbered, broken_by, broken_from, is_only_for_office, sample_state,
}

// Makes an edit to this policy, and if that makes it another, to the umbrellas over it too.
fn Draft.edit_with_umbrellas(edit self, id: Str, make_edit: fn(edit Draft)) {
  earlier = @policy(id)
  make_edit(edit self)
  (was, now) = ((earlier else return).terms, (@policy(id) else never).terms)
  if (was.insurer, was.number, was.kind) == (now.insurer, now.number, now.kind) { return }
  for umbrella_id in @db.umbrella_ids_over(id) { @note_another_underlying(umbrella_id, was, now) }
}

fn pdf(name: Str) -> SavedFile {
  SavedFile { file: fake_file(name), name, media_type: "application/pdf" }
}

// Attaches a file to the policy "waiting", and leaves it with these earlier ones.
fn Draft.attach(edit self, name: Str, kept: [Text] = []) {
  @put_policy("waiting")
  @forge_entry(event => { event.change = :attached(name) })
  @forge_policy("waiting", policy => {
    policy = Policy {
      ..policy,
      certificate: pdf(name),
      earlier_certificates: kept.map(it => pdf(it)),
    }
  })
}

// The policy "waiting" is cancelled after June 30.
fn with_cancellation() -> State {
  var setup = Draft { db: sample_state(), user_id: "office" }
  setup.put_cancellation("waiting", "2027-06-30")
  setup.db
}

test "only the office records, changes or withdraws a cancellation" {
  (user_id, rule) = each<(Str, Text?)>(
    ("office", none),
    ("ann", "only the office records, changes or withdraws a cancellation"),
  )
  (id, day) =
    each<(Str, Str?)>(("verified", "2027-06-30"), ("waiting", "2027-09-30"), ("waiting", none))
  expect broken_from(with_cancellation(), user_id, draft => draft.put_cancellation(id, day)) == rule
  expect broken_from(with_cancellation(), user_id, draft => draft.remove_policy("waiting")) == rule
}

test "a policy can't become another unless every umbrella over it waits, at a new revision" {
  rule = "a new insurer, number or type is also an edit of each umbrella over the policy"
  var setup = Draft { db: sample_state(), user_id: "ann" }
  review = each(Review.verified, Review.waiting, Review.sent_back("No."))
  setup.put_policy("second", kind: :umbrella("base"), review: review)
  (insurer, number, coverage_type) = each<(Str, Str, CoverageType)>(
    ("Oak", "base", :general),
    ("Granite", "new", :general),
    ("Granite", "base", :auto),
  )
  (was, now) = (
    base_numbered("base"),
    Terms { ..base_numbered(number), insurer, kind: :ordinary(coverage_type) },
  )

  for (user_id, left_as) in [
    ("ann", none),
    ("office", none),
    ("office", some(Review.verified)),
    ("ann", some(Review.waiting)),
  ] {
    broken = broken_from(setup.db, user_id, draft => {
      draft.put_policy("base", kind: now.kind, number: number, insurer: insurer)
      draft.note_another_underlying("umbrella", was, now)
      match left_as {
        none => {}
        some(:waiting) => draft.note_another_underlying("second", was, now)
        some(decided) => draft.put_policy("second", kind: :umbrella("base"), review: decided)
      }
    })

    expect if left_as is some(:waiting) { broken is none } else { broken == rule }
  }
}

test "an umbrella sits on an ordinary policy of the same subcontractor" {
  rule = "an umbrella sits on an ordinary policy of the same subcontractor"
  expect broken_by("ann", draft => draft.put_policy("new", kind: :umbrella("base"))) is none
  expect broken_by("bo", draft => draft.put_policy("new", "bolt", kind: :umbrella("base"))) == rule
  underlying = each("gone", "umbrella", "waiting")
  expect broken_by("ann", draft => draft.put_policy("waiting", kind: :umbrella(underlying))) == rule
}

test "a policy under an umbrella stays, and stays ordinary" {
  rule = "a policy under an umbrella stays, and stays ordinary"
  expect broken_by("office", draft => draft.remove_policy("base")) == rule
  expect broken_by("office", draft => draft.put_policy("base", kind: :umbrella("waiting"))) == rule
}

test "a cancellation's entry gives the true days, and the new one is within the policy's dates" {
  rule = "a cancellation changes just as its history entry says"
  (june, july) = (fixtures.day("2027-06-30"), fixtures.day("2027-07-31"))
  (day, truth) = each<(Str?, PolicyChange?)>(
    ("2027-07-31", :cancelled(june, july)),
    (none, :cancellation_withdrawn(june)),
    ("2027-06-30", none),  // Nothing happened.
  )
  entry = each<PolicyChange>(
    :cancelled(june, july),
    :cancelled(none, july),
    :cancelled(june, june),
    :cancellation_withdrawn(june),
    :cancellation_withdrawn(july),
  )
  broken = broken_from(with_cancellation(), "office", draft => {
    draft.put_cancellation("waiting", day)
    draft.forge_entry(event => { event.change = entry })
  })

  expect if entry == truth { broken is none } else { broken == rule }
  for outside in ["2026-12-31", "2027-12-31"] {
    expect broken_by("office", draft => draft.put_cancellation("waiting", outside)) == rule
  }
}

test "a cancellation never comes or goes with another change" {
  rule = "a cancellation changes just as its history entry says"
  (id, limit, review, day) = each<(Str, Int, Review, Day?)>(
    ("waiting", 5, :waiting, none),
    ("waiting", 100, :verified, none),
    ("new", 100, :waiting, fixtures.day("2027-06-30")),
  )
  expect rule == broken_from(with_cancellation(), "office", draft => {
    draft.put_policy(id, limit: limit, review: review)
    draft.forge_policy(id, policy => { policy.cancelled_after = day })
  })

  expect "a history entry says just what happened" == broken_by("office", draft => {
    draft.put_cancellation("verified", "2027-06-30")
    draft.forge_policy("verified", policy => { policy.review = :waiting })
  })
}

const keeps_certificates = "a replaced certificate stays with its policy just if it was verified"

test "a replaced certificate stays with its policy just if it was verified" {
  var setup = Draft { db: sample_state(), user_id: "office" }
  setup.put_policy("waiting", review: :verified)
  setup.attach("b", kept: ["a"])
  is_verified = each(false, true)
  if is_verified { setup.put_policy("waiting", review: :verified) }
  if each(false, true) {
    setup.put_policy("waiting", limit: 100, review: :sent_back("No."))
  }

  right: List<Text> = if is_verified { ["a", "b"] } else { ["a"] }
  kept = each<List<Text>>([], ["a"], ["b"], ["a", "b"], ["b", "a"], ["a", "c"])
  rule: Text? = if kept == right { none } else { keeps_certificates }
  expect broken_from(setup.db, each("ann", "office"), draft => draft.attach("c", kept)) == rule
}

test "no other change adds or drops an earlier certificate" {
  var setup = Draft { db: sample_state(), user_id: "office" }
  setup.attach("b", kept: ["a"])
  expect broken_from(setup.db, "office", draft => draft.put_policy("waiting", limit: 5)) is none
  (id, kept) = each<(Str, List<Text>)>(("waiting", []), ("waiting", ["a", "b"]), ("new", ["a"]))
  expect keeps_certificates == broken_from(setup.db, "office", draft => {
    draft.put_policy(id, limit: 5)
    draft.forge_policy(id, policy => { policy.earlier_certificates = kept.map(it => pdf(it)) })
  })
}

test "an insurer or a number may be in any script, but can't set the direction of the text" {
  (user_id, id) = (each("ann", "office"), each("new", "waiting"))
  expect broken_by(user_id, draft => draft.put_policy(id, insurer: "הראל")) is none
  for control in fixtures.characters_with("Bidi_Control") {
    for (insurer, number) in [(Text("A{control}Z"), Text("1")), (Text("A"), Text("1{control}2"))] {
      expect broken_by(user_id, draft => draft.put_policy(id, number: number, insurer: insurer))
          is some(refusal)
        and refusal.contains("hidden character")
    }
  }
}

test "no policy counts twice, whoever enters it and whatever became of the first" {
  (user_id, id, number) = (each("ann", "office"), each("new", "base"), each("verified", "waiting"))
  expect duplicates.refusal == broken_by(user_id, draft => {
    draft.edit_with_umbrellas(id, it => it.put_policy(id, number: number))
  })
}

test "an umbrella can't come to count twice by an edit to the policy under it" {
  (dates, rule) = each<(Str, Text?)>(
    ("2028-01-01 2028-06-30", none),
    ("2027-12-31 2028-06-30", duplicates.refusal),
  )
  var setup = Draft { db: sample_state(), user_id: "ann" }
  setup.put_policy("renewal", dates: "2028-01-01 2028-12-31")
  for id in ["base", "renewal"] {
    setup.put_policy(
      "over {id}",
      kind: :umbrella(id),
      number: "UM-1",
      dates: "2027-07-01 2028-06-30",
    )
  }

  expect broken_from(setup.db, "ann", draft => draft.put_policy("renewal", dates: dates)) == rule
}

test "a duplicate that an earlier release let in can be sent back, deleted or corrected" {
  var setup = Draft { db: sample_state(), user_id: "ann" }
  setup.put_policy("twin", number: "waiting")
  expect broken_from(setup.db, "ann", draft => draft.put_policy("new")) is none
  expect broken_from(setup.db, "ann", draft => draft.put_policy("new", number: "waiting"))
    == duplicates.refusal
  expect broken_from(
    setup.db,
    "office",
    draft => draft.put_policy("waiting", review: :sent_back("No.")),
  ) is none
  expect broken_from(setup.db, "ann", draft => draft.remove_policy("twin")) is none
  expect broken_from(setup.db, "ann", draft => draft.put_policy("twin")) is none
}

test "a duplicate that an earlier release let in can't be verified" {
  var setup = Draft { db: sample_state(), user_id: "ann" }
  setup.put_policy("twin", number: "verified")
  expect duplicates.refusal == broken_from(setup.db, "office", draft => {
    draft.put_policy("twin", review: :verified, number: "verified")
  })
}

test "two duplicates that an earlier release let in can be corrected one at a time" {
  var setup = Draft { db: sample_state(), user_id: "ann" }
  setup.put_policy("twin", number: "verified")
  setup.put_policy("other twin", number: "waiting")
  expect broken_from(setup.db, "ann", draft => draft.put_policy("twin")) is none
}

test "a duplicate that an earlier release let in can be cancelled, and gets back only free days" {
  var setup = Draft { db: sample_state(), user_id: "office" }
  setup.put_policy("twin", review: :verified, number: "verified", dates: "2027-01-01 2027-06-30")
  for (day, rule) in each<List<(Str?, Text?)>>(
    [("2027-09-30", none), ("2027-06-30", none), (none, none)],
    [("2027-06-29", none), ("2027-06-30", duplicates.restoring_refusal)],
    [("2027-03-31", none), (none, duplicates.restoring_refusal)],
  ) {
    expect broken_from(setup.db, "office", draft => draft.put_cancellation("verified", day)) == rule
    setup.put_cancellation("verified", day)
  }
}

table Span   | dates: Str              | days: u8 {
  first_day  | "2027-01-01 2027-01-01" | 0b01
  second_day | "2027-01-02 2027-01-02" | 0b10
  both_days  | "2027-01-01 2027-01-02" | 0b11
}

type Numeral = one | two | three
data Sketch { insurer: Numeral, number: Numeral, span: Span, is_auto: Bool }

// Bolt's policies 0 and 1 are ordinary, and 2 and 3 are the umbrellas over them, whose own
// `is_auto` is ignored.
fn Draft.put_sketch(edit self, at: Int, sketch: Sketch, limit: Int, review: Review = :waiting) {
  kind: Kind = if at < 2 {
    :ordinary(if sketch.is_auto { :auto } else { :general })
  } else {
    :umbrella("{at - 2}")
  }

  @put_policy(
    "{at}",
    "bolt",
    limit,
    kind,
    review,
    sketch.number.name,
    sketch.span.dates,
    insurer: sketch.insurer.name,
  )
}

test "whatever is on file, an edit or a verification is refused just if it touches a duplicate" (
  saved: [Sketch; 4],
  edited: Sketch?,
) {
  at = each(0..4)
  var setup = Draft { db: sample_state(), user_id: "bo" }, sketches = copy saved
  for i, sketch in saved { setup.put_sketch(i, sketch, 100) }
  sketches[at] = edited else saved[at]

  days = List.filled_by(4, i => sketches[i].span.days & sketches[i % 2].span.days)
  touches_duplicate = [at, at % 2 + 2].any(i => {
    [0, 1, 2, 3].any(
      j => i != j
        and sketches[i].number == sketches[j].number
        and sketches[i % 2].is_auto == sketches[j % 2].is_auto
        and (days[i] & days[j]) != 0
    )
  })

  rule: Text? = if touches_duplicate { duplicates.refusal } else { none }
  expect rule == broken_from(setup.db, "office", draft => if edited is some(sketch) {
    draft.edit_with_umbrellas("{at}", it => it.put_sketch(at, sketch, 200))
  } else {
    draft.put_sketch(at, saved[at], 100, :verified)
  })
}

test "two subcontractors may have policies with one number" {
  expect broken_by("bo", draft => draft.put_policy("new", "bolt", number: "verified")) is none
}
