// How the server treats rows that an earlier release saved, and that its own rules would refuse.
import test_tabs { css }
import server/attachments
import server/backend_uploads { SavedFile }
import server/private_rows { Private }
import server/rules
import server/saved_state
import server/scenarios { kill, run_command, start }
import server/store
import ../share/amount { Amount }
import ../share/terms { KindV1, Review, TermsV1 }
import ./account { signed_in }
import ./fixtures { all_year, contents_of, period, terms_of }
import ./main { scene_settings }
import ./people { invited }
import ./policies
import ./records { Company, JobV1, Name, Policy }
import ./requests { attach_named, edit_as, review_of, stretches_of, verify_now }
import ./screens { files_offered }

// The rows as they were before there were types of coverage.
data OldPolicy {
  terms: TermsV1,
  certificate: SavedFile? = none,
  review: Review,
  was_verified: Bool,
  revision: Int,
}

data OldEvent { at: Moment, author_id: Text, change: OldChange }

type OldChange =
  | submitted
  | edited(was: TermsV1, now: TermsV1)
  | attached(file_name: Text)
  | verified

// State's tables, with none of its rules.
type Unchecked {
  names: store.Table<Text, Name> = store.Table(),
  companies: store.Table<Text, Company> = store.Table(),
  employers: store.Table<Text, Text> = store.Table(),
  jobs: store.Table<Text, Private<JobV1>> = store.Table(),
  policies: store.Table<Text, Private<OldPolicy>> = store.Table(),
  history: store.Table<(Text, Int), Private<OldEvent>> = store.Table(),
}

Unchecked is store.Tables

Unchecked is saved_state.Stored {
  keeps_files = true

  fn rules(_before: Unchecked, _after: Unchecked, edit _tx: saved_state.Tx) {}
}

fn Unchecked.add_roof_job(edit self, dollars: Int) {
  @names.put("olga", "Olga")
  @companies.put("acme", Company { name: "Acme", trade: "Roofing" })
  required = Amount { dollars }
  @jobs.put("roof", Private("acme", JobV1 {
    name: "Roof",
    site: "",
    period: period(all_year),
    required,
  }))
}

fn old_terms(number: Str, dollars: Int, kind: KindV1 = :ordinary) -> TermsV1 {
  TermsV1 { insurer: "Granite", number, kind, period: period(all_year), limit: Amount { dollars } }
}

// Olga submitted it, edited it if it `was` something else, and verified it.
fn Unchecked.add_verified(edit self, id: Str, now: TermsV1, was: TermsV1? = none) {
  var changes: List<OldChange> = [:submitted, :verified]
  if was is some(earlier) { changes.insert(1, :edited(earlier, now)) }
  policy = OldPolicy { terms: now, review: :verified, was_verified: true, revision: changes.size }
  @add_policy(id, policy, changes)
}

fn Unchecked.add_policy(edit self, id: Str, policy: OldPolicy, changes: [OldChange]) {
  @policies.put(id, Private("acme", policy))
  for i, change in changes {
    event = OldEvent { at: Moment.epoch(), author_id: "olga", change }
    @history.put((id, i + 1), Private("acme", event))
  }
}

fn add_one_number_twice(edit db: Unchecked, _file: SavedFile) {
  db.add_roof_job(2_500_000)
  for (id, insurer) in [("first", "Granite"), ("second", "Granite Inc")] {
    db.add_verified(id, TermsV1 { ..old_terms("GL-1", 1_000_000), insurer })
  }

  db.add_verified("other", old_terms("GL-2", 500_000))
}

fn add_policies_with_no_types(edit db: Unchecked, _file: SavedFile) {
  db.add_roof_job(3_000_000)
  db.add_verified("gl", old_terms("GL-1", 1_000_000))
  db.add_verified("um", old_terms("UM-1", 1_000_000, :umbrella("gl")))
  db.add_verified("au", old_terms("AU-1", 500_000), was: old_terms("AU-1", 400_000))
}

// Both now have the file and are waiting, but only the first was verified with it.
fn add_policies_with_a_file(edit db: Unchecked, file: SavedFile) {
  db.add_roof_job(1_000_000)
  (was, now) = (old_terms("GL-1", 500_000), old_terms("GL-1", 1_000_000))
  first = OldPolicy {
    terms: now,
    certificate: file,
    review: :waiting,
    was_verified: true,
    revision: 4,
  }

  db.add_policy("first", first, [:submitted, :attached(file.name), :verified, :edited(was, now)])
  second = OldPolicy { ..first, terms: old_terms("GL-2", 1_000_000), revision: 3 }
  db.add_policy("second", second, [:submitted, :verified, :attached(file.name)])
}

// `add_rows` is given an upload, a.pdf, which it may keep.
fn save_old_rows(add_rows: fn(edit Unchecked, SavedFile)) {
  database = saved_state.Database<Unchecked>.new()
  with saved_state.Store = database.open() {
    (by, folder, pdf) = (rules.no_caller(), database.upload_folder(), contents_of("a.pdf"))
    attachments.create_many(by, "olga", folder, [pdf.bytes], database, (db, _, files) => {
      add_rows(edit db, SavedFile { file: files[0], name: "a.pdf", media_type: "application/pdf" })
    })
  }
}

// Like `play`, but the server starts on those rows.
fn play_on_old_rows(add_rows: fn(edit Unchecked, SavedFile), scene: fn()) {
  play_after(() => save_old_rows(add_rows), scene)
}

// Today's policies, which have types, with none of the rules.
type UncheckedWithTypes {
  companies: store.Table<Text, Company> = store.Table(),
  policies: store.Table<Text, Private<Policy>> = store.Table(),
}

UncheckedWithTypes is store.Tables

UncheckedWithTypes is saved_state.Stored {
  fn rules(_before: UncheckedWithTypes, _after: UncheckedWithTypes, edit _tx: saved_state.Tx) {}
}

fn save_auto_duplicates() {
  database = saved_state.Database<UncheckedWithTypes>.new()
  policy = Policy { terms: terms_of("AU-1", all_year, 100, :ordinary(:auto)) }
  with saved_state.Store = database.open() {
    database.change(rules.no_caller(), (db, _) => {
      db.companies.put("acme", Company { name: "Acme", trade: "" })
      for id in ["first", "second"] { db.policies.put(id, Private("acme", policy)) }
    })
  }
}

fn play_after<E>(save_rows: fn() fails E, scene: fn()) {
  scenarios.run(
    main.main,
    autostart: false,
    settings: scene_settings(),
    other_programs: _ => {
      save_rows() catch _ { return 1 }
      0
    },
    () => {
      expect run_command("", program: "earlier-release").exit_code == 0
      start([])
      scene()
    },
  )
}

test "one number that's saved under two insurers is warned of, until the office deletes an entry"
    with scenarios, test_tabs {
  set_time_limit(2m)
  play_on_old_rows(add_one_number_twice, () => {
    office = signed_in("admin")
    tab = office.open_tab("/")
    warning = "Acme's GL-1 is on file twice as General liability, which can hide a shortfall. Delete or correct one entry."
    expect tab.texts(css(".alert.danger")) == [warning, warning]
    for i, id in ["first", "second"] {
      link = css(".alert.danger:nth-of-type({i + 1}) a")
      expect tab.attribute(link, "href") == "/policies/{id}"
    }

    tab.visit("/policies/second")
    tab.click("Delete")
    tab.click("Delete the policy")
    tab.click("Jobs")
    expect tab.is_visible("Roof") and tab.count(css(".alert.danger")) == 0
    expect stretches_of(office, "roof") == [(:general, 365, 1_000_000)]
  })
}

test "the warning of a duplicate names its type" with scenarios, test_tabs {
  set_time_limit(2m)
  play_after(
    () => save_auto_duplicates(),
    () => {
      warnings = signed_in("admin").open_tab("/").texts(css(".alert.danger"))
      expect warnings.count(it => it.contains("Acme's AU-1 is on file twice as Auto liability"))
        == 2
    },
  )
}

test "what was saved with no type is general liability, and is otherwise as it was"
    with scenarios, test_tabs {
  set_time_limit(2m)
  play_on_old_rows(add_policies_with_no_types, () => {
    office = signed_in("admin")
    for (id, revision) in [("gl", 2), ("um", 2), ("au", 3)] {
      page = office.send(Server.policies.one(id))
      expect page.policy.coverage_type is :general and page.policy.review is :verified
      expect page.policy.cancelled_after is none
      expect page.policy.revision == revision and page.history.size == revision
    }

    expect stretches_of(office, "roof") == [(:general, 365, 500_000)]
    tab = office.open_tab("/policies/au")
    expect tab.texts(css(".history p"))
      == ["Olga verified it", "Olga edited it", "Limit: $400,000 → $500,000", "Olga submitted it"]

    tab.visit("/policies/gl")
    tab.click("Edit")
    tab.click("Save")
    edit_as(office, "gl", terms_of("GL-1", all_year, 1_000_000))
    expect review_of(office, "gl") is :verified and review_of(office, "um") is :verified

    edit_as(office, "au", terms_of("AU-1", all_year, 500_000, :ordinary(:auto)))
    verify_now(office, "au")
    kill()
    start([])
    expect stretches_of(office, "roof") == [(:general, 365, 1_000_000)]
  })
}

test "a certificate that was verified under an earlier release stays when it's replaced"
    with scenarios, test_tabs {
  set_time_limit(2m)
  play_on_old_rows(add_policies_with_a_file, () => {
    ann = invited("ann", :member, "acme").0
    for id in ["first", "second"] { attach_named(ann, id, "b.pdf") }
    expect files_offered(ann, "second") == (["b.pdf"], [])
    expect files_offered(ann, "first") == (["b.pdf"], ["a.pdf"])
  })
}
