// How the server treats rows that an earlier release saved, and that its own rules would refuse.
import test_tabs { css }
import server/private_rows { Private }
import server/rules
import server/saved_state
import server/scenarios { run_command, start }
import server/store
import ../share/amount { Amount }
import ../share/terms { Terms }
import ./account { signed_in }
import ./fixtures { all_year, period, terms_of }
import ./jobs { stretches_of }
import ./main { scene_settings }
import ./records { Company, Event, Job, Name, Policy, PolicyChange }

// State's tables, with none of its rules.
type Unchecked {
  names: store.Table<Text, Name> = store.Table(),
  companies: store.Table<Text, Company> = store.Table(),
  employers: store.Table<Text, Text> = store.Table(),
  jobs: store.Table<Text, Private<Job>> = store.Table(),
  policies: store.Table<Text, Private<Policy>> = store.Table(),
  history: store.Table<(Text, Int), Private<Event>> = store.Table(),
}

Unchecked is store.Tables

Unchecked is saved_state.Stored {
  fn rules(_before: Unchecked, _after: Unchecked, edit _tx: saved_state.Tx) {}
}

// Olga has entered and verified Acme's GL-1 under two names for its insurer.
fn Unchecked.add_old_rows(edit self) {
  @names.put("olga", "Olga")
  @companies.put("acme", Company { name: "Acme", trade: "Roofing" })
  required = Amount { dollars: 2_000_000 }
  @jobs.put("roof", Private("acme", Job {
    name: "Roof",
    site: "",
    period: period(all_year),
    required,
  }))

  for (id, insurer) in [("first", "Granite"), ("second", "Granite Inc")] {
    entered = Terms { ..terms_of("GL-1", all_year, 1_000_000), insurer }
    policy = Policy { terms: entered, review: :verified, was_verified: true, revision: 2 }
    @policies.put(id, Private("acme", policy))
    for i, change in [PolicyChange.submitted, :verified] {
      event = Event { at: Moment.epoch(), author_id: "olga", change }
      @history.put((id, i + 1), Private("acme", event))
    }
  }
}

fn save_old_rows() {
  database = saved_state.Database<Unchecked>.new()
  with saved_state.Store = database.open() {
    database.change(rules.no_caller(), (db, _) => db.add_old_rows())
  }
}

// Like `play`, but the server starts on those rows.
fn play_on_old_rows(scene: fn()) {
  scenarios.run(
    main.main,
    autostart: false,
    settings: scene_settings(),
    other_programs: _ => {
      save_old_rows() catch _ { return 1 }
      0
    },
    () => {
      expect run_command("", program: "earlier-release").exit_code == 0
      start([])
      scene()
    },
  )
}

test "one number that's saved under two insurers is warned of, until the office deletes an entry"
    with scenarios, test_tabs {
  set_time_limit(2m)
  play_on_old_rows(() => {
    office = signed_in("admin")
    tab = office.open_tab("/")
    warning =
      "Acme's GL-1 is on file twice, which can hide a shortfall. Delete or correct one entry."
    expect tab.texts(css(".alert.danger")) == [warning, warning]
    tab.visit("/policies/second")
    tab.click("Delete")
    tab.click("Delete the policy")
    tab.click("Jobs")
    expect tab.is_visible("Roof") and tab.count(css(".alert.danger")) == 0
    expect stretches_of(office, "roof") == [(365, 1_000_000)]
  })
}
