// An account that isn't linked gets empty lists, which mustn't read as if nothing were short.
import calls { Edit }
import test_tabs { BrowserTab, css }
import server/scenarios { becomes_true, consistently }
import ./account { joined, signed_in }
import ./crew { Crew }
import ./fixtures { all_year, terms_of }
import ./main { play }
import ./people { id_of }
import ./requests { add_job, submit_as }
import ./screens { rows_in }

with scenarios, test_tabs

fn link_ann(crew: Crew, was: Text?, now: Text?) {
  _ = crew.office.send(Server.people.set_employer(id_of(crew.office, "ann"), Edit.of(was, now)))
}

fn says_unlinked(tab: BrowserTab) -> Bool {
  tab.has_text(css("main"), "Ask the builder's office to link your account")
}

test "someone who has only joined is told what to do next, on each list" {
  set_time_limit(2m)
  play(() => {
    cy = joined("cy")
    advice = "Ask the builder's office to link your account to your company, and its"
    for (address, sentences) in [
      ("/", Text("You've joined. {advice} jobs will show here.")),
      ("/gaps", Text("Your account isn't linked. {advice} gaps will show here.")),
      ("/policies", Text("Your account isn't linked. {advice} policies will show here.")),
    ] {
      expect cy.open_tab(address).texts(css("main > p.empty")) == [sentences]
    }
  })
}

test "Gaps and Policies say that an account isn't linked, and follow when that changes" {
  set_time_limit(2m)
  play(() => {
    crew = Crew()
    _ = add_job(crew.office, crew.acme, "Roof", all_year, 1_000_000)
    (gaps, policies) = (crew.ann.open_tab("/gaps"), crew.ann.open_tab("/policies"))
    link_ann(crew, crew.acme, none)
    expect becomes_true(15s, () => says_unlinked(gaps) and says_unlinked(policies))
    expect not gaps.is_visible("Download as CSV") and not gaps.screen().contains("No job falls")
    expect not policies.screen().contains("No policies")

    link_ann(crew, none, crew.acme)
    expect consistently(5s, () => not gaps.screen().contains("No job falls"))
    expect gaps.is_visible("Download as CSV")
    expect rows_in(gaps, ".gap-table", 7) == [
      "Roof Acme | General liability | Jan 1, 2027 | Dec 31, 2027 | 365 | $1,000,000 | Short today",
    ]
    expect becomes_true(15s, () => policies.is_visible("No policies have been submitted yet."))
    expect crew.bo.open_tab("/gaps").is_visible("No job falls short today or later.")
  })
}

// Below its heading there's no other sentence, and it has no figure, table or button.
fn says_only_unlinked(tab: BrowserTab) -> Bool {
  says_unlinked(tab)
    and tab.count(css("main > :not(header)")) == 1
    and tab.count(css("main :is(table, dl, button)")) == 0
}

// This reads the menu, so it also covers a screen that's added later.
test "however an account came to be unlinked, each of its screens says that and nothing else" {
  set_time_limit(3m)
  play(() => {
    (crew, admin, newcomer) = (Crew(), signed_in("admin"), joined("cy"))
    _ = add_job(crew.office, crew.acme, "Roof", all_year, 100)
    _ = submit_as(crew.ann, crew.acme, terms_of("GL-1", all_year, 100))
    home = crew.ann.open_tab("/")
    addresses = List.filled_by(home.count(css(".shell > header nav a")), i => {
      home.attribute(css(".shell > header nav a:nth-child({i + 1})"), "href") else never
    })

    expect addresses.size >= 3
    for address in addresses {
      expect says_only_unlinked(newcomer.open_tab(address))
      (anns, olgas) = (crew.ann.open_tab(address), crew.office.open_tab(address))
      (linked, olga_id) = (anns.screen(), id_of(admin, "olga"))
      link_ann(crew, crew.acme, none)
      admin.send(Server.people.set_role(olga_id, :member))
      expect becomes_true(15s, () => says_only_unlinked(anns) and says_only_unlinked(olgas))

      admin.send(Server.people.set_role(olga_id, :staff))
      link_ann(crew, none, crew.acme)
      expect becomes_true(15s, () => anns.screen() == linked and not says_unlinked(olgas))
    }
  })
}
