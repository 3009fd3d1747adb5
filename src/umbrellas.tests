// What an edit to a policy does to the umbrellas over it.
import test_tabs { css }
import server/scenarios { TestClient, move_clock }
import ../share/amount { Amount }
import ../share/terms { Review, Terms }
import ./crew { Crew }
import ./fixtures { all_year, period, terms_of, umbrella_over }
import ./main { play }
import ./policies
import ./policy_changes
import ./requests {
  add_job, add_verified, attach_as, edit_as, review_and_entries, seen_by, stretches_of, submit_as,
  verify_now,
}

with scenarios

const granite = terms_of("GL-1", all_year, 1_000_000)
const oak = Terms { ..granite, insurer: "Oak", number: "X-9" }
const renumbered = Terms { ..granite, number: "GL-2" }

test "after a policy is edited into another, its umbrella doesn't count until it's verified again" {
  play(() => {
    Crew { office, ann, acme, .. } = Crew()
    job = add_job(office, acme, "Roof", all_year, 3_000_000)
    base = add_verified(office, acme, granite)
    umbrella = add_verified(office, acme, umbrella_over(base))
    edit_as(ann, base, oak)
    for id in [copy base, copy umbrella] { expect review_and_entries(ann, id) is (:waiting, 3) }
    expect stretches_of(office, job) == [(:general, 365, 3_000_000)]
    verify_now(office, base)
    expect stretches_of(office, job) == [(:general, 365, 2_000_000)]
    verify_now(office, umbrella)
    expect stretches_of(office, job).is_empty()
    expect review_and_entries(ann, umbrella) is (:verified, 4)
  })
}

test "the umbrella's history says who changed the policy under it, when, and how" with test_tabs {
  set_time_limit(2m)
  play(() => {
    Crew { office, ann, acme, .. } = Crew()
    base = add_verified(office, acme, granite)
    umbrella = add_verified(office, acme, umbrella_over(base))
    move_clock(24h)
    edit_as(ann, base, oak)
    move_clock(24h)
    verify_now(office, umbrella)
    tab = office.open_tab("/policies/{umbrella}")
    expect tab.texts(css(".history p")) == [
      "olga verified it",
      "ann changed the policy under it",
      "Granite GL-1 → Oak X-9",
      "olga verified it",
      "olga submitted it",
    ]
    expect tab.texts(css(".history small"))[1].starts_with("Mar 2, 2027")
  })
}

test "a new insurer or a new number is enough, and changing it back restores nothing" {
  play(() => {
    Crew { office, acme, .. } = Crew()
    base = add_verified(office, acme, granite)
    umbrella = add_verified(office, acme, umbrella_over(base))
    edit_as(
      office,
      base,
      each(
        renumbered,
        Terms { ..granite, insurer: "Granite Inc" },
        Terms { ..granite, insurer: "Granite G", number: "L-1" },
      ),
    )
    expect review_and_entries(office, umbrella) is (:waiting, 3)
    edit_as(office, base, granite)
    expect review_and_entries(office, umbrella) is (:waiting, 4)
  })
}

test "another spelling, limit, period or certificate leaves the umbrella as it is" {
  play(() => {
    Crew { office, ann, acme, .. } = Crew()
    job = add_job(office, acme, "Roof", all_year, 3_000_000)
    base = add_verified(office, acme, granite)
    umbrella = add_verified(office, acme, umbrella_over(base))
    respelled = Terms {
      ..granite,
      insurer: "GRANITE",
      number: "gl 1",
      limit: Amount { dollars: 500_000 },
    }

    edit_as(ann, base, respelled)
    expect review_and_entries(ann, umbrella) is (:verified, 2)
    verify_now(office, base)
    expect stretches_of(office, job) == [(:general, 365, 500_000)]

    edit_as(ann, base, Terms { ..respelled, period: period("2027-02-01 2028-01-31") })
    attach_as(ann, seen_by(ann, base), "%PDF-1.4")
    expect review_and_entries(ann, umbrella) is (:verified, 2)
  })
}

test "each umbrella over the policy waits again, no other does, and an older decision is refused" {
  play(() => {
    Crew { office, ann, acme, .. } = Crew()
    base = add_verified(office, acme, granite)
    waiting = submit_as(ann, acme, umbrella_over(base, "UM-1"))
    sent_back = submit_as(ann, acme, umbrella_over(base, "UM-2"))
    office.send(Server.policy_changes.send_back(seen_by(office, sent_back), "No."))
    elsewhere = add_verified(office, acme, umbrella_over(add_verified(office, acme, oak), "UM-3"))
    seen = seen_by(office, waiting)
    edit_as(ann, base, renumbered)

    expect office.send(Server.policy_changes.verify(seen)) fails e and e.code == "changed_elsewhere"
    expect review_and_entries(ann, waiting) is (:waiting, 2)
    expect review_and_entries(ann, sent_back) is (:waiting, 3)
    expect review_and_entries(ann, elsewhere) is (:verified, 2)
  })
}

test "if one umbrella is at its quota, none of the edit happens, unless the office makes it" {
  set_time_limit(2m)
  play(() => {
    Crew { office, ann, acme, .. } = Crew()
    base = add_verified(office, acme, granite)
    fresh = add_verified(office, acme, umbrella_over(base, "UM-0"))
    worn = submit_as(ann, acme, umbrella_over(base))
    for _ in 2..=50 { verify_now(office, worn) }

    ids = [copy base, fresh, copy worn]
    pages = ids.map(id => ann.send(Server.policies.one(id)))
    for replaced in [renumbered, Terms { ..granite, kind: :ordinary(:auto) }] {
      expect edit_as(ann, base, replaced) fails e
        and e.message.starts_with("An umbrella over this policy")
        and e.message.contains("Ask the office")
    }

    expect ids.map(id => ann.send(Server.policies.one(id))) == pages
    expect review_and_entries(ann, worn) is (:verified, 50)

    // An edit that leaves the umbrellas alone isn't held up.
    edit_as(ann, base, Terms { ..granite, number: "gl 1" })
    edit_as(office, base, renumbered)
    expect review_and_entries(ann, worn) is (:waiting, 51)
      and seen_by(ann, worn).value.revision == 51
  })
}

test "the form warns that the umbrellas will need verifying again, if there are any"
    with test_tabs {
  set_time_limit(2m)
  play(() => {
    Crew { office, ann, acme, .. } = Crew()
    (base, bare) = (submit_as(ann, acme, granite), submit_as(ann, acme, oak))
    _ = add_verified(office, acme, umbrella_over(base))
    tab = ann.open_tab("/policies/{bare}")
    tab.click("Edit")
    expect tab.is_visible("Save") and tab.count(css("dialog .alert")) == 0

    tab.visit("/policies/{base}")
    tab.click("Edit")
    tab.type("Policy number", "GL-2")
    expect tab.texts(css("dialog .alert")) == [
      "If you change the insurer, the number or the type, the umbrella over this policy will need verifying again.",
    ]
    tab.click("Save")
    tab.click("UM-1")
    expect tab.is_visible("UM-1 Waiting for review")

    verify_now(office, base)
    _ = submit_as(ann, acme, umbrella_over(base, "UM-2"))
    desk = office.open_tab("/policies/{base}")
    desk.click("Edit")
    expect desk.has_text(
      css("dialog"),
      "the 2 umbrellas over this policy will need verifying again",
    )
  })
}
