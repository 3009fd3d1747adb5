// A certificate that the office verified stays, whoever replaces it.
import test_tabs { css }
import server/scenarios { TestClient, anonymous, becomes_true, count_files_containing, kill, start }
import ./account { joined }
import ./crew { Crew }
import ./fixtures { all_year, contents_of, day, million, terms_of }
import ./main { play }
import ./policies
import ./policy_changes
import ./requests {
  add_job, add_verified, attach_as, attach_named, cancel_as, edit_as, review_and_entries, seen_by,
  stretches_of, submit_as, verify_now,
}
import ./screens { files_offered }

with scenarios, test_tabs

fn is_dropped(name: Str) -> Bool {
  becomes_true(1m, () => count_files_containing(contents_of(name)) == 0)
}

// GL-1 is verified with a.pdf and later with c.pdf. It had b.pdf between them, and now has d.pdf.
fn add_replaced(crew: Crew) -> Text {
  id = submit_as(crew.ann, crew.acme, terms_of("GL-1", all_year, million))
  attach_named(crew.ann, id, "a.pdf")
  verify_now(crew.office, id)
  attach_named(crew.ann, id, "b.pdf")
  attach_named(crew.ann, id, "c.pdf")
  verify_now(crew.office, id)
  attach_named(crew.office, id, "d.pdf")
  id
}

test "each certificate that was verified is still offered, also after a restart, and no other is" {
  set_time_limit(2m)
  play(() => {
    crew = Crew()
    (id, job) = (add_replaced(crew), add_job(crew.office, crew.acme, "Roof", all_year, million))
    expect review_and_entries(crew.ann, id) is (:waiting, 7)
    expect stretches_of(crew.ann, job) == [(:general, 365, million)]
    for _ in 0..2 {
      for reader in [copy crew.office, copy crew.ann] {
        expect files_offered(reader, id) == (["d.pdf"], ["c.pdf", "a.pdf"])
      }

      expect is_dropped("b.pdf")
      kill()
      start([])
    }
  })
}

test "outsiders can't read an earlier certificate, and it goes when the office deletes the policy" {
  set_time_limit(2m)
  play(() => {
    (crew, cy) = (Crew(), joined("cy"))
    id = add_replaced(crew)
    tab = crew.office.open_tab("/policies/{id}")
    names: List<Text> = ["a.pdf", "c.pdf", "d.pdf"]
    addresses = names.map(name => tab.attribute(name, "href") else never)
    for address in addresses {
      expect [anonymous(), copy cy, copy crew.bo].map(it => it.get(address).status())
        == [401, 404, 404]
    }

    deleting = Server.policy_changes.delete(seen_by(crew.office, id))
    expect crew.ann.send(deleting) fails e and e.kind is :forbidden
    expect names.all(name => count_files_containing(contents_of(name)) == 1)
    crew.office.send(deleting)
    for address in addresses {
      expect crew.office.get(address).status() == 404 and crew.ann.get(address).status() == 404
    }

    expect names.all(name => is_dropped(name))
  })
}

test "a certificate stays though the policy was edited or sent back before it was replaced" {
  set_time_limit(2m)
  play(() => {
    Crew { office, ann, acme, .. } = Crew()
    id = submit_as(ann, acme, terms_of("GL-1", all_year, million))
    attach_named(ann, id, "a.pdf")
    verify_now(office, id)
    edit_as(ann, id, terms_of("GL-1", all_year, 2 * million))
    office.send(Server.policy_changes.send_back(seen_by(office, id), "No."))
    expect files_offered(ann, id) == (["a.pdf"], [])
    attach_named(ann, id, "b.pdf")
    expect files_offered(ann, id) == (["b.pdf"], ["a.pdf"])
  })
}

test "a certificate that came after the verification is dropped when it's replaced" {
  set_time_limit(2m)
  play(() => {
    Crew { office, ann, acme, .. } = Crew()
    id = add_verified(office, acme, terms_of("GL-2", all_year, million))
    for name in ["e.pdf", "f.pdf"] { attach_named(ann, id, name) }
    expect files_offered(ann, id) == (["f.pdf"], []) and is_dropped("e.pdf")
  })
}

test "two earlier certificates with one name each download as themselves" {
  set_time_limit(2m)
  play(() => {
    Crew { office, ann, acme, .. } = Crew()
    id = submit_as(ann, acme, terms_of("GL-1", all_year, million))
    for version in ["the first", "the second"] {
      attach_as(ann, seen_by(ann, id), contents_of(version), "coi.pdf")
      verify_now(office, id)
    }

    attach_named(ann, id, "new.pdf")
    expect review_and_entries(ann, id) is (:waiting, 6)
    tab = ann.open_tab("/policies/{id}")
    expect tab.texts(css(".earlier-certificates a")) == ["coi.pdf", "coi.pdf"]
    for row, version in ["the second", "the first"] {
      link = css(".earlier-certificates li:nth-child({row + 1}) a")
      expect ann.get(tab.attribute(link, "href") else never).body == contents_of(version)
    }
  })
}

test "an umbrella keeps its verified certificate and its cancellation when its policy is edited" {
  set_time_limit(2m)
  play(() => {
    Crew { office, ann, acme, .. } = Crew()
    base = submit_as(ann, acme, terms_of("GL-1", all_year, million))
    id = submit_as(ann, acme, terms_of("UM-1", all_year, million, :umbrella(base)))
    attach_named(ann, id, "u.pdf")
    verify_now(office, id)
    cancel_as(office, id, "2027-06-30")
    edit_as(ann, base, terms_of("GL-2", all_year, million))
    attach_named(ann, id, "v.pdf")
    expect review_and_entries(ann, id) is (:waiting, 6)
    expect ann.send(Server.policies.one(id)).policy.cancelled_after == day("2027-06-30")
    expect files_offered(ann, id) == (["v.pdf"], ["u.pdf"])
  })
}
