import server/scenarios { TestClient }
import ../share/amount { Amount }
import ../share/terms { Review }
import ./crew { Crew }
import ./fixtures { all_year, period, terms_of }
import ./main { play }
import ./policies
import ./requests {
  add_job, add_verified, attach_as, edit_as, review_of, seen_by, stretches_of, submit_as,
  verify_now,
}

with scenarios

test "editing any of a policy's terms removes its verification, and saving them unchanged doesn't" {
  play(() => {
    Crew { office, ann, acme, .. } = Crew()
    (base, original) =
      (submit_as(ann, acme, terms_of("GL-0", all_year, 100)), terms_of("GL-1", all_year, 100))
    id = add_verified(office, acme, original)
    edits = [
      Terms { ..original, insurer: "Harbor" },
      Terms { ..original, number: "GL-2" },
      Terms { ..original, kind: :ordinary(:auto) },
      Terms { ..original, kind: :umbrella(base) },
      Terms { ..original, period: period("2027-01-01 2028-01-01") },
      Terms { ..original, limit: Amount { dollars: 99 } },
    ]
    for edited in edits {
      edit_as(ann, id, original)
      expect review_of(ann, id) is :verified
      edit_as(ann, id, edited)
      expect review_of(ann, id) is :waiting
      verify_now(office, id)
      edit_as(office, id, original)
      expect review_of(ann, id) is :waiting
      verify_now(office, id)
    }
  })
}

test "a subcontractor can't review their own policy, or touch another's" {
  play(() => {
    Crew { ann, bo, acme, .. } = Crew()
    original = terms_of("GL-1", all_year, 100)
    id = submit_as(ann, acme, original)
    seen = seen_by(ann, id)
    expect ann.send(Server.policy_changes.verify(seen)) fails e and e.kind is :forbidden
    expect ann.send(Server.policy_changes.send_back(seen, "No.")) fails e and e.kind is :forbidden

    expect bo.send(Server.policies.list()).is_empty()
    expect bo.send(Server.policies.one(id)) fails e and e.kind is :not_found
    expect bo.send(Server.policy_changes.update(id, Edit.of(original, original))) fails e
      and e.kind is :not_found
    expect bo.send(Server.policy_changes.delete(seen)) fails e and e.kind is :not_found
    expect submit_as(bo, acme, terms_of("GL-2", all_year, 100)) fails e and e.kind is :not_found
  })
}

test "a policy isn't verified if it has changed since the office saw it" {
  play(() => {
    Crew { office, ann, acme, .. } = Crew()
    id = submit_as(ann, acme, terms_of("GL-1", all_year, 100))
    seen = seen_by(office, id)
    edit_as(ann, id, terms_of("GL-1", all_year, 9_000))
    expect office.send(Server.policy_changes.verify(seen)) fails e
      and e.message.contains("has changed since you saw it")
    expect review_of(ann, id) is :waiting
  })
}

test "nothing is decided from an old screen, even if the edit since has been undone" {
  play(() => {
    Crew { office, ann, acme, .. } = Crew()
    id = submit_as(ann, acme, terms_of("GL-1", all_year, 100))
    seen = seen_by(office, id)
    for limit in [9_000, 100] { edit_as(ann, id, terms_of("GL-1", all_year, limit)) }
    stale = "changed_elsewhere"
    expect office.send(Server.policy_changes.verify(seen)) fails e and e.code == stale
    expect office.send(Server.policy_changes.send_back(seen, "No.")) fails e and e.code == stale
    expect office.send(Server.policy_changes.delete(seen)) fails e and e.code == stale
    expect attach_as(office, seen, "%PDF-1.4") fails e and e.code == stale
  })
}

test "only the office deletes a policy that has been verified, even after an edit" {
  play(() => {
    Crew { office, ann, acme, .. } = Crew()
    mistake = submit_as(ann, acme, terms_of("GL-0", all_year, 100))
    ann.send(Server.policy_changes.delete(seen_by(ann, mistake)))

    id = add_verified(office, acme, terms_of("GL-1", all_year, 100))
    edit_as(ann, id, terms_of("GL-1", all_year, 200))
    deleting = Server.policy_changes.delete(seen_by(ann, id))
    expect ann.send(deleting) fails e and e.kind is :forbidden
    office.send(deleting)
    expect ann.send(Server.policies.list()).is_empty()
  })
}

test "an umbrella needs an ordinary policy of the same subcontractor, which then has to stay" {
  play(() => {
    Crew { office, ann, bo, acme, bolt } = Crew()
    base = submit_as(ann, acme, terms_of("GL-1", all_year, 100))
    spare = submit_as(ann, acme, terms_of("GL-2", all_year, 100))
    umbrella = submit_as(ann, acme, terms_of("UM-1", all_year, 100, :umbrella(base)))
    bolts = submit_as(bo, bolt, terms_of("GL-3", all_year, 100))
    for wrong in [umbrella, bolts, copy spare, "gone"] {
      expect edit_as(office, spare, terms_of("GL-2", all_year, 100, :umbrella(wrong))) fails e
        and e.message.starts_with("Choose one of this subcontractor's ordinary policies")
    }

    expect edit_as(ann, base, terms_of("GL-1", all_year, 100, :umbrella(spare))) fails e
      and e.message.starts_with("An umbrella sits on")
    expect office.send(Server.policy_changes.delete(seen_by(ann, base))) fails e
      and e.message.starts_with("An umbrella sits on")
  })
}

test "a policy can't be put on file twice, by submitting or by editing, but another company's number is free" {
  play(() => {
    Crew { ann, bo, acme, bolt, .. } = Crew()
    original = terms_of("GL-1", all_year, 100)
    _ = (submit_as(bo, bolt, original), submit_as(ann, acme, original))
    expect submit_as(ann, acme, original) fails e and e.message.contains("already on file")
    other = submit_as(ann, acme, terms_of("GL-2", all_year, 100))
    expect edit_as(ann, other, original) fails e and e.message.contains("already on file")
    expect ann.send(Server.policies.list()).map(policy => policy.terms.number) == ["GL-1", "GL-2"]
  })
}

test "a policy can't hide a shortfall by going on file again under another insurer's name" {
  play(() => {
    Crew { office, ann, bo, acme, bolt } = Crew()
    job = add_job(office, acme, "Roof", all_year, 2_000_000)
    granite = terms_of("GL-1", all_year, 1_000_000)
    oak = Terms { ..granite, insurer: "Oak" }
    _ = add_verified(office, acme, granite)

    refusal = "That number is already on file"
    for again in [
      Terms { ..granite, insurer: "Granite Inc", number: "gl 1" },
      Terms { ..oak, period: period("2027-12-31 2028-12-30") },
    ] {
      expect submit_as(ann, acme, again) fails e and e.message.starts_with(refusal)
      expect submit_as(office, acme, again) fails e and e.message.starts_with(refusal)
    }

    expect stretches_of(office, job) == [(:general, 365, 1_000_000)]

    _ = submit_as(ann, acme, Terms { ..oak, period: period("2028-01-01 2028-12-31") })
    _ = submit_as(bo, bolt, granite)
    padded = submit_as(ann, acme, Terms { ..oak, number: "GL-01" })
    expect edit_as(ann, padded, oak) fails e and e.message.starts_with(refusal)
  })
}

test "a number can't be written backward and shown forward" {
  play(() => {
    Crew { ann, acme, .. } = Crew()
    _ = submit_as(ann, acme, terms_of("GL-1", all_year, 100))
    expect submit_as(ann, acme, terms_of("\u{202e}1-LG\u{202c}", all_year, 100)) fails e
      and e.message.contains("hidden character")
  })
}

// The page can't send these, but any caller can.
test "the server itself holds dates and amounts to their limits" {
  play(() => {
    Crew { ann, acme, .. } = Crew()
    cases = [
      ("2027-03-02", "2027-03-02", 1, 200),
      ("1900-01-01", "2199-12-31", 100_000_000_000, 200),
      ("2027-03-02", "2027-03-01", 1, 400),
      ("1899-12-31", "2027-03-01", 1, 400),
      ("2027-03-01", "2200-01-01", 1, 400),
      ("2027-02-01", "2027-02-29", 1, 400),
      ("2027-03-01", "2027-03-02", 0, 400),
      ("2027-03-01", "2027-03-02", 100_000_000_001, 400),
    ]
    for i, (first, last, limit, status) in cases {
      body = """
        \{"company_id": "{acme}", "terms": \{
          "insurer": "Granite", "number": "GL-{i}", "kind": \{"ordinary": "general"}, "limit": "{limit}",
          "period": \{"first_day": "{first}", "last_day": "{last}"}
        }}
        """
      expect ann.post("/_calls/policy_changes/submit", body).status() == status
    }

    expect ann.send(Server.policies.list()).size == 2
  })
}

test "a subcontractor can't edit one policy without end, and the office can still act on it" {
  set_time_limit(2m)
  play(() => {
    Crew { office, ann, acme, .. } = Crew()
    id = submit_as(ann, acme, terms_of("GL-1", all_year, 1))
    for limit in 2..=50 { edit_as(ann, id, terms_of("GL-1", all_year, limit)) }

    one_more = terms_of("GL-1", all_year, 51)
    expect edit_as(ann, id, one_more) fails e and e.message.contains("Ask the office")
    expect attach_as(ann, seen_by(ann, id), "%PDF-1.4") fails e
      and e.message.contains("Ask the office")
    edit_as(office, id, one_more)
    verify_now(office, id)
    office.send(Server.policy_changes.delete(seen_by(office, id)))
  })
}

test "a subcontractor can't submit policies without end, and nobody else is held up" {
  set_time_limit(5m)
  play(() => {
    Crew { office, ann, bo, acme, bolt } = Crew()
    ids = List.filled_by(500, i => submit_as(ann, acme, terms_of("GL-{i}", all_year, 100)))

    one_more = terms_of("GL-500", all_year, 100)
    expect submit_as(ann, acme, one_more) fails e and e.message.contains("Ask the office")
    _ = submit_as(bo, bolt, one_more)
    ann.send(Server.policy_changes.delete(seen_by(ann, ids[0])))
    _ = submit_as(ann, acme, one_more)
    _ = submit_as(office, acme, terms_of("GL-501", all_year, 100))
    edit_as(ann, ids[1], terms_of("GL-1", all_year, 200))
  })
}
