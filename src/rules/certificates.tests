import server/attachments { fake_file }
import server/backend_uploads { SavedFile }
import ../records { Policy }
import ./drafts { Draft, broken_from, sample_state }

fn pdf(name: Str) -> SavedFile {
  SavedFile { file: fake_file(name), name, media_type: "application/pdf" }
}

// Attaches a file to the policy "waiting", and leaves it with these earlier ones.
fn Draft.attach(edit self, name: Str, kept: [Text] = []) {
  @put_policy("waiting")
  @forge_entry(event => { event.change = :attached(name) })
  @forge_policy("waiting", policy => {
    policy = Policy {
      ..policy,
      certificate: pdf(name),
      earlier_certificates: kept.map(it => pdf(it)),
    }
  })
}

const keeps_certificates = "a replaced certificate stays with its policy just if it was verified"

test "a replaced certificate stays with its policy just if it was verified" {
  var setup = Draft { db: sample_state(), user_id: "office" }
  setup.put_policy("waiting", review: :verified)
  setup.attach("b", kept: ["a"])
  is_verified = each(false, true)
  if is_verified { setup.put_policy("waiting", review: :verified) }
  if each(false, true) {
    setup.put_policy("waiting", limit: 100, review: :sent_back("No."))
  }

  right: List<Text> = if is_verified { ["a", "b"] } else { ["a"] }
  kept = each<List<Text>>([], ["a"], ["b"], ["a", "b"], ["b", "a"], ["a", "c"])
  rule: Text? = if kept == right { none } else { keeps_certificates }
  expect broken_from(setup.db, each("ann", "office"), draft => draft.attach("c", kept)) == rule
}

test "no other change adds or drops an earlier certificate" {
  var setup = Draft { db: sample_state(), user_id: "office" }
  setup.attach("b", kept: ["a"])
  expect broken_from(setup.db, "office", draft => draft.put_policy("waiting", limit: 5)) is none
  (id, kept) = each<(Str, List<Text>)>(("waiting", []), ("waiting", ["a", "b"]), ("new", ["a"]))
  expect keeps_certificates == broken_from(setup.db, "office", draft => {
    draft.put_policy(id, limit: 5)
    draft.forge_policy(id, policy => { policy.earlier_certificates = kept.map(it => pdf(it)) })
  })
}
