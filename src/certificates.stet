// The insurer's certificate, which the office checks a policy's terms against.
import calls { Seen }
import server/backend { After, Request, Tx, User }
import server/backend_uploads { SavedFile }
import server/http
import ./access
import ./policy_changes { Version }
import ./records { Policy }
import ./state { database, State }

export mutation attach(
  _user: User,
  seen: Seen<Version>,
  certificate: calls.Upload<10_000_000>,
) -> After<NewCertificate, ()> {
  run in background

  After(NewCertificate { version: seen.value, certificate })
}

// policy_outcomes.stet has the claims on saving one.
pub data NewCertificate { version: Version, certificate: calls.Upload<10_000_000> }

pub NewCertificate is backend_uploads.Change {
  fn save(self, user: User, edit db: State, edit tx: Tx, file: SavedFile) {
    filed = policy_changes.as_seen(db, user, Seen.of(@version))
    access.check_may_revise(user, filed.row)
    if not file.is_picture() and file.media_type != "application/pdf" {
      fail calls.invalid("Choose a PDF, or a photo in JPEG or PNG.")
    }

    var changed = Policy { ..filed.row, certificate: copy file, review: :waiting }

    // The store deletes a file that no row holds, and a verified one is evidence for a claim.
    if filed.row.certificate is some(replaced) and access.is_file_verified(db, user, filed) {
      changed.earlier_certificates.push(replaced)
    }

    policy_changes.revise(edit db, tx, filed, changed, :attached(file.name))
  }
}

pub fn send(caller: http.SignedIn<Text>, edit out: http.Stream, request: Request, id: Str) {
  send_one(caller, edit out, request, id, policy => policy.certificate)
}

// The list only grows, so a file keeps its position.
pub fn send_earlier(
  caller: http.SignedIn<Text>,
  edit out: http.Stream,
  request: Request,
  id: Str,
  position: Str,
) {
  send_one(caller, edit out, request, id, policy => {
    policy.earlier_certificates.get(try position.to_int())
  })
}

fn send_one(
  caller: http.SignedIn<Text>,
  edit out: http.Stream,
  request: Request,
  id: Str,
  choose: pure fn(Policy) -> SavedFile?,
) {
  folder = database.upload_folder()
  backend_uploads.send(request, caller, database.state(), folder, edit out, (db, user) => {
    file = choose(access.policy(db, user, id).row) else fail calls.not_found()
    SavedFile { ..file, name: name_to_save(file) }
  })
}

// A computer opens a download by its extension, and a script can begin just as a PDF does.
// `backend_uploads.send` gives a picture its extension, but not a PDF.
fn name_to_save(file: SavedFile) -> Text {
  name = file.name.first_bytes(200)  // This leaves room for an extension.
  if file.is_picture() or name.lower_ascii().ends_with(".pdf") { name } else { "{name}.pdf" }
}
