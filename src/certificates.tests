import codec
import test_tabs { css }
import server/scenarios { TestClient, anonymous }
import ./crew { Crew }
import ./fixtures { all_year, terms_of }
import ./main { play }
import ./requests { add_verified, attach_as, review_of, seen_by, submit_as }

with scenarios

test "only its own company and the office can read or replace a certificate" {
  play(() => {
    Crew { office, ann, bo, acme, .. } = Crew()
    id = submit_as(ann, acme, terms_of("GL-1", all_year, 100))
    attach_as(ann, seen_by(ann, id), "%PDF-1.4 real")
    expect attach_as(bo, seen_by(ann, id), "%PDF-1.4 forged") fails e and e.kind is :not_found
    expect attach_as(ann, seen_by(ann, id), "<html>") fails e
      and e.message.starts_with("Choose a PDF")
    for reader in [ann, office] { expect reader.get("/certificates/{id}").contains("real") }
    expect bo.get("/certificates/{id}").status() == 404
    expect anonymous().get("/certificates/{id}").status() == 401
  })
}

// The name that a browser is told to save the certificate under.
fn download_name(client: TestClient, id: Str) -> Text {
  header = client.get("/certificates/{id}").header("content-disposition")
  copy header.split('"').list()[1]
}

test "a script that begins like a PDF isn't downloaded as a script" {
  play(() => {
    Crew { office, ann, acme, .. } = Crew()
    id = submit_as(ann, acme, terms_of("GL-1", all_year, 100))
    for (sent, saved) in [("COI.PDF", "COI.PDF"), ("coi.pdf.bat", "coi.pdf.bat.pdf")] {
      attach_as(ann, seen_by(ann, id), "%PDF-1.4\r\ncalc.exe", sent)
      expect download_name(office, id) == saved
    }
  })
}

table NamePart | spelling: Str {
  word         | "coi"
  pdf          | ".pdf"
  png          | ".PNG"
  script       | ".bat"
  page         | ".html"
  dot          | "."
  space        | " "
  quote        | "\";"
  reversal     | "\u{202e}"
  accent       | "é"
}

// The first bytes of each format that's accepted, and its extensions.
const formats: List<(Text, List<Text>)> = [
  ("255044462d312e34", ["pdf"]),
  ("89504e470d0a1a0a0000000d49484452", ["png"]),
  ("ffd8ffe000104a464946", ["jpg", "jpeg"]),
  ("474946383961", ["gif"]),
  ("524946460000000057454250565038", ["webp"]),
]

test "whatever a certificate is called, it's downloaded as what it is" (parts: List<NamePart>) {
  set_time_limit(2m)
  ending = parts.map(part => Text(part.spelling)).join("")
  play(() => {
    Crew { office, ann, acme, .. } = Crew()
    id = submit_as(ann, acme, terms_of("GL-1", all_year, 100))
    for (hex, extensions) in formats {
      // A name is cut at 255 bytes, which mustn't take off its extension.
      for name in ["coi{ending}", ending.pad_start(255, 'x')] {
        attach_as(ann, seen_by(ann, id), codec.from_hex(hex) else never, name)
        saved = download_name(office, id).lower_ascii()
        expect extensions.any(extension => saved.ends_with(".{extension}"))
      }
    }
  })
}

test "a policy isn't verified against a certificate that has since been replaced" {
  play(() => {
    Crew { office, ann, acme, .. } = Crew()
    seen = seen_by(office, submit_as(ann, acme, terms_of("GL-1", all_year, 100)))
    attach_as(ann, seen, "%PDF-1.4")
    expect office.send(Server.policy_changes.verify(seen)) fails e and e.code == "changed_elsewhere"
  })
}

test "a new certificate removes the verification, after a warning" with test_tabs {
  set_time_limit(2m)
  play(() => {
    Crew { office, ann, acme, .. } = Crew()
    id = add_verified(office, acme, terms_of("GL-1", all_year, 100))
    tab = ann.open_tab("/policies/{id}")
    tab.add_file("new.pdf", "application/pdf", "%PDF-1.4")
    tab.drop_files(css(".drop-zone"), ["new.pdf"])
    expect review_of(ann, id) is :verified
    tab.click("Attach it")
    expect tab.is_visible("GL-1 Waiting for review")
      and tab.is_visible("ann attached a certificate")
    expect tab.attribute(css(".drop-zone a"), "href") == "/certificates/{id}"
  })
}
