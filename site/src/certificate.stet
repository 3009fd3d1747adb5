// A policy's certificates, and the place to drop a new one.
import calls
import icons { Icon }
import uploads
import widgets/dialog
import ../../src/certificates
import ../../src/policies { ListedPolicy }
import ../../src/policy_changes { Version }

pub view Certificate(policy: ListedPolicy, file_name: Text?, earlier_names: List<Text>) {
  live decision = calls.deciding_on(Version { id: policy.id, revision: policy.revision })

  action attach(files: List<File>) {
    skip if running

    [file] = files else fail calls.invalid("Attach one file, with all the pages in it.")
    if policy.review is :verified {
      warning = "That removes the policy's verification until the office has looked at it again."
      if not await dialog.confirm(
        "Attach a new certificate?",
        detail: warning,
        accept: "Attach it",
      ) {
        return
      }
    }

    _ = await uploads.send(
      file,
      () => await Server.certificates.attach(@decision.seen, file),
      group: policy.id,
    )
  }

  <section>
    <h2>"Certificate"</h2>
    <uploads.DropZone class="empty certificate" on.files={attach(value)}>
      if file_name is some(name) {
        <a href="/certificates/{policy.id}" target="_blank" rel="external">
          <Icon name={icons.file_text}/>{name}
        </a>
      } else {
        <p>"Drop the insurer's certificate here, as a PDF or a photo of up to 10 MB."</p>
      }
      <uploads.FileButton accept=".pdf,image/*" multiple={false} on.files={attach(value)}>
        if file_name is none { "Choose a file" } else { "Replace it" }
      </uploads.FileButton>
      <uploads.UploadList group={policy.id}/>
    </uploads.DropZone>
    if not earlier_names.is_empty() {
      <EarlierCertificates id={policy.id} names={earlier_names}/>
    }
  </section>
}

view EarlierCertificates(id: Text, names: List<Text>) {
  <div class="earlier-certificates">
    <h3>"Earlier certificates"</h3>
    <p class="muted">"The office verified these before they were replaced. The newest is first."</p>
    <ul class="list">
      for position, name in reverse names key position {
        <li>
          <p>
            <a href="/certificates/{id}/earlier/{position}" target="_blank" rel="external">
              <Icon name={icons.file_clock}/>{name}
            </a>
          </p>
        </li>
      }
    </ul>
  </div>
}
