// The forms that invite someone, and that say which subcontractor they work for.
import editing { Draft }
import unicode
import widgets/dialog { Dialog }
import widgets/toasts
import ../../src/companies { CompanyRef }
import ../../src/people { Invitation, Person }
import ../../src/roles { Role }
import ./company_forms { CompanyPicker }
import ./form_parts { Field, FormButtons }
import ./role_change { confirm_role, role_label }

pub view InviteDialog(
  everyone: List<Person>,
  may_give_roles: Bool,
  company: CompanyRef? = none,
  on.close,
) {
  var draft = Draft<Invitation>.blank().preset((edit new) => new.company_id.set(company?.id))

  fn invite(invitation: Invitation) {
    if role_changed_by(invitation, everyone) is some(person) {
      if not await confirm_role(person, invitation.role) { return }
    }

    await Server.people.invite(invitation)
    toasts.show("Their invitation is on its way.", kind: :success)
    on.close()
  }

  <Dialog aria-label="New invitation" on.close={on.close()}>
    <form edits={edit @draft} key={1} on.submit={await invite(form)}>
      <h2>"New invitation"</h2>
      <Field label="Their name" value={edit @draft.name} required autocomplete="off"/>
      <Field
        label="Their email"
        value={edit @draft.email}
        type="email"
        required
        autocomplete="off"
      />
      <label>
        "Their role"
        <select value={edit @draft.role}>
          for role in Role.all.filter(it => may_give_roles or it is :member) key role {
            <option value={role}>{role_label(role)}</option>
          }
        </select>
      </label>
      match @draft.role.value() {
        some(:member) => <CompanyPicker
          label="Works for"
          company_id={edit @draft.company_id}
          saved={company}
        />
        some(:admin) => <p class="muted">
          "An admin can demote or disable any other admin, including you."
        </p>
        else => <p class="muted">"The office sees every job and policy, and verifies policies."</p>
      }
      <FormButtons submit="Invite" on.cancel={on.close()}/>
    </form>
  </Dialog>
}

// Inviting someone again, before they've accepted, gives them the new invitation's role.
fn role_changed_by(invitation: Invitation, everyone: [Person]) -> Person? {
  address = unicode.fold_simple(invitation.email)
  person = try everyone.first_where(it => unicode.fold_simple(it.email) == address)
  if person.is_invited and person.may_change and person.role != invitation.role {
    person
  } else {
    none
  }
}

pub view EmployerDialog(person: Person, on.close) {
  var draft = Draft.of(person.employer?.id)

  <Dialog aria-label="Their company" on.close={on.close()}>
    <form
      edits={edit @draft}
      key={person.id}
      on.submit={
        await Server.people.set_employer(person.id, form)
        on.close()
      }
    >
      <h2>"{person.name}'s company"</h2>
      <p class="muted">
        "{person.email} will see its jobs and edit its policies. Leave it blank to unlink them."
      </p>
      <CompanyPicker label="Works for" company_id={edit @draft} saved={person.employer}/>
      <FormButtons submit="Save" on.cancel={on.close()}/>
    </form>
  </Dialog>
}
