// The forms for a policy's terms.
import editing { Draft }
import icons { Icon }
import router
import widgets/dialog { Dialog }
import ../../share/coverage_type { CoverageType }
import ../../share/terms { Kind, Terms }
import ../../src/companies { CompanyRef }
import ../../src/policies { ListedPolicy }
import ../../src/policy_changes
import ./form_parts { AmountField, Field, FormButtons, PeriodFields }
import ./wording

pub view SubmitButton(company: CompanyRef) {
  var is_open = false

  <button class="primary" on.click={@is_open = true}>
    <Icon name={icons.plus}/>"Submit a policy"
  </button>
  if @is_open {
    <NewPolicyDialog company={company} on.close={@is_open = false}/>
  }
}

// The form starts with the `suggested` terms, if there are any.
pub view NewPolicyDialog(company: CompanyRef, suggested: Terms? = none, on.close) {
  var draft = Draft<Terms>.blank().preset((edit new) => if suggested is some(terms) {
    new.set(terms)
  } else {
    // It starts as an ordinary policy, whose type is left for the person to choose.
    new.kind.set(:ordinary(:general))
    editing.enter(edit new.kind.ordinary, "")
  })

  <Dialog aria-label="New policy" on.close={on.close()}>
    <form
      edits={edit @draft}
      key={company.id}
      on.submit={
        id = await Server.policy_changes.submit(company.id, form)
        router.push("/policies/{id}")
      }
    >
      <h2>"New policy for {company.name}"</h2>
      <TermsFields terms={edit @draft} company_id={company.id}/>
      <FormButtons submit="Submit for review" on.cancel={on.close()}/>
    </form>
  </Dialog>
}

pub view EditPolicyDialog(policy: ListedPolicy, umbrella_count: Int, on.close) {
  var draft = Draft.of(policy.terms)

  <Dialog aria-label="Edit the policy" on.close={on.close()}>
    <form
      edits={edit @draft}
      key={policy.id}
      on.submit={
        await Server.policy_changes.update(policy.id, form)
        on.close()
      }
    >
      <h2>"Edit the policy"</h2>
      if policy.review is :verified {
        <p class="alert warning">
          "Any change removes its verification, so it stops counting until the office verifies it again. For a new term, use Renew."
        </p>
      }
      if umbrella_count > 0 {
        umbrellas: Text = if umbrella_count == 1 {
          "umbrella"
        } else {
          "{umbrella_count} umbrellas"
        }
        <p class="alert warning">
          "If you change the insurer, the number or the type, the {umbrellas} over this policy will need verifying again."
        </p>
      }
      <TermsFields terms={edit @draft} company_id={policy.company.id} own_id={policy.id}/>
      <FormButtons submit="Save" on.cancel={on.close()}/>
    </form>
  </Dialog>
}

// `own_id` is the policy that's being edited, which can't sit on itself.
view TermsFields(edit terms: Draft<Terms>, company_id: Text, own_id: Str = "") {
  <div class="side-by-side">
    <Field label="Insurer" value={edit @terms.insurer} required autofocus/>
    <Field label="Policy number" value={edit @terms.number} required/>
  </div>
  <label>
    "Kind"
    <select value={edit @terms.kind}>
      <option value="ordinary">"Ordinary"</option>
      <option value="umbrella">"Umbrella, on top of an ordinary policy"</option>
    </select>
  </label>
  if @terms.kind.umbrella.is_on() {
    <UnderlyingField kind={edit @terms.kind} company_id={company_id} own_id={own_id}/>
  } else {
    <TypeField coverage_type={edit @terms.kind.ordinary}/>
  }
  <PeriodFields period={edit @terms.period} last_hint="The last day that it covers."/>
  <AmountField label="Coverage limit" amount={edit @terms.limit}/>
}

view TypeField(edit coverage_type: Draft<CoverageType>) {
  <div>
    <label>
      "Type"
      <select value={edit @coverage_type} required>
        <option value="">"Choose one"</option>
        for choice in CoverageType.all {
          <option value={choice.name}>{choice.label}</option>
        }
      </select>
    </label>
    <small class="muted">"Enter a package policy once for each of its types."</small>
  </div>
}

view UnderlyingField(edit kind: Draft<Kind>, company_id: Text, own_id: Str) {
  live on_file = Server.policies.of_company(company_id)

  choices =
    (@on_file else return).filter(policy => policy.underlying is none and policy.id != own_id)

  <div>
    <label>
      "Underlying policy"
      <select value={edit @kind.umbrella} required>
        <option value="">
          if choices.is_empty() { "Submit the ordinary policy first" } else { "Choose one" }
        </option>
        for policy in choices.reversed() {
          <option value={policy.id}>{option_label(policy)}</option>
        }
      </select>
    </label>
    <small class="muted">
      "The umbrella has this one's type, and counts only on days when it does."
    </small>
  </div>
}

fn option_label(policy: ListedPolicy) -> Text {
  dates = wording.date_range(policy.terms.period.days())
  label = "{policy.terms.number}, {policy.coverage_type.label}, {dates}"
  if policy.cancelled_after is some(day) { "{label}. {wording.cancellation(day)}" } else { label }
}
