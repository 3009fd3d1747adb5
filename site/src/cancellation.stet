// An insurer's cancellation of a policy, and how the office records it.
import calls
import locale
import widgets/dialog { Dialog }
import ../../share/period { Day }
import ../../src/policies { ListedPolicy }
import ../../src/policy_changes { Version }
import ../../src/reinstatements { Warning }
import ./form_parts { Field, FormButtons }
import ./wording

// For the screen of another entry, which would bring the cancelled policy back.
pub view ReinstatementWarning(warning: Warning) {
  <p class="alert warning reinstatement">
    <span>
      <a href="/policies/{warning.policy_id}">{warning.number}</a>
      " was cancelled after {locale.date(warning.last_covered)}. This entry has its number and type, and runs past that day. Check with the insurer that the policy was reinstated."
    </span>
  </p>
}

// For the office alone.
pub view CancellationButtons(policy: ListedPolicy) {
  live decision = calls.deciding_on(Version { id: policy.id, revision: policy.revision })
  var is_open = false

  fn withdraw() {
    if await dialog.confirm(
      "Withdraw the cancellation of {policy.terms.number}?",
      detail: "Do this if the notice was mistaken. If it was reinstated after a lapse, submit it again instead.",
      accept: "Withdraw it",
    ) {
      await Server.policy_changes.withdraw_cancellation(@decision.seen)
    }
  }

  <button on.click={@is_open = true}>{action_for(policy)}</button>
  if policy.cancelled_after is not none {
    <button on.click={await withdraw()}>"Withdraw the cancellation"</button>
  }
  if @is_open {
    <LastDayDialog
      policy={policy}
      on.save={
        await Server.policy_changes.cancel(@decision.seen, value)
        @is_open = false
      }
      on.close={@is_open = false}
    />
  }
}

fn action_for(policy: ListedPolicy) -> Str {
  if policy.cancelled_after is none { "Record a cancellation" } else { "Change the cancellation" }
}

view LastDayDialog(policy: ListedPolicy, on.save: Day, on.close) {
  fn save(last_covered_day: Day) { await on.save(last_covered_day) }

  <Dialog aria-label={action_for(policy)} on.close={on.close()}>
    // allow(unchecked-edit): the call quotes the policy's revision, so it can't undo another's change.
    <form on.submit={await save(form)}>
      <h2>{action_for(policy)}</h2>
      <p class="muted">
        "{policy.terms.number} won't count as {policy.coverage_type.label} after this day. If it's part of a package, cancel each type's entry."
      </p>
      <Field
        label="Last covered day"
        hint="The policy runs {wording.date_range(policy.terms.period.days())}."
        name="last_covered_day"
        type="date"
        value={policy.cancelled_after}
        required
        autofocus
      />
      <FormButtons submit="Save" on.cancel={on.close()}/>
    </form>
  </Dialog>
}
