// What people can do to a policy.
import calls
import icons { Icon }
import router
import widgets/dialog { Dialog }
import widgets/toasts
import ../../share/terms { Reason }
import ../../src/policies { ListedPolicy }
import ../../src/policy_changes { Version }
import ./cancellation { CancellationButtons }
import ./form_parts { FormButtons }
import ./policy_forms { EditPolicyDialog, NewPolicyDialog }

// For the subcontractor, and for the office on their behalf.
pub view OwnerButtons(policy: ListedPolicy, umbrella_count: Int, may_delete: Bool) {
  live decision = calls.deciding_on(Version { id: policy.id, revision: policy.revision })
  var is_editing = false
  var is_renewing = false

  fn delete() {
    if await dialog.confirm(
      "Delete {policy.terms.number}?",
      detail: "It will no longer count for any job, even a finished one.",
      accept: "Delete the policy",
      is_destructive: true,
    ) {
      await Server.policy_changes.delete(@decision.seen)
      router.push("/policies")
    }
  }

  <div class="row">
    <button on.click={@is_renewing = true}><Icon name={icons.calendar_plus}/>"Renew"</button>
    <button on.click={@is_editing = true}><Icon name={icons.pencil}/>"Edit"</button>
    if may_delete {
      <button class="ghost" on.click={await delete()}>"Delete"</button>
    }
  </div>
  if @is_editing {
    <EditPolicyDialog
      policy={policy}
      umbrella_count={umbrella_count}
      on.close={@is_editing = false}
    />
  }
  if @is_renewing {
    <NewPolicyDialog
      company={policy.company}
      suggested={policy.terms.renewed()}
      on.close={@is_renewing = false}
    />
  }
}

// For the office alone.
pub view ReviewButtons(policy: ListedPolicy) {
  live decision = calls.deciding_on(Version { id: policy.id, revision: policy.revision })
  var is_sending_back = false

  <div class="row end">
    <CancellationButtons policy={policy}/>
    if policy.review is not :sent_back(_) {
      <button on.click={@is_sending_back = true}>"Send back"</button>
    }
    if policy.review is not :verified {
      <button
        class="primary"
        on.click={
          await Server.policy_changes.verify(@decision.seen)
          toasts.show("{policy.terms.number} is verified.", kind: :success)
        }
      >
        <Icon name={icons.check}/>"Verify"
      </button>
    }
  </div>
  if @is_sending_back {
    <ReasonDialog
      on.send={
        await Server.policy_changes.send_back(@decision.seen, value)
        @is_sending_back = false
      }
      on.close={@is_sending_back = false}
    />
  }
}

view ReasonDialog(on.send: Reason, on.close) {
  fn send(reason: Reason) { await on.send(reason) }

  <Dialog aria-label="Send the policy back" on.close={on.close()}>
    <form on.submit={await send(form)}>
      <h2>"Send the policy back"</h2>
      <p class="muted">
        "It won't count until it's verified. The subcontractor sees what you write."
      </p>
      <div>
        <label>"What's wrong?" <textarea name="reason" required autofocus></textarea></label>
      </div>
      <FormButtons submit="Send it back" on.cancel={on.close()}/>
    </form>
  </Dialog>
}
