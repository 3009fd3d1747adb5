// The fields and buttons that the forms share.
import editing { Draft }
import ../../share/amount { Amount }
import ../../share/period { Period }

// An input and its label. If what's typed is refused, Stet puts the reason after the label, inside
// the div.
pub view Field(label: Str, hint: Str = "", ...input) {
  <div>
    <label>{label} <input .../></label>
    if not hint.is_empty() { <small class="muted">{hint}</small> }
  </div>
}

pub view FormButtons(submit: Str, on.cancel) {
  <footer>
    <button type="button" on.click={on.cancel()}>"Cancel"</button>
    <button class="primary">{submit}</button>
  </footer>
}

pub view AmountField(label: Str, edit amount: Draft<Amount>) {
  <Field
    label={label}
    value={edit @amount}
    inputmode="numeric"
    placeholder="Whole dollars"
    required
  />
}

pub view PeriodFields(edit period: Draft<Period>, last_hint: Str = "") {
  <div class="side-by-side">
    <Field label="First day" type="date" value={edit @period.first_day} required/>
    <Field label="Last day" hint={last_hint} type="date" value={edit @period.last_day} required/>
  </div>
}
