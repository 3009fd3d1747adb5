// One policy: what it says, whether it counts, and what can be done with it.
import ../../src/account
import ../../src/jobs
import ../../src/policies { ListedPolicy }
import ./cancellation { ReinstatementWarning }
import ./certificate { Certificate }
import ./company_link { CompanyLink }
import ./layout { Shell }
import ./policy_buttons { OwnerButtons, ReviewButtons }
import ./policy_effects { Effects }
import ./policy_history { History }
import ./policy_status { StatusBadge, counting_of, status_of }
import ./today
import ./wording

view PolicyScreen(id: Text) at "/policies/{id}" in Shell {
  live me = await Server.account.me()
  live page = await Server.policies.one(id)
  live effects = await Server.jobs.touched_by(id)
  live policy = @page.policy

  <title>"Policy {@policy.terms.number}"</title>
  <header>
    <hgroup>
      <h1>"{@policy.terms.number} "<StatusBadge status={status_of(@policy, today.day)}/></h1>
      <p>
        <CompanyLink company={@policy.company} is_office={@me.is_office}/>
        " · Insured by {@policy.terms.insurer}"
      </p>
    </hgroup>
    <OwnerButtons
      policy={@policy}
      umbrella_count={@page.umbrellas.size}
      may_delete={@page.may_delete}
    />
  </header>
  <dl class="stats">
    <div>
      <dt>"Limit"</dt>
      <dd>"{@policy.terms.limit}"</dd>
      <dd class="coverage-type">{@policy.coverage_type.label}</dd>
    </div>
    <div><dt>"From"</dt><dd>{wording.date(@policy.terms.period.days().first)}</dd></div>
    <div>
      <dt>"Through"</dt>
      <dd>{wording.date(@policy.terms.period.days().last)}</dd>
      if @policy.cancelled_after is some(day) {
        <dd class="cancelled danger">{wording.cancellation(day)}</dd>
      }
    </div>
    <KindFigure policy={@policy} umbrellas={@page.umbrellas}/>
  </dl>
  for warning in @page.cancellations_to_check { <ReinstatementWarning warning={warning}/> }
  <div class="card row verdict">
    <p class.danger={@policy.review is :sent_back(_)}>{verdict(@policy)}</p>
    if @me.is_office { <ReviewButtons policy={@policy}/> }
  </div>
  <div class="columns">
    <Certificate
      policy={@policy}
      file_name={@page.certificate_name}
      earlier_names={@page.earlier_certificate_names}
    />
    <Effects
      effects={@effects}
      coverage_type={@policy.coverage_type}
      is_verified={@policy.review is :verified}
    />
    <History entries={@page.history}/>
  </div>
}

view KindFigure(policy: ListedPolicy, umbrellas: List<ListedPolicy>) {
  <div>
    <dt>"Kind of policy"</dt>
    if policy.underlying is some(underlying) {
      <dd>"Umbrella"</dd>
      <dd>"Over "<a href="/policies/{underlying.id}">{underlying.number}</a></dd>
    } else {
      <dd>"Ordinary"</dd>
    }
    for umbrella in umbrellas {
      <dd>"Under "<a href="/policies/{umbrella.id}">{umbrella.terms.number}</a></dd>
    }
  </div>
}

// Says whether the policy counts, and if not, why not.
fn verdict(policy: ListedPolicy) -> Text {
  match counting_of(policy) {
    :waiting => "This doesn't count until the office verifies it."
    :sent_back(reason) => "The office sent this back, so it doesn't count: “{reason}”"
    :needs_underlying(underlying) => "This doesn't count until {underlying.number} is verified too."
    :ordinary(none) => "This never counts, since it starts after its last covered day."
    :ordinary(some(days)) if days == policy.terms.period.days() =>
      "This counts on every one of its days."
    :ordinary(some(days)) =>
      "This counts only through its last covered day: {wording.date_range(days)}."
    :umbrella(underlying, counted) => {
      is_cancelled = policy.cancelled_after is not none or underlying.is_cancelled
      day = if is_cancelled { "uncancelled day" } else { "day" }
      if counted is some(days) {
        "This counts on the {day}s that it shares with {underlying.number}: {wording.date_range(days)}."
      } else {
        "This never counts, since it shares no {day} with {underlying.number}."
      }
    }
  }
}
