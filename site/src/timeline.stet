// Draws a job's days from left to right, in a band for each required type: what's covered and
// what's missing, and under that each policy of the type that touches the job.
import icons { Icon }
import ../../share/period { Days }
import ../../src/jobs { ListedJob, Need }
import ../../src/policies { ListedPolicy }
import ./axis { position, width }
import ./policy_status { PolicyStatus, counting_of }
import ./standing { days_short }
import ./today
import ./wording { date_range, day_count, dollars }

pub view Timeline(job: ListedJob, policies: List<ListedPolicy>) {
  <figure class="timeline" aria-label="Timeline">
    for need in job.needs {
      <Band
        need={need}
        policies={policies.filter(policy => policy.coverage_type == need.coverage_type)}
        whole={job.details.period.days()}
      />
    }
    <figcaption class="row">
      <span><i class="swatch covered"></i>"Covered"</span>
      <span><i class="swatch hatched"></i>"Missing"</span>
      <span><i class="swatch solid"></i>"Policy counts"</span>
      <span><i class="swatch dashed"></i>"Policy doesn't count"</span>
    </figcaption>
  </figure>
}

// Each has its own axis, since on a phone the first one soon scrolls out of sight.
view Band(need: Need, policies: List<ListedPolicy>, whole: Days) {
  <div class="band" role="group" aria-label={need.coverage_type.label}>
    <div class="lane total">
      <div class="two-lines">
        <strong>{need.coverage_type.label}</strong><small>"{need.amount} required"</small>
      </div>
      <div class="track axis">
        for tick in axis.ticks(whole) {
          <span class="tick" style.left="{position(whole, tick.day)}%">{tick.label}</span>
        }
      </div>
      <div class="track">
        <CoverageBar need={need} whole={whole}/>
        if whole.has(today.day) {
          middle = position(whole, today.day) + 50.0 / F64(whole.count())
          <div class="today" style.left="{middle}%"><span>"Today"</span></div>
        }
      </div>
    </div>
    for policy in in_lane_order(policies) { <PolicyLane policy={policy} whole={whole}/> }
    if policies.is_empty() {
      <p class="muted no-policy">"No policy of this type touches these dates."</p>
    }
  </div>
}

// A strip for each type that the job requires.
pub view SmallTimeline(job: ListedJob) {
  <div class="strips">
    for need in job.needs {
      <CoverageBar need={need} whole={job.details.period.days()}/>
    }
  </div>
}

// Its height stands for the required amount, and each shortfall takes its share from the top.
view CoverageBar(need: Need, whole: Days) {
  live label = need.coverage_type.label

  <div
    class="coverage covered"
    role="img"
    aria-label="{@label} is short on {days_short(need.shortfalls)} of {day_count(whole.count())}"
  >
    for gap in need.shortfalls key gap.days.first {
      <div
        class="gap hatched"
        style.left="{position(whole, gap.days.first)}%"
        style.width="{width(whole, gap.days)}%"
        style.height="{100.0 * F64(gap.missing) / F64(need.amount.dollars)}%"
        data-tip="{date_range(gap.days)}: {dollars(gap.missing)} of {@label} missing"
        data-amount="−{dollars(gap.missing)}"
      ></div>
    }
  </div>
}

view PolicyLane(policy: ListedPolicy, whole: Days) {
  live own = policy.terms.period.days().shared_with(whole)
  live counted = policy.counted?.shared_with(whole)

  <div class="lane policy">
    <div class="two-lines">
      <a href="/policies/{policy.id}">
        <Icon name={if policy.underlying is none { icons.shield } else { icons.umbrella }}/>
        "{policy.terms.number} · {policy.terms.limit}"
      </a>
      <small>
        {caption(policy, is_cut_short: @counted != @own?.cut_after(policy.cancelled_after))}
      </small>
      if policy.cancelled_after is some(day) {
        <small class="danger">{wording.cancellation(day)}</small>
      }
    </div>
    <div class="track">
      if @own is some(own) {
        <div
          class="bar dashed"
          style.left="{position(whole, own.first)}%"
          style.width="{width(whole, own)}%"
          data-tip="Runs {date_range(policy.terms.period.days())}"
        ></div>
      }
      if @counted is some(counted) and policy.counted is some(in_all) {
        <div
          class="bar solid"
          style.left="{position(whole, counted.first)}%"
          style.width="{width(whole, counted)}%"
          data-tip="Counts {date_range(in_all)}"
        ></div>
      }
    </div>
  </div>
}

// Says why a policy doesn't count on all of its uncancelled days, or else what it is.
fn caption(policy: ListedPolicy, is_cut_short: Bool) -> Text {
  match counting_of(policy) {
    :waiting => PolicyStatus.waiting.label
    :sent_back(_) => PolicyStatus.sent_back.label
    :needs_underlying(underlying) => "Needs {underlying.number} verified"
    :ordinary(_) => policy.terms.insurer
    :umbrella(underlying, _) if is_cut_short =>
      "Only while {underlying.number} {if underlying.is_cancelled { "counts" } else { "runs" }}"
    :umbrella(underlying, _) => "Umbrella over {underlying.number}"
  }
}

// Ordinary policies come first, by date, so that a renewal is next to what it renews.
fn in_lane_order(policies: [ListedPolicy]) -> List<ListedPolicy> {
  policies.sorted_by(policy => (policy.underlying is not none, policy.terms.period.days().first))
}
