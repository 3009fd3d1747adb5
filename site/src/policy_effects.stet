// The jobs that a policy touches, and what verifying it would do for each, in its own type.
import ../../src/jobs { Effect, Need }
import ../../share/coverage_type { CoverageType }
import ./standing { days_short }
import ./wording

pub view Effects(effects: List<Effect>, coverage_type: CoverageType, is_verified: Bool) {
  <section>
    <h2>"Jobs in these dates"</h2>
    if effects.is_empty() {
      <p class="empty">"No job in these dates requires {coverage_type.label}."</p>
    }
    <ul class="list effects">
      for effect in effects {
        <li>
          <div>
            <p><a href="/jobs/{effect.job_id}">{effect.job_name}</a></p>
            <p class="muted">"Now: {summary(effect.now)}"</p>
            if not is_verified {
              <p class.success={effect.once_verified.shortfalls.is_empty()}>
                "Once verified: {summary(effect.once_verified)}"
              </p>
            }
          </div>
        </li>
      }
    </ul>
  </section>
}

fn summary(need: Need) -> Text {
  (label, gaps) = (need.coverage_type.label, need.shortfalls)
  worst = gaps.map(gap => gap.missing).max() else return "{label} is fully covered"
  "{label} is {wording.day_count(days_short(gaps))} short, by up to {wording.dollars(worst)}"
}
