// The jobs that a policy touches, and what verifying it would do for each.
import ../../src/jobs { Effect }
import ../../src/shortfalls { Shortfall }
import ./standing { days_short }
import ./wording

pub view Effects(effects: List<Effect>, is_verified: Bool) {
  <section>
    <h2>"Jobs in these dates"</h2>
    if effects.is_empty() { <p class="empty">"No job shares a day with this policy."</p> }
    <ul class="list effects">
      for effect in effects key effect.job.id {
        <li>
          <div>
            <p><a href="/jobs/{effect.job.id}">{effect.job.details.name}</a></p>
            <p class="muted">"Now: {summary(effect.job.shortfalls)}"</p>
            if not is_verified {
              <p class.success={effect.once_verified.is_empty()}>
                "Once verified: {summary(effect.once_verified)}"
              </p>
            }
          </div>
        </li>
      }
    </ul>
  </section>
}

fn summary(gaps: [Shortfall]) -> Text {
  worst = gaps.map(gap => gap.missing).max() else return "fully covered"
  "{wording.day_count(days_short(gaps))} short, by up to {wording.dollars(worst)}"
}
