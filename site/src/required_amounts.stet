// What a job requires, with a line for each type.
import ../../src/jobs { ListedJob }

pub view RequiredAmounts(job: ListedJob) {
  <div class="amounts">
    for need in job.needs {
      <div><small>{need.coverage_type.label}</small>" "<span>"{need.amount}"</span></div>
    }
  </div>
}
