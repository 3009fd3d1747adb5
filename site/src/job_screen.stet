// One job: its timeline, and every stretch of days that falls short.
import calls
import icons { Icon }
import router
import widgets/dialog
import ../../src/account
import ../../src/jobs { ListedJob, SavedJob }
import ./company_link { CompanyLink }
import ./gap_table { GapTable }
import ./job_forms { EditJobDialog }
import ./layout { Shell }
import ./policy_forms { SubmitButton }
import ./required_amounts { RequiredAmounts }
import ./standing { StandingBadge, days_short, gaps_of, most_missing, standing_of }
import ./timeline { Timeline }
import ./today
import ./wording { dollars }

view JobScreen(id: Text) at "/jobs/{id}" in Shell {
  live me = await Server.account.me()
  live page = await Server.jobs.one(id)
  live job = @page.job

  <title>{@job.details.name}</title>
  <header>
    <hgroup>
      <h1>
        "{@job.details.name} "<StandingBadge standing={standing_of(gaps_of(@job), today.day)}/>
      </h1>
      <p>
        <CompanyLink company={@job.company} is_office={@me.is_office}/>
        if not @job.details.site.is_blank() { " · {@job.details.site}" }
        " · {wording.date_range(@job.details.period.days())}"
      </p>
    </hgroup>
    if @me.is_office { <OfficeButtons job={@job}/> } else { <SubmitButton company={@job.company}/> }
  </header>
  <Figures job={@job}/>
  <section>
    <h2>"Timeline"</h2>
    <Timeline job={@job} policies={@page.policies}/>
  </section>
  <section>
    <h2>"Days that fall short"</h2>
    if gaps_of(@job).is_empty() {
      <p class="alert success">"None. Verified policies cover every day of this job."</p>
    } else {
      <GapTable job={@job}/>
    }
  </section>
}

view Figures(job: ListedJob) {
  live worst = most_missing(job)

  <dl class="stats job-figures">
    <div class="required"><dt>"Required"</dt><dd><RequiredAmounts job={job}/></dd></div>
    <div><dt>"Days on the job"</dt><dd>{job.details.period.days().count().with_commas()}</dd></div>
    <div>
      <dt>"Days short"</dt>
      <dd class.danger={@worst is not none}>{days_short(gaps_of(job)).with_commas()}</dd>
    </div>
    <div class="most-missing">
      <dt>"Most missing"</dt>
      if @worst is some((missing, coverage_type)) {
        <dd class="danger">{dollars(missing)}</dd><dd>{coverage_type.label}</dd>
      } else {
        <dd>{dollars(0)}</dd>
      }
    </div>
  </dl>
}

view OfficeButtons(job: ListedJob) {
  live decision = calls.deciding_on(SavedJob { id: job.id, details: job.details })
  var is_editing = false

  <div class="row">
    <button on.click={@is_editing = true}><Icon name={icons.pencil}/>"Edit"</button>
    <button
      class="ghost"
      on.click={
        if await dialog.confirm(
          "Delete {job.details.name}?",
          accept: "Delete the job",
          is_destructive: true,
        ) {
          await Server.jobs.delete(@decision.seen)
          router.push("/")
        }
      }
    >
      "Delete"
    </button>
  </div>
  if @is_editing {
    <EditJobDialog job={job} on.close={@is_editing = false}/>
  }
}
