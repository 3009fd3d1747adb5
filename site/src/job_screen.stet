// One job: its timeline, and every stretch of days that falls short.
import calls
import icons { Icon }
import router
import widgets/dialog
import ../../src/account
import ../../src/jobs { ListedJob, SavedJob }
import ./company_link { CompanyLink }
import ./gap_table { GapTable }
import ./job_forms { EditJobDialog }
import ./layout { Shell }
import ./policy_forms { SubmitButton }
import ./standing { StandingBadge, days_short, standing_of }
import ./timeline { Timeline }
import ./today
import ./wording { dollars }

view JobScreen(id: Text) at "/jobs/{id}" in Shell {
  live me = await Server.account.me()
  live page = await Server.jobs.one(id)
  live job = @page.job

  <title>{@job.details.name}</title>
  <header>
    <hgroup>
      <h1>
        "{@job.details.name} "<StandingBadge standing={standing_of(@job.shortfalls, today.day)}/>
      </h1>
      <p>
        <CompanyLink company={@job.company} is_office={@me.is_office}/>
        if not @job.details.site.is_blank() { " · {@job.details.site}" }
        " · {wording.date_range(@job.details.period.days())}"
      </p>
    </hgroup>
    if @me.is_office { <OfficeButtons job={@job}/> } else { <SubmitButton company={@job.company}/> }
  </header>
  <Figures job={@job}/>
  <section>
    <h2>"Timeline"</h2>
    <Timeline job={@job} policies={@page.policies}/>
  </section>
  <section>
    <h2>"Days that fall short"</h2>
    if @job.shortfalls.is_empty() {
      <p class="alert success">"None. Verified policies cover every day of this job."</p>
    } else {
      <GapTable job={@job}/>
    }
  </section>
}

view Figures(job: ListedJob) {
  live worst = job.shortfalls.map(gap => gap.missing).max() else 0

  <dl class="stats">
    <div><dt>"Required"</dt><dd>"{job.details.required}"</dd></div>
    <div><dt>"Days on the job"</dt><dd>{job.details.period.days().count().with_commas()}</dd></div>
    <div>
      <dt>"Days short"</dt>
      <dd class.danger={@worst > 0}>{days_short(job.shortfalls).with_commas()}</dd>
    </div>
    <div><dt>"Most missing"</dt><dd class.danger={@worst > 0}>{dollars(@worst)}</dd></div>
  </dl>
}

view OfficeButtons(job: ListedJob) {
  live decision = calls.deciding_on(SavedJob { id: job.id, details: job.details })
  var is_editing = false

  <div class="row">
    <button on.click={@is_editing = true}><Icon name={icons.pencil}/>"Edit"</button>
    <button
      class="ghost"
      on.click={
        if await dialog.confirm(
          "Delete {job.details.name}?",
          accept: "Delete the job",
          is_destructive: true,
        ) {
          await Server.jobs.delete(@decision.seen)
          router.push("/")
        }
      }
    >
      "Delete"
    </button>
  </div>
  if @is_editing {
    <EditJobDialog job={job} on.close={@is_editing = false}/>
  }
}
