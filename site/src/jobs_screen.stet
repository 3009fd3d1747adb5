// The first screen: the jobs that the user may see, with the most urgent first.
import icons { Icon }
import widgets/tabs { Tabs }
import ../../src/account { Me }
import ../../src/jobs
import ../../src/policies { ListedPolicy }
import ./job_forms { NewJobDialog }
import ./job_table { JobTable }
import ./layout { Shell }
import ./standing { Standing, gaps_of, is_finished, standing_of }
import ./today
import ./unlinked { NotLinked, is_unlinked }

table Shelf | label: Str             | empty: Str {
  current   | "Current and upcoming" | "No jobs are under way or coming up."
  finished  | "Finished"             | "No jobs have finished yet."
}

view JobsScreen(edit show: Shelf = :current) at "/" in Shell {
  live me = await Server.account.me()
  live all = await Server.jobs.list()
  live duplicates = await Server.policies.entered_twice()
  live current = @all.filter(job => not is_finished(job, today.day))
  live finished = @all.filter(job => is_finished(job, today.day))
  var is_adding = false

  <title>"Jobs"</title>
  <header>
    <hgroup>
      <h1>"Jobs"</h1>
      <p>{@me.employer?.name else "Each job's insurance, day by day."}</p>
    </hgroup>
    if @me.is_office {
      <button class="primary" on.click={@is_adding = true}>
        <Icon name={icons.plus}/>"Add a job"
      </button>
    }
  </header>
  if is_unlinked(@me) {
    <NotLinked things="jobs" opening="You've joined."/>
    return
  }

  for policy in @duplicates { <DuplicateWarning policy={policy}/> }
  <NextStep me={@me} has_jobs={not @all.is_empty()}/>
  <Totals standings={@current.map(job => standing_of(gaps_of(job), today.day))}/>
  <Tabs
    id="jobs"
    aria-label="Which jobs"
    items={Shelf.all}
    selected={@show}
    on.select={@show = value}
  >
    view label(shelf) { {shelf.label} }
  </Tabs>
  <tabs.Panel id="jobs">
    <JobTable
      jobs={if @show is :current { @current } else { @finished }}
      shows_company={@me.is_office}
      empty={@show.empty}
    />
  </tabs.Panel>
  if @is_adding { <NewJobDialog on.close={@is_adding = false}/> }
}

view DuplicateWarning(policy: ListedPolicy) {
  <p class="alert danger">
    <span>
      <a href="/policies/{policy.id}">"{policy.company.name}'s {policy.terms.number}"</a>
      " is on file twice as {policy.coverage_type.label}, which can hide a shortfall. Delete or correct one entry."
    </span>
  </p>
}

view NextStep(me: Me, has_jobs: Bool) {
  if me.policies_to_do > 0 {
    count = me.policies_to_do.with_noun("policy", "policies")
    <p class="alert warning">
      <a href="/policies">
        if me.is_office { "{count} to review" } else { "The office sent back {count}" }
      </a>
    </p>
  } else if me.is_office and not has_jobs {
    <p class="alert primary">
      <span>
        "To begin, "
        <a href="/subcontractors">"add your subcontractors"</a>
        ". Then add their jobs here."
      </span>
    </p>
  }
}

view Totals(standings: List<Standing>) {
  <dl class="stats">
    for standing in Standing.all key standing {
      count = standings.count(it => it == standing)
      <div>
        <dt>{standing.label}</dt>
        <dd class={if count > 0 { standing.tone } else { "muted" }}>
          "{count}"
        </dd>
      </div>
    }
  </dl>
}
