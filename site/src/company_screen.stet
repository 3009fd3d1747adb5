// The office's view of one subcontractor.
import icons { Icon }
import ../../src/companies { CompanyRef }
import ../../src/jobs
import ../../src/people { Person }
import ../../src/policies
import ./company_forms { EditCompanyDialog }
import ./job_forms { NewJobDialog }
import ./job_table { JobTable }
import ./layout { Shell }
import ./people_forms { InviteDialog }
import ./people_screen { Identity }
import ./policy_forms { SubmitButton }
import ./policy_table { PolicyTable }

view CompanyScreen(id: Text) at "/subcontractors/{id}" in Shell {
  live details = await Server.companies.one(id)
  live their_jobs = await Server.jobs.of_company(id)
  live their_policies = await Server.policies.of_company(id)
  live everyone = await Server.people.list()
  live company = CompanyRef { id, name: @details.name }
  var is_editing = false
  var is_adding_job = false

  <title>{@details.name}</title>
  <header>
    <hgroup><h1>{@details.name}</h1><p>{@details.trade}</p></hgroup>
    <div class="row">
      <button on.click={@is_editing = true}><Icon name={icons.pencil}/>"Edit"</button>
      <button on.click={@is_adding_job = true}><Icon name={icons.plus}/>"Add a job"</button>
      <SubmitButton company={@company}/>
    </div>
  </header>
  <section>
    <h2>"Their jobs"</h2>
    <JobTable jobs={@their_jobs} shows_company={false} empty="They have no jobs yet."/>
  </section>
  <section>
    <h2>"Their policies"</h2>
    <PolicyTable policies={@their_policies} shows_company={false}/>
  </section>
  <Contacts company={@company} everyone={@everyone}/>
  if @is_editing {
    <EditCompanyDialog id={id} details={@details} on.close={@is_editing = false}/>
  }
  if @is_adding_job {
    <NewJobDialog company={@company} on.close={@is_adding_job = false}/>
  }
}

view Contacts(company: CompanyRef, everyone: List<Person>) {
  live contacts = everyone.filter(person => person.employer?.id == company.id)
  var is_inviting = false

  <section>
    <header>
      <h2>"Their people"</h2>
      <button on.click={@is_inviting = true}><Icon name={icons.plus}/>"Invite someone"</button>
    </header>
    if @contacts.is_empty() {
      <p class="empty">"Invite someone there, and they can submit their own policies."</p>
    }
    <ul class="list">
      for person in @contacts { <li><Identity person={person}/></li> }
    </ul>
  </section>
  if @is_inviting {
    <InviteDialog
      everyone={everyone}
      may_give_roles={false}
      company={company}
      on.close={@is_inviting = false}
    />
  }
}
