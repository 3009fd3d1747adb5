// The office's forms for a job.
import editing { Draft }
import router
import widgets/dialog { Dialog }
import ../../share/amount { Amount }
import ../../share/coverage_type { CoverageType }
import ../../src/jobs { JobDetails, ListedJob }
import ./company_forms { CompanyPicker }
import ./form_parts { Field, FormButtons, PeriodFields }
import ../../src/companies { CompanyRef }

pub view NewJobDialog(company: CompanyRef? = none, on.close) {
  var draft = Draft<JobDetails>.blank().preset((edit new) => new.company_id.set(company?.id))

  <Dialog aria-label="New job" on.close={on.close()}>
    <form
      edits={edit @draft}
      key={1}
      on.submit={
        id = await Server.jobs.add(form)
        router.push("/jobs/{id}")
      }
    >
      <h2>"New job"</h2>
      <JobFields job={edit @draft} company={company}/>
      <FormButtons submit="Add" on.cancel={on.close()}/>
    </form>
  </Dialog>
}

pub view EditJobDialog(job: ListedJob, on.close) {
  var draft = Draft.of(job.details)

  <Dialog aria-label="Edit the job" on.close={on.close()}>
    <form
      edits={edit @draft}
      key={job.id}
      on.submit={
        await Server.jobs.update(job.id, form)
        on.close()
      }
    >
      <h2>"Edit the job"</h2>
      <JobFields job={edit @draft} company={job.company}/>
      <FormButtons submit="Save" on.cancel={on.close()}/>
    </form>
  </Dialog>
}

view JobFields(edit job: Draft<JobDetails>, company: CompanyRef?) {
  <Field label="Job name" value={edit @job.name} required autofocus/>
  <Field label="Site" value={edit @job.site} placeholder="Address or project, if you like"/>
  <CompanyPicker label="Done by" company_id={edit @job.company_id} saved={company}/>
  <PeriodFields period={edit @job.period}/>
  <fieldset>
    <legend>"Required coverage"</legend>
    <small class="muted">"In whole dollars. Leave a type blank if it isn't required."</small>
    <div class="amount-fields">
      <RequiredField coverage_type={:general} amount={edit @job.required.general}/>
      <RequiredField coverage_type={:auto} amount={edit @job.required.auto}/>
      <RequiredField coverage_type={:workers} amount={edit @job.required.workers}/>
      <RequiredField coverage_type={:professional} amount={edit @job.required.professional}/>
    </div>
  </fieldset>
}

view RequiredField(coverage_type: CoverageType, edit amount: Draft<Amount?>) {
  <Field
    label={coverage_type.label}
    value={edit @amount}
    inputmode="numeric"
    placeholder="Not required"
  />
}
