// The forms for a subcontractor's details, and a field that picks one.
import editing { Draft }
import text_search
import widgets/combobox { Option }
import widgets/dialog { Dialog }
import ../../src/companies { CompanyDetails, CompanyRef }
import ./form_parts { Field, FormButtons }

pub view NewCompanyDialog(on.close) {
  var draft = Draft<CompanyDetails>.blank()

  <Dialog aria-label="New subcontractor" on.close={on.close()}>
    <form
      edits={edit @draft}
      key={1}
      on.submit={
        _ = await Server.companies.add(form)
        on.close()
      }
    >
      <h2>"New subcontractor"</h2>
      <CompanyFields company={edit @draft}/>
      <FormButtons submit="Add" on.cancel={on.close()}/>
    </form>
  </Dialog>
}

pub view EditCompanyDialog(id: Text, details: CompanyDetails, on.close) {
  var draft = Draft.of(details)

  <Dialog aria-label="Edit the subcontractor" on.close={on.close()}>
    <form
      edits={edit @draft}
      key={id}
      on.submit={
        await Server.companies.update(id, form)
        on.close()
      }
    >
      <h2>"Edit the subcontractor"</h2>
      <CompanyFields company={edit @draft}/>
      <FormButtons submit="Save" on.cancel={on.close()}/>
    </form>
  </Dialog>
}

view CompanyFields(edit company: Draft<CompanyDetails>) {
  <Field label="Company name" value={edit @company.name} required autofocus/>
  <Field label="Trade" value={edit @company.trade} placeholder="Roofing, electrical, concrete…"/>
}

// `saved` is the company that the form starts with.
pub view CompanyPicker(label: Str, edit company_id: Draft<Text?>, saved: CompanyRef? = none) {
  var search = ""
  live all = Server.companies.list()
  live options = @all.map(listed => {
    listed
      .filter(company => text_search.contains(company.name, @search))
      .map(company => Option { value: company.id, label: company.name })
  })

  <div>
    <label>
      {label}
      <combobox.SelectField
        value={edit @company_id}
        options={@options}
        saved={saved.map(company => Option { value: company.id, label: company.name })}
        placeholder="Search the subcontractors"
        no_options="None found. Add them under Subcontractors."
        on.search={@search = value}
      />
    </label>
  </div>
}
