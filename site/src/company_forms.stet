// The forms for a subcontractor's details.
import editing { Draft }
import widgets/dialog { Dialog }
import ../../src/companies { CompanyDetails }
import ./layout { Field }

pub view NewCompanyDialog(on.close) {
  var draft = Draft<CompanyDetails>.blank()

  <Dialog aria-label="New subcontractor" on.close={on.close()}>
    <form
      edits={edit @draft}
      key={1}
      on.submit={
        _ = await Server.companies.add(form)
        on.close()
      }
    >
      <h2>"New subcontractor"</h2>
      <CompanyFields company={edit @draft}/>
      <footer>
        <button type="button" on.click={on.close()}>"Cancel"</button>
        <button class="primary">"Add"</button>
      </footer>
    </form>
  </Dialog>
}

view CompanyFields(edit company: Draft<CompanyDetails>) {
  <Field label="Company name" value={edit @company.name} required autofocus/>
  <Field label="Trade" value={edit @company.trade} placeholder="Roofing, electrical, concrete…"/>
}
