import ../../src/companies { CompanyRef }

// Only the office has a screen for each subcontractor, so anyone else gets just the name.
pub view CompanyLink(company: CompanyRef, is_office: Bool) {
  if is_office {
    <a href="/subcontractors/{company.id}">{company.name}</a>
  } else {
    "{company.name}"
  }
}
