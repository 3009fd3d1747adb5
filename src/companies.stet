// The subcontractors, whose records the office keeps.
import calls { Edit }
import server/backend { Tx, User }
import ./access
import ./records { Company, Name, Trade }
import ./spelling
import ./state { State }

pub data CompanyRef { id: Text, name: Text }
pub data CompanyDetails { name: Name, trade: Trade }
pub data ListedCompany { key id: Text, name: Name, trade: Trade }

export query list(user: User, db: State) -> List<ListedCompany> {
  access.check_office(user)
  db.companies.all_by(it => it.name).map(row => {
    Company { name, trade } = row.value()
    ListedCompany { id: row.key(), name, trade }
  })
}

export query one(user: User, db: State, id: Text) -> CompanyDetails {
  access.check_office(user)
  Company { name, trade } = find(db, id)
  CompanyDetails { name, trade }
}

export mutation add(user: User, edit db: State, edit tx: Tx, details: CompanyDetails) -> Text {
  access.check_office(user)
  id = tx.new_id()
  save(edit db, id, details)
  id
}

export mutation update(
  user: User,
  edit db: State,
  id: Text,
  change: Edit<CompanyDetails>,
) -> CompanyDetails {
  access.check_office(user)
  Company { name, trade } = find(db, id)
  details = change.over(CompanyDetails { name, trade })
  save(edit db, id, details)
  details
}

pub fn ref_to(db: State, id: Str) -> CompanyRef {
  company = db.companies.get(id) else panic("a company is never removed")
  CompanyRef { id, name: company.name }
}

pub fn employer_of(db: State, user_id: Str) -> CompanyRef? {
  ref_to(db, try db.employers.get(user_id))
}

pub fn find(db: State, id: Str) -> Company {
  db.companies.get(id) else fail calls.not_found("That subcontractor isn't on file.")
}

fn save(edit db: State, id: Str, details: CompanyDetails) {
  // An earlier release may have saved two that are alike, and each can keep its name.
  if db.companies.get(id)?.name != details.name and has_namesake(db, id, details.name) {
    fail calls.invalid("There's already a subcontractor with that name.", field: "name")
  }

  db.companies.put(id, Company { name: details.name, trade: details.trade })
}

fn has_namesake(db: State, id: Str, name: Str) -> Bool {
  wanted = spelling.key_of(name)
  db.companies.all()
    .to_list()
    .any(((other_id, other)) => other_id != id and spelling.key_of(other.name) == wanted)
}
