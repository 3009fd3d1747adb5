// What the roles are called, and the question that comes before a person's role changes.
import widgets/dialog
import ../../src/people { Person }
import ../../src/roles { Role }

pub table role_label(role: Role) -> Str {
  :member => "Subcontractor"
  :staff  => "Office"
  :admin  => "Admin"
}

table rights_of(role: Role) -> Str {
  :member => "A subcontractor's people see only their own company's jobs, and submit its policies, once they're linked to it."
  :staff  => "The office sees every subcontractor's jobs and policies, and verifies policies."
  :admin  => "An admin sees every subcontractor's jobs and policies, verifies policies and gives out roles. They can demote or disable any other admin, including you."
}

pub fn confirm_role(person: Person, role: Role) -> Bool {
  leaving = person.employer.map(it => " {person.name} will no longer work for {it.name}.") else ""
  await dialog.confirm(
    "Change the role of {person.name} ({person.email}) to {role_label(role)}?",
    detail: "{rights_of(role)}{leaving}",
    accept: "Change the role",
    is_destructive: true,
  )
}
