// The office's list of accounts. For anyone else the query is refused, and they get the error page.
import fields
import icons { Icon }
import extra/data_table { DataTable, column }
import widgets/menus { Menu, MenuItem }
import ../../src/account
import ../../src/people { Person }
import ../../src/roles { Role }
import ./layout { Shell }
import ./people_forms { EmployerDialog, InviteDialog }
import ./role_change { confirm_role, role_label }

data PersonRow { id: Text, name: Text, email: Text, role: Text, company: Text }

PersonRow is fields.Fields

fn PersonRow.new(person: Person) -> PersonRow {
  Person { id, name, email, role, employer, .. } = person
  PersonRow { id, name, email, role: role_label(role), company: employer?.name else "" }
}

view PeopleScreen() at "/people" in Shell {
  live everyone = await Server.people.list()
  live me = await Server.account.me()
  live by_id = Map.of(@everyone, person => (person.id, person))
  live columns = [
    column("name", "Name", also_shows: ["email"]),
    column("role", "Role", filter: true),
    column("company", "Works for"),
    data_table.actions_column("Changes"),
  ]
  live table = data_table.table(
    @everyone.map(person => PersonRow(person)),
    row => row.id,
    @columns,
    default_sort: "name",
  )
  var is_inviting = false
  var linking_id = ""

  <title>"People"</title>
  <header>
    <hgroup>
      <h1>"People"</h1>
      <p>"A subcontractor's people see only the company that they're linked to."</p>
    </hgroup>
    <button class="primary" on.click={@is_inviting = true}>
      <Icon name={icons.plus}/>"Invite someone"
    </button>
  </header>
  <DataTable table={@table} label="People">
    view cell(row, field) {
      if @by_id.get(row.id) is some(person) {
        match field {
          "name" => <Identity person={person}/>
          "company" if person.role is :member and person.employer is none => {
            <button
              class="small"
              aria-label="Link {row.name} to a company"
              on.click={@linking_id = row.id}
            >
              "Link to a company"
            </button>
          }
          "actions" => if person.may_change {
            <PersonMenu person={person} is_admin={@me.is_admin} on.link={@linking_id = row.id}/>
          }
          else => "{@table.cell_text(row, field)}"
        }
      }
    }
  </DataTable>
  if @is_inviting {
    <InviteDialog
      everyone={@everyone}
      may_give_roles={@me.is_admin}
      on.close={@is_inviting = false}
    />
  }
  if @by_id.get(@linking_id) is some(person) {
    <EmployerDialog person={person} on.close={@linking_id = ""}/>
  }
}

pub view Identity(person: Person) {
  <div class="two-lines">
    <span>
      "{person.name} "
      if person.is_invited { <span class="badge">"Invited"</span> }
      if person.is_disabled { <span class="badge danger">"Disabled"</span> }
    </span>
    <small>{person.email}</small>
  </div>
}

fn change_role(person: Person, role: Role) {
  if await confirm_role(person, role) { await Server.people.set_role(person.id, role) }
}

view PersonMenu(person: Person, is_admin: Bool, on.link) {
  <Menu class="ghost icon" aria-label="Change {person.email}">
    view label() { <Icon name={icons.ellipsis}/> }
    if person.employer is not none { <MenuItem on.click={on.link()}>"Change company"</MenuItem> }
    for role in Role.all.filter(it => is_admin and it != person.role) key role {
      <MenuItem on.click={await change_role(person, role)}>
        "Change role to {role_label(role)}"
      </MenuItem>
    }
    <MenuItem on.click={await Server.people.set_disabled(person.id, not person.is_disabled)}>
      if person.is_disabled { "Enable" } else { "Disable" }
    </MenuItem>
    if person.is_invited {
      <MenuItem on.click={await Server.people.withdraw(person.id)}>
        "Withdraw the invitation"
      </MenuItem>
    }
  </Menu>
}
