// What the server saves, and the rules that it follows. Rows are held in memory, and each change is
// synced to a log on disk before the reply is sent.
import unicode
import server/members
import server/saved_state
import server/store
import ./roles { Role }

// A form shows the message that follows each `where`.
pub type Name = Text
  where not it.is_blank() and it.char_count() <= 100, "Enter a name of up to 100 characters."

pub type Trade = Text where it.char_count() <= 60, "Keep the trade to 60 characters."

// A subcontractor. It can have jobs and policies before any of its people has an account.
pub data Company { name: Name, trade: Trade }

pub data CompanyIndexes { name: store.Index<Text> }

pub CompanyIndexes is store.Indexes<Text, Company> {
  fn add_keys(edit self, _id: Text, company: Company) {
    @name.add_unique(unicode.name_key(company.name))
  }
}

pub type State {
  // By user id. Show these to others, and not email addresses.
  pub names: store.Table<Text, Name> = store.Table(),
  pub companies: store.Table<Text, Company, store.InMemory, CompanyIndexes> = store.Table(),

  // The id of the company that each user works for, by user id.
  pub employers: store.Table<Text, Text> = store.Table(),
}

pub State is store.Tables

pub const database = saved_state.Database<State>.new()

// Users sign in with an email address that they've shown is theirs. Their session is in a cookie.
pub const store_options: saved_state.Options = saved_state.Options {
  members: members.Options {
    token_transport: :cookie,
    names: :confirmed_emails,
    // So that an admin who leaves can be removed by another. Any admin can then demote or disable
    // the rest, so say that in your README.
    top_role: Role.admin.rank(),
  },
}

pub State is saved_state.Stored {
  keeps_members = true
  keeps_jobs = true
  staff_role = Role.staff.rank()  // The lowest rank for an export that takes `Staff`.

  // This runs after every change, whichever mutation, job or sign-up made it. If a rule is broken,
  // nothing is saved. Each one that has a `proved require` is also proved for every mutation.
  fn rules(before: State, after: State, edit tx: saved_state.Tx) {
    State { names, companies, employers } = after
    is_office = roles.is_office(tx.role)

    only_own_name = names.all_changes(before.names, (member_id, _, _) => member_id == tx.user_id)
    tx.guard_rule("only the office can set someone else's name", only_own_name or is_office)

    leaves_office_records = companies.all_changes(before.companies, (_, _, _) => false)
      and employers.all_changes(before.employers, (_, _, _) => false)
    kept_office_records = tx.keeps_rule(
      "only the office changes a subcontractor or who works for it",
      is_office or leaves_office_records,
    )
    proved require kept_office_records
  }
}
