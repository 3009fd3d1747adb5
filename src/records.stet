// The rows that the server saves, and their indexes. A form shows the message after each `where`.
import unicode
import server/backend_uploads { SavedFile }
import server/private_rows { Private }
import server/store
import ../share/amount { Amount }
import ../share/coverage_type { CoverageType }
import ../share/period { Day, Period }
import ../share/requirements { Requirements }
import ../share/terms { Reason, Review, Terms }
import ./coverage { Insurance }

pub type Name = Text
  where not it.is_blank() and it.char_count() <= 100, "Enter a name of up to 100 characters."

pub type Trade = Text where it.char_count() <= 60, "Keep the trade to 60 characters."

// A subcontractor. It can have jobs and policies before any of its people has an account.
pub data Company { name: Name, trade: Trade }

pub data CompanyIndexes { name: store.Index<Text> }

pub CompanyIndexes is store.Indexes<Text, Company> {
  fn add_keys(edit self, _id: Text, company: Company) {
    @name.add_unique(unicode.name_key(company.name))
  }
}

pub type Site = Text where it.char_count() <= 200, "Keep the site to 200 characters."

pub data Job { name: Name, site: Site, period: Period, required: Requirements }

pub Job is store.Row {
  version = 2

  fn upgrade(take old: JobV1) -> Job {
    required = Requirements { general: old.required }
    Job { name: old.name, site: old.site, period: old.period, required }
  }
}

// As it was saved before there were types of coverage.
pub data JobV1 { name: Name, site: Site, period: Period, required: Amount }

pub JobV1 is store.Row

pub data JobIndexes { company: store.Index<Text> }

pub JobIndexes is store.Indexes<Text, Private<Job>> {
  fn add_keys(edit self, _id: Text, stored: Private<Job>) { @company.add(stored.owner) }
}

// `revision` goes up with each change. `was_verified` stays true through later edits.
// `cancelled_after` is the last covered day of a policy that its insurer has cancelled.
// `earlier_certificates` were verified and then replaced. The oldest comes first.
pub data Policy {
  terms: Terms,
  certificate: SavedFile? = none,
  review: Review = :waiting,
  was_verified: Bool = false,
  revision: Int = 1,
  cancelled_after: Day? = none,
  earlier_certificates: List<SavedFile> = [],
} where was_verified or review is not :verified

pub fn Policy.insurance(self) -> Insurance {
  Insurance { terms: @terms, is_verified: @review is :verified, cancelled_after: @cancelled_after }
}

pub data PolicyIndexes { company: store.Index<Text>, underlying: store.Index<Text> }

pub PolicyIndexes is store.Indexes<Text, Private<Policy>> {
  fn add_keys(edit self, _id: Text, stored: Private<Policy>) {
    @company.add(stored.owner)
    if stored.read_for_index(@underlying).terms.kind is :umbrella(id) { @underlying.add(id) }
  }
}

// What an entry in a policy's history says. The names of its cases are saved and sent.
pub type PolicyChange =
  | submitted
  | edited(was: Terms, now: Terms)
  | attached(file_name: Text)
  | verified
  | sent_back(Reason)
  // The policy under this umbrella got another insurer, number or type, so despite its name this
  // includes a new type alone. These are that policy's terms.
  | underlying_renamed(was: Terms, now: Terms)
  // An edit that gave it another type, which an umbrella's terms wouldn't show.
  | retyped(was: Terms, now: Terms, was_type: CoverageType, now_type: CoverageType)
  // These are last covered days. `was` is none unless the day was changed.
  | cancelled(was: Day?, now: Day)
  | cancellation_withdrawn(was: Day)

pub data Event { at: Moment, author_id: Text, change: PolicyChange }

// This opens any company's row, so it's only for claims and for the rules on saved data. A claim in
// main.stet keeps other code from using it.
pub fn inside<T: Copy + Owned>(row: Private<T>) -> T {
  row.read(private_rows.read_as(row.owner)) else panic("that's the row's own owner")
}
