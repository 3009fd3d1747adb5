// Short ways for tests to write values.
import calls
import time
import unicode
import ../share/amount { Amount, Dollars }
import ../share/period { Day, Period }
import ../share/requirements { Requirements }
import ../share/terms { Kind, Terms }
import ./jobs { JobDetails }

pub const million = 1_000_000
pub const all_year = "2027-01-01 2027-12-31"

pub fn day(text: Str) -> Day { time.Date.parse(text) else panic("not a date") }

// Reads a period such as "2027-03-01 2027-03-31".
pub fn period(text: Str) -> Period {
  dates = text.words().list().map(word => day(word))
  Period { first_day: dates[0], last_day: dates[1] }
}

pub fn terms_of(
  number: Str,
  dates: Str,
  limit: Dollars,
  kind: Kind = :ordinary(:general),
) -> Terms {
  Terms {
    insurer: "Granite",
    number,
    kind,
    period: period(dates),
    limit: Amount { dollars: limit },
  }
}

pub fn umbrella_over(id: Str, number: Str = "UM-1") -> Terms {
  terms_of(number, all_year, 2_000_000, :umbrella(id))
}

pub fn job_for(
  company_id: Str,
  name: Str,
  dates: Str,
  general: Dollars? = none,
  auto: Dollars? = none,
  workers: Dollars? = none,
  professional: Dollars? = none,
) -> JobDetails {
  required = Requirements {
    general: general.map(dollars => Amount { dollars }),
    auto: auto.map(dollars => Amount { dollars }),
    workers: workers.map(dollars => Amount { dollars }),
    professional: professional.map(dollars => Amount { dollars }),
  }

  JobDetails { name, site: "", company_id, period: period(dates), required }
}

pub fn upload_of(contents: [u8], name: Str) -> calls.Upload<10_000_000> {
  calls.Upload { client_file_name: name, client_content_type: "application/pdf", bytes: contents }
}

pub fn contents_of(name: Str) -> Text { "%PDF-1.4 This is {name}." }

// Pairs of spellings that a reader would take for one name, from all of Unicode.
pub fn look_alikes() -> List<(Text, Text)> {
  var pairs: List<(Text, Text)> = [("Zurich", "Zürich"), ("IPEK", "İpek")]
  for property in [
    "Default_Ignorable_Code_Point", "White_Space", "Control", "Punctuation", "Symbol",
  ] {
    for extra in characters_with(property) { pairs.push(("AZ", "A{extra}Z")) }
  }

  for apostrophe in "ʹʻʼʽʾʿˈˊ\u{02cb}".chars { pairs.push(("A'Z", "A{apostrophe}Z")) }

  // These are the letters and digits that have a plainer form, such as the wide and the bold ones.
  for styled in characters_with("Letter") + characters_with("Decimal_Number") {
    plain = unicode.nfkc("{styled}")
    if plain != "{styled}" { pairs.push(("A{plain}Z", "A{styled}Z")) }
  }

  pairs
}

pub fn characters_with(property: Str) -> List<Char> {
  var found = List<Char>()
  for range in (unicode.property_ranges(property) else panic("not a property")).chunks(2) {
    for code in range[0]..=range[1] { found.push(Char(code)) }
  }

  found
}
