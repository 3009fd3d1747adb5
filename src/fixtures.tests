// Short ways for tests to write values.
import time
import ../share/amount { Amount, Dollars }
import ../share/period { Period }
import ../share/terms { Kind, Terms }

pub const all_year = "2027-01-01 2027-12-31"

// Reads a period such as "2027-03-01 2027-03-31".
pub fn period(text: Str) -> Period {
  dates = text.words().list().map(word => time.Date.parse(word) else panic("not a date"))
  Period { first_day: dates[0], last_day: dates[1] }
}

pub fn terms_of(number: Str, dates: Str, limit: Dollars, kind: Kind = :ordinary) -> Terms {
  Terms {
    insurer: "Granite",
    number,
    kind,
    period: period(dates),
    limit: Amount { dollars: limit },
  }
}
