// Policies add up, so one that was entered twice would hide a shortfall.
import unicode
import ../share/terms { Terms }
import ./coverage { Insurance }

pub const refusal = "That insurer and number are already on file for some of these days. Edit that policy instead, or if this is its renewal, start it the day after that one's last day."

// Whether two entries with the same insurer and number would count on the same day, if all were
// verified. So a renewal may keep its number, and an umbrella may be entered over each of two
// policies that follow one another.
pub fn has_any(terms_by_id: Map<Text, Terms>) -> Bool {
  var portfolio = coverage.Portfolio()
  for id, terms in terms_by_id { portfolio[id] = Insurance { terms, is_verified: true } }

  var entries = portfolio.values().filter_map(policy => {
    days = try coverage.counted_days(portfolio, policy)
    (identity(policy.terms), days)
  })

  entries.sort_by(((name, days)) => (name, days.first))
  for i in 1..entries.size {
    ((earlier_name, earlier_days), (name, days)) = (entries[i - 1], entries[i])
    if name == earlier_name and days.first <= earlier_days.last { return true }
  }

  false
}

fn identity(terms: Terms) -> (Text, Text) { (plain(terms.insurer), plain(terms.number)) }

// Only letters and digits matter, so "GL-204 17" and "gl20417" are the same number.
fn plain(text: Str) -> Text {
  var key = ""
  for character in unicode.name_key(text).chars {
    if unicode.is_word_char(character) { key.push_char(character) }
  }

  key
}
