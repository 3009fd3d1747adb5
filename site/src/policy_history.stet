// What has happened to a policy. After an edit, it shows the office just what to check again.
import locale
import ../../share/coverage_type { CoverageType }
import ../../share/terms { Terms }
import ../../src/policies { HistoryEntry }
import ../../src/records { PolicyChange }

pub view History(entries: List<HistoryEntry>) {
  <section>
    <h2>"History"</h2>
    <ul class="list history">
      for i, entry in entries key entries.size - i {
        <li>
          <div>
            <p><strong>{entry.author}</strong>" {deed(entry.change)}"</p>
            for line in details(entry.change) { <p>{line}</p> }
            <small>{locale.date_time(entry.at)}</small>
          </div>
        </li>
      }
    </ul>
  </section>
}

table deed(change: PolicyChange) -> Str {
  :submitted                 => "submitted it"
  :edited(_, _)              => "edited it"
  :retyped(_, _, _, _)       => "edited it"
  :attached(_)               => "attached a certificate"
  :verified                  => "verified it"
  :sent_back(_)              => "sent it back"
  :underlying_renamed(_, _)  => "changed the policy under it"
  :cancelled(none, _)        => "recorded a cancellation"
  :cancelled(some(_), _)     => "changed the cancellation"
  :cancellation_withdrawn(_) => "withdrew the cancellation"
}

fn details(change: PolicyChange) -> List<Text> {
  match change {
    :submitted | :verified => []
    :edited(was, now) => differences(was, now)
    :retyped(was, now, was_type, now_type) =>
      [type_change(was_type, now_type)] + differences(was, now)
    :attached(file_name) => [file_name]
    :sent_back(reason) => ["“{reason}”"]
    :underlying_renamed(was, now) => underlying_differences(was, now)
    :cancelled(none, now) => ["Last covered day: {locale.date(now)}"]
    :cancelled(some(was), now) => ["Last covered day: {locale.date(was)} → {locale.date(now)}"]
    :cancellation_withdrawn(was) => ["The last covered day was {locale.date(was)}"]
  }
}

fn type_change(was: CoverageType, now: CoverageType) -> Text { "Type: {was.label} → {now.label}" }

fn underlying_differences(was: Terms, now: Terms) -> List<Text> {
  var lines = List<Text>()
  if (was.insurer, was.number) != (now.insurer, now.number) {
    lines.push("{was.insurer} {was.number} → {now.insurer} {now.number}")
  }

  if was.kind is :ordinary(one) and now.kind is :ordinary(other) and one != other {
    lines.push(type_change(one, other))
  }

  lines
}

fn differences(was: Terms, now: Terms) -> List<Text> {
  var lines = List<Text>()
  earlier = labeled(was)
  for i, (label, value) in labeled(now) {
    if earlier[i].1 != value { lines.push("{label}: {earlier[i].1} → {value}") }
  }

  if was.kind is :umbrella(one) and now.kind is :umbrella(other) and one != other {
    lines.push("Moved to another underlying policy")
  }

  lines
}

fn labeled(terms: Terms) -> List<(Text, Text)> {
  [
    ("Insurer", terms.insurer),
    ("Number", terms.number),
    ("Kind", if terms.kind is :ordinary(_) { "ordinary" } else { "umbrella" }),
    ("First day", locale.date(terms.period.first_day)),
    ("Last day", locale.date(terms.period.last_day)),
    ("Limit", "{terms.limit}"),
  ]
}
