// What a policy says, and what the office has made of that.
import ./amount { Amount }
import ./period { Period }

pub type Insurer = Text
  where not it.is_blank() and it.char_count() <= 100, "Enter an insurer of up to 100 characters."

pub type PolicyNumber = Text
  where not it.is_blank() and it.char_count() <= 60, "Enter a number of up to 60 characters."

// An umbrella names the ordinary policy that it sits on, by its id.
pub type Kind = ordinary | umbrella(Text)

pub data Terms {
  insurer: Insurer,
  number: PolicyNumber,
  kind: Kind = :ordinary,
  period: Period,
  limit: Amount,
}

pub fn Terms.underlying_id(self) -> Text? {
  if @kind is :umbrella(id) { id } else { none }
}

// What a renewal would likely say. An umbrella's will sit on a newer policy, so that's left blank.
pub fn Terms.renewed(self) -> Terms? {
  kind = if @kind is :ordinary { Kind.ordinary } else { Kind.umbrella("") }
  Terms { ..self, kind, period: try @period.year_after() }
}

pub type Reason = Text
  where not it.is_blank() and it.char_count() <= 500, "Say what's wrong, in up to 500 characters."

pub type Review = waiting | verified | sent_back(Reason)
