// What a policy says, and what the office has made of that.
import bytes { Bytes }
import ./amount { Amount }
import ./coverage_type { CoverageType }
import ./period { Period }

pub type Insurer = Text
  where not it.is_blank() and it.char_count() <= 100, "Enter an insurer of up to 100 characters."

pub type PolicyNumber = Text
  where not it.is_blank() and it.char_count() <= 60, "Enter a number of up to 60 characters."

// An umbrella names the ordinary policy that it sits on, by its id, and has whatever type that has.
pub type Kind = ordinary(CoverageType) | umbrella(Text)

pub data Terms { insurer: Insurer, number: PolicyNumber, kind: Kind, period: Period, limit: Amount }

pub Terms is Bytes {
  version = 2

  fn upgrade(take old: TermsV1) -> Terms {
    kind: Kind = match old.kind {
      :ordinary => :ordinary(:general)
      :umbrella(id) => :umbrella(id)
    }

    Terms { insurer: old.insurer, number: old.number, kind, period: old.period, limit: old.limit }
  }
}

// As they were saved before policies had types.
pub data TermsV1 {
  insurer: Insurer,
  number: PolicyNumber,
  kind: KindV1 = :ordinary,
  period: Period,
  limit: Amount,
}

pub TermsV1 is Bytes

pub type KindV1 = ordinary | umbrella(Text)

// It's none for an umbrella.
pub fn Terms.own_type(self) -> CoverageType? {
  if @kind is :ordinary(coverage_type) { coverage_type } else { none }
}

pub fn Terms.underlying_id(self) -> Text? {
  if @kind is :umbrella(id) { id } else { none }
}

// What a renewal would likely say. An umbrella's will sit on a newer policy, so that's left blank.
pub fn Terms.renewed(self) -> Terms? {
  kind = if @kind is :ordinary(_) { copy @kind } else { Kind.umbrella("") }
  Terms { ..self, kind, period: try @period.year_after() }
}

pub type Reason = Text
  where not it.is_blank() and it.char_count() <= 500, "Say what's wrong, in up to 500 characters."

pub type Review = waiting | verified | sent_back(Reason)
