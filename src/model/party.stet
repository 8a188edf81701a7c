// A party to a case, and the lawyers who represent them from time to time.
import time { Date }
import ./person { Name }

pub table Side | label: Str {
  plaintiff    | "Plaintiff"
  defendant    | "Defendant"
  petitioner   | "Petitioner"
  respondent   | "Respondent"
  intervenor   | "Intervenor"
  third_party  | "Third party"
}

pub type Address = Text
  where not it.is_blank() and it.char_count() <= 300, "Enter an address of up to 300 characters."

// A party, such as a company, needn't have an account.
pub data PartyDetails { name: Name, side: Side, account_id: Text? = none, address: Address? = none }

// `stops` is the lawyer's first day off the case, so a successor who starts then leaves no gap.
pub data Term { starts: Date, stops: Date? = none }
  where starts <= (stops else starts), "A lawyer can't stop before they start."

// One lawyer's spell as one party's counsel.
pub data Appearance { id: Text, lawyer_id: Text, term: Term }

pub data Party { id: Text, details: PartyDetails, appearances: List<Appearance> = [] }

pub type Stage = upcoming | acting | ended

pub fn Term.stage_on(self, day: Date) -> Stage {
  if @stops is some(stops) and stops <= day { return :ended }
  if day < @starts { :upcoming } else { :acting }
}

pub fn Term.covers(self, day: Date) -> Bool {
  claim result == (@starts <= day and if @stops is some(stops) { day < stops })

  @stage_on(day) is :acting
}

pub fn Term.overlaps(self, other: Term) -> Bool {
  later_start = if @starts < other.starts { other.starts } else { @starts }
  @covers(later_start) and other.covers(later_start)
}

pub fn Party.signs_in_as(self, account_id: Str) -> Bool { @details.account_id == account_id }

pub fn Party.is_represented_on(self, day: Date) -> Bool {
  @appearances.any(it => it.term.covers(day))
}

pub fn Party.is_represented_by(self, lawyer_id: Str, day: Date) -> Bool {
  @appearances.any(it => it.lawyer_id == lawyer_id and it.term.covers(day))
}
