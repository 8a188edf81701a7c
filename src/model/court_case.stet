// A case, as the clerk records it, and where each person stands in it.
import time { Date }
import ./party { Party }
import ./plain

// A form shows the message that follows each `where`.
pub type CaseNumber = Text
  where not it.is_blank() and it.char_count() <= 40, "Enter a case number of up to 40 characters."

pub type CaseTitle = Text
  where not it.is_blank() and it.char_count() <= 200, "Enter a title of up to 200 characters."

pub data Caption { number: CaseNumber, title: CaseTitle }

pub data Case {
  caption: Caption,
  parties: List<Party> = [],
  is_closed: Bool = false,

  // The accounts that it once named, and no longer does.
  named_before: Set<Text> = Set(),
}

// What someone is to a case on some day. A lawyer who is `off_record` has left, or hasn't started.
pub type Standing = party | counsel | off_record | clerk | stranger

// The order matters: a party is a party even if they're a lawyer by trade, and a clerk whom the
// case has ever named gets nothing from being a clerk.
pub fn Case.standing_of(self, account_id: Str, is_clerk: Bool, day: Date) -> Standing {
  if @has_party(account_id) { return :party }
  if @parties.any(it => it.is_represented_by(account_id, day)) { return :counsel }
  if @has_lawyer(account_id) { return :off_record }
  if is_clerk and not @named_before.has(account_id) { :clerk } else { :stranger }
}

pub fn Case.has_party(self, account_id: Str) -> Bool {
  @parties.any(it => it.signs_in_as(account_id))
}

// This counts a lawyer whatever their dates are.
pub fn Case.has_lawyer(self, account_id: Str) -> Bool {
  @parties.any(client => client.appearances.any(it => it.lawyer_id == account_id))
}

pub fn Case.names(self, account_id: Str) -> Bool {
  claim result == plain.is_named(self, account_id)

  @has_party(account_id) or @has_lawyer(account_id)
}

pub fn Case.has_ever_named(self, account_id: Str) -> Bool {
  claim result == plain.was_ever_named(self, account_id)

  @named_before.has(account_id) or @names(account_id)
}

// The accounts that it names today. A lawyer is listed once for each of their terms.
pub fn Case.account_ids(self) -> List<Text> {
  claim every id: Text { result.has(id) == plain.is_named(self, id) }

  @parties.filter_map(it => it.details.account_id)
    + @parties.flat_map(client => client.appearances.map(it => it.lawyer_id))
}

pub fn Case.ever_named(self) -> Set<Text> {
  claim every id: Text { result.has(id) == plain.was_ever_named(self, id) }

  Set.of(@account_ids()).union(@named_before)
}

// Returns this case, with a record of each account that it has dropped since it was the `original`.
pub fn Case.remembering(self, original: Case) -> Case {
  claim plain.remembers(result, original)

  dropped = original.ever_named().keys().filter(id => not @names(id))
  Case { ..self, named_before: Set.of(dropped) }
}

pub fn Case.has_party_as_lawyer(self) -> Bool {
  claim result == not plain.no_lawyer_is_a_party(self)

  @parties.any(client => client.appearances.any(it => @has_party(it.lawyer_id)))
}

pub fn Case.party(self, id: Str) -> Party? { @parties.first_where(it => it.id == id) }
