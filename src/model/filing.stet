// A filing, and who may enter one.
import time { Date }
import server/store
import ./court { Stamp }
import ./court_case { Case }
import ./person { Name }
import ./plain
import ./service { Audience, ServiceLine }

pub type Title = Text
  where not it.is_blank() and it.char_count() <= 150, "Enter a title of up to 150 characters."

pub type Body = Text
  where not it.is_blank() and it.char_count() <= 10_000, "Enter a text of up to 10,000 characters."

// What a filing says. Even its title can give a secret away, so that's kept here too.
pub data Document { title: Title, text: Body }

// Names a filing to one reader. The title is none if they may not read it.
pub data Reference { number: Int, title: Text? }

// Who signed a filing, and for which party. `lawyer_id` is none if the party signed it themselves.
// The names are copied, so that they stay as entered.
pub data Signature { party_id: Text, party_name: Text, signer_name: Text, lawyer_id: Text? }

pub data Paper { signed: Signature, received: Date }

// What the court itself files, which belongs to no party.
pub type CourtKind = order(judge: Name) | notice

// `strikes` is the number of an earlier filing in its case.
pub data CourtFiling { kind: CourtKind, strikes: Int? = none }

// A `direct` filing is one that its signer entered themselves. A clerk enters the rest.
pub type Kind = direct(Signature) | paper(Paper) | court(CourtFiling)

// The rest of what's fixed at the moment of filing. The filer is whoever entered it.
// `responds_to` is the number of an earlier filing in its case.
pub data Filing {
  filed: Stamp,
  filer_id: Text,
  filer_name: Text,
  kind: Kind,
  audience: Audience,
  service_list: List<ServiceLine>,
  responds_to: Int? = none,
}

pub Filing is store.Row {
  version = 2

  // A party who filed had no lawyer that day, so the list shows which of the two the filer was.
  fn upgrade(take old: FilingV1) -> Filing {
    had_lawyer = old.service_list.any(line => {
      line.party_id == old.party_id and line.service is :through_counsel(_)
    })

    signature = Signature {
      party_id: old.party_id,
      party_name: old.party_name,
      signer_name: old.filer_name,
      lawyer_id: if had_lawyer { old.filer_id } else { none },
    }

    Filing {
      filed: old.filed,
      filer_id: old.filer_id,
      filer_name: old.filer_name,
      kind: :direct(signature),
      audience: old.audience,
      service_list: old.service_list,
    }
  }
}

// A filing as it was saved when they were all direct.
data FilingV1 {
  filed: Stamp,
  filer_id: Text,
  filer_name: Text,
  party_id: Text,
  party_name: Text,
  audience: Audience,
  service_list: List<ServiceLine>,
}

pub FilingV1 is store.Row

// Nobody is sent a copy of their own filing. What a clerk enters isn't theirs, or its signer's.
pub fn Filing.is_own(self, account_id: Str) -> Bool {
  @kind is :direct(_) and @filer_id == account_id
}

const case_is_closed = "This case is closed, and takes no more filings."
const party_is_gone = "That party has been removed from the case."

// Returns why someone may not file this, or none if they may.
pub fn refusal(case: Case, account_id: Str, party_id: Str, audience: Audience, day: Date) -> Str? {
  claim (result is none) == plain.may_file(case, account_id, party_id, audience, day)

  if case.is_closed { return case_is_closed }
  client = case.party(party_id) else return party_is_gone
  if not client.is_represented_by(account_id, day) {
    if not client.signs_in_as(account_id) { return "You don't represent that party today." }
    if client.is_represented_on(day) { return "You have a lawyer, so they have to file for you." }
  }

  if audience is :lawyers_only and case.has_party(account_id) {
    return "Only a lawyer can mark a filing for lawyers only."
  }

  none
}

const max_paper_days = 30

// Returns why a clerk may not enter this paper, or none if they may. `lawyer_id` is none if the
// party signed it.
pub fn paper_refusal(
  case: Case,
  party_id: Str,
  lawyer_id: Text?,
  received: Date,
  audience: Audience,
  today: Date,
) -> Str? {
  claim (result is none)
    == plain.may_take_paper(case, party_id, lawyer_id, received, audience, today)

  if case.is_closed { return case_is_closed }
  client = case.party(party_id) else return party_is_gone
  days_ago = Int(today.day_number()) - received.day_number()
  if days_ago < 0 or days_ago > max_paper_days {
    return "A paper has to have been received today, or up to 30 days before."
  }

  if lawyer_id is some(id) {
    if client.is_represented_by(id, received) { return none }
    return "That lawyer didn't act for this party on the day that it was received."
  }

  if client.is_represented_on(received) {
    return "This party had a lawyer on the day that it was received, so a lawyer has to have signed it."
  }

  if audience is :lawyers_only { "Only a lawyer's paper can be for lawyers only." } else { none }
}
