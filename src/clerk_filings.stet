// The filings that a clerk enters: the court's orders and notices, and papers that it has received.
import calls { Seen }
import time { Date }
import server/backend { Now, Staff, Tx }
import ./access
import ./filings { Audience, Body, Title }
import ./model/filing { CourtFiling, Document, Paper, Signature }
import ./model/person
import ./model/service { ServiceLine, service_list }
import ./state { EntryKey, State }

pub type CourtKind = filing.CourtKind

// The service list that a filing would get if it were entered now.
export query preview(
  staff: Staff,
  now: Now,
  db: State,
  case_id: Text,
  audience: Audience,
) -> List<ServiceLine> {
  visit = access.clerks_visit_to_file(db, staff, now, case_id)
  service_list(visit.case, audience, visit.today, db.people)
}

// `strikes` is the number of a filing to strike, if any.
pub data NewCourtFiling {
  kind: CourtKind,
  strikes: Int?,
  audience: Audience,
  title: Title,
  text: Body,
}

// Enters an order or a notice, even in a closed case, and returns its number.
export mutation enter_for_court(
  staff: Staff,
  edit db: State,
  edit tx: Tx,
  case_id: Text,
  seen: Seen<List<ServiceLine>>,
  new: NewCourtFiling,
) -> Int {
  visit = access.clerks_visit_to_file(db, staff, tx.now, case_id)
  NewCourtFiling { kind, strikes, audience, title, text } = new
  if strikes is some(target) { check_may_strike(db, (case_id, target), audience) }
  number = filings.issue(
    edit db,
    edit tx,
    visit,
    seen,
    :court(CourtFiling { kind, strikes }),
    audience,
    Document { title, text },
  )
  if strikes is some(target) {
    _ = db.entries.update((case_id, target), it => { it.struck_by = number })
  }

  number
}

fn check_may_strike(db: State, key: EntryKey, audience: Audience) {
  if audience is :lawyers_only {
    fail calls.invalid("To strike a filing, this has to be for everyone.", field: "audience")
  }

  found = db.entries.get(key)
    else fail calls.invalid("This case has no filing {key.1}.", field: "strikes")
  if found.struck_by is some(striker) {
    fail calls.invalid(
      "Filing {key.1} has already been struck, by filing {striker}.",
      field: "strikes",
    )
  }
}

pub data LawyerChoice { key id: Text, name: Text }
pub data Signers { key party_id: Text, party_name: Text, lawyers: List<LawyerChoice> }

// Each party, with every lawyer who is on record for them, whatever their dates.
export query signers(staff: Staff, now: Now, db: State, case_id: Text) -> List<Signers> {
  access.clerks_visit(db, staff, now, case_id).case.parties.map(client => Signers {
    party_id: client.id,
    party_name: client.details.name,
    lawyers: Set.of(client.appearances.map(it => it.lawyer_id))
      .keys()
      .map(id => LawyerChoice { id, name: person.name_of(db.people, id) }),
  })
}

// `lawyer_id` is its signer, or none if the party signed it.
pub data NewPaper {
  party_id: Text,
  lawyer_id: Text?,
  received: Date,
  audience: Audience,
  title: Title,
  text: Body,
}

// Returns the filing's number. It's served by today's record, whenever it was received.
export mutation enter_paper(
  staff: Staff,
  edit db: State,
  edit tx: Tx,
  case_id: Text,
  seen: Seen<List<ServiceLine>>,
  new: NewPaper,
) -> Int {
  NewPaper { party_id, lawyer_id, received, audience, title, text } = new
  visit = access.clerks_visit_to_file(db, staff, tx.now, case_id)
  if filing.paper_refusal(visit.case, party_id, lawyer_id, received, audience, visit.today)
      is some(reason) {
    fail calls.invalid(reason)
  }

  party_name: Text =
    visit.case.party(party_id)?.details.name else panic("it would have been refused")
  signer_name = lawyer_id.map(id => person.name_of(db.people, id)) else party_name
  paper = Paper { signed: Signature { party_id, party_name, signer_name, lawyer_id }, received }
  filings.issue(edit db, edit tx, visit, seen, :paper(paper), audience, Document { title, text })
}
