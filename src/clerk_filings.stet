// The filings that a clerk enters: the court's orders and notices, and papers that it has received.
import calls { Seen }
import time { Date }
import server/backend { Now, Staff, Tx }
import server/private_rows { Private }
import ./access
import ./filings { Audience, Body, Title }
import ./model/filing { CourtFiling, Document, Filing, Paper, Signature }
import ./model/person
import ./model/plain
import ./model/service { ServiceLine, service_list }
import ./roles { Role }
import ./state { EntryKey, State }

pub type CourtKind = filing.CourtKind

// The service list that a filing would get if it were entered now.
export query preview(
  staff: Staff,
  now: Now,
  db: State,
  case_id: Text,
  audience: Audience,
) -> List<ServiceLine> {
  visit = access.clerks_visit(db, staff, now, case_id)
  access.check_has_parties(visit.case)
  service_list(visit.case, audience, visit.today, db.people)
}

// `strikes` is the number of a filing to strike, if any.
pub data NewCourtFiling {
  kind: CourtKind,
  strikes: Int?,
  responds_to: Int?,
  audience: Audience,
  title: Title,
  text: Body,
}

// Enters an order or a notice, even in a closed case, and returns its number.
export mutation enter_for_court(
  _: Staff,
  edit db: State,
  edit tx: Tx,
  case_id: Text,
  seen: Seen<List<ServiceLine>>,
  new: NewCourtFiling,
) -> Int {
  // It's saved as it was written, with the list that was seen, and strikes what was asked.
  claim if succeeds {
    saved_as(db, (case_id, result), seen.value, new.audience, new.title, new.text) is some(saved)
      and saved.responds_to == new.responds_to
      and saved.kind is :court(it)
      and it.kind == new.kind
      and it.strikes == new.strikes
  }

  // A clerk who may enter it is refused only over what it responds to or strikes, even if the case
  // is closed.
  claim if may_enter(old db, old tx, case_id, seen.value, new.audience)
      and filings.may_respond_to(old db, case_id, new.responds_to)
      and if new.strikes is some(target) {
        new.audience is :everyone
          and (old db).entries.get((case_id, target)) is some(found)
          and not plain.is_struck(found)
      } {
    succeeds
  }

  visit = access.clerks_visit_to_file(db, tx, case_id)
  NewCourtFiling { kind, strikes, responds_to, audience, title, text } = new
  if strikes is some(target) { check_may_strike(db, (case_id, target), audience) }
  number = filings.issue(
    edit db,
    edit tx,
    visit,
    seen,
    :court(CourtFiling { kind, strikes }),
    responds_to,
    audience,
    Document { title, text },
  )
  if strikes is some(target) {
    _ = db.entries.update((case_id, target), it => { it.struck_by = number })
  }

  number
}

fn check_may_strike(db: State, key: EntryKey, audience: Audience) {
  if audience is :lawyers_only {
    fail calls.invalid("To strike a filing, this has to be for everyone.", field: "audience")
  }

  found = db.entries.get(key)
    else fail calls.invalid("This case has no filing {key.1}.", field: "strikes")
  if found.struck_by is some(striker) {
    fail calls.invalid(
      "Filing {key.1} has already been struck, by filing {striker}.",
      field: "strikes",
    )
  }
}

pub data LawyerChoice { key id: Text, name: Text }
pub data Signers { key party_id: Text, party_name: Text, lawyers: List<LawyerChoice> }

// Each party, with every lawyer who is on record for them, whatever their dates.
export query signers(staff: Staff, now: Now, db: State, case_id: Text) -> List<Signers> {
  access.clerks_visit(db, staff, now, case_id).case.parties.map(client => Signers {
    party_id: client.id,
    party_name: client.details.name,
    lawyers: Set.of(client.appearances.map(it => it.lawyer_id))
      .keys()
      .map(id => LawyerChoice { id, name: person.name_of(db.people, id) }),
  })
}

// `lawyer_id` is its signer, or none if the party signed it.
pub data NewPaper {
  party_id: Text,
  lawyer_id: Text?,
  received: Date,
  responds_to: Int?,
  audience: Audience,
  title: Title,
  text: Body,
}

// Returns the filing's number. It's served by today's record, whenever it was received.
export mutation enter_paper(
  _: Staff,
  edit db: State,
  edit tx: Tx,
  case_id: Text,
  seen: Seen<List<ServiceLine>>,
  new: NewPaper,
) -> Int {
  // It's saved as it was written, with the list that was seen, and the party, signer and day given.
  claim if succeeds {
    saved_as(db, (case_id, result), seen.value, new.audience, new.title, new.text) is some(saved)
      and saved.responds_to == new.responds_to
      and saved.kind is :paper(it)
      and it.signed.party_id == new.party_id
      and it.signed.lawyer_id == new.lawyer_id
      and it.received == new.received
  }

  // A clerk who may enter it is refused only if the paper is one that the court can't take, or over
  // what it responds to.
  spec today = (old db).court.date_at((old tx).now)
  claim if may_enter(old db, old tx, case_id, seen.value, new.audience)
      and filings.may_respond_to(old db, case_id, new.responds_to)
      and (old db).cases.get(case_id) is some(case)
      and plain.may_take_paper(
        case, new.party_id, new.lawyer_id, new.received, new.audience, today,
      ) {
    succeeds
  }

  NewPaper { party_id, lawyer_id, received, responds_to, audience, title, text } = new
  visit = access.clerks_visit_to_file(db, tx, case_id)
  if filing.paper_refusal(visit.case, party_id, lawyer_id, received, audience, visit.today)
      is some(reason) {
    fail calls.invalid(reason)
  }

  party_name: Text =
    visit.case.party(party_id)?.details.name else panic("it would have been refused")
  signer_name = lawyer_id.map(id => person.name_of(db.people, id)) else party_name
  paper = Paper { signed: Signature { party_id, party_name, signer_name, lawyer_id }, received }
  document = Document { title, text }
  filings.issue(edit db, edit tx, visit, seen, :paper(paper), responds_to, audience, document)
}

// Gives the filing under this key, if it has that list, audience, title and text.
spec fn saved_as(
  db: State,
  key: EntryKey,
  lines: List<ServiceLine>,
  audience: Audience,
  title: Title,
  text: Body,
) -> Filing? {
  saved = try db.entries.get(key)?.filing
  is_same = saved.service_list == lines
    and saved.audience == audience
    and db.documents.get(key) == Private(key.0, Document { title, text })
  if is_same { saved } else { none }
}

// The case has parties and has never named this clerk, who has seen today's list, and has entered
// fewer than 100 in it today.
spec fn may_enter(
  db: State,
  tx: Tx,
  case_id: Text,
  lines: List<ServiceLine>,
  audience: Audience,
) -> Bool {
  today = db.court.date_at(tx.now)
  tx.role >= Role.clerk.rank
    and db.cases.get(case_id) is some(case)
    and not plain.was_ever_named(case, tx.user_id)
    and not case.parties.is_empty()
    and lines == service_list(case, audience, today, db.people)
    and db.entries.count_by(it => it.filed, (case_id, tx.user_id, today)) < 100
}
