// The filings that a clerk enters: the court's orders and notices.
import calls { Seen }
import server/backend { Now, Staff, Tx }
import ./access
import ./filings { Audience, Body, Title }
import ./model/filing { Document }
import ./model/service { ServiceLine, service_list }
import ./state { State }

pub type CourtKind = filing.CourtKind

// The service list that a filing would get if it were entered now.
export query preview(
  staff: Staff,
  now: Now,
  db: State,
  case_id: Text,
  audience: Audience,
) -> List<ServiceLine> {
  visit = access.clerks_visit_to_file(db, staff, now, case_id)
  service_list(visit.case, audience, visit.today, db.people)
}

pub data NewCourtFiling { kind: CourtKind, audience: Audience, title: Title, text: Body }

// Enters an order or a notice, even in a closed case, and returns its number.
export mutation enter_for_court(
  staff: Staff,
  edit db: State,
  edit tx: Tx,
  case_id: Text,
  seen: Seen<List<ServiceLine>>,
  new: NewCourtFiling,
) -> Int {
  visit = access.clerks_visit_to_file(db, staff, tx.now, case_id)
  document = Document { title: new.title, text: new.text }
  filings.issue(edit db, edit tx, visit, seen, :court(new.kind), new.audience, document)
}
