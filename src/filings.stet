// Entering a filing, which issues its service list.
import calls { Seen }
import server/backend { Now, Tx, User }
import server/private_rows { Private }
import ./access { Visit }
import ./model/entry { Entry }
import ./model/filing { Document, Filing, Kind, Signature }
import ./model/person
import ./model/plain
import ./model/service { ServiceLine, service_list }
import ./service_mail
import ./state { State }

pub type Audience = service.Audience
pub type Title = filing.Title
pub type Body = filing.Body

// For one account in one case. It's far more than a lawyer needs, and leaves a clerk time to stop a
// flood before it makes the case too large to load.
const max_daily_filings = 100

pub data NewFiling {
  party_id: Text,
  responds_to: Int?,
  audience: Audience,
  title: Title,
  text: Body,
}

// The service list that a filing would get if it were entered now.
export query preview(
  user: User,
  now: Now,
  db: State,
  case_id: Text,
  audience: Audience,
) -> List<ServiceLine> {
  visit = access.visit_to_file(db, user, now, case_id)
  service_list(visit.case, audience, visit.today, db.people)
}

// Returns the filing's number. It can't be taken back, so it's refused if it would go to anyone but
// those whom the filer has `seen`.
export mutation enter(
  user: User,
  edit db: State,
  edit tx: Tx,
  case_id: Text,
  seen: Seen<List<ServiceLine>>,
  new: NewFiling,
) -> Int {
  // It's saved as it was written, for the audience that was chosen, with the list that was seen.
  claim if succeeds {
    db.documents.get((case_id, result))
        == Private(case_id, Document { title: new.title, text: new.text })
      and db.entries.get((case_id, result)) is some(saved)
      and saved.filing.audience == new.audience
      and saved.filing.responds_to == new.responds_to
      and saved.filing.kind is :direct(signed)
      and signed.party_id == new.party_id
      and saved.filing.service_list == seen.value
  }

  // Someone who may file is refused only if the list has changed since they saw it, they've entered
  // 100 in this case today, or it responds to a filing that the case doesn't have.
  spec today = (old db).court.date_at((old tx).now)
  claim if (old db).cases.get(case_id) is some(case)
      and plain.may_file(case, user.id, new.party_id, new.audience, today)
      and (old db).entries.count_by(it => it.filed, (case_id, user.id, today)) < 100
      and seen.value == service_list(case, new.audience, today, (old db).people)
      and may_respond_to(old db, case_id, new.responds_to) {
    succeeds
  }

  visit = access.visit(db, user, tx.now, case_id)
  if filing.refusal(visit.case, user.id, new.party_id, new.audience, visit.today) is some(reason) {
    fail calls.forbidden(reason)
  }

  client = visit.case.party(new.party_id) else panic("it would have been refused")
  signature = Signature {
    party_id: new.party_id,
    party_name: client.details.name,
    signer_name: person.name_of(db.people, user.id),
    lawyer_id: if client.is_represented_by(user.id, visit.today) { user.id } else { none },
  }

  document = Document { title: new.title, text: new.text }
  issue(edit db, edit tx, visit, seen, :direct(signature), new.responds_to, new.audience, document)
}

pub spec fn may_respond_to(db: State, case_id: Text, responds_to: Int?) -> Bool {
  if responds_to is some(number) { db.entries.has((case_id, number)) }
}

// Numbers, saves and serves a filing of any kind. The caller has checked that the visitor may enter
// it.
pub fn issue(
  edit db: State,
  edit tx: Tx,
  visit: Visit,
  seen: Seen<List<ServiceLine>>,
  kind: Kind,
  responds_to: Int?,
  audience: Audience,
  document: Document,
) -> Int {
  (case_id, filer_id) = (visit.case_id, visit.account_id)
  if db.entries.count_by(it => it.filed, (case_id, filer_id, visit.today)) >= max_daily_filings {
    fail calls.forbidden(
      "You've entered {max_daily_filings} filings in this case today, which is the limit. You can file again tomorrow."
    )
  }

  // Whoever may file sees every entry in the case, so this gives nothing away.
  if responds_to is some(earlier) and not db.entries.has((case_id, earlier)) {
    fail calls.invalid("This case has no filing {earlier}.", field: "responds_to")
  }

  issued = Filing {
    filed: db.court.stamp(tx.now),
    filer_id,
    filer_name: person.name_of(db.people, filer_id),
    kind,
    audience,
    service_list: service_list(visit.case, audience, visit.today, db.people),
    responds_to,
  }

  seen.check_unchanged(
    issued.service_list,
    "The service list has changed. Check it, and file again.",
  )

  number = db.entries.count_under(case_id) + 1
  added = Entry { filing: Frozen.of(issued) }
  db.entries.insert((case_id, number), added)
  db.documents.insert((case_id, number), Private(case_id, document))
  service_mail.queue(edit tx, (case_id, number), issued, added.recipients())
  number
}
