// The filings that have been served on one person, across their cases.
import fields
import server/backend { Now, Tx, User }
import ./access { Visit }
import ./model/court { Stamp }
import ./model/court_case { Caption }
import ./model/entry { Entry }
import ./model/filing { Kind, Reference }
import ./model/service { Audience }
import ./state { State }

// The title is none if they may no longer read the filing.
pub data ServedCopy {
  case_id: Text,
  number: Int,
  caption: Caption,
  title: Text?,
  audience: Audience,
  filer_name: Text,
  kind: Kind,
  struck_by: Int?,
  responds_to: Reference?,
  served: Stamp,
  is_new: Bool,
}

pub ServedCopy is fields.Fields

// Gives the last one served first.
export query list(user: User, now: Now, db: State) -> List<ServedCopy> {
  by_case = access.own_visits(db, user, now).map(visit => copies_in(db, visit))
  by_case.flatten().sorted_by(it => it.served.moment).reversed()
}

// Titles are fetched last, by a `map`, which is the shape that privacy.stet's proof can follow.
fn copies_in(db: State, visit: Visit) -> List<ServedCopy> {
  served_on(access.entries(db, visit), visit.account_id).map(((number, found, served)) => {
    title = access.document(db, visit, number)?.title
    ServedCopy {
      case_id: visit.case_id,
      number,
      caption: visit.case.caption,
      title,
      audience: found.filing.audience,
      filer_name: found.filing.filer_name,
      kind: found.filing.kind,
      struck_by: found.struck_by,
      responds_to: access.responded_to(db, visit, found),
      served,
      is_new: title is not none and not db.opened.has((visit.account_id, visit.case_id, number)),
    }
  })
}

// Leaves out their own filings.
fn served_on(entries: [(Int, Entry)], account_id: Str) -> List<(Int, Entry, Stamp)> {
  entries.filter_map(((number, found)) => {
    if found.filing.is_own(account_id) { return none }
    (number, found, try found.first_served_on(account_id))
  })
}

export query count_new(user: User, now: Now, db: State) -> Int {
  list(user, now, db).count(it => it.is_new)
}

export mutation mark_opened(user: User, edit db: State, edit tx: Tx, case_id: Text, number: Int) {
  visit = access.visit(db, user, tx.now, case_id)
  if access.document(db, visit, number) is not none {
    db.opened.put((user.id, case_id, number), tx.now)
  }
}
