// The filings that have been served on one person, across their cases.
import fields
import server/backend { Now, Tx, User }
import ./access
import ./model/court { Stamp }
import ./model/court_case { Caption }
import ./model/service { Audience }
import ./state { State }

// The title is none if they may no longer read the filing.
pub data ServedCopy {
  case_id: Text,
  number: Int,
  caption: Caption,
  title: Text?,
  audience: Audience,
  filer_name: Text,
  served: Stamp,
  is_new: Bool,
}

pub ServedCopy is fields.Fields

// Gives the last one served first, and leaves out what they filed themselves.
export query list(user: User, now: Now, db: State) -> List<ServedCopy> {
  var copies = List<ServedCopy>()
  for (visit, number, entry) in access.entries_served_on(db, user, now) {
    if entry.filing.filer_id == user.id { continue }
    title = access.document(db, visit, number)?.title
    copies.push(ServedCopy {
      case_id: visit.case_id,
      number,
      caption: visit.case.caption,
      title,
      audience: entry.filing.audience,
      filer_name: entry.filing.filer_name,
      served: entry.first_served_on(user.id) else panic("they're a recipient"),
      is_new: title is not none and not db.opened.has((user.id, visit.case_id, number)),
    })
  }

  copies.sorted_by(it => it.served.moment).reversed()
}

export query count_new(user: User, now: Now, db: State) -> Int {
  list(user, now, db).count(it => it.is_new)
}

export mutation mark_opened(user: User, edit db: State, edit tx: Tx, case_id: Text, number: Int) {
  visit = access.visit(db, user, tx.now, case_id)
  if access.document(db, visit, number) is not none {
    db.opened.put((user.id, case_id, number), tx.now)
  }
}
