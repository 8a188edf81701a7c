// Opening, listing, renaming and closing cases.
import calls { Edit }
import fields
import time { Date }
import server/backend { Now, Staff, Tx, User }
import ./access
import ./model/court { Stamp }
import ./model/court_case { Case }
import ./record
import ./state { State }

pub type Caption = court_case.Caption
pub type Standing = court_case.Standing

pub data ListedCase {
  key id: Text,
  caption: Caption,
  is_closed: Bool,
  standing: Standing,
  filings: Int,
  last_filed: Date?,
}

pub ListedCase is fields.Fields

export query list(user: User, now: Now, db: State) -> List<ListedCase> {
  access.visits(db, user, now).map(visit => {
    entries = access.entries(db, visit)
    ListedCase {
      id: visit.case_id,
      caption: visit.case.caption,
      is_closed: visit.case.is_closed,
      standing: visit.standing(),
      filings: entries.size,
      last_filed: entries.last().map(((_, entry)) => entry.filing.filed.day),
    }
  })
}

pub data PartyChoice { key id: Text, name: Text }

// What heads each of a case's screens.
pub data Heading {
  id: Text,
  court: Text,
  caption: Caption,
  is_closed: Bool,
  standing: Standing,
  today: Date,
  may_file_for: List<PartyChoice>,
}

export query heading(user: User, now: Now, db: State, id: Text) -> Heading {
  visit = access.visit(db, user, now, id)
  Heading {
    id,
    court: db.court.name,
    caption: visit.case.caption,
    is_closed: visit.case.is_closed,
    standing: visit.standing(),
    today: visit.today,
    may_file_for: visit.speaks_for().map(it => PartyChoice { id: it.id, name: it.details.name }),
  }
}

pub data Change { made: Stamp, clerk: Text, summary: Text }

// Gives the newest change first.
export query history(user: User, now: Now, db: State, id: Text) -> List<Change> {
  notes = access.history(db, access.visit(db, user, now, id))
  notes.map(note => Change { made: note.made, clerk: note.clerk, summary: note.summary })
}

export mutation open(_: Staff, edit db: State, edit tx: Tx, caption: Caption) -> Text {
  id = tx.new_id()
  if db.cases.has(id) { panic("a new id is never in use") }
  record.save(edit db, edit tx, id, Case { caption }, "Opened {describe(caption)}.")
  id
}

export mutation rename(
  _: Staff,
  edit db: State,
  edit tx: Tx,
  id: Text,
  change: Edit<Caption>,
) -> Caption {
  case = access.case_to_keep(db, tx, id)
  caption = change.over(case.caption)
  record.save(edit db, edit tx, id, Case { ..case, caption }, "Renamed it {describe(caption)}.")
  caption
}

export mutation set_closed(_: Staff, edit db: State, edit tx: Tx, id: Text, is_closed: Bool) {
  case = access.case_to_keep(db, tx, id)
  summary = if is_closed { "Closed the case." } else { "Reopened the case." }
  record.save(edit db, edit tx, id, Case { ..case, is_closed }, summary)
}

fn describe(caption: Caption) -> Text { "{caption.title}, no. {caption.number}" }
