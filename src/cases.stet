// Opening cases, and listing them.
import calls
import fields
import server/backend { Staff, Tx, User }
import ./access
import ./model/court_case { Case }
import ./state { State }

pub type Caption = court_case.Caption

pub data ListedCase { key id: Text, caption: Caption }

pub ListedCase is fields.Fields

export query list(user: User, db: State) -> List<ListedCase> {
  access.cases(db, user).map(((id, case)) => ListedCase { id, caption: case.caption })
}

export mutation open(_: Staff, edit db: State, edit tx: Tx, caption: Caption) -> Text {
  id = tx.new_id()
  check_number_is_free(db, id, caption)
  db.cases.insert(id, Case { caption })
  id
}

fn check_number_is_free(db: State, id: Str, caption: Caption) {
  if db.cases.has_conflict(id, Case { caption }) {
    fail calls.invalid("Another case already has that number.", field: "number")
  }
}
