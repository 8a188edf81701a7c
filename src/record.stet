// Saving a clerk's change to a case. Every mutation that changes one ends here.
import calls
import server/backend { Tx }
import ./account_guards
import ./astray
import ./model/corrections { Correction }
import ./model/court_case { Case }
import ./model/entry { Mailbox }
import ./model/person
import ./state { HistoryNote, State }

// `summary` says what changed, for the case's history. `wrong` is an address that the change gives
// up, if the clerk says that it was wrong.
pub fn save(
  edit db: State,
  edit tx: Tx,
  case_id: Str,
  changed: Case,
  summary: Str,
  wrong: Mailbox? = none,
) {
  saved = db.cases.get(case_id)
  if saved == changed { return }

  case = if saved is some(original) { changed.remembering(original) } else { changed }
  account_guards.check_may_name(tx, saved, case)
  if case.names(tx.user_id) {
    fail calls.forbidden("You can't record yourself in a case. Ask another clerk.")
  }

  if case.has_party_as_lawyer() {
    fail calls.invalid("Nobody can be both a party and a lawyer in one case.")
  }

  if db.cases.has_conflict(case_id, case) {
    fail calls.invalid("Another case already has that number.", field: "number")
  }

  db.cases.put(case_id, case)
  clerk = person.name_of(db.people, tx.user_id)
  note = HistoryNote { made: db.court.stamp(tx.now), clerk, summary }
  db.history.insert((case_id, tx.new_id()), note)
  correction = Correction { made: note.made, clerk }
  astray.flag(edit db.astray, db.entries, case_id, case, wrong, correction)
}
