// Saving a clerk's change to a case. Every mutation that changes one ends here.
import calls
import server/backend { Tx }
import ./model/corrections
import ./model/court_case { Case }
import ./model/person
import ./state { HistoryNote, State }

// `summary` says what changed, for the case's history.
pub fn save(edit db: State, edit tx: Tx, case_id: Str, case: Case, summary: Str) {
  if db.cases.get(case_id) == case { return }

  if case.names(tx.user_id) {
    fail calls.forbidden("You can't record yourself in a case. Ask another clerk.")
  }

  if case.has_party_as_lawyer() {
    fail calls.invalid("Nobody can be both a party and a lawyer in one case.")
  }

  if db.cases.has_conflict(case_id, case) {
    fail calls.invalid("Another case already has that number.", field: "number")
  }

  db.cases.put(case_id, case)
  clerk = person.name_of(db.people, tx.user_id)
  note = HistoryNote { made: db.court.stamp(tx.now), clerk, summary }
  db.history.insert((case_id, tx.new_id()), note)
  flag_stray_copies(edit db, case_id, case, note)
}

fn flag_stray_copies(edit db: State, case_id: Str, case: Case, note: HistoryNote) {
  for key in db.entries.all().under(case_id).keys() {
    var entry = db.entries.get(key) else continue
    flags = corrections.flags_for(entry, case, note.made, note.clerk)
    if flags.is_empty() { continue }
    entry.follow_ups += flags
    db.entries.put(key, entry)
  }
}
