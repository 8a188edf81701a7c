// Saving a clerk's change to a case. Every mutation that changes one ends here.
import calls
import server/backend { Tx }
import ./access
import ./invariants
import ./model/corrections
import ./model/court { Stamp }
import ./model/court_case { Case }
import ./model/entry { Mailbox }
import ./model/person
import ./model/plain
import ./rules
import ./state { Entries, EntryKey, HistoryNote, State }

// `summary` says what changed, for the case's history. `wrong` is an address that the change gives
// up, if the clerk says that it was wrong.
pub fn save(
  edit db: State,
  edit tx: Tx,
  case_id: Str,
  changed: Case,
  summary: Str,
  wrong: Mailbox? = none,
) {
  saved = db.cases.get(case_id)
  if saved == changed { return }

  case = if saved is some(original) { changed.remembering(original) } else { changed }
  access.check_may_name(tx, saved, case)
  if case.names(tx.user_id) {
    fail calls.forbidden("You can't record yourself in a case. Ask another clerk.")
  }

  if case.has_party_as_lawyer() {
    fail calls.invalid("Nobody can be both a party and a lawyer in one case.")
  }

  if db.cases.has_conflict(case_id, case) {
    fail calls.invalid("Another case already has that number.", field: "number")
  }

  db.cases.put(case_id, case)
  clerk = person.name_of(db.people, tx.user_id)
  note = HistoryNote { made: db.court.stamp(tx.now), clerk, summary }
  db.history.insert((case_id, tx.new_id()), note)
  flag_stray_copies(edit db.entries, case_id, case, wrong, note)
}

fn flag_stray_copies(
  edit entries: Entries,
  case_id: Str,
  case: Case,
  wrong: Mailbox?,
  note: HistoryNote,
) {
  claim rules.no_copy_is_stray(entries, case_id, case)
  claim every key: EntryKey {
    only_gains_flags(old entries, entries, case_id, note.made, key)
  }

  claim every party_id: Text {
    if invariants.is_listed(entries, case_id, party_id) {
      invariants.is_listed(old entries, case_id, party_id)
    }
  }

  claim if wrong is some(mailbox) {
    every number: Int {
      flags_copies_for(mailbox, old entries, entries, (case_id, number))
    }
  }

  keys = entries.all().under(case_id).keys()
  for done, key in keys {
    invariant every i in 0..done {
      if entries.row(keys[i]) is some(it) { plain.has_no_stray_copy(it, case) }
    }

    invariant every other: EntryKey {
      only_gains_flags(old entries, entries, case_id, note.made, other)
    }

    invariant every i in done..keys.size {
      identical(entries.row(keys[i]), (old entries).row(keys[i]))
    }

    invariant if wrong is some(mailbox) {
      every i in 0..done { flags_copies_for(mailbox, old entries, entries, keys[i]) }
    }

    var entry = entries.get(key) else continue
    flags = corrections.flags_for(entry, case, wrong, note.made, note.clerk)
    if flags.is_empty() { continue }
    entry.add_follow_ups(flags)
    entries.put(key, entry)
  }
}

spec fn only_gains_flags(
  before: Entries,
  after: Entries,
  case_id: Str,
  made: Stamp,
  key: EntryKey,
) -> Bool {
  if identical(after.row(key), before.row(key)) { return true }
  (some(was), some(now)) = (before.row(key), after.row(key)) else return false
  kept = was.follow_ups.size
  key.0 == case_id
    and now.filing == was.filing
    and not plain.is_struck(was)
    and not plain.is_struck(now)
    and now.follow_ups.size > kept
    and now.follow_ups[..kept] == was.follow_ups.value
    and every i in kept..now.follow_ups.size {
      corrections.is_flag_on(was, made, now.follow_ups[i])
    }
}

spec fn flags_copies_for(mailbox: Mailbox, before: Entries, after: Entries, key: EntryKey) -> Bool {
  was = before.row(key) else return true
  every line in was.filing.service_list {
    if plain.is_served_at(was, line, mailbox) {
      after.row(key) is some(now) and plain.has_open_flag(now, line)
    }
  }
}
