// The flags that corrections raise. One correction can flag every filing in a case, and no change
// could save all of their entries again. So each flag is a small row of its own, until a clerk next
// follows up that filing, when it moves below the list. This file raises them, and copies.stet
// reads them.
import server/store
import ./model/corrections { Correction }
import ./model/court_case { Case }
import ./model/entry { Mailbox }
import ./model/plain
import ./rules
import ./state { Entries, EntryKey }

// A case's id, a filing's number and a party's id.
pub type CopyKey = (Text, Int, Text)

pub type Astray = store.Table<CopyKey, Correction>

// Flags each copy in the case that went astray, and isn't flagged already.
pub fn flag(
  edit astray: Astray,
  entries: Entries,
  case_id: Str,
  case: Case,
  wrong: Mailbox?,
  correction: Correction,
) {
  claim rules.is_up_to_date(entries, astray, case_id, case)
  claim every key: CopyKey {
    if not (old astray).has(key) and needs_flag(entries, case_id, case, wrong, key) {
      astray.row(key) == correction
    } else {
      identical(astray.row(key), (old astray).row(key))
    }
  }

  keys = newly_astray(astray, entries, case_id, case, wrong)
  for done, key in keys {
    invariant every other: CopyKey {
      if keys[..done].has(other) {
        astray.row(other) == correction
      } else {
        identical(astray.row(other), (old astray).row(other))
      }
    }

    astray.put(key, correction)
  }

  prove every key: EntryKey {
    if key.0 == case_id and entries.row(key) is some(found) {
      every line in found.filing.service_list {
        if plain.has_stray_copy(found, line, case) {
          needs_flag(entries, case_id, case, wrong, (key.0, key.1, line.party_id))
        }
      }
    }
  }
}

fn newly_astray(
  astray: Astray,
  entries: Entries,
  case_id: Str,
  case: Case,
  wrong: Mailbox?,
) -> List<CopyKey> {
  claim every key in result {
    not astray.has(key) and needs_flag(entries, case_id, case, wrong, key)
  }

  claim every key: CopyKey {
    if not astray.has(key) and needs_flag(entries, case_id, case, wrong, key) { result.has(key) }
  }

  rows = entries.all().under(case_id).to_list()
  prove every key: CopyKey {
    if key.0 == case_id and entries.row((key.0, key.1)) is some(found) {
      any row in rows { row.0 == (key.0, key.1) and identical(row.1, found) }
    }
  }

  rows.flat_map(
    ((key, found)) => unflagged(astray, key, corrections.parties_to_flag(found, case, wrong))
  )
}

fn unflagged(astray: Astray, key: EntryKey, party_ids: [Text]) -> List<CopyKey> {
  claim every it: CopyKey {
    result.has(it) == ((it.0, it.1) == key and party_ids.has(it.2) and not astray.has(it))
  }

  party_ids.map(id => (copy key.0, key.1, copy id)).filter(it => not astray.has(it))
}

spec fn needs_flag(
  entries: Entries,
  case_id: Str,
  case: Case,
  wrong: Mailbox?,
  key: CopyKey,
) -> Bool {
  key.0 == case_id
    and entries.row((key.0, key.1)) is some(found)
    and any line in found.filing.service_list {
      line.party_id == key.2 and plain.needs_new_flag(found, line, case, wrong)
    }
}
