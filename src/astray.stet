// The flags that corrections raise. One correction can flag every filing in a case, and no change
// could save all of their entries again. So each flag is a small row of its own, until a clerk next
// follows up that filing, when it moves below the list. Until then it's that copy's latest news.
import server/store
import ./model/corrections { Correction }
import ./model/court_case { Case }
import ./model/entry { Entry, FollowUp, Mailbox }
import ./model/plain
import ./rules
import ./state { Entries, EntryKey }

// A case's id, a filing's number and a party's id.
pub type CopyKey = (Text, Int, Text)

pub type Astray = store.Table<CopyKey, Correction>

// Flags each copy in the case that went astray, and isn't flagged already.
pub fn flag(
  edit flags: Astray,
  entries: Entries,
  case_id: Str,
  case: Case,
  wrong: Mailbox?,
  correction: Correction,
) {
  claim rules.no_copy_is_stray(entries, flags, case_id, case)
  claim every key: CopyKey {
    if not (old flags).has(key) and needs_flag(entries, case_id, case, wrong, key) {
      flags.row(key) == correction
    } else {
      identical(flags.row(key), (old flags).row(key))
    }
  }

  keys = newly_astray(flags, entries, case_id, case, wrong)
  for done, key in keys {
    invariant every other: CopyKey {
      if keys[..done].has(other) {
        flags.row(other) == correction
      } else {
        identical(flags.row(other), (old flags).row(other))
      }
    }

    flags.put(key, correction)
  }

  prove every key: EntryKey {
    if key.0 == case_id and entries.row(key) is some(found) {
      every line in found.filing.service_list {
        if plain.has_stray_copy(found, line, case) {
          needs_flag(entries, case_id, case, wrong, (key.0, key.1, line.party_id))
        }
      }
    }
  }
}

fn newly_astray(
  flags: Astray,
  entries: Entries,
  case_id: Str,
  case: Case,
  wrong: Mailbox?,
) -> List<CopyKey> {
  claim every key in result {
    not flags.has(key) and needs_flag(entries, case_id, case, wrong, key)
  }

  claim every key: CopyKey {
    if not flags.has(key) and needs_flag(entries, case_id, case, wrong, key) { result.has(key) }
  }

  rows = entries.all().under(case_id).to_list()
  prove every key: CopyKey {
    if key.0 == case_id and entries.row((key.0, key.1)) is some(found) {
      any row in rows { row.0 == (key.0, key.1) and identical(row.1, found) }
    }
  }

  rows.flat_map(
    ((key, found)) => unflagged(flags, key, corrections.parties_to_flag(found, case, wrong))
  )
}

fn unflagged(flags: Astray, key: EntryKey, party_ids: [Text]) -> List<CopyKey> {
  claim every it: CopyKey {
    result.has(it) == ((it.0, it.1) == key and party_ids.has(it.2) and not flags.has(it))
  }

  party_ids.map(id => (copy key.0, key.1, copy id)).filter(it => not flags.has(it))
}

spec fn needs_flag(
  entries: Entries,
  case_id: Str,
  case: Case,
  wrong: Mailbox?,
  key: CopyKey,
) -> Bool {
  key.0 == case_id
    and entries.row((key.0, key.1)) is some(found)
    and any line in found.filing.service_list {
      line.party_id == key.2 and plain.needs_new_flag(found, line, case, wrong)
    }
}

pub fn any_in_case(flags: Astray, case_id: Str) -> Bool {
  claim every key: CopyKey {
    if flags.has(key) and key.0 == case_id { result }
  }

  flags.count_under(case_id) > 0
}

pub fn any_on_filing(flags: Astray, filing: EntryKey) -> Bool {
  claim every key: CopyKey {
    if flags.has(key) and (key.0, key.1) == filing { result }
  }

  flags.count_under(filing) > 0
}

// The ids of the parties who have such a flag on this filing.
pub fn parties(flags: Astray, key: EntryKey) -> Set<Text> {
  claim every id: Text { result.has(id) == flags.has((key.0, key.1, id)) }

  Set.of(flags.all().under(key).keys().map(it => it.2))
}

// All that goes below a filing's list.
pub fn all_follow_ups(flags: Astray, key: EntryKey, found: Entry) -> List<FollowUp> {
  found.follow_ups.value + follow_ups(flags, key)
}

// The filing's flags, oldest first.
fn follow_ups(flags: Astray, key: EntryKey) -> List<FollowUp> {
  claim every it in result {
    flags.row((key.0, key.1, it.party_id))?.flag_for(it.party_id) == it
  }

  claim every id: Text {
    if flags.row((key.0, key.1, id)) is some(correction) { result.has(correction.flag_for(id)) }
  }

  flags.all()
    .under(key)
    .to_list()
    .map(((flagged, correction)) => correction.flag_for(flagged.2))
    .sorted_by(it => it.made.moment)
}

// Removes the filing's flags, and returns them to be added to its entry.
pub fn take_from(edit flags: Astray, key: EntryKey) -> List<FollowUp> {
  taken = follow_ups(flags, key)
  _ = flags.remove_range(:under(key))
  taken
}
