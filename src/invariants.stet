// The tests behind `State.invariants`, which names them. They say how saved rows agree with each
// other. Each looks at just the rows that changed, and at a start every row counts as new.
import ./model/plain
import ./state { Entries, EntryKey, State }

// The desk and every correction look up each party whom a list names.
pub fn listed_parties_are_in_the_case(before: State, after: State) -> Bool {
  after.entries.all_changes(before.entries, (key, was, now) => {
    entry = now else return true
    was?.filing == entry.filing
      or (after.cases.get(key.0) is some(case)
        and entry.filing.service_list.all(line => plain.party_in(case, line.party_id) is not none))
  })
}

pub fn listed_parties_stay(before: State, after: State) -> Bool {
  after.cases.all_changes(before.cases, (id, was, now) => {
    original = was else return true
    changed = now else return false
    original.parties.all(client => {
      plain.party_in(changed, client.id) is not none
        or not finds_listed(after.entries, id, client.id)
    })
  })
}

pub spec fn is_listed(entries: Entries, case_id: Str, party_id: Str) -> Bool {
  opaque

  any key: EntryKey {
    key.0 == case_id
      and entries.row(key) is some(it)
      and any line in it.filing.service_list { line.party_id == party_id }
  }
}

fn finds_listed(entries: Entries, case_id: Str, party_id: Str) -> Bool {
  claim result == is_listed(entries, case_id, party_id)

  entries.all()
    .under(case_id)
    .values()
    .any(it => it.filing.service_list.any(line => line.party_id == party_id))
}

pub fn entries_have_documents(before: State, after: State) -> Bool {
  after.entries.all_changes(before.entries, (key, was, now) => {
    (was is not none and now is not none) or is_paired(after, key)
  }) and after.documents.all_changes(before.documents, (key, _, _) => is_paired(after, key))
}

// A document whose owner isn't its case wouldn't open to anyone.
fn is_paired(db: State, key: EntryKey) -> Bool {
  if db.entries.has(key) {
    db.documents.get(key)?.owner == key.0
  } else {
    not db.documents.has(key)
  }
}

// A proof starts from any rows at all, so this excuses a case that already had an overlap. No saved
// one has, since a new case and a start get no such excuse.
pub fn terms_never_overlap(before: State, after: State) -> Bool {
  after.cases.all_changes(before.cases, (_, was, now) => {
    changed = now else return true
    changed.parties.all(plain.has_no_overlap)
      or (was is some(original) and not original.parties.all(plain.has_no_overlap))
  })
}

// Otherwise excusing one party would clear another's flag.
pub fn party_ids_are_unique(before: State, after: State) -> Bool {
  after.cases.all_new_values(
    before.cases,
    case => case.parties.map(it => it.id),
    ids => Set.of(ids).size == ids.size,
  )
}
