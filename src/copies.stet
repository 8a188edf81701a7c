// How each party's copy of a filing stands. This is the one place to ask, since the answer is saved
// in two: an entry has the list and its follow-ups, and `State.astray` has any flag that a
// correction has raised since. Such a flag is the copy's latest news, unless the filing is struck.
import ./access { Visit }
import ./astray { Astray }
import ./model/entry { Entry, FollowUp, Mailbox }
import ./model/plain
import ./model/service { Service, ServiceLine }
import ./state { EntryKey, State }

// ## One filing
// These take `db.astray` and not the whole State, so privacy.stet's proof knows they read no title.

// Returns the flag or the unposted copy that a clerk has to deal with for this party, if any.
pub fn outstanding(astray: Astray, key: EntryKey, found: Entry, line: ServiceLine) -> Service? {
  latest_news(found, line, astray.has((key.0, key.1, line.party_id)))
}

fn latest_news(found: Entry, line: ServiceLine, is_astray: Bool) -> Service? {
  if is_astray and found.struck_by is none {
    :flagged(:record_corrected)
  } else {
    found.outstanding_when_saved(line)
  }
}

// A copy that waits for a clerk is either flagged, or still to be posted.
pub type Pile = flags | post

pub spec fn is_in(
  pile: Pile,
  astray: Astray,
  key: EntryKey,
  found: Entry,
  line: ServiceLine,
) -> Bool {
  is_astray = astray.has((key.0, key.1, line.party_id)) and not plain.is_struck(found)
  match pile {
    :flags => is_astray or plain.has_open_flag(found, line)
    :post => not is_astray and plain.awaits_post(found, line)
  }
}

// Returns where each of the filing's copies in that pile is on its list.
pub fn lines_in(pile: Pile, astray: Astray, key: EntryKey, found: Entry) -> List<Int> {
  claim every at, line in found.filing.service_list {
    result.has(at) == is_in(pile, astray, key, found, line)
  }

  astray_ids = parties_astray(astray, key)
  var lines = List<Int>()
  for at, line in found.filing.service_list {
    how = latest_news(found, line, astray_ids.has(line.party_id)) else continue
    if (how is :flagged(_)) == (pile is :flags) { lines.push(at) }
  }

  lines
}

fn parties_astray(astray: Astray, key: EntryKey) -> Set<Text> {
  claim every id: Text { result.has(id) == astray.has((key.0, key.1, id)) }

  Set.of(astray.all().under(key).keys().map(it => it.2))
}

// ## Below its list

pub fn follow_ups(db: State, key: EntryKey, found: Entry) -> List<FollowUp> {
  found.follow_ups.value + flags_to_move(db, key)
}

// The entry is being saved anyway, so its flags move into it, ahead of the new follow-up.
pub fn add_follow_up(edit db: State, key: EntryKey, follow_up: FollowUp) {
  added = flags_to_move(db, key) + [follow_up]
  _ = db.astray.remove_range(:under(key))
  _ = db.entries.update(key, it => it.add_follow_ups(added))
}

// The filing's flags that aren't in its entry yet, oldest first.
fn flags_to_move(db: State, key: EntryKey) -> List<FollowUp> {
  claim every it in result {
    db.astray.row((key.0, key.1, it.party_id))?.flag_for(it.party_id) == it
  }

  claim every id: Text {
    if db.astray.row((key.0, key.1, id)) is some(correction) { result.has(correction.flag_for(id)) }
  }

  db.astray.all()
    .under(key)
    .to_list()
    .map(((flagged, correction)) => correction.flag_for(flagged.2))
    .sorted_by(it => it.made.moment)
}

// ## A whole case

// Whether any copy counts as served at that address, or will once it's posted.
pub fn any_served_at(db: State, case_id: Str, mailbox: Mailbox) -> Bool {
  claim result == any key: EntryKey {
    key.0 == case_id
      and db.entries.row(key) is some(found)
      and not db.astray.has((key.0, key.1, mailbox.party_id))
      and any line in found.filing.service_list { plain.is_served_at(found, line, mailbox) }
  }

  db.entries.all().under(case_id).to_list().any(((key, found)) => {
    found.filing.service_list.any(line => found.was_posted_to_when_saved(line, mailbox))
      and not db.astray.has((key.0, key.1, mailbox.party_id))
  })
}

// Each filing with a copy in either pile has work. So may one that was struck after a correction.
pub spec fn has_work(db: State, key: EntryKey) -> Bool {
  db.entries.get(key) is some(found)
    and (found.had_work_when_saved()
      or any party_id: Text { db.astray.has((key.0, key.1, party_id)) })
}

pub fn case_has_work(db: State, case_id: Str) -> Bool {
  claim every key: EntryKey {
    if key.0 == case_id and has_work(db, key) { result }
  }

  needing = db.entries.all_with_key(it => it.needing_clerk, case_id).keys()
  not needing.is_empty() or db.astray.count_under(case_id) > 0
}

// The entries that have work for a clerk in that case, with their numbers.
pub fn entries_with_work(db: State, by: Visit) -> List<(Int, Entry)> {
  claim every number: Int {
    if db.entries.get((by.case_id, number)) is some(found) and has_work(db, (by.case_id, number)) {
      any it in result { it.0 == number and identical(it.1, found) }
    }
  }

  if by.standing() is not :clerk { panic("only a case's clerks have it on their desk") }
  needing = Set.of(db.entries.all_with_key(it => it.needing_clerk, by.case_id).keys())
  prove every number: Int {
    if db.entries.get((by.case_id, number)) is some(found) and found.had_work_when_saved() {
      needing.has((by.case_id, number))
    }
  }

  rows = db.entries.all().under(by.case_id).to_list()
  prove every number: Int {
    if db.entries.get((by.case_id, number)) is some(found) {
      any row in rows { row.0 == (by.case_id, number) and identical(row.1, found) }
    }
  }

  rows
    .filter(((key, _)) => needing.has(key) or db.astray.count_under(key) > 0)
    .map(((key, found)) => (key.1, found))
}
