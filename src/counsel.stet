// Recording the dates on which each lawyer starts and stops representing a party.
import calls { Edit, Seen }
import time { Date }
import server/backend { Staff, Tx }
import ./access
import ./model/party { Appearance, Party }
import ./model/person
import ./model/plain
import ./parties
import ./record
import ./state { State }

pub type Term = party.Term

// Says which appearance a call is about.
pub data AppearanceId { case_id: Text, party_id: Text, id: Text }

// The appearance that this one `replaces`, if any, stops on the day that it starts. That's a single
// change, so no filing can fall between the two.
pub data Appointment { lawyer_id: Text, term: Term, replaces: Text? = none }

export mutation appoint(
  _: Staff,
  edit db: State,
  edit tx: Tx,
  case_id: Text,
  party_id: Text,
  appointment: Appointment,
) -> AppearanceId {
  Appointment { lawyer_id, term, replaces } = appointment
  var case = access.case_to_keep(db, tx, case_id)
  edit client = case.parties[parties.position_of(case, party_id)]
  added = Appearance { id: tx.new_id(), lawyer_id, term }
  var summary = "Recorded {describe(db, client, added)}."
  if replaces is some(replaced_id) {
    replaced = stop_for_successor(edit client, replaced_id, term.starts)
    summary += " They replace {person.name_of(db.people, replaced.lawyer_id)}."
  }

  check_is_on_roll(db, lawyer_id)
  put_on_record(edit client, client.appearances.size, added)
  record.save(edit db, edit tx, case_id, case, summary)
  AppearanceId { case_id, party_id, id: added.id }
}

export mutation change_dates(
  _: Staff,
  edit db: State,
  edit tx: Tx,
  which: AppearanceId,
  change: Edit<Term>,
) -> Term {
  var case = access.case_to_keep(db, tx, which.case_id)
  edit client = case.parties[parties.position_of(case, which.party_id)]
  at = position_of(client, which.id)
  original = take_off_record(edit client, at)
  term = change.over(original.term)
  changed = Appearance { ..original, term }
  if term.stage_on(db.court.date_at(tx.now)) is not :ended {
    check_is_on_roll(db, changed.lawyer_id)
  }

  put_on_record(edit client, at, changed)
  summary = "Changed the dates of {describe(db, client, changed)}."
  record.save(edit db, edit tx, which.case_id, case, summary)
  term
}

// This is for an entry that was made by mistake. A lawyer who leaves is given a stop date instead.
export mutation strike(
  _: Staff,
  edit db: State,
  edit tx: Tx,
  which: AppearanceId,
  seen: Seen<Term>,
) {
  var case = access.case_to_keep(db, tx, which.case_id)
  edit client = case.parties[parties.position_of(case, which.party_id)]
  struck = take_off_record(edit client, position_of(client, which.id))
  seen.check_unchanged(struck.term)
  summary = "Struck the entry of {describe(db, client, struck)}."
  record.save(edit db, edit tx, which.case_id, case, summary)
}

fn position_of(client: Party, appearance_id: Str) -> Int {
  client.appearances.find_where(it => it.id == appearance_id)
    else fail calls.not_found("That lawyer's entry has been struck from the case.")
}

fn stop_for_successor(edit client: Party, appearance_id: Str, day: Date) -> Appearance {
  claim if plain.has_no_overlap(old client) { plain.has_no_overlap(client) }

  edit replaced = client.appearances[position_of(client, appearance_id)]
  if not replaced.term.covers(day) and replaced.term.stops != day {
    fail calls.invalid(
      "That lawyer isn't acting on the day that the new one starts.",
      field: "replaces",
    )
  }

  replaced.term = Term { starts: replaced.term.starts, stops: day }
  replaced
}

fn check_is_on_roll(db: State, account_id: Str) {
  if db.people.get(account_id)?.profile.bar_number is none {
    fail calls.invalid("That person isn't on the roll. Enter their bar number under People.")
  }
}

// This keeps a lawyer from being listed twice for one party.
fn put_on_record(edit client: Party, at: Int, added: Appearance) {
  claim if plain.has_no_overlap(old client) { plain.has_no_overlap(client) }

  if client.appearances.any(
    it => it.lawyer_id == added.lawyer_id and it.term.overlaps(added.term)
  ) {
    fail calls.invalid("That lawyer already represents this party on some of those days.")
  }

  client.appearances.insert(at, added)
}

fn take_off_record(edit client: Party, at: Int) -> Appearance {
  claim if plain.has_no_overlap(old client) { plain.has_no_overlap(client) }

  client.appearances.remove(at)
}

fn describe(db: State, client: Party, appearance: Appearance) -> Text {
  lawyer = person.name_of(db.people, appearance.lawyer_id)
  ending = if appearance.term.stops is some(stops) { " and stopping {stops}" } else { "" }
  "{lawyer} for {client.details.name}, starting {appearance.term.starts}{ending}"
}
