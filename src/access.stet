// Who may see a case, file in it and read its filings. Queries and mutations get their rows from
// these functions, and don't test the user themselves. account_guards.stet protects the accounts.
import calls
import time { Date }
import server/backend { Staff, Tx, User }
import server/private_rows { Private }
import ./model/court_case { Caption, Case, Standing }
import ./model/entry { Entry }
import ./model/filing { Document, Reference }
import ./model/party { Party }
import ./model/plain
import ./model/service { Audience }
import ./roles { Role }
import ./state { EntryKey, HistoryNote, State }

// ## Cases

// One person's look at one case, on one day. Only this module can make one, so an export can't skip
// the check, or ask as someone else.
pub check Visit {
  pub readonly case_id: Text,
  pub readonly case: Case,
  pub readonly account_id: Text,
  pub readonly is_clerk: Bool,
  pub readonly today: Date,
}

pub fn Visit.standing(self) -> Standing { @case.standing_of(@account_id, @is_clerk, @today) }

pub spec fn Visit.is_made_by(self, db: State, user: User, now: Moment) -> Bool {
  db.cases.get(@case_id) == @case
    and @account_id == user.id
    and @is_clerk == (user.role >= Role.clerk.rank)
    and @today == db.court.date_at(now)
}

pub spec fn is_neutral(db: State, clerk: User, case_id: Str) -> Bool {
  clerk.role >= Role.clerk.rank
    and db.cases.get(case_id) is some(case)
    and not plain.was_ever_named(case, clerk.id)
}

const no_such_case = "There's no such case, or it isn't one of yours."

pub fn visit(db: State, user: User, now: Moment, case_id: Str) -> Visit {
  claim if succeeds {
    result.case_id == case_id and result.is_made_by(db, user, now)
  }

  claim succeeds
    == (db.cases.get(case_id) is some(saved)
      and (is_neutral(db, user, case_id) or plain.is_named(saved, user.id)))

  found = approach(db, user, db.court.date_at(now), case_id) else fail calls.not_found(no_such_case)
  if found.standing() is :stranger { fail calls.not_found(no_such_case) }
  found
}

// Returns none if there's no such case. This may be a stranger's visit, even if they're a clerk, so
// test its standing before giving it out.
fn approach(db: State, user: User, today: Date, case_id: Str) -> Visit? {
  case = try db.cases.get(case_id)
  Visit { case_id, case, account_id: user.id, is_clerk: user.role >= Role.clerk.rank, today }
}

// A visit to each case that the user may see.
pub fn visits(db: State, user: User, now: Moment) -> List<Visit> {
  if user.role < Role.clerk.rank { return own_visits(db, user, now) }
  today = db.court.date_at(now)
  db.cases.all()
    .keys()
    .filter_map(id => approach(db, user, today, id))
    .filter(it => it.standing() is not :stranger)
}

// A visit to each case that names the user.
pub fn own_visits(db: State, user: User, now: Moment) -> List<Visit> {
  db.cases.all_with_key(it => it.named, user.id).keys().map(id => visit(db, user, now, id))
}

const not_neutral = "This case names you, or once did, so another clerk has to keep its record."

pub fn clerks_visit(db: State, staff: Staff, now: Moment, case_id: Str) -> Visit {
  found = approach(db, User.of_staff(staff), db.court.date_at(now), case_id)
    else fail calls.not_found(no_such_case)
  if found.standing() is not :clerk { fail calls.forbidden(not_neutral) }
  found
}

// A visit to each of those cases that this clerk may keep.
pub fn clerks_visits(db: State, clerk: User, now: Moment, case_ids: [Text]) -> List<Visit> {
  claim every by in result { by.is_made_by(db, clerk, now) }
  claim every id in case_ids {
    if is_neutral(db, clerk, id) {
      any by in result { by.case_id == id }
    }
  }

  today = db.court.date_at(now)
  approached = case_ids.filter_map(id => approach(db, clerk, today, id))
  prove every id in case_ids {
    if db.cases.has(id) {
      any by in approached { by.case_id == id }
    }
  }

  approached.filter(by => by.standing() is :clerk)
}

// Returns the case if the caller may change its record.
pub fn case_to_keep(db: State, tx: Tx, case_id: Str) -> Case {
  if tx.role < Role.clerk.rank { fail calls.forbidden("Only a clerk can do that.") }
  case = db.cases.get(case_id) else fail calls.not_found(no_such_case)
  if case.has_ever_named(tx.user_id) { fail calls.forbidden(not_neutral) }
  case
}

pub fn history(db: State, by: Visit) -> List<HistoryNote> {
  if by.standing() is not :clerk {
    fail calls.forbidden("Only a case's clerks can read its history.")
  }

  db.history.all().under(by.case_id).reversed().values()
}

// Returns the case's number and title, if a mail may give them to this account.
pub fn caption_to_mail(db: State, account_id: Str, case_id: Str) -> Caption? {
  claim if db.cases.get(case_id) is some(saved) and plain.is_named(saved, account_id) {
    result == saved.caption
  } else {
    result is none
  }

  case = db.cases.get(case_id) else panic("a case is never removed")
  if case.names(account_id) { case.caption } else { none }
}

// ## Filing

// The parties for whom the visitor may file today.
pub fn Visit.speaks_for(self) -> List<Party> {
  @case.parties.filter(it => filing.refusal(@case, @account_id, it.id, :everyone, @today) is none)
}

pub fn visit_to_file(db: State, user: User, now: Moment, case_id: Str) -> Visit {
  found = visit(db, user, now, case_id)
  if found.speaks_for().is_empty() {
    fail calls.forbidden(
      "You can't file here today. The case has to be open, and you have to be a party's lawyer, or a party without one."
    )
  }

  found
}

// This is `case_to_keep`, for a change that enters a filing. That has a `Tx` and no `User`, so it
// can't use `approach`.
pub fn clerks_visit_to_file(db: State, tx: Tx, case_id: Str) -> Visit {
  case = case_to_keep(db, tx, case_id)
  check_has_parties(case)
  Visit { case_id, case, account_id: tx.user_id, is_clerk: true, today: db.court.date_at(tx.now) }
}

pub fn check_has_parties(case: Case) {
  if case.parties.is_empty() {
    fail calls.forbidden("This case has no parties yet, so there's nobody to serve.")
  }
}

// ## Reading

// Someone who sees just the `entry` learns who filed it, when, and who was served.
type Sight = hidden | entry | document

table sight(standing: Standing, audience: Audience, was_served: Bool) -> Sight {
  :counsel or :clerk | _             | _    => :document
  :party             | :everyone     | _    => :document
  :party             | :lawyers_only | _    => :entry
  :off_record        | :everyone     | true => :document
  :off_record        | :lawyers_only | true => :entry
  _                  | _             | _    => :hidden
}

fn Visit.sight_of(self, found: Entry) -> Sight {
  claim (result is :document) == plain.may_read(@case, found, @account_id, @is_clerk, @today)

  standing = @standing()
  was_served = standing is :off_record and found.first_served_on(@account_id) is not none
  usual = sight(standing, found.filing.audience, was_served)
  is_shut = found.struck_by is not none and standing is not :clerk
  if is_shut and usual is :document { :entry } else { usual }
}

// The entries that the visitor may know of, in order, with their numbers.
pub fn entries(db: State, by: Visit) -> List<(Int, Entry)> {
  claim every it in result {
    db.entries.get((by.case_id, it.0)) is some(found) and identical(it.1, found)
  }

  claim every number: Int {
    if db.entries.get((by.case_id, number)) is some(found)
        and plain.may_read(by.case, found, by.account_id, by.is_clerk, by.today) {
      any it in result { it.0 == number }
    }
  }

  rows = db.entries.all().under(by.case_id).to_list()
  prove every number: Int {
    if db.entries.get((by.case_id, number)) is some(found) {
      any row in rows { row.0.1 == number and identical(row.1, found) }
    }
  }

  rows
    .filter(((_, found)) => by.sight_of(found) is not :hidden)
    .map(((key, found)) => (key.1, found))
}

// The same, for just those that respond to one filing.
pub fn responses(db: State, by: Visit, number: Int) -> List<(Int, Entry)> {
  claim every it in result {
    db.entries.get((by.case_id, it.0))?.filing.responds_to == number
  }

  claim every later: Int {
    if db.entries.get((by.case_id, later)) is some(found)
        and found.filing.responds_to == number
        and plain.may_read(by.case, found, by.account_id, by.is_clerk, by.today) {
      any it in result { it.0 == later }
    }
  }

  rows = db.entries.all_with_key(it => it.responding_to, (by.case_id, number)).to_list()
  prove every later: Int {
    if db.entries.get((by.case_id, later)) is some(found) and found.filing.responds_to == number {
      any row in rows { row.0.1 == later and identical(row.1, found) }
    }
  }

  rows
    .filter(((_, found)) => by.sight_of(found) is not :hidden)
    .map(((key, found)) => (key.1, found))
}

pub fn one_entry(db: State, by: Visit, number: Int) -> Entry {
  if db.entries.get((by.case_id, number)) is some(found) and by.sight_of(found) is not :hidden {
    return found
  }

  fail calls.not_found("There's no such filing, or it isn't one that you may see.")
}

// Returns a filing's title and text, if the visitor may read them today. A claim in main.stet says
// that nothing else can look inside a document.
pub fn document(db: State, by: Visit, number: Int) -> Document? {
  // The first five claims look covered by the sixth, but keep them. They're worded without
  // `plain.may_read`, so they also check that definition, which the sixth takes on trust.
  spec audience = db.entries.get((by.case_id, number))?.filing.audience
  spec is_party = any it in by.case.parties { it.details.account_id == by.account_id }
  spec has_appeared = any client in by.case.parties {
    any it in client.appearances { it.lawyer_id == by.account_id }
  }

  spec is_acting = any client in by.case.parties {
    any it in client.appearances { it.lawyer_id == by.account_id and it.term.covers(by.today) }
  }

  // A lawyers-only filing never opens to a party, or to a lawyer who has left or hasn't started.
  claim if audience == :lawyers_only and (is_party or (has_appeared and not is_acting)) {
    result is none
  }

  // No filing opens to a stranger, or to a clerk who has been taken off the case.
  claim if not (is_party or has_appeared or by.is_clerk) { result is none }
  claim if not (is_party or has_appeared) and by.case.named_before.has(by.account_id) {
    result is none
  }

  // A struck filing opens to nobody but a clerk whom the case has never named.
  spec is_struck = db.entries.get((by.case_id, number)) is some(it) and it.struck_by is not none
  claim if is_struck and result is not none {
    by.is_clerk and not (is_party or has_appeared or by.case.named_before.has(by.account_id))
  }

  // Of the rest, acting lawyers can read every one, and parties can read the ordinary ones.
  spec is_saved =
    audience is not none and db.documents.get((by.case_id, number))?.owner == by.case_id
  claim if is_saved
      and not is_struck
      and ((is_acting and not is_party) or (is_party and audience == :everyone)) {
    result is not none
  }

  // It opens just what NOTES.md says, so a lawyer who has left keeps only the ordinary filings that
  // were served on them, and a clerk whom the case has never named reads them all.
  claim (result is not none)
    == (is_saved
      and db.entries.get((by.case_id, number)) is some(found)
      and plain.may_read(by.case, found, by.account_id, by.is_clerk, by.today))

  // What it opens is this filing's own document.
  claim if result is some(opened) {
    db.documents.get((by.case_id, number)) == Private(by.case_id, opened)
  }

  if by.sight_of(try db.entries.get((by.case_id, number))) is not :document { return none }
  stored = try db.documents.get((by.case_id, number))
  stored.read(private_rows.read_as(by.case_id))
}

// Names the filing that this one responds to, if any.
pub fn responded_to(db: State, by: Visit, response: Entry) -> Reference? {
  number = try response.filing.responds_to
  Reference { number, title: document(db, by, number)?.title }
}
