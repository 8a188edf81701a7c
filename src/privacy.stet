// Proves that what a filing says makes no difference to what's sent to someone who may not read it.
// Each proof asks a query twice, and rewords the filing in between. The server never calls this
// code. Add a proof for each new query that calls `access.document`.
import server/backend { Now, Staff, User }
import server/private_rows { Private }
import ./access { Visit }
import ./copies { Pile }
import ./docket
import ./follow_ups
import ./inbox
import ./model/filing { Document }
import ./model/plain
import ./roles { Role }
import ./state { EntryKey, State }

// The rule of reading from a query's side, which includes finding the case and the court's date.
pub fn may_read_now(db: State, user: User, now: Moment, case_id: Str, number: Int) -> Bool {
  db.cases.get(case_id) is some(case)
    and db.entries.get((case_id, number)) is some(found)
    and db.documents.get((case_id, number))?.owner == case_id
    and plain.may_read(case, found, user.id, user.role >= Role.clerk.rank, db.court.date_at(now))
}

pub data Rewording { key: EntryKey, document: Document }

fn reword_if_hidden(edit db: State, user: User, now: Moment, rewording: Rewording) {
  // The user's own visits open what they did before.
  claim every by: Visit {
    if by.is_made_by(db, user, now) {
      every n: Int {
        identical(access.document(db, by, n), access.document(old db, by, n))
      }
    }
  }

  (case_id, number) = rewording.key
  is_saved = db.documents.get(rewording.key)?.owner == case_id
  if is_saved and not may_read_now(db, user, now, case_id, number) {
    db.documents.put(rewording.key, Private(case_id, rewording.document))
  }
}

// A refusal could give a secret away too, so those are compared as well.
type Outcome<T, E> = replied(T) | refused(E)

fn outcome<T, E>(ask: fn() -> T fails E) -> Outcome<T, E> {
  :replied(ask() catch refusal { return :refused(refusal) })
}

pub fn filing_screen_keeps_secret(
  edit db: State,
  user: User,
  now: Now,
  rewording: Rewording,
  case_id: Text,
  number: Int,
) -> ProofOnly<Bool> fails nothing {
  claim result

  before = outcome(() => docket.one(user, now, db, case_id, number))
  reword_if_hidden(edit db, user, now, rewording)
  after = outcome(() => docket.one(user, now, db, case_id, number))
  proof_only(identical(before, after))
}

pub fn docket_keeps_secret(
  edit db: State,
  user: User,
  now: Now,
  rewording: Rewording,
  case_id: Text,
) -> ProofOnly<Bool> fails nothing {
  claim result

  before = outcome(() => docket.list(user, now, db, case_id))
  reword_if_hidden(edit db, user, now, rewording)
  after = outcome(() => docket.list(user, now, db, case_id))
  proof_only(identical(before, after))
}

pub fn inbox_keeps_secret(
  edit db: State,
  user: User,
  now: Now,
  rewording: Rewording,
) -> ProofOnly<Bool> fails nothing {
  claim result

  before = outcome(() => inbox.list(user, now, db))
  reword_if_hidden(edit db, user, now, rewording)
  after = outcome(() => inbox.list(user, now, db))
  proof_only(identical(before, after))
}

pub fn desk_keeps_secret(
  edit db: State,
  staff: Staff,
  now: Now,
  rewording: Rewording,
  pile: Pile,
  search: Text,
  page: Int,
) -> ProofOnly<Bool> fails nothing {
  claim result

  before = outcome(() => follow_ups.waiting(staff, now, db, pile, search, page))
  reword_if_hidden(edit db, User.of_staff(staff), now, rewording)
  after = outcome(() => follow_ups.waiting(staff, now, db, pile, search, page))
  proof_only(identical(before, after))
}
