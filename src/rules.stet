// The tests behind `State.rules`, which names them. Each compares the saved data before and after a
// change, and returns whether the change is allowed.
import server/saved_state { Tx }
import ./model/person { Profile }
import ./roles { Role }
import ./state { State }

fn is_by_clerk(tx: Tx) -> Bool { tx.role >= Role.clerk.rank }

// ## The court and its people

pub fn only_chief_sets_court(before: State, after: State, tx: Tx) -> Bool {
  after.court == before.court or tx.role >= Role.chief_clerk.rank
}

pub fn date_never_goes_back(before: State, after: State, tx: Tx) -> Bool {
  after.court == before.court
    or before.cases.size() == 0
    or after.court.date_at(tx.now) >= before.court.date_at(tx.now)
}

// All that others do to their own row is join, and accept an invitation.
pub fn only_clerks_keep_roll(before: State, after: State, tx: Tx) -> Bool {
  is_by_clerk(tx) or after.people.all_changes(before.people, (id, was, now) => {
    profile = now?.profile else return false
    id == tx.user_id and profile == (was?.profile else Profile { name: profile.name })
  })
}

// ## Cases

pub fn only_clerks_keep_cases(before: State, after: State, tx: Tx) -> Bool {
  after.cases.all_changes(before.cases, (_, was, now) => {
    changed = now else return false
    was_named = was is some(original) and original.names(tx.user_id)
    is_by_clerk(tx) and not was_named and not changed.names(tx.user_id)
  })
}

pub fn no_party_is_a_lawyer(before: State, after: State) -> Bool {
  after.cases.all_changes(before.cases, (_, _, now) => now?.has_party_as_lawyer() != true)
}

pub fn history_is_complete(before: State, after: State) -> Bool {
  after.history.all_old_rows(before.history, _ => false)
    and after.cases.all_changes(before.cases, (id, _, _) => {
      after.history.count_under(id) > before.history.count_under(id)
    })
}
