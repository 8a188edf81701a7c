// The rules that every change to the saved data has to follow, whichever mutation, job or sign-up
// made it. A change that breaks one saves nothing, and each `proved require` has `stet prove` show
// that no change can.
import server/saved_state { Tx }
import ./model/person { Profile }
import ./roles { Role }
import ./state { State }

fn is_by_clerk(tx: Tx) -> Bool { tx.role >= Role.clerk.rank }

pub fn for_the_court(before: State, after: State, edit tx: Tx) {
  if after.court == before.court { return }

  is_by_chief = tx.role >= Role.chief_clerk.rank
  kept_only_chief = tx.keeps_rule("only the chief clerk changes the settings", is_by_chief)
  proved require kept_only_chief

  goes_back = before.cases.size() > 0 and after.court.date_at(tx.now) < before.court.date_at(tx.now)
  tx.guard_rule("the court's date never goes back", not goes_back)
}

pub fn for_people(before: State, after: State, edit tx: Tx) {
  // All that others do to their own row is join, and accept an invitation.
  only_clerks = after.people.all_changes(before.people, (id, was, now) => {
    if is_by_clerk(tx) { return true }
    profile = now?.profile else return false
    id == tx.user_id and profile == (was?.profile else Profile { name: profile.name })
  })

  kept_only_clerks = tx.keeps_rule("only a clerk changes a name or the roll", only_clerks)
  proved require kept_only_clerks
}

pub fn for_cases(before: State, after: State, edit tx: Tx) {
  only_clerks = after.cases.all_changes(before.cases, (_, _, _) => is_by_clerk(tx))
  kept_only_clerks = tx.keeps_rule("only a clerk changes a case", only_clerks)
  proved require kept_only_clerks
}
