// The rules that every change to the saved data has to follow, whichever mutation, job or sign-up
// made it. A change that breaks one saves nothing, and each `proved require` has `stet prove` show
// that no change can.
import server/saved_state { Tx }
import ./roles { Role }
import ./state { State }

fn is_by_clerk(tx: Tx) -> Bool { tx.role >= Role.clerk.rank }

pub fn for_people(before: State, after: State, edit tx: Tx) {
  only_own_name = after.names.all_changes(before.names, (id, _, _) => id == tx.user_id)
  tx.guard_rule("only a clerk sets someone else's name", only_own_name or is_by_clerk(tx))
}

pub fn for_cases(before: State, after: State, edit tx: Tx) {
  only_clerks = after.cases.all_changes(before.cases, (_, _, _) => is_by_clerk(tx))
  kept_only_clerks = tx.keeps_rule("only a clerk changes a case", only_clerks)
  proved require kept_only_clerks
}
