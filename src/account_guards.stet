// What a clerk may not do with someone's account. These keep a clerk from getting at a case of
// their own, and from getting beyond the chiefs' reach.
import calls
import server/backend { Tx }
import ./model/court_case { Case }
import ./model/plain
import ./roles { Role }
import ./rules
import ./state { State }

// Otherwise a clerk could name the chiefs in a case, and so keep them from removing him. `original`
// is none for a new case.
pub fn check_may_name(tx: Tx, original: Case?, changed: Case) {
  claim fails == any id: Text {
    plain.is_named(changed, id)
      and rules.is_new_chief(original, tx, id)
      and (tx.role < Role.chief_clerk.rank or id == tx.user_id)
  }

  needs_another = changed.account_ids().any(id => {
    is_chief = tx.members.get(id) is some(account) and account.role >= Role.chief_clerk.rank
    is_chief
      and not (original is some(case) and case.names(id))
      and (tx.role < Role.chief_clerk.rank or id == tx.user_id)
  })

  if needs_another {
    fail calls.forbidden("That account is a chief clerk's, so another chief clerk has to do this.")
  }
}

// Otherwise a clerk who is a party could disable the other side's lawyer.
pub fn check_may_keep_account(db: State, tx: Tx, account_id: Str) {
  own_cases = db.cases.all_with_key(it => it.ever_named, tx.user_id).values()
  if own_cases.any(case => case.names(account_id)) {
    fail calls.forbidden(
      "That account is in a case that names you, or once did, so another clerk has to do this."
    )
  }
}

// Otherwise a chief clerk who is a party could read their case through a second account, or leave
// it with no clerk.
pub fn check_may_choose_clerks(db: State, tx: Tx, account_id: Str, given: Role? = none) {
  is_clerk = tx.members.get(account_id) is some(account) and account.role >= Role.clerk.rank
  if is_clerk or given is some(:clerk | :chief_clerk) { check_chief_has_no_open_case(db, tx) }
}

pub fn check_chief_has_no_open_case(db: State, tx: Tx) {
  claim fails == (tx.role >= Role.chief_clerk.rank and rules.is_in_open_case(db, tx.user_id))

  if tx.role < Role.chief_clerk.rank { return }
  own_cases = db.cases.all_with_key(it => it.named, tx.user_id).values()
  if own_cases.first_where(case => not case.is_closed) is some(case) {
    fail calls.forbidden(
      "Case {case.caption.number} is open and names you, so another chief clerk has to do this."
    )
  }
}
