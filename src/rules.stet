// The tests behind `State.rules`, which names them. Each compares the saved data before and after a
// change, and returns whether the change is allowed. They ask model/plain.stet who is in a case,
// and not the helpers that the mutations use.
import server/saved_state { Tx }
import ./astray { Astray }
import ./model/court_case { Case }
import ./model/entry { Entry, FollowUp }
import ./model/filing { CourtFiling, Filing, Paper }
import ./model/person { Profile }
import ./model/plain
import ./model/service { service_for, service_list }
import ./roles { Role }
import ./state { Entries, EntryKey, State }

fn is_by_clerk(tx: Tx) -> Bool { tx.role >= Role.clerk.rank }

fn is_neutral_clerk(db: State, tx: Tx, case_id: Str) -> Bool {
  is_by_clerk(tx)
    and db.cases.get(case_id) is some(case)
    and not plain.was_ever_named(case, tx.user_id)
}

// ## The court and its people

pub fn only_chief_sets_court(before: State, after: State, tx: Tx) -> Bool {
  after.court == before.court or tx.role >= Role.chief_clerk.rank
}

pub fn date_never_goes_back(before: State, after: State, tx: Tx) -> Bool {
  after.court == before.court
    or before.cases.size() == 0
    or after.court.date_at(tx.now) >= before.court.date_at(tx.now)
}

pub fn is_in_open_case(db: State, account_id: Str) -> Bool {
  claim result == any id: Text {
    db.cases.row(id) is some(case) and not case.is_closed and plain.is_named(case, account_id)
  }

  db.cases.all().values().any(case => not case.is_closed and plain.is_named(case, account_id))
}

pub fn only_neutral_chief_moves_midnight(before: State, after: State, tx: Tx) -> Bool {
  after.court.zone == before.court.zone or not is_in_open_case(before, tx.user_id)
}

// A chief whom an open case names never changes who the clerks are. A rule isn't told what role an
// account had, so people.stet claims this at each call that changes one. `given` is any new rank.
pub spec fn spares_the_clerks(db: State, tx: Tx, account_id: Str, given: Int?) -> Bool {
  if tx.role >= Role.chief_clerk.rank and is_in_open_case(db, tx.user_id) {
    (if given is some(rank) { rank < Role.clerk.rank })
      and if tx.members.get(account_id) is some(account) { account.role < Role.clerk.rank }
  }
}

// All that others do to their own row is join, and accept an invitation.
pub fn only_clerks_keep_roll(before: State, after: State, tx: Tx) -> Bool {
  is_by_clerk(tx) or after.people.all_changes(before.people, (id, was, now) => {
    profile = now?.profile else return false
    id == tx.user_id and profile == (was?.profile else Profile { name: profile.name })
  })
}

// A clerk reads every filing, so giving that role is as good as giving those away.
pub fn only_chief_appoints_clerks(tx: Tx) -> Bool {
  tx.role >= Role.chief_clerk.rank or tx.members.new_roles().all(it => it.role < Role.clerk.rank)
}

// A rule isn't told which accounts have changed. So this looks at the caller, at each person whose
// row has changed, and, whenever a filing is served, at everyone in its case.
pub fn people_match_their_accounts(before: State, after: State, tx: Tx) -> Bool {
  matches_account(after, tx, tx.user_id)
    and after.people.all_changes(before.people, (id, _, _) => matches_account(after, tx, id))
    and after.entries.all_changes(before.entries, (key, was, now) => {
      (some(entry), some(case)) = (now, after.cases.get(key.0)) else return true
      is_serving = was is none
        or added_follow_ups(was, entry)
          .any(it => it.step is :served(how) and how is not :flagged(_))
      not is_serving or case.parties.all(client => {
        (client.details.account_id.map(id => matches_account(after, tx, id)) else true)
          and client.appearances.all(it => matches_account(after, tx, it.lawyer_id))
      })
    })
}

// The only account that's ever removed is an invitee's, who is never served (main.stet).
fn matches_account(db: State, tx: Tx, id: Str) -> Bool {
  account = tx.members.get(id) else return true
  db.people.get(id) is some(it)
    and it.is_invited == account.invited
    and it.is_disabled == account.disabled
}

// ## Cases

pub fn only_clerks_keep_cases(before: State, after: State, tx: Tx) -> Bool {
  after.cases.all_changes(before.cases, (_, was, now) => {
    changed = now else return false
    was_named = was is some(original) and plain.was_ever_named(original, tx.user_id)
    is_by_clerk(tx) and not was_named and not plain.was_ever_named(changed, tx.user_id)
  })
}

// Being named costs a chief their say over the clerks, and their sight of that case for good. The
// rule above keeps them from naming themselves.
pub fn only_chiefs_name_chiefs(before: State, after: State, tx: Tx) -> Bool {
  tx.role >= Role.chief_clerk.rank or after.cases.all_changes(before.cases, (_, was, now) => {
    changed = now else return true
    changed.parties.all(client => {
      (client.details.account_id.map(id => not is_new_chief(was, tx, id)) else true)
        and client.appearances.all(it => not is_new_chief(was, tx, it.lawyer_id))
    })
  })
}

// It's a chief's account, even one that's disabled or only invited, and the case didn't name it.
pub fn is_new_chief(was: Case?, tx: Tx, id: Str) -> Bool {
  tx.members.get(id) is some(account)
    and account.role >= Role.chief_clerk.rank
    and not (was is some(original) and plain.is_named(original, id))
}

pub fn no_party_is_a_lawyer(before: State, after: State) -> Bool {
  after.cases.all_changes(before.cases, (_, _, now) => {
    changed = now else return true
    plain.no_lawyer_is_a_party(changed)
  })
}

pub fn history_is_complete(before: State, after: State) -> Bool {
  after.history.all_old_rows(before.history, _ => false)
    and after.cases.all_changes(before.cases, (id, _, _) => {
      after.history.count_under(id) > before.history.count_under(id)
    })
}

pub fn cases_remember_their_people(before: State, after: State) -> Bool {
  after.cases.all_changes(before.cases, (_, was, now) => {
    changed = now else return true
    original = was else return changed.named_before.is_empty()
    plain.remembers(changed, original)
  })
}

// ## Corrections
// A change to a case may show that a copy went astray. Its flag then waits in `State.astray`.

pub fn stray_copies_are_flagged(before: State, after: State) -> Bool {
  after.cases.all_changes(before.cases, (id, _, now) => {
    changed = now else return true
    scan_entries(after.entries, after.astray, id, changed)
  })
}

// What the rule above asks of a case. Each mutation's proof takes this whole from astray.stet, and
// is slow if it looks inside.
pub spec fn is_up_to_date(entries: Entries, astray: Astray, case_id: Str, case: Case) -> Bool {
  opaque

  every key: EntryKey {
    if key.0 == case_id and entries.row(key) is some(it) { lacks_no_flag(astray, key, it, case) }
  }
}

// The same, in a form that can run.
fn scan_entries(entries: Entries, astray: Astray, case_id: Str, case: Case) -> Bool {
  claim result == is_up_to_date(entries, astray, case_id, case)

  entries.all().under(case_id).to_list().all(((key, it)) => lacks_no_flag(astray, key, it, case))
}

fn lacks_no_flag(astray: Astray, key: EntryKey, found: Entry, case: Case) -> Bool {
  found.filing.service_list.all(line => {
    not plain.has_stray_copy(found, line, case) or astray.has((key.0, key.1, line.party_id))
  })
}

// An entry is saved whole, with its list, and one change can't write all of those in a large case.
pub fn corrections_rewrite_no_entry(before: State, after: State) -> Bool {
  after.cases.all_changes(before.cases, (_, _, _) => false)
    or after.entries.all_old_rows(before.entries, _ => false)
}

pub fn flags_last_until_moved(before: State, after: State, tx: Tx) -> Bool {
  after.astray.all_changes(before.astray, ((case_id, number, party_id), was, now) => {
    entry = after.entries.get((case_id, number)) else return false
    match (was, now) {
      (none, some(raised)) => is_neutral_clerk(after, tx, case_id)
        and raised.made == after.court.stamp(tx.now)
        and not plain.is_struck(entry)
        and entry.filing.service_list.any(line => line.party_id == party_id)
      (some(_), none) => added_follow_ups(before.entries.get((case_id, number)), entry)
        .any(it => it.party_id == party_id and is_moved_flag(before, (case_id, number), it))
      else => false
    }
  })
}

// It's a flag that a correction had raised, with the same date and clerk.
fn is_moved_flag(before: State, key: EntryKey, added: FollowUp) -> Bool {
  before.astray.get((key.0, key.1, added.party_id)) is some(raised)
    and added.step == :served(:flagged(:record_corrected))
    and added.made == raised.made
    and added.clerk == raised.clerk
}

// ## Filings

pub fn filings_are_fixed(before: State, after: State) -> Bool {
  after.documents.all_old_rows(before.documents, _ => false)
    and after.entries.all_changes(before.entries, (_, was, now) => {
      was is none or now?.filing == was?.filing
    })
}

pub fn filers_speak_for_their_party(before: State, after: State, tx: Tx) -> Bool {
  all_new_filings(before, after, (case, new) => {
    :direct(signed) = new.kind else return true
    new.filer_id == tx.user_id
      and new.filed == after.court.stamp(tx.now)
      and plain.may_file(case, tx.user_id, signed.party_id, new.audience, new.filed.day)
      and (signed.lawyer_id is none or signed.lawyer_id == tx.user_id)
      and plain.spoke_for(case, signed.party_id, signed.lawyer_id, new.filed.day)
  })
}

pub fn neutral_clerks_enter_the_rest(before: State, after: State, tx: Tx) -> Bool {
  all_new_filings(before, after, (case, new) => {
    new.kind is :direct(_)
      or (is_by_clerk(tx)
        and not plain.was_ever_named(case, tx.user_id)
        and new.filer_id == tx.user_id
        and new.filer_name == (after.people.get(tx.user_id)?.profile.name else "")
        and new.filed == after.court.stamp(tx.now)
        and not case.parties.is_empty())
  })
}

pub fn signers_spoke_for_their_party(before: State, after: State) -> Bool {
  all_new_filings(before, after, (case, new) => {
    :paper(Paper { signed, received }) = new.kind else return true
    plain.may_take_paper(
      case, signed.party_id, signed.lawyer_id, received, new.audience, new.filed.day,
    ) and plain.has_true_names(signed, case, after.people)
  })
}

// Filings are never removed, and the desk, the inbox and the docket each read all of theirs.
pub fn nobody_floods_a_case(before: State, after: State) -> Bool {
  after.entries.all_changes(before.entries, (key, was, now) => {
    (none, some(Entry { filing: new, .. })) = (was, now) else return true
    after.entries.count_by(it => it.filed, (key.0, new.filer_id, new.filed.day)) <= 100
  })
}

pub fn lists_follow_the_record(before: State, after: State) -> Bool {
  all_new_filings(before, after, (case, new) => {
    new.service_list == service_list(case, new.audience, new.filed.day, after.people)
  })
}

// `filings_are_fixed` keeps the choice from changing afterwards.
pub fn responses_follow_their_filing(before: State, after: State) -> Bool {
  after.entries.all_changes(before.entries, (key, was, now) => {
    (none, some(added)) = (was, now) else return true
    number = added.filing.responds_to else return true
    before.entries.has((key.0, number))
  })
}

fn all_new_filings(before: State, after: State, is_right: fn(Case, Filing) -> Bool) -> Bool {
  after.entries.all_changes(before.entries, (key, was, now) => {
    was is not none
      or (now is some(entry)
        and after.cases.get(key.0) is some(case)
        and is_right(case, entry.filing))
  })
}

// ## Striking

// That covers its mark, so it's struck once, and its follow-ups, so it gets no more.
pub fn struck_filings_are_fixed(before: State, after: State) -> Bool {
  after.entries.all_changes(before.entries, (_, was, now) => {
    original = was else return true
    not plain.is_struck(original) or now == original
  })
}

// A filing that's struck was there before the change, and the one that strikes it wasn't.
pub fn only_the_court_strikes(before: State, after: State) -> Bool {
  after.entries.all_changes(before.entries, (key, was, now) => {
    some(Entry { struck_by: some(number), .. }) = now else return true
    was is not none
      and not before.entries.has((key.0, number))
      and after.entries.get((key.0, number)) is some(striker)
      and after.cases.get(key.0) is some(case)
      and plain.can_strike(striker.filing, key.1, case)
  })
}

pub fn strikes_take_effect(before: State, after: State) -> Bool {
  after.entries.all_changes(before.entries, (key, was, now) => {
    (none, some(added)) = (was, now) else return true
    :court(CourtFiling { strikes: some(number), .. }) = added.filing.kind else return true
    after.entries.get((key.0, number)) is some(struck) and struck.struck_by == key.1
  })
}

// ## Follow-ups

pub fn only_clerks_add_follow_ups(before: State, after: State, tx: Tx) -> Bool {
  after.entries.all_changes(before.entries, (key, was, now) => {
    (earlier, current) = (was?.follow_ups.value else [], now?.follow_ups.value else [])
    is_neutral = is_neutral_clerk(after, tx, key.0)
    current == earlier
      or (is_neutral and current.size > earlier.size and current[..earlier.size] == earlier)
  })
}

pub fn late_service_follows_the_record(before: State, after: State, tx: Tx) -> Bool {
  after.entries.all_changes(before.entries, (key, was, now) => {
    entry = now else return true
    added_follow_ups(was, entry).all(added => {
      :served(how) = added.step else return true
      how is :flagged(_)
        or (after.cases.get(key.0) is some(case)
          and plain.party_in(case, added.party_id) is some(party)
          and how
            == service_for(party, entry.filing.audience, after.court.date_at(tx.now), after.people))
    })
  })
}

// A flag that was left in `astray` would count as the later of the two.
pub fn follow_ups_leave_no_flag_behind(before: State, after: State) -> Bool {
  after.entries.all_changes(before.entries, (key, was, now) => {
    entry = now else return true
    added_follow_ups(was, entry).all(added => not after.astray.has((key.0, key.1, added.party_id)))
  })
}

// A correction judges a late copy by its date, and the desk finds a follow-up by its party. A flag
// that moves from `astray` was checked when it was raised, and keeps that date.
pub fn follow_ups_fit_their_entry(before: State, after: State, tx: Tx) -> Bool {
  after.entries.all_changes(before.entries, (key, was, now) => {
    entry = now else return true
    added_follow_ups(was, entry).all(added => {
      is_moved_flag(before, key, added)
        or (added.made == after.court.stamp(tx.now) and fits_a_line(before, key, was, entry, added))
    })
  })
}

// It's for a party on the list, and marks as posted only a copy that was waiting for the post.
fn fits_a_line(before: State, key: EntryKey, was: Entry?, now: Entry, added: FollowUp) -> Bool {
  now.filing.service_list.any(line => {
    is_for_post = was is some(it)
      and plain.awaits_post(it, line)
      and not before.astray.has((key.0, key.1, added.party_id))
    line.party_id == added.party_id and (added.step is not :posted or is_for_post)
  })
}

fn added_follow_ups(was: Entry?, now: Entry) -> [FollowUp] {
  from now

  now.follow_ups[min(was?.follow_ups.size else 0, now.follow_ups.size)..]
}

// ## Inboxes

pub fn only_readers_mark_opened(before: State, after: State, tx: Tx) -> Bool {
  after.opened.all_changes(before.opened, (key, _, _) => key.0 == tx.user_id)
}
