// The tests behind `State.rules`, which names them. Each compares the saved data before and after a
// change, and returns whether the change is allowed. They ask model/plain.stet who is in a case,
// and not the helpers that the mutations use.
import server/saved_state { Tx }
import ./model/court_case { Case }
import ./model/filing { Filing }
import ./model/person { Profile }
import ./model/plain
import ./model/service { service_for, service_list }
import ./roles { Role }
import ./state { State }

fn is_by_clerk(tx: Tx) -> Bool { tx.role >= Role.clerk.rank }

// ## The court and its people

pub fn only_chief_sets_court(before: State, after: State, tx: Tx) -> Bool {
  after.court == before.court or tx.role >= Role.chief_clerk.rank
}

pub fn date_never_goes_back(before: State, after: State, tx: Tx) -> Bool {
  after.court == before.court
    or before.cases.size() == 0
    or after.court.date_at(tx.now) >= before.court.date_at(tx.now)
}

// All that others do to their own row is join, and accept an invitation.
pub fn only_clerks_keep_roll(before: State, after: State, tx: Tx) -> Bool {
  is_by_clerk(tx) or after.people.all_changes(before.people, (id, was, now) => {
    profile = now?.profile else return false
    id == tx.user_id and profile == (was?.profile else Profile { name: profile.name })
  })
}

// ## Cases

pub fn only_clerks_keep_cases(before: State, after: State, tx: Tx) -> Bool {
  after.cases.all_changes(before.cases, (_, was, now) => {
    changed = now else return false
    was_named = was is some(original) and plain.is_named(original, tx.user_id)
    is_by_clerk(tx) and not was_named and not plain.is_named(changed, tx.user_id)
  })
}

pub fn no_party_is_a_lawyer(before: State, after: State) -> Bool {
  after.cases.all_changes(before.cases, (_, _, now) => {
    changed = now else return true
    plain.no_lawyer_is_a_party(changed)
  })
}

pub fn history_is_complete(before: State, after: State) -> Bool {
  after.history.all_old_rows(before.history, _ => false)
    and after.cases.all_changes(before.cases, (id, _, _) => {
      after.history.count_under(id) > before.history.count_under(id)
    })
}

pub fn stray_copies_are_flagged(before: State, after: State) -> Bool {
  after.cases.all_changes(before.cases, (id, _, now) => {
    changed = now else return true
    after.entries.all().under(id).values().all(entry => plain.has_no_stray_copy(entry, changed))
  })
}

// ## Filings

pub fn filings_are_fixed(before: State, after: State) -> Bool {
  after.documents.all_old_rows(before.documents, _ => false)
    and after.entries.all_changes(before.entries, (_, was, now) => {
      was is none or now?.filing == was?.filing
    })
}

pub fn filers_speak_for_their_party(before: State, after: State, tx: Tx) -> Bool {
  all_new_filings(before, after, (case, new) => {
    new.filer_id == tx.user_id
      and new.filed == after.court.stamp(tx.now)
      and plain.may_file(case, tx.user_id, new.party_id, new.audience, new.filed.day)
  })
}

pub fn lists_follow_the_record(before: State, after: State) -> Bool {
  all_new_filings(before, after, (case, new) => {
    new.service_list == service_list(case, new.audience, new.filed.day, after.people)
  })
}

pub fn only_readers_mark_opened(before: State, after: State, tx: Tx) -> Bool {
  after.opened.all_changes(before.opened, (key, _, _) => key.0 == tx.user_id)
}

fn all_new_filings(before: State, after: State, is_right: fn(Case, Filing) -> Bool) -> Bool {
  after.entries.all_changes(before.entries, (key, was, now) => {
    was is not none
      or (now is some(entry)
        and after.cases.get(key.0) is some(case)
        and is_right(case, entry.filing))
  })
}

// ## Follow-ups

pub fn only_clerks_add_follow_ups(before: State, after: State, tx: Tx) -> Bool {
  after.entries.all_changes(before.entries, (key, was, now) => {
    (earlier, current) = (was?.follow_ups else [], now?.follow_ups else [])
    is_neutral = is_by_clerk(tx)
      and after.cases.get(key.0) is some(case)
      and not plain.is_named(case, tx.user_id)
    current == earlier
      or (is_neutral and current.size > earlier.size and current[..earlier.size] == earlier)
  })
}

pub fn late_service_follows_the_record(before: State, after: State, tx: Tx) -> Bool {
  after.entries.all_changes(before.entries, (key, was, now) => {
    entry = now else return true
    earlier = was?.follow_ups else []
    entry.follow_ups[min(earlier.size, entry.follow_ups.size)..].all(added => {
      :served(how) = added.step else return true
      how is :flagged(_)
        or (after.cases.get(key.0) is some(case)
          and plain.party_in(case, added.party_id) is some(party)
          and how
            == service_for(party, entry.filing.audience, after.court.date_at(tx.now), after.people))
    })
  })
}

// A correction judges a late copy by its date, and the desk finds a follow-up by its party.
pub fn follow_ups_fit_their_entry(before: State, after: State, tx: Tx) -> Bool {
  after.entries.all_changes(before.entries, (_, was, now) => {
    entry = now else return true
    earlier = was?.follow_ups else []
    entry.follow_ups[min(earlier.size, entry.follow_ups.size)..].all(added => {
      added.made == after.court.stamp(tx.now) and entry.filing.service_list.any(line => {
        line.party_id == added.party_id
          and (added.step is not :posted or (was is some(it) and plain.awaits_post(it, line)))
      })
    })
  })
}
