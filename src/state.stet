// What the server saves, and the rules that it follows. Rows are held in memory, and each change is
// synced to a log on disk before the reply is sent.
import time { Date }
import unicode
import server/members
import server/private_rows { Private }
import server/saved_state
import server/store
import ./astray { Astray }
import ./invariants
import ./model/court { Court, Stamp }
import ./model/court_case { Case }
import ./model/entry { Entry }
import ./model/filing { Document }
import ./model/person { People }
import ./model/plain
import ./roles { Role }
import ./rules

pub data CaseIndexes {
  number: store.Index<Text>,
  named: store.Index<Text>,
  ever_named: store.Index<Text>,
}

pub CaseIndexes is store.Indexes<Text, Case> {
  fn add_keys(edit self, _id: Text, case: Case) {
    claim every id: Text {
      @named.has(id) == ((old @named).has(id) or plain.is_named(case, id))
    }

    @number.add_unique(unicode.name_key(case.caption.number))
    for account_id in case.account_ids() { @named.add(account_id) }
    for account_id in case.ever_named() { @ever_named.add(account_id) }
  }
}

pub data HistoryNote { made: Stamp, clerk: Text, summary: Text }

// A case's id, and a filing's number on its docket.
pub type EntryKey = (Text, Int)

pub data EntryIndexes {
  needing_clerk: store.Index<Text>,        // by case
  filed: store.Index<(Text, Text, Date)>,  // by case, filer and day
  responding_to: store.Index<EntryKey>,
}

pub EntryIndexes is store.Indexes<EntryKey, Entry> {
  fn add_keys(edit self, key: EntryKey, saved: Entry) {
    @filed.add((key.0, saved.filing.filer_id, saved.filing.filed.day))
    if saved.filing.responds_to is some(number) { @responding_to.add((key.0, number)) }
    if saved.had_work_when_saved() { @needing_clerk.add(key.0) }
  }
}

pub type Entries = store.Table<EntryKey, Entry, store.InMemory, EntryIndexes>

pub type State {
  pub court: Court = Court {},
  pub people: People = store.Table(),
  pub cases: store.Table<Text, Case, store.InMemory, CaseIndexes> = store.Table(),  // by id
  pub history: store.Table<(Text, Text), HistoryNote> = store.Table(),  // by case, oldest first
  pub entries: Entries = store.Table(),
  pub astray: Astray = store.Table(),
  pub documents: store.Table<EntryKey, Private<Document>> = store.Table(),

  // When each person opened each of their copies, by account, case and number.
  pub opened: store.Table<(Text, Text, Int), Moment> = store.Table(),
}

pub State is store.Tables

pub const database = saved_state.Database<State>.new()

// Users sign in with an email address that they've shown is theirs. Their session is in a cookie.
pub const store_options: saved_state.Options = saved_state.Options {
  members: members.Options {
    token_transport: :cookie,
    names: :confirmed_emails,
    // This lets one chief clerk remove another who has left.
    top_role: Role.chief_clerk.rank,
  },
}

pub State is saved_state.Stored {
  keeps_members = true
  keeps_jobs = true
  staff_role = Role.clerk.rank  // The lowest rank for an export that takes `Staff`.

  // This runs after every change, whichever mutation, job or sign-up made it. If a rule is broken,
  // nothing is saved. Each `proved require` has `stet prove` show that no change breaks it.
  // rules.stet and rules.tests have the same groups, in the same order.
  fn rules(before: State, after: State, edit tx: saved_state.Tx) {
    // A new table won't compile until it's listed here, as a reminder to give it a rule.
    State {
      court: _,
      people: _,
      cases: _,
      history: _,
      entries: _,
      astray: _,
      documents: _,
      opened: _,
    } = after

    // ## The court and its people

    kept_settings = tx.keeps_rule(
      "only the chief clerk changes the settings",
      rules.only_chief_sets_court(before, after, tx),
    )
    proved require kept_settings

    kept_date = tx.keeps_rule(
      "the court's date never goes back",
      rules.date_never_goes_back(before, after, tx),
    )
    proved require kept_date

    kept_midnight = tx.keeps_rule(
      "nobody whom an open case names changes the time zone",
      rules.only_neutral_chief_moves_midnight(before, after, tx),
    )
    proved require kept_midnight

    kept_roll = tx.keeps_rule(
      "only a clerk changes a name or the roll",
      rules.only_clerks_keep_roll(before, after, tx),
    )
    proved require kept_roll

    // A proof can't see inside the accounts, so these two are only checked.
    tx.guard_rule("only the chief clerk appoints clerks", rules.only_chief_appoints_clerks(tx))
    tx.guard_rule(
      "a person's row matches their account",
      rules.people_match_their_accounts(before, after, tx),
    )

    // ## Cases

    kept_cases = tx.keeps_rule(
      "only a neutral clerk changes a case",
      rules.only_clerks_keep_cases(before, after, tx),
    )
    proved require kept_cases

    kept_chiefs = tx.keeps_rule(
      "only a chief makes a case begin to name a chief",
      rules.only_chiefs_name_chiefs(before, after, tx),
    )
    proved require kept_chiefs

    kept_apart = tx.keeps_rule(
      "nobody is a party and a lawyer in one case",
      rules.no_party_is_a_lawyer(before, after),
    )
    proved require kept_apart

    kept_history = tx.keeps_rule(
      "every change to a case stays in its history",
      rules.history_is_complete(before, after),
    )
    proved require kept_history

    kept_memory = tx.keeps_rule(
      "a case remembers each account that it has named",
      rules.cases_remember_their_people(before, after),
    )
    proved require kept_memory

    // ## Corrections

    kept_corrections = tx.keeps_rule(
      "a correction flags each copy that went astray",
      rules.stray_copies_are_flagged(before, after),
    )
    proved require kept_corrections

    kept_small = tx.keeps_rule(
      "a change to a case rewrites no entry",
      rules.corrections_rewrite_no_entry(before, after),
    )
    proved require kept_small

    kept_flags = tx.keeps_rule(
      "a correction's flag is a neutral clerk's, and stays until it moves below its list",
      rules.flags_last_until_moved(before, after, tx),
    )
    proved require kept_flags

    // ## Filings

    kept_fixed =
      tx.keeps_rule("a filing and its list stay as issued", rules.filings_are_fixed(before, after))
    proved require kept_fixed

    kept_filers = tx.keeps_rule(
      "a filer speaks for their party today",
      rules.filers_speak_for_their_party(before, after, tx),
    )
    proved require kept_filers

    kept_clerks_filings = tx.keeps_rule(
      "any other filing names the neutral clerk who entered it, in a case with parties",
      rules.neutral_clerks_enter_the_rest(before, after, tx),
    )
    proved require kept_clerks_filings

    kept_signers = tx.keeps_rule(
      "a paper is recent, in an open case, and its signer spoke for the party that day",
      rules.signers_spoke_for_their_party(before, after),
    )
    proved require kept_signers

    kept_pace = tx.keeps_rule(
      "nobody enters over 100 filings in a case in one day",
      rules.nobody_floods_a_case(before, after),
    )
    proved require kept_pace

    kept_lists = tx.keeps_rule(
      "a new service list follows the record",
      rules.lists_follow_the_record(before, after),
    )
    proved require kept_lists

    kept_responses = tx.keeps_rule(
      "a filing responds only to an earlier one in its case",
      rules.responses_follow_their_filing(before, after),
    )
    proved require kept_responses

    // ## Striking

    kept_struck =
      tx.keeps_rule("a struck filing stays as it is", rules.struck_filings_are_fixed(before, after))
    proved require kept_struck

    kept_strikers = tx.keeps_rule(
      "only a new order or notice to every party strikes a filing",
      rules.only_the_court_strikes(before, after),
    )
    proved require kept_strikers

    kept_strikes = tx.keeps_rule(
      "a filing that's said to be struck is marked so",
      rules.strikes_take_effect(before, after),
    )
    proved require kept_strikes

    // ## Follow-ups

    kept_follow_ups = tx.keeps_rule(
      "follow-ups are only added, by a neutral clerk",
      rules.only_clerks_add_follow_ups(before, after, tx),
    )
    proved require kept_follow_ups

    kept_late_service = tx.keeps_rule(
      "late service follows the record",
      rules.late_service_follows_the_record(before, after, tx),
    )
    proved require kept_late_service

    kept_order = tx.keeps_rule(
      "a follow-up leaves no flag of its party behind",
      rules.follow_ups_leave_no_flag_behind(before, after),
    )
    proved require kept_order

    kept_fitting = tx.keeps_rule(
      "a follow-up is a moved flag, or is dated now and fits a line of its list",
      rules.follow_ups_fit_their_entry(before, after, tx),
    )
    proved require kept_fitting

    // ## Inboxes

    kept_opened = tx.keeps_rule(
      "only its reader marks a copy as opened",
      rules.only_readers_mark_opened(before, after, tx),
    )
    proved require kept_opened
  }

  // These run after every change too. A start also runs them on rows that another release saved.
  fn invariants(before: State, after: State, edit checks: saved_state.Checks) {
    kept_listed = checks.keeps_rule(
      "a list names only its case's parties",
      invariants.listed_parties_are_in_the_case(before, after),
    )
    proved require kept_listed

    kept_parties = checks.keeps_rule(
      "a party whom a list names stays in the case",
      invariants.listed_parties_stay(before, after),
    )
    proved require kept_parties

    kept_documents = checks.keeps_rule(
      "an entry and its document go together",
      invariants.entries_have_documents(before, after),
    )
    proved require kept_documents

    kept_terms = checks.keeps_rule(
      "a lawyer's terms for one party never overlap",
      invariants.terms_never_overlap(before, after),
    )
    proved require kept_terms

    // A proof doesn't know that a new id is unused, so this one is only checked.
    checks.guard_rule("no two parties share an id", invariants.party_ids_are_unique(before, after))
  }
}
