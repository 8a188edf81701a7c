// Recording who the parties to a case are.
import calls { Edit, Seen }
import server/backend { Now, Staff, Tx }
import ./access
import ./copies
import ./invariants
import ./model/court_case { Case }
import ./model/entry { Mailbox }
import ./model/party { Party }
import ./model/plain
import ./record
import ./state { Entries, EntryKey, State }

pub type PartyDetails = party.PartyDetails
pub type Side = party.Side

export mutation add(
  _: Staff,
  edit db: State,
  edit tx: Tx,
  case_id: Text,
  details: PartyDetails,
) -> Text {
  var case = access.case_to_keep(db, tx, case_id)
  summary = "Added {describe(tx, details)}."
  id = tx.new_id()
  case.parties.push(Party { id, details })
  record.save(edit db, edit tx, case_id, case, summary)
  id
}

// Why a party's address is being changed or removed.
pub type AddressChange = moved | was_wrong

const ask_why = "Copies were served at the old address. Say whether they moved, or it was wrong."

export mutation update(
  _: Staff,
  edit db: State,
  edit tx: Tx,
  case_id: Text,
  party_id: Text,
  change: Edit<PartyDetails>,
  why: AddressChange?,
) -> PartyDetails {
  spec was = (old db).cases.get(case_id).map(it => plain.party_in(it, party_id)?.details.address)

  // An address that a copy depends on isn't given up until the clerk says why. If it was wrong,
  // each such copy is flagged, and so none still counts as service.
  claim if succeeds and was is some(some(address)) and result.address != address {
    every number: Int {
      if (old db).entries.row((case_id, number)) is some(found) {
        every line in found.filing.service_list {
          if plain.is_served_at(found, line, Mailbox { party_id, address })
              and not (old db).astray.has((case_id, number, party_id)) {
            why is some(:moved)
              or (why is some(:was_wrong) and db.astray.has((case_id, number, party_id)))
          }
        }
      }
    }
  }

  var case = access.case_to_keep(db, tx, case_id)
  at = position_of(case, party_id)
  original = case.parties[at].details
  details = change.over(original)
  var summary = "Changed {original.name} to {describe(tx, details)}.", wrong: Mailbox? = none
  if original.address is some(address) and details.address != address {
    mailbox = Mailbox { party_id, address }
    if copies.any_served_at(db, case_id, mailbox) {
      match why else fail calls.invalid(ask_why, field: "why") {
        :moved => summary += " They moved from {address}."
        :was_wrong => {
          summary += " The address was wrong, so the copies for {address} were flagged."
          wrong = mailbox
        }
      }
    }
  }

  case.parties[at].details = details
  record.save(edit db, edit tx, case_id, case, summary, wrong)
  details
}

// Whether `update` would need to be told why, if this party's address were changed now.
export query must_explain_address(
  staff: Staff,
  now: Now,
  db: State,
  case_id: Text,
  party_id: Text,
) -> Bool {
  visit = access.clerks_visit(db, staff, now, case_id)
  address = visit.case.party(party_id)?.details.address else return false
  copies.any_served_at(db, case_id, Mailbox { party_id, address })
}

// This is for a party who was entered by mistake.
export mutation remove(
  _: Staff,
  edit db: State,
  edit tx: Tx,
  case_id: Text,
  party_id: Text,
  seen: Seen<PartyDetails>,
) {
  var case = access.case_to_keep(db, tx, case_id)
  removed = case.parties.remove(position_of(case, party_id))
  seen.check_unchanged(removed.details)
  if is_on_a_list(db.entries, case_id, party_id) {
    fail calls.invalid("This party is on a service list, so they have to stay in the case.")
  }

  if not removed.appearances.is_empty() {
    fail calls.invalid("This party has lawyers on record. Strike those entries first.")
  }

  record.save(edit db, edit tx, case_id, case, "Removed {removed.details.name}.")
}

fn is_on_a_list(entries: Entries, case_id: Str, party_id: Str) -> Bool {
  claim result == invariants.is_listed(entries, case_id, party_id)

  entries.all().under(case_id).values().any(found => {
    found.filing.service_list.any(line => line.party_id == party_id)
  })
}

pub fn position_of(case: Case, party_id: Str) -> Int {
  case.parties.find_where(it => it.id == party_id)
    else fail calls.not_found("That party has been removed from the case.")
}

// Puts the details into words for the history, and refuses an account that doesn't exist.
fn describe(tx: Tx, details: PartyDetails) -> Text {
  var account = "no account"
  if details.account_id is some(id) {
    member = tx.members.get(id)
      else fail calls.invalid("That account has been deleted.", field: "account_id")
    account = "the account {member.name}"
  }

  address = if details.address is some(given) { "the address {given}" } else { "no address" }
  "{details.name} ({details.side.label}), with {account} and {address}"
}
