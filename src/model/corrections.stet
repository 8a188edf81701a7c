// A clerk can enter dates in the past, strike a lawyer's entry, change a party's account or say
// that an address was wrong. No list changes then, but a copy may turn out to have gone astray.
import time { Date }
import ./court { Stamp }
import ./court_case { Case }
import ./entry { Entry, FollowUp, Mailbox }
import ./party { Party }
import ./person { People }
import ./plain
import ./service { Audience, Service, ServiceLine, service_for }

// When a clerk corrected the record, and their name.
pub data Correction { made: Stamp, clerk: Text }

pub fn Correction.flag_for(self, party_id: Str) -> FollowUp {
  FollowUp { party_id, step: :served(:flagged(:record_corrected)), made: @made, clerk: @clerk }
}

// Returns the id of each party whose copy of this filing went astray, and of no other.
pub fn parties_to_flag(found: Entry, case: Case, wrong: Mailbox?) -> List<Text> {
  claim every id: Text {
    result.has(id) == any line in found.filing.service_list {
      line.party_id == id and plain.needs_new_flag(found, line, case, wrong)
    }
  }

  found.filing.service_list
    .filter(line => went_astray(found, line, case, wrong))
    .map(line => line.party_id)
}

fn went_astray(found: Entry, line: ServiceLine, case: Case, wrong: Mailbox?) -> Bool {
  claim result == plain.needs_new_flag(found, line, case, wrong)

  if wrong is some(mailbox) and found.was_posted_to_when_saved(line, mailbox) { return true }
  (how, day) = found.service_when_saved(line) else return false
  client = case.party(line.party_id) else panic("a party on a service list is never removed")
  not was_proper(how, client, day)
}

// The record has no times of day. A party who was served directly on their lawyer's first day does
// have the copy, so that stands. One that went to a lawyer on their first day off doesn't.
fn was_proper(how: Service, client: Party, day: Date) -> Bool {
  claim result == not plain.is_misdirected(how, client, day)

  had_lawyer = client.appearances.any(it => it.term.covers(day) and it.term.starts != day)
  match how {
    :through_counsel(_) => how.account_ids().any(id => client.is_represented_by(id, day))
    :in_person(them) => client.signs_in_as(them.account_id) and not had_lawyer
    :by_post(_) => not had_lawyer
    :flagged(_) => true
  }
}

// Two harms, worded without the rule above. The desk isn't buried in false alarms: service that the
// record calls for is never flagged.
pub proof fn right_service_stands(client: Party, audience: Audience, day: Date, people: People) {
  claim was_proper(service_for(client, audience, day, people), client, day)
}

// And nobody counts as served when each copy went to an account that's neither theirs nor that of
// a lawyer who acted for them that day.
pub proof fn service_on_strangers_falls(how: Service, client: Party, day: Date) {
  require how is :through_counsel(_) | :in_person(_)
  require every id in how.account_ids() {
    client.details.account_id != id and not plain.acts_for(client, id, day)
  }

  claim not was_proper(how, client, day)
}
