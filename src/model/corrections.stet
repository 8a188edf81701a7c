// A clerk can enter dates in the past, strike a lawyer's entry or change a party's account. No list
// changes then, but the record may now show that a copy went to the wrong person.
import time { Date }
import ./court { Stamp }
import ./court_case { Case }
import ./entry { Entry, FollowUp }
import ./party { Party }
import ./service { Service, ServiceLine }

// Returns a new flag for each party whose copy of this filing went astray.
pub fn flags_for(found: Entry, case: Case, made: Stamp, clerk: Str) -> List<FollowUp> {
  claim every it in result { it.step is :served(:flagged(_)) }

  found.filing.service_list.filter(line => went_astray(found, line, case)).map(line => FollowUp {
    party_id: line.party_id,
    step: :served(:flagged(:record_corrected)),
    made,
    clerk,
  })
}

fn went_astray(found: Entry, line: ServiceLine, case: Case) -> Bool {
  (how, day) = latest_service(found, line) else return false
  client = case.party(line.party_id) else panic("a party on a service list is never removed")
  not was_proper(how, client, day)
}

// Returns none if the party has been excused since.
fn latest_service(found: Entry, line: ServiceLine) -> (Service, Date)? {
  for it in reverse found.follow_ups {
    if it.party_id != line.party_id { continue }
    if it.step is :served(how) { return (how, it.made.day) }
    if it.step is :excused(_) { return none }
  }

  (line.service, found.filing.filed.day)
}

// The record has no times of day, so a lawyer who joined or left on the day of service is taken to
// have done so afterward.
fn was_proper(how: Service, client: Party, day: Date) -> Bool {
  had_lawyer = client.appearances.any(it => it.term.covers(day) and it.term.starts != day)
  match how {
    :through_counsel(_) => client.appearances.any(it => {
      how.account_ids().has(it.lawyer_id) and (it.term.covers(day) or it.term.stops == day)
    })
    :in_person(them) => client.signs_in_as(them.account_id) and not had_lawyer
    :by_post(_) => not had_lawyer
    :flagged(_) => true
  }
}
