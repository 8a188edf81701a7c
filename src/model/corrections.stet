// A clerk can enter dates in the past, strike a lawyer's entry or change a party's account. No list
// changes then, but the record may now show that a copy went to the wrong person.
import time { Date }
import ./court { Stamp }
import ./court_case { Case }
import ./entry { Entry, FollowUp }
import ./party { Party }
import ./service { Service, ServiceLine }

// Returns a new flag for each party whose copy of this filing went astray.
pub fn flags_for(found: Entry, case: Case, made: Stamp, clerk: Str) -> List<FollowUp> {
  claim every it in result { is_flag_on(found, made, it) }

  found.filing.service_list.filter(line => went_astray(found, line, case)).map(line => FollowUp {
    party_id: line.party_id,
    step: :served(:flagged(:record_corrected)),
    made,
    clerk,
  })
}

pub spec fn is_flag_on(found: Entry, made: Stamp, it: FollowUp) -> Bool {
  it.step == :served(:flagged(:record_corrected))
    and it.made == made
    and any line in found.filing.service_list { line.party_id == it.party_id }
}

fn went_astray(found: Entry, line: ServiceLine, case: Case) -> Bool {
  (how, day) = found.latest_service(line) else return false
  client = case.party(line.party_id) else panic("a party on a service list is never removed")
  not was_proper(how, client, day)
}

// The record has no times of day, so a lawyer who joined or left on the day of service is taken to
// have done so afterward.
fn was_proper(how: Service, client: Party, day: Date) -> Bool {
  had_lawyer = client.appearances.any(it => it.term.covers(day) and it.term.starts != day)
  match how {
    :through_counsel(_) => client.appearances.any(it => {
      how.account_ids().has(it.lawyer_id) and (it.term.covers(day) or it.term.stops == day)
    })
    :in_person(them) => client.signs_in_as(them.account_id) and not had_lawyer
    :by_post(_) => not had_lawyer
    :flagged(_) => true
  }
}
